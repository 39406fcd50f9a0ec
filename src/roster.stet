// The packs that are connected, and what each has yet to be sent. A name belongs to one connection
// at a time. The owner adds to the outboxes and never writes to a socket, so it never waits for a
// slow pack.
import tasks
import ./channel { Notice }
import ./name { Name }
import ./protocol

const notice_added = tasks.Notify.new()

pub shared port Roster = Packs { sign_in, sign_out, post, has_output, take_output }

pub type Packs { outboxes: Map<Name, Text> = Map() }

pub fn new() -> Packs { Packs {} }

// This is woken when the pack has something new to be sent.
pub fn output_added(pack: Name) -> tasks.Notify { notice_added.derive_from_text(pack) }

// Returns false if the name is in use.
pub fn Packs.sign_in(edit self, pack: Name) -> Bool {
  if @outboxes.has(pack) { return false }
  @outboxes[pack] = ""
  true
}

pub fn Packs.sign_out(edit self, pack: Name) { @outboxes.swap_remove(pack) }

pub fn Packs.post(edit self, notices: [Notice]) {
  for notice in notices {
    edit outbox =
      @outboxes.get(notice.to) else panic("a pack leaves its channels before it signs out")
    if outbox.is_empty() { output_added(notice.to).wake_all() }
    outbox.add(protocol.format_notice(notice))
  }
}

pub fn Packs.has_output(self, pack: Name) -> Bool { not @outboxes[pack].is_empty() }

pub fn Packs.take_output(edit self, pack: Name) -> Text { replace(edit @outboxes[pack], "") }
