// The packs that are connected, and what each has yet to be sent. A name belongs to one connection
// at a time. The owner adds to the outboxes and never writes to a socket, so it never waits for a
// slow pack.
import tasks
import ./channel { Notice }
import ./name { Name }
import ./outbox { Outbox }

const max_packs = 1000  // The listener has room for more, so a console can still connect.
const notice_added = tasks.Notify.new()

pub shared port Roster = Packs { sign_in, sign_out, post, has_output, take_output }

pub type SignIn = accepted | name_taken | full

pub type Packs { outboxes: Map<Name, Outbox> = Map() }

pub fn new() -> Packs { Packs {} }

// This is woken when the pack has something new to be sent.
pub fn output_added(pack: Name) -> tasks.Notify { notice_added.derive_from_text(pack) }

pub fn Packs.sign_in(edit self, pack: Name) -> SignIn {
  if @outboxes.has(pack) { return :name_taken }
  if @outboxes.size >= max_packs { return :full }
  @outboxes[pack] = Outbox()
  :accepted
}

pub fn Packs.sign_out(edit self, pack: Name) { @outboxes.swap_remove(pack) }

// Returns the packs whose outboxes this made overflow.
pub fn Packs.post(edit self, notices: [Notice]) -> List<Name> {
  var overflowed = List<Name>()
  for notice in notices {
    edit outbox = @outboxes.get(notice.to) else panic("a pack signed out but is still on a channel")
    if outbox.has_overflowed { continue }
    if not outbox.has_news() { output_added(notice.to).wake_all() }
    outbox.add(notice)
    if outbox.has_overflowed { overflowed.push(notice.to) }
  }

  overflowed
}

pub fn Packs.has_output(self, pack: Name) -> Bool {
  outbox = @outboxes.get(pack) else panic("the pack isn't signed in")
  outbox.has_news()
}

// Returns none if the pack's outbox has overflowed.
pub fn Packs.take_output(edit self, pack: Name) -> Text? {
  edit outbox = @outboxes.get(pack) else panic("the pack isn't signed in")
  outbox.take_text()
}
