// What one pack has yet to be sent.
import ./channel { Notice }
import ./name { Name }
import ./protocol { event_line }

pub const max_size = 256 << 10

pub type Outbox {
  pub readonly lines: Text = "",
  // Only the latest place in each channel's queue is kept. Otherwise, when many packs drop off at
  // once, the places that the rest pass through would overflow their outboxes.
  pub readonly places: Map<Name, Int> = Map(),
  // A pack that has missed a notice gets no later ones, so it never sees a gap.
  pub readonly has_overflowed: Bool = false,
}
  claim @lines.size <= max_size
  claim every method { @has_overflowed or not old @has_overflowed }

// What a notice adds to an outbox's lines. A place in a queue is kept apart from them.
pub spec fn line_for(notice: Notice) -> [u8] {
  if notice.event is :standing(:waiting(_)) { [] } else { event_line(notice.channel, notice.event) }
}

// The place in a channel's queue that's still to be sent, after one more notice.
pub spec fn place_after(place: Int?, channel: Name, notice: Notice) -> Int? {
  if notice.channel != channel or notice.event is :light(_) | :patched { return place }
  if notice.event is :standing(:waiting(latest)) { latest } else { none }
}

pub spec fn Outbox.is_empty(self) -> Bool {
  not @has_overflowed and @lines.is_empty() and @places.is_empty()
}

// All that's waiting to be sent.
pub spec fn Outbox.contents(self) -> [u8] {
  @lines.bytes + @places.entry_list()
    .flat_map(entry => event_line(entry.key, :standing(:waiting(entry.value))))
}

pub fn Outbox.new() -> Outbox {
  claim result.is_empty()

  Outbox {}
}

pub fn Outbox.has_news(self) -> Bool {
  claim result == not @is_empty()

  @has_overflowed or not @lines.is_empty() or not @places.is_empty()
}

pub fn Outbox.add(edit self, notice: Notice) {
  // A notice goes after the earlier ones, and is only lost if it wouldn't fit in README.md's 256
  // KB.
  claim @has_overflowed
    == (old @has_overflowed or old @lines.size + line_for(notice).size > 256 * 1024)
  claim if not @has_overflowed {
    @lines.bytes == (old @lines).bytes + line_for(notice) and every channel: Name {
      @places.get(channel) == place_after((old @places).get(channel), channel, notice)
    }
  }

  if @has_overflowed { return }
  match notice.event {
    :standing(:waiting(place)) => @places[notice.channel] = place
    :standing(:talking | :off) | :cut | :unpatched => {
      @places.swap_remove(notice.channel)
      @lines.add(protocol.format_event(notice.channel, notice.event))
    }
    :light(_) | :patched => @lines.add(protocol.format_event(notice.channel, notice.event))
  }

  if @lines.size > max_size { self = Outbox { has_overflowed: true } }
}

// Empties the outbox. Returns none if it has overflowed.
pub fn Outbox.take_text(edit self) -> Text? {
  // Everything is sent once, and nothing after a gap.
  claim (result is none) == old @has_overflowed
  claim if result is some(text) { text.bytes == (old self).contents() and @is_empty() }

  if @has_overflowed { return none }
  var text = replace(edit @lines, "")
  for channel, place in @places {
    text.add(protocol.format_event(channel, :standing(:waiting(place))))
  }

  @places.clear()
  text
}
