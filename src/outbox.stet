// What one pack has yet to be sent.
import ./channel { Notice }
import ./name { Name }
import ./protocol

const max_size = 256 << 10

pub type Outbox {
  lines: Text = "",
  // Only the latest place in each channel's queue is kept. Otherwise, when many packs drop off at
  // once, the places that the rest pass through would overflow their outboxes.
  places: Map<Name, Int> = Map(),
  // A pack that has missed a notice gets no later ones, so it never sees a gap.
  pub readonly has_overflowed: Bool = false,
}

pub fn Outbox.new() -> Outbox { Outbox {} }

pub fn Outbox.has_news(self) -> Bool {
  @has_overflowed or not @lines.is_empty() or not @places.is_empty()
}

pub fn Outbox.add(edit self, notice: Notice) {
  if @has_overflowed { return }
  match notice.event {
    :standing(:waiting(place)) => @places[notice.channel] = place
    :standing(:talking | :off) | :cut => {
      @places.swap_remove(notice.channel)
      @lines.add(protocol.format_event(notice.channel, notice.event))
    }
    :light(_) => @lines.add(protocol.format_event(notice.channel, notice.event))
  }

  if @lines.size > max_size { self = Outbox { has_overflowed: true } }
}

// Empties the outbox. Returns none if it has overflowed.
pub fn Outbox.take_text(edit self) -> Text? {
  if @has_overflowed { return none }
  var text = replace(edit @lines, "")
  for channel, place in @places {
    text.add(protocol.format_event(channel, :standing(:waiting(place))))
  }

  @places.clear()
  text
}
