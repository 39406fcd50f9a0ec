import ./channel { Event, Light }

fn Outbox.tell(edit self, channel: Name, event: Event) {
  @add(Notice { to: "ann", channel, event })
}

fn light(number: Int) -> Event { :light(Light { number, from: "bo", at: Moment.epoch() }) }

test "only the latest place in each queue is sent" {
  var outbox = Outbox()
  for place in reverse 1..50_000 { outbox.tell("stage", :standing(:waiting(place))) }
  outbox.tell("cams", :standing(:waiting(4)))
  outbox.tell("stage", light(1))
  expect outbox.take_text() == "light stage 1 bo\nwaiting stage 1\nwaiting cams 4\n"
  expect not outbox.has_news()
}

test "an old place isn't sent after newer news of that channel" {
  var outbox = Outbox()
  outbox.tell("stage", :standing(:waiting(1)))
  outbox.tell("stage", :standing(:talking))
  outbox.tell("cams", :standing(:waiting(1)))
  outbox.tell("cams", :standing(:off))
  expect outbox.take_text() == "talking stage\noff cams\n"
}

test "an unpatch comes after the lights that were due, and no place follows it" {
  var outbox = Outbox()
  outbox.tell("cams", :standing(:waiting(2)))
  outbox.tell("stage", :standing(:waiting(1)))
  outbox.tell("cams", light(1))
  outbox.tell("cams", :unpatched)
  expect outbox.take_text() == "light cams 1 bo\nunpatched cams\nwaiting stage 1\n"
}

test "nothing is sent after an overflow" {
  var outbox = Outbox()
  for number in 1..20_000 { outbox.tell("stage", light(number)) }
  expect outbox.take_text() is none
  outbox.tell("stage", :standing(:talking))
  expect outbox.has_news() and outbox.take_text() is none
}
