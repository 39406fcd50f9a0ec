fn Packs.seat(edit self, pack: Name, has_patch: Bool) -> Seat {
  :accepted(seat) = @sign_in(pack, has_patch) else panic("it wasn't let in")
  seat
}

test "there's room for a thousand packs" {
  var packs = new()
  seats = List.filled_by(1000, number => packs.seat("pack-{number}", has_patch: false))
  expect packs.sign_in("late", has_patch: false) == :full
  packs.sign_out(seats[7])
  _ = packs.seat("late", has_patch: false)
}

test "a key takes a name over in a full station, and the old seat can do nothing" {
  var packs = new(room: 1)
  first = packs.seat("ann", has_patch: true)
  second = packs.seat("ann", has_patch: true)
  _ = packs.post([Notice { to: "ann", channel: "cams", event: :patched }])
  expect not packs.holds(first) and packs.take_output(first) is none
  packs.sign_out(first)
  expect packs.take_output(second) == "patched cams\n"
}
