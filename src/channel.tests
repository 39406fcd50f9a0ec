test "the console is shown the latest light of the last 100 packs to flash" {
  var stage = Channel("stage", 1)
  for number in 1..=101 {
    stage.join("pack-{number}")
    _ = stage.flash("pack-{number}", Moment.epoch())
  }

  for _ in 0..200 { _ = stage.flash("pack-50", Moment.epoch()) }

  numbers = stage.listing().lights.map(light => light.number)
  expect numbers == List.filled_by(48, i => 2 + i) + List.filled_by(51, i => 51 + i) + [301]
}
