test "there's room for a thousand packs" {
  var packs = new()
  for number in 0..1000 { expect packs.sign_in("pack-{number}") == :accepted }
  expect packs.sign_in("late") == :full
  packs.sign_out("pack-7")
  expect packs.sign_in("late") == :accepted
}
