// Which lines are commands.
import server/scenarios
import ./rig { expect_goodbye, send, sign_in_and_join, with_station }

with scenarios

test "a line may have 256 bytes" {
  with_station(() => {
    sign_in_and_join("ann", [])
    ending = each("\n", "\r\n")
    expect send("ann", "ping".pad_end(256) + ending) == "ok\n"
    expect_goodbye("ann", "ping".pad_end(257) + ending, "bad_command")
  })
}

test "a line that isn't a command ends the connection" {
  with_station(() => {
    expect_goodbye("a", "join stage\n", "bad_command")
    expect_goodbye("b", "pack an/n\n", "bad_command")
    sign_in_and_join("ann", [])
    line = each("dance", "", "join", "join stage cams", "pack bo", "join {"a".repeat(300)}")
    expect_goodbye("ann", "{line}\nping\n", "bad_command")
    sign_in_and_join("bo", [])
    expect_goodbye("bo", [0xff, '\n'], "bad_command")
  })
}
