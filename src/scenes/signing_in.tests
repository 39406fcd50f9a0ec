// Who gets a pack's name, and what becomes of those that are turned away.
import net
import tasks
import server/scenarios { close, wait }
import ./rig {
  act_one, expect_goodbye, greeting, open_socket, read_to_end, receive, send, sign_in_and_join,
  sign_in_console, sign_in_with_keys, with_patch, with_station, with_station_on,
}

with scenarios

test "a name belongs to one connection at a time" {
  with_station(() => {
    sign_in_and_join("ann", [])
    expect_goodbye("second", "pack ann\n", "name_taken")
    expect_goodbye("third", "pack ann\n", "name_taken")
    close("ann")
    wait(100ms)
    expect send("fourth", "pack ann\n") == "ok\n"
  })
}

test "of several that ask for a name at once, just one gets it" {
  with_station(() => {
    replies = simulate(only: [], () => {
      tasks.map(["a", "b", "c"], connection => send(connection, "pack ann\njoin cams\ntalk cams\n"))
    })

    expect replies.sorted()
      == ["bye name_taken\n", "bye name_taken\n", "ok\nok\ntalking cams\nok\n"]

    // Those that were turned away didn't take it off the floor as they went.
    sign_in_and_join("bo", ["cams"])
    expect send("bo", "talk cams\n") == "waiting cams 1\nok\n"
  })
}

test "the names of packs and channels are case-sensitive" {
  with_station_on("stage:1 Stage:1", () => {
    sign_in_and_join("ann", ["stage"])
    sign_in_and_join("Ann", ["Stage"])
    expect send("ann", "talk stage\n") == "talking stage\nok\n"
    expect send("Ann", "talk stage\ntalk Stage\njoin STAGE\n")
      == "error not_member\ntalking Stage\nok\nerror unknown_channel\n"
    sign_in_console()
    expect send("console", "list\n")
      == "channel stage 1\ntalking stage ann\nchannel Stage 1\ntalking Stage Ann\nok\n"
  })
}

test "without a patch, a pack gives no key" {
  with_station(() => {
    sign_in_and_join("ann", ["stage", "cams"])
    expect_goodbye("second", "pack ann\n", "name_taken")
    expect_goodbye("bo", "pack bo key0000000000001\n", "bad_command")
  })
}

test "with a patch, only a pack's own key signs it in" {
  with_patch(act_one, () => {
    words = each(
      "sm",
      "sm key0000000000002",
      "sm key000000000000",
      "sm key00000000000011",
      "SM key0000000000001",
      "s/m key0000000000001",
      "guest key0000000000001",
      "guest",
    )

    expect_goodbye("a", "pack {words}\nping\n", "bad_key")
    expect_goodbye("b", concat(["pack sm ", [0xff], "\n"]), "bad_key")
    expect_goodbye("c", "pack\n", "bad_command")
    expect_goodbye("d", "pack sm key0000000000001 cams\n", "bad_command")
  })
}

test "bad keys disturb nobody, and lock nobody out" {
  with_patch(act_one, () => {
    sign_in_with_keys(["sm"])
    expect send("sm", "talk stage\n") == "talking stage\nok\n"
    guesses = ["pack sm\n", "pack sm key0000000000002\n", "pack guest key0000000000001\n"]
    for guess in guesses { expect_goodbye(guess, guess, "bad_key") }
    _ = tasks.map_index(200, index => expect_goodbye("{index}", guesses[index % 3], "bad_key"))

    expect send("cam1", greeting("cam1")) == "patched cams\nok\n"
    sign_in_console()
    expect receive("sm") == ""
    expect send("console", "list\n") == "channel stage 1\ntalking stage sm\nchannel cams 1\nok\n"
  })
}

// What a stranger sends, and its `bye`, to a station with a patch and to one without.
table Stranger | text: Str                    | with_patch: Str | without_patch: Str {
  wrong_key    | "pack sm key0000000000002\n" | "bad_key"       | "bad_command"
  no_key       | "pack sm\n"                  | "bad_key"       | "name_taken"
  wrong_token  | "console key0000000000001\n" | "bad_token"     | "bad_token"
  wrong_word   | "dance\n"                    | "bad_command"   | "bad_command"
  blank        | "\n"                         | "bad_command"   | "bad_command"
  unfinished   | "pack sm"                    | "silent"        | "silent"
  mute         | ""                           | "silent"        | "silent"
}

// After its `bye`, the station reads no more from it, so it can't keep its slot by sending.
fn expect_shut_out(text: Str, reason: Str) {
  socket = open_socket()
  socket.add(text)
  expect read_to_end(socket) == "bye {reason}\n"
  _ = Net.write(socket, "x")
  wait(50ms)
  expect Net.write(socket, "x") is :closed
}

test "whatever a stranger is turned away for, it gets its bye and can't stay" {
  stranger = each(Stranger.all)
  with_patch(act_one, () => expect_shut_out(stranger.text, stranger.with_patch))
}

test "a stranger whose line is too long can't stay" {
  with_patch(act_one, () => expect_shut_out("a".repeat(300) + each("", "\n"), "bad_command"))
}

test "without a patch, a stranger that's turned away can't stay either" {
  stranger = each(Stranger.all)
  with_station(() => {
    sign_in_and_join("sm", [])
    expect_shut_out(stranger.text, stranger.without_patch)
  })
}
