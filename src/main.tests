// These tests run the real main on a simulated network and clock.
import net
import sim
import tasks
import server/scenarios { checkpoint, close, run_command, send_sigterm, wait, write_bytes }
import ./scenes/rig {
  act_one, expect_goodbye, greeting, open_socket, press_in_turn, read_to_end, receive, send,
  sign_in_and_join, sign_in_console, sign_in_with_keys, wait_until, with_machine, with_patch,
  with_patch_on, with_station,
}

with scenarios

test "a name belongs to one connection at a time" {
  with_station(() => {
    sign_in_and_join("ann", [])
    expect_goodbye("second", "pack ann\n", "name_taken")
    expect_goodbye("third", "pack ann\n", "name_taken")
    close("ann")
    wait(100ms)
    expect send("fourth", "pack ann\n") == "ok\n"
  })
}

test "of several that ask for a name at once, just one gets it" {
  with_station(() => {
    replies = simulate(only: [], () => {
      tasks.map(["a", "b", "c"], connection => send(connection, "pack ann\njoin cams\ntalk cams\n"))
    })

    expect replies.sorted()
      == ["bye name_taken\n", "bye name_taken\n", "ok\nok\ntalking cams\nok\n"]

    // Those that were turned away didn't take it off the floor as they went.
    sign_in_and_join("bo", ["cams"])
    expect send("bo", "talk cams\n") == "waiting cams 1\nok\n"
  })
}

test "a line may have 256 bytes" {
  with_station(() => {
    sign_in_and_join("ann", [])
    ending = each("\n", "\r\n")
    expect send("ann", "ping".pad_end(256) + ending) == "ok\n"
    expect_goodbye("ann", "ping".pad_end(257) + ending, "bad_command")
  })
}

test "a line that isn't a command ends the connection" {
  with_station(() => {
    expect_goodbye("a", "join stage\n", "bad_command")
    expect_goodbye("b", "pack an/n\n", "bad_command")
    sign_in_and_join("ann", [])
    line = each("dance", "", "join", "join stage cams", "pack bo", "join {"a".repeat(300)}")
    expect_goodbye("ann", "{line}\nping\n", "bad_command")
    sign_in_and_join("bo", [])
    expect_goodbye("bo", [0xff, '\n'], "bad_command")
  })
}

test "the station doesn't start with bad channels" {
  with_machine(() => {
    channels = each("", "stage", "stage:0", "stage:-1", "stage:two", ":2", "stage:1 stage:2")
    result = run_command("--listen 127.0.0.1:8090 {channels}")
    expect result.exit_code == 2
    expect result.stderr.contains("channel") or result.stderr.contains("isn't a name and a limit")
  })
}

test "a shutdown tells the packs, and doesn't wait for them" {
  with_station(() => {
    sign_in_and_join("ann", ["stage"])
    since = checkpoint()
    send_sigterm()
    expect since.exit_codes() == [0]
    expect checkpoint().at - since.at < 1000
    expect receive("ann") == "bye shutting_down\n"
  })
}

test "with a patch, only a pack's own key signs it in" {
  with_patch(act_one, () => {
    words = each(
      "sm",
      "sm key0000000000002",
      "sm key000000000000",
      "sm key00000000000011",
      "SM key0000000000001",
      "s/m key0000000000001",
      "guest key0000000000001",
      "guest",
    )

    expect_goodbye("a", "pack {words}\nping\n", "bad_key")
    expect_goodbye("b", concat(["pack sm ", [0xff], "\n"]), "bad_key")
    expect_goodbye("c", "pack\n", "bad_command")
    expect_goodbye("d", "pack sm key0000000000001 cams\n", "bad_command")
  })
}

test "without a patch, a pack gives no key" {
  with_station(() => {
    sign_in_and_join("ann", ["stage", "cams"])
    expect_goodbye("second", "pack ann\n", "name_taken")
    expect_goodbye("bo", "pack bo key0000000000001\n", "bad_command")
  })
}

test "a pack is at once a member of the channels that it's patched to, and can't join others" {
  with_patch(act_one, () => {
    expect send("sm", greeting("sm")) == "patched stage\npatched cams\nok\n"
    expect send("cam2", greeting("cam2")) == "patched cams\nok\n"
    expect send("spare", greeting("spare")) == "ok\n"
    expect send("sm", "talk stage\n") == "talking stage\nok\n"
    expect send("cam2", "join stage\ntalk stage\nflash stage\njoin nowhere\nleave stage\n")
      == "error not_patched\nerror not_member\nerror not_member\nerror unknown_channel\nok\n"
    expect send("sm", "flash stage\n") == "light stage 1 sm\nok\n"
    expect ["cam2", "spare"].map(receive) == ["", ""]
  })
}

test "a pack can be patched to 6,393 channels with the longest names, and no more" {
  set_time_limit(120s)
  count = each(6393, 6394)
  channels = List.filled_by(count, number => number.zero_pad(32))
  with_patch_on(
    channels.map(channel => "{channel}:1").join(" "),
    "sm key0000000000001 {channels.join(" ")}\n",
    () => {
      socket = open_socket()
      socket.add(greeting("sm"))
      heard = tasks.limit_waits(2s, () => read_to_end(socket))
      expect heard
        == if count == 6393 {
          channels.map(channel => "patched {channel}\n").join("") + "ok\n"
        } else {
          "bye too_slow\n"
        }
    },
  )
}

test "a pack may leave a channel of its patch, and is back when it joins or reconnects" {
  with_patch(act_one, () => {
    sign_in_with_keys(["cam1"])
    expect send("cam1", "leave cams\ntalk cams\n") == "ok\nerror not_member\n"
    if each(true, false) {
      expect send("cam1", "join cams\n") == "ok\n"
    } else {
      close("cam1")
      wait(100ms)
      expect send("cam1", greeting("cam1")) == "patched cams\nok\n"
    }

    expect send("cam1", "talk cams\n") == "talking cams\nok\n"
  })
}

test "bad keys disturb nobody, and lock nobody out" {
  with_patch(act_one, () => {
    sign_in_with_keys(["sm"])
    expect send("sm", "talk stage\n") == "talking stage\nok\n"
    guesses = ["pack sm\n", "pack sm key0000000000002\n", "pack guest key0000000000001\n"]
    for guess in guesses { expect_goodbye(guess, guess, "bad_key") }
    _ = tasks.map_index(200, index => expect_goodbye("{index}", guesses[index % 3], "bad_key"))

    expect send("cam1", greeting("cam1")) == "patched cams\nok\n"
    sign_in_console()
    expect receive("sm") == ""
    expect send("console", "list\n") == "channel stage 1\ntalking stage sm\nchannel cams 1\nok\n"
  })
}

// What a stranger sends, and its `bye`, to a station with a patch and to one without.
table Stranger | text: Str                    | with_patch: Str | without_patch: Str {
  wrong_key    | "pack sm key0000000000002\n" | "bad_key"       | "bad_command"
  no_key       | "pack sm\n"                  | "bad_key"       | "name_taken"
  wrong_token  | "console key0000000000001\n" | "bad_token"     | "bad_token"
  wrong_word   | "dance\n"                    | "bad_command"   | "bad_command"
  blank        | "\n"                         | "bad_command"   | "bad_command"
  unfinished   | "pack sm"                    | "silent"        | "silent"
  mute         | ""                           | "silent"        | "silent"
}

// After its `bye`, the station reads no more from it, so it can't keep its slot by sending.
fn expect_shut_out(text: Str, reason: Str) {
  socket = open_socket()
  socket.add(text)
  expect read_to_end(socket) == "bye {reason}\n"
  _ = Net.write(socket, "x")
  wait(50ms)
  expect Net.write(socket, "x") is :closed
}

test "whatever a stranger is turned away for, it gets its bye and can't stay" {
  stranger = each(Stranger.all)
  with_patch(act_one, () => expect_shut_out(stranger.text, stranger.with_patch))
}

test "a stranger whose line is too long can't stay" {
  with_patch(act_one, () => expect_shut_out("a".repeat(300) + each("", "\n"), "bad_command"))
}

test "without a patch, a stranger that's turned away can't stay either" {
  stranger = each(Stranger.all)
  with_station(() => {
    sign_in_and_join("sm", [])
    expect_shut_out(stranger.text, stranger.without_patch)
  })
}

test "a pack's new connection takes over, and the old one loses its floor and is closed" {
  with_patch(act_one, () => {
    sign_in_with_keys(["cam1", "cam2", "sm"])
    press_in_turn("cams", ["cam1", "cam2", "sm"])
    expect send("second", greeting("cam1")) == "patched cams\nok\n"
    expect_goodbye("cam1", "", "replaced")
    expect ["cam2", "sm"].map(receive) == ["talking cams\n", "waiting cams 1\n"]
    expect send("second", "talk cams\n") == "waiting cams 2\nok\n"

    // That's past the time when the old connection would have been dropped as silent.
    for _ in 0..3 {
      wait(5s)
      for pack in ["second", "cam2", "sm"] { expect send(pack, "ping\n") == "ok\n" }
    }

    sign_in_console()
    expect send("console", "list\n").ends_with("waiting cams 2 cam1\nok\n")
  })
}

test "a pack takes over from a connection that reads nothing, and is sent no light from before" {
  with_patch(act_one, () => {
    sign_in_console()
    sign_in_with_keys(["sm"])
    stuck = open_socket()

    // Its socket holds 64 KB.
    stuck.add(greeting("cam1") + "talk cams\n" + "ping\n".repeat(23_000))
    expect send("console", "list\n").contains("talking cams cam1\n")
    expect send("sm", "flash cams\n") == "light cams 1 sm\nok\n"

    expect send("second", greeting("cam1")) == "patched cams\nok\n"
    expect not send("console", "list\n").contains("talking")
    expect receive("second") == ""
  })
}

test "a pack whose connection has ended has time to read the rest, unless it signs in again" {
  with_patch(act_one, () => {
    stuck = open_socket()
    stuck.add(greeting("cam1") + "ping\n".repeat(23_000) + "dance\n")
    wait(1s)
    expect_goodbye("stranger", "pack cam1 key0000000000001\n", "bad_key")
    signs_in = each("cam1", "cam2")
    expect send("second", greeting(signs_in)) == "patched cams\nok\n"
    expect read_to_end(stuck).ends_with("ok\nbye bad_command\n") == (signs_in != "cam1")
    expect send("second", "talk cams\n") == "talking cams\nok\n"
  })
}

test "a pack that closes and at once signs in again always gets in" {
  set_time_limit(120s)
  with_patch(act_one, () => {
    for _ in 0..1000 {
      expect send("cam1", greeting("cam1")) == "patched cams\nok\n"
      close("cam1")
    }
  })
}

test "a connection that's replaced just as it falls silent is told that it was replaced" {
  sim.set_max_delay(0s)
  with_patch(act_one, () => {
    due = checkpoint().at + 10_000
    sign_in_with_keys(["cam1"])
    wait_until(due - 300)
    _ = send("sm", greeting("sm"))
    wait_until(due - 90)
    _ = write_bytes("sm", "flash cams\n", 0s)  // That wakes it for its last look.
    wait(40ms)
    expect send("second", greeting("cam1")) == "patched cams\nok\n"
    expect receive("cam1") == "light cams 1 sm\nbye replaced\n"
  })
}

test "a connection that's replaced is closed at once, however long it has been silent" {
  sim.set_max_delay(0s)
  with_patch(act_one, () => {
    due = checkpoint().at + 10_000
    old_socket = open_socket()
    old_socket.add(greeting("cam1"))
    wait_until(due + each(-5000, -50, 20))  // The last is while the station takes its last look.
    _ = write_bytes("second", greeting("cam1"), 0s)
    expect tasks.limit_waits(30ms, () => read_to_end(old_socket))
      == "patched cams\nok\nbye replaced\n"
  })
}

test "nothing that an old connection sends as it's replaced reaches the new one's channels" {
  with_patch(act_one, () => {
    sign_in_with_keys(["cam1"])
    last_words = each("release\n", "leave cams\n", "dance\n", "a".repeat(300))
    (_, heard) = simulate(only: [], () => {
      tasks.all(
        () => {
          _ = write_bytes("cam1", "talk cams\n" + last_words.repeat(4), 0s)
          close("cam1")
        },
        () => send("second", greeting("cam1") + "talk cams\n"),
      )
    })

    expect heard == "patched cams\nok\ntalking cams\nok\n"
    expect send("second", "release\n") == "off cams\nok\n"
  })
}

test "of several that give a pack's key at once, just one is left" {
  with_patch(act_one, () => {
    connections = ["a", "b", "c"]
    replies = simulate(only: [], () => {
      tasks.map(connections, connection => send(connection, greeting("cam1") + "talk cams\n"))
    })

    heard = List.filled_by(3, index => replies[index] + receive(connections[index]))
    expect heard.count(text => text.ends_with("bye replaced\n")) == 2
    winner = heard.find("patched cams\nok\ntalking cams\nok\n") else panic("none is left")
    expect heard.all(text => not text.contains("error") and not text.contains("waiting"))
    expect send(connections[winner], "release\n") == "off cams\nok\n"
  })
}

test "an unpatch takes a pack off just that channel, until it's patched again" {
  with_patch(act_one, () => {
    sign_in_with_keys(["sm", "cam1", "cam2"])
    press_in_turn("stage", ["sm"])
    press_in_turn("cams", ["sm", "cam1", "cam2"])
    sign_in_console()
    expect send("console", "unpatch sm cams\n") == "ok\n"
    expect ["sm", "cam1", "cam2"].map(receive)
      == ["unpatched cams\n", "talking cams\n", "waiting cams 1\n"]
    expect send("console", "list\n").contains("talking stage sm\n")
    expect send("sm", "talk cams\njoin cams\n") == "error not_member\nerror not_patched\n"
    expect send("cam1", "flash cams\n") == "light cams 1 cam1\nok\n"
    expect receive("sm") == ""

    close("sm")
    expect send("sm", greeting("sm")) == "patched stage\nok\n"
    expect send("console", "patch sm cams\n") == "ok\n"
    expect receive("sm") == "patched cams\n"
    _ = send("cam1", "flash cams\n")
    expect receive("sm") == "light cams 2 cam1\n"
  })
}

test "a pack that has left a channel is told when it's unpatched, and is back when it's patched" {
  with_patch(act_one, () => {
    sign_in_with_keys(["cam1"])
    sign_in_console()
    expect send("cam1", "leave cams\n") == "ok\n"
    expect send("console", "unpatch cam1 cams\npatch cam1 cams\n") == "ok\nok\n"
    expect send("cam1", "talk cams\n") == "unpatched cams\npatched cams\ntalking cams\nok\n"
  })
}

test "each change to the patch is logged with the console's name, and nothing else is" {
  with_patch(act_one, () => {
    sign_in_console()
    since = checkpoint()
    _ = send("console", "patch spare stage\nunpatch cam2 cams\n".repeat(2))
    expect send("console", "patch key0000000000001 cams\npatch sm key0000000000001\n")
      == "error unknown_pack\nerror unknown_channel\n"
    expect since.log_lines() == [`"dee" patched spare to stage`, `"dee" unpatched cam2 from cams`]
  })
}

test "only a console may list or change the patch" {
  with_patch(act_one, () => {
    sign_in_with_keys(["sm", "cam1"])
    order = each("packs", "patch cam1 stage", "unpatch cam1 cams")
    expect_goodbye("sm", "{order}\n", "bad_command")
    expect_goodbye("stranger", "{order}\n", "bad_command")
    expect send("cam1", "join stage\njoin cams\n") == "error not_patched\nok\n"
  })
}

test "without a patch, the console can't list or change it" {
  with_station(() => {
    sign_in_and_join("ann", ["cams"])
    sign_in_console()
    expect send("console", "packs\npatch ann cams\nunpatch ann cams\npatch a/ nowhere\n")
      == "error no_patch\n".repeat(4)
    expect send("ann", "talk cams\n") == "talking cams\nok\n"
  })
}

test "the console lists the patch, with who is online and who is in each channel" {
  with_patch(act_one, () => {
    sign_in_with_keys(["sm", "cam1"])
    expect send("sm", "leave cams\n") == "ok\n"
    sign_in_console()
    expect send(
      "console",
      "patch spare stage\nunpatch cam2 cams\npatch sm cams\nunpatch cam1 stage\n",
    ) == "ok\n".repeat(4)
    expect ["sm", "cam1"].map(receive) == ["", ""]
    expect send("console", "packs\n") == """
      pack sm online
      patched sm stage in
      patched sm cams out
      pack cam1 online
      patched cam1 cams in
      pack cam2 offline
      pack spare offline
      patched spare stage out
      ok

      """

    expect send("sm", "join cams\n") == "ok\n"
    expect send("spare", greeting("spare")) == "patched stage\nok\n"
    expect send("console", "patch guest nowhere\nunpatch sm nowhere\n")
      == "error unknown_pack\nerror unknown_channel\n"
  })
}

test "a pack is online through a takeover, and offline once it has closed or fallen silent" {
  with_patch(act_one, () => {
    sign_in_with_keys(["spare"])
    expect send("second", greeting("spare")) == "ok\n"
    close("spare")
    sign_in_console()
    expect send("console", "packs\n").ends_with("pack spare online\nok\n")

    if each(true, false) { close("second") } else { wait(10s) }
    wait(100ms)
    expect send("console", "patch spare cams\npacks\n")
      .ends_with("pack spare offline\npatched spare cams out\nok\n")
  })
}
