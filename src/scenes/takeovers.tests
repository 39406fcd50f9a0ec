// With a patch, a pack's new connection takes over from its old one.
import net
import sim
import tasks
import server/scenarios { checkpoint, close, wait, write_bytes }
import ./rig {
  act_one, expect_goodbye, greeting, open_socket, press_in_turn, read_to_end, receive, send,
  sign_in_console, sign_in_with_keys, wait_until, with_patch, with_patch_on,
}

with scenarios

test "a pack's new connection takes over, and the old one loses its floor and is closed" {
  with_patch(act_one, () => {
    sign_in_with_keys(["cam1", "cam2", "sm"])
    press_in_turn("cams", ["cam1", "cam2", "sm"])
    expect send("second", greeting("cam1")) == "patched cams\nok\n"
    expect_goodbye("cam1", "", "replaced")
    expect ["cam2", "sm"].map(receive) == ["talking cams\n", "waiting cams 1\n"]
    expect send("second", "talk cams\n") == "waiting cams 2\nok\n"

    // That's past the time when the old connection would have been dropped as silent.
    for _ in 0..3 {
      wait(5s)
      for pack in ["second", "cam2", "sm"] { expect send(pack, "ping\n") == "ok\n" }
    }

    sign_in_console()
    expect send("console", "list\n").ends_with("waiting cams 2 cam1\nok\n")
  })
}

test "a new connection is on all of its pack's patch as it now is, and has no floor" {
  with_patch("sm key0000000000001 stage\n", () => {
    sign_in_with_keys(["sm"])
    sign_in_console()
    expect send("console", "patch sm cams\n") == "ok\n"
    expect send("sm", "leave stage\ntalk cams\n") == "patched cams\nok\ntalking cams\nok\n"

    expect send("second", greeting("sm")) == "patched stage\npatched cams\nok\n"
    expect_goodbye("sm", "", "replaced")
    expect send("console", "packs\n")
      == "pack sm online\npatched sm stage in\npatched sm cams in\nok\n"
    expect send("console", "list\n") == "channel stage 1\nchannel cams 1\nok\n"
  })
}

test "a pack takes over from a connection that reads nothing, and is sent no light from before" {
  with_patch(act_one, () => {
    sign_in_console()
    sign_in_with_keys(["sm"])
    stuck = open_socket()

    // Its socket holds 64 KB.
    stuck.add(greeting("cam1") + "talk cams\n" + "ping\n".repeat(23_000))
    expect send("console", "list\n").contains("talking cams cam1\n")
    expect send("sm", "flash cams\n") == "light cams 1 sm\nok\n"

    expect send("second", greeting("cam1")) == "patched cams\nok\n"
    expect not send("console", "list\n").contains("talking")
    expect receive("second") == ""
  })
}

test "a replaced connection whose socket is full gets no bye, and no time to read" {
  with_patch(act_one, () => {
    stuck = open_socket()
    stuck.add(greeting("cam1") + "ping\n".repeat(23_000))
    wait(1s)
    expect send("second", greeting("cam1")) == "patched cams\nok\n"
    expect Net.write(stuck, "x") is :closed
    expect not read_to_end(stuck).contains("bye")
  })
}

test "a pack whose connection has ended has time to read the rest, unless it signs in again" {
  with_patch(act_one, () => {
    stuck = open_socket()
    stuck.add(greeting("cam1") + "ping\n".repeat(23_000) + "dance\n")
    wait(1s)
    expect_goodbye("stranger", "pack cam1 key0000000000001\n", "bad_key")
    signs_in = each("cam1", "cam2")
    expect send("second", greeting(signs_in)) == "patched cams\nok\n"
    expect read_to_end(stuck).ends_with("ok\nbye bad_command\n") == (signs_in != "cam1")
    expect send("second", "talk cams\n") == "talking cams\nok\n"
  })
}

test "a pack that's back after its old connection has closed disturbs none that came in between" {
  with_patch_on("a:1", "sm key0000000000001 a\ncam key0000000000002 a\n", () => {
    sign_in_with_keys(["sm"])
    expect_goodbye("sm", "dance\n", "bad_command")
    close("sm")
    wait(1s)
    expect send("cam", "pack cam key0000000000002\n") == "patched a\nok\n"
    sign_in_console()
    expect send("cam", "talk a\n") == "talking a\nok\n"

    sign_in_with_keys(["sm"])
    expect send("sm", "talk a\n") == "waiting a 1\nok\n"
    expect send("cam", "ping\n") == "ok\n"
    expect send("console", "list\n") == "channel a 1\ntalking a cam\nwaiting a 1 sm\nok\n"
  })
}

test "a pack that closes and at once signs in again always gets in" {
  set_time_limit(120s)
  with_patch(act_one, () => {
    for _ in 0..1000 {
      expect send("cam1", greeting("cam1")) == "patched cams\nok\n"
      close("cam1")
    }
  })
}

test "a connection that's replaced just as it falls silent is told that it was replaced" {
  sim.set_max_delay(0s)
  with_patch(act_one, () => {
    due = checkpoint().at + 10_000
    sign_in_with_keys(["cam1"])
    wait_until(due - 300)
    _ = send("sm", greeting("sm"))
    wait_until(due - 90)
    _ = write_bytes("sm", "flash cams\n", 0s)  // That wakes it for its last look.
    wait(40ms)
    expect send("second", greeting("cam1")) == "patched cams\nok\n"
    expect receive("cam1") == "light cams 1 sm\nbye replaced\n"
  })
}

test "a connection that's replaced is closed at once, however long it has been silent" {
  sim.set_max_delay(0s)
  with_patch(act_one, () => {
    due = checkpoint().at + 10_000
    old_socket = open_socket()
    old_socket.add(greeting("cam1"))
    wait_until(due + each(-5000, -50, 20))  // The last is while the station takes its last look.
    _ = write_bytes("second", greeting("cam1"), 0s)
    expect tasks.limit_waits(30ms, () => read_to_end(old_socket))
      == "patched cams\nok\nbye replaced\n"
  })
}

test "nothing that an old connection sends as it's replaced reaches the new one's channels" {
  with_patch(act_one, () => {
    sign_in_with_keys(["cam1"])
    last_words = each("release\n", "leave cams\n", "dance\n", "a".repeat(300))
    (_, heard) = simulate(only: [], () => {
      tasks.all(
        () => {
          _ = write_bytes("cam1", "talk cams\n" + last_words.repeat(4), 0s)
          close("cam1")
        },
        () => send("second", greeting("cam1") + "talk cams\n"),
      )
    })

    expect heard == "patched cams\nok\ntalking cams\nok\n"
    expect send("second", "release\n") == "off cams\nok\n"
  })
}

test "of several that give a pack's key at once, just one is left" {
  with_patch(act_one, () => {
    connections = ["a", "b", "c"]
    replies = simulate(only: [], () => {
      tasks.map(connections, connection => send(connection, greeting("cam1") + "talk cams\n"))
    })

    heard = List.filled_by(3, index => replies[index] + receive(connections[index]))
    expect heard.count(text => text.ends_with("bye replaced\n")) == 2
    winner = heard.find("patched cams\nok\ntalking cams\nok\n") else panic("none is left")
    expect heard.all(text => not text.contains("error") and not text.contains("waiting"))
    expect send(connections[winner], "release\n") == "off cams\nok\n"
  })
}
