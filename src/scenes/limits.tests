// Changing a channel's talker limit from the console.
import server/scenarios { checkpoint, close, main_host, wait, write_bytes, write_file }
import ./rig {
  expect_goodbye, press_in_turn, receive, send, sign_in_and_join, sign_in_console, start_station,
  with_machine, with_station, with_station_on,
}

with scenarios

const crew: List<Text> = ["ann", "bo", "cy", "di", "ed"]

// The console is signed in, and the crew have joined both channels.
fn with_crew(scene: fn()) {
  with_station(() => {
    for pack in crew { sign_in_and_join(pack, ["stage", "cams"]) }
    sign_in_console()
    scene()
  })
}

fn expect_nobody_told() { expect crew.all(pack => receive(pack) == "") }

test "a higher limit gives floors to the first in the queue, and moves the rest up" {
  with_crew(() => {
    press_in_turn("cams", ["ann", "bo", "cy", "di"])
    since = checkpoint()
    expect send("console", "limit cams 3\n") == "ok\n"
    expect crew.map(pack => receive(pack))
      == ["", "talking cams\n", "talking cams\n", "waiting cams 1\n", ""]
    expect send("console", "list\n") == """
      channel stage 2
      channel cams 3
      talking cams ann
      talking cams bo
      talking cams cy
      waiting cams 1 di
      ok

      """

    expect since.log_lines() == [`"dee" set the limit of cams to 3`]
  })
}

test "presses and cuts go by a higher limit" {
  with_crew(() => {
    press_in_turn("cams", ["ann", "bo", "cy"])
    expect send("console", "limit cams 4\n") == "ok\n"
    expect ["bo", "cy"].map(receive) == ["talking cams\n", "talking cams\n"]
    expect send("di", "talk cams\n") == "talking cams\nok\n"
    expect send("ed", "talk cams\n") == "waiting cams 1\nok\n"
    expect send("console", "cut cams\n") == "ok\n"
    for pack in crew[..4] { expect receive(pack) == "cut cams\n" }
    expect receive("ed") == "talking cams\n"
  })
}

test "if a limit goes up just as a waiting pack goes, the rest are told where they end up" {
  with_station_on("a:1", () => {
    packs = ["p0", "p1", "p2", "p3", "p4"]
    for pack in packs { sign_in_and_join(pack, ["a"]) }
    press_in_turn("a", packs)
    sign_in_console()

    main_host().pause(1s)
    closes_first = each(true, false)
    if closes_first { close("p2") }
    _ = write_bytes("console", "limit a 2\n", 0s)
    if not closes_first { close("p2") }
    wait(1100ms)

    expect ["console", "p0"].map(receive) == ["ok\n", ""]
    for (pack, standing) in [("p1", "talking a"), ("p3", "waiting a 1"), ("p4", "waiting a 2")] {
      expect receive(pack).lines().last() == standing
    }

    expect send("console", "list\n")
      == "channel a 2\ntalking a p0\ntalking a p1\nwaiting a 1 p3\nwaiting a 2 p4\nok\n"
  })
}

test "presses and releases go by a lower limit" {
  with_crew(() => {
    expect send("console", "limit stage 1\n") == "ok\n"
    expect_nobody_told()
    expect send("ann", "talk stage\n") == "talking stage\nok\n"
    expect send("bo", "talk stage\n") == "waiting stage 1\nok\n"
    expect send("ann", "release\n") == "off stage\nok\n"
    expect receive("bo") == "talking stage\n"
  })
}

test "a limit can't go below the number that are talking, so nobody loses the floor to it" {
  with_crew(() => {
    press_in_turn("stage", ["ann", "bo", "cy"])
    listed = send("console", "list\n")
    since = checkpoint()
    expect send("console", "limit stage 1\nlist\n") == "error too_many_talkers\n{listed}"
    expect_nobody_told()
    expect since.log_lines() == []

    expect send("console", "cut stage\nlimit stage 1\n") == "ok\nok\n"
    expect ["ann", "bo", "cy"].map(receive) == ["cut stage\n", "cut stage\n", "talking stage\n"]
    expect send("ann", "talk stage\n") == "waiting stage 1\nok\n"
  })
}

test "the same limit, a bad one or an unknown channel changes nothing" {
  with_crew(() => {
    press_in_turn("cams", ["ann", "bo"])
    listed = send("console", "list\n")
    since = checkpoint()
    for same in ["1", "+1", "01"] { expect send("console", "limit cams {same}\n") == "ok\n" }
    for bad in ["0", "-2", "two", "1.5", "9223372036854775808"] {
      expect send("console", "limit cams {bad}\n") == "error bad_limit\n"
    }

    expect send("console", "limit flys 2\nlimit flys 0\n") == "error unknown_channel\n".repeat(2)
    expect_nobody_told()
    expect since.log_lines() == []
    expect send("console", "list\n") == listed

    expect send("console", "limit cams 9223372036854775807\n") == "ok\n"
    expect receive("bo") == "talking cams\n"
  })
}

test "a limit is read as on the command line, and logged as a plain number" {
  with_station_on("stage:+02 cams:1", () => {
    sign_in_console()
    since = checkpoint()
    expect send("console", "limit cams +03\nlist\n") == "ok\nchannel stage 2\nchannel cams 3\nok\n"
    expect since.log_lines() == [`"dee" set the limit of cams to 3`]
    expect_goodbye("console", concat(["limit cams ", [0xff], "\n"]), "bad_command")
  })
}

test "only a console may set a limit, and only with a channel and a number" {
  with_crew(() => {
    expect_goodbye("console", each("limit cams\n", "limit cams 2 3\n"), "bad_command")
    expect_goodbye("ed", "limit cams 2\n", "bad_command")
    expect_goodbye("stranger", "limit cams 2\n", "bad_command")
    sign_in_console()
    expect send("console", "list\n") == "channel stage 2\nchannel cams 1\nok\n"
  })
}

test "with a patch, a limit outlasts its console, but not the station" {
  cameras = ["cam1", "cam2", "cam3"]
  key = "key0000000000001"
  arguments = "--patch patch.txt stage:2 cams:1"
  with_machine(() => {
    write_file("patch.txt", cameras.map(pack => "{pack} {key} cams\n").join(""))
    station = start_station(arguments)
    wait(100ms)
    sign_in_console()
    expect send("console", "limit cams 2\n") == "ok\n"
    close("console")

    for pack in cameras {
      expect send(pack, "pack {pack} {key}\n") == "patched cams\nok\n"
    }

    expect cameras.map(pack => send(pack, "talk cams\n"))
      == ["talking cams\nok\n", "talking cams\nok\n", "waiting cams 1\nok\n"]
    sign_in_console()
    expect send("console", "unpatch cam1 cams\n") == "ok\n"
    expect receive("cam3") == "talking cams\n"
    expect send("console", "list\n").contains("channel cams 2\n")
    close("console")

    station.signal(:term)
    expect station.wait_for_exit(5s) == 0
    _ = start_station(arguments)
    wait(100ms)
    sign_in_console()
    expect send("console", "list\n") == "channel stage 2\nchannel cams 1\nok\n"
  })
}
