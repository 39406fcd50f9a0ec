// These tests run the real main on a simulated network and clock.
import net
import sim
import tasks
import server/scenarios {
  checkpoint, close, main_host, run_command, send_sigterm, wait, write_bytes,
}
import ./scenes/rig {
  act_one, expect_goodbye, greeting, open_socket, press_in_turn, read_to_end, receive, send,
  sign_in_and_join, sign_in_console, sign_in_with_keys, token, wait_until, with_machine, with_patch,
  with_patch_on, with_station, with_station_on,
}

with scenarios

test "a name belongs to one connection at a time" {
  with_station(() => {
    sign_in_and_join("ann", [])
    expect_goodbye("second", "pack ann\n", "name_taken")
    expect_goodbye("third", "pack ann\n", "name_taken")
    close("ann")
    wait(100ms)
    expect send("fourth", "pack ann\n") == "ok\n"
  })
}

test "of several that ask for a name at once, just one gets it" {
  with_station(() => {
    replies = simulate(only: [], () => {
      tasks.map(["a", "b", "c"], connection => send(connection, "pack ann\njoin cams\ntalk cams\n"))
    })

    expect replies.sorted()
      == ["bye name_taken\n", "bye name_taken\n", "ok\nok\ntalking cams\nok\n"]

    // Those that were turned away didn't take it off the floor as they went.
    sign_in_and_join("bo", ["cams"])
    expect send("bo", "talk cams\n") == "waiting cams 1\nok\n"
  })
}

test "a line may have 256 bytes" {
  with_station(() => {
    sign_in_and_join("ann", [])
    ending = each("\n", "\r\n")
    expect send("ann", "ping".pad_end(256) + ending) == "ok\n"
    expect_goodbye("ann", "ping".pad_end(257) + ending, "bad_command")
  })
}

test "a line that isn't a command ends the connection" {
  with_station(() => {
    expect_goodbye("a", "join stage\n", "bad_command")
    expect_goodbye("b", "pack an/n\n", "bad_command")
    sign_in_and_join("ann", [])
    line = each("dance", "", "join", "join stage cams", "pack bo", "join {"a".repeat(300)}")
    expect_goodbye("ann", "{line}\nping\n", "bad_command")
    sign_in_and_join("bo", [])
    expect_goodbye("bo", [0xff, '\n'], "bad_command")
  })
}

test "the station doesn't start with bad channels" {
  with_machine(() => {
    channels = each("", "stage", "stage:0", "stage:-1", "stage:two", ":2", "stage:1 stage:2")
    result = run_command("--listen 127.0.0.1:8090 {channels}")
    expect result.exit_code == 2
    expect result.stderr.contains("channel") or result.stderr.contains("isn't a name and a limit")
  })
}

test "a shutdown tells the packs, and doesn't wait for them" {
  with_station(() => {
    sign_in_and_join("ann", ["stage"])
    since = checkpoint()
    send_sigterm()
    expect since.exit_codes() == [0]
    expect checkpoint().at - since.at < 1000
    expect receive("ann") == "bye shutting_down\n"
  })
}

test "a silent pack loses the floor after ten seconds, whatever it's being sent" {
  with_station(() => {
    sign_in_and_join("ann", ["cams"])
    sign_in_and_join("bo", ["cams"])
    expect send("ann", "talk cams\n") == "talking cams\nok\n"
    silent_since = checkpoint().at
    _ = write_bytes("ann", each("", "rel"), 0s)  // It may die partway through a line.
    expect send("bo", "talk cams\n") == "waiting cams 1\nok\n"

    while not send("bo", "flash cams\n").contains("talking cams\n") {
      expect checkpoint().at - silent_since < 10_500
      wait(200ms)
    }

    expect checkpoint().at - silent_since >= 9_800
    expect receive("ann").ends_with("bye silent\n")
    sign_in_and_join("ann", [])
  })
}

test "a pack that never ends its line loses the floor ten seconds after its last one" {
  with_station(() => {
    sign_in_and_join("ann", ["cams"])
    sign_in_and_join("bo", ["cams"])
    expect send("ann", "talk cams\n") == "talking cams\nok\n"
    last_line_at = checkpoint().at
    expect send("bo", "talk cams\n") == "waiting cams 1\nok\n"
    wait(each(0s, 8s))  // The ten seconds don't start again at the line's first byte.

    // Nor do they when it's sent something.
    command = each("ping\n", "flash cams\n")
    var heard = ""
    while not send("bo", command).contains("talking cams\n") {
      expect checkpoint().at - last_line_at < 10_500
      heard.add(send("ann", if checkpoint().at - last_line_at < 9_700 { " " } else { "" }))
    }

    expect checkpoint().at - last_line_at >= 9_800
    expect heard.ends_with("bye silent\n") or receive("ann").ends_with("bye silent\n")
    sign_in_and_join("ann", [])
  })
}

test "a new connection or a console that never ends its line is dropped on time" {
  with_station(() => {
    (greeting, limit) = each(("", 10s), ("console {token}\n", 10m))
    started_at = checkpoint().at
    _ = send("client", greeting)
    for _ in 0..10 {
      expect write_bytes("client", " ", limit / 11).bytes().is_empty()
    }

    expect write_bytes("client", " ", limit).bytes() == "bye silent\n".bytes
    expect 0 <= checkpoint().at - started_at - limit.ms() < 500
  })
}

test "a line may arrive in pieces, if it ends in time" {
  with_station(() => {
    sign_in_and_join("ann", ["cams"])
    for _ in 0..3 {
      for piece in ["ta", "lk ", "cams"] { expect write_bytes("ann", piece, 3s).bytes().is_empty() }
      expect send("ann", "\n") == "talking cams\nok\n"
    }
  })
}

test "a pack that pings keeps the floor, and a console may be quiet for longer" {
  with_station(() => {
    sign_in_console()
    sign_in_and_join("ann", ["cams"])
    expect send("ann", "talk cams\n") == "talking cams\nok\n"
    for _ in 0..7 {
      wait(9s)
      expect send("ann", "ping\n") == "ok\n"
    }

    expect send("console", "list\n") == "channel stage 2\nchannel cams 1\ntalking cams ann\nok\n"
  })
}

test "a talker that pings in time keeps the floor, though the station is held up" {
  with_station(() => {
    sign_in_and_join("ann", ["cams"])
    expect send("ann", "talk cams\n") == "talking cams\nok\n"
    wait(8s)
    main_host().pause(3s)
    wait(1s)
    expect send("ann", "ping\n") == ""
    wait(2s)
    expect send("ann", "talk cams\n") == "ok\ntalking cams\nok\n"
  })
}

type Client = newcomer | pack | console

// How long before a client's line is due. A scene's line takes a few ms to arrive.
type SpareMs = Int where 10 <= it <= 3000
type PauseMs = Int where 0 <= it <= 30_000

test "a line that's sent in time is answered, whenever the station is held up" (
  client: Client,
  sent_early_by: SpareMs,
  paused_early_by: SpareMs,
  pause: PauseMs,
  is_in_pieces: Bool,
) {
  sim.set_max_delay(0s)  // Or a line that was sent in time could arrive late.
  (greeting, line, limit) = match client {
    :newcomer => ("", "pack ann", 10s)
    :pack => ("pack ann\n", "ping", 10s)
    :console => ("console {token}\n", "ping", 10m)
  }

  with_station(() => {
    wait(1s)
    due = checkpoint().at + limit.ms()
    _ = send("client", greeting + if is_in_pieces { line } else { "" })
    (heard, _) = tasks.all(
      () => {
        wait_until(due - sent_early_by)
        write_bytes("client", if is_in_pieces { "\n" } else { "{line}\n" }, 40s).bytes()
      },
      () => {
        wait_until(due - paused_early_by)
        main_host().pause(Duration.from_ms(pause))
      },
    )

    expect heard == "ok\n".bytes
  })
}

// Flashes a thousand lights of about 50 bytes each, from ten new packs that then go away.
fn flash_thousand(channel: Str) {
  first = checkpoint().at * 10
  _ = tasks.map_index(10, index => {
    pack = "flasher-{(first + index).zero_pad(24)}"
    _ = send(pack, "pack {pack}\njoin {channel}\n" + "flash {channel}\n".repeat(100))
    close(pack)
  })

  wait(10ms)
}

test "a pack that stops reading loses the floor, and the others miss nothing" {
  with_station(() => {
    sign_in_and_join("ann", ["cams"])
    sign_in_and_join("bo", ["cams"])
    expect send("ann", "talk cams\n") == "talking cams\nok\n"
    expect send("bo", "talk cams\n") == "waiting cams 1\nok\n"

    // This is all over before a timeout could drop Ann.
    started_at = checkpoint().at
    var heard = ""
    for _ in 0..8 {
      flash_thousand("cams")
      heard.add(receive("bo"))
    }

    expect checkpoint().at - started_at < 5000
    expect heard.count("talking cams\n") == 1
    expect_lights_in_order(heard.replace("talking cams\n", "").lines(), 8000)

    // What Ann was sent before she fell behind has no gaps.
    lines = receive("ann").lines()
    expect lines.last() == "bye too_slow"
    expect_lights_in_order(lines[..lines.size - 1], lines.size - 1)
  })
}

fn expect_lights_in_order(lines: [Str], count: Size) {
  expect lines.size == count
  for index, line in lines { expect line.starts_with("light cams {index + 1} ") }
}

test "a pack that takes nothing for five seconds is dropped" {
  with_station(() => {
    sign_in_and_join("ann", ["stage", "cams"])
    sign_in_and_join("bo", ["stage"])
    sign_in_and_join("cy", ["stage"])
    for pack in ["ann", "bo", "cy"] { _ = send(pack, "talk stage\n") }
    for _ in 0..2 { flash_thousand("cams") }  // That fills its socket, but not its outbox.
    wait(4s)
    expect receive("cy") == ""
    wait(1s)
    expect receive("cy") == "talking stage\n"
  })
}

// Ann has a floor on the stage, and hasn't read this many thousand lights. Two are enough to fill
// her socket.
fn sign_in_laggard(thousands: Int) -> net.Conn {
  socket = open_socket()
  socket.add("pack ann\njoin cams\njoin stage\ntalk stage\n")
  wait(10ms)
  for _ in 0..thousands { flash_thousand("cams") }
  socket
}

test "a talker that's behind with its lights gives up the floor as soon as it releases" {
  with_station(() => {
    ann = sign_in_laggard(2)
    for pack in ["bo", "cy"] { sign_in_and_join(pack, ["stage"]) }
    expect send("bo", "talk stage\n") == "talking stage\nok\n"
    expect send("cy", "talk stage\n") == "waiting stage 1\nok\n"
    ann.add("release\n")
    expect receive("cy") == "talking stage\n"
  })
}

test "a pack that's behind gets every light once it reads, though it sends nothing" {
  with_station_on("stage:1 cams:1", () => {
    ann = open_socket()
    ann.add("pack ann\njoin cams\n")
    wait(10ms)
    thousands = each(2, 5)  // Her socket holds 64 KB, and five thousand lights are under 256 KB.
    for _ in 0..thousands { flash_thousand("cams") }
    wait(each(0s, 2s))

    // She stops long before she's dropped as silent, which would also send her the rest.
    lines = tasks.limit_waits(1s, () => read_to_end(ann)).lines()
    expect lines.first_items(2) == ["ok", "ok"]
    expect_lights_in_order(lines[2..], thousands * 1000)
  })
}

test "a pack that's behind may send a line in pieces, even while the station is held up" {
  with_station(() => {
    ann = sign_in_laggard(2)
    for piece in ["rel", "ease", "\ndan", "ce\n"] {
      main_host().pause(each(0s, 200ms))
      ann.add(piece)
      wait(300ms)
    }

    expect read_to_end(ann).lines().last_items(3) == ["off stage", "ok", "bye bad_command"]
  })
}

test "a pack that keeps asking and never reads is dropped once 256 KB of replies are waiting" {
  with_station(() => {
    sign_in_console()
    ann = sign_in_laggard(0)

    // Each reply has 22 bytes, and the socket holds 64 KB.
    ann.add("join bar\n".repeat(14_800))
    expect send("console", "list\n").contains("talking stage ann\n")
    ann.add("join bar\n".repeat(200))
    wait(10ms)
    expect not send("console", "list\n").contains("talking stage ann\n")
    expect read_to_end(ann).ends_with("error unknown_channel\nbye too_slow\n")
  })
}

type Thousands = Int where 0 <= it <= 3
type Move = join | leave | talk | release | flash | ping | read_a_little
type Exit = hang_up | bad_line | long_line

// Where a pack stands, if it has the stage to itself.
data Solo { is_member: Bool = true, is_talking: Bool = true, flashes: Int = 0 }

// Returns the line to send, and what the station owes in return.
fn Solo.make(edit self, move: Move) -> (Text, Text) {
  off = if @is_talking { "off stage\n" } else { "" }
  match move {
    :talk | :flash if not @is_member => ("{move} stage\n", "error not_member\n")
    :join => {
      @is_member = true
      ("join stage\n", "ok\n")
    }
    :leave => {
      (@is_member, @is_talking) = (false, false)
      ("leave stage\n", "{off}ok\n")
    }
    :talk => {
      @is_talking = true
      ("talk stage\n", "talking stage\nok\n")
    }
    :release => {
      @is_talking = false
      ("release\n", "{off}ok\n")
    }
    :flash => {
      @flashes += 1
      ("flash stage\n", "light stage {@flashes} ann\nok\n")
    }
    :ping => ("ping\n", "ok\n")
    :read_a_little => ("", "")
  }
}

fn Solo.expect_listed(self) {
  listed = send("console", "list\n")
  expect listed.contains("talking stage ann\n") == @is_talking
  expect listed.contains("flashed stage {@flashes} ann ") == (@flashes > 0)
}

test "however far behind a pack is, it's obeyed at once, and then hears everything in order" (
  backlog: Thousands,
  moves: [Move; 8],
  exit: Exit,
) {
  sim.set_max_delay(0s)  // So that it's all over before the pack is dropped for not reading.
  with_station(() => {
    sign_in_console()
    ann = sign_in_laggard(backlog)
    var solo = Solo {}, owed = "", heard = List<u8>()
    for move in moves {
      (line, answer) = solo.make(move)
      ann.add(line)
      owed.add(answer)
      if move is :read_a_little { _ = Net.read_some(ann, edit heard, 9999) }
      wait(10ms)
      solo.expect_listed()
    }

    match exit {
      :hang_up => Net.shutdown(ann)
      :bad_line => ann.add("dance\n")
      :long_line => ann.add("a".repeat(300))
    }

    if exit is not :hang_up { owed.add("bye bad_command\n") }
    wait(10ms)
    Solo { ..solo, is_talking: false }.expect_listed()

    text = heard.utf8_lossy() + read_to_end(ann)
    lines = text.lines()
    lights = backlog * 1000
    expect lines.first_items(5) == ["ok", "ok", "ok", "talking stage", "ok"]
    expect_lights_in_order(lines[5..].first_items(lights), lights)
    expect lines[5 + lights..] == owed.lines()
  })
}

test "with a patch, only a pack's own key signs it in" {
  with_patch(act_one, () => {
    words = each(
      "sm",
      "sm key0000000000002",
      "sm key000000000000",
      "sm key00000000000011",
      "SM key0000000000001",
      "s/m key0000000000001",
      "guest key0000000000001",
      "guest",
    )

    expect_goodbye("a", "pack {words}\nping\n", "bad_key")
    expect_goodbye("b", concat(["pack sm ", [0xff], "\n"]), "bad_key")
    expect_goodbye("c", "pack\n", "bad_command")
    expect_goodbye("d", "pack sm key0000000000001 cams\n", "bad_command")
  })
}

test "without a patch, a pack gives no key" {
  with_station(() => {
    sign_in_and_join("ann", ["stage", "cams"])
    expect_goodbye("second", "pack ann\n", "name_taken")
    expect_goodbye("bo", "pack bo key0000000000001\n", "bad_command")
  })
}

test "a pack is at once a member of the channels that it's patched to, and can't join others" {
  with_patch(act_one, () => {
    expect send("sm", greeting("sm")) == "patched stage\npatched cams\nok\n"
    expect send("cam2", greeting("cam2")) == "patched cams\nok\n"
    expect send("spare", greeting("spare")) == "ok\n"
    expect send("sm", "talk stage\n") == "talking stage\nok\n"
    expect send("cam2", "join stage\ntalk stage\nflash stage\njoin nowhere\nleave stage\n")
      == "error not_patched\nerror not_member\nerror not_member\nerror unknown_channel\nok\n"
    expect send("sm", "flash stage\n") == "light stage 1 sm\nok\n"
    expect ["cam2", "spare"].map(receive) == ["", ""]
  })
}

test "a pack can be patched to 6,393 channels with the longest names, and no more" {
  set_time_limit(120s)
  count = each(6393, 6394)
  channels = List.filled_by(count, number => number.zero_pad(32))
  with_patch_on(
    channels.map(channel => "{channel}:1").join(" "),
    "sm key0000000000001 {channels.join(" ")}\n",
    () => {
      socket = open_socket()
      socket.add(greeting("sm"))
      heard = tasks.limit_waits(2s, () => read_to_end(socket))
      expect heard
        == if count == 6393 {
          channels.map(channel => "patched {channel}\n").join("") + "ok\n"
        } else {
          "bye too_slow\n"
        }
    },
  )
}

test "a pack may leave a channel of its patch, and is back when it joins or reconnects" {
  with_patch(act_one, () => {
    sign_in_with_keys(["cam1"])
    expect send("cam1", "leave cams\ntalk cams\n") == "ok\nerror not_member\n"
    if each(true, false) {
      expect send("cam1", "join cams\n") == "ok\n"
    } else {
      close("cam1")
      wait(100ms)
      expect send("cam1", greeting("cam1")) == "patched cams\nok\n"
    }

    expect send("cam1", "talk cams\n") == "talking cams\nok\n"
  })
}

test "bad keys disturb nobody, and lock nobody out" {
  with_patch(act_one, () => {
    sign_in_with_keys(["sm"])
    expect send("sm", "talk stage\n") == "talking stage\nok\n"
    guesses = ["pack sm\n", "pack sm key0000000000002\n", "pack guest key0000000000001\n"]
    for guess in guesses { expect_goodbye(guess, guess, "bad_key") }
    _ = tasks.map_index(200, index => expect_goodbye("{index}", guesses[index % 3], "bad_key"))

    expect send("cam1", greeting("cam1")) == "patched cams\nok\n"
    sign_in_console()
    expect receive("sm") == ""
    expect send("console", "list\n") == "channel stage 1\ntalking stage sm\nchannel cams 1\nok\n"
  })
}

// What a stranger sends, and its `bye`, to a station with a patch and to one without.
table Stranger | text: Str                    | with_patch: Str | without_patch: Str {
  wrong_key    | "pack sm key0000000000002\n" | "bad_key"       | "bad_command"
  no_key       | "pack sm\n"                  | "bad_key"       | "name_taken"
  wrong_token  | "console key0000000000001\n" | "bad_token"     | "bad_token"
  wrong_word   | "dance\n"                    | "bad_command"   | "bad_command"
  blank        | "\n"                         | "bad_command"   | "bad_command"
  unfinished   | "pack sm"                    | "silent"        | "silent"
  mute         | ""                           | "silent"        | "silent"
}

// After its `bye`, the station reads no more from it, so it can't keep its slot by sending.
fn expect_shut_out(text: Str, reason: Str) {
  socket = open_socket()
  socket.add(text)
  expect read_to_end(socket) == "bye {reason}\n"
  _ = Net.write(socket, "x")
  wait(50ms)
  expect Net.write(socket, "x") is :closed
}

test "whatever a stranger is turned away for, it gets its bye and can't stay" {
  stranger = each(Stranger.all)
  with_patch(act_one, () => expect_shut_out(stranger.text, stranger.with_patch))
}

test "a stranger whose line is too long can't stay" {
  with_patch(act_one, () => expect_shut_out("a".repeat(300) + each("", "\n"), "bad_command"))
}

test "without a patch, a stranger that's turned away can't stay either" {
  stranger = each(Stranger.all)
  with_station(() => {
    sign_in_and_join("sm", [])
    expect_shut_out(stranger.text, stranger.without_patch)
  })
}

test "a pack's new connection takes over, and the old one loses its floor and is closed" {
  with_patch(act_one, () => {
    sign_in_with_keys(["cam1", "cam2", "sm"])
    press_in_turn("cams", ["cam1", "cam2", "sm"])
    expect send("second", greeting("cam1")) == "patched cams\nok\n"
    expect_goodbye("cam1", "", "replaced")
    expect ["cam2", "sm"].map(receive) == ["talking cams\n", "waiting cams 1\n"]
    expect send("second", "talk cams\n") == "waiting cams 2\nok\n"

    // That's past the time when the old connection would have been dropped as silent.
    for _ in 0..3 {
      wait(5s)
      for pack in ["second", "cam2", "sm"] { expect send(pack, "ping\n") == "ok\n" }
    }

    sign_in_console()
    expect send("console", "list\n").ends_with("waiting cams 2 cam1\nok\n")
  })
}

test "a pack takes over from a connection that reads nothing, and is sent no light from before" {
  with_patch(act_one, () => {
    sign_in_console()
    sign_in_with_keys(["sm"])
    stuck = open_socket()

    // Its socket holds 64 KB.
    stuck.add(greeting("cam1") + "talk cams\n" + "ping\n".repeat(23_000))
    expect send("console", "list\n").contains("talking cams cam1\n")
    expect send("sm", "flash cams\n") == "light cams 1 sm\nok\n"

    expect send("second", greeting("cam1")) == "patched cams\nok\n"
    expect not send("console", "list\n").contains("talking")
    expect receive("second") == ""
  })
}

test "a pack whose connection has ended has time to read the rest, unless it signs in again" {
  with_patch(act_one, () => {
    stuck = open_socket()
    stuck.add(greeting("cam1") + "ping\n".repeat(23_000) + "dance\n")
    wait(1s)
    expect_goodbye("stranger", "pack cam1 key0000000000001\n", "bad_key")
    signs_in = each("cam1", "cam2")
    expect send("second", greeting(signs_in)) == "patched cams\nok\n"
    expect read_to_end(stuck).ends_with("ok\nbye bad_command\n") == (signs_in != "cam1")
    expect send("second", "talk cams\n") == "talking cams\nok\n"
  })
}

test "a pack that closes and at once signs in again always gets in" {
  set_time_limit(120s)
  with_patch(act_one, () => {
    for _ in 0..1000 {
      expect send("cam1", greeting("cam1")) == "patched cams\nok\n"
      close("cam1")
    }
  })
}

test "a connection that's replaced just as it falls silent is told that it was replaced" {
  sim.set_max_delay(0s)
  with_patch(act_one, () => {
    due = checkpoint().at + 10_000
    sign_in_with_keys(["cam1"])
    wait_until(due - 300)
    _ = send("sm", greeting("sm"))
    wait_until(due - 90)
    _ = write_bytes("sm", "flash cams\n", 0s)  // That wakes it for its last look.
    wait(40ms)
    expect send("second", greeting("cam1")) == "patched cams\nok\n"
    expect receive("cam1") == "light cams 1 sm\nbye replaced\n"
  })
}

test "a connection that's replaced is closed at once, however long it has been silent" {
  sim.set_max_delay(0s)
  with_patch(act_one, () => {
    due = checkpoint().at + 10_000
    old_socket = open_socket()
    old_socket.add(greeting("cam1"))
    wait_until(due + each(-5000, -50, 20))  // The last is while the station takes its last look.
    _ = write_bytes("second", greeting("cam1"), 0s)
    expect tasks.limit_waits(30ms, () => read_to_end(old_socket))
      == "patched cams\nok\nbye replaced\n"
  })
}

test "nothing that an old connection sends as it's replaced reaches the new one's channels" {
  with_patch(act_one, () => {
    sign_in_with_keys(["cam1"])
    last_words = each("release\n", "leave cams\n", "dance\n", "a".repeat(300))
    (_, heard) = simulate(only: [], () => {
      tasks.all(
        () => {
          _ = write_bytes("cam1", "talk cams\n" + last_words.repeat(4), 0s)
          close("cam1")
        },
        () => send("second", greeting("cam1") + "talk cams\n"),
      )
    })

    expect heard == "patched cams\nok\ntalking cams\nok\n"
    expect send("second", "release\n") == "off cams\nok\n"
  })
}

test "of several that give a pack's key at once, just one is left" {
  with_patch(act_one, () => {
    connections = ["a", "b", "c"]
    replies = simulate(only: [], () => {
      tasks.map(connections, connection => send(connection, greeting("cam1") + "talk cams\n"))
    })

    heard = List.filled_by(3, index => replies[index] + receive(connections[index]))
    expect heard.count(text => text.ends_with("bye replaced\n")) == 2
    winner = heard.find("patched cams\nok\ntalking cams\nok\n") else panic("none is left")
    expect heard.all(text => not text.contains("error") and not text.contains("waiting"))
    expect send(connections[winner], "release\n") == "off cams\nok\n"
  })
}

test "an unpatch takes a pack off just that channel, until it's patched again" {
  with_patch(act_one, () => {
    sign_in_with_keys(["sm", "cam1", "cam2"])
    press_in_turn("stage", ["sm"])
    press_in_turn("cams", ["sm", "cam1", "cam2"])
    sign_in_console()
    expect send("console", "unpatch sm cams\n") == "ok\n"
    expect ["sm", "cam1", "cam2"].map(receive)
      == ["unpatched cams\n", "talking cams\n", "waiting cams 1\n"]
    expect send("console", "list\n").contains("talking stage sm\n")
    expect send("sm", "talk cams\njoin cams\n") == "error not_member\nerror not_patched\n"
    expect send("cam1", "flash cams\n") == "light cams 1 cam1\nok\n"
    expect receive("sm") == ""

    close("sm")
    expect send("sm", greeting("sm")) == "patched stage\nok\n"
    expect send("console", "patch sm cams\n") == "ok\n"
    expect receive("sm") == "patched cams\n"
    _ = send("cam1", "flash cams\n")
    expect receive("sm") == "light cams 2 cam1\n"
  })
}

test "a pack that has left a channel is told when it's unpatched, and is back when it's patched" {
  with_patch(act_one, () => {
    sign_in_with_keys(["cam1"])
    sign_in_console()
    expect send("cam1", "leave cams\n") == "ok\n"
    expect send("console", "unpatch cam1 cams\npatch cam1 cams\n") == "ok\nok\n"
    expect send("cam1", "talk cams\n") == "unpatched cams\npatched cams\ntalking cams\nok\n"
  })
}

test "each change to the patch is logged with the console's name, and nothing else is" {
  with_patch(act_one, () => {
    sign_in_console()
    since = checkpoint()
    _ = send("console", "patch spare stage\nunpatch cam2 cams\n".repeat(2))
    expect send("console", "patch key0000000000001 cams\npatch sm key0000000000001\n")
      == "error unknown_pack\nerror unknown_channel\n"
    expect since.log_lines() == [`"dee" patched spare to stage`, `"dee" unpatched cam2 from cams`]
  })
}

test "only a console may list or change the patch" {
  with_patch(act_one, () => {
    sign_in_with_keys(["sm", "cam1"])
    order = each("packs", "patch cam1 stage", "unpatch cam1 cams")
    expect_goodbye("sm", "{order}\n", "bad_command")
    expect_goodbye("stranger", "{order}\n", "bad_command")
    expect send("cam1", "join stage\njoin cams\n") == "error not_patched\nok\n"
  })
}

test "without a patch, the console can't list or change it" {
  with_station(() => {
    sign_in_and_join("ann", ["cams"])
    sign_in_console()
    expect send("console", "packs\npatch ann cams\nunpatch ann cams\npatch a/ nowhere\n")
      == "error no_patch\n".repeat(4)
    expect send("ann", "talk cams\n") == "talking cams\nok\n"
  })
}

test "the console lists the patch, with who is online and who is in each channel" {
  with_patch(act_one, () => {
    sign_in_with_keys(["sm", "cam1"])
    expect send("sm", "leave cams\n") == "ok\n"
    sign_in_console()
    expect send(
      "console",
      "patch spare stage\nunpatch cam2 cams\npatch sm cams\nunpatch cam1 stage\n",
    ) == "ok\n".repeat(4)
    expect ["sm", "cam1"].map(receive) == ["", ""]
    expect send("console", "packs\n") == """
      pack sm online
      patched sm stage in
      patched sm cams out
      pack cam1 online
      patched cam1 cams in
      pack cam2 offline
      pack spare offline
      patched spare stage out
      ok

      """

    expect send("sm", "join cams\n") == "ok\n"
    expect send("spare", greeting("spare")) == "patched stage\nok\n"
    expect send("console", "patch guest nowhere\nunpatch sm nowhere\n")
      == "error unknown_pack\nerror unknown_channel\n"
  })
}

test "a pack is online through a takeover, and offline once it has closed or fallen silent" {
  with_patch(act_one, () => {
    sign_in_with_keys(["spare"])
    expect send("second", greeting("spare")) == "ok\n"
    close("spare")
    sign_in_console()
    expect send("console", "packs\n").ends_with("pack spare online\nok\n")

    if each(true, false) { close("second") } else { wait(10s) }
    wait(100ms)
    expect send("console", "patch spare cams\npacks\n")
      .ends_with("pack spare offline\npatched spare cams out\nok\n")
  })
}
