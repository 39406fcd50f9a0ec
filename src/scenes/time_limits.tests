// How long a pack, a console or a newcomer has to send each line.
import sim
import tasks
import server/scenarios { checkpoint, main_host, wait, write_bytes }
import ./rig { receive, send, sign_in_and_join, sign_in_console, token, wait_until, with_station }

with scenarios

test "a silent pack loses the floor after ten seconds, whatever it's being sent" {
  with_station(() => {
    sign_in_and_join("ann", ["cams"])
    sign_in_and_join("bo", ["cams"])
    expect send("ann", "talk cams\n") == "talking cams\nok\n"
    silent_since = checkpoint().at
    _ = write_bytes("ann", each("", "rel"), 0s)  // It may die partway through a line.
    expect send("bo", "talk cams\n") == "waiting cams 1\nok\n"

    while not send("bo", "flash cams\n").contains("talking cams\n") {
      expect checkpoint().at - silent_since < 10_500
      wait(200ms)
    }

    expect checkpoint().at - silent_since >= 9_800
    expect receive("ann").ends_with("bye silent\n")
    sign_in_and_join("ann", [])
  })
}

test "a pack that never ends its line loses the floor ten seconds after its last one" {
  with_station(() => {
    sign_in_and_join("ann", ["cams"])
    sign_in_and_join("bo", ["cams"])
    expect send("ann", "talk cams\n") == "talking cams\nok\n"
    last_line_at = checkpoint().at
    expect send("bo", "talk cams\n") == "waiting cams 1\nok\n"
    wait(each(0s, 8s))  // The ten seconds don't start again at the line's first byte.

    // Nor do they when it's sent something.
    command = each("ping\n", "flash cams\n")
    var heard = ""
    while not send("bo", command).contains("talking cams\n") {
      expect checkpoint().at - last_line_at < 10_500
      heard.add(send("ann", if checkpoint().at - last_line_at < 9_700 { " " } else { "" }))
    }

    expect checkpoint().at - last_line_at >= 9_800
    expect heard.ends_with("bye silent\n") or receive("ann").ends_with("bye silent\n")
    sign_in_and_join("ann", [])
  })
}

test "a new connection or a console that never ends its line is dropped on time" {
  with_station(() => {
    (greeting, limit) = each(("", 10s), ("console {token}\n", 10m))
    started_at = checkpoint().at
    _ = send("client", greeting)
    for _ in 0..10 {
      expect write_bytes("client", " ", limit / 11).bytes().is_empty()
    }

    expect write_bytes("client", " ", limit).bytes() == "bye silent\n".bytes
    expect 0 <= checkpoint().at - started_at - limit.ms() < 500
  })
}

test "a line may arrive in pieces, if it ends in time" {
  with_station(() => {
    sign_in_and_join("ann", ["cams"])
    for _ in 0..3 {
      for piece in ["ta", "lk ", "cams"] { expect write_bytes("ann", piece, 3s).bytes().is_empty() }
      expect send("ann", "\n") == "talking cams\nok\n"
    }
  })
}

test "a pack that pings keeps the floor, and a console may be quiet for longer" {
  with_station(() => {
    sign_in_console()
    sign_in_and_join("ann", ["cams"])
    expect send("ann", "talk cams\n") == "talking cams\nok\n"
    for _ in 0..7 {
      wait(9s)
      expect send("ann", "ping\n") == "ok\n"
    }

    expect send("console", "list\n") == "channel stage 2\nchannel cams 1\ntalking cams ann\nok\n"
  })
}

test "a talker that pings in time keeps the floor, though the station is held up" {
  with_station(() => {
    sign_in_and_join("ann", ["cams"])
    expect send("ann", "talk cams\n") == "talking cams\nok\n"
    wait(8s)
    main_host().pause(3s)
    wait(1s)
    expect send("ann", "ping\n") == ""
    wait(2s)
    expect send("ann", "talk cams\n") == "ok\ntalking cams\nok\n"
  })
}

type Client = newcomer | pack | console

// How long before a client's line is due. A scene's line takes a few ms to arrive.
type SpareMs = Int where 10 <= it <= 3000
type PauseMs = Int where 0 <= it <= 30_000

test "a line that's sent in time is answered, whenever the station is held up" (
  client: Client,
  sent_early_by: SpareMs,
  paused_early_by: SpareMs,
  pause: PauseMs,
  is_in_pieces: Bool,
) {
  sim.set_max_delay(0s)  // Or a line that was sent in time could arrive late.
  (greeting, line, limit) = match client {
    :newcomer => ("", "pack ann", 10s)
    :pack => ("pack ann\n", "ping", 10s)
    :console => ("console {token}\n", "ping", 10m)
  }

  with_station(() => {
    wait(1s)
    due = checkpoint().at + limit.ms()
    _ = send("client", greeting + if is_in_pieces { line } else { "" })
    (heard, _) = tasks.all(
      () => {
        wait_until(due - sent_early_by)
        write_bytes("client", if is_in_pieces { "\n" } else { "{line}\n" }, 40s).bytes()
      },
      () => {
        wait_until(due - paused_early_by)
        main_host().pause(Duration.from_ms(pause))
      },
    )

    expect heard == "ok\n".bytes
  })
}
