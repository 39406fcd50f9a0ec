// Packs that fall behind with what they're sent.
import net
import sim
import tasks
import server/scenarios { checkpoint, close, main_host, wait }
import ./rig {
  open_socket, read_to_end, receive, send, sign_in_and_join, sign_in_console, with_station,
  with_station_on,
}

with scenarios

// Flashes a thousand lights of about 50 bytes each, from ten new packs that then go away.
fn flash_thousand(channel: Str) {
  first = checkpoint().at * 10
  _ = tasks.map_index(10, index => {
    pack = "flasher-{(first + index).zero_pad(24)}"
    _ = send(pack, "pack {pack}\njoin {channel}\n" + "flash {channel}\n".repeat(100))
    close(pack)
  })

  wait(10ms)
}

fn expect_lights_in_order(lines: [Str], count: Size) {
  expect lines.size == count
  for index, line in lines { expect line.starts_with("light cams {index + 1} ") }
}

// Ann has a floor on the stage, and hasn't read this many thousand lights. Two are enough to fill
// her socket.
fn sign_in_laggard(thousands: Int) -> net.Conn {
  socket = open_socket()
  socket.add("pack ann\njoin cams\njoin stage\ntalk stage\n")
  wait(10ms)
  for _ in 0..thousands { flash_thousand("cams") }
  socket
}

test "a pack that stops reading loses the floor, and the others miss nothing" {
  with_station(() => {
    sign_in_and_join("ann", ["cams"])
    sign_in_and_join("bo", ["cams"])
    expect send("ann", "talk cams\n") == "talking cams\nok\n"
    expect send("bo", "talk cams\n") == "waiting cams 1\nok\n"

    // This is all over before a timeout could drop Ann.
    started_at = checkpoint().at
    var heard = ""
    for _ in 0..8 {
      flash_thousand("cams")
      heard.add(receive("bo"))
    }

    expect checkpoint().at - started_at < 5000
    expect heard.count("talking cams\n") == 1
    expect_lights_in_order(heard.replace("talking cams\n", "").lines(), 8000)

    // What Ann was sent before she fell behind has no gaps.
    lines = receive("ann").lines()
    expect lines.last() == "bye too_slow"
    expect_lights_in_order(lines[..lines.size - 1], lines.size - 1)
  })
}

test "a pack that takes nothing for five seconds is dropped" {
  with_station(() => {
    sign_in_and_join("ann", ["stage", "cams"])
    sign_in_and_join("bo", ["stage"])
    sign_in_and_join("cy", ["stage"])
    for pack in ["ann", "bo", "cy"] { _ = send(pack, "talk stage\n") }
    for _ in 0..2 { flash_thousand("cams") }  // That fills its socket, but not its outbox.
    wait(4s)
    expect receive("cy") == ""
    wait(1s)
    expect receive("cy") == "talking stage\n"
  })
}

test "a talker that's behind with its lights gives up the floor as soon as it releases" {
  with_station(() => {
    ann = sign_in_laggard(2)
    for pack in ["bo", "cy"] { sign_in_and_join(pack, ["stage"]) }
    expect send("bo", "talk stage\n") == "talking stage\nok\n"
    expect send("cy", "talk stage\n") == "waiting stage 1\nok\n"
    ann.add("release\n")
    expect receive("cy") == "talking stage\n"
  })
}

test "a pack that's behind gets every light once it reads, though it sends nothing" {
  with_station_on("stage:1 cams:1", () => {
    ann = open_socket()
    ann.add("pack ann\njoin cams\n")
    wait(10ms)
    thousands = each(2, 5)  // Her socket holds 64 KB, and five thousand lights are under 256 KB.
    for _ in 0..thousands { flash_thousand("cams") }
    wait(each(0s, 2s))

    // She stops long before she's dropped as silent, which would also send her the rest.
    lines = tasks.limit_waits(1s, () => read_to_end(ann)).lines()
    expect lines.first_items(2) == ["ok", "ok"]
    expect_lights_in_order(lines[2..], thousands * 1000)
  })
}

test "a pack that's behind may send a line in pieces, even while the station is held up" {
  with_station(() => {
    ann = sign_in_laggard(2)
    for piece in ["rel", "ease", "\ndan", "ce\n"] {
      main_host().pause(each(0s, 200ms))
      ann.add(piece)
      wait(300ms)
    }

    expect read_to_end(ann).lines().last_items(3) == ["off stage", "ok", "bye bad_command"]
  })
}

test "a pack that keeps asking and never reads is dropped once 256 KB of replies are waiting" {
  with_station(() => {
    sign_in_console()
    ann = sign_in_laggard(0)

    // Each reply has 22 bytes, and the socket holds 64 KB.
    ann.add("join bar\n".repeat(14_800))
    expect send("console", "list\n").contains("talking stage ann\n")
    ann.add("join bar\n".repeat(200))
    wait(10ms)
    expect not send("console", "list\n").contains("talking stage ann\n")
    expect read_to_end(ann).ends_with("error unknown_channel\nbye too_slow\n")
  })
}

test "without a patch, an ended connection has five seconds to read, even if its name is back" {
  with_station(() => {
    stuck = open_socket()
    stuck.add("pack ann\n" + "ping\n".repeat(23_000) + "dance\n")
    wait(1s)
    sign_in_and_join("ann", [])
    is_in_time = each(true, false)
    wait(if is_in_time { 3s } else { 5s })
    expect read_to_end(stuck).ends_with("ok\nbye bad_command\n") == is_in_time
  })
}

type Thousands = Int where 0 <= it <= 3
type Move = join | leave | talk | release | flash | ping | read_a_little
type Exit = hang_up | bad_line | long_line

// Where a pack stands, if it has the stage to itself.
data Solo { is_member: Bool = true, is_talking: Bool = true, flashes: Int = 0 }

// Returns the line to send, and what the station owes in return.
fn Solo.make(edit self, move: Move) -> (Text, Text) {
  off = if @is_talking { "off stage\n" } else { "" }
  match move {
    :talk | :flash if not @is_member => ("{move} stage\n", "error not_member\n")
    :join => {
      @is_member = true
      ("join stage\n", "ok\n")
    }
    :leave => {
      (@is_member, @is_talking) = (false, false)
      ("leave stage\n", "{off}ok\n")
    }
    :talk => {
      @is_talking = true
      ("talk stage\n", "talking stage\nok\n")
    }
    :release => {
      @is_talking = false
      ("release\n", "{off}ok\n")
    }
    :flash => {
      @flashes += 1
      ("flash stage\n", "light stage {@flashes} ann\nok\n")
    }
    :ping => ("ping\n", "ok\n")
    :read_a_little => ("", "")
  }
}

fn Solo.expect_listed(self) {
  listed = send("console", "list\n")
  expect listed.contains("talking stage ann\n") == @is_talking
  expect listed.contains("flashed stage {@flashes} ann ") == (@flashes > 0)
}

test "however far behind a pack is, it's obeyed at once, and then hears everything in order" (
  backlog: Thousands,
  moves: [Move; 8],
  exit: Exit,
) {
  sim.set_max_delay(0s)  // So that it's all over before the pack is dropped for not reading.
  with_station(() => {
    sign_in_console()
    ann = sign_in_laggard(backlog)
    var solo = Solo {}, owed = "", heard = List<u8>()
    for move in moves {
      (line, answer) = solo.make(move)
      ann.add(line)
      owed.add(answer)
      if move is :read_a_little { _ = Net.read_some(ann, edit heard, 9999) }
      wait(10ms)
      solo.expect_listed()
    }

    match exit {
      :hang_up => Net.shutdown(ann)
      :bad_line => ann.add("dance\n")
      :long_line => ann.add("a".repeat(300))
    }

    if exit is not :hang_up { owed.add("bye bad_command\n") }
    wait(10ms)
    Solo { ..solo, is_talking: false }.expect_listed()

    text = heard.utf8_lossy() + read_to_end(ann)
    lines = text.lines()
    lights = backlog * 1000
    expect lines.first_items(5) == ["ok", "ok", "ok", "talking stage", "ok"]
    expect_lights_in_order(lines[5..].first_items(lights), lights)
    expect lines[5 + lights..] == owed.lines()
  })
}
