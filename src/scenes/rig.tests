// What the scenes share. Each runs the real station on a simulated network and clock.
import net
import shlex
import tasks
import server/scenarios { HostProcess, checkpoint, start_command, write_bytes, write_file }
import /src/main

pub const token = "5f0c1d7e9a4b2c68d3e1f70a9b8c4d52"  // It's for a console named dee.

pub const act_one = """
  # Act one
  sm    key0000000000001 cams stage
  cam1  key0000000000002 cams
  cam2  key0000000000003 cams cams

  spare key0000000000004

  """

// Starting a station

// The environment and the command line. The arguments are channels, and any other options.
pub fn settings(arguments: Str) -> List<Text> {
  ["CONSOLE_TOKENS=dee:{token}", "--listen", "127.0.0.1:8090"]
    + arguments.words().map(word => copy word)
}

// For a scene that starts the station itself, to see what it prints or how it exits.
pub fn with_machine(scene: fn()) { scenarios.run(main.main, autostart: false, scene) }

pub fn start_station(arguments: Str, tokens: Str = "dee:{token}") -> HostProcess {
  start_command("CONSOLE_TOKENS={shlex.quote(tokens)} --listen 127.0.0.1:8090 {arguments}")
}

pub fn with_station(scene: fn()) { with_station_on("stage:2 cams:1", scene) }

pub fn with_station_on(channels: Str, scene: fn()) {
  scenarios.run(main.main, settings: settings(channels), scene)
}

pub fn with_patch(contents: Str, scene: fn()) { with_patch_on("stage:1 cams:1", contents, scene) }

// Afterward, it checks that no key was printed, and that the file wasn't changed.
pub fn with_patch_on(channels: Str, contents: Str, scene: fn()) {
  with_machine(() => {
    write_file("patch.txt", contents)
    station = start_station("--patch patch.txt {channels}")
    expect station.wait_for_exit(100ms) is none
    scene()
    expect not (station.stdout() + station.stderr()).contains("key0")
    expect scenarios.read_file("patch.txt") == contents
  })
}

// Sending and receiving

// Sends text on the named connection, which stays open, and returns what arrives.
pub fn send(connection: Str, text: Str) -> Text {
  write_bytes(connection, text, 200ms).bytes().utf8_lossy()
}

pub fn receive(connection: Str) -> Text { send(connection, "") }

pub fn expect_goodbye(connection: Str, text: [u8], reason: Str) {
  reply = write_bytes(connection, text, 1s)
  expect reply.bytes().utf8_lossy() == "bye {reason}\n"
  expect reply.is_closed()
}

// A named connection reads whenever it writes. So a client that doesn't read needs a plain socket.
pub fn open_socket() -> net.Conn { net.connect("127.0.0.1", 8090) }

pub fn read_to_end(socket: net.Conn) -> Text {
  var heard = List<u8>()
  while Net.read(socket, edit heard, 64 << 10) is :ok(_) {}
  heard.utf8_lossy()
}

pub fn wait_until(at: Int) { _ = tasks.sleep(Duration.from_ms(at - checkpoint().at)) }

// Signing in. Each pack gets a connection of its own name, and the console's is named "console".

// For a station with no patch.
pub fn sign_in_and_join(pack: Str, channels: [Str]) {
  expect send(pack, "pack {pack}\n") == "ok\n"
  for channel in channels { expect send(pack, "join {channel}\n") == "ok\n" }
}

// For a station whose patch is act one.
pub fn sign_in_with_keys(packs: [Str]) {
  for pack in packs { expect send(pack, greeting(pack)).ends_with("ok\n") }
}

// The first line of a pack in act one.
pub fn greeting(pack: Str) -> Text {
  index = ["sm", "cam1", "cam2", "spare"].find(pack) else panic("it isn't in act one")
  "pack {pack} key000000000000{index + 1}\n"
}

pub fn sign_in_console() { expect send("console", "console {token}\n") == "ok\n" }

// Making a queue

pub fn press_in_turn(channel: Str, packs: [Str]) {
  for pack in packs { expect send(pack, "talk {channel}\n").ends_with("ok\n") }
}

// Ann and Bo have the stage's two floors, and Cy and then Di are waiting.
pub fn fill_stage() {
  for pack in ["ann", "bo", "cy", "di"] { sign_in_and_join(pack, ["stage", "cams"]) }
  expect send("ann", "talk stage\n") == "talking stage\nok\n"
  expect send("bo", "talk stage\n") == "talking stage\nok\n"
  expect send("cy", "talk stage\n") == "waiting stage 1\nok\n"
  expect send("di", "talk stage\n") == "waiting stage 2\nok\n"
}
