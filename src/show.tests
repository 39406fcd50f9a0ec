// Simulated shows. Packs and a console act at once on the real server, in many orders. The talker
// limit, the queue order and the order of the lights are checked at every step, and afterward so is
// what each pack heard.
import sim
import tasks
import server/mailbox
import server/scenarios { close, wait, write_bytes, write_file }
import ./channel { Notice, Standing }
import ./link { Flashers, Link }
import ./main
import ./name { Name }
import ./owner { Requests }
import ./roster { Packs, Roster, Seat, SignIn }
import ./scenes/rig { receive, send, settings, sign_in_console, token }

const limits: List<(Text, Int)> = [("stage", 2), ("cams", 1)]
const packs: List<Text> = ["ann", "bo", "cy", "di", "ed"]
const faulty_pack = "fay"  // Its connection panics when it gets a floor.

// A pack that's pressing talk, and what it was last told.
data Press { pack: Name, channel: Name, standing: Standing }

// The real roster, and a record of what passes through it. A press is added when the station first
// answers it, so they're in the order that they arrived.
shared type Witness {
  real: Packs = roster.new(),
  presses: List<Press> = [],
  press_count: Int = 0,
  // From when a pack leaves a line, until any connection next takes its output or signs out.
  are_places_owed: Bool = false,
  flashers: Flashers = Map(),
  are_lights_in_order: Bool = true,
  // The stage's last limit to get `ok`, and any that a console is still asking for.
  stage_limits: List<Int> = [2],
}

Witness is Roster {
  fn sign_in(edit self, pack: Name, has_patch: Bool) -> SignIn { @real.sign_in(pack, has_patch) }

  fn sign_out(edit self, seat: Seat) {
    if @real.holds(seat) { expect not @presses.any(press => press.pack == seat.pack) }
    @are_places_owed = false
    @real.sign_out(seat)
  }

  fn holds(self, seat: Seat) -> Bool { @real.holds(seat) }

  fn discard_output(edit self, pack: Name) {
    expect not @presses.any(press => press.pack == pack)
    @real.discard_output(pack)
  }

  fn has_output(self, pack: Name) -> Bool {
    is_called_up = @presses.any(press => press.pack == pack and press.standing == :talking)
    if pack == faulty_pack and is_called_up { panic("a planted bug") }
    @real.has_output(pack)
  }

  fn take_output(edit self, seat: Seat) -> Text? {
    @are_places_owed = false
    @real.take_output(seat)
  }

  fn post(edit self, notices: [Notice]) -> List<Name> {
    for notice in notices { @record(notice) }
    if notices.first() is some(Notice { channel, event: :light(light), .. }) {
      edit flashers = @flashers.get_or_insert(channel, [])
      flashers.push(light.from)
      if light.number != flashers.size { @are_lights_in_order = false }
    }

    @real.post(notices)
  }
}

fn Witness.record(edit self, notice: Notice) {
  found = @presses.find_where(press => press.pack == notice.to and press.channel == notice.channel)
  match (notice.event, found) {
    (:light(_) | :patched, _) => {}
    (:unpatched, none) => {}
    (:cut | :unpatched | :standing(:off), _) => {
      _ = @presses.remove(found else panic("it wasn't pressing"))
      if notice.event is not :cut { @are_places_owed = true }
    }
    (:standing(standing), some(index)) => {
      // No talker is ever sent back to the queue.
      expect @presses[index].standing != :talking or standing == :talking
      @presses[index].standing = standing
    }
    (:standing(standing), none) => {
      @presses.push(Press { pack: notice.to, channel: notice.channel, standing })
      @press_count += 1
    }
  }
}

with scenarios, Requests = mailbox.new(), Roster = Witness {}

fn standings(channel: Str) -> List<Standing> {
  Roster.presses.filter(press => press.channel == channel).map(press => press.standing)
}

fn is_within_limits() -> Bool {
  limits.all(((channel, limit)) => standings(channel).count(it => it == :talking) <= limit)
}

fn is_in_press_order() -> Bool { limits.all(((channel, limit)) => goes_by(channel, limit)) }

// The earliest presses have the floor, and the others know their places in the order they came.
fn goes_by(channel: Str, limit: Int) -> Bool {
  for index, standing in standings(channel) {
    expected: Standing = if index < limit { :talking } else { :waiting(index + 1 - limit) }
    is_owed = Roster.are_places_owed and index >= limit and standing is :waiting(_)
    if standing != expected and not is_owed { return false }
  }

  true
}

fn flashers_so_far() -> Flashers { Roster.flashers }

fn arrive(pack: Str) -> Link {
  var link = Link(pack)
  link.send("pack {pack}\njoin stage\njoin cams\ntalk stage\n", flashers_so_far)
  link
}

// Makes four of these moves, or drops off and comes back. Returns its connections, oldest first.
fn play_pack(pack: Str, moves: [Str]) -> List<Link> {
  var earlier = List<Link>(), link = arrive(pack)
  for _ in 0..4 {
    if moves.get(Sim.below(moves.size + 1)) is some(lines) {
      link.send(lines, flashers_so_far)
    } else {
      close(pack)
      wait(100ms)
      earlier.push(replace(edit link, arrive(pack)))
    }
  }

  // A pack whose battery dies closes nothing.
  if Sim.below(2) == 0 { close(pack) }
  earlier + [link]
}

fn play_director() {
  sign_in_console()
  for _ in 0..4 {
    _ = send("console", ["cut stage\n", "cut cams\n", "list\n"][Sim.below(3)])
  }
}

fn run_station() -> u8 {
  main.run(roster.max_packs) catch _ { return 1 }
  0
}

fn channels() -> Text {
  limits.map(((channel, limit)) => "{channel}:{limit}").join(" ")
}

// Unlike the other scenes' station, this one has the witness for its roster.
fn with_witness(scene: fn()) {
  scenarios.run(run_station, settings: settings(channels()), scene)
}

fn run_show(cast: [Text], moves: [Str]) {
  with_witness(() => {
    links = always(
      () => is_within_limits() and is_in_press_order() and Roster.are_lights_in_order,
      () => {
        (played, _) = simulate(only: [], () => {
          tasks.all(() => tasks.map(cast, pack => play_pack(pack, moves)), play_director)
        })

        wait(11s)
        played.join([])
      },
    )

    expect Roster.press_count >= cast.size
    expect Roster.presses.is_empty()
    for link in links {
      for (channel, _) in limits { link.check(channel, Roster.flashers.get(channel) else []) }
    }
  })
}

test "a busy show keeps to the talker limits and the queue order" {
  run_show(packs, [
    "talk cams\n",
    "release\ntalk stage\n",
    "talk stage\ntalk cams\nrelease\n",
    "leave stage\ntalk stage\njoin stage\n",
    "flash stage\ntalk stage\n",
  ])
}

test "members see every light in order as packs come and go, and nobody else sees any" {
  run_show(packs[..3], [
    "flash stage\nflash cams\nflash stage\n",
    "flash cams\nflash cams\ntalk cams\n",
    "leave cams\nflash cams\nflash stage\n",
    "flash stage\nleave stage\njoin cams\nflash cams\n",
    "leave stage\njoin stage\nflash stage\n",
  ])
}

test "a pack whose connection panics gives up its floor and its name" {
  sim.allow_panics(1)
  with_witness(() => {
    for pack in ["ann", faulty_pack, "bo"] { _ = send(pack, "pack {pack}\njoin cams\ntalk cams\n") }
    _ = send("ann", "release\n")
    expect write_bytes(faulty_pack, "", 200ms).is_closed()
    expect receive("bo").ends_with("talking cams\n")
    expect send("again", "pack {faulty_pack}\ntalk cams\n") == "ok\nerror not_member\n"
  })
}

// Signs in three times, and leaves each connection open. Returns what each one heard.
fn play_patched_pack(pack: Str) -> List<Text> {
  moves = [
    "flash cams\ntalk cams\n",
    "join stage\ntalk stage\nflash stage\n",
    "release\nflash cams\n",
  ]
  var heard = List<Text>()
  for turn in 0..3 {
    heard.push(send("{pack}-{turn}", "pack {pack} {token}\ntalk stage\n"))

    // This races with its next sign-in.
    heard[turn].add(write_bytes("{pack}-{turn}", moves[Sim.below(3)], 0s).bytes().utf8_lossy())
  }

  heard
}

fn play_patching_director(cast: [Text]) {
  sign_in_console()
  for _ in 0..6 {
    target = "{cast[Sim.below(cast.size)]} {limits[Sim.below(2)].0}"
    orders = ["unpatch {target}\n", "patch {target}\n", "unpatch {target}\npatch {target}\n"]
    _ = write_bytes("console", orders[Sim.below(3)], 0s)
    wait([0ms, 1ms, 100ms][Sim.below(3)])
  }
}

// Returns whether the connection was left patched to the channel.
fn check_patched_link(heard: Str, channel: Str) -> Bool {
  var is_patched = false, latest: Int? = none
  for line in heard.lines() {
    words = line.words().list()
    if words.get(1) != channel { continue }
    expect is_patched == (words[0] != "patched")
    is_patched = words[0] != "unpatched"
    if not is_patched { latest = none }
    if words is ["light", _, digits, _] {
      if latest is some(previous) { expect digits.to_int() == previous + 1 }
      latest = digits.to_int()
    }
  }

  is_patched
}

test "as packs take over and are repatched, each hears only of the channels that it's patched to" {
  cast = packs[..3]
  scenarios.run(run_station, autostart: false, () => {
    write_file("patch.txt", cast.map(pack => "{pack} {token} stage cams\n").join(""))
    scenarios.start(settings("--patch patch.txt {channels()}"))
    always(
      () => is_within_limits() and is_in_press_order() and Roster.are_lights_in_order,
      () => {
        (played, _) = simulate(only: [], () => {
          tasks.all(() => tasks.map(cast, play_patched_pack), () => play_patching_director(cast))
        })

        wait(200ms)
        listed = send("console", "packs\n")
        for index, pack in cast {
          for turn, earlier in played[index] {
            heard = earlier + receive("{pack}-{turn}")
            expect heard.ends_with("bye replaced\n") == (turn < 2)
            for (channel, _) in limits {
              is_patched = check_patched_link(heard, channel)
              if turn == 2 {
                expect is_patched == listed.contains("patched {pack} {channel} in\n")
              }
            }
          }
        }

        wait(11s)
        expect Roster.presses.is_empty()
      },
    )
  })
}

fn play_limiting_director() {
  sign_in_console()
  for _ in 0..5 {
    was = Roster.stage_limits[0]
    asked = 1 + Sim.below(4)
    Roster.stage_limits = [was, asked]
    heard = send("console", "limit stage {asked}\nlist\n")
    is_set = heard.starts_with("ok\n")
    expect is_set or (asked < was and heard.starts_with("error too_many_talkers\n"))
    limit = if is_set { asked } else { was }
    expect heard.contains("channel stage {limit}\n") and heard.contains("channel cams 1\n")
    Roster.stage_limits = [limit]
  }
}

test "as packs press and release, a channel goes by the limit that the console last set" {
  cast = packs[..4]
  moves = ["talk stage\ntalk cams\n", "release\n", "release\ntalk stage\n"]
  with_witness(() => {
    always(
      () => Roster.stage_limits.any(limit => goes_by("stage", limit)) and goes_by("cams", 1),
      () => {
        _ = simulate(only: [], () => {
          tasks.all(() => tasks.map(cast, pack => play_pack(pack, moves)), play_limiting_director)
        })
      },
    )

    expect Roster.press_count >= cast.size
  })
}
