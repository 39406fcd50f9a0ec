// Who sees a call light, and how fast a pack may flash.
import tasks
import server/scenarios { checkpoint, close, wait }
import ./rig {
  act_one, greeting, receive, send, sign_in_and_join, sign_in_with_keys, with_patch, with_station,
  with_station_on,
}

with scenarios

test "a call light reaches the channel's members, and nobody else" {
  with_station(() => {
    sign_in_and_join("ann", ["stage", "cams"])
    sign_in_and_join("bo", ["stage"])
    sign_in_and_join("cy", ["cams"])
    expect send("ann", "flash stage\n") == "light stage 1 ann\nok\n"
    expect ["bo", "cy"].map(receive) == ["light stage 1 ann\n", ""]

    expect send("cy", "flash stage\nflash bar\n") == "error not_member\nerror unknown_channel\n"
    expect send("cy", "flash cams\n") == "light cams 1 cy\nok\n"
    expect send("bo", "leave stage\n") == "ok\n"
    expect send("cy", "join stage\nflash stage\n") == "ok\nlight stage 2 cy\nok\n"
    expect ["ann", "bo"].map(receive) == ["light cams 1 cy\nlight stage 2 cy\n", ""]
  })
}

test "lights that are flashed at once reach every member in the same order" {
  with_station(() => {
    packs = ["ann", "bo", "cy"]
    for pack in packs { sign_in_and_join(pack, ["stage"]) }
    replies =
      simulate(only: [], () => tasks.map(packs, pack => send(pack, "flash stage\n".repeat(2))))

    var seen = List<List<Text>>()
    for index, pack in packs {
      text = replies[index] + receive(pack)
      seen.push(text.lines().filter(line => line != "ok").map(line => copy line))
    }

    expect seen.all(lights => lights == seen[0]) and seen[0].size == 6
    for index, light in seen[0] { expect light.starts_with("light stage {index + 1} ") }
    for pack in packs {
      expect seen[0].count(light => light.ends_with(" {pack}")) == 2
    }
  })
}

test "a pack that flashes too fast is refused, but can still release" {
  with_station(() => {
    sign_in_and_join("ann", ["stage"])
    sign_in_and_join("bo", ["stage"])
    lines = send("ann", "talk stage\n" + "flash stage\n".repeat(101) + "release\n").lines()
    expect lines.last_items(3) == ["error too_fast", "off stage", "ok"]
    expect receive("bo").lines().size == 100
    expect send("ann", "flash stage\n") == "light stage 101 ann\nok\n"
  })
}

test "a flash that's refused counts toward that pack's limit, and no other's" {
  with_station_on("stage:1", () => {
    for pack in ["ann", "bo"] { sign_in_and_join(pack, ["stage"]) }
    expect send("ann", "flash nowhere\n".repeat(100) + "flash stage\n")
      == "error unknown_channel\n".repeat(100) + "error too_fast\n"
    expect send("bo", "flash stage\n") == "light stage 1 bo\nok\n"
  })
}

test "a pack that reconnects doesn't get a new burst of flashes" {
  with_station(() => {
    sign_in_and_join("bo", ["stage"])
    for _ in 0..2 {
      _ = send("ann", "pack ann\njoin stage\n" + "flash stage\n".repeat(100))
      close("ann")
      wait(10ms)
    }

    expect 100 <= receive("bo").lines().size <= 110  // It earns a few as it reconnects.
  })
}

test "a takeover doesn't give a pack a new burst of flashes" {
  with_patch(act_one, () => {
    sign_in_with_keys(["cam2"])
    for connection in ["first", "second"] {
      _ = send(connection, greeting("cam1") + "flash cams\n".repeat(100))
    }

    expect 100 <= receive("cam2").lines().size <= 110  // It earns a few in between.
  })
}

type Party = stage | cams
type Antic = nothing | rejoin | reconnect | rest

test "whatever a pack does, others see at most 100 of its lights and 20 more a second" (
  rounds: [(Antic, Party); 4],
) {
  with_station(() => {
    sign_in_and_join("bo", ["stage", "cams"])
    sign_in_and_join("ann", ["stage", "cams"])
    started_at = checkpoint().at
    var pressed = 0, seen = 0
    for (antic, party) in rounds {
      match antic {
        :nothing => {}
        :rejoin => _ = send("ann", "leave {party}\njoin {party}\n")
        :reconnect => {
          close("ann")
          wait(100ms)
          _ = send("ann", "pack ann\njoin stage\njoin cams\n")
        }
        :rest => wait(2s)
      }

      _ = send("ann", "flash {party}\n".repeat(80))
      pressed += 80
      seen += send("bo", "ping\n").count("light ")
      expect min(pressed, 100) <= seen <= 100 + 20 * (checkpoint().at - started_at) / 1000
    }

    // It hasn't used up anyone else's.
    expect not send("bo", "flash stage\n".repeat(100)).contains("error")
  })
}
