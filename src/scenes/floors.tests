// Joining channels, pressing talk and waiting for the floor.
import tasks
import server/scenarios { close, main_host, wait, write_bytes }
import ./rig {
  expect_goodbye, fill_stage, receive, send, sign_in_and_join, sign_in_console, with_patch_on,
  with_station,
}

with scenarios

test "a pack joins and leaves the channels that exist" {
  with_station(() => {
    sign_in_and_join("ann", ["stage", "stage", "cams"])
    expect send("ann", "leave cams\r\nleave cams\nping\n") == "ok\nok\nok\n"
    expect send("ann", "join bar\nleave bar\n") == "error unknown_channel\n".repeat(2)
  })
}

test "late talkers get the floor in the order that they pressed talk" {
  with_station(() => {
    fill_stage()
    expect send("ann", "release\ntalk stage\n") == "off stage\nok\nwaiting stage 2\nok\n"
    expect ["bo", "cy", "di"].map(receive) == ["", "talking stage\n", "waiting stage 1\n"]

    expect send("di", "release\nrelease\n") == "off stage\nok\nok\n"
    expect ["ann", "bo", "cy"].map(receive) == ["waiting stage 1\n", "", ""]
  })
}

test "pressing talk or joining again keeps a pack's place" {
  with_station(() => {
    fill_stage()
    expect send("ann", "talk stage\n") == "talking stage\nok\n"
    expect send("cy", "join stage\ntalk stage\n") == "ok\nwaiting stage 1\nok\n"
    expect receive("di") == ""
  })
}

test "a pack that releases or goes away leaves every queue and floor" {
  with_station(() => {
    fill_stage()
    expect send("cy", "talk cams\n") == "talking cams\nok\n"
    expect send("di", "talk cams\n") == "waiting cams 1\nok\n"
    match each(0..3) {
      0 => expect send("cy", "release\n") == "off stage\noff cams\nok\n"
      1 => expect_goodbye("cy", "dance\n", "bad_command")
      else => close("cy")
    }

    expect receive("di") == "talking cams\nwaiting stage 1\n"
  })
}

test "only a member may talk, and leaving gives up just that channel" {
  with_station(() => {
    fill_stage()
    expect send("ann", "talk cams\nleave stage\n") == "talking cams\nok\noff stage\nok\n"
    expect receive("cy") == "talking stage\n"
    expect send("ann", "talk stage\ntalk bar\n") == "error not_member\nerror unknown_channel\n"
    expect send("bo", "talk cams\n") == "waiting cams 1\nok\n"
  })
}

test "a pack that comes back starts with no channels" {
  with_station(() => {
    fill_stage()
    close("ann")
    wait(100ms)
    expect send("ann", "pack ann\ntalk stage\n") == "ok\nerror not_member\n"
  })
}

test "packs that press at once each get a different place" {
  with_station(() => {
    packs = ["ann", "bo", "cy", "di"]
    for pack in packs { sign_in_and_join(pack, ["stage"]) }
    replies = simulate(only: [], () => tasks.map(packs, pack => send(pack, "talk stage\n")))
    expect replies.sorted() == [
      "talking stage\nok\n",
      "talking stage\nok\n",
      "waiting stage 1\nok\n",
      "waiting stage 2\nok\n",
    ]
  })
}

type Going = release | leave | hang_up | bad_line | take_over | be_unpatched

test "however many go at once, and however they go, the rest are told their true places" (
  goings: [Going?; 8],
) {
  packs = List.filled_by(goings.size, number => "p{number}")
  with_patch_on("a:2", packs.map(pack => "{pack} key0000000000001 a\n").join(""), () => {
    sign_in_console()
    var heard = packs.map(pack => send(pack, "pack {pack} key0000000000001\ntalk a\n"))

    // It's held up, so that it finds them all waiting.
    main_host().pause(1s)
    for number, pack in packs {
      going = goings[number] else continue
      match going {
        :release => _ = write_bytes(pack, "release\n", 0s)
        :leave => _ = write_bytes(pack, "leave a\n", 0s)
        :hang_up => close(pack)
        :bad_line => _ = write_bytes(pack, "dance\n", 0s)
        :take_over => _ = write_bytes("new-{pack}", "pack {pack} key0000000000001\n", 0s)
        :be_unpatched => _ = write_bytes("console", "unpatch {pack} a\n", 0s)
      }
    }

    wait(1100ms)
    var ahead = 0, listed = "channel a 2\n"
    for number, pack in packs {
      if goings[number] is not none { continue }
      standing = if ahead < 2 { "talking a" } else { "waiting a {ahead - 1}" }
      heard[number].add(receive(pack))
      expect heard[number].lines().last_where(line => line != "ok") == standing
      listed.add("{standing} {pack}\n")
      ahead += 1
    }

    expect send("console", "list\n").ends_with("{listed}ok\n")
  })
}
