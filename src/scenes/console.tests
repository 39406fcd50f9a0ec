// The console's list and its cut.
import server/scenarios { checkpoint, close, wait }
import ./rig {
  expect_goodbye, fill_stage, receive, send, sign_in_and_join, sign_in_console, start_station,
  token, with_machine, with_station, with_station_on,
}

with scenarios

test "the console lists who is talking, who is waiting and who flashed" {
  with_station(() => {
    sign_in_console()
    expect send("console", "ping\nlist\n") == "ok\nchannel stage 2\nchannel cams 1\nok\n"

    fill_stage()
    wait(Duration.from_ms(1000 - checkpoint().at % 1000))  // so all the flashes are in one second
    flashed_at = checkpoint().at / 1000
    _ = send("di", "flash cams\n")
    _ = send("bo", "flash stage\nflash stage\n")
    close("di")
    wait(100ms)
    expect send("console", "list\n") == """
      channel stage 2
      talking stage ann
      talking stage bo
      waiting stage 1 cy
      flashed stage 2 bo {flashed_at}
      channel cams 1
      flashed cams 1 di {flashed_at}
      ok

      """
  })
}

test "the console forces a channel's talkers off, and the queue moves up" {
  with_station(() => {
    fill_stage()
    expect send("ann", "talk cams\n") == "talking cams\nok\n"
    sign_in_console()
    since = checkpoint()
    expect send("console", "cut stage\ncut bar\n") == "ok\nerror unknown_channel\n"
    expect ["ann", "bo"].map(receive) == ["cut stage\n", "cut stage\n"]
    expect ["cy", "di"].map(receive) == ["talking stage\n", "talking stage\n"]
    expect since.log_lines().count(line => line.contains("forced the talkers off")) == 1

    expect send("ann", "talk stage\n") == "waiting stage 1\nok\n"
    expect send("bo", "talk cams\n") == "waiting cams 1\nok\n"
  })
}

test "the console does only what its line asked" {
  with_station_on("stage:1 cams:1", () => {
    packs = ["ann", "bo", "cy"]
    for pack in packs { sign_in_and_join(pack, ["stage", "cams"]) }
    expect send("ann", "talk stage\n") == "talking stage\nok\n"
    expect send("bo", "talk stage\n") == "waiting stage 1\nok\n"
    expect send("cy", "talk cams\n") == "talking cams\nok\n"
    sign_in_console()

    stage = "channel stage 1\ntalking stage ann\nwaiting stage 1 bo\n"
    listed = "{stage}channel cams 1\ntalking cams cy\nok\n"
    expect send("console", "ping\nlist\ncut nowhere\n") == "ok\n{listed}error unknown_channel\n"
    expect packs.map(receive) == ["", "", ""]
    expect send("console", "list\n") == listed

    expect send("console", "cut cams\n") == "ok\n"
    expect packs.map(receive) == ["", "", "cut cams\n"]
  })
}

test "each console's orders are logged in its own name, even a cut with nobody talking" {
  with_machine(() => {
    _ = start_station("a:1", tokens: "dee:{token}1,eve:{token}2")
    wait(100ms)
    expect send("dee", "console {token}1\n") == "ok\n"
    expect send("eve", "console {token}2\n") == "ok\n"

    since = checkpoint()
    expect send("eve", "cut a\n") == "ok\n"
    expect send("dee", "limit a 2\n") == "ok\n"
    expect send("eve", "list\n") == "channel a 2\nok\n"
    expect since.log_lines() == [`"eve" forced the talkers off a`, `"dee" set the limit of a to 2`]
  })
}

test "only a console with the token may list or cut, and it can't talk" {
  with_station(() => {
    since = checkpoint()
    fill_stage()
    order = each("list", "cut stage")
    expect_goodbye("stranger", "{order}\n", "bad_command")
    expect_goodbye("guesser", "console {token}0\n{order}\n", "bad_token")
    expect_goodbye("di", "{order}\n", "bad_command")
    sign_in_console()
    expect_goodbye("console", "talk stage\n", "bad_command")
    expect ["ann", "bo", "cy"].map(receive) == ["", "", ""]
    expect since.places_reached(token) == []
  })
}
