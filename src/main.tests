// Starting and stopping the station. The other scenes are in scenes/, with a file for each subject.
import server/scenarios { checkpoint, close, run_command, send_sigterm, wait, write_file }
import ./scenes/rig {
  expect_goodbye, receive, send, sign_in_and_join, sign_in_console, sign_in_with_keys,
  start_station, with_machine, with_station, with_station_on,
}

with scenarios

test "the station doesn't start with bad channels" {
  with_machine(() => {
    channels = each("", "stage", "stage:0", "stage:-1", "stage:two", ":2", "stage:1 stage:2")
    result = run_command("--listen 127.0.0.1:8090 {channels}")
    expect result.exit_code == 2
    expect result.stderr.contains("channel") or result.stderr.contains("isn't a name and a limit")
  })
}

test "a second station on the same address exits with 1, and the first goes on" {
  with_station_on("stage:1", () => {
    sign_in_and_join("ann", ["stage"])
    second = start_station("stage:1")
    expect second.wait_for_exit(5s) == 1
    expect not (second.stdout() + second.stderr()).contains("listening on")
    expect send("ann", "talk stage\n") == "talking stage\nok\n"
  })
}

test "a shutdown tells the packs, and doesn't wait for them" {
  with_station(() => {
    sign_in_and_join("ann", ["stage"])
    since = checkpoint()
    send_sigterm()
    expect since.exit_codes() == [0]
    expect checkpoint().at - since.at < 1000
    expect receive("ann") == "bye shutting_down\n"
  })
}

test "a shutdown tells a pack with a key, a console and a newcomer alike" {
  with_machine(() => {
    write_file("patch.txt", "sm key0000000000001 a\n")
    station = start_station("--patch patch.txt a:1")
    wait(100ms)
    sign_in_with_keys(["sm"])
    sign_in_console()
    expect receive("newcomer") == ""

    signaled_at = checkpoint().at
    station.signal(:term)
    for connection in ["sm", "console", "newcomer"] {
      expect_goodbye(connection, "", "shutting_down")
      close(connection)
    }

    expect station.wait_for_exit(1s) == 0
    expect checkpoint().at - signaled_at < 1000
  })
}
