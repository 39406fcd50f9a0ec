// Starting and stopping the station. The other scenes are in scenes/, with a file for each subject.
import server/scenarios { checkpoint, run_command, send_sigterm }
import ./scenes/rig { receive, sign_in_and_join, with_machine, with_station }

with scenarios

test "the station doesn't start with bad channels" {
  with_machine(() => {
    channels = each("", "stage", "stage:0", "stage:-1", "stage:two", ":2", "stage:1 stage:2")
    result = run_command("--listen 127.0.0.1:8090 {channels}")
    expect result.exit_code == 2
    expect result.stderr.contains("channel") or result.stderr.contains("isn't a name and a limit")
  })
}

test "a shutdown tells the packs, and doesn't wait for them" {
  with_station(() => {
    sign_in_and_join("ann", ["stage"])
    since = checkpoint()
    send_sigterm()
    expect since.exit_codes() == [0]
    expect checkpoint().at - since.at < 1000
    expect receive("ann") == "bye shutting_down\n"
  })
}
