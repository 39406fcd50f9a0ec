// Which patch files the station starts with.
import server/scenarios { write_file }
import ./rig { act_one, send, start_station, with_machine, with_patch, with_patch_on }

with scenarios

// All that's printed is compared, so no key can be in it.
fn expect_patch_refused(contents: Str?, message: Str, channels: Str = "stage:1 cams:1") {
  with_machine(() => {
    if contents is some(text) { write_file("patch.txt", text) }
    station = start_station("--patch patch.txt {channels}")
    expect station.wait_for_exit(1s) == 2
    expect station.stdout() == ""
    expect station.stderr() == "error: --patch: {message}\n"
  })
}

test "the station doesn't start with a bad line in its patch, and shows none of its words" {
  (line, flaw) = each(
    ("cam1 key0000000000005 cams", "repeats an earlier name"),
    ("rigger key0000000000005 flys", "has an unknown channel"),
    ("key0000000000005 rigger cams", "has a bad or missing key"),
    ("rigger {"k".repeat(15)} cams", "has a bad or missing key"),
    ("rigger {"k".repeat(65)} cams", "has a bad or missing key"),
    ("key/000000000005 rigger cams", "has a bad name"),
  )

  expect_patch_refused("{act_one}{line}\n", "line 7 {flaw}")
}

test "the station doesn't start with a patch that's missing, empty or too large" {
  expect_patch_refused(none, `"patch.txt": no such file or folder`)
  expect_patch_refused("# Act one\n", "the file has no packs")

  crowd = List.filled_by(1001, number => "pack-{number} key0000000000001\n").join("")
  expect_patch_refused(crowd, "the file has 1001 packs, and there's room for 1000")
  expect_patch_refused("{crowd}late\n", "line 1002 has a bad or missing key")
}

test "a key of 16 or of 64 characters signs in" {
  key = "k".repeat(each(16, 64))
  with_patch("{act_one}rigger {key} cams\n", () => {
    expect send("rigger", "pack rigger {key}\n") == "patched cams\nok\n"
  })
}

const mark = "\u{feff}"  // a byte order mark

test "a patch file may begin with a byte order mark" {
  with_patch_on("a:1", "{mark}{each("# Act one\r\n", "")}sm key0000000000001 a\r\n", () => {
    expect send("sm", "pack sm key0000000000001\n") == "patched a\nok\n"
  })
}

test "a byte order mark isn't a pack, and is only skipped once, at the very start" {
  (contents, message) = each(
    (mark, "the file has no packs"),
    ("# Act one\n{mark}sm key0000000000001 a\n", "line 2 has a bad name"),
    ("{mark}{mark}# Act one\nsm key0000000000001 a\n", "line 1 has a bad name"),
    (" {mark}sm key0000000000001 a\n", "line 1 has a bad name"),
  )

  expect_patch_refused(contents, message, "a:1")
}

const riggers = "stage-left-riggers:1 a:1"

test "the station doesn't start with a key that's a channel's name" {
  line = each("sm stage-left-riggers a", "sm stage-left-riggers")
  expect_patch_refused("# Act one\n{line}\n", "line 2 has a bad or missing key", riggers)
}

test "a key may differ from a channel's name by just its case" {
  with_patch_on(riggers, "# Act one\nsm Stage-left-riggers a\n", () => {
    expect send("sm", "pack sm Stage-left-riggers\n") == "patched a\nok\n"
  })
}
