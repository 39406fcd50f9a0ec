// What a patch lets each pack join, and how the console lists and changes it.
import tasks
import server/scenarios { checkpoint, close, wait }
import ./rig {
  act_one, expect_goodbye, greeting, open_socket, press_in_turn, read_to_end, receive, send,
  sign_in_and_join, sign_in_console, sign_in_with_keys, with_patch, with_patch_on, with_station,
}

with scenarios

test "a pack is at once a member of the channels that it's patched to, and can't join others" {
  with_patch(act_one, () => {
    expect send("sm", greeting("sm")) == "patched stage\npatched cams\nok\n"
    expect send("cam2", greeting("cam2")) == "patched cams\nok\n"
    expect send("spare", greeting("spare")) == "ok\n"
    expect send("sm", "talk stage\n") == "talking stage\nok\n"
    expect send("cam2", "join stage\ntalk stage\nflash stage\njoin nowhere\nleave stage\n")
      == "error not_patched\nerror not_member\nerror not_member\nerror unknown_channel\nok\n"
    expect send("sm", "flash stage\n") == "light stage 1 sm\nok\n"
    expect ["cam2", "spare"].map(receive) == ["", ""]
  })
}

test "a pack can be patched to 6,393 channels with the longest names, and no more" {
  set_time_limit(120s)
  count = each(6393, 6394)
  channels = List.filled_by(count, number => number.zero_pad(32))
  with_patch_on(
    channels.map(channel => "{channel}:1").join(" "),
    "sm key0000000000001 {channels.join(" ")}\n",
    () => {
      socket = open_socket()
      socket.add(greeting("sm"))
      heard = tasks.limit_waits(2s, () => read_to_end(socket))
      expect heard
        == if count == 6393 {
          channels.map(channel => "patched {channel}\n").join("") + "ok\n"
        } else {
          "bye too_slow\n"
        }
    },
  )
}

test "a pack may leave a channel of its patch, and is back when it joins or reconnects" {
  with_patch(act_one, () => {
    sign_in_with_keys(["cam1"])
    expect send("cam1", "leave cams\ntalk cams\n") == "ok\nerror not_member\n"
    if each(true, false) {
      expect send("cam1", "join cams\n") == "ok\n"
    } else {
      close("cam1")
      wait(100ms)
      expect send("cam1", greeting("cam1")) == "patched cams\nok\n"
    }

    expect send("cam1", "talk cams\n") == "talking cams\nok\n"
  })
}

test "an unpatch takes a pack off just that channel, until it's patched again" {
  with_patch(act_one, () => {
    sign_in_with_keys(["sm", "cam1", "cam2"])
    press_in_turn("stage", ["sm"])
    press_in_turn("cams", ["sm", "cam1", "cam2"])
    sign_in_console()
    expect send("console", "unpatch sm cams\n") == "ok\n"
    expect ["sm", "cam1", "cam2"].map(receive)
      == ["unpatched cams\n", "talking cams\n", "waiting cams 1\n"]
    expect send("console", "list\n").contains("talking stage sm\n")
    expect send("sm", "talk cams\njoin cams\n") == "error not_member\nerror not_patched\n"
    expect send("cam1", "flash cams\n") == "light cams 1 cam1\nok\n"
    expect receive("sm") == ""

    close("sm")
    expect send("sm", greeting("sm")) == "patched stage\nok\n"
    expect send("console", "patch sm cams\n") == "ok\n"
    expect receive("sm") == "patched cams\n"
    _ = send("cam1", "flash cams\n")
    expect receive("sm") == "light cams 2 cam1\n"
  })
}

test "a pack that has left a channel is told when it's unpatched, and is back when it's patched" {
  with_patch(act_one, () => {
    sign_in_with_keys(["cam1"])
    sign_in_console()
    expect send("cam1", "leave cams\n") == "ok\n"
    expect send("console", "unpatch cam1 cams\npatch cam1 cams\n") == "ok\nok\n"
    expect send("cam1", "talk cams\n") == "unpatched cams\npatched cams\ntalking cams\nok\n"
  })
}

test "each change to the patch is logged with the console's name, and nothing else is" {
  with_patch(act_one, () => {
    sign_in_console()
    since = checkpoint()
    _ = send("console", "patch spare stage\nunpatch cam2 cams\n".repeat(2))
    expect send("console", "patch key0000000000001 cams\npatch sm key0000000000001\n")
      == "error unknown_pack\nerror unknown_channel\n"
    expect since.log_lines() == [`"dee" patched spare to stage`, `"dee" unpatched cam2 from cams`]
  })
}

test "only a console may list or change the patch" {
  with_patch(act_one, () => {
    sign_in_with_keys(["sm", "cam1"])
    order = each("packs", "patch cam1 stage", "unpatch cam1 cams")
    expect_goodbye("sm", "{order}\n", "bad_command")
    expect_goodbye("stranger", "{order}\n", "bad_command")
    expect send("cam1", "join stage\njoin cams\n") == "error not_patched\nok\n"
  })
}

test "without a patch, the console can't list or change it" {
  with_station(() => {
    sign_in_and_join("ann", ["cams"])
    sign_in_console()
    expect send("console", "packs\npatch ann cams\nunpatch ann cams\npatch a/ nowhere\n")
      == "error no_patch\n".repeat(4)
    expect send("ann", "talk cams\n") == "talking cams\nok\n"
  })
}

test "the console lists the patch, with who is online and who is in each channel" {
  with_patch(act_one, () => {
    sign_in_with_keys(["sm", "cam1"])
    expect send("sm", "leave cams\n") == "ok\n"
    sign_in_console()
    expect send(
      "console",
      "patch spare stage\nunpatch cam2 cams\npatch sm cams\nunpatch cam1 stage\n",
    ) == "ok\n".repeat(4)
    expect ["sm", "cam1"].map(receive) == ["", ""]
    expect send("console", "packs\n") == """
      pack sm online
      patched sm stage in
      patched sm cams out
      pack cam1 online
      patched cam1 cams in
      pack cam2 offline
      pack spare offline
      patched spare stage out
      ok

      """

    expect send("sm", "join cams\n") == "ok\n"
    expect send("spare", greeting("spare")) == "patched stage\nok\n"
    expect send("console", "patch guest nowhere\nunpatch sm nowhere\n")
      == "error unknown_pack\nerror unknown_channel\n"
  })
}

test "a pack is online through a takeover, and offline once it has closed or fallen silent" {
  with_patch(act_one, () => {
    sign_in_with_keys(["spare"])
    expect send("second", greeting("spare")) == "ok\n"
    close("spare")
    sign_in_console()
    expect send("console", "packs\n").ends_with("pack spare online\nok\n")

    if each(true, false) { close("second") } else { wait(10s) }
    wait(100ms)
    expect send("console", "patch spare cams\npacks\n")
      .ends_with("pack spare offline\npatched spare cams out\nok\n")
  })
}
