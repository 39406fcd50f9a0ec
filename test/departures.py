#!/usr/bin/env python3
"""Most of a long queue goes at once, and nobody else is kept waiting."""
import time

from support.rig import (
    TOKEN, Client, expect_in, greeting, limit_files, queue_up, sign_in, station_with_patch,
)

NAMES = [f"p{number}" for number in range(999)]


def all_take_over():
    with station_with_patch({name: ["a"] for name in NAMES}, "a:2", memory="4G", files=4096):
        old = queue_up(NAMES, ["a"], sign_in)
        new = [Client() for _ in old]
        started_at = time.monotonic()
        for pack, name in zip(new, NAMES):
            pack.send(greeting(name))
        for pack in new:
            expect_in(pack, ["a"], started_at)
        assert Client(f"console {TOKEN}").run("list") == ["channel a 2"]


def all_but_99_go(go):
    channels = [f"channel-{number}" for number in range(16)]
    patch = {**{name: channels for name in NAMES}, "sm": ["own"]}
    with station_with_patch(patch, *(f"{channel}:2" for channel in channels), "own:1"):
        packs = queue_up(NAMES, channels, sign_in)
        sm = sign_in("sm", ["own"])
        newcomers = [go(pack, name) for pack, name in zip(packs[:900], NAMES)]  # They stay open.
        time.sleep(0.02)
        pressed_at = time.monotonic()
        assert sm.run("talk own") == ["talking own"]
        waited = time.monotonic() - pressed_at
        assert waited < 0.25, f"a talk on another channel waited {waited:.2f} s"

        expected = []
        for channel in channels:
            expected += [f"channel {channel} 2", *(f"talking {channel} p{n}" for n in (900, 901))]
            expected += [f"waiting {channel} {place} p{901 + place}" for place in range(1, 98)]
        time.sleep(0.5)
        listed = Client(f"console {TOKEN}").run("list")
        assert listed == expected + ["channel own 1", "talking own sm"]

        for position, pack in enumerate(packs[900:]):
            last_told = {line.split()[1]: line for line in pack.run("ping")}
            standing = "talking {}" if position < 2 else f"waiting {{}} {position - 1}"
            assert last_told == {channel: standing.format(channel) for channel in channels}


def take_over(_pack, name):
    newcomer = Client()
    newcomer.send(greeting(name))
    return newcomer


limit_files(4096)
all_take_over()
all_but_99_go(lambda pack, _name: pack.close())
all_but_99_go(lambda pack, _name: pack.send("release"))
all_but_99_go(lambda pack, _name: pack.send("dance"))
all_but_99_go(take_over)
