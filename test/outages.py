#!/usr/bin/env python3
"""Every pack of a full station comes back, while its old connection is still open."""
import contextlib
import socket
import time

from support.rig import (
    TOKEN, Client, expect_in, greeting, limit_files, sign_in, sleep_until, station_with_patch,
)


@contextlib.contextmanager
def full_station(count, channel, has_poor_link=False, **limits):
    names = [f"p{number}" for number in range(count)]
    with station_with_patch({name: [channel] for name in names}, f"{channel}:1", **limits):
        yield [sign_in(name, [channel], has_poor_link=has_poor_link) for name in names]


def come_back(count, channel, gap):
    """Each pack opens one new connection, without waiting for the others, and so does a console."""
    started_at = time.monotonic()
    packs, unread = [], []
    for number in range(count):
        sleep_until(started_at + number * gap)
        packs.append(Client())
        packs[-1].send(greeting(f"p{number}"))
        unread.append((packs[-1], time.monotonic()))
        while time.monotonic() - unread[0][1] > 0.25 and len(unread) > 1:
            pack, sent_at = unread.pop(0)
            expect_in(pack, [channel], sent_at)

    console = Client(f"console {TOKEN}")
    for pack, sent_at in unread:
        expect_in(pack, [channel], sent_at)
    listed = [line for line in console.run("list") if not line.startswith("flashed")]
    assert listed == [f"channel {channel} 1"]
    assert sum(line.endswith(" online") for line in console.run("packs")) == count


def antenna_fails(count, memory, gap):
    with full_station(count, "a", memory=memory) as old:
        old[-1].run("talk a")
        old[-2].run("talk a")
        for pack in old:
            pack.go_out_of_range()
        time.sleep(2)
        come_back(count, "a", gap)


def whatever_became_of_it(lights, last_words, away):
    """However an old connection is left, it makes way. There are only files for 23 more."""
    channel = "a" * 32
    with full_station(147, channel, has_poor_link=True, memory="256M", files=272) as old:
        for number in range(lights // 100):
            old.append(sign_in(f"p{number}", [channel]))
            old[-1].run(*[f"flash {channel}"] * 100)
        for pack in old:
            pack.go_out_of_range()
            with contextlib.suppress(OSError):
                last_words(pack)
        time.sleep(away)
        come_back(147, channel, gap=0)


LAST_WORDS = {
    "nothing": lambda pack: None,
    "a ping": lambda pack: pack.send("ping"),
    "a bad line": lambda pack: pack.send("dance"),
    "a long line": lambda pack: pack.send("a" * 300),
    "a hang-up": lambda pack: pack.socket.shutdown(socket.SHUT_WR),
}

limit_files(4096)
antenna_fails(1000, "2G", gap=0.002)
antenna_fails(147, "256M", gap=1 / 147)
for lights in (0, 3500):  # That many fill a poor link.
    for description, last_words in LAST_WORDS.items():
        print(f"{lights} lights, and then {description}", flush=True)
        whatever_became_of_it(lights, last_words, away=0.1)

# They've only just been dropped as silent.
whatever_became_of_it(0, LAST_WORDS["a ping"], away=10.2)
