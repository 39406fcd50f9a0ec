#!/usr/bin/env python3
"""Every pack of a full station comes back, while its old connection is still open."""
import contextlib
import time

from support.rig import KEY, TOKEN, Client, limit_files, sign_in, station_with_patch


@contextlib.contextmanager
def full_station(count, memory, **options):
    names = [f"p{number}" for number in range(count)]
    with station_with_patch({name: ["a"] for name in names}, "a:1", memory=memory):
        yield [sign_in(name, **options) for name in names]


def come_back(count, gap):
    """Each pack opens one new connection, on time, and a console comes straight after the last."""
    started_at = time.monotonic()
    packs = []
    for number in range(count):
        time.sleep(max(started_at + number * gap - time.monotonic(), 0))
        sent_at = time.monotonic()
        packs.append(Client())
        assert packs[-1].run(f"pack p{number} {KEY}") == ["patched a"]
        assert time.monotonic() - sent_at < 1, "taking over took more than a second"

    console = Client(f"console {TOKEN}")
    assert [line for line in console.run("list") if "flashed" not in line] == ["channel a 1"]
    assert sum(line.endswith(" online") for line in console.run("packs")) == count


def antenna_fails(count, memory, gap):
    with full_station(count, memory) as old:
        old[-1].run("talk a")
        old[-2].run("talk a")
        for pack in old:
            pack.go_out_of_range()
        time.sleep(2)
        come_back(count, gap)


limit_files(4096)
antenna_fails(1000, "2G", gap=0.002)
antenna_fails(147, "256M", gap=1 / 147)
