#!/usr/bin/env python3
"""Changes the limits of a full station, in which every pack presses talk on every channel."""
import time

from support.rig import TOKEN, Client, limit_files, queue_up, sign_in_and_join, station

PACKS = 1000
CHANNELS = [f"channel-{number}" for number in range(16)]


def news(position, was, limit):
    if position < was:
        return []
    if position < limit:
        return [f"talking {channel}" for channel in CHANNELS]
    return [f"waiting {channel} {position + 1 - limit}" for channel in CHANNELS]


limit_files(2048)
with station(*(f"{channel}:1" for channel in CHANNELS)):
    packs = queue_up([f"pack-{number}" for number in range(PACKS)], CHANNELS, sign_in_and_join)
    console = Client(f"console {TOKEN}")
    was = 1
    for limit in (2, 500, 2**63 - 1, PACKS):
        started = time.monotonic()
        console.run(*(f"limit {channel} {limit}" for channel in CHANNELS))
        for position, pack in enumerate(packs):
            assert pack.run("ping") == news(position, was, limit), (position, limit)
        print(f"every pack had heard of limit {limit} after {time.monotonic() - started:.2f} s")
        was = limit

    console.send(f"limit {CHANNELS[0]} {PACKS - 1}")
    assert console.reader.readline() == "error too_many_talkers\n"
    assert sum(line.startswith("talking") for line in console.run("list")) == PACKS * len(CHANNELS)
