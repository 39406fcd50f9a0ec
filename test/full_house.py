#!/usr/bin/env python3
"""Runs the built station on real sockets, with as many packs as it allows."""
import signal
import time

from support.rig import TOKEN, Client, limit_files, queue_up, run_on_all, station

NAMES = [f"pack-{number}" for number in range(1000)]
CHANNELS = [f"channel-{number}" for number in range(16)]
LIMIT = 2


class Pack(Client):
    """It keeps its standing on each channel, and the lights that it has seen."""

    def __init__(self, name, channels):
        self.standings, self.lights = {}, []
        super().__init__(f"pack {name}", *(f"join {channel}" for channel in channels))

    def read_to_ok(self):
        lines = super().read_to_ok()
        for line in lines:
            if line.startswith("light"):
                self.lights.append(line)
            else:
                self.standings[line.split()[1]] = line
        return lines


def expect_line(packs):
    """Waits until every channel's line is these packs, in this order."""
    deadline = time.monotonic() + 30
    standings = [
        {
            channel: f"talking {channel}" if at < LIMIT else f"waiting {channel} {at + 1 - LIMIT}"
            for channel in CHANNELS
        }
        for at in range(len(packs))
    ]
    while [pack.standings for pack in packs] != standings:
        assert time.monotonic() < deadline, "the packs weren't told their places"
        run_on_all(packs, "ping")


def full_house():
    packs = queue_up(NAMES, CHANNELS, Pack)
    expect_line(packs)

    late = Client()
    late.send("pack late")
    assert late.reader.readline() == "bye station_full\n"
    Client(f"console {TOKEN}", "list", *(f"cut {channel}" for channel in CHANNELS))
    for pack in packs[:LIMIT]:
        pack.run("ping")
        assert pack.standings == {channel: f"cut {channel}" for channel in CHANNELS}
        pack.close()
    packs = packs[LIMIT:]
    expect_line(packs)

    run_on_all(packs, f"flash {CHANNELS[0]}")
    run_on_all(packs, "ping")
    assert [int(light.split()[2]) for light in packs[0].lights] == list(range(1, len(packs) + 1))
    assert all(pack.lights == packs[0].lights for pack in packs)

    # An antenna fails, and all but the last hundred drop off at once.
    for pack in packs[:-100]:
        pack.close()
    packs = packs[-100:]
    expect_line(packs)
    return packs


def dead_battery(packs):
    """The first talker goes silent, though its system still takes the lights that it's sent."""
    dead, *others = packs
    dead.run("ping")
    died_at = time.monotonic()
    while True:
        assert time.monotonic() - died_at < 15, "a silent pack kept the floor"
        others[0].run(f"flash {CHANNELS[0]}")
        run_on_all(others, "ping")
        if not (line := dead.reader.readline()).startswith("light"):
            break
        time.sleep(0.1)
    assert line == "bye silent\n" and time.monotonic() - died_at > 9
    expect_line(others)
    return others


def shut_down(process, packs):
    process.send_signal(signal.SIGTERM)
    for pack in packs:
        replies = (line for line in pack.reader if line.startswith(("ok", "error", "bye")))
        assert next(replies) == "bye shutting_down\n"
    assert process.wait(30) == 0


limit_files(4096)
with station(*(f"{channel}:{LIMIT}" for channel in CHANNELS), memory=None, files=4096) as process:
    shut_down(process, dead_battery(full_house()))
