#!/usr/bin/env python3
"""Runs the built station on real sockets, with as many packs as it allows."""
import asyncio
import os
import resource
import signal
import time

PACKS = 1000
CHANNELS = [f"channel-{number}" for number in range(16)]
LIMIT = 2
PORT = int(os.environ["PORT"])
TOKEN = os.urandom(16).hex()
LISTENERS = []  # asyncio doesn't keep its own tasks alive.


class Client:
    """A connection that keeps its standing on each channel, and the lights that it has seen."""

    async def open(self, greeting):
        self.reader, self.writer = await asyncio.open_connection("127.0.0.1", PORT)
        self.standings, self.lights, self.replies = {}, [], asyncio.Queue()
        LISTENERS.append(asyncio.create_task(self.listen()))
        self.greeted = await self.ask(greeting)
        return self

    async def listen(self):
        partial = ""
        while data := await self.reader.read(1 << 20):
            *lines, partial = (partial + data.decode()).split("\n")
            for line in lines:
                self.hear(line)

    def hear(self, line):
        words = line.split()
        if words[0] == "light":
            self.lights.append(line)
        elif words[0] in ("ok", "error", "bye"):
            self.replies.put_nowait(line)
        else:
            self.standings[words[1]] = line

    async def ask(self, command):
        self.writer.write(f"{command}\n".encode())
        return await self.replies.get()

    async def run(self, *commands):
        for command in commands:
            reply = await self.ask(command)
            assert reply == "ok", (command, reply)


async def ping(packs):
    await asyncio.gather(*(pack.run("ping") for pack in packs))


async def expect_line(packs):
    """Waits until every channel's line is these packs, in this order."""
    deadline = time.monotonic() + 30
    standings = [
        {
            channel: f"talking {channel}" if at < LIMIT else f"waiting {channel} {at + 1 - LIMIT}"
            for channel in CHANNELS
        }
        for at in range(len(packs))
    ]
    while [pack.standings for pack in packs] != standings:
        assert time.monotonic() < deadline, "the packs weren't told their places"
        await ping(packs)


async def full_house():
    packs = []
    for number in range(PACKS):
        pack = await Client().open(f"pack pack-{number}")
        await pack.run(*(f"{verb} {channel}" for channel in CHANNELS for verb in ("join", "talk")))
        packs.append(pack)
        if number % 100 == 0:
            await ping(packs)
    await expect_line(packs)

    assert (await Client().open("pack late")).greeted == "bye station_full"
    console = await Client().open(f"console {TOKEN}")
    await console.run("list", *(f"cut {channel}" for channel in CHANNELS))
    await ping(packs[:LIMIT])
    for pack in packs[:LIMIT]:
        assert pack.standings == {channel: f"cut {channel}" for channel in CHANNELS}
        pack.writer.close()
    packs = packs[LIMIT:]
    await expect_line(packs)

    await asyncio.gather(*(pack.run(f"flash {CHANNELS[0]}") for pack in packs))
    await ping(packs)
    assert [int(light.split()[2]) for light in packs[0].lights] == list(range(1, len(packs) + 1))
    assert all(pack.lights == packs[0].lights for pack in packs)

    # An antenna fails, and all but the last hundred drop off at once.
    for pack in packs[:-100]:
        pack.writer.close()
    packs = packs[-100:]
    await expect_line(packs)
    return packs


async def dead_battery(packs):
    """The first talker goes silent, though its system still takes the lights that it's sent."""
    dead, *others = packs
    await dead.run("ping")
    died_at = time.monotonic()
    while dead.replies.empty():
        assert time.monotonic() - died_at < 15, "a silent pack kept the floor"
        await others[0].run(f"flash {CHANNELS[0]}")
        await ping(others)
        await asyncio.sleep(0.1)
    assert dead.replies.get_nowait() == "bye silent" and time.monotonic() - died_at > 9
    await expect_line(others)
    return others


async def main():
    _, hard_limit = resource.getrlimit(resource.RLIMIT_NOFILE)
    resource.setrlimit(resource.RLIMIT_NOFILE, (min(hard_limit, 4096), hard_limit))
    station = await asyncio.create_subprocess_exec(
        os.environ["PROGRAM"],
        *("--listen", f"127.0.0.1:{PORT}"),
        *(f"{channel}:{LIMIT}" for channel in CHANNELS),
        env={**os.environ, "CONSOLE_TOKENS": f"director:{TOKEN}"},
        stdout=asyncio.subprocess.PIPE,
    )
    try:
        assert (await station.stdout.readline()).startswith(b"listening on")
        packs = await dead_battery(await full_house())
        station.send_signal(signal.SIGTERM)
        for pack in packs:
            assert await pack.replies.get() == "bye shutting_down"
        assert await station.wait() == 0
    finally:
        if station.returncode is None:
            station.kill()


asyncio.run(asyncio.wait_for(main(), 120))
