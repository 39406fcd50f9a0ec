#!/usr/bin/env python3
"""Packs take over their own names on real sockets, with as large a patch as there's room for."""
import contextlib
import tempfile
import time

from support.rig import TOKEN, Client, limit_files, station

CHANNELS = [f"channel-{number}".ljust(32, "-") for number in range(16)]
PATCHED = [f"patched {channel}" for channel in CHANNELS]


def name(number):
    return f"pack-{number}".ljust(32, "-")


def greeting(number):
    return f"pack {name(number)} {number:064}"


@contextlib.contextmanager
def patched_station(count, **limits):
    with tempfile.NamedTemporaryFile("w") as file:
        for number in range(count):
            print(name(number), f"{number:064}", *CHANNELS, file=file, flush=True)
        with station("--patch", file.name, *(f"{channel}:1" for channel in CHANNELS), **limits):
            yield


def sign_in(number, **options):
    started_at = time.monotonic()
    pack = Client(**options)
    assert pack.run(greeting(number)) == PATCHED
    assert time.monotonic() - started_at < 1, "signing in took over a second"
    return pack


def expect_all_online(count):
    expected = []
    for pack in map(name, range(count)):
        expected += [f"pack {pack} online", *(f"patched {pack} {on} in" for on in CHANNELS)]
    assert Client(f"console {TOKEN}").run("packs") == expected


def all_at_once(count):
    """An antenna comes back, and every pack signs in again before its old connection is dropped."""
    old = [sign_in(number) for number in range(count)]
    new = []
    for number in range(count):
        new.append(Client())
        new[-1].send(greeting(number))
    for pack in new:
        assert pack.read_to_ok() == PATCHED
    for pack in old:
        assert pack.reader.read() == "bye replaced\n"
        pack.close()
    expect_all_online(count)


def stuck(count, hundreds):
    """No old connection reads, and each has this many hundred lights of 75 bytes waiting."""
    old = [sign_in(number, has_poor_link=True) for number in range(count)]
    for number in range(hundreds):
        flasher = sign_in(number)
        flasher.run(*[f"flash {CHANNELS[0]}"] * 100)
        old.append(flasher)
    new = [sign_in(number) for number in range(count)]
    expect_all_online(count)
    assert all(pack.run("ping") == [] for pack in new)


def restless(count):
    """Each old connection goes on sending after it's replaced."""
    old = [sign_in(number) for number in range(count)]
    new = []
    for number in range(count):
        new.append(sign_in(number))
        for pack in old[: number + 1]:
            with contextlib.suppress(ConnectionError):
                pack.send(f"leave {CHANNELS[0]}")
    expect_all_online(count)


def again_and_again():
    guessers = [Client() for _ in range(200)]
    for guesser in guessers:
        guesser.send(f"pack {name(0)} {1:064}")
        assert guesser.reader.read() == "bye bad_key\n"
    for _ in range(1000):
        sign_in(0).close()


limit_files(4096)
with patched_station(1000):
    all_at_once(1000)
with patched_station(1):
    again_and_again()

# This machine has room for 35 packs, and files for only 7 more connections.
for hundreds in (1, 20):
    with patched_station(35, memory="64M", files=68):
        stuck(35, hundreds)
with patched_station(35, memory="64M", files=68):
    restless(35)
