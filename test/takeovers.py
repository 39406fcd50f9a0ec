#!/usr/bin/env python3
"""Packs take over their own names on real sockets, with as large a patch as there's room for."""
import contextlib

from support.rig import TOKEN, Client, greeting, key, limit_files, sign_in, station_with_patch

NAMES = [f"pack-{number}".ljust(32, "-") for number in range(1000)]
CHANNELS = [f"channel-{number}".ljust(32, "-") for number in range(16)]
ARGUMENTS = [f"{channel}:1" for channel in CHANNELS]


def expect_all_online(names):
    expected = []
    for name in names:
        expected += [f"pack {name} online", *(f"patched {name} {on} in" for on in CHANNELS)]
    assert Client(f"console {TOKEN}").run("packs") == expected


def all_at_once(names):
    """An antenna comes back, and every pack signs in again before its old connection is dropped."""
    old = [sign_in(name, CHANNELS) for name in names]
    new = []
    for name in names:
        new.append(Client())
        new[-1].send(greeting(name))
    for pack in new:
        assert pack.read_to_ok() == [f"patched {channel}" for channel in CHANNELS]
    for pack in old:
        assert pack.reader.read() == "bye replaced\n"
        pack.close()
    expect_all_online(names)


def stuck(names, hundreds):
    """No old connection reads, and each has this many hundred lights of 75 bytes waiting."""
    old = [sign_in(name, CHANNELS, has_poor_link=True) for name in names]
    for name in names[:hundreds]:
        flasher = sign_in(name, CHANNELS)
        flasher.run(*[f"flash {CHANNELS[0]}"] * 100)
        old.append(flasher)
    new = [sign_in(name, CHANNELS) for name in names]
    expect_all_online(names)
    assert all(pack.run("ping") == [] for pack in new)


def restless(names):
    """Each old connection goes on sending after it's replaced."""
    old = [sign_in(name, CHANNELS) for name in names]
    new = []
    for name in names:
        new.append(sign_in(name, CHANNELS))
        for pack in old[: len(new)]:
            with contextlib.suppress(ConnectionError):
                pack.send(f"leave {CHANNELS[0]}")
    expect_all_online(names)


def again_and_again(name):
    guessers = [Client() for _ in range(200)]
    for guesser in guessers:
        guesser.send(f"pack {name} {key('another')}")
        assert guesser.reader.read() == "bye bad_key\n"
    for _ in range(1000):
        sign_in(name, CHANNELS).close()


limit_files(4096)
with station_with_patch(dict.fromkeys(NAMES, CHANNELS), *ARGUMENTS):
    all_at_once(NAMES)
with station_with_patch({NAMES[0]: CHANNELS}, *ARGUMENTS):
    again_and_again(NAMES[0])

# This machine has room for 35 packs, and files for only 7 more connections.
few, small_machine = NAMES[:35], {"memory": "64M", "files": 68}
for hundreds in (1, 20):
    with station_with_patch(dict.fromkeys(few, CHANNELS), *ARGUMENTS, **small_machine):
        stuck(few, hundreds)
with station_with_patch(dict.fromkeys(few, CHANNELS), *ARGUMENTS, **small_machine):
    restless(few)
