#!/usr/bin/env python3
"""Fills the station with packs that don't read, with little memory or few files."""
import contextlib
import time

from support.rig import TOKEN, Client, flash, limit_files, station


def crowd(is_asking):
    """As many packs as are let in stop reading. The console still gets in, and nothing is left."""
    packs = []
    while True:
        pack = Client(has_poor_link=True)
        pack.send(f"pack pack-{len(packs)}")
        if (answer := pack.reader.readline()) != "ok\n":
            break
        pack.run("join cams", "talk cams")
        packs.append(pack)
    assert answer == "bye station_full\n" and len(packs) >= 30, (answer, len(packs))
    console = Client(f"console {TOKEN}")

    for _ in range(10):  # This makes room for those that flash.
        packs.pop().close()
    time.sleep(0.2)
    if is_asking:  # Unread replies and unread notices are kept in different places.
        flash("cams", 45)
        for pack in packs:
            with contextlib.suppress(ConnectionError):
                pack.send("ping")
    flash("cams", 70)

    for pack in packs:
        pack.close()
    deadline = time.monotonic() + 20
    while any(line.startswith("talking") for line in console.run("list")):
        assert time.monotonic() < deadline, "a pack that's gone kept the floor"
        time.sleep(0.1)


limit_files(2048)
for limits in [{"memory": "64M"}, {"memory": "256M"}, {"files": 256}, {"files": 1024}, {}]:
    for is_asking in (False, True):
        with station("cams:1", **limits):
            crowd(is_asking)
