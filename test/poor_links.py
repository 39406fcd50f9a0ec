#!/usr/bin/env python3
"""Packs that read late or slowly, on real sockets."""
import contextlib
import time

from support.rig import TOKEN, Client, flash, sleep_until, station


def late_reader():
    """A ping that's sent in time counts, even if the pack's socket is full."""
    pack = Client("pack ann", "join cams", "talk cams", has_poor_link=True)
    last_line_at = time.monotonic()
    sleep_until(last_line_at + 7)
    flash("cams", 40)
    sleep_until(last_line_at + 9)
    pack.send("ping")
    sleep_until(last_line_at + 10.5)
    lines = pack.read_to_ok() + pack.run("talk cams")
    assert [int(line.split()[2]) for line in lines[:-1]] == list(range(1, 4001))
    assert lines[-1] == "talking cams"


def trickling_reader():
    """A talker that sends nothing loses the floor, though a long write to it never quite stalls."""
    pack = Client("pack bo", "join stage", "talk stage", has_poor_link=True)
    last_line_at = time.monotonic()
    flash("stage", 45)
    console = Client(f"console {TOKEN}")
    while "talking stage bo" in console.run("list"):
        assert time.monotonic() - last_line_at < 12, "a silent pack kept the floor"
        with contextlib.suppress(ConnectionResetError):
            pack.socket.recv(1000)
        time.sleep(0.4)


with station("cams:1", "stage:1"):
    late_reader()
    trickling_reader()
