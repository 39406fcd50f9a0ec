#!/usr/bin/env python3
"""Strangers who are turned away keep sending, and come back. Keys and tokens still get in."""
import concurrent.futures
import socket
import time

from support.rig import (
    PORT, TOKEN, Client, greeting, key, limit_files, sign_in, sleep_until, station_with_patch,
)

BAD_KEY = "pack sm key0000000000bad"


def flood(line, count, seconds):
    """Each stranger sends its line and then a byte every 0.1 s, and starts again once that fails."""
    strangers = [None] * count
    ends_at = time.monotonic() + seconds
    while (round_at := time.monotonic()) < ends_at:
        for index, stranger in enumerate(strangers):
            try:
                if stranger:
                    stranger.send(b"x")
                else:
                    strangers[index] = stranger = socket.create_connection(("127.0.0.1", PORT))
                    stranger.send(f"{line}\n".encode())
            except ConnectionError:
                if stranger:
                    stranger.close()
                strangers[index] = None
        sleep_until(round_at + 0.1)


def expect_goodbye(line, reason):
    client = Client()
    client.send(line)
    assert client.reader.read() == f"bye {reason}\n"


def sign_in_during(talker, line, count, seconds):
    with concurrent.futures.ProcessPoolExecutor(1) as pool:
        flooding = pool.submit(flood, line, count, seconds)
        while not flooding.done():
            for first_line in (greeting("sm"), f"console {TOKEN}"):
                Client(first_line).close()
            assert talker.run("ping") == []
            time.sleep(0.05)
        flooding.result()


def bad_keys():
    with station_with_patch({"sm": ["a"], "cam": ["a"]}, "a:1"):
        cam = sign_in("cam", ["a"])
        assert cam.run("talk a") == ["talking a"]
        sign_in_during(cam, BAD_KEY, count=1400, seconds=6)
        assert Client(f"console {TOKEN}").run("list") == ["channel a 1", "talking a cam"]
        expect_goodbye(BAD_KEY, "bad_key")


def all_connect_first():
    """Right keys and tokens are among 1,400 strangers, and all connect before any of them sends."""
    with station_with_patch({"sm": ["a"]}, "a:1"):
        lines = ([BAD_KEY] * 50 + [greeting("sm")] + [BAD_KEY] * 50 + [f"console {TOKEN}"]) * 14
        clients = [Client() for _ in lines]
        time.sleep(0.5)
        for client, line in zip(clients, lines):
            if line == BAD_KEY:
                client.send(line)
                assert client.reader.read() == "bye bad_key\n"
            else:
                client.run(line)


def on_a_full_station(line, reason):
    """It has only enough files for some 23 more connections."""
    names = [f"p{number}" for number in range(146)]
    with station_with_patch({name: ["a"] for name in ["sm", *names]}, "a:1", files=272):
        packs = [sign_in(name, ["a"]) for name in names]
        sign_in_during(packs[0], line, count=100, seconds=1)
        if reason:
            expect_goodbye(line, reason)


limit_files(4096)
bad_keys()
all_connect_first()
for line, reason in [
    (BAD_KEY, "bad_key"),
    (f"console {key('sm')}", "bad_token"),
    ("dance", "bad_command"),
    ("a" * 300, "bad_command"),
    ("a" * 50_000, "bad_command"),
    ("GET / HTTP/1.1", None),  # The listener ends this one without a word.
]:
    print(line[:30], flush=True)
    on_a_full_station(line, reason)
