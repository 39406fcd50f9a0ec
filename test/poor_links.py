#!/usr/bin/env python3
"""Packs that read late or slowly, on real sockets, and on machines with little room."""
import contextlib
import os
import resource
import socket
import subprocess
import tempfile
import time

PORT = int(os.environ["PORT"])
TOKEN = os.urandom(16).hex()


class Client:
    def __init__(self, *commands, has_poor_link=False):
        self.socket = socket.socket()
        self.socket.settimeout(30)
        if has_poor_link:  # Small buffers, so that a write to it soon has to wait.
            self.socket.setsockopt(socket.SOL_SOCKET, socket.SO_RCVBUF, 2048)
            self.socket.setsockopt(socket.IPPROTO_TCP, socket.TCP_MAXSEG, 536)
        self.socket.connect(("127.0.0.1", PORT))
        self.reader = self.socket.makefile()
        self.run(*commands)

    def send(self, *commands):
        self.socket.sendall("".join(f"{command}\n" for command in commands).encode())

    def read_to_ok(self):
        lines = []
        while (line := self.reader.readline().strip()) != "ok":
            assert line and not line.startswith(("error", "bye")), f"the station said {line!r}"
            lines.append(line)
        return lines

    def run(self, *commands):
        self.send(*commands)
        return [line for _ in commands for line in self.read_to_ok()]

    def close(self):
        self.reader.close()
        self.socket.close()


def flash(channel, hundreds):
    """Flashes lights of about 50 bytes each, from packs that then go away."""
    for _ in range(hundreds):
        pack = Client(f"pack {os.urandom(16).hex()}", f"join {channel}")
        pack.run(*[f"flash {channel}"] * 100)
        pack.close()


def sleep_until(moment):
    time.sleep(max(moment - time.monotonic(), 0))


def late_reader():
    """A ping that's sent in time counts, even if the pack's socket is full."""
    pack = Client("pack ann", "join cams", "talk cams", has_poor_link=True)
    last_line_at = time.monotonic()
    sleep_until(last_line_at + 7)
    flash("cams", 40)
    sleep_until(last_line_at + 9)
    pack.send("ping")
    sleep_until(last_line_at + 10.5)
    lines = pack.read_to_ok() + pack.run("talk cams")
    assert [int(line.split()[2]) for line in lines[:-1]] == list(range(1, 4001))
    assert lines[-1] == "talking cams"


def trickling_reader():
    """A talker that sends nothing loses the floor, though a long write to it never quite stalls."""
    pack = Client("pack bo", "join stage", "talk stage", has_poor_link=True)
    last_line_at = time.monotonic()
    flash("stage", 45)
    console = Client(f"console {TOKEN}")
    while "talking stage bo" in console.run("list"):
        assert time.monotonic() - last_line_at < 12, "a silent pack kept the floor"
        with contextlib.suppress(ConnectionResetError):
            pack.socket.recv(1000)
        time.sleep(0.4)


def crowd(is_asking):
    """As many packs as are let in stop reading. The console still gets in, and nothing is left."""
    packs = []
    while True:
        pack = Client(has_poor_link=True)
        pack.send(f"pack pack-{len(packs)}")
        if (answer := pack.reader.readline()) != "ok\n":
            break
        pack.run("join cams", "talk cams")
        packs.append(pack)
    assert answer == "bye station_full\n" and len(packs) >= 30, (answer, len(packs))
    console = Client(f"console {TOKEN}")

    for _ in range(10):  # This makes room for those that flash.
        packs.pop().close()
    time.sleep(0.2)
    if is_asking:  # Unread replies and unread notices are kept in different places.
        flash("cams", 45)
        for pack in packs:
            with contextlib.suppress(ConnectionError):
                pack.send("ping")
    flash("cams", 70)

    for pack in packs:
        pack.close()
    deadline = time.monotonic() + 20
    while any(line.startswith("talking") for line in console.run("list")):
        assert time.monotonic() < deadline, "a pack that's gone kept the floor"
        time.sleep(0.1)


def limit_files(count):
    resource.setrlimit(resource.RLIMIT_NOFILE, (count, count))


@contextlib.contextmanager
def station(*channels, memory="2G", files=2048):
    with tempfile.TemporaryFile("w+") as log:
        process = subprocess.Popen(
            [os.environ["PROGRAM"], "--listen", f"127.0.0.1:{PORT}", *channels],
            env={**os.environ, "CONSOLE_TOKENS": f"director:{TOKEN}", "STET_MEMORY": memory},
            stdout=subprocess.PIPE,
            stderr=log,
            preexec_fn=lambda: limit_files(files),
        )
        try:
            assert process.stdout.readline().startswith(b"listening on")
            yield
        finally:
            process.kill()
            process.wait()
            log.seek(0)
            stops = [line for line in log if line.startswith("task stopped")]
            assert not stops, stops[0]


limit_files(2048)
with station("cams:1", "stage:1"):
    late_reader()
    trickling_reader()

for limits in [{"memory": "64M"}, {"memory": "256M"}, {"files": 256}, {"files": 1024}, {}]:
    for is_asking in (False, True):
        with station("cams:1", **limits):
            crowd(is_asking)
