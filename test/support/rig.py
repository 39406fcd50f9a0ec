"""The built station, and a plain client for it."""
import contextlib
import ctypes
import hashlib
import os
import resource
import socket
import struct
import subprocess
import tempfile
import time

PORT = int(os.environ["PORT"])
TOKEN = os.urandom(16).hex()
SO_ATTACH_FILTER = 26


class Client:
    def __init__(self, *commands, has_poor_link=False):
        self.socket = socket.socket()
        self.socket.settimeout(30)
        if has_poor_link:  # Small buffers, so that a write to it soon has to wait.
            self.socket.setsockopt(socket.SOL_SOCKET, socket.SO_RCVBUF, 2048)
            self.socket.setsockopt(socket.IPPROTO_TCP, socket.TCP_MAXSEG, 536)
        self.socket.connect(("127.0.0.1", PORT))
        self.reader = self.socket.makefile()
        self.run(*commands)

    def send(self, *commands):
        self.socket.sendall("".join(f"{command}\n" for command in commands).encode())

    def read_to_ok(self):
        lines = []
        while (line := self.reader.readline().strip()) != "ok":
            assert line and not line.startswith(("error", "bye")), f"the station said {line!r}"
            lines.append(line)
        return lines

    def run(self, *commands):
        self.send(*commands)
        return [line for _ in commands for line in self.read_to_ok()]

    def go_out_of_range(self):
        """Drops every packet from now on, so that nothing that's sent to it is acknowledged."""
        drop_all = ctypes.create_string_buffer(struct.pack("HBBI", 6, 0, 0, 0))
        program = struct.pack("HL", 1, ctypes.addressof(drop_all))
        self.socket.setsockopt(socket.SOL_SOCKET, SO_ATTACH_FILTER, program)

    def close(self):
        self.reader.close()
        self.socket.close()


def flash(channel, hundreds):
    """Flashes lights of about 50 bytes each, from packs that then go away."""
    for _ in range(hundreds):
        pack = Client(f"pack {os.urandom(16).hex()}", f"join {channel}")
        pack.run(*[f"flash {channel}"] * 100)
        pack.close()


def limit_files(count):
    resource.setrlimit(resource.RLIMIT_NOFILE, (count, count))


@contextlib.contextmanager
def station(*channels, memory="2G", files=2048):
    """With no figure for its memory, it has the machine's."""
    settings = {"CONSOLE_TOKENS": f"director:{TOKEN}"} | ({"STET_MEMORY": memory} if memory else {})
    with tempfile.TemporaryFile("w+") as log:
        process = subprocess.Popen(
            [os.environ["PROGRAM"], "--listen", f"127.0.0.1:{PORT}", *channels],
            env=os.environ | settings,
            stdout=subprocess.PIPE,
            stderr=log,
            preexec_fn=lambda: limit_files(files),
        )
        try:
            assert process.stdout.readline().startswith(b"listening on")
            yield process
        finally:
            process.kill()
            process.wait()
            log.seek(0)
            stops = [line for line in log if line.startswith("task stopped")]
            assert not stops, stops[0]


@contextlib.contextmanager
def station_with_patch(patch, *channels, **limits):
    """The patch has each pack's channels. Each pack has a key of its own."""
    with tempfile.NamedTemporaryFile("w") as file:
        for pack, patched in patch.items():
            print(pack, key(pack), *patched, file=file, flush=True)
        with station("--patch", file.name, *channels, **limits):
            yield


def key(pack):
    """It's as long as a key can be."""
    return hashlib.sha256(pack.encode()).hexdigest()


def greeting(pack):
    return f"pack {pack} {key(pack)}"


def expect_in(client, channels, sent_at):
    """A client that sent its greeting at that time is told its patch within a second."""
    assert client.read_to_ok() == [f"patched {channel}" for channel in channels]
    assert time.monotonic() - sent_at < 1, "signing in took over a second"


def sign_in(pack, channels, **options):
    """Signs a pack in with its key. It has to be patched to just these channels."""
    started_at = time.monotonic()
    client = Client(**options)
    client.send(greeting(pack))
    expect_in(client, channels, started_at)
    return client


def sign_in_and_join(pack, channels):
    """Signs a pack in to a station with no patch."""
    return Client(f"pack {pack}", *(f"join {channel}" for channel in channels))


def queue_up(names, channels, arrive):
    """Each pack signs in by `arrive` and presses talk on every channel, while the others ping."""
    packs = []
    for name in names:
        packs.append(arrive(name, channels))
        packs[-1].run(*(f"talk {channel}" for channel in channels))
        if len(packs) % 100 == 0 or len(packs) == len(names):
            run_on_all(packs, "ping")
    return packs


def run_on_all(clients, command):
    """They all send it before any of them reads."""
    for client in clients:
        client.send(command)
    for client in clients:
        client.read_to_ok()


def sleep_until(moment):
    time.sleep(max(moment - time.monotonic(), 0))
