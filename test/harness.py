"""Runs the relay in $PROGRAM and signs in to it, for the scripts here and in slow/."""
import contextlib
import json
import os
import socket
import subprocess
import tempfile
from pathlib import Path

PORT = int(os.environ.get("PORT", 17000))  # A script may use the next few as well.


def token(owner):
    return f"{owner}-0123456789abcdef"


def agent_greeting(host, capacity, inventory=()):
    return [f"host {token(host)}", *inventory, f"capacity {capacity}"]


def staff_greeting():
    return [f"staff {token('sam')}"]


def encode(lines):
    return "".join(f"{line}\n" for line in lines).encode()


class Peer:
    """An agent's or a staff member's connection."""

    def __init__(self, connection, greeting):
        self.socket = connection
        self.stream = connection.makefile()
        self.send(greeting)
        assert self.read_line() == "ok"

    def send(self, lines):
        self.socket.sendall(encode(lines))

    def read_line(self):
        line = self.stream.readline()
        assert line.endswith("\n"), "the relay hung up"
        return line[:-1]

    def read(self, count):
        return [self.read_line() for _ in range(count)]

    def read_until(self, last):
        """Returns the lines that come before `last`."""
        return list(iter(self.read_line, last))

    def ask(self, command):
        """Returns the lines that come before the `ok`."""
        self.send([command])
        return self.read_until("ok")

    def ping(self):
        """Returns the orders that come before the `pong`."""
        self.send(["ping"])
        return self.read_until("pong")

    def close(self):
        self.stream.close()
        self.socket.close()


class Relay:
    def __init__(self, port, timeout):
        self.visitor_port, self.control_port, self.timeout = port, port + 1, timeout

    def connect(self, port):
        return socket.create_connection(("127.0.0.1", port), self.timeout)

    def sign_in_agent(self, capacity, inventory=()):
        return Peer(self.connect(self.control_port), agent_greeting("rack", capacity, inventory))

    def sign_in_staff(self):
        return Peer(self.connect(self.control_port), staff_greeting())

    def call(self, demo, early=b""):
        """Returns a stream of what the visitor is sent."""
        with self.connect(self.visitor_port) as visitor:
            visitor.sendall(encode([f"visit {demo}"]) + early)
            return visitor.makefile("rb")  # The connection stays open for as long as this does.


@contextlib.contextmanager
def running(command, **options):
    """Yields the program's output."""
    with subprocess.Popen(command, stdout=subprocess.PIPE, **options) as process:
        try:
            yield process.stdout
        finally:
            process.terminate()


@contextlib.contextmanager
def running_relay(catalog, port=PORT, timeout=60):
    """Yields a relay with no bookings, which listens on `port` and the next."""
    relay = Relay(port, timeout)
    command = [
        os.path.abspath(os.environ["PROGRAM"]),
        "--catalog=catalog.json",
        "--data=data",
        f"--listen=127.0.0.1:{relay.visitor_port}",
        f"--control=127.0.0.1:{relay.control_port}",
    ]
    tokens = {
        "HOST_TOKENS": ",".join(f"{host}:{token(host)}" for host in catalog["hosts"]),
        "STAFF_TOKENS": f"sam:{token('sam')}",
    }
    with tempfile.TemporaryDirectory() as folder:
        Path(folder, "catalog.json").write_text(json.dumps(catalog))
        with running(command, cwd=folder, env=tokens) as output:
            assert output.readline() and output.readline()  # Each port gets a line once it's open.
            yield relay
