"""Plays many visits side by side, each to a demo of its own, to see how they end."""
import contextlib
import random
import socket
import struct
import sys
import threading
import time
from concurrent.futures import ThreadPoolExecutor

from harness import running_relay

PATIENCE = 20


def new_socket():
    """Its segments are like a real network's, which keeps the system's buffers small."""
    fresh = socket.socket()
    fresh.setsockopt(socket.IPPROTO_TCP, socket.TCP_MAXSEG, 1400)
    fresh.settimeout(PATIENCE)
    return fresh


def reset(side):
    side.setsockopt(socket.SOL_SOCKET, socket.SO_LINGER, struct.pack("ii", 1, 0))
    side.close()


def payload(size):
    return random.Random(size).randbytes(size)


def expect_stream(reader, sent, ending="a clean end", bytes_per_second=None):
    received, seen = bytearray(), "a clean end"
    try:
        while chunk := reader.recv(bytes_per_second or 65536):
            received += chunk
            if bytes_per_second:
                time.sleep(len(chunk) / bytes_per_second)
    except ConnectionError:
        seen = "a reset"
    assert (received, seen) == (sent, ending), f"{len(received)} of {len(sent)} bytes, and {seen}"


class Demo:
    def __init__(self, relay, name):
        self.relay, self.name = relay, name
        self.listener = new_socket()
        self.listener.bind(("127.0.0.1", 0))
        self.listener.listen()

    def visit(self):
        """Returns the visitor's end of a new visit, and the demo's."""
        visitor = new_socket()
        visitor.connect(("127.0.0.1", self.relay.visitor_port))
        visitor.sendall(f"visit {self.name}\n".encode())
        assert visitor.recv(3) == b"ok\n"
        own, _ = self.listener.accept()
        own.settimeout(PATIENCE)
        return visitor, own

    def has_visitor(self):
        with contextlib.closing(self.relay.sign_in_staff()) as staff:
            return f"run rack {self.name} ready 0" not in staff.ask("status")

    def expect_no_visitor(self, seconds=5):
        deadline = time.monotonic() + seconds
        while self.has_visitor():
            assert time.monotonic() < deadline, "the visitor wasn't counted out"
            time.sleep(0.5)


def keep_pinging(agent):
    while True:
        time.sleep(10)
        agent.send(["ping"])


def play(cases):
    """Runs the cases side by side. Each is a function, and its arguments after the demo."""
    names = [f"d{number}" for number in range(len(cases))]
    catalog = {
        "hosts": {"rack": "127.0.0.1"},
        "demos": {name: {"size": 1, "start_seconds": 10} for name in names},
    }
    with running_relay(catalog, timeout=PATIENCE) as relay, ThreadPoolExecutor(len(cases)) as pool:
        demos = [Demo(relay, name) for name in names]
        inventory = [f"has {demo.name} 1 {demo.listener.getsockname()[1]}" for demo in demos]
        agent = relay.sign_in_agent(len(demos), inventory)
        threading.Thread(target=keep_pinging, args=[agent], daemon=True).start()
        runs = [pool.submit(case[0], demo, *case[1:]) for demo, case in zip(demos, cases)]
        failures = [(case, run.exception()) for case, run in zip(cases, runs) if run.exception()]
    for case, failure in failures:
        print(f"{case[0].__name__}{case[1:]}: {failure!r}")
    print(f"{len(cases) - len(failures)} of {len(cases)} passed")
    sys.exit(1 if failures else 0)
