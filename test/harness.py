"""Runs the relay in $PROGRAM for the scripts that try how a visit ends, a demo for each case."""
import contextlib
import json
import os
import random
import socket
import struct
import subprocess
import sys
import tempfile
import threading
import time
from concurrent.futures import ThreadPoolExecutor

PORT = int(os.environ.get("PORT", 17000))
CONTROL_PORT = PORT + 1
HOST_TOKEN, STAFF_TOKEN = "rack-0123456789abcdef", "sam-0123456789abcdef"
PATIENCE = 20


def new_socket():
    """Its segments are like a real network's, which keeps the system's buffers small."""
    fresh = socket.socket()
    fresh.setsockopt(socket.IPPROTO_TCP, socket.TCP_MAXSEG, 1400)
    fresh.settimeout(PATIENCE)
    return fresh


def call(port, text):
    caller = new_socket()
    caller.connect(("127.0.0.1", port))
    caller.sendall(text.encode())
    assert caller.recv(3) == b"ok\n"
    return caller


def reset(side):
    side.setsockopt(socket.SOL_SOCKET, socket.SO_LINGER, struct.pack("ii", 1, 0))
    side.close()


def payload(size):
    return random.Random(size).randbytes(size)


def expect_stream(reader, sent, ending="a clean end", bytes_per_second=None):
    received, seen = bytearray(), "a clean end"
    try:
        while chunk := reader.recv(bytes_per_second or 65536):
            received += chunk
            if bytes_per_second:
                time.sleep(len(chunk) / bytes_per_second)
    except ConnectionError:
        seen = "a reset"
    assert (received, seen) == (sent, ending), f"{len(received)} of {len(sent)} bytes, and {seen}"


class Demo:
    def __init__(self, name):
        self.name = name
        self.listener = new_socket()
        self.listener.bind(("127.0.0.1", 0))
        self.listener.listen()

    def visit(self):
        """Returns the visitor's end of a new visit, and the demo's."""
        visitor = call(PORT, f"visit {self.name}\n")
        own, _ = self.listener.accept()
        own.settimeout(PATIENCE)
        return visitor, own

    def has_visitor(self):
        with call(CONTROL_PORT, f"staff {STAFF_TOKEN}\n") as staff:
            staff.sendall(b"status\n")
            staff.shutdown(socket.SHUT_WR)
            return f"run rack {self.name} ready 0\n" not in staff.makefile().read()

    def expect_no_visitor(self, seconds=5):
        deadline = time.monotonic() + seconds
        while self.has_visitor():
            assert time.monotonic() < deadline, "the visitor wasn't counted out"
            time.sleep(0.5)


@contextlib.contextmanager
def running_relay(demos):
    catalog = {
        "hosts": {"rack": "127.0.0.1"},
        "demos": {demo.name: {"size": 1, "start_seconds": 10} for demo in demos},
    }
    command = [
        os.path.abspath(os.environ["PROGRAM"]),
        "--catalog=catalog.json",
        "--data=data",
        f"--listen=127.0.0.1:{PORT}",
        f"--control=127.0.0.1:{CONTROL_PORT}",
    ]
    tokens = {"HOST_TOKENS": f"rack:{HOST_TOKEN}", "STAFF_TOKENS": f"sam:{STAFF_TOKEN}"}
    with tempfile.TemporaryDirectory() as folder:
        with open(f"{folder}/catalog.json", "w") as file:
            json.dump(catalog, file)
        with subprocess.Popen(command, cwd=folder, env=tokens, stdout=subprocess.PIPE) as relay:
            try:
                assert relay.stdout.readline() and relay.stdout.readline()
                yield
            finally:
                relay.terminate()


def keep_pinging(agent):
    while True:
        time.sleep(10)
        agent.sendall(b"ping\n")


def play(cases):
    """Runs the cases side by side. Each is a function, and its arguments after the demo."""
    demos = [Demo(f"d{number}") for number in range(len(cases))]
    inventory = "".join(f"has {demo.name} 1 {demo.listener.getsockname()[1]}\n" for demo in demos)
    with running_relay(demos), ThreadPoolExecutor(len(cases)) as pool:
        agent = call(CONTROL_PORT, f"host {HOST_TOKEN}\n{inventory}capacity {len(demos)}\n")
        threading.Thread(target=keep_pinging, args=[agent], daemon=True).start()
        runs = [pool.submit(case[0], demo, *case[1:]) for demo, case in zip(demos, cases)]
        failures = [(case, run.exception()) for case, run in zip(cases, runs) if run.exception()]
    for case, failure in failures:
        print(f"{case[0].__name__}{case[1:]}: {failure!r}")
    print(f"{len(cases) - len(failures)} of {len(cases)} passed")
    sys.exit(1 if failures else 0)
