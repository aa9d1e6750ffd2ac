#!/usr/bin/env python3
"""Has the built relay put 300 held visitors through to http.server, whose listen queue is 5."""
import contextlib
import json
import os
import socket
import subprocess
import sys
import time
from pathlib import Path

CROWD_SIZE = 300
PORT = int(os.environ["PORT"])
CONTROL_PORT, DEMO_PORT = PORT + 1, PORT + 2
HOST_TOKEN, STAFF_TOKEN = "rack-0123456789abcdef", "sam-0123456789abcdef"
CATALOG = {"hosts": {"rack": "127.0.0.1"}, "demos": {"wiki": {"size": 2, "start_seconds": 10}}}
PAGE = b"Welcome to the wiki.\n" * 100


@contextlib.contextmanager
def running(command, **options):
    with subprocess.Popen(command, stdout=subprocess.PIPE, **options) as process:
        try:
            yield process.stdout
        finally:
            process.terminate()


def send(stream, text):
    stream.write(text.encode())
    stream.flush()


def call(port, text):
    stream = socket.create_connection(("127.0.0.1", port), timeout=10).makefile("rwb")
    send(stream, text)
    return stream


def wait_for_status(line):
    staff = call(CONTROL_PORT, f"staff {STAFF_TOKEN}\n")
    assert staff.readline() == b"ok\n"
    for _ in range(100):
        send(staff, "status\n")
        if line in staff.read1():
            return
        time.sleep(0.1)
    sys.exit(f"the status never had {line}")


def play():
    agent = call(CONTROL_PORT, f"host {HOST_TOKEN}\ncapacity 4\n")
    assert agent.readline() == b"ok\n"
    visitors = [call(PORT, "visit wiki\nGET / HTTP/1.0\r\n\r\n") for _ in range(CROWD_SIZE)]
    wait_for_status(f"waiting wiki {CROWD_SIZE}\n".encode())
    assert agent.readline() == b"start wiki 2\n"

    send(agent, f"ready wiki {DEMO_PORT}\n")
    deadline = time.monotonic() + 10
    for number, visitor in enumerate(visitors, 1):
        answer = visitor.read()
        assert answer.startswith(b"ok\nHTTP/1.0 200 ") and answer.endswith(PAGE), answer[:30]
        assert time.monotonic() < deadline, f"visitor {number} had no answer in 10 seconds"

    # There were no other orders.
    send(agent, "ping\n")
    assert agent.readline() == b"pong\n"


def main():
    Path("catalog.json").write_text(json.dumps(CATALOG))
    Path("index.html").write_bytes(PAGE)
    relay_command = [
        os.environ["PROGRAM"],
        "--catalog=catalog.json",
        "--data=data",
        f"--listen=127.0.0.1:{PORT}",
        f"--control=127.0.0.1:{CONTROL_PORT}",
    ]
    tokens = {"HOST_TOKENS": f"rack:{HOST_TOKEN}", "STAFF_TOKENS": f"sam:{STAFF_TOKEN}"}
    demo_command = [sys.executable, "-u", "-m", "http.server", "-b", "127.0.0.1", str(DEMO_PORT)]
    with running(relay_command, env=tokens) as relay:
        with running(demo_command, stderr=subprocess.DEVNULL) as demo:
            assert relay.readline() and relay.readline() and demo.readline()
            play()


main()
