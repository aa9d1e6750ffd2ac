#!/usr/bin/env python3
"""Has the built relay put 300 held visitors through to http.server, whose listen queue is 5."""
import subprocess
import sys
import time
from pathlib import Path

from harness import PORT, running, running_relay

CROWD_SIZE = 300
DEMO_PORT = PORT + 2
CATALOG = {"hosts": {"rack": "127.0.0.1"}, "demos": {"wiki": {"size": 2, "start_seconds": 10}}}
PAGE = b"Welcome to the wiki.\n" * 100


def wait_for_status(staff, line):
    for _ in range(100):
        if line in staff.ask("status"):
            return
        time.sleep(0.1)
    sys.exit(f"the status never had {line}")


def play(relay):
    agent = relay.sign_in_agent(capacity=4)
    visitors = [relay.call("wiki", b"GET / HTTP/1.0\r\n\r\n") for _ in range(CROWD_SIZE)]
    wait_for_status(relay.sign_in_staff(), f"waiting wiki {CROWD_SIZE}")
    assert agent.read_line() == "start wiki 2"

    agent.send([f"ready wiki {DEMO_PORT}"])
    deadline = time.monotonic() + 10
    for number, visitor in enumerate(visitors, 1):
        answer = visitor.read()
        assert answer.startswith(b"ok\nHTTP/1.0 200 ") and answer.endswith(PAGE), answer[:30]
        assert time.monotonic() < deadline, f"visitor {number} had no answer in 10 seconds"

    # There were no other orders.
    assert agent.ping() == []


def main():
    Path("index.html").write_bytes(PAGE)
    demo_command = [sys.executable, "-u", "-m", "http.server", "-b", "127.0.0.1", str(DEMO_PORT)]
    with running_relay(CATALOG, timeout=10) as relay:
        with running(demo_command, stderr=subprocess.DEVNULL) as demo:
            assert demo.readline()
            play(relay)


main()
