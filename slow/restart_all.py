#!/usr/bin/env python3
"""Asks the relay in $PROGRAM to restart every demo of a full catalog at once, and asks again."""
import json
import os
import socket
import subprocess
import tempfile
import threading
import time
from pathlib import Path

DEMOS = [f"demo{number}" for number in range(999)]
VISITOR_PORT = int(os.environ.get("PORT", 17000))
CONTROL_PORT = VISITOR_PORT + 1
HOST_TOKEN, STAFF_TOKEN = "rack-0123456789abcdef", "sam-0123456789abcdef"
CATALOG = {
    "hosts": {"rack": "127.0.0.1"},
    "services": {"db": {"size": 1, "start_seconds": 10}},
    "demos": {demo: {"size": 1, "start_seconds": 60, "services": ["db"]} for demo in DEMOS},
}


class Peer:
    def __init__(self, greeting):
        self.socket = socket.create_connection(("127.0.0.1", CONTROL_PORT), timeout=60)
        self.stream = self.socket.makefile()
        self.send(greeting)
        assert self.read(1) == ["ok"]

    def send(self, lines):
        self.socket.sendall("".join(f"{line}\n" for line in lines).encode())

    def read(self, count):
        lines = [self.stream.readline().strip() for _ in range(count)]
        assert all(lines), "the relay hung up"
        return lines

    def read_until(self, last):
        return list(iter(lambda: self.read(1)[0], last))


def restart_all(staff, agent):
    """Returns the orders that this caused, and the longest that a ping took meanwhile."""
    answers, orders, longest = [], [], 0
    reader = threading.Thread(target=lambda: answers.extend(staff.read(len(DEMOS))))
    reader.start()
    staff.send(f"restart {demo}" for demo in DEMOS)
    is_done = False
    while not is_done:
        reader.join(0.1)
        is_done = not reader.is_alive()
        began = time.monotonic()
        agent.send(["ping"])
        orders += agent.read_until("pong")
        longest = max(longest, time.monotonic() - began)
    assert answers == ["ok"] * len(DEMOS)
    agent.send(["ping"])  # An order that was due may follow the last pong.
    return orders + agent.read_until("pong"), longest


def check():
    inventory = [f"has {name} 1 9000" for name in ["db"] + DEMOS]
    agent = Peer([f"host {HOST_TOKEN}", *inventory, "capacity 1000"])
    staff = Peer([f"staff {STAFF_TOKEN}"])

    began = time.monotonic()
    orders, longest = restart_all(staff, agent)
    print(f"the answers took {time.monotonic() - began:.1f} s, and a ping up to {longest:.2f} s")
    assert longest < 1
    assert sorted(orders) == sorted(f"stop {demo}" for demo in DEMOS)
    assert restart_all(staff, agent)[0] == []

    agent.send(f"stopped {demo}" for demo in DEMOS)
    assert sorted(agent.read(len(DEMOS))) == sorted(f"start {demo} 1" for demo in DEMOS)
    agent.send([f"ready {demo} 9001" for demo in DEMOS] + ["ping"])
    assert agent.read_until("pong") == []
    staff.send(["status"])
    assert sum(line.endswith(" ready 0") for line in staff.read_until("ok")) == len(inventory)


def main(folder):
    (folder / "catalog.json").write_text(json.dumps(CATALOG))
    command = [
        os.environ["PROGRAM"],
        f"--catalog={folder}/catalog.json",
        f"--data={folder}/data",
        f"--listen=127.0.0.1:{VISITOR_PORT}",
        f"--control=127.0.0.1:{CONTROL_PORT}",
    ]
    tokens = {"HOST_TOKENS": f"rack:{HOST_TOKEN}", "STAFF_TOKENS": f"sam:{STAFF_TOKEN}"}
    with subprocess.Popen(command, env=tokens, stdout=subprocess.PIPE) as relay:
        try:
            assert relay.stdout.readline() and relay.stdout.readline()
            check()
        finally:
            relay.terminate()


with tempfile.TemporaryDirectory() as folder:
    main(Path(folder))
