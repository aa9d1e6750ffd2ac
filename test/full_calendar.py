#!/usr/bin/env python3
"""Gives the built relay 10,000 reservations, and compares it with one that has as many bookings."""
import contextlib
import json
import os
import socket
import subprocess
import time
from datetime import datetime, timedelta, timezone
from pathlib import Path

CALENDAR_SIZE, BATCH_SIZE, ROUNDS, VISITS_PER_ROUND = 10_000, 100, 10, 100
DEMO_PORT = int(os.environ["PORT"])
HOST_TOKEN, STAFF_TOKEN = "rack-0123456789abcdef", "sam-0123456789abcdef"
CATALOG = {
    "hosts": {"rack": "127.0.0.1"},
    "services": {"db": {"size": 1, "start_seconds": 10}},
    "demos": {
        "crm": {"size": 2, "start_seconds": 60, "services": ["db"]},
        "wiki": {"size": 2, "start_seconds": 10},
    },
}
TOMORROW = datetime.now(timezone.utc).replace(microsecond=0) + timedelta(days=1)

agents = []


def call(port, text):
    stream = socket.create_connection(("127.0.0.1", port), timeout=60).makefile("rw")
    assert ask(stream, text) == ["ok"]
    return stream


def ask(stream, text, answers=1):
    stream.write(text)
    stream.flush()
    lines = []
    while answers:
        lines.append(stream.readline().strip())
        assert lines[-1], "the relay hung up"
        answers -= lines[-1].startswith(("ok", "error"))
    return lines


def ask_within_a_second(stream, text):
    began = time.monotonic()
    lines = ask(stream, text)
    assert time.monotonic() - began < 1, f"{text.strip()} took over a second"
    return lines


def request(verb, number):
    start = TOMORROW + timedelta(minutes=5 * number)
    return f"{verb} {('crm', 'wiki')[number % 2]} {start.isoformat()} 30\n"


@contextlib.contextmanager
def full_relay(verb, port):
    """Yields a staff member's connection to a relay where wiki is awake."""
    command = [
        os.environ["PROGRAM"],
        "--catalog=catalog.json",
        f"--data={verb}",
        f"--listen=127.0.0.1:{port}",
        f"--control=127.0.0.1:{port + 1}",
    ]
    tokens = {"HOST_TOKENS": f"rack:{HOST_TOKEN}", "STAFF_TOKENS": f"sam:{STAFF_TOKEN}"}
    with subprocess.Popen(command, env=tokens, stdout=subprocess.PIPE) as relay:
        try:
            assert relay.stdout.readline() and relay.stdout.readline()
            inventory = f"has wiki 2 {DEMO_PORT}\ncapacity 8\n"
            agents.append(call(port + 1, f"host {HOST_TOKEN}\n{inventory}"))
            staff = call(port + 1, f"staff {STAFF_TOKEN}\n")
            for first in range(0, CALENDAR_SIZE, BATCH_SIZE):
                batch = "".join(request(verb, first + i) for i in range(BATCH_SIZE))
                assert ask(staff, batch, BATCH_SIZE).count("ok") == BATCH_SIZE
                keep_agents_online()
            yield staff
        finally:
            relay.terminate()


def keep_agents_online():
    for agent in agents:
        agent.write("ping\n")
        agent.flush()
        assert agent.readline() == "pong\n"


def time_visits(port, demo):
    began = time.monotonic()
    for _ in range(VISITS_PER_ROUND):
        with call(port, "visit wiki\n") as visitor:
            demo.accept()[0].close()
            assert visitor.read() == ""
    return time.monotonic() - began


def main():
    Path("catalog.json").write_text(json.dumps(CATALOG))
    demo = socket.create_server(("127.0.0.1", DEMO_PORT))
    ports = DEMO_PORT + 1, DEMO_PORT + 3
    with full_relay("book", ports[0]), full_relay("reserve", ports[1]) as staff:
        assert ask(staff, request("reserve", CALENDAR_SIZE)) == ["error calendar-full"]
        assert ask_within_a_second(staff, request("reserve", 5000)) == ["reserved rack", "ok"]
        listed = ask_within_a_second(staff, "bookings\n")
        assert sum(line.endswith(" 30 sam reserved rack") for line in listed) == CALENDAR_SIZE

        # Each one's best round is compared, since the machine may be busy during the others.
        rounds = [[time_visits(port, demo) for port in ports] for _ in range(ROUNDS)]
        booked, reserved = map(min, zip(*rounds))
        print(f"a round took {booked:.3f} s with bookings, and {reserved:.3f} s with reservations")
        assert reserved < 2 * booked


main()
