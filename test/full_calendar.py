#!/usr/bin/env python3
"""Gives the built relay 10,000 reservations, and compares it with one that has as many bookings."""
import contextlib
import socket
import time
from datetime import datetime, timedelta, timezone

from harness import PORT, running_relay

CALENDAR_SIZE, BATCH_SIZE, ROUNDS, VISITS_PER_ROUND = 10_000, 100, 10, 100
DEMO_PORT = PORT + 4
CATALOG = {
    "hosts": {"rack": "127.0.0.1"},
    "services": {"db": {"size": 1, "start_seconds": 10}},
    "demos": {
        "crm": {"size": 2, "start_seconds": 60, "services": ["db"]},
        "wiki": {"size": 2, "start_seconds": 10},
    },
}
TOMORROW = datetime.now(timezone.utc).replace(microsecond=0) + timedelta(days=1)

agents = []


def ask_within_a_second(staff, command):
    began = time.monotonic()
    lines = staff.ask(command)
    assert time.monotonic() - began < 1, f"{command} took over a second"
    return lines


def request(verb, number):
    start = TOMORROW + timedelta(minutes=5 * number)
    return f"{verb} {('crm', 'wiki')[number % 2]} {start.isoformat()} 30"


@contextlib.contextmanager
def full_relay(verb, port):
    """Yields a relay where wiki is awake, and a staff member's connection to it."""
    with running_relay(CATALOG, port) as relay:
        agents.append(relay.sign_in_agent(8, [f"has wiki 2 {DEMO_PORT}"]))
        staff = relay.sign_in_staff()
        answers = (["reserved rack", "ok"] if verb == "reserve" else ["ok"]) * BATCH_SIZE
        for first in range(0, CALENDAR_SIZE, BATCH_SIZE):
            staff.send(request(verb, first + i) for i in range(BATCH_SIZE))
            assert all(staff.read_line() == answer for answer in answers)
            keep_agents_online()
        yield relay, staff


def keep_agents_online():
    for agent in agents:
        assert agent.ping() == []


def time_visits(relay, demo):
    began = time.monotonic()
    for _ in range(VISITS_PER_ROUND):
        with relay.call("wiki") as visitor:
            assert visitor.readline() == b"ok\n"
            demo.accept()[0].close()
            assert visitor.read() == b""
    return time.monotonic() - began


def main():
    demo = socket.create_server(("127.0.0.1", DEMO_PORT))
    with full_relay("book", PORT) as (plain, _), full_relay("reserve", PORT + 2) as (relay, staff):
        staff.send([request("reserve", CALENDAR_SIZE)])
        assert staff.read_line() == "error calendar-full"
        assert ask_within_a_second(staff, request("reserve", 5000)) == ["reserved rack"]
        listed = ask_within_a_second(staff, "bookings")
        assert sum(line.endswith(" 30 sam reserved rack") for line in listed) == CALENDAR_SIZE

        # Each one's best round is compared, since the machine may be busy during the others.
        rounds = [(time_visits(plain, demo), time_visits(relay, demo)) for _ in range(ROUNDS)]
        booked, reserved = map(min, zip(*rounds))
        print(f"a round took {booked:.3f} s with bookings, and {reserved:.3f} s with reservations")
        assert reserved < 2 * booked


main()
