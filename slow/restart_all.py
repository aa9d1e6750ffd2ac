#!/usr/bin/env python3
"""Asks the relay in $PROGRAM to restart every demo of a full catalog at once, and asks again."""
import sys
import threading
import time
from pathlib import Path

sys.path.append(str(Path(__file__).parent.parent / "test"))
from harness import running_relay

DEMOS = [f"demo{number}" for number in range(999)]
CATALOG = {
    "hosts": {"rack": "127.0.0.1"},
    "services": {"db": {"size": 1, "start_seconds": 10}},
    "demos": {demo: {"size": 1, "start_seconds": 60, "services": ["db"]} for demo in DEMOS},
}


def restart_all(staff, agent):
    """Returns the orders that this caused, and the longest that a ping took meanwhile."""
    answers, orders, longest = [], [], 0
    reader = threading.Thread(target=lambda: answers.extend(staff.read(len(DEMOS))))
    reader.start()
    staff.send(f"restart {demo}" for demo in DEMOS)
    is_done = False
    while not is_done:
        reader.join(0.1)
        is_done = not reader.is_alive()
        began = time.monotonic()
        orders += agent.ping()
        longest = max(longest, time.monotonic() - began)
    assert answers == ["ok"] * len(DEMOS)
    return orders + agent.ping(), longest  # An order that was due may follow the last pong.


def check(relay):
    inventory = [f"has {name} 1 9000" for name in ["db"] + DEMOS]
    agent = relay.sign_in_agent(1000, inventory)
    staff = relay.sign_in_staff()

    began = time.monotonic()
    orders, longest = restart_all(staff, agent)
    print(f"the answers took {time.monotonic() - began:.1f} s, and a ping up to {longest:.2f} s")
    assert longest < 1
    assert sorted(orders) == sorted(f"stop {demo}" for demo in DEMOS)
    assert restart_all(staff, agent)[0] == []

    agent.send(f"stopped {demo}" for demo in DEMOS)
    assert sorted(agent.read(len(DEMOS))) == sorted(f"start {demo} 1" for demo in DEMOS)
    agent.send([f"ready {demo} 9001" for demo in DEMOS] + ["ping"])
    assert agent.read_until("pong") == []
    assert sum(line.endswith(" ready 0") for line in staff.ask("status")) == len(inventory)


def main():
    with running_relay(CATALOG) as relay:
        check(relay)


main()
