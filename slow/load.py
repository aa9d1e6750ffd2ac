#!/usr/bin/env python3
"""Runs the relay in $PROGRAM with a full catalog, a full calendar and 3,000 held visitors.

It needs 16,000 file descriptors, and a machine that isn't busy, since an overloaded relay turns
visitors away. It uses $PORT and the two ports after it.
"""
import asyncio
import os
import resource
import sys
from pathlib import Path

sys.path.append(str(Path(__file__).parent.parent / "test"))
from harness import PORT, agent_greeting, encode, running_relay, staff_greeting

DEMOS, SERVICES, HOSTS, CAPACITY = 950, 50, 20, 10
VISITORS, BOOKINGS = 3000, 10_000
DEMO_PORT = PORT + 2


async def exchange(port, request):
    reader, writer = await asyncio.open_connection("127.0.0.1", port)
    writer.write(request)
    writer.write_eof()
    reply = await reader.read()
    writer.close()
    return reply


async def play_agent(relay, number):
    reader, writer = await asyncio.open_connection("127.0.0.1", relay.control_port)
    writer.write(encode(agent_greeting(f"h{number}", CAPACITY)))
    running = {}
    while words := (await reader.readline()).decode().split():
        if words[0] == "start":
            assert words[1] not in running
            running[words[1]] = int(words[2])
            assert sum(running.values()) <= CAPACITY
            writer.write(f"ready {words[1]} {DEMO_PORT}\n".encode())
        elif words[0] == "stop":
            del running[words[1]]
            writer.write(f"stopped {words[1]}\n".encode())


async def echo(reader, writer):
    while chunk := await reader.read(65536):
        writer.write(chunk)
    writer.close()


async def visit(relay, number):
    await asyncio.sleep(number / VISITORS)
    payload = os.urandom(70_000)
    reply = await exchange(relay.visitor_port, f"visit d{number % DEMOS}\n".encode() + payload)
    assert reply == b"ok\n" + payload, reply[:30]


async def play(relay):
    await asyncio.start_server(echo, "127.0.0.1", DEMO_PORT, backlog=4096)
    days = [f"{2100 + i // 2}-01-0{1 + i % 2}" for i in range(BOOKINGS + 1)]
    books = [f"book d0 {day}T00:00:00Z 5" for day in days]
    reply = await exchange(relay.control_port, encode([*staff_greeting(), *books, "bookings"]))
    assert reply.count(b"booking ") == BOOKINGS and reply.count(b"error calendar-full") == 1

    visits = asyncio.gather(*(visit(relay, number) for number in range(VISITORS)))
    await asyncio.sleep(3)  # Everyone is held until the agents dial in.
    agents = [asyncio.create_task(play_agent(relay, number)) for number in range(HOSTS)]
    await asyncio.wait_for(visits, 25)
    assert not any(agent.done() for agent in agents)


def main():
    _, most_files = resource.getrlimit(resource.RLIMIT_NOFILE)
    resource.setrlimit(resource.RLIMIT_NOFILE, (most_files, most_files))
    catalog = {
        "hosts": {f"h{i}": "127.0.0.1" for i in range(HOSTS)},
        "services": {f"s{i}": {"size": 1, "start_seconds": 5} for i in range(SERVICES)},
        "demos": {
            f"d{i}": {"size": 1 + i % 3, "start_seconds": 1 + i, "services": [f"s{i % SERVICES}"]}
            for i in range(DEMOS)
        },
    }
    with running_relay(catalog) as relay:
        asyncio.run(play(relay))
    print("passed")


main()
