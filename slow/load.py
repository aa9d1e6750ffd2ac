#!/usr/bin/env python3
"""Runs the relay in $PROGRAM with a full catalog, a full calendar and 3,000 held visitors.

It needs 16,000 file descriptors, and a machine that isn't busy, since an overloaded relay turns
visitors away. It uses $PORT and the two ports after it.
"""
import asyncio
import json
import os
import resource
import subprocess
import tempfile

DEMOS, SERVICES, HOSTS, CAPACITY = 950, 50, 20, 10
VISITORS, BOOKINGS = 3000, 10_000
PORT = int(os.environ.get("PORT", 17000))
CONTROL_PORT, DEMO_PORT = PORT + 1, PORT + 2
SECRET = "0123456789abcdef"


async def exchange(port, request):
    reader, writer = await asyncio.open_connection("127.0.0.1", port)
    writer.write(request)
    writer.write_eof()
    reply = await reader.read()
    writer.close()
    return reply


async def play_agent(number):
    reader, writer = await asyncio.open_connection("127.0.0.1", CONTROL_PORT)
    writer.write(f"host {SECRET}{number}\ncapacity {CAPACITY}\n".encode())
    running = {}
    while words := (await reader.readline()).decode().split():
        if words[0] == "start":
            assert words[1] not in running
            running[words[1]] = int(words[2])
            assert sum(running.values()) <= CAPACITY
            writer.write(f"ready {words[1]} {DEMO_PORT}\n".encode())
        elif words[0] == "stop":
            del running[words[1]]
            writer.write(f"stopped {words[1]}\n".encode())


async def echo(reader, writer):
    while chunk := await reader.read(65536):
        writer.write(chunk)
    writer.close()


async def visit(number):
    await asyncio.sleep(number / VISITORS)
    payload = os.urandom(70_000)
    reply = await exchange(PORT, f"visit d{number % DEMOS}\n".encode() + payload)
    assert reply == b"ok\n" + payload, reply[:30]


async def play():
    await asyncio.start_server(echo, "127.0.0.1", DEMO_PORT, backlog=4096)
    days = [f"{2100 + i // 2}-01-0{1 + i % 2}" for i in range(BOOKINGS + 1)]
    books = "".join(f"book d0 {day}T00:00:00Z 5\n" for day in days)
    reply = await exchange(CONTROL_PORT, f"staff sam{SECRET}\n{books}bookings\n".encode())
    assert reply.count(b"booking ") == BOOKINGS and reply.count(b"error calendar-full") == 1

    visits = asyncio.gather(*map(visit, range(VISITORS)))
    await asyncio.sleep(3)  # Everyone is held until the agents dial in.
    agents = [asyncio.create_task(play_agent(number)) for number in range(HOSTS)]
    await asyncio.wait_for(visits, 25)
    assert not any(agent.done() for agent in agents)


def main():
    _, most_files = resource.getrlimit(resource.RLIMIT_NOFILE)
    resource.setrlimit(resource.RLIMIT_NOFILE, (most_files, most_files))
    catalog = {
        "hosts": {f"h{i}": "127.0.0.1" for i in range(HOSTS)},
        "services": {f"s{i}": {"size": 1, "start_seconds": 5} for i in range(SERVICES)},
        "demos": {
            f"d{i}": {"size": 1 + i % 3, "start_seconds": 1 + i, "services": [f"s{i % SERVICES}"]}
            for i in range(DEMOS)
        },
    }
    tokens = {
        "HOST_TOKENS": ",".join(f"h{i}:{SECRET}{i}" for i in range(HOSTS)),
        "STAFF_TOKENS": f"sam:sam{SECRET}",
    }
    command = [
        os.path.abspath(os.environ["PROGRAM"]),
        "--catalog=catalog.json",
        "--data=data",
        f"--listen=127.0.0.1:{PORT}",
        f"--control=127.0.0.1:{CONTROL_PORT}",
    ]
    with tempfile.TemporaryDirectory() as folder:
        with open(f"{folder}/catalog.json", "w") as file:
            json.dump(catalog, file)
        with subprocess.Popen(command, cwd=folder, env=tokens, stdout=subprocess.PIPE) as relay:
            try:
                assert relay.stdout.readline() and relay.stdout.readline()
                asyncio.run(play())
            finally:
                relay.terminate()
    print("passed")


main()
