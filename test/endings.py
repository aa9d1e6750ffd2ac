#!/usr/bin/env python3
"""Whatever one side sent before a clean close all arrives, whatever either side does afterward.

A simulated network can't show this, since it depends on what the system does with a closed socket.
slow/slow_readers.py plays the same cases with pauses of minutes.
"""
import contextlib
import itertools
import socket
import time

from visits import expect_stream, payload, play

# A closed socket's system drops what it hasn't sent if it's sent anything. So these all fit the
# buffers beyond it, which take about 550,000 bytes.
SIZES = [1000, 200_000, 350_000, 420_000]


def closes(sender):
    sender.close()


def finishes(sender):
    sender.shutdown(socket.SHUT_WR)


def waits(reader):
    pass


def talks(reader):
    with contextlib.suppress(ConnectionError):
        for _ in range(3):
            reader.sendall(b"more")
            time.sleep(0.2)


def floods(reader):
    """It doesn't read until its own write has ended."""
    with contextlib.suppress(ConnectionError):
        reader.sendall(bytes(20_000_000))


def ending(demo, sender_name, size, sender_habit, reader_habit, pause):
    visitor, own = demo.visit()
    sender, reader = (own, visitor) if sender_name == "demo" else (visitor, own)
    sender.sendall(payload(size))
    sender_habit(sender)
    time.sleep(2)
    reader_habit(reader)
    time.sleep(pause)
    expect_stream(reader, payload(size))
    reader.close()
    demo.expect_no_visitor()


def endings(pause):
    habits = [(closes, habit) for habit in (waits, finishes, talks, floods)]
    habits += [(finishes, habit) for habit in (waits, finishes, talks)]
    return [
        (ending, sender_name, size, *pair, pause)
        for sender_name, size, pair in itertools.product(["demo", "visitor"], SIZES, habits)
    ]


if __name__ == "__main__":
    play(endings(pause=3))
