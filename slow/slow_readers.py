#!/usr/bin/env python3
"""Has one side read slowly from another that has closed. It takes ten minutes of real time."""
import sys
import threading
import time
from pathlib import Path

sys.path.append(str(Path(__file__).parent.parent / "test"))
from endings import endings
from visits import expect_stream, payload, play, reset


def download(demo, size, pause, bytes_per_second):
    visitor, own = demo.visit()
    own.sendall(payload(size))
    own.close()
    time.sleep(pause)
    expect_stream(visitor, payload(size), bytes_per_second=bytes_per_second)
    assert demo.has_visitor()
    visitor.close()
    demo.expect_no_visitor()


def broken_download(demo):
    visitor, own = demo.visit()
    own.sendall(payload(1000))
    time.sleep(0.5)
    reset(own)
    expect_stream(visitor, payload(1000), "a reset")
    demo.expect_no_visitor()


def large_download(demo, size, bytes_per_second):
    """Much of it is still in the demo's system when that closes. The visitor speeds up at last."""
    visitor, own = demo.visit()
    own.settimeout(None)
    threading.Thread(target=lambda: (own.sendall(payload(size)), own.close()), daemon=True).start()
    received = b""
    for _ in range(600):
        received += visitor.recv(bytes_per_second) if bytes_per_second else b""
        time.sleep(1)
    assert payload(size).startswith(received)
    expect_stream(visitor, payload(size)[len(received) :])


def forgotten_visit(demo, who_closes):
    """Nothing is left to pass on, so the side that stays doesn't keep the visit going."""
    visitor, own = demo.visit()
    closer, other = (own, visitor) if who_closes == "demo" else (visitor, own)
    closer.sendall(payload(1000))
    closer.close()
    demo.expect_no_visitor(seconds=185)
    expect_stream(other, payload(1000))


play(
    [(download, 500_000, 150, None), (download, 600_000, 0, 2500), (broken_download,)]
    + [(large_download, size << 20, rate) for size in (2, 3, 5, 7) for rate in (0, 500, 2500)]
    + [(forgotten_visit, side) for side in ("demo", "visitor")]
    + endings(pause=150)
    + endings(pause=420)
)
