#!/usr/bin/env python3
"""Has visitors read slowly from a demo that has closed. It takes four minutes of real time."""
import sys
import time
from pathlib import Path

sys.path.append(str(Path(__file__).parent.parent / "test"))
from harness import expect_stream, payload, play, reset


def download(demo, size, pause, bytes_per_second):
    visitor, own = demo.visit()
    own.sendall(payload(size))
    own.close()
    time.sleep(pause)
    expect_stream(visitor, payload(size), bytes_per_second=bytes_per_second)
    assert demo.has_visitor()
    visitor.close()
    demo.expect_no_visitor()


def broken_download(demo):
    visitor, own = demo.visit()
    own.sendall(payload(1000))
    time.sleep(0.5)
    reset(own)
    expect_stream(visitor, payload(1000), "a reset")
    demo.expect_no_visitor()


play([(download, 500_000, 150, None), (download, 600_000, 0, 2500), (broken_download,)])
