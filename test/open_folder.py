#!/usr/bin/env python3
"""Starts the built program, $PROGRAM, in a folder that others can open.

The runtime writes that warning itself, so a simulated worker's standard error doesn't have it.
"""
import os
import sys
from contextlib import closing, contextmanager

sys.dont_write_bytecode = True
from harness import EXAMPLE_CONFIG, Client, start_worker


@contextmanager
def running_worker():
    with start_worker(EXAMPLE_CONFIG) as worker:
        try:
            with closing(Client()) as kiosk:
                yield worker.startup_log, kiosk
        finally:
            worker.kill()


with running_worker() as (log, kiosk):
    assert log == []
    kiosk.ask("credit", member="ann", credits=100)

os.chmod("queue", 0o755)
with running_worker() as (log, kiosk):
    assert len(log) == 1 and "should be private" in log[0]
    assert kiosk.ask("status", member="ann")["available"] == 100
