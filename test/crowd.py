#!/usr/bin/env python3
"""Crowds the built program, $PROGRAM, with members who wait, and then connects a printer."""
import os
import resource
import shutil
import sys
from contextlib import ExitStack, closing, contextmanager

sys.dont_write_bytecode = True
from harness import Client, start_worker

CONFIG = os.path.join(os.path.dirname(__file__), "../examples/site.json")
PATIENCE = 10  # seconds

_, most_files = resource.getrlimit(resource.RLIMIT_NOFILE)
resource.setrlimit(resource.RLIMIT_NOFILE, (most_files, most_files))


@contextmanager
def office(max_files):
    """A worker that has Ann's one page to print. Gives a way to connect clients that never leave."""
    shutil.rmtree("queue", ignore_errors=True)
    with ExitStack() as cleanup:
        worker = cleanup.enter_context(start_worker(CONFIG, max_files))
        cleanup.callback(worker.kill)
        with closing(Client()) as kiosk:
            kiosk.ask("credit", member="ann", credits=100)
            kiosk.print("ann", document_pages=1)
        yield lambda: cleanup.enter_context(closing(Client(PATIENCE)))


def expect_refusal(member):
    assert member.hear()["reason"] == "too_many_waits"
    assert member.lines.readline() == ""


def print_for(waiters, desk):
    assert desk.ask("hello", printer="desk", last_printed=0) == {"type": "welcome"}
    desk.say("printed", ticket=desk.hear()["ticket"])
    assert all(waiter.hear()["state"] == "done" for waiter in waiters)


def one_after_another(max_files, clients, room):
    with office(max_files) as connect:
        waiters = []
        for tried in range(clients):
            member = connect()
            member.say("wait", member="ann", job=1)
            if tried < room:
                assert member.ask("status", member="ann")["type"] == "account"
                waiters.append(member)
            else:
                expect_refusal(member)
        print_for(waiters, connect())


one_after_another(max_files=256, clients=300, room=128)
one_after_another(max_files=None, clients=4100, room=500)
