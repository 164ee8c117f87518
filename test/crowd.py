#!/usr/bin/env python3
"""Crowds the built program, $PROGRAM, with members who wait, and then connects a printer."""
import resource
import shutil
import sys
from contextlib import ExitStack, closing, contextmanager

sys.dont_write_bytecode = True
from harness import EXAMPLE_CONFIG, Client, start_worker

PATIENCE = 10  # seconds

_, most_files = resource.getrlimit(resource.RLIMIT_NOFILE)
resource.setrlimit(resource.RLIMIT_NOFILE, (most_files, most_files))


@contextmanager
def office(max_files):
    """A worker that has Ann's one page to print. Gives a way to connect clients that stay."""
    shutil.rmtree("queue", ignore_errors=True)
    with ExitStack() as cleanup:
        worker = cleanup.enter_context(start_worker(EXAMPLE_CONFIG, max_files))
        cleanup.callback(worker.kill)
        with closing(Client()) as kiosk:
            kiosk.ask("credit", member="ann", credits=100)
            kiosk.print("ann", document_pages=1)
        yield lambda: cleanup.enter_context(closing(Client(PATIENCE)))


def expect_refusal(member, answer):
    assert answer["reason"] == "too_many_waits"
    assert member.lines.readline() == ""


def print_for(waiters, desk):
    assert desk.ask("hello", printer="desk", last_printed=0) == {"type": "welcome"}
    desk.say("printed", ticket=desk.hear()["ticket"])
    assert all(waiter.hear()["state"] == "done" for waiter in waiters)


def one_after_another(max_files, clients, room):
    with office(max_files) as connect:
        waiters = []
        for tried in range(clients):
            member = connect()
            member.say("wait", member="ann", job=1)
            if tried < room:
                assert member.ask("status", member="ann")["type"] == "account"
                waiters.append(member)
            else:
                expect_refusal(member, member.hear())
        print_for(waiters, connect())


def all_at_once(max_files, clients, room):
    """Nobody reads anything until the job is done, and some ask for a status before they wait."""
    with office(max_files) as connect:
        members = []
        for tried in range(clients):
            members.append(connect())
            for _ in range(tried % 3):
                members[-1].say("status", member="ann")
            members[-1].say("wait", member="ann", job=1)

        print_for([], connect())
        receipts = 0
        for tried, member in enumerate(members):
            for _ in range(tried % 3):
                assert member.hear()["type"] == "account"
            answer = member.hear()
            if answer["type"] == "job":
                receipts += 1
            else:
                expect_refusal(member, answer)
        assert receipts == room


one_after_another(max_files=256, clients=300, room=128)
one_after_another(max_files=None, clients=4100, room=500)
for max_files, room in [(40, 20), (65, 32), (256, 128), (999, 499), (1000, 500), (1024, 500)]:
    all_at_once(max_files, clients=2000, room=room)
