#!/usr/bin/env python3
"""Tries the built program, $PROGRAM, on the largest job, a long queue and clients that crowd it."""
import json
import os
import sys
import time

sys.dont_write_bytecode = True
from harness import Client, start_worker

MILLION = 1_000_000
QUEUED_JOBS = int(os.environ.get("QUEUED_JOBS", 2000))

printer = {"two_sided": True, "paper_trays": {"1": "a4"}, "output_trays": ["top"]}
press = {**printer, "color": True, "layouts": True, "paper_trays": {"1": "a3"}}
prices = {"a4": {"mono": 1000, "color": 1000}, "a3": {"mono": 1, "color": 4}}
with open("site.json", "w") as config:
    json.dump({"prices": prices, "printers": {"desk": printer, "press": press}}, config)


def timed(what, work):
    start = time.monotonic()
    result = work()
    print(f"{what}: {time.monotonic() - start:.2f} s")
    return result


def largest_jobs():
    kiosk.ask("credit", member="ann", credits=10**15)
    assert kiosk.print("ann", document_pages=MILLION, copies=MILLION)["reserved"] == 10**15
    assert kiosk.ask("pause", member="ann", job=1)["state"] == "paused"
    assert kiosk.ask("resume", member="ann", job=1)["reserved"] == 10**15
    assert kiosk.ask("cancel", member="ann", job=1)["returned"] == 10**15

    # This list of pages nearly fills a line.
    pages = range(1, 300_000, 2)
    job = kiosk.print("ann", document_pages=MILLION, pages=",".join(map(str, pages)))
    assert job["reserved"] == len(pages) * 1000
    kiosk.ask("cancel", member="ann", job=2)


def fill_queue():
    for number in range(QUEUED_JOBS):
        assert kiosk.print("ann", document_pages=1)["job"] == number + 3


def ask_of_queue(kind, state):
    for number in range(QUEUED_JOBS):
        assert kiosk.ask(kind, member="ann", job=number + 3)["state"] == state


def flood_without_reading():
    flood = Client()
    flood.socket.sendall(b'{"type":"status","member":"ann"}\n' * 1000)
    assert len(kiosk.ask("status", member="ann")["jobs"]) == QUEUED_JOBS
    return flood


def crowd_with_waits():
    """More members wait than the worker has connections. Like a command, one who's refused leaves."""
    waiters = []
    for tried in range(5000):
        member = Client()
        member.say("wait", member="ann", job=3)
        answer = member.ask("wait", member="ann", job=1)  # This job has ended.
        if tried < 500:
            assert answer["type"] == "job"
            waiters.append(member)
        else:
            assert answer.get("reason") == "too_many_waits"
            member.close()
    return waiters


def drain_queue():
    desk = Client()
    desk.ask("hello", printer="desk", last_printed=0)
    for _ in range(QUEUED_JOBS):
        desk.say("printed", ticket=desk.hear()["ticket"])
    assert kiosk.ask("wait", member="ann", job=QUEUED_JOBS + 2)["state"] == "done"


def within_a_second(kind, **fields):
    start = time.monotonic()
    answer = kiosk.ask(kind, document_pages=MILLION, paper="a3", **fields)
    assert time.monotonic() - start < 1
    return answer


def largest_quotes():
    starts = range(1, MILLION, 100)
    booklets = {
        "layout": "booklet",
        "copies": 1000,
        "pages": ",".join(f"{start}-{start + 98}" for start in starts),
        "color_pages": ",".join(map(str, starts)),
    }
    assert within_a_second("quote", **booklets) == {
        "type": "quote",
        "sheets": 247_500_000,
        "mono_sides": 485_000_000,
        "color_sides": 10_000_000,
        "credits": 525_000_000,
    }

    # This list of color pages nearly fills a line.
    speckled = {"copies": MILLION, "color_pages": ",".join(map(str, range(1, MILLION, 7)))}
    kiosk.ask("credit", member="bo", credits=10**15)
    for options in [booklets, speckled, {**speckled, "layout": "booklet"}]:
        job = within_a_second("print", member="bo", document="d", **options)
        assert job["reserved"] == within_a_second("quote", **options)["credits"]


worker = start_worker()
try:
    kiosk = Client()
    timed("the largest jobs", largest_jobs)
    timed("filling the queue", fill_queue)
    timed("pausing the queue", lambda: ask_of_queue("pause", "paused"))
    flood = timed("an answer beside a flood", flood_without_reading)
    waiters = timed("a crowd of waits", crowd_with_waits)
    timed("resuming the queue", lambda: ask_of_queue("resume", "waiting"))
    timed("draining the queue", drain_queue)
    assert all(waiter.hear()["state"] == "done" for waiter in waiters)
    timed("the largest quotes", largest_quotes)

    worker.kill()
    worker.wait()
    worker = timed("restarting", start_worker)
    account = Client().ask("status", member="ann")
    assert (account["spent"], account["reserved"]) == (QUEUED_JOBS * 1000, 0)
finally:
    worker.kill()
    worker.wait()
