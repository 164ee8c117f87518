"""A pretend printer, which shows each sheet as a line of text.

    python3 printer.py FOLDER NAME [JAM_EVERY]

It jams on every JAM_EVERY-th sheet, and clears itself. It keeps running while the worker restarts.
A real adapter has to keep last_printed across its own restarts too.
"""
import json
import socket
import sys
import time

folder, name = sys.argv[1:3]
jam_every = int(sys.argv[3]) if len(sys.argv) > 3 else 0
last_printed = 0
attempts = 0


def describe(sheet):
    if "layout" in sheet:
        pages = f"{sheet['front_pages']}/{sheet.get('back_pages', '-')} as {sheet['layout']}"
    else:
        pages = f"{sheet['front']}/{sheet.get('back', '-')}"
    return f"{sheet['document']} copy {sheet['copy']} pages {pages}"


def serve(worker):
    global last_printed, attempts

    def say(kind, **fields):
        worker.sendall(json.dumps({"type": kind, **fields}).encode() + b"\n")

    say("hello", printer=name, last_printed=last_printed)
    for line in worker.makefile(encoding="utf-8"):
        if not line.endswith("\n"):
            return  # The worker stopped partway through it.
        message = json.loads(line)
        if message["type"] == "refused":
            sys.exit(message["message"])
        if message["type"] != "sheet":
            continue

        time.sleep(0.01)
        attempts += 1
        if jam_every and attempts % jam_every == 0:
            say("jammed", ticket=message["ticket"])
            say("cleared")
            continue

        print(describe(message), flush=True)
        last_printed = message["ticket"]
        say("printed", ticket=last_printed)


while True:
    with socket.socket(socket.AF_UNIX) as worker:
        try:
            worker.connect(f"{folder}/socket")
            serve(worker)
        except (ConnectionError, FileNotFoundError):
            pass
    time.sleep(0.1)
