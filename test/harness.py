"""Starts the built program, $PROGRAM, as a worker in the folder queue, and talks to it."""
import json
import os
import resource
import socket
import subprocess

EXAMPLE_CONFIG = os.path.join(os.path.dirname(__file__), "../examples/site.json")


class Client:
    def __init__(self, patience=60):
        self.socket = socket.socket(socket.AF_UNIX)
        self.socket.connect("queue/socket")  # With a timeout, a full backlog would fail at once.
        self.socket.settimeout(patience)
        self.lines = self.socket.makefile()

    def say(self, kind, **fields):
        self.socket.sendall(json.dumps({"type": kind, **fields}).encode() + b"\n")

    def hear(self):
        return json.loads(self.lines.readline())

    def close(self):
        self.lines.close()
        self.socket.close()

    def ask(self, kind, **fields):
        self.say(kind, **fields)
        return self.hear()

    def print(self, member, **fields):
        return self.ask("print", member=member, document="d", paper="a4", **fields)


def start_worker(config="site.json", max_files=None):
    """Returns the process once it says "ready". Its startup_log has the lines before that."""

    def limit_files():
        if max_files:
            resource.setrlimit(resource.RLIMIT_NOFILE, (max_files, max_files))

    command = [os.environ["PROGRAM"], "-d", "queue", "serve", "--config", config]
    process = subprocess.Popen(command, stderr=subprocess.PIPE, text=True, preexec_fn=limit_files)
    process.startup_log = []
    for line in process.stderr:
        if line == "ready\n":
            return process
        process.startup_log.append(line)
    raise AssertionError(f"the worker didn't start: {process.startup_log}")
