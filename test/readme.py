#!/usr/bin/env python3
"""Runs README.md's example on the built program, $PROGRAM, and looks for the output that it shows."""
import os
import re
import signal
import subprocess
from contextlib import suppress
from pathlib import Path

project = Path(__file__).resolve().parent.parent
readme = (project / "README.md").read_text()


def blocks(language):
    return re.findall(rf"^```{language}\n(.*?)^```", readme, re.MULTILINE | re.DOTALL)


os.makedirs("tmp", exist_ok=True)
os.symlink(os.environ["PROGRAM"], "tmp/main")
os.symlink(project / "examples", "examples")

[example] = blocks("sh")
shell = subprocess.Popen(
    ["sh", "-ec", example], stdout=subprocess.PIPE, text=True, start_new_session=True
)
try:
    output, _ = shell.communicate(timeout=60)
finally:
    with suppress(ProcessLookupError):  # If the example stopped early, its worker is still running.
        os.killpg(shell.pid, signal.SIGKILL)

assert shell.returncode == 0
assert blocks("text") and all(shown in output for shown in blocks("text"))
