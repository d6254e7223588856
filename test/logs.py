#!/usr/bin/env python3
"""Tries each way for an evaluator to end, with each kind of log, open or closed at either time."""
import itertools
import json
import os
import socket
import subprocess
import time
from concurrent.futures import ThreadPoolExecutor
from pathlib import Path

PROGRAM = os.environ["PROGRAM"]

# Each script has the outcome that it gets with the log open, and with it closed.
ENDINGS = {
    "echo 1": ("scored", "scored"),
    "trap '' PIPE; echo loading >&2; echo 1": ("scored", "scored"),
    "echo loading >&2; echo 1": ("scored", "interrupted"),
    "trap '' PIPE; echo loading >&2 && echo 1": ("scored", "interrupted"),
    "exit 3": ("failed", "interrupted"),
    "kill -PIPE $$": ("failed", "interrupted"),
    "echo done": ("failed", "interrupted"),
    "sleep 60 & echo 1": ("failed", "interrupted"),
    "sleep 60": ("failed", "interrupted"),
}


def open_log(kind, folder):
    """Returns the reader's descriptor and the writer's."""
    if kind == "pipe":
        return os.pipe()
    if kind == "socket":
        return [end.detach() for end in socket.socketpair()]
    path = folder / "log"
    os.mkfifo(path)
    return os.open(path, os.O_RDONLY | os.O_NONBLOCK), os.open(path, os.O_WRONLY)


def check(number, case):
    kind, closed, script = case
    folder = Path(str(number))
    folder.mkdir()
    subprocess.run([PROGRAM, "init", folder / "study", "settings", "--samples", "1"], check=True)
    reader, writer = open_log(kind, folder)
    if closed == "at the start":
        os.close(reader)

    gate = ": > begun; until [ -e go ]; do sleep 0.01; done; "
    timeout = "2s" if script == "sleep 60" else "1m"
    command = [PROGRAM, "work", "--timeout", timeout, "study", "--", "sh", "-c", gate + script]
    worker = subprocess.Popen(command, cwd=folder, stderr=writer)
    os.close(writer)
    try:
        while not (folder / "begun").exists() and worker.poll() is None:
            time.sleep(0.01)
        if closed == "during a trial":
            os.close(reader)
        (folder / "go").touch()
        code = worker.wait(60)
    finally:
        worker.kill()

    lines = (folder / "study/journal").read_text().splitlines()[1:]
    events = [json.loads(line[9:])["event"] for line in lines]
    outcomes = [event["ended"]["outcome"] for event in events if "ended" in event]
    names = [outcome if outcome == "interrupted" else next(iter(outcome)) for outcome in outcomes]
    expected = ENDINGS[script][closed != "never"]
    assert names == [expected] * (1 if expected == "interrupted" else 2), (case, outcomes)
    assert code == (0 if expected == "scored" else 1), (case, code)
    if closed == "never":
        log = os.read(reader, 65536).decode()
        assert log.count(f"at level 1: {expected}") == 2, (case, log)


Path("settings").write_text("a\nb\n")
closings = ["never", "at the start", "during a trial"]
cases = itertools.product(["pipe", "fifo", "socket"], closings, ENDINGS)
with ThreadPoolExecutor(8) as pool:
    list(pool.map(check, itertools.count(), cases))
