#!/usr/bin/env python3
"""Overlaps reports on 10,000 scored settings, and checks that everyone still gets a turn."""
import contextlib
import json
import os
import subprocess
import threading
import time
import zlib
from pathlib import Path

PROGRAM = os.environ["PROGRAM"]
EVALUATOR = ["printenv", "HALVING_PARAMETERS"]

# In seconds. A command takes one or two, but other scripts run beside this one.
PATIENCE = 20


def seal(record):
    return f"{zlib.crc32(record.encode()):08x} {record}\n"


def write_study(count):
    """It's much quicker to write the scores than to have workers give them."""
    settings = {f"s{i}": str(i * 7919 % count) for i in range(count)}
    rule = {"one_in": 3, "lower_is_better": False}
    records = [{"plan": {"rule": rule, "samples": [1], "settings": settings}}]
    for ticket, (name, score) in enumerate(settings.items()):
        attempt = {"trial": {"setting": name, "level": 1}, "ticket": ticket}
        records.append({"event": {"started": {**attempt, "evaluator": EVALUATOR}}})
        records.append({"event": {"ended": {**attempt, "outcome": {"scored": int(score)}}}})

    Path("study").mkdir()
    with open("study/journal", "w") as journal:
        for number, record in enumerate(records, 1):
            stamp = {"number": number, "at": "2027-01-07T09:00:00Z", "worker": "lab:1"}
            journal.write(seal(json.dumps({"stamp": stamp, **record})))
    Path("study/locks").write_text(seal(f"{len(records):020}"))


def run(*arguments, timeout=PATIENCE):
    command = [PROGRAM, *arguments]
    return subprocess.run(command, check=True, capture_output=True, timeout=timeout)


@contextlib.contextmanager
def overlapping(loops, *report):
    """Runs the report back to back in each loop. None of them may fail, or warn of anything."""
    done, problems = threading.Event(), []

    def repeat():
        try:
            while not done.is_set():
                assert run(*report, timeout=120).stderr == b""
        except Exception as problem:
            problems.append(problem)

    threads = [threading.Thread(target=repeat) for _ in range(loops)]
    for thread in threads:
        thread.start()
        time.sleep(0.03)
    try:
        yield
    finally:
        done.set()
        for thread in threads:
            thread.join()
    assert not problems, problems


write_study(10_000)
with overlapping(8, "best", "study"):
    run("withdraw", "study", "s1")
