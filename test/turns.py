#!/usr/bin/env python3
"""Overlaps reports on 10,000 scored settings, and checks that everyone still gets a turn."""
import contextlib
import json
import os
import subprocess
import threading
import time
import zlib
from pathlib import Path

PROGRAM = os.environ["PROGRAM"]
EVALUATOR = ["printenv", "HALVING_PARAMETERS"]
REPORTS = [("best", "study"), ("board", "study"), ("why", "study", "s1")]

# In seconds. A command takes one or two, but other scripts run beside this one.
PATIENCE = 20


def seal(record):
    return f"{zlib.crc32(record.encode()):08x} {record}\n"


def write_study(count):
    """It's much quicker to write the scores than to have workers give them."""
    settings = {f"s{i}": str(i * 7919 % count) for i in range(count)}
    rule = {"one_in": 3, "lower_is_better": False}
    records = [{"plan": {"rule": rule, "samples": [1], "settings": settings}}]
    for ticket, (name, score) in enumerate(settings.items()):
        attempt = {"trial": {"setting": name, "level": 1}, "ticket": ticket}
        records.append({"event": {"started": {**attempt, "evaluator": EVALUATOR}}})
        records.append({"event": {"ended": {**attempt, "outcome": {"scored": int(score)}}}})

    Path("study").mkdir()
    with open("study/journal", "w") as journal:
        for number, record in enumerate(records, 1):
            stamp = {"number": number, "at": "2027-01-07T09:00:00Z", "worker": "lab:1"}
            journal.write(seal(json.dumps({"stamp": stamp, **record})))
    Path("study/locks").write_text(seal(f"{len(records):020}"))


def run(*arguments, timeout=PATIENCE):
    command = [PROGRAM, *arguments]
    return subprocess.run(command, check=True, capture_output=True, timeout=timeout)


@contextlib.contextmanager
def overlapping(loops, *report):
    """Runs the report back to back in each loop. None of them may fail, or warn of anything."""
    done, problems = threading.Event(), []

    def repeat():
        try:
            while not done.is_set():
                assert run(*report, timeout=120).stderr == b""
        except Exception as problem:
            problems.append(problem)

    threads = [threading.Thread(target=repeat) for _ in range(loops)]
    for thread in threads:
        thread.start()
        time.sleep(0.03)
    try:
        yield
    finally:
        done.set()
        for thread in threads:
            thread.join()
    assert not problems, problems


def take_every_kind_of_turn(number):
    name = f"new{number}"
    Path("more").write_text(f"{name} 5\n")
    run("add", "study", "more")
    run("withdraw", "study", name)
    run("restore", "study", name)
    assert b"scored 5" in run("work", "study", "--", *EVALUATOR).stderr


def report_among_busy_workers():
    run("extend", "study", "--samples", "3,9")
    command = [PROGRAM, "work", "study", "--", *EVALUATOR]
    workers = [subprocess.Popen(command, stderr=subprocess.PIPE) for _ in range(8)]
    try:
        # From here on their logs are closed pipes, which can't fill up and stall them.
        for worker in workers:
            assert worker.stderr.readline()
            worker.stderr.close()
        for report in REPORTS:
            assert run(*report).stderr == b""
        assert all(worker.poll() is None for worker in workers)
    finally:
        for worker in workers:
            worker.kill()
            worker.wait()


write_study(10_000)
for number, report in enumerate(REPORTS):
    with overlapping(8, *report):
        take_every_kind_of_turn(number)
report_among_busy_workers()
