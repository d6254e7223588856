#!/usr/bin/env python3
"""Runs real workers, kills them, and audits the journal without the program's help."""
import contextlib
import fcntl
import json
import os
import random
import signal
import stat
import subprocess
import time
import zlib
from pathlib import Path

PROGRAM = os.environ["PROGRAM"]
started = []


def init(study, count, samples):
    # Qualities repeat, so that there are ties.
    Path("settings").write_text("".join(f"s{i} {i * 37 % 50}\n" for i in range(count)))
    subprocess.run([PROGRAM, "init", study, "settings", "--samples", samples], check=True)


def start_worker(study, script, *options):
    command = [PROGRAM, "work", *options, study, "--", "sh", "-c", script]
    started.append(subprocess.Popen(command, stderr=subprocess.DEVNULL))
    return started[-1]


def amend(*arguments):
    subprocess.run([PROGRAM, *arguments], check=True, stdout=subprocess.DEVNULL, timeout=60)


def wait_until(condition):
    deadline = time.monotonic() + 60
    while not condition():
        assert time.monotonic() < deadline, "timed out"
        time.sleep(0.01)


def has_open_to_write(process, path):
    try:
        descriptors = Path(f"/proc/{process.pid}/fd").iterdir()
        return any(fd.samefile(path) and fd.lstat().st_mode & stat.S_IWUSR for fd in descriptors)
    except FileNotFoundError:  # It closed a file meanwhile.
        return False


def with_descendants(pid):
    lists = Path(f"/proc/{pid}/task").glob("*/children")
    children = [int(child) for each in lists for child in each.read_text().split()]
    return [pid] + [found for child in children for found in with_descendants(child)]


def audit(study):
    """Checks a finished study against the spec, and returns how many attempts were interrupted."""
    records = []
    for line in Path(study, "journal").read_bytes().splitlines():
        checksum, record = line.split(b" ", 1)
        assert int(checksum, 16) == zlib.crc32(record)
        records.append(json.loads(record))

    plan = records[0]["plan"]
    scores = [{} for _ in plan["samples"]]
    entrants = [set(plan["settings"])] + [set() for _ in plan["samples"][1:]]
    running, withdrawn, interrupted = set(), set(), 0

    def top_third(level):
        return sorted(scores[level], key=lambda name: -scores[level][name])[: len(scores[level]) // 3]

    for record in records[1:]:
        [(kind, event)] = record["event"].items()
        if kind == "amended":
            [(how, what)] = event.items()
            if how == "added":
                assert not entrants[0] & set(what), "added twice"
                plan["settings"].update(what)
                entrants[0].update(what)
            elif how == "extended":
                plan["samples"] += what
                scores += [{} for _ in what]
                entrants += [set() for _ in what]
            elif how == "withdrawn":
                withdrawn.update(what["settings"])
            else:
                withdrawn.difference_update(what)
            continue

        trial = event.get("trial") or event["from"]
        name, level = trial["setting"], trial["level"] - 1
        assert name not in withdrawn or event.get("outcome") == "interrupted", event
        if kind == "promoted":
            assert name not in entrants[level + 1], "promoted twice"
            assert top_third(level)[event["standing"]["rank"] - 1] == name
            assert event["standing"]["among"] == len(scores[level])
            entrants[level + 1].add(name)
        elif kind == "started":
            assert name in entrants[level] and name not in scores[level]
            assert (name, level) not in running
            running.add((name, level))
        else:
            running.remove((name, level))
            if event["outcome"] == "interrupted":
                interrupted += 1
            else:
                expected = int(plan["settings"][name]) - plan["samples"][level]
                assert event["outcome"] == {"scored": expected}, event
                scores[level][name] = expected

    assert not running and [set(level) for level in scores] == entrants
    for level in range(len(scores) - 1):
        assert set(top_third(level)) <= entrants[level + 1], "a promotion was missed"
    return interrupted


def kill_at_random():
    # The evaluator fails if any part of another attempt at its trial is alive. It prints a false
    # score first, which a killed attempt mustn't be given.
    script = """
        exec 9> "trial.$HALVING_SETTING.$HALVING_LEVEL"
        flock -n 9 || exit 1
        echo -9999
        sleep 0.05
        echo $((HALVING_PARAMETERS - HALVING_SAMPLES))
    """
    init("busy", 300, "100,300,900,2700")
    workers = [start_worker("busy", script) for _ in range(8)]
    dice = random.Random(1)
    for _ in range(60):
        time.sleep(dice.uniform(0, 0.06))
        victim = dice.randrange(len(workers))
        workers[victim].send_signal(dice.choice([signal.SIGKILL, signal.SIGKILL, signal.SIGTERM]))
        workers[victim] = start_worker("busy", script)

    assert [worker.wait(120) for worker in workers] == [0] * 8
    assert audit("busy") > 0


def kill_with_a_stray_descendant():
    # The first attempt starts a process that leaves its session and closes the trial's lock.
    script = """
        if [ ! -e stray ]; then
            setsid sh -c 'echo $$ > stray.new; mv stray.new stray; exec sleep 60' 3>&- &
            wait
        fi
        kill -0 "$(cat stray)" && exit 1
        echo $((HALVING_PARAMETERS - HALVING_SAMPLES))
    """
    init("quiet", 1, "100")
    victim = start_worker("quiet", script)
    wait_until(Path("stray").exists)

    # A worker that's only suspended keeps its trial.
    victim.send_signal(signal.SIGSTOP)
    survivor = start_worker("quiet", script)
    time.sleep(1)
    assert survivor.poll() is None

    victim.kill()
    assert survivor.wait(60) == 0
    assert audit("quiet") == 1


def stop_while_waiting_to_record():
    script = """
        touch begun
        until [ -e go ]; do sleep 0.01; done
        echo $((HALVING_PARAMETERS - HALVING_SAMPLES))
    """
    init("held", 1, "100")
    worker = start_worker("held", script)
    wait_until(Path("begun").exists)

    # The score is ready while someone else has the journal, and then the worker is told to stop.
    with open("held/journal") as journal:
        fcntl.flock(journal, fcntl.LOCK_EX)
        Path("go").touch()
        wait_until(lambda: has_open_to_write(worker, "held/journal"))
        worker.terminate()
        time.sleep(0.5)

    assert worker.wait(60) == -signal.SIGTERM
    assert audit("held") == 0


def stop_with_its_evaluator(study):
    # At SIGTERM the first attempt prints what it has so far, and exits with 0.
    script = f"""
        if [ ! -e {study}.begun ]; then
            trap 'echo -9999; exit 0' TERM
            sleep 60 &
            : > {study}.begun
            wait
            echo -9999
            exit 0
        fi
        echo $((HALVING_PARAMETERS - HALVING_SAMPLES))
    """
    init(study, 1, "100")
    worker = start_worker(study, script)
    wait_until(Path(f"{study}.begun").exists)

    # Every process gets the signal, as when a service is stopped. The worker gets it first, but is
    # slow to run, as on a busy machine.
    worker.send_signal(signal.SIGSTOP)
    for pid in with_descendants(worker.pid):
        with contextlib.suppress(ProcessLookupError):
            os.kill(pid, signal.SIGTERM)
    time.sleep(0.3)
    worker.send_signal(signal.SIGCONT)

    assert worker.wait(60) == -signal.SIGTERM
    assert start_worker(study, script).wait(60) == 0
    assert audit(study) == 1


def suspend_past_the_timeout():
    script = """
        : > quick.begun
        sleep 0.6
        echo $((HALVING_PARAMETERS - HALVING_SAMPLES))
    """
    init("quick", 1, "100")
    worker = start_worker("quick", script, "--timeout", "2s")
    wait_until(Path("quick.begun").exists)

    worker.send_signal(signal.SIGSTOP)
    time.sleep(3)
    worker.send_signal(signal.SIGCONT)

    assert worker.wait(60) == 0
    audit("quick")


def overrun_while_suspended():
    script = """
        trap 'echo 1; exit 0' TERM
        sleep 60 &
        : > slow.begun
        wait
    """
    init("slow", 1, "100")
    worker = start_worker("slow", script, "--timeout", "1s")
    wait_until(Path("slow.begun").exists)

    worker.send_signal(signal.SIGSTOP)
    time.sleep(1.5)
    worker.send_signal(signal.SIGCONT)

    assert worker.wait(60) == 1
    _, _, ended = Path("slow/journal").read_text().splitlines()
    assert '"failed":"it took too long"' in ended


def amend_at_random():
    script = """
        exec 9> "amended.$HALVING_SETTING.$HALVING_LEVEL"
        flock -n 9 || exit 1
        sleep 0.1
        echo $((HALVING_PARAMETERS - HALVING_SAMPLES))
    """
    init("amended", 60, "100,300")
    workers = [start_worker("amended", script) for _ in range(4)]
    dice = random.Random(2)
    for turn in range(40):
        time.sleep(dice.uniform(0, 0.06))
        names = [f"s{i}" for i in dice.sample(range(60), 15)]
        amend(dice.choice(["withdraw", "restore"]), "amended", *names)
        if turn % 10 == 5:
            Path("grown").write_text("".join(f"t{i} {i * 37 % 50}\n" for i in range(turn)))
            amend("add", "amended", "grown")
            amend("extend", "amended", "--samples", str(turn * 100))

    amend("restore", "amended", *(f"s{i}" for i in range(60)))
    workers.append(start_worker("amended", script))
    assert [worker.wait(120) for worker in workers] == [0] * 5
    audit("amended")


def withdraw_while_running(study, busy):
    # At SIGTERM the first attempt prints a score, and exits with 0.
    script = f"""
        if [ ! -e {study}.begun ]; then
            trap ': > {study}.stopped; echo -9999; exit 0' TERM
            {busy} &
            : > {study}.begun
            wait
        fi
        echo $((HALVING_PARAMETERS - HALVING_SAMPLES))
    """
    init(study, 1, "100")
    worker = start_worker(study, script)
    wait_until(Path(f"{study}.begun").exists)

    # It's stopped even while someone else has the journal.
    amend("withdraw", study, "s0")
    withdrawn_at = time.monotonic()
    with open(f"{study}/journal") as journal:
        fcntl.flock(journal, fcntl.LOCK_EX)
        wait_until(Path(f"{study}.stopped").exists)
        assert time.monotonic() - withdrawn_at < 2

    assert worker.wait(60) == 0
    amend("restore", study, "s0")
    assert start_worker(study, script).wait(60) == 0
    assert audit(study) == 1


def withdraw_while_suspended():
    script = """
        : > away.begun
        until [ -e away.go ]; do sleep 0.01; done
        echo $((HALVING_PARAMETERS - HALVING_SAMPLES))
        : > away.ended
    """
    init("away", 1, "100")
    worker = start_worker("away", script)
    wait_until(Path("away.begun").exists)

    # Nobody waits for the suspended worker, and its run ends before the setting is restored.
    worker.send_signal(signal.SIGSTOP)
    amend("withdraw", "away", "s0")
    assert start_worker("away", "exit 1").wait(60) == 0
    Path("away.go").touch()
    wait_until(Path("away.ended").exists)
    amend("restore", "away", "s0")
    worker.send_signal(signal.SIGCONT)

    assert worker.wait(60) == 0
    assert audit("away") == 1


try:
    kill_at_random()
    amend_at_random()
    withdraw_while_running("silent", "sleep 60")
    withdraw_while_running("chatty", "yes")
    withdraw_while_suspended()
    kill_with_a_stray_descendant()
    stop_while_waiting_to_record()
    suspend_past_the_timeout()
    overrun_while_suspended()
    for repeat in range(5):
        stop_with_its_evaluator(f"stopped{repeat}")
finally:
    for process in started:
        process.kill()
        process.wait()
