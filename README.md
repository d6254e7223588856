# halving

`halving` finds the best of many settings, such as those of a video site's ranking, when there's
too little time to test them all fully. It scores every setting on a small sample, and promotes only
the best of them to a larger one, and so on. This is called asynchronous successive halving.

You supply the settings, and a program that scores one, which is the *evaluator*. The comparison is
a *study*, and is kept in a folder. It has a *level* for each sample size, and a *trial* is one
setting at one level. *Workers* run the trials, and there's no coordinator: anyone who can write to
the folder can start a worker, or kill one, at any time. Each run of the evaluator is an *attempt*
at its trial. An attempt that fails or is interrupted gives no score, and the trial can have another.

## Run a study

The program is for Linux, and the example needs Python 3. Build it from the top of this project:

    stet build -o tmp/halving
    export PATH="$PWD/tmp:$PATH"

Then create a study of four settings. This one has two levels, and promotes the best one in two.

```console
$ cat example/few-settings.txt
# A name, and then whatever the evaluator understands.
stale freshness=0.1 diversity=0.1
balanced freshness=0.6 diversity=0.3
varied freshness=0.5 diversity=0.5
newest freshness=0.9 diversity=0.1
$ halving init tmp/study example/few-settings.txt --samples 1000,10000 --one-in 2
```

Start a worker, and name the evaluator after `--`. The worker exits when the study is finished.

```console
$ halving work tmp/study -- example/evaluate.py
stale at level 1: started
stale at level 1: scored 9.275
newest at level 1: started
newest at level 1: scored 10.09
newest at level 1: promoted at rank 1 of 2
newest at level 2: started
newest at level 2: scored 10.753
balanced at level 1: started
balanced at level 1: scored 11.822
balanced at level 1: promoted at rank 1 of 3
balanced at level 2: started
balanced at level 2: scored 11.794
varied at level 1: started
varied at level 1: scored 11.767
varied at level 1: promoted at rank 2 of 4
varied at level 2: started
varied at level 2: scored 11.327
```

Nobody waits for a level to fill, so `newest` was promoted while it was the better of two. The
leaderboard ranks each level by itself, since scores from different levels are never compared.

```console
$ halving board tmp/study
Higher scores are better. The best 1 in 2 of a level is promoted.

Level 2 (10,000 samples): 3 scored, 0 untried
RANK  SETTING    SCORE  STATUS  PARAMETERS
   1  balanced  11.794          freshness=0.6 diversity=0.3
   2  varied    11.327          freshness=0.5 diversity=0.5
   3  newest    10.753          freshness=0.9 diversity=0.1

Level 1 (1,000 samples): 4 scored, 0 untried
RANK  SETTING    SCORE  STATUS                   PARAMETERS
   1  balanced  11.822  promoted at rank 1 of 3  freshness=0.6 diversity=0.3
   2  varied    11.767  promoted at rank 2 of 4  freshness=0.5 diversity=0.5
   3  newest     10.09  promoted at rank 1 of 2  freshness=0.9 diversity=0.1
   4  stale      9.275                           freshness=0.1 diversity=0.1
```

To see the evidence behind a promotion, run `halving why tmp/study balanced`.

To go faster, start more workers. Which settings get promoted then depends a little on which trials
end first. This study has 27 settings and four workers:

    halving init tmp/larger example/settings.txt --samples 1000,3000,9000,27000
    for i in 1 2 3 4; do halving work tmp/larger -- example/evaluate.py & done; wait

With eight workers and an evaluator that does nothing, 1,000 settings took 6 seconds on four cores,
and 10,000 took 59.

## Write a settings file

The file has a line for each setting, with a name and then any parameters. The parameters can have
whatever form your evaluator understands. Blank lines and lines that begin with `#` are skipped. A
byte-order mark is skipped only at the start of the file, so take care if you join files with `cat`.

## Write an evaluator

An evaluator can be any program, and [example/evaluate.py](example/evaluate.py) is a short one. It's
run once for each attempt, with these variables in its environment.

| Variable | What it holds |
|-|-|
| `HALVING_SETTING` | The setting's name |
| `HALVING_PARAMETERS` | The rest of the setting's line |
| `HALVING_LEVEL` | The level's number, counting from 1 |
| `HALVING_SAMPLES` | That level's sample size |

It has to print a finite number as its last line, and exit with 0. Anything else is a failure, which
is never a score. Other workers retry a failed trial, and so does any that you start later. An
evaluator that's cut short by a signal mustn't exit with 0, or its last line may be believed.

- Keep the evaluator outside the study's folder, since one that's inside can't be run directly.
- Its standard error is its worker's, which is called the log.
- Its descriptor 3 is the study's `locks` file, which it mustn't write to. It doesn't inherit the
  worker's descriptor 4.

## Commands

| Command | What it does |
|-|-|
| `init STUDY SETTINGS --samples SIZES` | Creates a study, with a level for each sample size. `--one-in N` sets the fraction that's promoted (3 by default), and `--lower-is-better` the direction. Settings are tried in a shuffled order, unless you pass `--in-order`. |
| `work STUDY -- EVALUATOR [ARGS...]` | Runs one trial at a time, until none is left and none is running elsewhere. `--timeout 2h` limits each trial. `--equivalent` and `--reclaim` are described below. |
| `board STUDY` | Ranks each level, and shows the trials that are running or have failed. |
| `best STUDY` | Prints the ten best settings, or `--top N` of them, in lines that a script can read. |
| `why STUDY SETTING` | Shows who ran each attempt, and the standings at the moment of each promotion. It also shows who amended what, and when. |
| `add STUDY SETTINGS` | Adds the file's new settings. They're tried after those already untried, shuffled among themselves unless you pass `--in-order`. |
| `extend STUDY --samples SIZES` | Appends a level for each size. They have to start above the study's largest. |
| `withdraw STUDY SETTING...` | Takes settings out of the running. `--reason TEXT` is kept for `why`. |
| `restore STUDY SETTING...` | Undoes a withdrawal. |

The exit code is 2 for a wrong command line, and 1 for any other failure, including a command that's
refused, and a worker that finishes with failed or [unknown](#recover-from-a-mishap) trials left.

## List the best settings

`best` prints a line for each setting, with no heading, for a script to read.

```console
$ halving best tmp/study --top 2
balanced	11.794	10000	freshness=0.6 diversity=0.3
varied	11.327	10000	freshness=0.5 diversity=0.5
```

A line has four fields, with a tab between them: the name, the latest score, that score's sample
size, and the parameters. The name and parameters are byte for byte as the evaluator gets them, even
on a terminal. **The parameters are everything after the third tab,** as in `cut -f4-`. They may be
empty, or have tabs of their own.

The latest score is the one on the largest sample that the setting has been scored on so far.
Withdrawn settings and those with no score are left out, so the list may be short, or empty.

**Settings that were scored on a larger sample come first,** whatever their scores, since scores
from different levels are never compared. Those with the same sample size are in `board`'s order:
the better score first, and in a tie the one that was recorded first.

## Keep the scores comparable

Two evaluators may score differently, so a study keeps to one. Before every trial, a worker compares
its evaluator with those that gave the study's scores, or are running and still may. The worker is
*let in* if it matches one of them, or there are none. Otherwise it's refused, and exits with 1.

If your evaluator differs but does score the same, as when it's only installed elsewhere, pass
`--equivalent` to be let in. That covers its files only as they are when that worker starts. With
any other contents, it's judged as one without the option.

An evaluator is known by its command's words, and by the contents of the files that the first two
name, as paths from the worker's folder (`./ev`, `python3 ev.py`). That has some gaps.

- The script in `python3 -u ev.py` is the third word, so its contents aren't compared.
- Nor are libraries, other data, or a program that's found through PATH.
- A word that names no readable regular file of at most 100,000,000 bytes is compared only as a word.
- An edit during a trial is noticed only before the next one. That trial's score is kept, even if
  the new text ran, as it may under `sh`.

## Amend a study

`add`, `extend`, `withdraw` and `restore` are *amendments*. You can make them while a study runs, or
once it has finished. Running workers follow from their next choice of trial. If they've all exited,
start another. To go on with the first study above:

```console
$ cp example/few-settings.txt tmp/grown.txt
$ echo 'mild freshness=0.6 diversity=0.2' >> tmp/grown.txt
$ halving add tmp/study tmp/grown.txt
Added 1, skipped 4.
$ halving extend tmp/study --samples 100000
$ halving withdraw tmp/study balanced --reason 'under review'
$ halving work tmp/study -- example/evaluate.py
mild at level 1: started
mild at level 1: scored 12.562
mild at level 1: promoted at rank 1 of 5
mild at level 2: started
mild at level 2: scored 11.969
mild at level 2: promoted at rank 1 of 4
mild at level 3: started
mild at level 3: scored 11.858
$ halving restore tmp/study balanced
$ halving work tmp/study -- example/evaluate.py
balanced at level 2: promoted at rank 2 of 4
balanced at level 3: started
balanced at level 3: scored 11.987
```

Added settings compete with the existing scores. A name that the study has with the same parameters
is skipped, and stays withdrawn if it was. With other parameters, the whole file is refused. After
`extend`, the level that was last promotes by the usual rule, from the scores that it has. As `init`
does, it warns if there are too few settings to be sure of reaching the new levels.

A withdrawn setting gets no trial, retry or promotion, and `board` marks its rows `withdrawn`. Its
trials never make another worker wait, or count as failed or unknown ones that are left. A worker
that's running it begins to stop the evaluator within two seconds, as at a timeout, and goes on to
other work. That attempt counts as interrupted, whatever it prints. `withdraw` doesn't wait for it.

**Its scores stay,** and still count in every rank and in each level's number of results. So a
withdrawn setting keeps any place in the top fraction, and nobody moves up into it. That can leave a
higher level empty.

A restored setting goes on where it left off, and any further promotion is judged by the standings
at that later moment. Withdrawing a withdrawn setting, or restoring one that isn't, succeeds and
records nothing. A name that the study lacks refuses the whole command.

## Share the study's folder

The folder has two files, which should both stay where they are.

- `journal` records the whole study: the plan, and then each start, outcome, promotion and
  amendment. A line is a CRC-32 and a JSON record, so `cut -c10- tmp/study/journal` gives JSON Lines.
- `locks` tells which attempts are alive, since each locks one byte of it and shares that lock with
  its evaluator. Its one line is the *receipt*, which counts the journal's saved lines.

Workers and amendments take *turns* to append to the journal, under `flock`. The reports (`board`,
`best` and `why`) show the study as it was at one moment between turns, and hold them up only for
that moment. A report that has to wait goes ahead of those that ask for a turn after it.

Both files get the folder's group and permissions. So to share a study, first make its folder with
something like `install -d -m 2770 -g discovery STUDY`, and not with the sticky bit. Workers on
several machines need a file system whose locks work across them. That hasn't been tried, and nor
have workers of different users.

## Recover from a mishap

**A worker is killed.** You needn't do anything. All that its evaluator started is killed too, the
kernel frees the attempt's lock, and the next worker to look retries the trial. If you kill a worker
yourself, leave its child `stet-exec` alone, since that's what kills the evaluator's own children.
Otherwise they may run on, and the trial waits for any that still have its lock.

**A trial keeps killing its worker,** as it might by using up the memory. Interrupted trials are
retried first, so that setting comes first every time, until you withdraw it.

**A worker is told to stop while it waits to record a score.** If it hasn't had its turn after 8
seconds, it gives up, and that trial is run again.

**The log is closed or full.** If an evaluator fails while the log is a closed pipe or socket, as
after `2>&1 | head`, the trial only counts as interrupted, and the worker exits with 1. But a log on
a full disk can fail every trial whose evaluator writes there. Make room, and start a new worker.

**`locks` is deleted.** Make an empty file of that name, and the study can be read again. That
counts as replacing it.

**`locks` is replaced, or the study is copied.** Nobody can then tell whether an attempt that began
under the old file is alive, so it's *unknown*. `board` and `why` show it as `unknown, as locks was
replaced`. Other workers leave it alone, and its own can still record its outcome. A worker that has
nothing else to run or wait for names those trials, and exits with 1. Once you know that their
workers are gone, run `work --reclaim`, which counts the attempts that are unknown when it starts as
interrupted. Renaming the folder within its file system, or restarting the machine, needs no option.

**The folder is moved aside.** Running workers follow it, even if you put a copy in its old place.

**The journal is damaged.** A last line that a crash tore needs no help: reports skip it, and the
next turn removes it and says so. Any other bad line, or one that the receipt counts as saved, stops
every command and is left as it is. To go on, restore the journal from a backup, or delete its lines
from the damaged one to the end. Commands then warn that saved lines are gone, until an amendment is
recorded or a worker is let in.

**The journal is restored while workers are running.** A worker whose journal no longer begins with
all the lines that it has read or written records nothing more. Once any evaluator that it's running
has ended, it says `the journal was replaced`, and exits with 1. A copy with all of those lines
doesn't stop it, but put that in place with `mv`, since a worker could catch `cp` halfway.

No other worker starts a trial while an attempt that the journal has lost is still alive, even a
withdrawn setting's. It says so once, waits, and then goes on by itself. It knows of that attempt
only by its lock. **So if `locks` was replaced or removed too, nobody can tell,** and that trial may
run twice at once. Stop the workers before you restore a whole folder, or empty one for a new study.

**An older worker says that the journal is damaged.** Don't delete those lines, since an earlier
version takes this one's records for damage. Upgrade all of the study's workers. A study that an
earlier version began then opens, goes on and can be amended.

## What's proved, and what's only tested

The three main rules are proved. A setting is promoted from a level at most once, and only if it
ranked high enough among the results then recorded. A rank depends on its own level's scores alone.
An attempt that's given up as a killed worker's never counts as a score, and leaves its trial open.
That the system's locks, disks and signals act as those proofs assume is only tested. The rest of
this section gives the details, and this command checks them all:

    stet prove --thorough && stet test --thorough --scripts

**The study's rules** are proved for every sequence of events.
- A setting is promoted from a level at most once, and only if it's in the top fraction of the
  results that the level then has. The rank that's saved with a promotion stays true of them.
- Every setting of the plan has a trial at the first level. It has one at a later level exactly if
  it was promoted from the one before.
- A score joins only its own trial's level, and a rank depends on that level alone. A trial has a
  score exactly if its level has that result.
- A failure or an interruption changes no level's results. An interrupted trial is open again.
- A trial has one open attempt at a time, and only that one can score it, once.
- A due promotion, the start of an open trial and the end of a running attempt are always accepted,
  with two exceptions. While a setting is withdrawn, it gets no new attempt, score or promotion. And
  if it's withdrawn during an attempt, that attempt can't end with a score or a failure.
- An amendment is accepted just if it adds new names, appends larger sizes, withdraws settings that
  are in the running, or restores withdrawn ones. It changes no level's results, no existing trial,
  no setting's parameters and no level's sample size.
- Every other event is refused, and changes nothing.
- No event changes a recorded score, outcome or promotion.

**A worker's choices** are proved for the study as it has read it, and the answers that the system
gives it.
- It takes trials in the order that NOTES.md gives, and the study accepts each promotion it picks.
  It picks nothing of a withdrawn setting's. That added settings come last is only tested.
- It gives up another worker's attempt only as interrupted, never with a score or a failure, and in
  just two cases. Either the attempt isn't unknown and its lock was found free, or it was unknown
  when this worker was started with `--reclaim`. Telling which are unknown is only tested.
- It starts a trial only after finding every lock free but those of attempts that its journal has.
  If it finds another held, it's held up. That it's never held up without cause is only tested.
- Otherwise it waits only for an attempt whose lock it found held, and whose setting isn't
  withdrawn, and never while a killed worker's trial could be retried.
- It starts a trial only if its evaluator matches that of an attempt that has scored or still may,
  or there's no such attempt, or its files have the very checksums that `--equivalent` covers. To
  match, the words and the files' checksums have to, or just the words if an earlier version
  recorded all the attempts that have them. Working out the checksums, and that `--equivalent`
  covers those at the worker's start, are only tested.
- Withdrawn settings aside, and unless it's held up, it waits or finishes only if no trial is
  untried or interrupted, and no promotion is due. If it finishes with no failed trial left, every
  setting has a score, and each that's in a level's top fraction has one at the next level.
- It runs the evaluator with the trial's own setting, parameters, level and sample size. The score
  that it records for that trial is the number on the last line of the output that isn't blank, and
  there's one only if the evaluator exited with 0 and its output was complete. It's only tested that
  a run gets no score if the worker had to stop it.
- It records a failure only if its check of the log didn't find that closed. If it did, the worker
  records an interruption and stops. The check itself is only tested.
- Each line that it appends holds an event that the rules have just accepted. The line is synced,
  and then counted in the receipt, before the next is written.
- Its only other change to the journal is to remove a last line that's incomplete or has a wrong
  checksum. It never removes one that the receipt counts.
- Merely beginning a turn never lowers the receipt, and so never ends the warning of lost lines. The
  rest of how long that lasts is only tested.

**An amendment** is saved by a step that's proved to record one event at most, and to fail if saving
it fails. `add` is proved to pick out just the new settings, and to refuse a file that gives an old
one other parameters. It's only tested that each command puts all that was asked into one such step,
so that it happens whole or not at all, and that it exits with 1 if the step fails.

These proofs stop at the system's calls. They don't show that a lock is free just when its processes
are gone, that workers take turns and see each other's lines, that a sync lasts, that the output and
exit status that a worker judges are the evaluator's real ones, or that a worker ever finishes. Nor
can they stop an evaluator or a person from editing the journal. A kill or a power cut can leave the
receipt behind until a worker's next turn, and damage to lines that it doesn't count may look torn.

**The reports** are proved as far as their rows of results.
- The rows that `board` makes for a level have its settings and scores, each at the rank by which
  promotions are judged, even in a tie. The parameters beside them are only tested.
- The standings in `why` are the results that had been recorded at the promotion, at the ranks that
  they then had, down to the first below the cut. The marked row is the promoted setting's.
- The results that `best` picks are recorded ones, each its setting's latest. None is a withdrawn
  setting's, and no setting has two. Higher levels come first, and within a level better ranks do.
  There are N at most, and a setting that could be listed is left out only if N others come before
  it. Writing each as a line, with its exact name, sample size and parameters, is only tested.
- `best` does nothing to any file but read and lock it.
- Making a report from a study can't panic, if the libraries keep their own claims.

**Checked on every read:** each line's checksum, its order, and that its event follows the rules.

**Only tested:** what those proofs leave to the system, reading the settings file, reading the
command line and passing on its options (such as `--lower-is-better`, `--equivalent`, `--reclaim`
and `--top`), how text is read as a number, reading a whole journal or its receipt back, timeouts
and signals, stopping a withdrawn setting's evaluator, stopping when the journal is replaced, that a
report shows one moment, that reports and turns don't shut each other out, and the reports' wording,
layout and other lines.

The tests simulate races, kills, suspensions, power cuts and failing disks, for workers and
amendments alike, and compare whole studies and their reports with a plain model. The scripts in
test/ copy and restore real studies, overlap real reports and close real logs. test/kills.py also
kills real workers and amends their studies at random, and audits the journal with code of its own.
test/readme.sh runs the examples on this page that show their output.
