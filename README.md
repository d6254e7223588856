# halving

Compares many settings by asynchronous successive halving. Every setting is scored on a small
sample, and only the best fraction of each level goes on to a larger one. There's no coordinator:
anyone who can write to the study's folder can start a worker, or kill one, at any time.

It's for Linux. Build it with `stet build -o tmp/halving`, and put that on your PATH.

## Try it

    halving init tmp/study example/settings.txt --samples 1000,3000,9000,27000
    for i in 1 2 3 4; do halving work tmp/study -- example/evaluate.py & done; wait
    halving board tmp/study
    halving best tmp/study --top 3
    halving why tmp/study f6-d3

| Command | What it does |
|-|-|
| `init STUDY SETTINGS --samples SIZES` | Creates a study, with a level for each sample size. `--one-in N` sets the fraction that's promoted (3 by default), and `--lower-is-better` the direction. Settings are tried in a shuffled order, unless you pass `--in-order`. |
| `work STUDY -- EVALUATOR [ARGS...]` | Runs one trial at a time, until none is left and none is running elsewhere. `--timeout 2h` limits each trial. `--equivalent` and `--reclaim` are described below. |
| `board STUDY` | Ranks each level, and shows the trials that are running or have failed. |
| `best STUDY` | Prints the ten best settings, or `--top N` of them, in lines that a script can read. |
| `why STUDY SETTING` | Shows who ran each attempt, and the standings at the moment of each promotion. It also shows who amended what, and when. |
| `add STUDY SETTINGS` | Adds the file's new settings. They're tried after those already untried, shuffled among themselves unless you pass `--in-order`. |
| `extend STUDY --samples SIZES` | Appends a level for each size. They have to start above the study's largest. |
| `withdraw STUDY SETTING...` | Takes settings out of the running. `--reason TEXT` is kept for `why`. |
| `restore STUDY SETTING...` | Undoes a withdrawal. |

The exit code is 2 for a wrong command line, and 1 for any other failure, including an amendment
that's refused, and a worker that finishes with failed or unknown trials left.

## The short list

`best` prints a line for each setting, with no heading. It has four fields, with a tab between them:
the name, the latest score, that score's sample size, and the parameters. The name and parameters
are byte for byte as the evaluator gets them. **The parameters are everything after the third tab,**
as in `cut -f4-`. They may be empty, or have tabs of their own.

The latest score is the one on the largest sample that the setting has been scored on so far.
Withdrawn settings and those with no score are left out, so the list may be short, or empty.

**Settings that were scored on a larger sample come first,** whatever their scores, since scores
from different levels are never compared. Those with the same sample size are in `board`'s order:
the better score first, and in a tie the one that was recorded first.

## Amending a study

A study can be amended while it runs, or once it has finished. Running workers follow from their
next choice of trial. If they've all exited, start another. To go on with the study above:

    cp example/settings.txt tmp/grown.txt
    echo 'f6-d2 freshness=0.6 diversity=0.2' >> tmp/grown.txt
    halving add tmp/study tmp/grown.txt    # Added 1, skipped 27.
    halving extend tmp/study --samples 81000
    halving withdraw tmp/study f6-d3 --reason 'under review'
    halving work tmp/study -- example/evaluate.py
    halving restore tmp/study f6-d3
    halving work tmp/study -- example/evaluate.py
    halving why tmp/study f6-d3

Added settings compete with the existing scores. A name that the study has with the same parameters
is skipped, and stays withdrawn if it was. With other parameters, the whole file is refused. After
`extend`, the level that was last promotes by the usual rule, from the scores that it has. As `init`
does, it warns if there are too few settings to be sure of reaching the new levels.

A withdrawn setting gets no trial, retry or promotion, and `board` marks its rows `withdrawn`. Its
trials never make another worker wait, or count as failed or unknown ones that are left. A worker
that's running it begins to stop the evaluator within two seconds, as at a timeout, and goes on to
other work. That attempt counts as interrupted, whatever it prints. `withdraw` doesn't wait for it.

**Its scores stay,** and still count in every rank and in each level's number of results. So a
withdrawn setting keeps any place in the top fraction, and nobody moves up into it. That can leave a
higher level empty.

A restored setting goes on where it left off, and any further promotion is judged by the standings
at that later moment. Withdrawing a withdrawn setting, or restoring one that isn't, succeeds and
records nothing. A name that the study lacks refuses the whole command.

## Settings and the evaluator

The settings file has a line for each setting: a name, and then any parameters. Blank lines and
lines that begin with `#` are skipped.

The evaluator gets `HALVING_SETTING`, `HALVING_PARAMETERS`, `HALVING_LEVEL` (from 1) and
`HALVING_SAMPLES` in its environment. It has to print a finite number as its last line, and exit
with 0. Anything else is a failure, which is never a score. Other workers retry a failed trial, and
so does any that you start later. An evaluator that's cut short by a signal mustn't exit with 0.

The evaluator shares its worker's standard error. If it fails while that's a closed pipe, as after
`2>&1 | head`, the trial only counts as interrupted, and the worker exits with 1.

An evaluator is known by its command's words, and by the contents of the files that the first two
name, as paths from the worker's folder (`./ev`, `python3 ev.py`). A word that names no readable
regular file of at most 100 MB is compared only as a word. Before every trial, a worker is refused
if its evaluator differs from all that gave the study's scores or still may. If it does score the
same, as when it's only installed elsewhere, pass `--equivalent`. That covers its files only as
they are when that worker starts. With any other contents, it's judged as one without the option.

Libraries and other data aren't compared, and nor is a program that's found through PATH. An edit
during a trial is noticed only before the next one.

## The shared folder

- `journal` is the whole study: the plan, and then each start, outcome, promotion and amendment. A
  line is a CRC-32 and a JSON record, so `cut -c10- tmp/study/journal` gives JSON Lines. Workers and
  amendments take turns to append to it, under `flock`. A report shows the study as it was at one
  moment between turns, and holds them up only for that moment. If it has to wait, it goes ahead of
  those that ask for a turn after it.
- `locks` should stay where it is. A running attempt locks one byte of it, and shares that lock
  with its evaluator. If a worker is killed, so is all that its evaluator started. The kernel then
  frees the lock, and the next worker to look retries the trial. There are no leases to expire.

If an attempt began under another `locks` than the folder now has, as when that was replaced or the
study was copied, nobody can tell whether it's alive. `board` and `why` show it as `unknown, as
locks was replaced`. Other workers leave it alone, and its own can still record its outcome. A
worker that has nothing else to run or wait for names those trials, and exits with 1. Once you know
that their workers are gone, run `work --reclaim`, which counts the attempts that are unknown when
it starts as interrupted. Renaming the folder within its file system, or restarting the machine,
needs no option.

The one line in `locks` is a receipt, which counts the journal's saved lines. It tells a write that
a crash tore, which is removed, from damage to saved records, which stops every command. To go on
after damage, restore the journal, or delete its lines from the damaged one to the end. Commands
then warn that saved lines are gone, until an amendment is recorded or a worker is let in.

A worker whose journal no longer begins with all the lines that it has read or written records
nothing more. Once any evaluator that it's running has ended, it says `the journal was replaced`,
and exits with 1. A copy with all of those lines doesn't stop it. While workers are running, put a
copy in place with `mv`, since they could catch `cp` halfway.

No other worker starts a trial while an attempt that the journal has lost is still alive, even a
withdrawn setting's. It says so once, waits, and then goes on by itself. It knows of that attempt
only by its lock. **So if `locks` was replaced or removed too, nobody can tell,** and that trial may
run twice at once. Stop the workers before you restore a whole folder, or empty one for a new study.

A study that an earlier version began opens, goes on and can be amended. But upgrade all of its
workers first, since an earlier version takes this one's records for damage, and stops. Don't delete
those lines.

To kill a worker, leave its child `stet-exec` alone, since that's what kills the evaluator's own
children. Otherwise they may run on, and the trial waits for any that still have its lock.

Both files get the folder's group and permissions. So to share a study, first make its folder with
something like `install -d -m 2770 -g discovery STUDY`, and not with the sticky bit. Workers on
several machines need a file system whose locks work across them. That hasn't been tried, and nor
have workers of different users.

## What's proved, and what isn't

**The study's rules** are proved for every sequence of events.
- A setting is promoted from a level at most once, and only if it's in the top fraction of the
  results that the level then has. The rank that's saved with a promotion stays true of them.
- Every setting of the plan has a trial at the first level. It has one at a later level exactly if
  it was promoted from the one before.
- A score joins only its own trial's level, and a rank depends on that level alone. A trial has a
  score exactly if its level has that result.
- A failure or an interruption changes no level's results. An interrupted trial is open again.
- A trial has one open attempt at a time, and only that one can score it, once.
- A due promotion, the start of an open trial and the end of a running attempt are always accepted,
  with two exceptions. While a setting is withdrawn, it gets no new attempt, score or promotion. And
  if it's withdrawn during an attempt, that attempt can't end with a score or a failure.
- An amendment is accepted just if it adds new names, appends larger sizes, withdraws settings that
  are in the running, or restores withdrawn ones. It changes no level's results, no existing trial,
  no setting's parameters and no level's sample size.
- Every other event is refused, and changes nothing.
- No event changes a recorded score, outcome or promotion.

**A worker's choices** are proved for the study as it has read it, and the answers that the system
gives it.
- It takes trials in the order that NOTES.md gives, and the study accepts each promotion it picks.
  It picks nothing of a withdrawn setting's. That added settings come last is only tested.
- It gives up another worker's attempt only as interrupted, never with a score or a failure, and in
  just two cases. Either the attempt isn't unknown and its lock was found free, or it was unknown
  when this worker was started with `--reclaim`. Telling which are unknown is only tested.
- It starts a trial only after finding every lock free but those of attempts that its journal has.
  If it finds another held, it's held up. That it's never held up without cause is only tested.
- Otherwise it waits only for an attempt whose lock it found held, and whose setting isn't
  withdrawn, and never while a killed worker's trial could be retried.
- It starts a trial only if its evaluator matches that of an attempt that has scored or still may,
  or there's no such attempt, or its files have the very checksums that were vouched for. To match,
  the words and the files' checksums have to, or just the words if an earlier version recorded all
  the attempts that have them. Working out the checksums, and that `--equivalent` vouches for those
  at the worker's start, are only tested.
- Withdrawn settings aside, and unless it's held up, it waits or finishes only if no trial is
  untried or interrupted, and no promotion is due. If it finishes with no failed trial left, every
  setting has a score, and each that's in a level's top fraction has one at the next level.
- It runs the evaluator with the trial's own setting, parameters, level and sample size. The score
  that it records for that trial is the number on the last line of the output that isn't blank, and
  there's one only if the evaluator exited with 0 and its output was complete. It's only tested that
  a run gets no score if the worker had to stop it.
- It records a failure only if its check of the log didn't find that closed. If it did, the worker
  records an interruption and stops. The check itself is only tested.
- Each line that it appends holds an event that the rules have just accepted. The line is synced,
  and then counted in the receipt, before the next is written.
- Its only other change to the journal is to remove a last line that's incomplete or has a wrong
  checksum. It never removes one that the receipt counts.
- Merely beginning a turn never lowers the receipt, and so never ends the warning of lost lines. The
  rest of how long that lasts is only tested.

**An amendment** is saved by a step that's proved to record one event at most, and to fail if saving
it fails. `add` is proved to pick out just the new settings, and to refuse a file that gives an old
one other parameters. It's only tested that each command puts all that was asked into one such step,
so that it happens whole or not at all, and that it exits with 1 if the step fails.

These proofs stop at the system's calls. They don't show that a lock is free just when its processes
are gone, that workers take turns and see each other's lines, that a sync lasts, that the output and
exit status that a worker judges are the evaluator's real ones, or that a worker ever finishes. Nor
can they stop an evaluator or a person from editing the journal. A kill or a power cut can leave the
receipt behind until a worker's next turn, and damage to lines that it doesn't count may look torn.

**The reports** are proved as far as their rows of results.
- The rows that `board` makes for a level have its settings and scores, each at the rank by which
  promotions are judged, even in a tie. The parameters beside them are only tested.
- The standings in `why` are the results that had been recorded at the promotion, at the ranks that
  they then had, down to the first below the cut. The marked row is the promoted setting's.
- The results that `best` picks are recorded ones, each its setting's latest. None is a withdrawn
  setting's, and no setting has two. Higher levels come first, and within a level better ranks do.
  There are N at most, and a setting that could be listed is left out only if N others come before
  it. Writing each as a line, with its exact name, sample size and parameters, is only tested.
- `best` does nothing to any file but read and lock it.
- Making a report from a study can't panic, if the libraries keep their own claims.

**Checked on every read:** each line's checksum, its order, and that its event follows the rules.

**Only tested:** what those proofs leave to the system, reading the settings file, reading the
command line and passing on its options (such as `--lower-is-better`, `--equivalent`, `--reclaim`
and `--top`), how text is read as a number, reading a whole journal or its receipt back, timeouts
and signals, stopping a withdrawn setting's evaluator, stopping when the journal is replaced, that a
report shows one moment, that reports and turns don't shut each other out, and the reports' wording,
layout and other lines.

The tests simulate races, kills, suspensions, power cuts and failing disks, for workers and
amendments alike, and compare whole studies and their reports with a plain model. The scripts in
test/ copy and restore real studies, overlap real reports and close real logs. test/kills.py also
kills real workers and amends their studies at random, and audits the journal with code of its own.

With eight workers and an evaluator that does nothing, 1,000 settings took 6 seconds on four cores,
and 10,000 took 59.
