# Reviews

## 2027-01-07, at 3aca33f

Two small bugs, both after a journal is restored from a backup. Neither loses or changes a score.

**Tried on the built program, and found sound:**
- Eight studies of 300 settings, with many ties, in both directions. Each had eight workers that
  were killed and signaled, while it was amended at random. Every promotion, and all 1,200 answers
  that `best` gave meanwhile, matched a separate model of the journal.
- Scores from 5e-324 to 1e308, sample sizes up to 2^63 - 1, odd values of `--top` and `--timeout`,
  names that look like options, and paths and arguments that aren't UTF-8.
- A journal that's cut short, doubled, linked or missing a line, or that hits a limit on file size.
  A study behind a link or inside another, and `best` piped into `add` and `withdraw`.
- Signals to a worker's whole group, `nohup`, closed streams, and an evaluator that prints a score
  at SIGTERM and has a child that ignores it.
- `best` on 10,000 scores (0.06 s) and on 100,000 (7 s).

Not tried: network file systems, different users and real power cuts.

### Bugs

**1. A command that's refused, or records nothing, ends the warning that saved lines are gone.**

    printf 'a 1\nb 2\nc 3\n' > settings
    halving init s settings --samples 10 --in-order
    halving work s -- sh -c 'echo $HALVING_PARAMETERS'
    cp s/journal backup
    halving withdraw s c
    cp backup s/journal
    halving best s             # warns: the journal has only 7 of the 8 lines that were saved
    halving withdraw s typo    # warns too, and is refused with 1
    halving best s

The last command should still warn. NOTES.md says that commands do "until a worker has carried on
from there", and no worker has run. It printed no warning, listed `c` first and exited with 0, and
`board` was silent too. So the next person gets no sign that a withdrawal, or a score, was lost. A
refused `extend`, an `add` with nothing new, a `restore` of a setting that isn't withdrawn, and a
worker that's refused for its evaluator each did the same, and left the journal as it was.

**2. A worker that's running when the journal is restored keeps retrying a trial that failed under
it.**

    echo bad > settings
    halving init s2 settings --samples 10
    cp s2/journal backup
    for i in $(seq 10); do halving work s2 -- false; done
    halving work s2 -- sh -c 'sleep 1; exit 1' &
    sleep 0.5; cp backup s2/journal; wait
    halving why s2 bad

`why` should show one failed attempt, and the worker should then exit with 1. NOTES.md says: "A
worker doesn't retry a trial that failed under it, or one that has failed three times since it
started." It showed 11 failed attempts in a row, all by that one worker. With an evaluator that
hangs until `--timeout 2h`, that would be most of a day.

### For the owner to decide

Each of these was seen, and could hurt a user, but may be what's wanted.

1. **An evaluator that's kept in the study's folder can't be run, and no page says so.** After
   `halving init . settings --samples 1`, `halving work . -- ./ev` exits with 1 and "access is
   denied". So does `python3 ev.py`, if the active virtual environment is in that folder. The
   message speaks of `may run`, which a user can't change. This may be meant to keep out others'
   code, but `sh STUDY/ev` runs.
2. **`best` doesn't use its ticket's order,** as NOTES.md's open question says. A setting that
   scored -50 on 2 samples was listed above one that scored 2 on 1. That can change which ten go
   live.
3. **`best` can give a script a name or parameters that the study doesn't have,** with no warning.
   The ticket asks for them as in `board`, and NOTES.md gives the first of these cases.
   - From a file with tabs between its columns, `freshness=0.6<TAB>diversity=0.3` is evaluated
     properly, but printed as one word with U+FFFD in it.
   - An invisible U+200E or U+200F, as in pasted text, is left out. `top<U+200E>` is printed as
     `top`, which `why` and `withdraw` then refuse. A study with `ab` and `a<U+200E>b` lists `ab`
     twice.
4. **Scores from two versions of an evaluator can still be ranked together,** by two gaps that
   README.md names.
   - Under `python3 -u ev.py` the script is the third word. It was changed from printing 1 to
     printing 900, a new worker was let in with no warning, and `best` put the 900 first.
   - Under `bash ev.sh`, an edit during a trial gave that trial the new text's score. The worker was
     then refused, but once the edit was undone the study went on, with that score in first place.
5. **An evaluator that's signaled alone, and exits with 0, is believed,** as NOTES.md says. Its
   partial score of 0.1 was recorded for good, in place of 1.
6. **A log that's lost in some other way than a closed pipe fails every trial.** With its terminal
   closed, or its standard error on /dev/full, a worker whose evaluator writes there marked all
   three trials as failed. None became a score, and by NOTES.md a new worker retries them.
7. **If `locks` is deleted, even a finished study can't be read.** `board` and `best` exit with 1
   and "no such file or folder", though README.md calls `journal` the whole study, and doesn't say
   how to go on.
