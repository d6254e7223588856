# Reviews

## 2027-01-07, at 3aca33f

Two small bugs, both after a journal is restored from a backup. Neither loses or changes a score.

**Tried on the built program, and found sound:**
- Eight studies of 300 settings, with many ties, in both directions. Each had eight workers that
  were killed and signaled, while it was amended at random. Every promotion, and all 1,200 answers
  that `best` gave meanwhile, matched a separate model of the journal.
- Scores from 5e-324 to 1e308, sample sizes up to 2^63 - 1, odd values of `--top` and `--timeout`,
  names that look like options, and paths and arguments that aren't UTF-8.
- A journal that's cut short, doubled, linked or missing a line, or that hits a limit on file size.
  A study behind a link or inside another, and `best` piped into `add` and `withdraw`.
- Signals to a worker's whole group, `nohup`, closed streams, and an evaluator that prints a score
  at SIGTERM and has a child that ignores it.
- `best` on 10,000 scores (0.06 s) and on 100,000 (7 s).

Not tried: network file systems, different users and real power cuts.

### Bugs

**1. A command that's refused, or records nothing, ends the warning that saved lines are gone.**

    printf 'a 1\nb 2\nc 3\n' > settings
    halving init s settings --samples 10 --in-order
    halving work s -- sh -c 'echo $HALVING_PARAMETERS'
    cp s/journal backup
    halving withdraw s c
    cp backup s/journal
    halving best s             # warns: the journal has only 7 of the 8 lines that were saved
    halving withdraw s typo    # warns too, and is refused with 1
    halving best s

The last command should still warn. NOTES.md says that commands do "until a worker has carried on
from there", and no worker has run. It printed no warning, listed `c` first and exited with 0, and
`board` was silent too. So the next person gets no sign that a withdrawal, or a score, was lost. A
refused `extend`, an `add` with nothing new, a `restore` of a setting that isn't withdrawn, and a
worker that's refused for its evaluator each did the same, and left the journal as it was.

**2. A worker that's running when the journal is restored keeps retrying a trial that failed under
it.**

    echo bad > settings
    halving init s2 settings --samples 10
    cp s2/journal backup
    for i in $(seq 10); do halving work s2 -- false; done
    halving work s2 -- sh -c 'sleep 1; exit 1' &
    sleep 0.5; cp backup s2/journal; wait
    halving why s2 bad

`why` should show one failed attempt, and the worker should then exit with 1. NOTES.md says: "A
worker doesn't retry a trial that failed under it, or one that has failed three times since it
started." It showed 11 failed attempts in a row, all by that one worker. With an evaluator that
hangs until `--timeout 2h`, that would be most of a day.

### For the owner to decide

Each of these was seen, and could hurt a user, but may be what's wanted.

1. **An evaluator that's kept in the study's folder can't be run, and no page says so.** After
   `halving init . settings --samples 1`, `halving work . -- ./ev` exits with 1 and "access is
   denied". So does `python3 ev.py`, if the active virtual environment is in that folder. The
   message speaks of `may run`, which a user can't change. This may be meant to keep out others'
   code, but `sh STUDY/ev` runs.
2. **`best` doesn't use its ticket's order,** as NOTES.md's open question says. A setting that
   scored -50 on 2 samples was listed above one that scored 2 on 1. That can change which ten go
   live.
3. **`best` can give a script a name or parameters that the study doesn't have,** with no warning.
   The ticket asks for them as in `board`, and NOTES.md gives the first of these cases.
   - From a file with tabs between its columns, `freshness=0.6<TAB>diversity=0.3` is evaluated
     properly, but printed as one word with U+FFFD in it.
   - An invisible U+200E or U+200F, as in pasted text, is left out. `top<U+200E>` is printed as
     `top`, which `why` and `withdraw` then refuse. A study with `ab` and `a<U+200E>b` lists `ab`
     twice.
4. **Scores from two versions of an evaluator can still be ranked together,** by two gaps that
   README.md names.
   - Under `python3 -u ev.py` the script is the third word. It was changed from printing 1 to
     printing 900, a new worker was let in with no warning, and `best` put the 900 first.
   - Under `bash ev.sh`, an edit during a trial gave that trial the new text's score. The worker was
     then refused, but once the edit was undone the study went on, with that score in first place.
5. **An evaluator that's signaled alone, and exits with 0, is believed,** as NOTES.md says. Its
   partial score of 0.1 was recorded for good, in place of 1.
6. **A log that's lost in some other way than a closed pipe fails every trial.** With its terminal
   closed, or its standard error on /dev/full, a worker whose evaluator writes there marked all
   three trials as failed. None became a score, and by NOTES.md a new worker retries them.
7. **If `locks` is deleted, even a finished study can't be read.** `board` and `best` exit with 1
   and "no such file or folder", though README.md calls `journal` the whole study, and doesn't say
   how to go on.

## 2027-01-07, second review, at ffcc40e

Three bugs, of which the last is slight. None loses or changes a recorded score. This review looked
where the one above didn't, and the code hasn't changed since, so that one's findings still stand.

**Tried on the built program, and found sound:**
- Evaluators that leave children, print late, flood or close their output, stop themselves, signal
  their group, withdraw their own setting, or run a study of their own.
- Timeouts of 2 to 60 s that are overrun by 50 ms. Ctrl-Z, Ctrl-\ and a double Ctrl-C at a terminal.
- A worker with SIGCHLD ignored, signals blocked, few file descriptors, a slow log, or its own
  program deleted.
- 200 workers finishing one study, and 300 stopped at once while their evaluators print a score.
- Amendments of 100,000 settings, a plan of 2,000,000, 20,000 levels, and parameters of 200 KB.
- Studies begun by real builds of 1e78192 and 757dab7, then amended and finished by this version.

Still not tried: network file systems, different users and real power cuts.

### Bugs

**1. Reports that overlap hold up every worker and amendment, for as long as they go on.**

    seq 10000 | awk '{ print "s" $1, $1 * 7919 % 10000 }' > settings
    halving init s settings --samples 1,3,9
    for i in $(seq 8); do halving work s -- printenv HALVING_PARAMETERS 2>/dev/null & done; wait
    echo 'new 5' > more; halving add s more
    for i in 1 2 3 4; do timeout 180 sh -c 'while halving best s >/dev/null; do :; done' & done
    sleep 2
    time halving withdraw s s1 &
    time halving work s -- printenv HALVING_PARAMETERS

Each of the last two should take a second or so. `best` "can be run while workers are busy", by its
ticket, and one run of it takes 0.3 s here. Both took 178 s, and recorded nothing until the readers
had stopped. They printed "waiting for the lock on s/journal: end the run that has it". It isn't
the load: with the same four loops reading a copy of the study, `withdraw` took 1 s.

It takes readers that run back to back, as in a script that saves every setting's evidence. With
`why` run eight at a time over 2,000 settings, `withdraw` waited 8 s, until they were done. Eight
readers that paused for 2 s between runs did no harm, and on 400 settings four loops only doubled
the workers' time.

**2. After a journal is restored, a trial is started again while its attempt is alive.**

    echo a > one
    halving init s2 one --samples 10
    cp s2/journal backup
    ev='flock -n busy sleep 3 || echo TWICE >&2; echo 1'
    for i in 1 2; do halving work s2 -- sh -c "$ev" & done
    sleep 1; cp backup s2/journal; wait

`TWICE` should never be printed. Rule 5 in NOTES.md says: "No trial is started again while its
attempt may be alive, unless someone passed `--reclaim`." The idle worker started `a` at once, and
the first evaluator ran on to its end beside it. Deleting the journal's last line did the same.
README.md advises both steps after damage, and doesn't say to stop the workers first. Only one score
is kept, but two evaluators that share a setting's checkpoint or scratch files could spoil it.

**3. A worker retries a trial that has failed three times since it started.**

    halving init s3 one --samples 10
    for i in 1 2 3 4; do halving work s3 -- sh -c 'sleep 2; exit 1' & sleep 0.2; done; wait
    halving why s3 a

`why` should show three failed attempts. All four workers had started before the first failure, and
NOTES.md says that a worker doesn't retry a trial "that has failed three times since it started".
It showed four. That costs one more run of the trial.

### For the owner to decide

Each of these was seen, and could hurt a user, but may be what's wanted.

1. **A worker left from an old study can take over a new one.** During a trial, `rm STUDY/*` was
   followed by `init`, with other settings, samples and direction. The old worker discarded its
   attempt, and then scored all of the new study with its old evaluator. A worker with the intended
   evaluator was refused.
2. **Workers follow a folder that's moved aside, and don't say so.** After `mv s s.old; cp -a s.old
   s`, a running worker put five more scores in `s.old`, including one for a setting that had been
   withdrawn in `s`, and exited with 0.
3. **The evaluator's descriptor 3 is the study's `locks`, and no page says so.** With `3<sessions`
   on the worker, `sh -c 'wc -l <&3'` counted the receipt, and scored 1 in place of 4. With
   `3>details`, what it wrote there went over the receipt, and `details` stayed empty. Neither gave
   a warning.
4. **`--equivalent` also lets in every later edit.** A worker was started with it, and its script
   was then changed from printing 1 to printing 900. It went on with no warning, and `best` put the
   900s first. A study from before files were compared lets in an edited script too, with no
   option, as NOTES.md says.
5. **A setting whose trial kills its worker stops the whole study,** as it might by using up a job's
   memory. Interrupted trials come first and have no limit, as NOTES.md says. Five workers in a row
   died on one, and the other settings stayed untried.
6. **A suspended `board` holds up the study too,** if it's stopped while it reads. NOTES.md says
   that only of a worker. And a worker that gets SIGTERM while it waits to record a score gives up
   after 8 s, with a stack trace, so that trial has to be run again.
7. **A comment can become a setting, if files with byte-order marks are joined by `cat`.** The second
   file's first line, `# more`, became a setting named `<U+FEFF>#`, which was evaluated, and listed
   by `best`.
