# Notes

## Open questions about the spec
None.

## Rules that must always hold
1. A setting is promoted from a level at most once, and only if it ranked in the top fraction of the
   results then recorded.
2. Scores from different levels are never compared.
3. A killed worker's trial never counts as a score. It's retried with no help, so long as `locks`
   wasn't replaced and its setting isn't withdrawn.
4. No trial is started again while its attempt may be alive, unless someone passed `--reclaim`. None
   is scored twice. Restoring a journal never makes a trial run twice at once, so long as `locks`
   wasn't replaced too.
5. A recorded score or promotion, and the standings behind it, are never changed or lost, so its
   evidence can always be shown. No amendment changes those, a setting's parameters or a level's
   sample size.
6. Workers don't finish while a setting is untried, or has earned a promotion that it hasn't had,
   unless it's withdrawn.
7. Scores never share a study if their evaluators differ in their words, or in the compared files
   that their trials began with, unless someone passed `--equivalent` for that very version.
8. While a setting is withdrawn, it gets no new attempt, score or promotion.
9. An amendment happens whole or not at all, even if it's killed or races with workers or another
   amendment. Once its command succeeds, it's saved.
10. `best` changes nothing in the study, and never lists a withdrawn setting, or any setting twice.
    Each name and parameter that it prints is exactly the study's, and each score was recorded for
    that setting on that sample size.

## Other rules

### Ranks and the order of trials
- In a tie, the score that was recorded first ranks higher. So a level full of equal scores promotes
  its usual fraction, and not all or none.
- The top fraction rounds down, so a level promotes nobody until it has `--one-in` results.
- A promotion isn't taken back when better results arrive, so a level may promote more than its
  fraction in the end.
- A worker first takes an interrupted or already promoted trial, then a new promotion from the
  highest level, then an untried setting, and last a failed trial.
- A worker doesn't retry a trial that failed under it, or one at which three attempts have failed.
  Only attempts that began after that worker started count. Interruptions don't, and have no limit.

### Evaluators
- A worker runs only the evaluator on its own command line. If the shared folder named it, anyone
  who can write there could run code as everybody else.
- Evaluators differ if a word names a file that's compared for one of them, and none for the other.
  If the disk fails as a file is read, the worker stops.
- An evaluator that can't be started stops its worker, and the trial counts as interrupted.
- An evaluator fails if it overruns `--timeout`, which is kept to within 10 ms. It also fails if it
  leaves a process running for over a second, and that process is killed.
- At SIGINT, SIGTERM, SIGHUP or a timeout, the evaluator gets SIGTERM, and SIGKILL 3 s later.
- A worker that's stopped just after its evaluator ends records an interruption, since the same
  signal may have cut the evaluator short. It waits a tenth of the run for that, from 25 ms to 1 s,
  and then believes an evaluator that exited with 0.
- A worker whose log is closed carries on for as long as its evaluator succeeds. To find out whether
  it's closed, a failure is logged before it's recorded, so a stalled log holds up that trial's retry.

### Suspensions
- A suspended command keeps whatever it has. A worker keeps its trial, and if it's in its turn,
  everyone waits until it's resumed or killed. Workers and amendments also wait for a report that's
  suspended in the moment that it has the journal. One that's suspended while it waits for the
  journal delays each turn by 10 s.
- A worker that was suspended as its `--timeout` passed takes a quarter of a second to catch up. If
  the evaluator is still running then, it fails, even if it was held up by its unread output. If it
  has ended with a score, the worker can't tell when, so the trial counts as interrupted. A
  suspension of up to 30 ms may go unnoticed.

### Amendments
- `add` compares parameters as text, without the space around them. If it finds nothing new, it
  records nothing.
- A name that's given twice to `withdraw` or `restore` counts once. Withdrawing a setting again
  doesn't change its reason.
- A withdrawn setting is still part of the study. Its scores keep out an evaluator that differs from
  theirs, and `extend` counts it when it decides whether to warn of too few settings. Once it's
  restored, it has its old place in the order of trials, and its old failures.
- An attempt never survives its setting's withdrawal, even if that's restored at once, or if its
  evaluator had ended and only the outcome was still to be recorded. So the log may show a failure,
  and then the interruption that replaces it. Since that attempt can't score, it keeps out no other
  evaluator. Its trial is retried once the setting is restored and the attempt has ended or been
  reclaimed.
- Workers, and whoever amends a study, are named by host and process id.

### The study's files
- `init` refuses a folder in which some other file is named `journal` or `locks`, unless it's empty.
- `locks` is known by its inode, and its time of birth where the file system keeps one. A snapshot
  that keeps both passes for the original. Where there's no time of birth, so does a new file with
  the old one's inode, which its file system gives out only once the attempts under it have died.
- `--reclaim` takes effect even if the worker is then refused for its evaluator. If a reclaimed
  attempt was alive after all, its outcome is discarded.
- A worker that's let in ends the warning that saved lines are gone, even if it has nothing to do or
  has to wait. One that's refused for its evaluator ends it only if it has given up an attempt. The
  warning may also end if an amendment is killed as it's written, or the disk goes on failing.
- A worker has read the lines that it found at its start and in its turns. Those that it only sees
  as it watches for a withdrawal don't count, since they may not be saved yet. If lines that it has
  read are damaged, or the journal is removed, it also says that the journal was replaced.
- An amendment goes by the journal that it finds in its turn. If that's replaced during the turn,
  the command fails.
- An attempt that the journal has lost holds up promotions as well as starts, even with `--reclaim`,
  since nobody can tell whose it is. A worker with nothing to start doesn't wait for it. One that
  has started a trial since it last waited says again that it's waiting.
- An earlier version's attempt may have been recorded without its `locks` or its evaluator's files.
  It's then never unknown, and is retried if its lock is free in whichever `locks` the folder has.
  It matches an evaluator by words alone, but only until an attempt with those words and its files
  is running or has scored.
