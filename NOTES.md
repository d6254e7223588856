# Notes

## Open questions about the spec
None.

## Rules that must always hold
1. A setting is promoted from a level at most once.
2. A setting is promoted only if it ranked in the top fraction of the results then recorded.
3. Scores from different levels are never compared.
4. A killed worker's trial never counts as a score. It's retried with no help, so long as `locks`
   wasn't replaced and its setting isn't withdrawn.
5. No trial is started again while its attempt may be alive, unless someone passed `--reclaim`. None
   is scored twice. Restoring a journal never makes a trial run twice at once, so long as `locks`
   wasn't replaced too.
6. A recorded score or promotion is never changed or lost, so its evidence can always be shown.
7. Workers don't finish while a setting is untried, or has earned a promotion that it hasn't had,
   unless it's withdrawn.
8. Scores never share a study if their evaluators differ in their words, or in the compared files
   that their trials began with, unless someone passed `--equivalent` for that very version.
9. While a setting is withdrawn, it gets no new attempt, score or promotion.
10. No amendment changes a recorded score or promotion, the standings behind it, a setting's
    parameters or a level's sample size.
11. An amendment happens whole or not at all, even if it's killed or races with workers or another
    amendment. Once its command succeeds, it's saved.
12. `best` never lists a withdrawn setting, or any setting twice.
13. Each score that `best` prints was recorded for that setting on that sample size.
14. `best` changes nothing in the study.
15. Every name and parameter that `best` prints is exactly the study's.

## Other rules
- Each worker names its evaluator on its own command line. If the shared folder named it, anyone who
  can write there could run code as everybody else.
- In a tie, the score that was recorded first ranks higher. So a level full of equal scores promotes
  its usual fraction, and not all or none.
- An evaluator that fails or hangs gives no score, since the fault may be the machine's. The trial
  stays open for other workers.
- An evaluator that exits with 0 well before its worker is stopped is believed, even if a signal cut
  it short.
- The top fraction rounds down, so a level promotes nobody until it has `--one-in` results. `init`
  warns if there are too few settings to be sure of reaching the last level.
- A promotion isn't taken back when better results arrive, so a level may promote more than its
  fraction in the end.
- A worker first takes an interrupted or already promoted trial, then a new promotion from the
  highest level, then an untried setting, and last a failed trial.
- A worker doesn't retry a trial that failed under it, or one at which three attempts have failed.
  Only attempts that began after that worker started count. Interruptions don't, and have no limit.
- Evaluators differ if a word names a file that's compared for one of them, and none for the other.
  100 MB is 100,000,000 bytes. If the disk fails as a file is read, the worker stops.
- If an evaluator's file is edited during a trial, that trial's score is kept, and the worker is
  then refused. That's so even if the new text ran, as it may under `sh`.
- An attempt that was recorded without its files matches by words alone, but only until an attempt
  with those words and its files is running or has scored. From then on, the files have to match.
- An evaluator that can't be started stops its worker, and the trial counts as interrupted.
- An evaluator fails if it leaves a process running for over a second, and that process is killed.
- At SIGINT, SIGTERM, SIGHUP or a timeout, the evaluator gets SIGTERM, and SIGKILL 3 s later.
- A worker that's stopped just after its evaluator ends records an interruption, since the same
  signal may have cut the evaluator short. It waits a tenth of the run for that, from 25 ms to 1 s.
- A worker whose log is a closed pipe carries on for as long as its evaluator succeeds. A closed
  socket counts as a closed pipe. To find out, a failure is logged before it's recorded, so a log
  that's stalled holds up that trial's retry.
- A worker that was suspended as its `--timeout` passed takes a quarter of a second to catch up. If
  the evaluator is still running then, it fails, even if it was held up by its unread output. If it
  has ended with a score, the worker can't tell when, so the trial counts as interrupted.
- `--timeout` is kept to within 10 ms, and a suspension of up to 30 ms may go unnoticed.
- A suspended worker keeps its trial. If it's suspended during its turn at the journal, everyone
  waits until it's resumed or killed. So do workers and amendments if a report is suspended in the
  moment that it has the journal. One that's suspended while it waits delays each turn by 10 s.
- `locks` is known by its inode, and its time of birth where the file system keeps one. A snapshot
  that keeps both passes for the original. Where there's no time of birth, so does a new file with
  the old one's inode, which its file system gives out only once the attempts under it have died.
- An attempt that an earlier version recorded is never unknown, and is retried if its lock is free
  in whichever `locks` the folder has.
- `--reclaim` takes effect even if the worker is then refused for its evaluator. If a reclaimed
  attempt was alive after all, its outcome is discarded.
- A bad last line in the journal is taken for a torn write, unless the receipt counts it as saved.
  Readers skip it, and a worker removes it and says so. Any other bad line stops every command, and
  is left as it is.
- If the journal has fewer whole lines than were saved, as after a restore, commands warn of that
  until an amendment is recorded or a worker is let in, even one with nothing to do or that has to
  wait. A worker that's refused for its evaluator ends the warning only if it has given up an
  attempt. It may also end if an amendment is killed as it's written, or the disk goes on failing.
- A worker has read the lines that it found at its start and in its turns. Those that it only sees
  as it watches for a withdrawal don't count, since they may not be saved yet. If lines that it has
  read are damaged, or the journal is removed, it also says that the journal was replaced.
- A lost attempt holds up every start and promotion, even with `--reclaim` or if its setting is
  withdrawn, since nobody can tell whose it is. A worker with nothing to start doesn't wait for it.
  One that has started a trial since it last waited says so again.
- An amendment goes by the journal that it finds in its turn. If that's replaced during the turn,
  the command fails.
- `init` refuses a folder in which some other file is named `journal` or `locks`, unless it's empty.
- Added settings are tried after those already untried. A restored one has its old place in that
  order, and its old failures.
- `add` compares parameters as text, without the space around them. If it finds nothing new, it
  records nothing.
- `extend` counts withdrawn settings too, when it decides whether to warn of too few.
- A withdrawn setting's trials never make another worker wait, or any worker exit with 1. But its
  scores still count, so by rule 8 they still keep out an evaluator that differs from theirs.
- An attempt never survives its setting's withdrawal, even if that's restored at once. It's stopped,
  counts as interrupted, and is retried once the setting is restored.
- An attempt whose setting was withdrawn keeps out no other evaluator, since it can't score. By rule
  5, a restored trial still waits for that attempt to end, or to be reclaimed.
- If a setting is withdrawn after its evaluator ends, but before the outcome is recorded, that's an
  interruption too. So the log may show a failure, and then the interruption that replaces it.
- A name that's given twice to `withdraw` or `restore` counts once. Withdrawing a setting again
  doesn't change its reason.
- Whoever amends a study is named as a worker is, by host and process id.
- In `best`, the larger sample comes first, by rule 3. Scores and ties only order the settings
  within a level, so 0.7 on 20,000 samples is listed above 0.9 on 500.
- `best` replaces no control character even when it prints to a terminal.
