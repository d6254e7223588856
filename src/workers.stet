// A worker claims a trial in one turn at the journal, evaluates it while others take their turns,
// and records the outcome in another.
import error
import io
import system
import tasks
import unix
import ./admission { Inspector }
import ./claiming { Claim, claim_trial }
import ./evaluators { CannotRun, Evaluator }
import ./journals { Journal, Turn }
import ./schedule { Worker }
import ./studies { End, Refusal, Study }
import ./tickets { Hold }
import ./trials { Outcome, Trial, unknown_note }
import ./watching

// An idle worker polls, since no file event tells it of a lock's release, or of a change that was
// made on another machine.
const poll_interval = 250ms

// After a signal, there's time to stop the evaluator, and then to record that.
pub const time_to_stop = evaluators.grace + 5s

// What the operator has said of things as they are when the worker starts.
pub data Assurances {
  is_equivalent: Bool,  // The evaluator scores as the study's others do.
  reclaims: Bool,       // The workers of the unknown attempts are gone.
}

// Runs trials until there are none left for this worker, and none running elsewhere, or until
// the task is canceled.
pub fn work(folder: Path, evaluator: Evaluator, assurances: Assurances) {
  run_trials(folder, evaluator, assurances) catch io.Error { reason: :canceled, .. } {}
}

fn run_trials(folder: Path, evaluator: Evaluator, assurances: Assurances) {
  // Unless it's told to stop, a worker succeeds only once the study has all of its scores.
  claim if succeeds {
    is_stopping returned true
      or any check_all_scored(study) returned _ { schedule.is_complete(study) }
  }

  // It gives up unknown attempts only if it's told to, and before it has claimed anything.
  claim before reclaim(_) { assurances.reclaims and claim_trial never called }

  // The command that it claims trials for is the one that it runs.
  claim before claim_trial(_, _, _, identity) { identity.command == evaluator.command() }

  // This comes before any wait, since `--equivalent` is for the files as the operator left them.
  var inspector = Inspector.new(evaluator.command(), assurances.is_equivalent)

  name = journals.own_name()
  var journal = Journal.open(folder, name, :to_work)
  worker = Worker { name, joined: journal.replay.lines }
  if assurances.reclaims { reclaim(edit journal) }

  var has_explained_wait = false
  while retry_if_changed(() => next_claim(edit journal, worker, edit inspector)) is some(next) {
    match next {
      :claimed(trial, hold) => {
        has_explained_wait = false

        // Saving and logging the start may have taken long enough for someone to edit a file.
        admission.check(journal.study(), inspector.identify())
        attempt(edit journal, evaluator, trial, hold)
      }
      :wait => _ = tasks.sleep(poll_interval)
      :held_up => {
        if not replace(edit has_explained_wait, true) {
          Log.line("halving: waiting for an attempt that the journal has lost to end")
        }

        _ = tasks.sleep(poll_interval)
      }
      :stuck(unknown) => {
        for end in unknown {
          Log.line("{end.trial}: {system.unquoted_line(unknown_note)}")
        }

        fail error.other(
          "only unknown attempts are left. If their workers are gone, pass --reclaim"
        )
      }
      :finish => return check_all_scored(journal.study())
    }
  }
}

// Takes a turn to claim a trial. Returns none if the worker has been told to stop.
fn next_claim(edit journal: Journal, worker: Worker, edit inspector: Inspector) -> Claim? {
  if is_stopping() { return none }

  // Large files are read before the turn, and again only if they change during the wait for it.
  _ = inspector.identify()
  var turn = journal.begin_turn()
  claimed = claim_trial(edit journal, edit turn, worker, inspector.identify())
  end_turn(edit journal, turn)
  claimed
}

// This is a function of its own because a claim can't name `tasks.is_canceled`.
fn is_stopping() -> Bool { tasks.is_canceled() }

// A turn fails with `changed` if someone replaces the journal during it. The worker then takes
// another, which tells whether it can go on with the new one.
fn retry_if_changed<T, E>(take_turn: fn() -> T fails E | io.Error) -> T {
  loop {
    return take_turn() catch io.Error { reason: :changed, .. } { continue }
  }
}

// It logs only after the turn, so that a stalled terminal can't hold up the other workers. A
// failure has been logged already, by `report_failure`.
fn end_turn(edit journal: Journal, take turn: Turn) {
  for event in journal.end_turn(turn) {
    if event is not :ended(End { outcome: :failed(_), .. }) { Log.line("{event}") }
  }
}

// Gives up the attempts that were unknown when the journal was opened, and still are in its turn.
fn reclaim(edit journal: Journal) {
  claim never uses Journal.record except [give_up]
  claim before give_up(_, ends) {
    any tickets.survey(locks, study) returned survey {
      identical(locks, (old journal).locks)
        and identical(study, (old journal).replay.study)
        and identical(ends, survey.unknown)
    }
  }

  at_start = tickets.survey(journal.locks, journal.study()).unknown
  retry_if_changed(() => give_up(edit journal, at_start))
}

fn give_up(edit journal: Journal, at_start: [End]) {
  claim before Journal.record(_, _, event) {
    event is :ended(end)
      and end.outcome is :interrupted
      and at_start.has(end)
      and any tickets.survey(_, _) returned survey { survey.unknown.has(end) }
  }

  var turn = journal.begin_turn()
  for end in tickets.survey(journal.locks, journal.study()).unknown {
    if at_start.has(end) { journal.record(edit turn, :ended(end)) }
  }

  end_turn(edit journal, turn)
}

// If this fails before the outcome is recorded, the next worker finds the attempt abandoned.
fn attempt(edit journal: Journal, evaluator: Evaluator, trial: Trial, hold: Hold) {
  // All that it records is what the evaluator gave for this trial, under this study's plan. But a
  // failure that the log didn't take is an interruption, and so is any end of a recalled attempt.
  claim Evaluator.run.calls.size <= 1
  claim before Journal.record(was, _, event) {
    event is :ended(end)
      and end.trial == trial
      and end.ticket == hold.ticket
      and any Evaluator.run(ran, plan, which, _) returned outcome {
        ran == evaluator
          and identical(plan, (old journal).replay.study.plan)
          and which == trial
          and if was.replay.study.recalled.has(trial.setting)
              or (outcome is :failed(_) and report_failure returned :closed) {
                end.outcome is :interrupted
              } else {
                identical(outcome, end.outcome)
              }
      }
  }

  claim before Journal.record(_, _, event) {
    if event is :ended(End { outcome: :failed(_), .. }) { report_failure returned :open }
  }

  claim if report_failure returned :closed { fails }

  // That's on the disk when it returns, unless the study has refused it.
  claim if succeeds {
    Journal.record returned _ or Journal.record failed Refusal(_)
  }

  outcome = tasks.cancel_when(
    () => evaluator.run(journal.study().plan, trial, hold.file),
    () => watching.wait_for_withdrawal(journal, trial.setting),
  )

  is_log_closed = outcome is :failed(_) and report_failure(trial, outcome) is :closed
  end = End {
    trial,
    ticket: hold.ticket,
    outcome: if is_log_closed { :interrupted } else { outcome },
  }

  tasks.uncanceled(forever, () => retry_if_changed(() => record_end(edit journal, end)))
  if is_log_closed {
    fail error.other("the log is closed, so no failure can be trusted")
  }
}

type LogState = open | closed

// The evaluator shares this worker's log, and may have failed only because nobody reads that. It
// takes a write to find out, so a failure is logged before it's recorded.
fn report_failure(trial: Trial, outcome: Outcome) -> LogState {
  if Stderr.write("{trial}: {outcome}\n") is :failed(:closed) { :closed } else { :open }
}

fn record_end(edit journal: Journal, take end: End) {
  var turn = journal.begin_turn()
  if journal.study().recalled.has(end.trial.setting) { end.outcome = :interrupted }
  journal.record(edit turn, :ended(end)) catch Refusal(_) {
    // This happens only if someone has replaced `locks`, and then reclaimed this attempt.
    _ = journal.end_turn(turn)
    Log.line("{end.trial}: discarded, as the journal no longer has this attempt running")
    return
  }

  end_turn(edit journal, turn)
}

fn check_all_scored(study: Study) {
  claim fails == schedule.has_failure(study)

  failed = study.trials.count((trial, history) => {
    history.status() is :failed and not study.withdrawn.has(trial.setting)
  })

  if failed > 0 {
    fail error.other("{failed} of the trials failed, and a new worker would try them again")
  }
}
