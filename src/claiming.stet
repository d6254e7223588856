// The turn in which a worker claims its next trial.
import io
import ./admission { Identity }
import ./journals { Journal, Turn }
import ./locks_file
import ./schedule { Worker }
import ./studies { End, Start, Study, admits, counts_same }
import ./tickets { Hold, Survey }
import ./trials { Trial }

// A worker is `held_up` if it has a trial to start, but an attempt that the journal has lost is
// alive. It's `stuck` if all that's left is to wait for these attempts, which are unknown.
pub type Claim = claimed(Trial, Hold) | wait | held_up | stuck(List<End>) | finish

pub fn claim_trial(
  edit journal: Journal,
  edit turn: Turn,
  worker: Worker,
  identity: Identity,
) -> Claim {
  // It does what the scheduler chose.
  claim before Journal.record(_, _, event) {
    match event {
      :promoted(promotion) =>
        last schedule.next_step returned :promote(chosen) and chosen == promotion
      :started(start) => last schedule.next_step returned :run(chosen) and chosen == start.trial
      :ended(_) => true
      :amended(_) => false
    }
  }

  claim if succeeds and result is :wait | :stuck(_) | :finish {
    any schedule.next_step(study, _) returned step {
      identical(study, journal.replay.study)
        and step is :wait | :finish
        and (step is :finish) == (result is :finish)
    }
  }

  // It waits only for attempts whose locks it has just found held, so never for a killed worker's,
  // and never for unknown or withdrawn ones alone.
  claim if succeeds and result is :wait | :stuck(_) {
    any tickets.survey(_, _) returned survey {
      runs_only_held(journal.replay.study, survey.unknown, [])
        and (result is :wait)
          == any end in survey.held { not journal.replay.study.withdrawn.has(end.trial.setting) }
    }
  }

  // It ends another's attempt only if that one's lock is free in the file that it began under, and
  // never with a score or a failure.
  claim before Journal.record(_, _, event) {
    if event is :ended(end) {
      end.outcome is :interrupted
        and tickets.was_free(end.ticket)
        and any tickets.survey(_, _) returned survey { survey.abandoned.has(end) }
    }
  }

  // It records a start only once it has that attempt's lock, and returns the two together.
  claim before Journal.record(_, _, event) {
    if event is :started(start) {
      any tickets.hold_new(_) returned hold {
        hold.ticket == start.ticket and start.locks == hold.locks_id
      }
    }
  }

  // It starts a trial only once it has looked for a lost attempt, and is held up only by one.
  claim before Journal.record(was, _, event) {
    if event is :started(_) {
      any tickets.has_lost_attempt(_, study) returned false { identical(study, was.replay.study) }
    }
  }

  claim if succeeds and result is :held_up { tickets.has_lost_attempt returned true }

  // A start says which evaluator it's for, and the study lets that one in unless someone has
  // vouched for those very files.
  claim before Journal.record(was, _, event) {
    if event is :started(start) {
      start.evaluator == identity.command
        and start.digests == identity.digests
        and (identity.is_vouched or admits(was.replay.study, identity.command, identity.digests))
    }
  }

  // Unless it records something, only a worker that's let in ends the warning of lost lines.
  claim before Journal.end_warning(_, _) { admission.check returned _ }

  claim if succeeds and result is :claimed(trial, hold) {
    journal.replay.study.trials.get(trial) is some(history)
      and history.running_ticket() == hold.ticket
  }

  claim if succeeds and result is :finish {
    schedule.has_failure(journal.replay.study) or schedule.is_complete(journal.replay.study)
  }

  locks = locks_file.open(journal.folder)
  survey = give_up_abandoned(edit journal, edit turn, locks)
  admission.check(journal.study(), identity)
  journal.end_warning(turn)
  match choose(edit journal, edit turn, worker, locks) {
    :run(trial) => :claimed(trial, start_attempt(edit journal, edit turn, trial, identity))
    :held_up => :held_up
    :wait => wait_or_stuck(journal.study(), survey)
    :finish => :finish
  }
}

// Records an interruption for each attempt whose worker is gone. Returns the survey that found
// them.
fn give_up_abandoned(edit journal: Journal, edit turn: Turn, locks: io.File) -> Survey {
  survey = tickets.survey(locks, journal.study())
  for done, end in survey.abandoned {
    invariant runs_only_held(journal.replay.study, survey.unknown, survey.abandoned[done..])

    journal.record(edit turn, :ended(end))
  }

  survey
}

// Each running attempt's lock was found held, unless it's unknown or is about to be given up.
spec fn runs_only_held(study: Study, unknown: [End], abandoned: [End]) -> Bool {
  every trial, history in study.trials {
    if history.running_ticket() is some(ticket) {
      tickets.was_held(ticket)
        or unknown.any(end => end.trial == trial)
        or abandoned.any(end => end.trial == trial)
    }
  }
}

type Choice = run(Trial) | held_up | wait | finish

// Asks the scheduler what to do, and records any promotion that it picks on the way.
fn choose(edit journal: Journal, edit turn: Turn, worker: Worker, locks: io.File) -> Choice {
  loop {
    // A promotion starts no attempt, and doesn't change which evaluators are let in.
    invariant every trial, history in journal.replay.study.trials {
      if history.running_ticket() is some(ticket) {
        (old journal).replay.study.trials.get(trial) is some(was) and was.running_ticket() == ticket
      }
    }

    invariant counts_same((old journal).replay.study, journal.replay.study)

    match schedule.next_step(journal.study(), worker) {
      :promote(_) | :run(_) if tickets.has_lost_attempt(locks, journal.study()) => return :held_up
      :promote(promotion) => journal.record(edit turn, :promoted(promotion))
      :run(trial) => return :run(trial)
      :wait => return :wait
      :finish => return :finish
    }
  }
}

fn start_attempt(edit journal: Journal, edit turn: Turn, trial: Trial, identity: Identity) -> Hold {
  // The lock comes first, so that a live attempt is never recorded without it.
  hold = tickets.hold_new(journal.folder)
  start = Start {
    trial,
    ticket: hold.ticket,
    evaluator: identity.command,
    digests: identity.digests,
    locks: hold.locks_id,
  }

  journal.record(edit turn, :started(start))
  hold
}

// Only an attempt that's known to be alive is worth waiting for, and never a withdrawn setting's.
fn wait_or_stuck(study: Study, survey: Survey) -> Claim {
  if survey.held.any(end => not study.withdrawn.has(end.trial.setting)) { return :wait }
  :stuck(survey.unknown.filter(end => not study.withdrawn.has(end.trial.setting)))
}
