// Decides what a worker does next, from the study alone.
import ./levels { Level, is_due, rank_of }
import ./studies { Promotion, Study, accepts, has_result }
import ./trials { Attempt, History, Status, Trial }

// This many workers try a failing trial, before the others that are running leave it alone.
const max_failures = 3

// `joined` is how many lines the journal had when the worker started.
pub data Worker { name: Text, joined: Int }

pub type Step = promote(Promotion) | run(Trial) | wait | finish

// A worker finishes what was begun, then promotes, then tries something new, and retries failures
// last. It passes over withdrawn settings at each of those steps.
pub fn next_step(study: Study, worker: Worker) -> Step {
  claim if result is :run(trial) {
    study.trials.get(trial) is some(history)
      and history.status() is not :running | :scored
      and is_active(study, trial)
  }

  // The study accepts any promotion that's chosen.
  claim if result is :promote(promotion) { accepts(study, :promoted(promotion)) }

  // A killed worker's trial, or a promoted one, is run before anything new is begun.
  claim if any trial, history in study.trials {
    is_active(study, trial) and is_owed(trial, history)
  } {
    result is :run(trial) and study.trials.get(trial) is some(history) and is_owed(trial, history)
  }

  // Then comes the highest promotion that's due, then an untried setting, and last a failed trial.
  claim if result is :promote(promotion) { has_none_due_from(study, promotion.from.level + 1) }
  claim if result is :run(trial) and study.trials.get(trial) is some(history) {
    match history.status() {
      :untried => trial.level > 1 or has_none_due_from(study, 1)
      :failed => has_none_due_from(study, 1) and not has_active(study, :untried)
      else => true
    }
  }

  // No worker rests while there's work that's owed.
  claim if result is :wait | :finish {
    not has_active(study, :untried)
      and not has_active(study, :interrupted)
      and has_none_due_from(study, 1)
  }

  // It stays for as long as any trial runs, since that one's worker may be killed. But it never
  // waits for a withdrawn setting's.
  claim if result is :finish { not has_active(study, :running) }
  claim if result is :wait { has_active(study, :running) }

  // Only a failing evaluator can keep a finished study from having all of its scores.
  claim if result is :finish { has_failure(study) or is_complete(study) }

  // It leaves a failed trial exactly if it has failed at that one itself, or three attempts have.
  claim if result is :wait | :finish {
    every trial, history in study.trials {
      if is_active(study, trial) and history.status() is :failed { has_given_up(worker, history) }
    }
  }

  claim if result is :run(trial)
      and study.trials.get(trial) is some(history)
      and history.status() is :failed {
    not has_given_up(worker, history)
  }

  if first_trial(study, is_unfinished) is some(trial) { return :run(trial) }
  if next_promotion(study) is some(promotion) { return :promote(promotion) }
  if first_trial(study, (_, history) => history.status() is :untried) is some(trial) {
    return :run(trial)
  }

  if first_trial(study, (_, history) => worker.will_retry(history)) is some(trial) {
    return :run(trial)
  }

  running = first_trial(study, (_, history) => history.status() is :running)
  if running is none { :finish } else { :wait }
}

spec fn is_active(study: Study, trial: Trial) -> Bool { not study.withdrawn.has(trial.setting) }

spec fn has_active(study: Study, status: Status) -> Bool {
  any trial, history in study.trials { is_active(study, trial) and history.status() == status }
}

spec fn is_owed(trial: Trial, history: History) -> Bool {
  match history.status() {
    :interrupted => true
    :untried => trial.level > 1
    :running | :failed | :scored => false
  }
}

pub spec fn has_failure(study: Study) -> Bool { has_active(study, :failed) }

// Every setting has a score at the first level, and each level's best have one at the next,
// unless they're withdrawn.
pub spec fn is_complete(study: Study) -> Bool {
  (every setting, _ in study.plan.settings {
    has_result(study.levels[0], setting) or study.withdrawn.has(setting)
  })
    and every i in 0..study.levels.size - 1 {
      level = study.levels[i]
      every at, each in level.results {
        if rank_of(level, at) * level.rule.one_in <= level.results.size {
          has_result(study.levels[i + 1], each.setting) or study.withdrawn.has(each.setting)
        }
      }
    }
}

spec fn has_given_up(worker: Worker, history: History) -> Bool {
  history.attempts.count(attempt => is_new_failure(worker, attempt)) >= 3
    or any attempt in history.attempts {
      is_new_failure(worker, attempt) and attempt.started.worker == worker.name
    }
}

spec fn is_new_failure(worker: Worker, attempt: Attempt) -> Bool {
  attempt.outcome is some(:failed(_)) and attempt.started.number > worker.joined
}

// No promotion is due from the level with this number, or from a later one.
spec fn has_none_due_from(study: Study, number: Int) -> Bool {
  every i in 0..study.levels.size - 1 {
    i + 1 < number or has_none_due(study.levels[i], study.withdrawn)
  }
}

spec fn has_none_due(level: Level, withdrawn: Set<Text>) -> Bool {
  every at, each in level.results { not is_due(level, at) or withdrawn.has(each.setting) }
}

fn first_trial(study: Study, is_wanted: fn(Trial, History) -> Bool) -> Trial? {
  for trial, history in study.trials {
    if is_wanted(trial, history) and not study.withdrawn.has(trial.setting) { return trial }
  }

  none
}

// Whether its worker was stopped, or it has been promoted and not yet started.
fn is_unfinished(trial: Trial, history: History) -> Bool {
  history.status() is :interrupted or (history.status() is :untried and trial.level > 1)
}

// Higher levels come first, so that good settings reach the largest sample early.
fn next_promotion(study: Study) -> Promotion? {
  claim if result is some(promotion) {
    accepts(study, :promoted(promotion)) and has_none_due_from(study, promotion.from.level + 1)
  }

  claim if result is none { has_none_due_from(study, 1) }

  for i in reverse 0..study.levels.size - 1 {
    level = study.levels[i]
    at = level.next_promotion(study.withdrawn) else continue
    from = Trial { setting: level.results[at].setting, level: i + 1 }
    return Promotion { from, standing: level.standing(at) }
  }

  none
}

// A failure may be the fault of one worker's machine, so it's never final. A worker that starts
// later disregards it.
fn Worker.will_retry(self, history: History) -> Bool {
  claim result == (history.status() is :failed and not has_given_up(self, history))

  if history.status() is not :failed { return false }
  failures = history.attempts.filter(attempt => {
    attempt.outcome is some(:failed(_)) and attempt.started.number > @joined
  })

  failures.size < max_failures and failures.all(attempt => attempt.started.worker != @name)
}
