// Decides what a worker does next, from the study alone.
import ./levels { Level, is_due }
import ./studies { Promotion, Study }
import ./trials { History, Trial }

// This many workers try a failing trial, before the others that are running leave it alone.
const max_failures = 3

// `joined` is how many lines the journal had when the worker started.
pub data Worker { name: Text, joined: Int }

pub type Step = promote(Promotion) | run(Trial) | wait | finish

// A worker finishes what was begun, then promotes, then tries something new, and retries failures
// last.
pub fn next_step(study: Study, worker: Worker) -> Step {
  claim if result is :run(trial) {
    study.trials.get(trial) is some(history) and history.status() is not :running | :scored
  }

  // No worker rests while there's work that's owed.
  claim if result is :wait | :finish {
    (every _, history in study.trials { history.status() is not :untried | :interrupted })
      and every i in 0..study.levels.size - 1 { has_none_due(study.levels[i]) }
  }

  // It stays for as long as any trial runs, since that one's worker may be killed.
  claim if result is :finish {
    every _, history in study.trials { history.status() is not :running }
  }

  claim if result is :wait {
    any _, history in study.trials { history.status() is :running }
  }

  if first_trial(study, is_unfinished) is some(trial) { return :run(trial) }
  if next_promotion(study) is some(promotion) { return :promote(promotion) }
  if first_trial(study, (_, history) => history.status() is :untried) is some(trial) {
    return :run(trial)
  }

  if first_trial(study, (_, history) => worker.will_retry(history)) is some(trial) {
    return :run(trial)
  }

  if study.trials.any((_, history) => history.status() is :running) { :wait } else { :finish }
}

spec fn has_none_due(level: Level) -> Bool {
  every at in 0..level.results.size { not is_due(level, at) }
}

fn first_trial(study: Study, is_wanted: fn(Trial, History) -> Bool) -> Trial? {
  for trial, history in study.trials {
    if is_wanted(trial, history) { return trial }
  }

  none
}

// Whether its worker was stopped, or it has been promoted and not yet started.
fn is_unfinished(trial: Trial, history: History) -> Bool {
  history.status() is :interrupted or (history.status() is :untried and trial.level > 1)
}

// Higher levels come first, so that good settings reach the largest sample early.
fn next_promotion(study: Study) -> Promotion? {
  claim if result is none {
    every i in 0..study.levels.size - 1 { has_none_due(study.levels[i]) }
  }

  for i in reverse 0..study.levels.size - 1 {
    level = study.levels[i]
    at = level.next_promotion() else continue
    from = Trial { setting: level.results[at].setting, level: i + 1 }
    return Promotion { from, standing: level.standing(at) }
  }

  none
}

// A failure may be the fault of one worker's machine, so it's never final. A worker that starts
// later disregards it.
fn Worker.will_retry(self, history: History) -> Bool {
  if history.status() is not :failed { return false }
  failures = history.attempts.filter(attempt => {
    attempt.outcome is some(:failed(_)) and attempt.started.number > @joined
  })

  failures.size < max_failures and failures.all(attempt => attempt.started.worker != @name)
}
