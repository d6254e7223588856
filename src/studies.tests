import ./helpers { amend, restore, run, stamp, start, study_of, trial, withdraw }

fn Study.try_promotion(edit self, from: Trial, rank: Int, among: Int) {
  @apply(:promoted(Promotion { from, standing: Standing { rank, among } }), stamp())
}

test "a promotion opens the next level, once" {
  var study = study_of("a b")
  run(edit study, trial("a"), :scored(2.0))
  expect study.try_promotion(trial("a"), 1, 1) fails Refusal.not_due
  expect start(edit study, trial("a", 2)) fails Refusal.no_such_trial

  run(edit study, trial("b"), :scored(1.0))
  expect study.try_promotion(trial("b"), 2, 2) fails Refusal.not_due
  study.try_promotion(trial("a"), 1, 2)
  expect study.try_promotion(trial("a"), 1, 2) fails Refusal.not_due

  run(edit study, trial("a", 2), :scored(-5.0))
  expect study.try_promotion(trial("a", 2), 1, 1) fails Refusal.last_level
  expect study.levels.map(level => level.results.size) == [2, 1]
}

test "a trial with no score doesn't help another into the top fraction" {
  var study = study_of("a b")
  run(edit study, trial("a"), :scored(2.0))
  run(edit study, trial("b"), each(Outcome.interrupted, Outcome.failed("no data")))
  expect study.try_promotion(trial("a"), 1, 2) fails Refusal.not_due
  expect study.try_promotion(trial("b"), 1, 2) fails Refusal.not_due
}

test "a late score from an attempt that was given up is refused" {
  var study = study_of("a b")
  start(edit study, trial("a"))
  expect start(edit study, trial("a")) fails Refusal.not_open

  [lost] = study.interruptions() else panic("one attempt is running")
  study.apply(:ended(lost), stamp())
  expect study.interruptions().is_empty()
  expect study.apply(
    :ended(End { ..lost, outcome: :scored(1.0) }),
    stamp(),
  ) fails Refusal.not_running
}

test "an event for a level or a setting that doesn't exist is refused" {
  var study = study_of("a b")
  unknown = each(trial("z"), trial("a", 0), trial("a", 3), trial("a", Int.min_value()))
  expect start(edit study, unknown) fails Refusal.no_such_trial
  expect study.try_promotion(unknown, 1, 2) fails Refusal.no_such_trial
}

test "an addition that names one of the study's settings adds nothing" {
  var study = study_of("a b")
  expect amend(edit study, :added(Map.of_pairs([("c", ""), ("a", "1")]))) fails Refusal.not_new
  expect study.plan == study_of("a b").plan and study.trials.size == 2
}

test "an appended level lets the one that was last promote, if its sample is larger" {
  var study = study_of("a b", [10])
  run(edit study, trial("a"), :scored(2.0))
  run(edit study, trial("b"), :scored(1.0))
  expect amend(edit study, :extended([each(9, 10), 20])) fails Refusal.not_larger
  expect study.try_promotion(trial("a"), 1, 2) fails Refusal.last_level

  amend(edit study, :extended([11, 20]))
  study.try_promotion(trial("a"), 1, 2)
  expect study.plan.samples == [10, 11, 20]
}

test "a withdrawn setting gets no attempt or promotion until it's restored" {
  var study = study_of("a b c")
  run(edit study, trial("a"), :scored(2.0))
  run(edit study, trial("b"), :scored(1.0))
  withdraw(edit study, "a c")
  expect start(edit study, trial("c")) fails Refusal.withdrawn
  expect study.try_promotion(trial("a"), 1, 2) fails Refusal.withdrawn
  expect withdraw(edit study, each("b a", "b z")) fails Refusal.not_active
  expect restore(edit study, each("a b", "a z")) fails Refusal.not_withdrawn

  restore(edit study, "a c")
  study.try_promotion(trial("a"), 1, 2)
  run(edit study, trial("c"), :scored(3.0))
}

test "an attempt whose setting was withdrawn can only be interrupted, even after a restore" {
  var study = study_of("a")
  start(edit study, trial("a"))
  withdraw(edit study, "a")
  if each(false, true) { restore(edit study, "a") }

  [end] = study.interruptions() else panic("it's still running")
  outcome = each(Outcome.scored(1.0), Outcome.failed("no data"))
  expect study.apply(:ended(End { ..end, outcome }), stamp()) fails Refusal.withdrawn
  study.apply(:ended(end), stamp())
}
