import ./helpers { promote, restore, run, stamp, start, study_of, trial, withdraw }
import ./studies { End }

fn step_for(study: Study, name: Str = "ann", joined: Int = 0) -> Step {
  next_step(study, Worker { name, joined })
}

test "a promotion comes before an untried setting, and an interrupted trial before both" {
  var study = study_of("a b c d")
  expect step_for(study) == :run(trial("a"))
  run(edit study, trial("a"), :scored(1.0))
  run(edit study, trial("b"), :scored(2.0))
  :promote(promotion) = step_for(study) else panic("b is due a promotion")
  expect promotion.from == trial("b")

  run(edit study, trial("d"), :interrupted)
  expect step_for(study) == :run(trial("d"))
  start(edit study, trial("d"))
  study.apply(:promoted(promotion), stamp())
  expect step_for(study) == :run(trial("b", 2))
}

test "a worker waits while another runs the last trial" {
  var study = study_of("a")
  start(edit study, trial("a"))
  expect step_for(study, "bob") == :wait
}

test "a failed trial is retried by up to three workers, and again by any that starts later" {
  var study = study_of("a")
  for i, name in ["ann", "bob", "cy"] {
    expect step_for(study, name) == :run(trial("a"))
    run(edit study, trial("a"), :failed("no data"), stamp(name, i + 1))
    expect step_for(study, name) == :finish
  }

  expect step_for(study, "di") == :finish
  expect step_for(study, "ann", joined: 3) == :run(trial("a"))
}

test "a trial is retried however often it's interrupted, and that isn't held against it" {
  var study = study_of("a")
  for number in 1..=10 {
    run(edit study, trial("a"), :interrupted, stamp("ann", number))
  }

  expect step_for(study, "ann") == :run(trial("a"))

  run(edit study, trial("a"), :failed("no data"), stamp("bob", 11))
  expect step_for(study, "ann") == :run(trial("a"))
}

test "a withdrawn setting is owed nothing, and has its trial back when it's restored" {
  var study = study_of("a")
  match each("untried", "running", "interrupted", "failed") {
    "running" => start(edit study, trial("a"))
    "interrupted" => run(edit study, trial("a"), :interrupted)
    "failed" => run(edit study, trial("a"), :failed("no data"))
    else => {}
  }

  step = step_for(study, "bob")
  withdraw(edit study, "a")
  expect step != :finish and step_for(study, "bob") == :finish
  restore(edit study, "a")
  expect step_for(study, "bob") == step
}

test "a withdrawn setting keeps its place, and once restored is judged by the new standings" {
  var study = study_of("a b c d")
  run(edit study, trial("a"), :scored(2.0))
  run(edit study, trial("b"), :scored(1.0))
  withdraw(edit study, "a")
  expect step_for(study) == :run(trial("c"))

  run(edit study, trial("c"), :scored(3.0))
  run(edit study, trial("d"), :scored(4.0))
  withdraw(edit study, "d")
  promote(edit study, trial("c"))
  run(edit study, trial("c", 2), :scored(3.0))
  restore(edit study, "a")
  expect step_for(study) == :finish

  restore(edit study, "d")
  expect step_for(study) is :promote(promotion) and promotion.from == trial("d")
}

type Move = claim_next | score(which: u8, points: u8) | kill(which: u8)

// Takes one step, and returns false if there's none to take.
fn advance(edit study: Study) -> Bool {
  match step_for(study) {
    :promote(promotion) => study.apply(:promoted(promotion), stamp())
    :run(next) => start(edit study, next)
    :wait | :finish => return false
  }

  true
}

fn end_one(edit study: Study, which: u8, outcome: trials.Outcome) {
  running = study.interruptions()
  if running.is_empty() { return }
  study.apply(:ended(End { ..running[Int(which) % running.size], outcome }), stamp())
}

test "in any order of claims, scores and kills, each level's best reach the next" (
  moves: List<Move>,
) {
  var study = study_of("a b c d e f g h", [1, 2, 4])
  for move in moves {
    match move {
      :claim_next => _ = advance(edit study)
      :score(which, points) => end_one(edit study, which, :scored(F64(points % 4)))
      :kill(which) => end_one(edit study, which, :interrupted)
    }
  }

  while step_for(study) != :finish {
    if not advance(edit study) { end_one(edit study, 0, :scored(1.0)) }
  }

  expect study.levels[0].results.size == 8
  for i in 0..2 {
    ranked = study.levels[i].results.sorted_by(each => -each.score)
    for best in ranked[..ranked.size / 2] {
      expect study.levels[i + 1].find(best.setting) is not none
    }
  }
}
