import ./helpers { amend, promote, restore, run, start, study_of, trial, withdraw }

// a and c have been promoted, and haven't been tried at the second level.
fn study_with_promotions() -> Study {
  var study = study_of("a b c d e", [10, 2000])
  for (setting, score) in [("d", 0.25), ("a", 0.75), ("c", 0.5), ("b", 0.25)] {
    run(edit study, trial(setting), :scored(score))
  }

  promote(edit study, trial("a"))
  promote(edit study, trial("c"))
  study
}

test "a trial with no score leaves its setting with the score that it had" {
  var study = study_with_promotions()
  for which in [trial("a", 2), trial("e")] {
    match each("untried", "running", "failed", "interrupted") {
      "running" => start(edit study, which)
      "failed" => run(edit study, which, :failed("no data"))
      "interrupted" => run(edit study, which, :interrupted)
      else => {}
    }
  }

  expect listing(study, 10) == "a\t0.75\t10\t\nc\t0.5\t10\t\nd\t0.25\t10\t\nb\t0.25\t10\t\n"
}

test "a score on a larger sample comes first, even if it's worse or ties with an earlier one" {
  var study = study_with_promotions()
  score = each(-3.0, 0.25, 0.75, 1.0)
  run(edit study, trial("c", 2), :scored(score))
  expect listing(study, 3) == "c\t{score}\t2000\t\na\t0.75\t10\t\nd\t0.25\t10\t\n"
}

test "a tie goes by the order of the latest scores, and not of those before them" {
  var study = study_with_promotions()
  run(edit study, trial("c", 2), :scored(-0.0))
  run(edit study, trial("a", 2), :scored(0.0))
  expect listing(study, 2).lines().map(row => row[..1]) == ["c", "a"]
}

test "a withdrawn setting takes up no place, until it's restored" {
  var study = study_with_promotions()
  run(edit study, trial("a", 2), :scored(1.0))
  withdraw(edit study, "a d")
  expect listing(study, 2) == "c\t0.5\t10\t\nb\t0.25\t10\t\n"
  withdraw(edit study, "b c")
  expect listing(study, 2) == ""
  restore(edit study, "a")
  expect listing(study, 2) == "a\t1\t2000\t\n"
}

test "a name and parameters keep their tabs and invisible marks" {
  var study = study_of("a")
  name = "top\u{200e}"
  amend(edit study, :added(Map.of_pairs([(name, "freshness=0.6\tdiversity=0.3")])))
  run(edit study, trial(name), :scored(1e300))
  expect listing(study, 1) == "top\u{200e}\t1e+300\t10\tfreshness=0.6\tdiversity=0.3\n"
}
