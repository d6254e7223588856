import ./helpers { promote, run, stamp, study_of, trial }

// a is promoted, and then overtaken by d and e.
fn overtaken() -> Study {
  var study = study_of("a b c d e f")
  run(edit study, trial("a"), :interrupted, stamp("ann", 2))
  run(edit study, trial("a"), :scored(0.5), stamp("bob", 4))
  run(edit study, trial("b"), :scored(0.25))
  run(edit study, trial("c"), :scored(0.5))
  promote(edit study, trial("a"), stamp("cy", 10))
  run(edit study, trial("d"), :scored(0.8))
  run(edit study, trial("e"), :scored(0.9))
  study
}

test "the evidence is what was recorded at the time, whatever came later" {
  expect explain(overtaken(), "a", []) == """
    a

    Level 1 (10 samples)
    Run by ann at 1970-01-01T00:00:00.000Z (journal line 2)
      evaluate: interrupted, with no score
    Run by bob at 1970-01-01T00:00:00.000Z (journal line 4)
      evaluate: scored 0.5
    Promoted by cy at 1970-01-01T00:00:00.000Z (journal line 10)
      It ranked 1 of the 3 results then recorded:
        1  a  0.5  <- this one
        2  c  0.5  below the cut
        and 1 more below the cut

    Level 2 (20 samples)
    Not tried yet.

    """
}

test "a setting that wasn't promoted is told where it stands" {
  text = explain(overtaken(), "c", []) else panic("c is in the study")
  expect text.ends_with("It ranks 4 of 5, and hasn't been promoted. Places so far: 2.\n")
  expect explain(overtaken(), "z", []) is none
}

test "another worker's name can't control the terminal" {
  var study = study_of("a")
  run(edit study, trial("a"), :failed("\u{1b}[2J"), stamp("\u{1b}[2J"))
  expect explain(study, "a", []) is some(text) and not text.contains("\u{1b}")
}
