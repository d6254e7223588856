import ./helpers { amend, promote, run, stamp, study_of, trial }

// a is promoted, and then overtaken by d and e.
fn overtaken() -> Study {
  var study = study_of("a b c d e f")
  run(edit study, trial("a"), :interrupted, stamp("ann", 2))
  run(edit study, trial("a"), :scored(0.5), stamp("bob", 4))
  run(edit study, trial("b"), :scored(0.25))
  run(edit study, trial("c"), :scored(0.5))
  promote(edit study, trial("a"), stamp("cy", 10))
  run(edit study, trial("d"), :scored(0.8))
  run(edit study, trial("e"), :scored(0.9))
  study
}

test "the evidence is what was recorded at the time, whatever came later" {
  expect explain(overtaken(), "a", []) == """
    a

    Level 1 (10 samples)
    Run by ann at 1970-01-01T00:00:00.000Z (journal line 2)
      evaluate: interrupted, with no score
    Run by bob at 1970-01-01T00:00:00.000Z (journal line 4)
      evaluate: scored 0.5
    Promoted by cy at 1970-01-01T00:00:00.000Z (journal line 10)
      It ranked 1 of the 3 results then recorded:
        1  a  0.5  <- this one
        2  c  0.5  below the cut
        and 1 more below the cut

    Level 2 (20 samples)
    Not tried yet.

    """
}

test "a setting that wasn't promoted is told where it stands" {
  text = explain(overtaken(), "c", []) else panic("c is in the study")
  expect text.ends_with("It ranks 4 of 5, and hasn't been promoted. Places so far: 2.\n")
  expect explain(overtaken(), "z", []) is none
}

test "another worker's name or reason can't control the terminal" {
  var study = study_of("a")
  run(edit study, trial("a"), :failed("\u{1b}[2J"), stamp("\u{1b}[2J"))
  amend(
    edit study,
    :withdrawn(Withdrawal { settings: Set.of(["a"]), reason: "\u{1b}[2J" }),
    stamp("\u{1b}[2J"),
  )
  expect explain(study, "a", []) is some(text) and not text.contains("\u{1b}")
}

test "the evidence has each amendment that concerns a setting, and says if it's withdrawn" {
  var study = study_of("a", [10])
  b = Set<Text>.of(["b"])
  amend(edit study, :added(Map.of_pairs([("b", "x=1")])), stamp("ann", 2))
  amend(edit study, :withdrawn(Withdrawal { settings: b, reason: "under review" }), stamp("bob", 3))
  amend(edit study, :extended([20, 40]), stamp("cy", 4))
  amend(edit study, :restored(b), stamp("di", 5))
  expect explain(study, "b", [])?.contains("withdrawn now") == false

  amend(edit study, :withdrawn(Withdrawal { settings: b }), stamp("ed", 6))
  expect explain(study, "b", []) == """
    b x=1
    Added by ann at 1970-01-01T00:00:00.000Z (journal line 2)
    Withdrawn by bob at 1970-01-01T00:00:00.000Z (journal line 3)
      Reason: under review
    Level 2 (20 samples) was appended by cy at 1970-01-01T00:00:00.000Z (journal line 4)
    Level 3 (40 samples) was appended by cy at 1970-01-01T00:00:00.000Z (journal line 4)
    Restored by di at 1970-01-01T00:00:00.000Z (journal line 5)
    Withdrawn by ed at 1970-01-01T00:00:00.000Z (journal line 6)
    It's withdrawn now.

    Level 1 (10 samples)
    Not tried yet.

    """

  expect explain(study, "a", []) == """
    a
    Level 2 (20 samples) was appended by cy at 1970-01-01T00:00:00.000Z (journal line 4)
    Level 3 (40 samples) was appended by cy at 1970-01-01T00:00:00.000Z (journal line 4)

    Level 1 (10 samples)
    Not tried yet.

    """
}
