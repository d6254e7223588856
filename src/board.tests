import ./helpers { promote, run, start, study_of, trial, withdraw }

test "each level is ranked by itself, and a promotion keeps the rank that earned it" {
  var study = study_of("a b c d e f g", [1, 2000, 4000])
  run(edit study, trial("a"), :scored(0.5))
  run(edit study, trial("b"), :scored(0.25))
  promote(edit study, trial("a"))
  run(edit study, trial("a", 2), :scored(-3.0))
  run(edit study, trial("c"), :scored(0.75))
  run(edit study, trial("d"), :failed("it exited with 1"))
  run(edit study, trial("e"), :interrupted)
  start(edit study, trial("f"))

  expect leaderboard(study, []) == """
    Higher scores are better. The best 1 in 2 of a level is promoted.

    Level 3 (4,000 samples): 0 scored, 0 untried

    Level 2 (2,000 samples): 1 scored, 0 untried
    RANK  SETTING  SCORE  STATUS  PARAMETERS
       1  a           -3

    Level 1 (1 sample): 3 scored, 1 untried
    RANK  SETTING  SCORE  STATUS                    PARAMETERS
       1  c         0.75
       2  a          0.5  promoted at rank 1 of 2
       3  b         0.25
       -  d            -  failed: it exited with 1
       -  e            -  interrupted
       -  f            -  running on ann

    """
}

test "each row of a withdrawn setting says so, and its untried trial has one too" {
  var study = study_of("a b c d e f g h")
  run(edit study, trial("a"), :scored(0.5))
  run(edit study, trial("b"), :scored(0.25))
  promote(edit study, trial("a"))
  run(edit study, trial("c"), :failed("no data"))
  run(edit study, trial("d"), :interrupted)
  start(edit study, trial("e"))
  start(edit study, trial("f"))
  withdraw(edit study, "a b c d e f g")

  expect leaderboard(study, [trial("f")]) == """
    Higher scores are better. The best 1 in 2 of a level is promoted.

    Level 2 (20 samples): 0 scored, 0 untried
    RANK  SETTING  SCORE  STATUS     PARAMETERS
       -  a            -  withdrawn

    Level 1 (10 samples): 2 scored, 1 untried
    RANK  SETTING  SCORE  STATUS                                     PARAMETERS
       1  a          0.5  promoted at rank 1 of 2, withdrawn
       2  b         0.25  withdrawn
       -  c            -  failed: no data, withdrawn
       -  d            -  interrupted, withdrawn
       -  e            -  running on ann, withdrawn
       -  f            -  unknown, as locks was replaced, withdrawn
       -  g            -  withdrawn

    """
}
