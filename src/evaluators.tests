fn outcome(
  status: exec.ExitStatus,
  output: Str,
  complete: Bool = true,
  time_left: Duration = 1s,
) -> Outcome {
  var last = LastLine {}
  for chunk in output.bytes.chunks(each(1, 3, 100)) { last.add(chunk) }
  outcome_of("evaluate", exec.RunResult { status, complete }, last.line(), time_left)
}

test "the score is the last line that isn't blank" {
  output = each("-0.25", "7\n-0.25\n", "10%\r99%\r -2.5e-1 \r\n\n  \n")
  expect outcome(:exited(0), output) == :scored(-0.25)
}

test "anything but a finite number is no score" {
  output = each("", "nan", "inf", "-inf", "1e999", "0.5\ndone", "score 0.5", "1 2")
  expect outcome(:exited(0), output) == :failed("its last line isn't a finite number")
}

test "a run that didn't end well has no score, whatever it printed" {
  expect outcome(:exited(3), "1") == :failed("it exited with 3")
  expect outcome(:killed(9), "1") == :failed("it was killed by signal 9")
  expect outcome(:timed_out, "1") == :failed("it took too long")
  expect outcome(:exited(0), "1", complete: false) == :failed("it left a process running")
  expect outcome(:needs_terminal, "1") == :failed("it needed the terminal")
  expect outcome(:failed(:too_large), "") == :failed("its parameters are too long to pass to it")
  expect outcome(:canceled, "1") == :interrupted
  expect outcome(:failed(:missing), "") fails CannotRun { .. }
}

test "past the timeout, a run that was stopped has failed, and one that ended may not have" {
  expect outcome(:canceled, "1", time_left: each(0s, -1s)) == :failed("it took too long")
  expect outcome(:exited(0), "1", time_left: -10ms) == :scored(1.0)
  expect outcome(:exited(0), "1", time_left: -11ms) == :interrupted
  expect outcome(:exited(3), "1", time_left: -11ms) == :failed("it exited with 3")
}
