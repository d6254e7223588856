// `withdraw` and `restore`, and what becomes of a withdrawn setting's trials.
import exec
import server/scenarios { CommandResult, run_command, start_command, wait, write_file }
import ../main {
  amend, failure, first_tries, outcomes, quick_line, remove_file, replace_locks, replaced_failure,
  saved_journal, scores, unknown_failure, with_study, work_line,
}

with scenarios

test "withdraw and restore record only what changes, and nothing if a name is unknown" {
  with_study(() => {
    amend("withdraw study a b a")
    journal = saved_journal()
    amend("withdraw study b --reason again")
    amend("restore study c")
    for command in ["withdraw", "restore"] {
      expect run_command("{command} study a c z") == failure("the study has no setting named z")
      expect run_command("{command} study").exit_code == 2
    }

    expect run_command("add study settings").stdout == "Added 0, skipped 4.\n"
    expect saved_journal() == journal

    amend("withdraw study b c")
    amend("restore study a d")
    expect first_tries(run_command(work_line).stderr) == "a d"
  })
}

test "however its trial stands, a withdrawn setting makes no worker wait or fail" {
  with_study(() => {
    amend("withdraw study b c d")
    state = each("running", "killed", "unknown", "failed")
    first =
      start_command(if state == "failed" { "work study broken" } else { "work study stubborn" })
    wait(1m)
    if state is "killed" | "unknown" { first.signal(:kill) }
    if state == "unknown" { replace_locks() }

    // This evaluator differs from the first, and is done before that could be stopped.
    amend("withdraw study a")
    amend("restore study b")
    expect start_command(quick_line).wait_for_exit(1s) == 0 and scores() == ["b=-6", "", ""]
    expect (outcomes("a") == [none]) == (state is "running" | "unknown")
  })
}

test "a worker that's left with an unknown trial neither waits for a withdrawn one nor names it" {
  with_study(() => {
    for i in 0..3 {
      if i == 2 { replace_locks() }
      _ = start_command("work study stubborn")
      wait(1s)
    }

    amend("withdraw study b c d")
    expect run_command("work study stubborn")
      == CommandResult { exit_code: 1, stderr: unknown_failure(["a"]) }
    expect outcomes("b") == [none] and outcomes("c") == [none]
  })
}

test "an outcome that isn't yet recorded when its setting is withdrawn is an interruption" {
  with_study(() => {
    // Its evaluator ends after 10 s, and the worker then waits a second for any signal.
    worker = start_command("work study {each("evaluate", "broken")}")
    wait(10950ms)
    expect outcomes("a") == [none]
    amend("withdraw study a b c d")
    expect worker.wait_for_exit(1s) == 0 and outcomes("a") == [some(:interrupted)]
  })
}

test "whenever its setting is withdrawn, an evaluator is stopped, and its worker goes on" (
  after_ms: u16,
  ignores_signals: Bool,
  is_restored: Bool,
) {
  set_time_limit(120s)
  with_study(() => {
    worker = start_command("work study {if ignores_signals { "stubborn" } else { "endless" }}")
    while exec.Exec.calls.is_empty() { wait(1ms) }
    wait(Duration.from_ms(after_ms))
    amend("withdraw study b")
    wait(1s)
    amend("withdraw study a")
    if is_restored { amend("restore study a") }

    if ignores_signals {
      wait(2900ms)
      expect outcomes("a") == [none]
    }

    wait(500ms)
    expect outcomes("a")[0] == some(:interrupted) and worker.exit_code() is none

    // The worker may have chosen its next trial before the restore was recorded.
    order = saved_journal().lines().filter(line => {
      line.contains(`{"started":`) or line.contains(`{"restored":`)
    })

    expect first_tries(worker.stderr()) == if order[1].contains("restored") { "a a" } else { "a c" }
  })
}

test "only a withdrawal of its own setting, since it began, stops an attempt" {
  with_study(() => {
    amend("withdraw study a")
    amend("restore study a")
    worker = start_command(work_line)
    wait(1s)
    amend("withdraw study b")
    expect run_command("extend study --samples 50").exit_code == 0

    // The worker sees this line, and then sees it go.
    journal = saved_journal()
    write_file("study/journal", journal + "0badf00d\n")
    wait(1s)
    write_file("study/journal", journal)
    expect worker.wait_for_exit(5m) == 0 and outcomes("a") == [some(:scored(-9.0))]
  })
}

test "a withdrawal is noticed after a torn write, a restored journal or a missing one" {
  with_study(() => {
    backup = saved_journal()
    worker = start_command("work study endless")
    wait(1s)
    journal = saved_journal()
    remove_file("study/journal")
    wait(1s)
    put_back = each(backup, journal, journal + "0bad", journal + "0badf00d\n")
    write_file("study/journal", put_back)
    wait(each(0s, 1s))

    expect run_command("withdraw study a b c d").exit_code == 0
    expect worker.wait_for_exit(2s) == if put_back == backup { 1 } else { 0 }
    expect worker.stderr().ends_with(replaced_failure) == (put_back == backup)
  })
}
