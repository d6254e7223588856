// Signals, timeouts and suspensions, and the outcome that each gives a running trial.
import exec
import unix
import server/scenarios { run_command, start_command, wait }
import ../main { outcomes, with_study, work_line }
import ../trials

with scenarios

test "a signal stops the evaluator, and gives its trial back at once" {
  with_study(() => {
    worker = start_command("work study {each("endless", "stubborn")}")
    wait(1s)
    signal: unix.SignalKind = each(:int, :term, :hup)
    worker.signal(signal)
    expect worker.wait_for_exit(4s) == Int(signal.exit_code())
    expect outcomes("a") == [some(:interrupted)] and outcomes("b") == []
  })
}

test "an evaluator that ignores SIGTERM has three seconds before it's killed" {
  with_study(() => {
    worker = start_command("work study stubborn")
    wait(1s)
    worker.signal(:term)
    wait(2900ms)
    expect worker.exit_code() is none and outcomes("a") == [none]
    wait(200ms)
    expect outcomes("a") == [some(:interrupted)]
  })
}

// How many milliseconds after its evaluator ends a worker hears of a signal. It may be before.
type Lag = Int where -20 <= it <= 20

test "however its evaluator ends as a worker is stopped, the trial is only interrupted" (
  lag: Lag,
  extra_ms: u16,
  is_failure: Bool,
) {
  with_study(() => {
    running_time = Duration.from_ms(30 + Int(extra_ms))
    steps: List<exec.ScriptStep> = [:sleep(running_time), :stdout("-999\n")]
    exec.Exec.register("hasty", exec.Script { steps, code: if is_failure { 1 } else { 0 } })
    worker = start_command("work study hasty")
    while exec.Exec.calls.is_empty() { wait(1ms) }
    wait(running_time + Duration.from_ms(lag))
    signal: unix.SignalKind = each(:int, :term, :hup, :kill)
    worker.signal(signal)
    expect worker.wait_for_exit(4s) == Int(signal.exit_code())

    expect run_command(work_line).exit_code == 0
    expect outcomes("a") == [some(:interrupted), some(:scored(-9.0))]
  })
}

// These are milliseconds, from the start of a run whose timeout is 2 s.
type Millis = Int where 0 <= it <= 5000

test "whenever its worker is suspended, a run is too slow only if it overran its timeout" (
  running_time: Millis,
  suspended_at: Millis,
  suspended_for: Millis,
  is_failure: Bool,
  ignores_signals: Bool,
) {
  set_time_limit(120s)
  with_study(() => {
    steps: List<exec.ScriptStep> = [:sleep(Duration.from_ms(running_time)), :stdout("1\n")]
    code = if is_failure { 3 } else { 0 }
    exec.Exec.register("timed", exec.Script { steps, code, ignores_signals })
    _ = start_command("work --timeout 2s study timed")
    while exec.Exec.calls.is_empty() { wait(1ms) }
    wait(Duration.from_ms(suspended_at))
    scenarios.main_host().pause(Duration.from_ms(suspended_for))
    wait(15s)

    own: trials.Outcome = if is_failure { :failed("it exited with 3") } else { :scored(1.0) }
    too_slow: trials.Outcome = :failed("it took too long")
    deadline = 2000
    ends_at = running_time + 5  // That's what a simulated program takes besides its steps.
    resumed_at = suspended_at + suspended_for
    was_away = suspended_for > 0 and suspended_at <= deadline and resumed_at >= deadline - 20

    first = outcomes("a")[0] else panic("the first attempt has ended")
    if first == too_slow {
      // A suspension of 30 ms can't be told from a busy machine.
      is_blink = was_away and suspended_for <= 30 and ends_at >= suspended_at
      expect ends_at >= deadline or is_blink
    } else if first != own or ends_at > deadline + if was_away { 10 } else { 1 } {
      // The worker can't tell only if it was away, and the run had ended by the time it caught up.
      expect was_away and ends_at <= resumed_at + 265
      expect first == if is_failure { own } else { :interrupted }
    }

    expect outcomes("a").size == if first is :interrupted { 2 } else { 1 }
  })
}

test "a run that always ends just at its timeout isn't retried forever" {
  with_study(() => {
    steps: List<exec.ScriptStep> = [:sleep(Duration.from_ms(each(1990..2001))), :stdout("1\n")]
    exec.Exec.register("timed", exec.Script { steps })
    expect start_command("work --timeout 2s study timed").wait_for_exit(1m) is not none
    expect outcomes("a").size == 1
  })
}
