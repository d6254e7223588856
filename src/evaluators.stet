// Runs the operator's evaluator on one trial, and reads its score.
import exec
import io
import tasks
import ./levels { Score }
import ./plans { Plan }
import ./trials { Outcome, Trial }

// How long an evaluator has to clean up, between SIGTERM and SIGKILL.
pub const grace = 3s

// Any worker may see things this late. One that's later may have been suspended.
const max_lag = 10ms

pub data Evaluator { program: Text, arguments: List<Text>, timeout: Duration }

pub fn Evaluator.command(self) -> List<Text> {
  var words: List<Text> = [@program]
  words.extend(@arguments)
  words
}

// The evaluator didn't start, which is no fault of the trial's.
pub data CannotRun { program: Text, reason: LogLine }

pub CannotRun is Shown {
  fn text(self) -> LogLine { "can't run {@program}: {@reason}" }
}

// The evaluator shares the lock on `held`, and everything that it starts is killed if this worker
// is. So the trial can't be retried while any part of this attempt is still running.
pub fn Evaluator.run(self, plan: Plan, trial: Trial, held: io.File) -> Outcome {
  // The operator's command is run once, and is told this trial's setting and its level's samples.
  claim exec.run_streaming.calls.size <= 1
  claim before exec.run_streaming(command, options) {
    identical(command, exec.any_program(@program, @arguments))
      and describes(options.env, plan, trial)
  }

  // It's run as a tree of processes, and is given an open file. test/trials.sh shows that it's
  // `held`.
  claim before exec.run_streaming(_, options) {
    options.group is :tree(_)
      and any Exec.from_file(_, _) returned :ok(shared) { options.extra_fds == [shared.id()] }
  }

  // The outcome is `outcome_of`'s, for how that run ended and the last line that it printed. But
  // if this worker is stopped just then, the attempt is only interrupted.
  claim if succeeds {
    if is_stopped_soon returned true {
      result is :interrupted
    } else {
      is_stopped_soon returned false
        and last outcome_of returned outcome
        and identical(outcome, result)
    }
  }

  claim before is_stopped_soon(_) { exec.run_streaming called }

  claim before outcome_of(_, ended, line, _) {
    (exec.run_streaming failed _
        or any exec.run_streaming(_) returned ran { identical(ran, ended) })
      and any LastLine.line(output) returned _ { line == last_filled(lines_of(output.printed)) }
  }

  lock = match Exec.from_file(held.handle, 0) {
    :ok(descriptor) => descriptor
    :failed(reason) => fail CannotRun { program: @program, reason: "{reason}" }
  }

  options = exec.Start {
    error: :inherit,
    group: :tree(1s),
    extra_fds: [lock.id()],
    env: variables(plan, trial),
  }

  var output = LastLine {}
  began = Clock.monotonic()
  ended = tasks.cancel_when(
    () => {
      exec.run_streaming(
        exec.any_program(@program, @arguments),
        options,
        stop: exec.StopOptions { grace },
        chunk => {
          claim output.printed == (old output).printed + chunk

          output.add(chunk)
        },
      ) catch e {
        e.result
      }
    },
    () => wait_out(@timeout),
  )

  running_time = Clock.monotonic() - began
  if is_stopped_soon(running_time) { return :interrupted }
  outcome_of(@program, ended, output.line(), @timeout - running_time)
}

// Returns once a run that's still going has overrun. `run_streaming`'s own timeout would also stop
// one that had ended in time, while this worker was suspended and couldn't see that.
fn wait_out(timeout: Duration) {
  _ = tasks.sleep(0s)  // The time counts from when the evaluator has been started.
  began = Clock.monotonic()

  // It wakes a little early too, to notice a suspension that ends just at the deadline.
  for mark in [timeout - max_lag * 2, timeout] {
    now = Clock.monotonic()
    pause = max(mark - (now - began), 0s)
    if tasks.sleep(pause) is not :woke { return }
    if Clock.monotonic() - now - pause > max_lag { catch_up() }
  }
}

// Gives the worker time to read the evaluator's output and see its end. Another suspension can use
// up only one of these waits.
fn catch_up() {
  for _ in 0..10 { _ = tasks.sleep(25ms) }
}

// Stopping a service or a batch job signals all of its processes. The evaluator may die, or print a
// partial score and exit with 0, before this worker hears of its own signal. So the worker waits
// for one, and for longer after a long run, where that costs little.
fn is_stopped_soon(running_time: Duration) -> Bool {
  tasks.sleep(min(max(running_time / 10, 25ms), 1s)) is not :woke
}

spec fn describes(env: [exec.Variable], plan: Plan, trial: Trial) -> Bool {
  env is [setting, parameters, level, samples]
    and setting.name == "HALVING_SETTING"
    and setting.value == trial.setting
    and parameters.name == "HALVING_PARAMETERS"
    and plan.settings.get(trial.setting) == parameters.value
    and level.name == "HALVING_LEVEL"
    and level.value == signed_decimal(trial.level)
    and samples.name == "HALVING_SAMPLES"
    and plan.samples.get(trial.level - 1) is some(size)
    and samples.value == signed_decimal(size)
}

spec fn ended_well(ended: exec.RunResult) -> Bool { ended.status is :exited(0) and ended.complete }

fn variables(plan: Plan, trial: Trial) -> List<exec.Variable> {
  [
    exec.Variable { name: "HALVING_SETTING", value: trial.setting },
    exec.Variable { name: "HALVING_PARAMETERS", value: plan.parameters(trial.setting) },
    exec.Variable { name: "HALVING_LEVEL", value: "{trial.level}" },
    exec.Variable { name: "HALVING_SAMPLES", value: "{plan.samples[trial.level - 1]}" },
  ]
}

// `time_left` is what remained of the timeout when the worker saw the run end, and may be negative.
fn outcome_of(
  program: Str,
  ended: exec.RunResult,
  last_line: [u8],
  time_left: Duration,
) -> Outcome {
  // A run that was stopped, failed or may have overrun has no score, whatever it printed.
  claim if succeeds and result is :scored(_) { ended_well(ended) and time_left >= -10ms }

  // One that ended well has a score exactly if its last line is a finite number, and that's it. But
  // if its end was seen too late to tell whether it overran, it's only interrupted.
  claim if ended_well(ended) and last_line.to_float() is some(number) and number.is_finite() {
    if time_left < -10ms {
      succeeds and result is :interrupted
    } else {
      succeeds and result is :scored(score) and identical(score, number)
    }
  } else {
    fails or result is not :scored(_)
  }

  // Stopping a worker isn't held against its trial, but a run that's stopped for its timeout fails.
  claim if ended.status is :canceled | :failed(:canceled) {
    succeeds and if time_left > 0s { result is :interrupted } else { result is :failed(_) }
  }

  match ended.status {
    :exited(0) if not ended.complete => :failed("it left a process running")
    :exited(0) => {
      score = parse_score(last_line) else return :failed("its last line isn't a finite number")
      if time_left < -max_lag { :interrupted } else { :scored(score) }
    }
    :exited(code) => :failed("it exited with {code}")
    :killed(signal) => :failed("it was killed by signal {signal}")
    :canceled | :failed(:canceled) if time_left > 0s => :interrupted
    :canceled | :failed(:canceled) | :timed_out => :failed("it took too long")
    :needs_terminal => :failed("it needed the terminal")
    :too_large => panic("its output has no limit")
    :failed(:too_large) => :failed("its parameters are too long to pass to it")
    :failed(reason) => fail CannotRun { program, reason: "{reason}" }
    :not_runnable => fail CannotRun { program, reason: "it isn't a program" }
  }
}

fn parse_score(line: [u8]) -> Score? { Score.of(try line.to_float()) }

// Keeps only the last line that isn't blank, since an evaluator may print for hours. A carriage
// return ends a line too, as in a progress bar. `printed` is the whole output, for proofs.
type LastLine {
  finished: List<u8> = [],
  current: List<u8> = [],
  printed: ProofOnly<List<u8>> = proof_only([]),
}
  claim is_kept(@printed, @finished, @current)

spec fn lines_of(output: [u8]) -> [[u8]] { output.split_where(byte => byte is '\n' | '\r') }

// The last of the lines that isn't blank, trimmed. It's empty if there's none.
spec fn last_filled(lines: [[u8]]) -> [u8] {
  line = lines.last() else return []
  if line.trim().size > 0 { line.trim() } else { last_filled(lines[..lines.size - 1]) }
}

spec fn is_kept(printed: [u8], finished: [u8], current: [u8]) -> Bool {
  lines = lines_of(printed)
  lines.last() == current and finished.trim() == last_filled(lines[..lines.size - 1])
}

proof fn one_more_byte(output: [u8], byte: u8) {
  spec lines = lines_of(output)
  claim lines.size > 0
  claim lines_of(output + [byte])
    == if byte is '\n' | '\r' {
      lines + [[]]
    } else {
      lines[..lines.size - 1] + [lines[lines.size - 1] + [byte]]
    }
}

fn LastLine.add(edit self, chunk: [u8]) {
  claim @printed == old @printed + chunk

  for at, byte in chunk {
    invariant @printed == old @printed + chunk[..at] and is_kept(@printed, @finished, @current)

    proof one_more_byte(@printed, byte)
    @printed = proof_only(@printed + [byte])
    if byte is not '\n' | '\r' {
      @current.push(byte)
      continue
    }

    if not @current.trim().is_empty() { swap(edit @finished, edit @current) }
    @current.clear()
  }
}

fn LastLine.line(self) -> [u8] {
  // It's the same however the output was cut into chunks.
  claim result == last_filled(lines_of(@printed))

  if @current.trim().is_empty() { @finished.trim() } else { @current.trim() }
}
