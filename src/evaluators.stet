// Runs the operator's evaluator on one trial, and reads its score.
import exec
import io
import ./levels { Score }
import ./plans { Plan }
import ./trials { Outcome, Trial }

// How long an evaluator has to clean up, between SIGTERM and SIGKILL.
pub const grace = 3s

// `is_equivalent` is the operator's word that its scores compare with those of other commands.
pub data Evaluator { program: Text, arguments: List<Text>, timeout: Duration, is_equivalent: Bool }

pub fn Evaluator.command(self) -> List<Text> {
  var words: List<Text> = [@program]
  words.extend(@arguments)
  words
}

// The evaluator didn't start, which is no fault of the trial's.
pub data CannotRun { program: Text, reason: LogLine }

pub CannotRun is Shown {
  fn text(self) -> LogLine { "can't run {@program}: {@reason}" }
}

// The evaluator shares the lock on `held`, and everything that it starts is killed if this worker
// is. So the trial can't be retried while any part of this attempt is still running.
pub fn Evaluator.run(self, plan: Plan, trial: Trial, held: io.File) -> Outcome {
  lock = match Exec.from_file(held.handle, 0) {
    :ok(descriptor) => descriptor
    :failed(reason) => fail CannotRun { program: @program, reason: "{reason}" }
  }

  options = exec.Start {
    error: :inherit,
    group: :tree(1s),
    extra_fds: [lock.id()],
    env: variables(plan, trial),
  }

  var output = LastLine {}
  ended = exec.run_streaming(
    exec.any_program(@program, @arguments),
    options,
    timeout: @timeout,
    stop: exec.StopOptions { grace },
    chunk => output.add(chunk),
  ) catch e {
    e.result
  }

  outcome_of(@program, ended, output.line())
}

fn variables(plan: Plan, trial: Trial) -> List<exec.Variable> {
  [
    exec.Variable { name: "HALVING_SETTING", value: trial.setting },
    exec.Variable { name: "HALVING_PARAMETERS", value: plan.parameters(trial.setting) },
    exec.Variable { name: "HALVING_LEVEL", value: "{trial.level}" },
    exec.Variable { name: "HALVING_SAMPLES", value: "{plan.samples[trial.level - 1]}" },
  ]
}

fn outcome_of(program: Str, ended: exec.RunResult, last_line: [u8]) -> Outcome {
  // A run that was stopped or that failed has no score, whatever it printed.
  claim if succeeds and result is :scored(_) { ended.status is :exited(0) and ended.complete }

  match ended.status {
    :exited(0) if not ended.complete => :failed("it left a process running")
    :exited(0) => {
      score = parse_score(last_line) else return :failed("its last line isn't a finite number")
      :scored(score)
    }
    :exited(code) => :failed("it exited with {code}")
    :killed(signal) => :failed("it was killed by signal {signal}")
    :timed_out => :failed("it took too long")
    :needs_terminal => :failed("it needed the terminal")
    :too_large => panic("its output has no limit")
    :canceled | :failed(:canceled) => :interrupted
    :failed(:too_large) => :failed("its parameters are too long to pass to it")
    :failed(reason) => fail CannotRun { program, reason: "{reason}" }
    :not_runnable => fail CannotRun { program, reason: "it isn't a program" }
  }
}

fn parse_score(line: [u8]) -> Score? { Score.of(try line.to_float()) }

// Keeps only the last line that isn't blank, since an evaluator may print for hours. A carriage
// return ends a line too, as in a progress bar.
type LastLine { finished: List<u8> = [], current: List<u8> = [] }

fn LastLine.add(edit self, chunk: [u8]) {
  for byte in chunk {
    if byte is not '\n' | '\r' {
      @current.push(byte)
      continue
    }

    if not @current.trim().is_empty() { swap(edit @finished, edit @current) }
    @current.clear()
  }
}

fn LastLine.line(self) -> [u8] {
  if @current.trim().is_empty() { @finished.trim() } else { @current.trim() }
}
