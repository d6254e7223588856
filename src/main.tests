// Runs the real main on a simulated machine. The tests are in end_to_end/, in a file for each
// subject, and this has the helpers that several of those files use.
import exec
import io
import tasks
import server/scenarios { CommandResult, read_file, run_command, wait, write_file }
import ./helpers { trial }
import ./records { Replay }
import ./studies { Study }
import ./trials

with scenarios

pub const init_line = "init study settings --samples 10,20,40 --one-in 2 --in-order"

pub const work_line = "work study evaluate"

// Simulations use a quick evaluator, so that their faults aren't spent on idle workers' polls.
pub const quick_line = "work study quick"

// What `scores` gives once one worker has finished `with_study`'s study.
pub const final_scores: List<Text> = ["b=-6 c=-7 d=-8 a=-9", "b=-16 c=-17", "b=-36"]

// The machine has the tool, the fake evaluators and a file of four settings, of which b is the
// best.
pub fn with_tool(scene: fn()) {
  files: [(Str, [u8])] = [("settings", "a 1\nb 4\nc 3\nd 2\n")]
  scenarios.run(main, autostart: false, files: files, other_programs: fake_evaluator, () => {
    register_slow_evaluators()
    scene()
  })
}

// It also has a new study of those settings, in the folder `study`.
pub fn with_study(scene: fn()) {
  with_tool(() => {
    expect run_command(init_line) == CommandResult {}
    scene()
  })
}

// Runs an amendment, which has to succeed and print nothing.
pub fn amend(line: Str) { expect run_command(line) == CommandResult {} }

// `slow` scores -9 after five minutes. `endless` prints a false score and outlasts any test, and so
// does `stubborn`, which also ignores SIGTERM.
fn register_slow_evaluators() {
  hang: List<exec.ScriptStep> = [:stdout("-999\n"), :sleep(24h)]
  exec.Exec.register("slow", exec.Script { steps: [:sleep(5m), :stdout("-9\n")] })
  exec.Exec.register("endless", exec.Script { steps: hang })
  exec.Exec.register("stubborn", exec.Script { steps: hang, ignores_signals: true })
}

// This stands in for every other program, and takes 10 s unless it's `quick`. `broken` then fails.
//
// A setting's parameter is its quality. Larger samples give lower scores, so that a comparison
// across levels would go wrong.
fn fake_evaluator(program: Str) -> u8 {
  if tasks.sleep(if program == "quick" { 200ms } else { 10s }) is not :woke or program == "broken" {
    return 3
  }

  if program == "witness" { return note_setting() }
  quality = Env.get("HALVING_PARAMETERS")?.to_int() else return 4
  samples = Env.get("HALVING_SAMPLES")?.to_int() else return 5
  Console.print(
    "{if program == "fickle" { fickle_score(quality, samples) } else { quality - samples }}"
  )
  0
}

// Saves the name and the parameters that it was given, and scores 1.
fn note_setting() -> u8 {
  name = Env.get("HALVING_SETTING") else return 4
  parameters = Env.get("HALVING_PARAMETERS") else return 4
  io.save("given", "{name}\n{parameters}") catch _ { return 5 }
  Console.print("1")
  0
}

// Ties are common, and each level puts the settings in another order.
pub fn fickle_score(quality: Int, samples: Int) -> Int { quality * samples % 5 }

pub fn saved_journal() -> Text { read_file("study/journal") else panic("there's no journal") }

pub fn saved_study() -> Study { Replay.of(saved_journal()).study }

// Lists each level's scores, best first.
pub fn scores() -> List<Text> {
  saved_study().levels.map(level => {
    level.results
      .sorted_by(each => -each.score)
      .map(each => "{each.setting}={each.score}")
      .join(" ")
  })
}

pub fn score_count() -> Int { saved_study().levels.sum(level => level.results.size) }

// Lists how each attempt at a setting's first trial ended, or none for one that's running.
pub fn outcomes(setting: Str) -> List<trials.Outcome?> {
  saved_study().trials[trial(setting)].attempts.map(attempt => attempt.outcome)
}

// Reading the journal checks every line against the rules, so these also show that no promotion was
// repeated or undeserved.
pub fn expect_finished() {
  study = saved_study()
  expect study.trials.all((_, history) => history.status() is :scored)
  expect scores()[0] == final_scores[0] and scores()[2].starts_with("b=-36")
}

// Lists the settings whose first trials a worker's log shows starting.
pub fn first_tries(log: Str) -> Text {
  log.lines().filter_map(line => line.strip_suffix(" at level 1: started")).join(" ")
}

pub fn failure(message: Str) -> CommandResult {
  CommandResult { exit_code: 1, stderr: "halving: {message}\n" }
}

pub const replaced_failure = "halving: the journal was replaced\n"

pub fn unknown_failure(settings: [Str]) -> Text {
  settings.map(name => "{name} at level 1: unknown, as locks was replaced\n").join("")
    + "halving: only unknown attempts are left. If their workers are gone, pass --reclaim\n"
}

pub fn remove_file(path: Str) {
  scenarios.main_host().edit_disk(disk => { _ = disk.files.swap_remove(path) })
}

pub fn replace_locks(contents: Str = "") {
  remove_file("study/locks")
  write_file("study/locks", contents)
}

// Someone else has the journal for two seconds, and `meanwhile` happens halfway through.
pub fn hold_journal<T>(first: fn() -> T, meanwhile: fn()) -> T {
  scenarios.main_host().run_function(() => {
    _lock = io.lock("study/journal")
    begun = first()
    wait(1s)
    meanwhile()
    wait(1s)
    begun
  })
}

// It acts as `mv` does if `is_new_file`, and otherwise as `cp` does.
pub fn replace_journal(contents: Str, is_new_file: Bool) {
  if not is_new_file { return write_file("study/journal", contents) }
  scenarios.main_host().run_function(() => io.save("study/journal", contents))
}

pub type Few = Int where 0 <= it <= 3

// The last lines are `lost`, one may be `altered` without changing its size, and others are
// `added`.
pub data Replacement {
  lost: Few = 0,
  altered: u8? = none,
  added: Few = 0,
  is_new_file: Bool = false,
}

pub fn replacement_for(journal: Str, how: Replacement) -> Text {
  var lines = journal.lines().map(line => "{line}\n")
  lines.truncate(max(lines.size - how.lost, 1))
  if how.altered is some(which) {
    edit line = lines[Int(which) % lines.size]
    line = records.seal(line[9..].trim_end().replace(`"at":"2`, `"at":"1`))
  }

  write_file("twin/journal", lines.join(""))
  write_file("twin/locks", "")
  for i in 0..how.added {
    expect run_command("extend twin --samples {50 + i}").exit_code == 0
  }

  read_file("twin/journal") else panic("it has just been written")
}

test "the help describes each command" {
  with_tool(() => {
    (command, purpose) = each(
      ("init", "create a study"),
      ("work", "run trials"),
      ("board", "print the leaderboard"),
      ("best", "print a short list"),
      ("why", "print the evidence"),
      ("add", "add settings"),
      ("extend", "append levels"),
      ("withdraw", "take settings out"),
      ("restore", "undo a withdrawal"),
    )
    expect run_command("{command} --help").stdout.contains(purpose)
  })
}
