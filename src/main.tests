// These tests run the real main on a simulated machine.
import exec
import io
import tasks
import server/scenarios { CommandResult, read_file, run_command, start_command, wait, write_file }
import ./helpers { trial }
import ./plans
import ./records { Replay }
import ./studies { Study }
import ./trials

with scenarios

pub const init_line = "init study settings --samples 10,20,40 --one-in 2 --in-order"

pub const work_line = "work study evaluate"

// Simulations use a quick evaluator, so that their faults aren't spent on idle workers' polls.
pub const quick_line = "work study quick"

// What `scores` gives once one worker has finished `with_study`'s study.
pub const final_scores: List<Text> = ["b=-6 c=-7 d=-8 a=-9", "b=-16 c=-17", "b=-36"]

// The machine has the tool, the fake evaluators and a file of four settings, of which b is the
// best.
pub fn with_tool(scene: fn()) {
  files: [(Str, [u8])] = [("settings", "a 1\nb 4\nc 3\nd 2\n")]
  scenarios.run(main, autostart: false, files: files, other_programs: fake_evaluator, () => {
    register_slow_evaluators()
    scene()
  })
}

// It also has a new study of those settings, in the folder `study`.
pub fn with_study(scene: fn()) {
  with_tool(() => {
    expect run_command(init_line) == CommandResult {}
    scene()
  })
}

// Runs an amendment, which has to succeed and print nothing.
pub fn amend(line: Str) { expect run_command(line) == CommandResult {} }

// `slow` scores -9 after five minutes. `endless` prints a false score and outlasts any test, and so
// does `stubborn`, which also ignores SIGTERM.
fn register_slow_evaluators() {
  hang: List<exec.ScriptStep> = [:stdout("-999\n"), :sleep(24h)]
  exec.Exec.register("slow", exec.Script { steps: [:sleep(5m), :stdout("-9\n")] })
  exec.Exec.register("endless", exec.Script { steps: hang })
  exec.Exec.register("stubborn", exec.Script { steps: hang, ignores_signals: true })
}

// This stands in for every other program, and takes 10 s unless it's `quick`. `broken` then fails.
//
// A setting's parameter is its quality. Larger samples give lower scores, so that a comparison
// across levels would go wrong.
fn fake_evaluator(program: Str) -> u8 {
  if tasks.sleep(if program == "quick" { 200ms } else { 10s }) is not :woke or program == "broken" {
    return 3
  }

  if program == "witness" { return note_setting() }
  quality = Env.get("HALVING_PARAMETERS")?.to_int() else return 4
  samples = Env.get("HALVING_SAMPLES")?.to_int() else return 5
  Console.print(
    "{if program == "fickle" { fickle_score(quality, samples) } else { quality - samples }}"
  )
  0
}

// Saves the name and the parameters that it was given, and scores 1.
fn note_setting() -> u8 {
  name = Env.get("HALVING_SETTING") else return 4
  parameters = Env.get("HALVING_PARAMETERS") else return 4
  io.save("given", "{name}\n{parameters}") catch _ { return 5 }
  Console.print("1")
  0
}

// Ties are common, and each level puts the settings in another order.
pub fn fickle_score(quality: Int, samples: Int) -> Int { quality * samples % 5 }

pub fn saved_journal() -> Text { read_file("study/journal") else panic("there's no journal") }

pub fn saved_study() -> Study { Replay.of(saved_journal()).study }

// Lists each level's scores, best first.
pub fn scores() -> List<Text> {
  saved_study().levels.map(level => {
    level.results
      .sorted_by(each => -each.score)
      .map(each => "{each.setting}={each.score}")
      .join(" ")
  })
}

pub fn score_count() -> Int { saved_study().levels.sum(level => level.results.size) }

// Lists how each attempt at a setting's first trial ended, or none for one that's running.
pub fn outcomes(setting: Str) -> List<trials.Outcome?> {
  saved_study().trials[trial(setting)].attempts.map(attempt => attempt.outcome)
}

// Reading the journal checks every line against the rules, so these also show that no promotion was
// repeated or undeserved.
pub fn expect_finished() {
  study = saved_study()
  expect study.trials.all((_, history) => history.status() is :scored)
  expect scores()[0] == final_scores[0] and scores()[2].starts_with("b=-36")
}

// Lists the settings whose first trials a worker's log shows starting.
pub fn first_tries(log: Str) -> Text {
  log.lines().filter_map(line => line.strip_suffix(" at level 1: started")).join(" ")
}

pub fn failure(message: Str) -> CommandResult {
  CommandResult { exit_code: 1, stderr: "halving: {message}\n" }
}

pub const replaced_failure = "halving: the journal was replaced\n"

pub fn unknown_failure(settings: [Str]) -> Text {
  settings.map(name => "{name} at level 1: unknown, as locks was replaced\n").join("")
    + "halving: only unknown attempts are left. If their workers are gone, pass --reclaim\n"
}

pub fn remove_file(path: Str) {
  scenarios.main_host().edit_disk(disk => { _ = disk.files.swap_remove(path) })
}

pub fn replace_locks(contents: Str = "") {
  remove_file("study/locks")
  write_file("study/locks", contents)
}

// Someone else has the journal for two seconds, and `meanwhile` happens halfway through.
pub fn hold_journal<T>(first: fn() -> T, meanwhile: fn()) -> T {
  scenarios.main_host().run_function(() => {
    _lock = io.lock("study/journal")
    begun = first()
    wait(1s)
    meanwhile()
    wait(1s)
    begun
  })
}

// It acts as `mv` does if `is_new_file`, and otherwise as `cp` does.
pub fn replace_journal(contents: Str, is_new_file: Bool) {
  if not is_new_file { return write_file("study/journal", contents) }
  scenarios.main_host().run_function(() => io.save("study/journal", contents))
}

pub type Few = Int where 0 <= it <= 3

// The last lines are `lost`, one may be `altered` without changing its size, and others are
// `added`.
pub data Replacement {
  lost: Few = 0,
  altered: u8? = none,
  added: Few = 0,
  is_new_file: Bool = false,
}

pub fn replacement_for(journal: Str, how: Replacement) -> Text {
  var lines = journal.lines().map(line => "{line}\n")
  lines.truncate(max(lines.size - how.lost, 1))
  if how.altered is some(which) {
    edit line = lines[Int(which) % lines.size]
    line = records.seal(line[9..].trim_end().replace(`"at":"2`, `"at":"1`))
  }

  write_file("twin/journal", lines.join(""))
  write_file("twin/locks", "")
  for i in 0..how.added {
    expect run_command("extend twin --samples {50 + i}").exit_code == 0
  }

  read_file("twin/journal") else panic("it has just been written")
}

test "the help describes each command" {
  with_tool(() => {
    (command, purpose) = each(
      ("init", "create a study"),
      ("work", "run trials"),
      ("board", "print the leaderboard"),
      ("best", "print a short list"),
      ("why", "print the evidence"),
      ("add", "add settings"),
      ("extend", "append levels"),
      ("withdraw", "take settings out"),
      ("restore", "undo a withdrawal"),
    )
    expect run_command("{command} --help").stdout.contains(purpose)
  })
}

test "a running worker tries added settings after the untried ones, and ranks them together" {
  with_study(() => {
    worker = start_command(work_line)
    wait(1s)
    write_file("more", "# grown\nf 0\n b\t4 \ne 9\n")
    expect run_command("add study more --in-order")
      == CommandResult { stdout: "Added 2, skipped 1.\n" }

    expect worker.wait_for_exit(5m) == 0 and first_tries(worker.stderr()) == "a b c d f e"
    expect scores() == ["e=-1 b=-6 c=-7 d=-8 a=-9 f=-10", "e=-11 b=-16 c=-17", "e=-31 b=-36"]
  })
}

test "added settings are shuffled among themselves, as init would shuffle them" {
  with_study(() => {
    sweep = List.filled_by(10, i => "s{i} {i}\n").join("")
    write_file("sweep", sweep)
    write_file("grown", "a 1\nb 4\n{sweep}")
    expect run_command("add study grown").stdout == "Added 10, skipped 2.\n"

    shuffled = plans.shuffled(plans.parse_settings(sweep)).keys()
    expect not shuffled.is_sorted()
    expect first_tries(run_command(quick_line).stderr) == "a b c d {shuffled.join(" ")}"
  })
}

test "a file that's refused, or has nothing new, leaves the journal as it was" {
  with_study(() => {
    journal = saved_journal()
    (listing, expected) = each(
      ("a 1\nd 2\n", CommandResult { stdout: "Added 0, skipped 2.\n" }),
      ("e 5\nb 5\n", failure("the study already has a setting named b, with other parameters")),
      ("e 5\nb\n", failure("the study already has a setting named b, with other parameters")),
      ("e 5\ne 5\n", failure(`"more": line 2: there's already a setting named e`)),
      ("# none\n", failure(`"more": there are no settings in it`)),
    )
    write_file("more", listing)
    expect run_command("add study more") == expected and saved_journal() == journal
    expect run_command("add . settings") == failure(`"." has no study in it`)
  })
}

test "a study that's extended, running or finished, promotes from the scores that it has" {
  with_tool(() => {
    expect run_command("init study settings --samples 10 --one-in 2 --in-order") == CommandResult {}
    worker = start_command(work_line)
    is_finished = worker.wait_for_exit(each(35s, 5m)) == 0
    expect run_command("extend study --samples 20,40") == CommandResult {}

    if is_finished { expect run_command(work_line).exit_code == 0 }
    expect worker.wait_for_exit(5m) == 0 and scores() == final_scores
    expect exec.Exec.calls.count(call => call[0] == "evaluate") == 7
  })
}

test "extend refuses sizes that don't go on rising, and warns as init does" {
  with_study(() => {
    journal = saved_journal()
    for sizes in ["90,80", "0", "x", "80,", "20,10"] {
      expect run_command("extend study --samples {sizes}")
        == run_command("init other settings --samples {sizes}")
      expect run_command("extend study --samples {sizes}").exit_code == 2
    }

    expect run_command("extend study --samples {each(30, 40)},80")
      == failure("--samples has to start above 40, the study's largest size")
    expect saved_journal() == journal

    expect run_command("extend study --samples 41")
      == CommandResult { stderr: "halving: so few settings may not get beyond level 3\n" }
    expect saved_study().plan.samples == [10, 20, 40, 41]
  })
}

test "withdraw and restore record only what changes, and nothing if a name is unknown" {
  with_study(() => {
    amend("withdraw study a b a")
    journal = saved_journal()
    amend("withdraw study b --reason again")
    amend("restore study c")
    for command in ["withdraw", "restore"] {
      expect run_command("{command} study a c z") == failure("the study has no setting named z")
      expect run_command("{command} study").exit_code == 2
    }

    expect run_command("add study settings").stdout == "Added 0, skipped 4.\n"
    expect saved_journal() == journal

    amend("withdraw study b c")
    amend("restore study a d")
    expect first_tries(run_command(work_line).stderr) == "a d"
  })
}

test "however its trial stands, a withdrawn setting makes no worker wait or fail" {
  with_study(() => {
    amend("withdraw study b c d")
    state = each("running", "killed", "unknown", "failed")
    first =
      start_command(if state == "failed" { "work study broken" } else { "work study stubborn" })
    wait(1m)
    if state is "killed" | "unknown" { first.signal(:kill) }
    if state == "unknown" { replace_locks() }

    // This evaluator differs from the first, and is done before that could be stopped.
    amend("withdraw study a")
    amend("restore study b")
    expect start_command(quick_line).wait_for_exit(1s) == 0 and scores() == ["b=-6", "", ""]
    expect (outcomes("a") == [none]) == (state is "running" | "unknown")
  })
}

test "a worker that's left with an unknown trial neither waits for a withdrawn one nor names it" {
  with_study(() => {
    for i in 0..3 {
      if i == 2 { replace_locks() }
      _ = start_command("work study stubborn")
      wait(1s)
    }

    amend("withdraw study b c d")
    expect run_command("work study stubborn")
      == CommandResult { exit_code: 1, stderr: unknown_failure(["a"]) }
    expect outcomes("b") == [none] and outcomes("c") == [none]
  })
}

test "an outcome that isn't yet recorded when its setting is withdrawn is an interruption" {
  with_study(() => {
    // Its evaluator ends after 10 s, and the worker then waits a second for any signal.
    worker = start_command("work study {each("evaluate", "broken")}")
    wait(10950ms)
    expect outcomes("a") == [none]
    amend("withdraw study a b c d")
    expect worker.wait_for_exit(1s) == 0 and outcomes("a") == [some(:interrupted)]
  })
}

test "whenever its setting is withdrawn, an evaluator is stopped, and its worker goes on" (
  after_ms: u16,
  ignores_signals: Bool,
  is_restored: Bool,
) {
  set_time_limit(120s)
  with_study(() => {
    worker = start_command("work study {if ignores_signals { "stubborn" } else { "endless" }}")
    while exec.Exec.calls.is_empty() { wait(1ms) }
    wait(Duration.from_ms(after_ms))
    amend("withdraw study b")
    wait(1s)
    amend("withdraw study a")
    if is_restored { amend("restore study a") }

    if ignores_signals {
      wait(2900ms)
      expect outcomes("a") == [none]
    }

    wait(500ms)
    expect outcomes("a")[0] == some(:interrupted) and worker.exit_code() is none

    // The worker may have chosen its next trial before the restore was recorded.
    order = saved_journal().lines().filter(line => {
      line.contains(`{"started":`) or line.contains(`{"restored":`)
    })

    expect first_tries(worker.stderr()) == if order[1].contains("restored") { "a a" } else { "a c" }
  })
}

test "only a withdrawal of its own setting, since it began, stops an attempt" {
  with_study(() => {
    amend("withdraw study a")
    amend("restore study a")
    worker = start_command(work_line)
    wait(1s)
    amend("withdraw study b")
    expect run_command("extend study --samples 50").exit_code == 0

    // The worker sees this line, and then sees it go.
    journal = saved_journal()
    write_file("study/journal", journal + "0badf00d\n")
    wait(1s)
    write_file("study/journal", journal)
    expect worker.wait_for_exit(5m) == 0 and outcomes("a") == [some(:scored(-9.0))]
  })
}

test "a withdrawal is noticed after a torn write, a restored journal or a missing one" {
  with_study(() => {
    backup = saved_journal()
    worker = start_command("work study endless")
    wait(1s)
    journal = saved_journal()
    remove_file("study/journal")
    wait(1s)
    put_back = each(backup, journal, journal + "0bad", journal + "0badf00d\n")
    write_file("study/journal", put_back)
    wait(each(0s, 1s))

    expect run_command("withdraw study a b c d").exit_code == 0
    expect worker.wait_for_exit(2s) == if put_back == backup { 1 } else { 0 }
    expect worker.stderr().ends_with(replaced_failure) == (put_back == backup)
  })
}

const amendment_lines: List<Text> = [
  "add study more --in-order",
  "extend study --samples 50,60",
  "withdraw study a b c --reason why",
  "restore study c d",
]

fn with_study_to_amend(scene: fn()) {
  with_study(() => {
    write_file("more", "a 1\ne 0\nf -1\n")
    amend("withdraw study c d")
    scene()
  })
}

test "whatever fails, an amendment is whole or absent, and one that succeeded is saved" {
  set_time_limit(120s)
  with_study_to_amend(() => {
    line = amendment_lines[each(0..4)]
    before = run_command("board study").stdout
    write_file("twin/journal", saved_journal())
    write_file("twin/locks", "")
    expect run_command(line.replace("study", "twin")).exit_code == 0
    after = run_command("board twin").stdout

    // A second run may find the first one's line, which a kill has left unsynced.
    var is_reported = simulate(() => run_command(line)).exit_code == 0
    if each(false, true) and run_command(line).exit_code == 0 { is_reported = true }
    seed = each(0..3)
    scenarios.main_host().edit_disk(disk => disk.restart(seed))
    board = run_command("board study")
    expect board.exit_code == 0 and before != after
    expect board.stdout == after or (board.stdout == before and not is_reported)

    _ = run_command(line)
    expect run_command("board study").stdout == after and saved_study().amendments.size == 2
  })
}

test "two amendments at once act as one after the other" {
  set_time_limit(120s)
  with_study_to_amend(() => {
    write_file("rival", "g 5\nf 2\n")
    first = amendment_lines[each(0..4)]
    second = each(first, "add study rival", "extend study --samples 55", "withdraw study d e")
    scenarios.check_concurrent(first, second, reads: ["board study"])
  })
}

test "however amendments race with workers, each is kept, and the study is finished" {
  set_time_limit(120s)
  with_study_to_amend(() => {
    lines: List<Text> = [quick_line, quick_line] + amendment_lines
    ended = simulate(only: [], () => tasks.map_index(lines.size, i => {
      if i >= 2 { wait(Duration.from_ms(i * 70)) }
      run_command(lines[i])
    }))

    expect ended.all(each => each.exit_code == 0) and saved_study().amendments.size == 5
    expect saved_study().withdrawn.has_all(Set.of(["a", "b"]))

    // Reading the journal also shows that no withdrawn setting got an attempt, score or promotion.
    amend("restore study a b c")
    expect run_command(quick_line).exit_code == 0
    expect saved_study().trials.all((_, history) => history.status() is :scored)
    expect scores()[0] == "{final_scores[0]} e=-10 f=-11" and scores()[2].starts_with("b=-36")
  })
}
