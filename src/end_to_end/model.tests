// Compares whole studies, with their logs and reports, with a plain model.
import server/scenarios { CommandResult, run_command, start_command, wait, write_file }
import ../main { amend, fickle_score, with_tool }

with scenarios

type Qualities = List<u8> where 1 <= it.size <= 12
data ModelResult { setting: Int, score: Int, note: Text = "" }

// A study with one worker, as the spec and the notes describe it, with none of the program's code.
// A trial is a setting's number and a level. `ranked` has each level's results, best first, and
// `open` the trials that have no score, oldest first.
data Model {
  one_in: Int,
  lower_is_better: Bool,
  qualities: List<u8> = [],
  ranked: List<List<ModelResult>> = [[], [], []],
  open: List<(Int, Int)> = [],
  begun: List<(Int, Int)> = [],
  running: (Int, Int)? = none,
  withdrawn: Set<Int> = Set(),
  log: Text = "",
}

fn Model.add(edit self, quality: u8) {
  @open.push((@qualities.size, 1))
  @qualities.push(quality)
}

fn Model.settings_file(self) -> Text {
  List.filled_by(@qualities.size, i => "s{i} {@qualities[i]}\n").join("")
}

fn Model.choose(edit self) -> (Int, Int)? {
  open = @open.filter(each => not @withdrawn.has(each.0))
  if open.first_where(each => each.1 > 1 or @begun.has(each)) is some(owed) { return owed }
  for level in reverse 1..@ranked.size {
    edit results = @ranked[level - 1]
    top = results[..results.size / @one_in]
    at = top.find_where(each => each.note == "" and not @withdrawn.has(each.setting)) else continue
    results[at].note = "promoted at rank {at + 1} of {results.size}"
    @log.add("s{results[at].setting} at level {level}: {results[at].note}\n")
    @open.push((results[at].setting, level + 1))
    return (results[at].setting, level + 1)
  }

  open.first()
}

// Ends the trial that's running, and starts the next. Returns false if there's none.
fn Model.advance(edit self) -> Bool {
  if @running is some((setting, level)) {
    if @withdrawn.has(setting) {
      @log.add("s{setting} at level {level}: interrupted, with no score\n")
    } else {
      score = fickle_score(@qualities[setting], level)
      @log.add("s{setting} at level {level}: scored {score}\n")
      @open.retain(each => each != (setting, level))
      @ranked[level - 1].push(ModelResult { setting, score })
      @ranked[level - 1].sort_by(each => if @lower_is_better { each.score } else { -each.score })
    }
  }

  @running = @choose()
  next = @running else return false
  @begun.push(next)
  @log.add("s{next.0} at level {next.1}: started\n")
  true
}

// Each setting goes by its score at the highest level where it has one. A level's number is its
// sample size, and a larger sample comes first.
fn Model.shortlist(self) -> List<Text> {
  var latest = List<(Int, Int)>()
  for setting in 0..@qualities.size {
    if @withdrawn.has(setting) { continue }
    for index, results in reverse @ranked {
      place = results.find_where(each => each.setting == setting) else continue
      latest.push((index + 1, place))
      break
    }
  }

  latest.sorted_by(((level, place)) => (-level, place)).map(((level, place)) => {
    scored = @ranked[level - 1][place]
    "s{scored.setting}\t{scored.score}\t{level}\t{@qualities[scored.setting]}\n"
  })
}

fn init_with_model(qualities: [u8], lower_is_better: Bool) -> Model {
  var model = Model { one_in: each(2, 3), lower_is_better }
  for quality in qualities { model.add(quality) }
  write_file("settings", model.settings_file())
  flags = "--one-in {model.one_in}{if lower_is_better { " --lower-is-better" } else { "" }}"
  expect run_command("init study settings --samples 1,2,3 --in-order {flags}").exit_code == 0
  model
}

// Returns the lines that begin with a rank, with one space between their words.
fn ranked_lines(report: Str) -> List<Text> {
  report.lines()
    .filter(line => line.words().first()?.to_int() is not none)
    .map(line => line.words().list().join(" "))
}

fn expect_shortlist(model: Model) {
  lines = model.shortlist()
  expect run_command("best study") == CommandResult { stdout: lines.first_items(10).join("") }
  expect run_command("best study --top 3").stdout == lines.first_items(3).join("")
}

fn expect_reports(model: Model) {
  expect_shortlist(model)

  var rows = List<Text>()
  for results in reverse model.ranked {
    for at, each in results {
      mark = if model.withdrawn.has(each.setting) { "withdrawn" } else { "" }
      status = [each.note, mark].filter(part => part != "").join(", ")
      row = "{at + 1} s{each.setting} {each.score} {status}"
      rows.push("{row.trim()} {model.qualities[each.setting]}")
    }
  }

  board = run_command("board study").stdout
  expect board.starts_with(if model.lower_is_better { "Lower" } else { "Higher" })
  expect ranked_lines(board) == rows
  expect board.lines().count(line => line.trim().starts_with("- ")) == model.open.size

  for setting in 0..model.qualities.size {
    why = run_command("why study s{setting}").stdout
    promotions = model.ranked.filter_map(results => {
      own = try results.first_where(each => each.setting == setting)
      "{try own.note.words().get(3)} s{setting} {own.score} <- this one"
    })

    expect ranked_lines(why).filter(line => line.ends_with("<- this one")) == promotions
    expect why.contains("withdrawn now") == model.withdrawn.has(setting)
  }
}

test "a study's log, board and evidence agree with a plain model" (
  qualities: Qualities,
  lower_is_better: Bool,
) {
  set_time_limit(120s)
  with_tool(() => {
    var model = init_with_model(qualities, lower_is_better)
    while model.advance() {}
    expect run_command("work study fickle") == CommandResult { stderr: model.log }
    expect_reports(model)
  })
}

// `work` lets that many more trials start, with a new worker if the last has finished.
type Change = add(u8) | extend | withdraw(u8) | withdraw_running | restore(u8) | work(u8)
type Changes = List<Change> where it.size <= 16

// Amends both the study and its model.
fn make_change(edit model: Model, change: Change) {
  match change {
    :add(quality) => {
      skipped = model.qualities.size
      model.add(quality)
      write_file("settings", model.settings_file())
      expect run_command("add study settings").stdout == "Added 1, skipped {skipped}.\n"
    }
    :extend => {
      model.ranked.push([])
      expect run_command("extend study --samples {model.ranked.size}").exit_code == 0
    }
    :withdraw(which) => {
      model.withdrawn.add(Int(which) % model.qualities.size)
      amend("withdraw study s{Int(which) % model.qualities.size}")
    }
    :withdraw_running => if model.running is some((setting, _)) {
      model.withdrawn.add(setting)
      amend("withdraw study s{setting}")
    }
    :restore(which) => {
      setting = model.withdrawn.keys().get(Int(which) % 2) else 0
      model.withdrawn.swap_remove(setting)
      amend("restore study s{setting}")
    }
    :work(_) => {}
  }
}

test "however a study is amended, running or finished, it agrees with the plain model" (
  qualities: Qualities,
  changes: Changes,
) {
  set_time_limit(120s)
  with_tool(() => {
    var model = init_with_model(qualities, false), workers = List<scenarios.HostProcess>()
    for change in changes + [Change.work(255)] {
      make_change(edit model, change)
      is_stopped = model.running is some((setting, _)) and model.withdrawn.has(setting)
      steps = if change is :work(count) { Int(count) + 1 } else if is_stopped { 1 } else { 0 }
      if steps == 0 { continue }

      if model.running is none {
        model.log = ""
        workers.push(start_command("work study fickle"))
      }

      for _ in 0..steps {
        if not model.advance() { break }
      }

      worker = workers[workers.size - 1]
      while worker.stderr().size < model.log.size and worker.exit_code() is none { wait(1s) }
      if model.running is none { expect worker.wait_for_exit(1s) == 0 }
      expect worker.stderr() == model.log
      expect_shortlist(model)
    }

    expect_reports(model)
  })
}
