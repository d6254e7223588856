// Which evaluators a study lets in: other commands, edited files and `--equivalent`.
import exec
import server/scenarios { CommandResult, run_command, start_command, wait, write_file }
import ../main {
  failure, hold_journal, outcomes, remove_file, saved_journal, score_count, scores, with_study,
  work_line,
}
import ../records

with scenarios

// A script's versions differ only in their last byte. At version 0, it's missing.
type Version = Int where 0 <= it <= 3

// What a word of an evaluator's command names.
type Named = script(Version) | folder | unreadable

// A file that's there already is edited in place, and so keeps its inode.
fn put(path: Str, named: Named) {
  if named is :script(0) | :folder { remove_file(path) }
  scenarios.main_host().edit_disk(disk => {
    _ = disk.folders.swap_remove(path)
    disk.denied.retain(each => each != path)
    if named is :folder { disk.folders[path] = true }
    if named is :unreadable { disk.denied.push(path) }
  })

  if named is :unreadable { write_file(path, "secret") }
  if named is :script(version) and version > 0 { write_file(path, "print {version}") }
}

fn edited_failure(files: Str) -> CommandResult {
  failure(
    "this study's evaluator has other contents in {files}. If yours scores the same, pass --equivalent"
  )
}

test "another evaluator's scores aren't mixed in by accident" {
  with_study(() => {
    first = start_command(work_line)
    wait(each(5s, 15s))
    expect run_command("work study evaluate v2")
      == failure("this study's evaluator is evaluate. If yours scores the same, pass --equivalent")

    expect run_command("work --equivalent study evaluate v2").exit_code == 0
    expect run_command("work study evaluate v2").exit_code == 0
    expect first.wait_for_exit(1s) == 0
  })
}

test "a script with other contents is another evaluator, though its command is the same" {
  with_study(() => {
    write_file("ev.py", "print(0.5)")
    first = start_command("work study evaluate ev.py")
    wait(15s)
    first.signal(:term)
    expect first.wait_for_exit(4s) == 143

    write_file("ev.py", "print(20)")
    expect run_command("work study evaluate ev.py") == edited_failure("ev.py")
    expect scores() == ["a=-9", "", ""]
    expect run_command("work --equivalent study evaluate ev.py").exit_code == 0
  })
}

// A worker runs `evaluate ev.py data`, for long enough to get one score.
data Shift { program: Named, script: Named, input: Named, is_equivalent: Bool }
type Shifts = List<Shift> where it.size <= 5

// Before evaluators had files, a worker recorded a's score and began b.
fn write_old_attempts() {
  start = `"evaluator":["evaluate","ev.py","data"]}}`
  events = [
    `{"started":{"trial":{"setting":"a","level":1},"ticket":101,` + start,
    `{"ended":{"trial":{"setting":"a","level":1},"ticket":101,"outcome":{"scored":-9}}}` + "",
    `{"started":{"trial":{"setting":"b","level":1},"ticket":102,` + start,
  ]

  for i, event in events {
    stamp = `{"number":` + "{i + 2}" + `,"at":"2027-01-07T09:00:02.000001Z","worker":"lab:11"}`
    line = records.seal(`{"stamp":` + stamp + `,"event":` + event + "}")
    write_file("study/journal", saved_journal() + line)
  }
}

test "a worker adds a score just if its files have given one, or none have, or it's equivalent" (
  shifts: Shifts,
  is_old_study: Bool,
) {
  set_time_limit(120s)
  with_study(() => {
    if is_old_study { write_old_attempts() }
    var scorers = List<List<Version>>()
    for shift in shifts {
      put("evaluate", shift.program)
      put("ev.py", shift.script)
      put("data", shift.input)
      compared: List<Version> = [shift.program, shift.script].map(named => match named {
        :script(version) => version
        :folder | :unreadable => 0
      })

      had = score_count()
      option = if shift.is_equivalent { "--equivalent" } else { "" }
      worker = start_command("work {option} study evaluate ev.py data")
      ended = worker.wait_for_exit(15s)
      if shift.is_equivalent or scorers.is_empty() or scorers.has(compared) {
        expect ended is none and score_count() == had + 1
        scorers.push(compared)
        worker.signal(:kill)
        wait(1s)
      } else {
        expect ended == 1 and score_count() == had
        expect worker.stderr().contains("has other contents in")
      }
    }
  })
}

test "whenever its script is edited, a worker starts no further trial" (after_ms: u16) {
  set_time_limit(120s)
  with_study(() => {
    // The edit keeps the file's size, and may come in the same instant as the first write.
    put("ev.py", :script(1))
    worker = start_command("work study evaluate ev.py")
    while exec.Exec.calls.is_empty() { wait(1ms) }
    wait(Duration.from_ms(after_ms))
    begun = worker.stderr().count(": started\n")
    put("ev.py", :script(2))

    expect worker.wait_for_exit(1m) == 1
    expect worker.stderr().ends_with(edited_failure("ev.py").stderr)
    expect exec.Exec.calls.size == begun
  })
}

test "a script that's edited while its trial's start is being saved isn't run" {
  with_study(() => {
    put("ev.py", :script(1))
    scenarios.set_disk_fault(:slow(1s))
    worker = start_command("work study evaluate ev.py")
    while outcomes("a").is_empty() { wait(100ms) }
    put("ev.py", :script(2))

    expect worker.wait_for_exit(1m) == 1 and exec.Exec.calls.is_empty()
    expect worker.stderr().ends_with(edited_failure("ev.py").stderr)
    expect run_command("work study evaluate ev.py").exit_code == 0
    expect outcomes("a") == [some(:interrupted), some(:scored(-9.0))]
  })
}

test "a script that's edited while its worker waits for the journal isn't run" {
  with_study(() => {
    put("ev.py", :script(1))
    busy = start_command("work study endless")
    wait(1s)
    idle = start_command("work --equivalent study evaluate ev.py")
    wait(5m)
    idle.signal(:kill)

    // This one is idle too, until a's trial is given up.
    worker = start_command("work study evaluate ev.py")
    wait(1s)
    hold_journal(() => busy.signal(:kill), () => put("ev.py", :script(2)))
    expect worker.wait_for_exit(1m) == 1 and worker.stderr() == edited_failure("ev.py").stderr
    expect outcomes("a") == [some(:interrupted)]
  })
}

test "--equivalent doesn't cover an edit that's made during a trial" {
  with_study(() => {
    write_file("ev.sh", "echo 1")
    worker = start_command("work --equivalent study evaluate ev.sh")
    wait(5s)
    write_file("ev.sh", "echo 900")

    expect worker.wait_for_exit(5m) == 1 and scores() == ["a=-9", "", ""]
    expect worker.stderr().ends_with(edited_failure("ev.sh").stderr)
  })
}

type Edits = List<Version> where 1 <= it.size <= 5

test "however its files are edited, a worker scores just with versions that are known or vouched for" (
  earlier: Version?,
  at_start: Version,
  edits: Edits,
) {
  set_time_limit(120s)
  with_study(() => {
    path = each("evaluate", "ev.py")
    var scorers = List<Version>()
    if earlier is some(version) {
      put(path, :script(version))
      first = start_command("work study evaluate ev.py")
      wait(15s)
      first.signal(:kill)
      scorers.push(version)
    }

    // The first edit comes before the worker has read the journal, and each other during a trial.
    option = each("", "--equivalent")
    put(path, :script(at_start))
    worker = hold_journal(
      () => start_command("work {option} study evaluate ev.py"),
      () => put(path, :script(edits[0])),
    )

    wait(5s)
    for at, version in edits {
      is_vouched = option != "" and version == at_start
      if not (is_vouched or scorers.is_empty() or scorers.has(version)) {
        expect worker.exit_code() == 1 and worker.stderr().ends_with(edited_failure(path).stderr)
        break
      }

      expect worker.exit_code() is none
      scorers.push(version)
      if edits.get(at + 1) is some(next) { put(path, :script(next)) }
      wait(11s)
    }

    expect score_count() == scorers.size
  })
}
