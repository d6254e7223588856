// `init`: the plan that it saves, what it refuses, and what a crash or a race leaves.
import tasks
import server/scenarios { CommandResult, read_file, run_command, write_file }
import ../main {
  failure, final_scores, init_line, quick_line, remove_file, saved_study, scores, with_study,
  with_tool, work_line,
}

with scenarios

test "init saves the plan, and won't replace it" {
  with_tool(() => {
    expect run_command(init_line) == CommandResult {}
    expect run_command("init study settings --samples 5") == failure(`"study" already has a study`)
    expect saved_study().plan.samples == [10, 20, 40]
    expect saved_study().plan.settings.get("b") == "4"
  })
}

test "init refuses a bad plan, and warns of a level that may not be reached" {
  with_tool(() => {
    expect run_command("init study settings --samples 20,10").exit_code == 2
    expect run_command("init study settings --samples 10 --one-in 1").exit_code == 2
    expect run_command("init study lost --samples 10") == failure(`"lost": no such file or folder`)
    write_file("twice", "a\na\n")
    expect run_command("init study twice --samples 10")
      == failure(`"twice": line 2: there's already a setting named a`)
    expect read_file("study/journal") is none

    expect run_command("init study settings --samples 1,2,3")
      == CommandResult { stderr: "halving: so few settings may not get beyond level 2\n" }
  })
}

test "a file that improves from line to line doesn't get most settings promoted" {
  with_tool(() => {
    write_file("sweep", List.filled_by(30, i => "s{i} {i}\n").join(""))
    expect run_command("init study sweep --samples 1,2").exit_code == 0
    expect run_command(quick_line).exit_code == 0
    expect 10 <= saved_study().levels[1].results.size <= 15
  })
}

test "init doesn't empty or remove files that the folder already had" {
  with_tool(() => {
    name = each("locks", "journal.new")
    write_file(name, "notes\n")
    _ = run_command("init . settings --samples 10")
    expect read_file(name) == "notes\n"
  })
}

test "init makes a study that works or refuses, and either way keeps what was there" (
  contents: List<u8>,
) {
  with_tool(() => {
    name = each("journal", "locks") + each("", ".new", ".tmp", ".bak", "~")
    write_file("study/{name}", contents)
    made = run_command(init_line)
    if name != "journal" or not contents.is_empty() {
      expect scenarios.read_file_bytes("study/{name}") == contents
    }

    // A killed init may leave an empty `locks`, and a worker an empty journal.
    is_in_the_way = name is "journal" | "locks" and not contents.is_empty()
    expect made.exit_code == if is_in_the_way { 1 } else { 0 }
    expect run_command("board study").exit_code == made.exit_code
  })
}

test "init starts afresh where a study's journal was removed" {
  with_study(() => {
    expect run_command(quick_line).exit_code == 0
    remove_file("study/journal")
    expect run_command(init_line) == CommandResult {}
    expect run_command("board study") is CommandResult { exit_code: 0, stderr: "", .. }
  })
}

test "whatever fails in init, running it again leaves a whole study" {
  with_tool(() => {
    _ = simulate(() => run_command(init_line))
    _ = run_command(init_line)
    expect saved_study().trials.size == 4
  })
}

test "a study that init has reported survives a power cut" (seed: u8) {
  with_study(() => {
    scenarios.main_host().edit_disk(disk => disk.restart(seed))
    expect run_command(work_line).exit_code == 0 and scores() == final_scores
  })
}

test "when two inits race, one succeeds, and the study is that one's" {
  with_tool(() => {
    ended = simulate(
      only: [],
      () => tasks.map_index(2, i => run_command("init study settings --samples {i + 1}")),
    )
    winner = saved_study().plan.samples[0] - 1
    expect ended[winner] == CommandResult {}
    expect ended[1 - winner] == failure(`"study" already has a study`)
  })
}
