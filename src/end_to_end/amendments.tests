// `add` and `extend`, and that every amendment happens whole or not at all.
import exec
import tasks
import server/scenarios { CommandResult, run_command, start_command, wait, write_file }
import ../main {
  amend, failure, final_scores, first_tries, quick_line, saved_journal, saved_study, scores,
  with_study, with_tool, work_line,
}
import ../plans

with scenarios

test "a running worker tries added settings after the untried ones, and ranks them together" {
  with_study(() => {
    worker = start_command(work_line)
    wait(1s)
    write_file("more", "# grown\nf 0\n b\t4 \ne 9\n")
    expect run_command("add study more --in-order")
      == CommandResult { stdout: "Added 2, skipped 1.\n" }

    expect worker.wait_for_exit(5m) == 0 and first_tries(worker.stderr()) == "a b c d f e"
    expect scores() == ["e=-1 b=-6 c=-7 d=-8 a=-9 f=-10", "e=-11 b=-16 c=-17", "e=-31 b=-36"]
  })
}

test "added settings are shuffled among themselves, as init would shuffle them" {
  with_study(() => {
    sweep = List.filled_by(10, i => "s{i} {i}\n").join("")
    write_file("sweep", sweep)
    write_file("grown", "a 1\nb 4\n{sweep}")
    expect run_command("add study grown").stdout == "Added 10, skipped 2.\n"

    shuffled = plans.shuffled(plans.parse_settings(sweep)).keys()
    expect not shuffled.is_sorted()
    expect first_tries(run_command(quick_line).stderr) == "a b c d {shuffled.join(" ")}"
  })
}

test "a file that's refused, or has nothing new, leaves the journal as it was" {
  with_study(() => {
    journal = saved_journal()
    (listing, expected) = each(
      ("a 1\nd 2\n", CommandResult { stdout: "Added 0, skipped 2.\n" }),
      ("e 5\nb 5\n", failure("the study already has a setting named b, with other parameters")),
      ("e 5\nb\n", failure("the study already has a setting named b, with other parameters")),
      ("e 5\ne 5\n", failure(`"more": line 2: there's already a setting named e`)),
      ("# none\n", failure(`"more": there are no settings in it`)),
    )
    write_file("more", listing)
    expect run_command("add study more") == expected and saved_journal() == journal
    expect run_command("add . settings") == failure(`"." has no study in it`)
  })
}

test "a study that's extended, running or finished, promotes from the scores that it has" {
  with_tool(() => {
    expect run_command("init study settings --samples 10 --one-in 2 --in-order") == CommandResult {}
    worker = start_command(work_line)
    is_finished = worker.wait_for_exit(each(35s, 5m)) == 0
    expect run_command("extend study --samples 20,40") == CommandResult {}

    if is_finished { expect run_command(work_line).exit_code == 0 }
    expect worker.wait_for_exit(5m) == 0 and scores() == final_scores
    expect exec.Exec.calls.count(call => call[0] == "evaluate") == 7
  })
}

test "extend refuses sizes that don't go on rising, and warns as init does" {
  with_study(() => {
    journal = saved_journal()
    for sizes in ["90,80", "0", "x", "80,", "20,10"] {
      expect run_command("extend study --samples {sizes}")
        == run_command("init other settings --samples {sizes}")
      expect run_command("extend study --samples {sizes}").exit_code == 2
    }

    expect run_command("extend study --samples {each(30, 40)},80")
      == failure("--samples has to start above 40, the study's largest size")
    expect saved_journal() == journal

    expect run_command("extend study --samples 41")
      == CommandResult { stderr: "halving: so few settings may not get beyond level 3\n" }
    expect saved_study().plan.samples == [10, 20, 40, 41]
  })
}

const amendment_lines: List<Text> = [
  "add study more --in-order",
  "extend study --samples 50,60",
  "withdraw study a b c --reason why",
  "restore study c d",
]

fn with_study_to_amend(scene: fn()) {
  with_study(() => {
    write_file("more", "a 1\ne 0\nf -1\n")
    amend("withdraw study c d")
    scene()
  })
}

test "whatever fails, an amendment is whole or absent, and one that succeeded is saved" {
  set_time_limit(120s)
  with_study_to_amend(() => {
    line = amendment_lines[each(0..4)]
    before = run_command("board study").stdout
    write_file("twin/journal", saved_journal())
    write_file("twin/locks", "")
    expect run_command(line.replace("study", "twin")).exit_code == 0
    after = run_command("board twin").stdout

    // A second run may find the first one's line, which a kill has left unsynced.
    var is_reported = simulate(() => run_command(line)).exit_code == 0
    if each(false, true) and run_command(line).exit_code == 0 { is_reported = true }
    seed = each(0..3)
    scenarios.main_host().edit_disk(disk => disk.restart(seed))
    board = run_command("board study")
    expect board.exit_code == 0 and before != after
    expect board.stdout == after or (board.stdout == before and not is_reported)

    _ = run_command(line)
    expect run_command("board study").stdout == after and saved_study().amendments.size == 2
  })
}

test "two amendments at once act as one after the other" {
  set_time_limit(120s)
  with_study_to_amend(() => {
    write_file("rival", "g 5\nf 2\n")
    first = amendment_lines[each(0..4)]
    second = each(first, "add study rival", "extend study --samples 55", "withdraw study d e")
    scenarios.check_concurrent(first, second, reads: ["board study"])
  })
}

test "however amendments race with workers, each is kept, and the study is finished" {
  set_time_limit(120s)
  with_study_to_amend(() => {
    lines: List<Text> = [quick_line, quick_line] + amendment_lines
    ended = simulate(only: [], () => tasks.map_index(lines.size, i => {
      if i >= 2 { wait(Duration.from_ms(i * 70)) }
      run_command(lines[i])
    }))

    expect ended.all(each => each.exit_code == 0) and saved_study().amendments.size == 5
    expect saved_study().withdrawn.has_all(Set.of(["a", "b"]))

    // Reading the journal also shows that no withdrawn setting got an attempt, score or promotion.
    amend("restore study a b c")
    expect run_command(quick_line).exit_code == 0
    expect saved_study().trials.all((_, history) => history.status() is :scored)
    expect scores()[0] == "{final_scores[0]} e=-10 f=-11" and scores()[2].starts_with("b=-36")
  })
}
