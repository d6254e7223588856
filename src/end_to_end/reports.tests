// What `board`, `best` and `why` show, and how they share the journal with workers.
import io
import shlex
import sim
import tasks
import server/scenarios { CommandResult, read_file, run_command, start_command, wait, write_file }
import ../locks_file
import ../main {
  Replacement, expect_finished, failure, final_scores, hold_journal, outcomes, quick_line,
  replace_journal, replace_locks, replacement_for, saved_journal, scores, with_study, with_tool,
  work_line,
}
import ../records { Replay }
import ../shortlist

with scenarios

test "the board tells a running trial from a killed one, and changes nothing" {
  with_study(() => {
    worker = start_command(work_line)
    wait(1s)
    expect run_command("board study").stdout.contains("running on ")

    worker.signal(:kill)
    wait(1s)
    journal = read_file("study/journal")
    expect run_command("board study").stdout.ends_with("-  a            -  interrupted  1\n")
    expect read_file("study/journal") == journal
  })
}

test "why follows a setting to the last level" {
  with_study(() => {
    expect run_command(work_line).exit_code == 0
    expect run_command("why study b").stdout.ends_with("-36\nIt ranks 1 of 1 at the last level.\n")
    expect run_command("why study z") == failure("the study has no setting named z")
  })
}

test "best goes by what a busy or killed worker has recorded, and changes nothing" {
  with_study(() => {
    expect run_command("best study") == CommandResult {}

    // It's running b at the second level.
    worker = start_command(work_line)
    wait(25s)
    state = each("running", "killed", "unknown", "torn")
    if state != "running" { worker.signal(:kill) }
    if state == "unknown" { replace_locks() }
    if state == "torn" { write_file("study/journal", saved_journal() + "0badf00d") }
    wait(1s)

    before = (saved_journal(), read_file("study/locks"))
    expect run_command("best study") == CommandResult { stdout: "b\t-6\t10\t4\na\t-9\t10\t1\n" }
    expect (saved_journal(), read_file("study/locks")) == before
  })
}

test "best takes any whole number of 1 or more, and needs a study as board does" {
  with_study(() => {
    expect run_command(quick_line).exit_code == 0
    expect run_command("best study --top 1").stdout == "b\t-36\t40\t4\n"
    for top in ["4", "+5", "5", "99999999999999999999"] {
      expect run_command("best study --top {top}")
        == CommandResult { stdout: "b\t-36\t40\t4\nc\t-17\t20\t3\nd\t-8\t10\t2\na\t-9\t10\t1\n" }
    }

    for top in ["0", "00", "-1", "1.5", "1e3", "ten", "", "99999999999999999999x"] {
      refused = run_command("best study --top={top}")
      expect refused.exit_code == 2 and refused.stdout == "" and refused.stderr.contains("--top")
    }

    for folder in [".", "lost"] {
      expect run_command("best {folder}").exit_code == 1
      expect run_command("best {folder}") == run_command("board {folder}")
    }
  })
}

// Any text may be in a settings file, and these are the characters that a report might tidy away.
const odd_chars: List<Text> = [
  "\t",
  " ",
  "\\",
  `"`,
  "\u{7f}",
  "\u{85}",
  "\u{9b}",
  "\u{a0}",
  "\u{301}",
  "\u{200b}",
  "\u{200e}",
  "\u{2028}",
  "\u{202e}",
  "\u{feff}",
  "\u{fffd}",
]

type Piece = text(Text) | char(Char) | odd(u8)

test "whatever a setting's line has, best prints what the evaluator got, and why takes that name" (
  pieces: List<Piece>,
) {
  set_time_limit(120s)
  with_tool(() => {
    line = pieces
      .map(piece => match piece {
        :text(text) => text
        :char(char) => "{char}"
        :odd(which) => odd_chars[Int(which) % odd_chars.size]
      })
      .join("")

    // A settings file can't have the other control characters.
    write_file("settings", concat(["s", line.bytes.filter(byte => byte >= ' ' or byte == '\t')]))
    expect run_command("init study settings --samples 1") == CommandResult {}
    expect run_command("work study witness").exit_code == 0

    given = read_file("given") else panic("the evaluator has run")
    (name, some(parameters)) = given.cut('\n') else panic("it saves two lines")
    expect run_command("best study") == CommandResult { stdout: "{name}\t1\t1\t{parameters}\n" }
    expect run_command(shlex.join(["why", "study", name])).exit_code == 0
  })
}

test "however best races with workers, it lists just what they've recorded" {
  set_time_limit(120s)
  with_study(() => {
    ended = simulate(only: [], () => tasks.map_index(4, i => {
      if i < 2 { return run_command(quick_line) }
      wait(Duration.from_ms(i * 230))
      run_command("best study")
    }))

    // Each list is the one for some number of the journal's first lines.
    lines = saved_journal().lines()
    possible = List.filled_by(lines.size, last => {
      shortlist.listing(Replay.of(lines[..=last].join("\n") + "\n").study, 10)
    })

    for listed in ended[2..] {
      expect listed is CommandResult { exit_code: 0, stderr: "", .. }
      expect possible.has(listed.stdout)
    }

    expect_finished()
  })
}

test "however its journal changes at any step of a report, it shows the study before or after" (
  how: Replacement,
) {
  set_time_limit(120s)
  with_study(() => {
    expect run_command(quick_line).exit_code == 0
    replacement = replacement_for(saved_journal(), how)
    before = run_command("board study")
    operation = each(1..=36)
    (shown, replaced) = sim.pause_at_file_operation(
      operation,
      1m,
      () => run_command("board study"),
      _ => replace_journal(replacement, how.is_new_file),
    )

    if operation == 36 { expect replaced is none }  // So no operation was left out.
    expect shown == before or shown == run_command("board study")
  })
}

test "a report shows nothing of what a turn writes and then takes back" {
  with_study(() => {
    expect run_command(quick_line).exit_code == 0
    (journal, before) = (saved_journal(), run_command("board study"))
    longer = replacement_for(journal, Replacement { added: 1 })
    report = hold_journal(
      () => {
        write_file("study/journal", each(longer, longer.trim_end(), journal + "bad\nbad\n", ""))
        start_command("board study")
      },
      () => write_file("study/journal", journal),
    )

    expect report.wait_for_exit(1s) == 0
    expect CommandResult { stdout: report.stdout(), stderr: report.stderr() } == before
  })
}

test "workers that leave the journal no rest don't keep a report waiting" {
  set_time_limit(120s)
  with_tool(() => {
    write_file("settings", List.filled_by(1000, i => "s{i} {i}\n").join(""))
    expect run_command("init study settings --samples 1") == CommandResult {}
    scenarios.set_disk_fault(:slow(50ms))
    busy = List.filled_by(8, _ => start_command(quick_line))
    wait(3s)

    for _ in 0..4 {
      for line in ["best study", "board study", "why study s1"] {
        expect start_command(line).wait_for_exit(3s) == 0
      }
    }

    expect busy.all(worker => worker.exit_code() is none)
  })
}

test "a report that never gets in only delays a turn" {
  with_study(() => {
    scenarios.main_host().run_function(() => {
      locks = io.open("study/locks")
      expect Disk.lock(locks.handle, locks_file.signal_at, 1, :shared) is :done
      worker = start_command(quick_line)
      expect worker.wait_for_exit(9s) is none and outcomes("a") == []
      expect worker.wait_for_exit(5m) == 0 and scores() == final_scores
    })
  })
}
