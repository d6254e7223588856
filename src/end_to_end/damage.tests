// Torn writes, damage to saved lines, and the warning that saved lines are lost.
import io
import server/scenarios { CommandResult, run_command, write_file }
import ../main {
  amend, failure, final_scores, quick_line, saved_journal, scores, with_study, work_line,
}

with scenarios

fn loss_warning(lines: Int, saved: Int) -> Text {
  "halving: the journal has only {lines} of the {saved} lines that were saved in it\n"
}

test "a torn last line is removed, and other damage is left for a person" {
  with_study(() => {
    write_file("study/journal", saved_journal() + `0badf00d {"stamp":`)
    worked = run_command(work_line)
    expect worked.stderr.starts_with("halving: removed a torn record at line 2 of the journal\n")
    expect scores() == final_scores

    damaged = saved_journal().replace(`"scored":-9`, `"scored":99`)
    write_file("study/journal", damaged)
    expect run_command(each(work_line, "board study", "best study", "why study a"))
      == failure("the journal is damaged at line 3: its checksum is wrong")
    expect saved_journal() == damaged
  })
}

test "a torn write needs no person, even after a restore or without a receipt" {
  with_study(() => {
    backup = saved_journal()
    expect run_command(quick_line).exit_code == 0
    match each("as it is", "restored", "no receipt", "torn receipt") {
      "restored" => {
        write_file("study/journal", backup)
        expect run_command("work study broken").exit_code == 1
      }
      "no receipt" => write_file("study/locks", "")
      "torn receipt" => write_file("study/locks", "0badf00d 00000000000000000099\n")
      else => {}
    }

    write_file("study/journal", saved_journal() + each(`0badf00d {"stamp":`, "\u{0}\u{0}}\n"))
    expect run_command("board study") is CommandResult { exit_code: 0, stderr: "", .. }
    worked = run_command(quick_line)
    expect worked.exit_code == 0 and worked.stderr.starts_with("halving: removed a torn record")
    expect scores() == final_scores
  })
}

test "saved records at the journal's end aren't taken for a torn write" {
  with_study(() => {
    expect run_command(work_line).exit_code == 0
    whole = saved_journal()

    // An editor drops the last newline, or the disk loses a block with several lines in it.
    damaged = each(whole.trim_end(), whole[..whole.size - 1000] + "\u{0}".repeat(1000))
    write_file("study/journal", damaged)
    ran = run_command(each(work_line, "board study"))
    expect ran.exit_code == 1 and ran.stderr.starts_with("halving: the journal is damaged at line")
    expect saved_journal() == damaged
  })
}

// `from_end` and `size` count bytes, and `kept` counts lines.
type Mishap = overwrite(from_end: u16, size: u16, byte: u8) | cut(size: u16) | restore(kept: u8)

fn after_mishap(journal: Str, mishap: Mishap) -> List<u8> {
  var bytes = copy journal.bytes
  match mishap {
    :overwrite(from_end, size, byte) => {
      start = bytes.size - 1 - Int(from_end) % bytes.size
      for at in start..=min(start + Int(size), bytes.size - 1) { bytes[at] = byte }
    }
    :cut(size) => bytes.truncate(bytes.size - 1 - Int(size) % bytes.size)
    :restore(kept) => {
      lines = journal.lines()
      bytes.truncate(lines[..=Int(kept) % lines.size].sum(line => line.size + 1))
    }
  }

  bytes
}

test "whatever happens to saved records, no command passes over it or removes them" (
  mishap: Mishap,
) {
  set_time_limit(120s)
  with_study(() => {
    expect run_command(quick_line).exit_code == 0
    whole = saved_journal()
    left = after_mishap(whole, mishap)
    if left == whole.bytes { return }

    write_file("study/journal", left)
    ran = run_command(each(quick_line, "board study", "best study", "why study a"))
    if left.ends_with("\n") and whole.bytes.starts_with(left) {
      // This is what restoring a backup leaves, so the study goes on from there.
      lines = left.count(byte => byte == '\n')
      expect ran.exit_code == 0 and ran.stderr.starts_with(loss_warning(lines, 18))
      expect saved_journal().bytes.starts_with(left)
    } else {
      expect ran.exit_code == 1 and ran.stdout == ""
      expect ran.stderr.starts_with("halving: the journal is damaged at line")
      expect scenarios.read_file_bytes("study/journal") == left
    }
  })
}

test "a typo doesn't end the warning that saved lines are gone" {
  with_study(() => {
    backup = saved_journal()
    amend("withdraw study b")
    write_file("study/journal", backup)
    expect run_command("best study").stderr == loss_warning(1, 2)
    expect run_command("withdraw study typo").exit_code == 1
    expect run_command("best study").stderr == loss_warning(1, 2)
  })
}

// Each is run on a finished study, whose journal has lost a withdrawal of a.
table Sequel        | line: Str                         | exit_code: Int | ends_warning: Bool {
  board             | "board study"                     | 0              | false
  best              | "best study"                      | 0              | false
  why               | "why study a"                     | 0              | false
  init              | "init study settings --samples 1" | 1              | false
  add_nothing       | "add study settings"              | 0              | false
  add_clash         | "add study clash"                 | 1              | false
  extend_too_little | "extend study --samples 5"        | 1              | false
  withdraw_typo     | "withdraw study typo"             | 1              | false
  restore_nothing   | "restore study b"                 | 0              | false
  other_worker      | "work study other"                | 1              | false
  other_reclaimer   | "work --reclaim study other"      | 1              | false
  add               | "add study more"                  | 0              | true
  withdraw          | "withdraw study c"                | 0              | true
  idle_worker       | "work study quick"                | 0              | true
  idle_reclaimer    | "work --reclaim study quick"      | 0              | true
}

fn with_lost_withdrawal(scene: fn()) {
  with_study(() => {
    write_file("clash", "a 2\n")
    write_file("more", "e 0\n")
    expect run_command(quick_line).exit_code == 0
    backup = saved_journal()
    amend("withdraw study a")
    write_file("study/journal", backup)
    scene()
  })
}

test "every command warns once of lost lines, until an amendment is recorded or a worker is let in" (
  sequels: List<Sequel>,
) {
  set_time_limit(120s)
  with_lost_withdrawal(() => {
    var is_owed = true
    for sequel in sequels.first_items(8) + [Sequel.best] {
      ran = run_command(sequel.line)
      expect ran.exit_code == sequel.exit_code
      expect ran.stderr.count("that were saved")
        == if is_owed and sequel is not :init { 1 } else { 0 }
      if sequel.ends_warning { is_owed = false }
    }
  })
}

test "an amendment that the disk won't take leaves the warning of lost lines" {
  with_lost_withdrawal(() => {
    journal = saved_journal()
    limit = journal.size + each(0, 10)
    scenarios.main_host().edit_disk(disk => { disk.max_file_size = limit })
    expect run_command("withdraw study c").exit_code == 1 and saved_journal() == journal
    expect run_command("best study").stderr == loss_warning(18, 19)
  })
}

test "whatever fails in the first amendment after a restore, the study needs no person" {
  set_time_limit(120s)
  with_lost_withdrawal(() => {
    scenarios.main_host().run_function(() => io.sync_all(["study/journal", "study/locks"]))
    _ = simulate(() => run_command("withdraw study c"))
    expect run_command("withdraw study c").exit_code == 0
    expect run_command("best study") is CommandResult { exit_code: 0, stderr: "", .. }
  })
}
