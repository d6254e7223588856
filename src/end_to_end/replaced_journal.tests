// The journal is restored, replaced or removed under running workers. Those that knew lines which
// it has lost stop, and the others wait for any attempt that it has lost.
import exec
import io
import sim
import server/scenarios { CommandResult, read_file, run_command, start_command, wait, write_file }
import ../helpers { trial }
import ../main {
  Few, Replacement, amend, expect_finished, final_scores, init_line, quick_line, remove_file,
  replace_journal, replaced_failure, replacement_for, saved_journal, saved_study, score_count,
  scores, with_study, work_line,
}

with scenarios

const waiting_note = "halving: waiting for an attempt that the journal has lost to end\n"

test "a worker stops if the journal is restored under it, whether it's busy or idle" {
  with_study(() => {
    amend("withdraw study b c d")
    backup = saved_journal()
    both = List.filled_by(2, _ => start_command(work_line))
    wait(5s)
    write_file("study/journal", backup)

    for worker in both {
      expect worker.wait_for_exit(1m) == 1 and worker.stderr().ends_with(replaced_failure)
    }

    expect saved_journal() == backup and exec.Exec.calls.size == 1
  })
}

test "a worker that's left from an old study stays out of the new one" {
  with_study(() => {
    leftover = start_command("work study fickle")
    wait(5s)
    remove_file("study/journal")
    remove_file("study/locks")
    expect run_command(init_line) == CommandResult {}

    expect leftover.wait_for_exit(5m) == 1 and leftover.stderr().ends_with(replaced_failure)
    expect run_command("best study") == CommandResult {}
    expect run_command(work_line).exit_code == 0 and scores() == final_scores
  })
}

test "whatever replaces its journal, a worker goes on just if that begins with all that it knew" (
  trials_done: Few,
  how: Replacement,
) {
  set_time_limit(120s)
  with_study(() => {
    worker = start_command(work_line)
    wait(5s + 11s * trials_done)
    (known, receipt) = (saved_journal(), read_file("study/locks"))
    replacement = replacement_for(known, how)
    replace_journal(replacement, how.is_new_file)

    if replacement.starts_with(known) {
      expect worker.wait_for_exit(5m) == 0 and score_count() == 7 and exec.Exec.calls.size == 7
    } else {
      expect worker.wait_for_exit(5m) == 1 and worker.stderr().ends_with(replaced_failure)
      expect saved_journal() == replacement and read_file("study/locks") == receipt
    }
  })
}

test "at any step of a worker's turns, a whole copy doesn't stop it, and an older one does" {
  set_time_limit(120s)
  with_study(() => {
    amend("withdraw study b c d")
    backup = saved_journal()
    amend("restore study b")
    is_whole = each(true, false)
    worker = start_command(work_line)
    wait(5s)

    // It records a's score, promotes nothing, and starts b.
    operation = each(1..=110)
    wait(5900ms)
    _ = sim.pause_at_file_operation(
      operation,
      1m,
      () => wait(5s),
      _ => replace_journal(if is_whole { saved_journal() } else { backup }, true),
    )

    if is_whole {
      expect worker.wait_for_exit(5m) == 0 and scores() == ["b=-6 a=-9", "b=-16", ""]
    } else {
      expect worker.wait_for_exit(5m) == 1 and worker.stderr().ends_with(replaced_failure)
      expect saved_journal() == backup
    }

    if operation == 110 { expect worker.stderr().contains("b at level 1: started") }
  })
}

test "a journal that's restored before a command's first turn stops a worker, but no amendment" {
  with_study(() => {
    backup = saved_journal()
    amend("withdraw study a")
    line = each(work_line, "withdraw study b")

    // A shared lock lets the command read the journal, and keeps it from its turn.
    command = scenarios.main_host().run_function(() => {
      _lock = io.lock("study/journal", shared: true)
      begun = start_command(line)
      wait(1s)
      write_file("study/journal", backup)
      begun
    })

    if line == work_line {
      expect command.wait_for_exit(1s) == 1 and command.stderr() == replaced_failure
      expect saved_journal() == backup
    } else {
      expect command.wait_for_exit(1s) == 0 and saved_study().withdrawn.keys() == ["b"]
    }
  })
}

test "a worker whose journal is removed doesn't stand in the way of a new study" {
  with_study(() => {
    worker = start_command(work_line)
    wait(1s)
    remove_file("study/journal")
    expect worker.wait_for_exit(1m) == 1 and read_file("study/journal") is none
    expect worker.stderr().ends_with(`replaced or removed: "study" has no study in it` + "\n")
    expect run_command(init_line) == CommandResult {}
  })
}

test "whenever a study's file is removed, commands stop, and init can start again" (after_ms: u16) {
  set_time_limit(120s)
  with_study(() => {
    // These are more than there's work for at times, so some are idle.
    running = List.filled_by(3, _ => start_command(work_line))
    wait(Duration.from_ms(after_ms))
    path = each("study/journal", "study/locks")
    remove_file(path)
    for worker in running { expect worker.wait_for_exit(5m) is not none }
    for line in [work_line, "board study", "best study", "why study a"] {
      expect run_command(line).exit_code == 1
    }

    if path == "study/locks" {
      expect read_file(path) is none
      remove_file("study/journal")
    }

    expect run_command(init_line) == CommandResult {}
    expect run_command(quick_line).exit_code == 0 and scores() == final_scores
  })
}

test "a new worker waits for an attempt that a restore has lost, and then goes on" {
  with_study(() => {
    backup = saved_journal()
    first = start_command(work_line)
    wait(1s)
    write_file("study/journal", backup)

    second = start_command(work_line)
    wait(9s)
    expect saved_journal() == backup and exec.Exec.calls.size == 1

    expect first.wait_for_exit(2s) == 1
    expect second.wait_for_exit(5m) == 0 and scores() == final_scores
    expect second.stderr().count(waiting_note) == 1
  })
}

test "a lock that's kept after its attempt's end was recorded holds nobody up" {
  with_study(() => {
    first = start_command(work_line)
    wait(15s)
    first.signal(:term)
    expect first.wait_for_exit(4s) == 143

    // That's how it stands while a worker's log is stalled.
    ticket = saved_study().trials[trial(each("a", "b"))].attempts[0].ticket
    worked = scenarios.main_host().run_function(() => {
      locks = io.open_to_write("study/locks")
      expect Disk.lock(locks.handle, ticket, 1, :exclusive) is :done
      run_command(work_line)
    })

    expect worked.exit_code == 0 and not worked.stderr.contains(waiting_note)
  })
}

// `back_up` and `restore` are of the journal alone, and `begin_again` removes it and runs init.
type Incident = start_worker | kill(Few) | back_up | restore(Few) | begin_again | pass(Few)
type Incidents = List<Incident> where it.size <= 12

// Returns the trial whose evaluator this worker is running, going by its log.
fn trial_in_progress(worker: scenarios.HostProcess) -> Text? {
  if worker.exit_code() is not none { return none }
  log = worker.stderr()
  try (try log.lines().last()).strip_suffix(": started")
}

test "however the journal is restored, no trial runs twice at once, and the study can be finished" (
  incidents: Incidents,
) {
  set_time_limit(120s)
  with_study(() => {
    var backups: List<Text> = [saved_journal()]
    var workers: List<scenarios.HostProcess> = [start_command(work_line)]
    for incident in incidents + [Incident.start_worker, Incident.pass(3)] {
      match incident {
        :start_worker => workers.push(start_command(work_line))
        :kill(which) => if workers.get(which) is some(worker) and worker.exit_code() is none {
          worker.signal(:kill)
        }
        :back_up => backups.push(saved_journal())
        :restore(which) => replace_journal(backups[which % backups.size], which < 2)
        :begin_again => {
          remove_file("study/journal")
          expect run_command(init_line) == CommandResult {}
        }
        :pass(_) => {}
      }

      for _ in 0..=if incident is :pass(steps) { steps * 4 } else { 0 } {
        wait(1s)
        running = workers.filter_map(trial_in_progress)
        expect Set.of(running).size == running.size
      }
    }

    // Nothing has happened to the last worker, and it has only had to wait.
    last = workers[workers.size - 1]
    expect last.wait_for_exit(5m) == 0 and last.stderr().count(waiting_note) <= 1
    expect_finished()
    if not incidents.any(each => each is :restore(_) | :begin_again) {
      expect workers.all(worker => not worker.stderr().contains(waiting_note))
    }
  })
}
