// `locks` is replaced, which leaves attempts unknown until someone passes `--reclaim`.
import io
import server/scenarios { CommandResult, read_file, run_command, start_command, wait, write_file }
import ../main {
  hold_journal, outcomes, remove_file, replace_locks, scores, unknown_failure, with_study,
  with_tool, work_line,
}
import ../records

with scenarios

test "a trial isn't run twice at once when its locks file is replaced" {
  with_study(() => {
    first = start_command("work study slow")
    wait(1s)
    replace_locks()

    second = run_command("{work_line} --equivalent")
    expect outcomes("a") == [none]
    expect second.exit_code == 1 and second.stderr.ends_with(unknown_failure(["a"]))

    expect first.wait_for_exit(1h) == 0
    expect outcomes("a") == [some(:scored(-9.0))]
  })
}

test "reclaim gives up the attempts that are unknown when it starts, and no others" {
  with_study(() => {
    gone = start_command("work study endless")
    wait(1s)
    gone.signal(:kill)
    replace_locks()
    _ = start_command("work study endless")
    wait(1s)

    // It waits for b, until that's unknown too.
    reclaimer = start_command("{work_line} --reclaim --equivalent")
    expect reclaimer.wait_for_exit(5m) is none
    expect outcomes("a") == [some(:interrupted), some(:scored(-9.0))] and outcomes("b") == [none]

    replace_locks()
    expect reclaimer.wait_for_exit(1s) == 1 and reclaimer.stderr().ends_with(unknown_failure(["b"]))
    expect outcomes("b") == [none]
  })
}

test "reclaim spares an attempt that became unknown while it waited for the journal" {
  with_study(() => {
    _ = start_command("work study endless")
    wait(1s)
    hold_journal(
      () => { _ = start_command("{work_line} --reclaim --equivalent") },
      () => replace_locks(),
    )
    wait(5m)
    expect outcomes("a") == [none] and outcomes("b") == [some(:scored(-6.0))]
  })
}

test "a worker keeps its receipt in the new locks file, and needs none to record a score" {
  with_study(() => {
    worker = start_command(work_line)
    wait(1s)
    replace_locks()
    wait(15s)
    expect read_file("study/locks") == records.seal(4.zero_pad(20))

    remove_file("study/locks")
    expect worker.wait_for_exit(1m) == 1 and scores() == ["b=-6 a=-9", "", ""]
  })
}

// `is_copy` keeps the old file's bytes, as a tool that syncs the folder would.
type Upset = start_worker | kill(which: u8) | replace_locks(is_copy: Bool) | power_cut
type Upsets = List<Upset> where it.size <= 10

// A worker whose evaluator never ends. `locks` is the inode of the file that its trial began under.
data Runner { process: scenarios.HostProcess, locks: Int }

// A simulated disk keeps no time of birth, so a file that gets an old one's inode can't be told
// from it. test/locks.sh tries that on a real disk.
fn locks_inode() -> Int {
  scenarios.main_host().run_function(() => io.stat("study/locks"))?.inode else panic("it's missing")
}

test "a trial is started again just if its worker is dead and its locks file is still there" (
  upsets: Upsets,
) {
  set_time_limit(120s)
  with_tool(() => {
    // There are enough of these that no worker is idle.
    write_file("settings", List.filled_by(10, i => "s{i} {i}\n").join(""))
    expect run_command("init study settings --samples 1 --in-order") == CommandResult {}

    // `latest` has each begun setting's last runner, unless that was given up.
    var latest = List<Runner?>(), attempts = List.filled(10, 0), locks = locks_inode()
    for upset in upsets {
      match upset {
        :start_worker => {
          for edit runner in latest {
            if runner is some(had) and had.locks == locks and had.process.exit_code() is not none {
              runner = none
            }
          }

          setting = latest.find_where(runner => runner is none) else latest.size
          latest.grow_to(setting + 1, none)
          latest[setting] = Runner { process: start_command("work study endless"), locks }
          attempts[setting] += 1
        }
        :kill(which) => if latest.get(Int(which) % 4) is some(some(runner)) {
          if runner.process.exit_code() is none { runner.process.signal(:kill) }
        }
        :replace_locks(is_copy) => {
          replace_locks(if is_copy { read_file("study/locks") else "" } else { "" })
          scenarios.main_host().run_function(() => io.sync_all(["study/locks", "study"]))
          locks = locks_inode()

          // An inode is used again only once every attempt under it has died.
          for runner in latest {
            if runner is some(had) and had.locks == locks {
              expect had.process.exit_code() is not none
            }
          }
        }
        :power_cut => scenarios.power_loss()
      }

      wait(1s)
      expect List.filled_by(10, i => outcomes("s{i}").size) == attempts
    }

    board = run_command("board study").stdout
    for setting, runner in latest {
      status = match runner {
        some(had) if had.locks != locks => "unknown, as locks was replaced"
        some(had) if had.process.exit_code() is none => "running"
        else => "interrupted"
      }

      expect board.lines().any(line => line.contains(" s{setting} ") and line.contains(status))
      expect run_command("why study s{setting}").stdout.lines().last()?.contains(status) == true
    }
  })
}
