// Workers finish a study, however they race, are killed or have their evaluators fail.
import exec
import tasks
import server/scenarios { CommandResult, read_file, run_command, start_command, wait }
import ../main {
  expect_finished, failure, final_scores, outcomes, quick_line, saved_study, scores, with_study,
  with_tool, work_line,
}

with scenarios

test "one worker takes the best setting to the last level" {
  with_study(() => {
    worked = run_command(work_line)
    expect worked.exit_code == 0 and scores() == final_scores
    expect worked.stderr.contains("b at level 1: promoted at rank 1 of 2\nb at level 2: started\n")
    expect run_command(work_line) == CommandResult {}
  })
}

test "a worker needs a study" {
  with_tool(() => {
    expect run_command("work . evaluate") == failure(`"." has no study in it`)
    expect read_file("journal") is none
  })
}

test "however three workers interleave, each trial is run once" {
  set_time_limit(120s)
  with_study(() => {
    ended = simulate(only: [], () => tasks.map_index(3, _ => run_command(quick_line)))
    expect ended.all(worker => worker.exit_code == 0)
    expect_finished()
    expect exec.Exec.calls.count(call => call[0] == "quick") == saved_study().trials.size
  })
}

// Words each saved score and promotion as its worker reported it.
fn saved_events() -> List<Text> {
  var events = List<Text>()
  for index, level in saved_study().levels {
    for saved in level.results {
      which = "{saved.setting} at level {index + 1}"
      events.push("{which}: scored {saved.score}")
      if saved.promotion is some(then) {
        events.push("{which}: promoted at rank {then.rank} of {then.among}")
      }
    }
  }

  events
}

test "whatever fails, nothing that was reported is lost, and a new worker finishes" {
  set_time_limit(120s)
  with_study(() => {
    ended = simulate(() => tasks.map_index(2, _ => run_command(quick_line)))
    survived = saved_events()
    for worker in ended {
      for line in worker.stderr.lines() {
        if line.contains(": scored ") or line.contains(": promoted ") { expect survived.has(line) }
      }
    }

    expect run_command(quick_line).exit_code == 0
    expect_finished()
  })
}

test "an idle worker takes over from a killed one, however long that ran" {
  with_study(() => {
    victim = start_command("work study endless")
    wait(1s)
    survivor = start_command("{work_line} --equivalent")
    wait(2m)
    expect survivor.exit_code() is none and outcomes("a") == [none]

    victim.signal(:kill)
    expect survivor.wait_for_exit(5m) == 0 and scores() == final_scores
    expect outcomes("a") == [some(:interrupted), some(:scored(-9.0))]
  })
}

test "when several workers are killed at once, just their trials are retried" {
  with_study(() => {
    busy = List.filled_by(4, _ => {
      wait(1s)
      start_command("work study endless")
    })

    wait(1s)
    spared = each(0..4)
    for i, worker in busy {
      if i != spared { worker.signal(:kill) }
    }

    survivor = start_command("{work_line} --equivalent")
    wait(5m)
    expect survivor.exit_code() is none
    for i, setting in ["a", "b", "c", "d"] {
      if i == spared {
        expect outcomes(setting) == [none]
      } else {
        expect outcomes(setting) is [some(:interrupted), some(:scored(_))]
      }
    }
  })
}

test "a worker whose evaluator is broken or missing does no lasting harm" {
  with_study(() => {
    exec.Exec.register("text", exec.Script { runnable: false })
    (arguments, message) = each(
      ("broken", "4 of the trials failed, and a new worker would try them again"),
      ("evaluate --timeout 1s", "4 of the trials failed, and a new worker would try them again"),
      ("text", "can't run text: it isn't a program"),
    )
    worked = run_command("work study {arguments}")
    expect worked.exit_code == 1 and worked.stderr.ends_with("halving: {message}\n")
    expect scores() == ["", "", ""]
    expect run_command(work_line).exit_code == 0 and scores() == final_scores
  })
}

test "a trial that failed under one worker is retried by one that's already running" {
  with_study(() => {
    sound = start_command(work_line)
    wait(1s)
    _ = run_command("work study broken --equivalent")
    expect sound.wait_for_exit(5m) == 0
    expect outcomes("b") == [some(:failed("it exited with 3")), some(:scored(-6.0))]
    expect_finished()
  })
}

test "a new worker retries a trial, however many have failed at it before" {
  with_study(() => {
    for _ in 0..4 { expect run_command("work study broken").exit_code == 1 }
    expect outcomes("a").size == 4
    expect run_command(work_line).exit_code == 0 and scores() == final_scores
  })
}

test "a worker counts just the failures that came after it started" {
  with_study(() => {
    // The journal ends with d's failure when the sound worker starts. It's then busy with a.
    expect run_command("work study broken").exit_code == 1
    sound = start_command("work study slow")
    wait(1s)

    later_failures = each(2, 3)
    for _ in 0..later_failures {
      broken = start_command("work study broken --equivalent")
      wait(1m)
      broken.signal(:term)
    }

    expect sound.wait_for_exit(1h) == if later_failures == 2 { 0 } else { 1 }
    expect outcomes("d").size == 4
    expect (outcomes("d")[3] is some(:scored(_))) == (later_failures == 2)
  })
}
