// These tests run the real main on a simulated machine.
import server/scenarios { CommandResult, read_file, run_command, write_file }
import ./records { Replay }
import ./studies { Study }

const init_line = "init study settings --samples 10,20,40 --one-in 2"

fn with_tool(scene: fn()) {
  scenarios.run(main, autostart: false, files: [("settings", "a 1\nb 4\nc 3\nd 2\n")], scene)
}

fn saved_study() -> Study {
  Replay.of(read_file("study/journal") else panic("there's no journal")).study
}

fn failure(message: Str) -> CommandResult {
  CommandResult { exit_code: 1, stderr: "halving: {message}\n" }
}

test "init saves the plan, and won't replace it" with scenarios {
  with_tool(() => {
    expect run_command(init_line) == CommandResult {}
    expect run_command("init study settings --samples 5") == failure(`"study" already has a study`)
    expect saved_study().plan.samples == [10, 20, 40]
    expect saved_study().plan.settings.get("b") == "4"
  })
}

test "init refuses a bad plan, and warns of a level that may not be reached" with scenarios {
  with_tool(() => {
    expect run_command("init study settings --samples 20,10").exit_code == 2
    expect run_command("init study settings --samples 10 --one-in 1").exit_code == 2
    write_file("twice", "a\na\n")
    expect run_command("init study twice --samples 10")
      == failure(`"twice": line 2: there's already a setting named a`)
    expect read_file("study/journal") is none

    expect run_command("init study settings --samples 1,2,3")
      == CommandResult { stderr: "halving: so few settings may not get beyond level 2\n" }
  })
}

test "whatever fails in init, running it again leaves a whole study" with scenarios {
  with_tool(() => {
    _ = simulate(() => run_command(init_line))
    _ = run_command(init_line)
    expect saved_study().trials.size == 4
  })
}
