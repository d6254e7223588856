// halving: workers that share a folder compare settings by asynchronous successive halving.
import cli
import error
import exec
import io
import sockets
import ./amendments
import ./board
import ./creation
import ./evaluators { Evaluator }
import ./evidence
import ./journals
import ./levels { OneIn, Rule }
import ./plans { Plan }
import ./queueing
import ./receipts
import ./records
import ./shortlist
import ./snapshots
import ./studies { End }
import ./tickets
import ./workers

// Every line that's added to a journal is one that the study's rules have just accepted.
claim before io.Appender.add(_, line) {
  last records.Replay.add returned accepted and line == accepted.bytes
}

// Once a study is created, only `add`, `cut_to` and `receipts.write` change what its files hold.
// The other exceptions read, open, lock, bookmark or sync them, or run the evaluator.
claim never uses files except [
  creation.create_study,
  io.Appender.add,
  io.Appender.cut_to,
  receipts.write,
  files.read,
  io.Folder.open_to_edit,
  io.Folder.open_to_write,
  io.Folder.open_appender,
  io.File.lock,
  io.File.unlock,
  tickets.hold_new,
  queueing.lock_for_report,
  io.Appender.into_bookmark,
  io.Appender.sync,
  io.File.sync,
  io.Folder.sync,
  exec.run_streaming,
]

claim never uses io.Appender.cut_to except [journals.Journal.begin_turn]

// Every score that's recorded is one that the evaluator gave for that trial.
claim before records.Replay.add(_, event) {
  if event is :ended(End { trial, outcome: :scored(score), .. }) {
    any Evaluator.run(_, _, ran, _) returned :scored(given) {
      ran == trial and identical(given, score)
    }
  }
}

// Compares settings by asynchronous successive halving.
type Halving =
  | init(study: cli.File, settings: cli.File, Init)  // create a study in a shared folder
  | work(study: cli.File, evaluator: Text, args: List<Text>, Work)  // run trials to the end
  | board(study: cli.File)  // print the leaderboard
  | best(study: cli.File, Best)  // print a short list of the best settings
  | why(study: cli.File, setting: Text)  // print the evidence for a setting
  | add(study: cli.File, settings: cli.File, Add)  // add settings to a study
  | extend(study: cli.File, Extend)  // append levels to a study
  | withdraw(study: cli.File, setting: Names, Withdraw)  // take settings out of the running
  | restore(study: cli.File, setting: Names)  // undo a withdrawal

data Init {
  samples: Text,          // each level's sample size, as in 100,300,900
  one_in: OneIn = 3,      // promote the best one in N of each level
  lower_is_better: Bool,  // rank low scores first
  in_order: Bool,         // try the settings in the file's order, and not shuffled
}

data Work {
  timeout: Timeout?,  // stop an evaluator that runs for longer than this
  equivalent: Bool,   // this command scores just as the study's other evaluators do
  reclaim: Bool,      // the workers of the attempts that are now unknown are gone
}

data Best {
  top: Text = "10",  // how many settings to list
}

data Add {
  in_order: Bool,  // try the new settings in the file's order, and not shuffled
}

data Extend {
  samples: Text,  // each new level's sample size, as in 2700,8100
}

data Withdraw {
  reason: Text?,  // what `why` should give as the reason
}

type Names = List<Text> where it.size > 0
type Timeout = Duration where it > 0s, "has to be positive"

Halving is cli.Cli
Init is cli.Cli { samples as "--samples SIZES" }
Best is cli.Cli { top as "--top N" }
Extend is cli.Cli { samples as "--samples SIZES" }
Withdraw is cli.Cli { reason as "--reason TEXT" }

fn init(folder: Path, settings_file: Path, options: Init) -> u8 {
  samples = plans.parse_samples(options.samples) else return report_bad_samples()
  settings = read_settings(settings_file)
  rule = Rule { one_in: options.one_in, lower_is_better: options.lower_is_better }
  plan = Plan {
    rule,
    samples,
    settings: if options.in_order { settings } else { plans.shuffled(settings) },
  }

  creation.create_study(folder, plan)
  warn_of_few_settings(plan)
  0
}

fn report_bad_samples() -> u8 {
  problem: LogLine = "--samples has to be positive and rising, as in 100,300,900"
  cli.report(cli.invalid("halving", problem))
}

fn warn_of_few_settings(plan: Plan) {
  if plan.reachable_levels() < plan.samples.size {
    Log.line("halving: so few settings may not get beyond level {plan.reachable_levels()}")
  }
}

fn read_settings(file: Path) -> Map<Text, Text> {
  listing = io.read_text(file)
  plans.parse_settings(listing) catch e { fail error.other("{file.display()}: {e}") }
}

fn add_settings(folder: Path, settings_file: Path, options: Add) -> u8 {
  listed = read_settings(settings_file)
  added = amendments.add(folder, listed, options.in_order)
  print("Added {added}, skipped {listed.size - added}.\n")
}

fn extend(folder: Path, options: Extend) -> u8 {
  samples = plans.parse_samples(options.samples) else return report_bad_samples()
  warn_of_few_settings(amendments.extend(folder, samples))
  0
}

fn work(folder: Path, program: Str, arguments: [Text], options: Work) -> u8 {
  evaluator = Evaluator { program, arguments, timeout: options.timeout else forever }
  assurances = workers.Assurances { is_equivalent: options.equivalent, reclaims: options.reclaim }
  (_, received) = sockets.until_signal([:int, :term, :hup], workers.time_to_stop, () => {
    workers.work(folder, evaluator, assurances)
  })

  if received is some(signal) { Signals.exit_with_signal(signal) }
  0
}

fn leaderboard(folder: Path) -> Text {
  (study, unknown) = snapshots.read_study(folder)
  board.leaderboard(study, unknown)
}

fn best(folder: Path, options: Best) -> u8 {
  claim never uses files except [files.read, io.File.lock, io.File.unlock, Disk.lock]

  // A number that's too large for a Size asks for every setting, as the largest Size does.
  top = options.top.trim_prefix("+").bytes.parse_size_clamped(10)
  if top is some(count) and count >= 1 {
    (study, _) = snapshots.read_study(folder)
    return print(shortlist.listing(study, count))
  }

  problem: LogLine = "--top has to be a whole number of 1 or more"
  cli.report(cli.invalid("halving", problem))
}

fn explain(folder: Path, setting: Str) -> Text {
  (study, unknown) = snapshots.read_study(folder)
  evidence.explain(study, setting, unknown)
    else fail error.other("the study has no setting named {setting}")
}

fn print(text: Str) -> u8 {
  io.with_stdout(add => add(text))
  0
}

fn main() -> u8 {
  command = cli.read<Halving>("halving") catch e { return cli.report(e) }
  match command {
    :init(study, settings, options) => init(study.path(), settings.path(), options)
    :work(study, evaluator, args, options) => work(study.path(), evaluator, args, options)
    :board(study) => print(leaderboard(study.path()))
    :best(study, options) => best(study.path(), options)
    :why(study, setting) => print(explain(study.path(), setting))
    :add(study, settings, options) => add_settings(study.path(), settings.path(), options)
    :extend(study, options) => extend(study.path(), options)
    :withdraw(study, settings, options) => {
      amendments.withdraw(study.path(), settings, options.reason)
      0
    }
    :restore(study, settings) => {
      amendments.restore(study.path(), settings)
      0
    }
  } catch e {
    io.report(1, "halving: {e}")
  }
}
