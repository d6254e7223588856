// Builds studies for the tests of other modules.
import ./levels { Rule }
import ./plans { Plan, Samples, parse_settings }
import ./studies { Amendment, End, Promotion, Start, Study, Withdrawal }
import ./trials { Outcome, Stamp, Trial }

pub fn stamp(worker: Str = "ann", number: Int = 1) -> Stamp {
  Stamp { number, at: Moment.epoch(), worker }
}

pub fn trial(setting: Str, level: Int = 1) -> Trial { Trial { setting, level } }

// One in two is promoted.
pub fn plan_of(names: Str, samples: Samples = [10, 20]) -> Plan {
  settings = parse_settings(names.replace(" ", "\n"))
  Plan { rule: Rule { one_in: 2, lower_is_better: false }, samples, settings }
}

pub fn study_of(names: Str, samples: Samples = [10, 20]) -> Study {
  Study.new(plan_of(names, samples), stamp())
}

// The attempt's ticket is 7.
pub fn start(edit study: Study, which: Trial, by: Stamp = stamp()) {
  study.apply(:started(Start { trial: which, ticket: 7, evaluator: ["evaluate"] }), by)
}

pub fn run(edit study: Study, which: Trial, outcome: Outcome, by: Stamp = stamp()) {
  start(edit study, which, by)
  study.apply(:ended(End { trial: which, ticket: 7, outcome }), by)
}

pub fn promote(edit study: Study, from: Trial, by: Stamp = stamp()) {
  level = study.levels[from.level - 1]
  standing = level.standing(level.find(from.setting) else panic("it has no score"))
  study.apply(:promoted(Promotion { from, standing }), by)
}

pub fn amend(edit study: Study, amendment: Amendment, by: Stamp = stamp()) {
  study.apply(:amended(amendment), by)
}

fn set_of(names: Str) -> Set<Text> {
  var settings = Set<Text>()
  for name in names.words() { settings.add(name) }
  settings
}

pub fn withdraw(edit study: Study, names: Str) {
  amend(edit study, :withdrawn(Withdrawal { settings: set_of(names) }))
}

pub fn restore(edit study: Study, names: Str) { amend(edit study, :restored(set_of(names))) }
