// The commands that amend a study. Each decides and records in one turn at the journal, as a worker
// does, and adds one line at most. So it happens whole or not at all.
import error
import ./journals { Journal }
import ./plans { Plan, Samples }
import ./studies { Amendment, Study, Withdrawal }

// Returns how many of the listed settings were new.
pub fn add(folder: Path, listed: Map<Text, Text>, in_order: Bool) -> Int {
  var count = 0
  _ = amend(folder, study => {
    added = new_settings(study, listed)
    count = added.size
    if added.is_empty() { return none }
    :added(if in_order { added } else { plans.shuffled(added) })
  })

  count
}

fn new_settings(study: Study, listed: Map<Text, Text>) -> Map<Text, Text> {
  // A file is refused exactly if it gives other parameters to one of the study's settings.
  claim fails == any name, parameters in listed {
    study.plan.settings.get(name) is some(had) and had != parameters
  }

  claim if succeeds {
    every name: Text {
      result.get(name) == if study.plan.settings.has(name) { none } else { listed.get(name) }
    }
  }

  for name, parameters in listed {
    if study.plan.settings.get(name) is some(had) and had != parameters {
      fail error.other("the study already has a setting named {name}, with other parameters")
    }
  }

  listed.filter((name, _) => not study.plan.settings.has(name))
}

// Returns the plan with its new levels.
pub fn extend(folder: Path, samples: Samples) -> Plan {
  amend(folder, study => {
    largest = study.plan.largest_sample()
    if samples[0] <= largest {
      fail error.other("--samples has to start above {largest}, the study's largest size")
    }

    :extended(samples)
  })
}

pub fn withdraw(folder: Path, names: [Text], reason: Text?) {
  _ = amend(folder, study => {
    settings = settings_named(study, names).difference(study.withdrawn)
    if settings.is_empty() { none } else { :withdrawn(Withdrawal { settings, reason }) }
  })
}

pub fn restore(folder: Path, names: [Text]) {
  _ = amend(folder, study => {
    settings = settings_named(study, names).intersection(study.withdrawn)
    if settings.is_empty() { none } else { :restored(settings) }
  })
}

fn settings_named(study: Study, names: [Text]) -> Set<Text> {
  if names.first_where(name => not study.plan.settings.has(name)) is some(name) {
    fail error.other("the study has no setting named {name}")
  }

  Set.of(names)
}

// `decide` returns none if there's nothing to record. The turn has then synced what it went by.
// Either way, this returns the plan as the turn left it.
fn amend<E>(folder: Path, decide: fn(Study) -> Amendment? fails E) -> Plan {
  // It records one event at most, which is an amendment, and succeeds only once that's on the disk.
  claim Journal.record.calls.size <= 1 except [decide]
  claim before Journal.record(_, _, event) { event is :amended(_) } except [decide]
  claim if succeeds { Journal.record never failed } except [decide]

  var journal = Journal.open(folder, journals.own_name(), :to_amend)
  var turn = journal.begin_turn()
  if decide(journal.study()) is some(amendment) { journal.record(edit turn, :amended(amendment)) }
  _ = journal.end_turn(turn)
  journal.study().plan
}
