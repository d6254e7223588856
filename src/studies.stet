// The state of a study, and the only events that can change it.
import json { Json }
import ./levels { Level, Score, Standing, is_due, keeps_record, rank_of }
import ./plans { Plan, Samples, keeps_plan }
import ./trials {
  Attempt, Digests, History, LocksId, Outcome, Stamp, Ticket, Trial, has_ended, has_started,
  keeps_attempts,
}

// `from` is the trial whose score earned the promotion.
pub data Promotion { from: Trial, standing: Standing }

// These names are the journal's. `locks` identifies the file in which the ticket is locked.
pub data Start {
  trial: Trial,
  ticket: Ticket,
  evaluator: List<Text>,
  digests: Digests? = none,
  locks: LocksId? = none,
}

pub data End { trial: Trial, ticket: Ticket, outcome: Outcome }

pub data Withdrawal { settings: Set<Text>, reason: Text? = none }

// Settings are added in the order in which they're to be tried.
pub type Amendment =
  | added(settings: Map<Text, Text>)
  | extended(samples: Samples)
  | withdrawn(Withdrawal)
  | restored(settings: Set<Text>)

pub type Event = promoted(Promotion) | started(Start) | ended(End) | amended(Amendment)
pub Event is Json

pub Event is Shown {
  fn text(self) -> LogLine {
    match self {
      :promoted(Promotion { from, standing }) =>
        "{from}: promoted at rank {standing.rank} of {standing.among}"
      :started(start) => "{start.trial}: started"
      :ended(end) => "{end.trial}: {end.outcome}"
      :amended(_) => "the study was amended"
    }
  }
}

pub table Refusal | message: LogLine {
  no_such_trial   | "the setting hasn't reached that level"
  last_level      | "there's no level to promote to"
  not_due         | "the promotion wasn't due"
  not_open        | "the trial is running or has its score"
  not_running     | "that attempt isn't running"
  not_new         | "the study already has that setting"
  not_larger      | "a new level needs a larger sample than the last"
  withdrawn       | "the setting was withdrawn"
  not_active      | "the study lacks that setting, or it's withdrawn already"
  not_withdrawn   | "the setting isn't withdrawn"
}

pub Refusal is Shown {
  fn text(self) -> LogLine { @message }
}

// `trials` has every setting at the first level, and at each level that it was promoted to.
// `recalled` has the settings that have been withdrawn since their latest attempts began, even if
// they've been restored. Such an attempt can only end as interrupted.
pub type Study {
  pub readonly plan: Plan,
  pub readonly levels: List<Level>,
  pub readonly trials: Map<Trial, History>,
  pub readonly withdrawn: Set<Text> = Set(),
  pub readonly recalled: Set<Text> = Set(),
  pub readonly amendments: List<(Amendment, Stamp)> = [],
}
  claim @levels.size == @plan.samples.size
  claim every level in @levels { level.rule == @plan.rule }
  claim every trial, _ in @trials { 1 <= trial.level <= @levels.size }

  // No setting runs on a larger sample without a promotion.
  claim every trial, _ in @trials {
    trial.level == 1 or was_promoted(@levels[trial.level - 2], trial.setting)
  }

  // Every setting of the plan has a trial at the first level, and no other has a trial.
  claim every setting, _ in @plan.settings { @trials.has(Trial { setting, level: 1 }) }
  claim every trial, _ in @trials { @plan.settings.has(trial.setting) }

  // A withdrawn setting is one of the plan's, and is recalled.
  claim every setting in @withdrawn { @plan.settings.has(setting) and @recalled.has(setting) }

  // A trial has a score exactly if its level has a result for it, and the two are the same. So a
  // trial that can still be scored has no result, and no setting is scored twice.
  claim every trial, history in @trials {
    if history.status() is :scored { has_result(@levels[trial.level - 1], trial.setting) }
  }

  claim every i, level in @levels {
    every each in level.results {
      @trials.get(Trial { setting: each.setting, level: i + 1 }) is some(history)
        and has_score(history, each.score)
    }
  }

  // Every promotion has opened the setting's trial at the next level.
  claim every i, level in @levels {
    every each in level.results {
      each.promotion is none or @trials.has(Trial { setting: each.setting, level: i + 2 })
    }
  }

pub spec fn has_result(level: Level, setting: Str) -> Bool {
  any each in level.results { each.setting == setting }
}

spec fn has_score(history: History, score: Score) -> Bool {
  history.attempts.last() is some(latest)
    and latest.outcome is some(:scored(given))
    and identical(given, score)
}

spec fn was_promoted(level: Level, setting: Str) -> Bool {
  any each in level.results { each.setting == setting and each.promotion is not none }
}

pub fn Study.new(plan: Plan, created: Stamp) -> Study {
  // Nothing has been tried, and so there are no results.
  claim identical(result.plan, plan)
  claim every _, history in result.trials { history.status() is :untried }

  var first_trials = Map<Trial, History>()
  for setting, _ in plan.settings {
    first_trials[Trial { setting, level: 1 }] = History.new(created)
  }

  Study { plan, levels: List.filled(plan.samples.size, Level.new(plan.rule)), trials: first_trials }
}

pub fn Study.apply(edit self, event: Event, stamp: Stamp) {
  claim never panics
  claim succeeds == accepts(old self, event)
  claim if fails { identical(self, old self) }
  claim keeps_plan(old @plan, @plan)
  claim event is :amended(_) or identical(@plan, old @plan)
  claim every i, level in old @levels { keeps_record(level, @levels[i]) }

  // A level is changed only by its own scores and promotions. So a failure, an interruption or an
  // amendment changes none.
  claim every i, level in old @levels { concerns(event, i + 1) or identical(@levels[i], level) }

  // An event changes one trial at most, or opens new ones. None loses an attempt or an outcome.
  claim every trial: Trial {
    is_subject(event, trial) or identical(@trials.get(trial), (old @trials).get(trial))
  }

  claim every trial, was in old @trials {
    @trials.get(trial) is some(now) and keeps_attempts(was, now)
  }

  // A promotion opens a trial that the setting has never had, and changes no other result.
  claim if succeeds and event is :promoted(Promotion { from, .. }) {
    next = Trial { ..from, level: from.level + 1 }
    not (old @trials).has(next)
      and @trials.get(next) is some(opened)
      and opened.status() is :untried
      and opened.admitted == stamp
  }

  claim if succeeds and event is :promoted(Promotion { from, .. }) {
    was = (old @levels)[from.level - 1].results
    now = @levels[from.level - 1].results
    now.size == was.size
      and every at, each in was { each.setting == from.setting or identical(now[at], each) }
  }

  // A start adds a running attempt to its trial, and an end gives that attempt its outcome.
  claim if succeeds and event is :started(Start { trial, ticket, evaluator, digests, locks }) {
    attempt = Attempt { ticket, locks, evaluator, digests, started: stamp }
    has_started((old @trials)[trial], @trials[trial], attempt)
  }

  claim if succeeds and event is :ended(End { trial, outcome, .. }) {
    has_ended((old @trials)[trial], @trials[trial], outcome)
  }

  // A promotion is for a result that's due one, which a result that has had one never is.
  claim if succeeds and event is :promoted(promotion) {
    number = promotion.from.level
    1 <= number < @levels.size and any at, each in (old @levels)[number - 1].results {
      each.setting == promotion.from.setting
        and is_due((old @levels)[number - 1], at)
        and @levels[number - 1].results[at].promotion == promotion.standing
    }
  }

  // A score joins the level of the trial that earned it, and only while that attempt is running.
  claim if succeeds and event is :ended(End { trial, ticket, outcome: :scored(score) }) {
    (old @trials).get(trial) is some(history)
      and history.running_ticket() == ticket
      and identical(
        @levels[trial.level - 1].results,
        (old @levels)[trial.level - 1].results + [levels.Result { setting: trial.setting, score }],
      )
  }

  // A running attempt can always be given up, which opens its trial again.
  claim if event is :ended(End { trial, ticket, outcome: :interrupted })
      and (old @trials).get(trial) is some(history)
      and history.running_ticket() == ticket {
    succeeds and @trials.get(trial) is some(now) and now.status() is :interrupted
  }

  // An added setting has its parameters, and is untried.
  claim if succeeds and event is :amended(:added(settings)) {
    every setting, parameters in settings {
      @plan.settings.get(setting) == parameters
        and @trials.get(Trial { setting, level: 1 }) is some(opened)
        and opened.status() is :untried
    }
  }

  // Appended levels come last, and have no results yet.
  claim if succeeds and event is :amended(:extended(samples)) {
    @plan.samples == old @plan.samples + samples
      and every i in old @levels.size..@levels.size { @levels[i].results.is_empty() }
  }

  // A setting is withdrawn or restored only by an amendment that names it.
  claim if succeeds {
    every setting: Text {
      @withdrawn.has(setting) == match event {
        :amended(:withdrawn(Withdrawal { settings, .. })) =>
          (old @withdrawn).has(setting) or settings.has(setting)
        :amended(:restored(settings)) => (old @withdrawn).has(setting) and not settings.has(setting)
        else => (old @withdrawn).has(setting)
      }
    }
  }

  // It's recalled from its withdrawal until its next attempt starts, and at no other time.
  claim if succeeds {
    every setting: Text {
      @recalled.has(setting) == match event {
        :amended(:withdrawn(Withdrawal { settings, .. })) =>
          (old @recalled).has(setting) or settings.has(setting)
        :started(start) => (old @recalled).has(setting) and setting != start.trial.setting
        else => (old @recalled).has(setting)
      }
    }
  }

  // Whatever happens, a withdrawn setting gets no new trial, attempt, score or promotion.
  claim every trial, now in @trials {
    if (old @withdrawn).has(trial.setting) {
      (old @trials).get(trial) is some(was)
        and now.attempts.size == was.attempts.size
        and (now.status() is :scored) == (was.status() is :scored)
    }
  }

  match event {
    :promoted(promotion) => @promote(promotion, stamp)
    :started(Start { trial, ticket, evaluator, digests, locks }) => {
      if @withdrawn.has(trial.setting) { fail Refusal.withdrawn }
      edit history = @trials.get(trial) else fail Refusal.no_such_trial
      attempt = Attempt { ticket, locks, evaluator, digests, started: stamp }
      if not history.start(attempt) { fail Refusal.not_open }
      @recalled.swap_remove(trial.setting)
    }
    :ended(end) => @end(end)
    :amended(amendment) => @amend(amendment, stamp)
  }
}

// Whether the rules allow an event. A promotion has to be due, and to give its true standing.
pub spec fn accepts(study: Study, event: Event) -> Bool {
  match event {
    :promoted(Promotion { from, standing }) => 1 <= from.level < study.levels.size
      and is_earned(study.levels[from.level - 1], from.setting, standing)
      and not study.withdrawn.has(from.setting)
    :started(start) => study.trials.get(start.trial) is some(history)
      and history.status() is :untried | :interrupted | :failed
      and not study.withdrawn.has(start.trial.setting)
    :ended(end) => study.trials.get(end.trial) is some(history)
      and history.running_ticket() == end.ticket
      and (end.outcome is :interrupted or not study.recalled.has(end.trial.setting))
    :amended(:added(settings)) => every setting, _ in settings {
      not study.plan.settings.has(setting)
    }
    :amended(:extended(samples)) => every size in study.plan.samples { size < samples[0] }
    :amended(:withdrawn(Withdrawal { settings, .. })) => every setting in settings {
      study.plan.settings.has(setting) and not study.withdrawn.has(setting)
    }
    :amended(:restored(settings)) => every setting in settings { study.withdrawn.has(setting) }
  }
}

spec fn is_earned(level: Level, setting: Str, standing: Standing) -> Bool {
  any at, each in level.results {
    each.setting == setting
      and is_due(level, at)
      and standing.rank == rank_of(level, at)
      and standing.among == level.results.size
  }
}

// Whether an accepted event opens, starts or ends this trial.
spec fn is_subject(event: Event, trial: Trial) -> Bool {
  match event {
    :promoted(Promotion { from, .. }) =>
      trial.setting == from.setting and trial.level == from.level + 1
    :started(start) => trial == start.trial
    :ended(end) => trial == end.trial
    :amended(:added(settings)) => settings.has(trial.setting) and trial.level == 1
    :amended(_) => false
  }
}

spec fn concerns(event: Event, level: Int) -> Bool {
  match event {
    :promoted(promotion) => promotion.from.level == level
    :started(_) | :amended(_) => false
    :ended(end) => end.outcome is :scored(_) and end.trial.level == level
  }
}

fn Study.promote(edit self, promotion: Promotion, stamp: Stamp) {
  from = promotion.from
  if not @trials.has(from) { fail Refusal.no_such_trial }
  if from.level == @levels.size { fail Refusal.last_level }
  if @withdrawn.has(from.setting) { fail Refusal.withdrawn }

  edit level = @levels[from.level - 1]
  at = level.find(from.setting) else fail Refusal.not_due
  if not level.promote(at, promotion.standing) { fail Refusal.not_due }
  @trials[Trial { ..from, level: from.level + 1 }] = History.new(stamp)
}

fn Study.end(edit self, end: End) {
  if end.outcome is not :interrupted and @recalled.has(end.trial.setting) { fail Refusal.withdrawn }
  edit history = @trials.get(end.trial) else fail Refusal.no_such_trial
  if not history.end(end.ticket, end.outcome) { fail Refusal.not_running }
  if end.outcome is :scored(score) {
    is_new = @levels[end.trial.level - 1].record(end.trial.setting, score)
    if not is_new { panic("a running trial has no score") }
  }
}

fn Study.amend(edit self, amendment: Amendment, stamp: Stamp) {
  match amendment {
    :added(settings) => @add(settings, stamp)
    :extended(samples) => @extend(samples)
    :withdrawn(Withdrawal { settings, .. }) => @withdraw(settings)
    :restored(settings) => @restore(settings)
  }

  @amendments.push((amendment, stamp))
}

fn Study.add(edit self, settings: Map<Text, Text>, stamp: Stamp) {
  if settings.any((setting, _) => @plan.settings.has(setting)) { fail Refusal.not_new }
  for setting, parameters in settings {
    @plan.settings[setting] = parameters
    @trials[Trial { setting, level: 1 }] = History.new(stamp)
  }
}

fn Study.extend(edit self, samples: Samples) {
  if samples[0] <= @plan.largest_sample() { fail Refusal.not_larger }

  // allow(slow-guard): a study has few levels, and is seldom extended.
  @plan.samples = @plan.samples + samples
  @levels.grow_by(samples.size, Level.new(@plan.rule))
}

fn Study.withdraw(edit self, settings: Set<Text>) {
  if settings.any(setting => not @plan.settings.has(setting) or @withdrawn.has(setting)) {
    fail Refusal.not_active
  }

  @withdrawn.add_all(settings)
  @recalled.add_all(settings)
}

fn Study.restore(edit self, settings: Set<Text>) {
  if not @withdrawn.has_all(settings) { fail Refusal.not_withdrawn }
  @withdrawn.remove_all(settings)
}

// Returns the ending that each running attempt gets if its worker is gone.
pub fn Study.interruptions(self) -> List<End> {
  claim every trial, history in @trials {
    if history.running_ticket() is some(ticket) {
      result.any(end => end.trial == trial and end.ticket == ticket)
    }
  }

  claim every end in result { end.outcome is :interrupted and accepts(self, :ended(end)) }

  @trials.filter_map((trial, history) => {
    End { trial, ticket: try history.running_ticket(), outcome: :interrupted }
  })
}

// Returns an attempt by another evaluator, whose score this one's would be ranked against, unless
// this one has given some of those itself. An attempt that ended with no score doesn't count, so a
// mistyped command can be put right. Nor does a recalled one, which will end with none.
//
// An attempt with no digests matches by its words, until one with those words has digests too.
// Otherwise it would let in every version of a script.
pub fn Study.other_evaluator(self, command: [Text], digests: Digests) -> Attempt? {
  claim (result is none) == admits(self, command, digests)
  claim if result is some(other) {
    any trial, history in @trials { counted(self, trial, history) == other }
  }

  if @find_counted(each => each.evaluator == command and each.digests == digests) is not none {
    return none
  }

  edited = @find_counted(each => each.evaluator == command and each.digests is not none)
  if edited is not none { return edited }
  if @find_counted(each => each.evaluator == command) is not none { return none }
  @find_counted(_ => true)
}

fn Study.find_counted(self, is_wanted: fn(Attempt) -> Bool) -> Attempt? {
  claim match result {
    some(found) => is_wanted(found)
      and any trial, history in @trials { counted(self, trial, history) == found }
    none => every trial, history in @trials {
      if counted(self, trial, history) is some(each) { not is_wanted(each) }
    }
  }

  for trial, history in @trials {
    latest = history.attempts.last() else continue
    status = history.status()
    counts = status is :scored or (status is :running and not @recalled.has(trial.setting))
    if counts and is_wanted(latest) { return latest }
  }

  none
}

// An evaluator is let in if none counts yet, or it's one of those that do, or its command counts
// and no files are known for that.
pub spec fn admits(study: Study, command: [Text], digests: Digests) -> Bool {
  (every trial, history in study.trials { counted(study, trial, history) is none })
    or (any trial, history in study.trials {
      counted(study, trial, history) is some(each)
        and each.evaluator == command
        and each.digests == digests
    })
    or ((any trial, history in study.trials {
      counted(study, trial, history) is some(each) and each.evaluator == command
    })
      and every trial, history in study.trials {
        if counted(study, trial, history) is some(each) and each.evaluator == command {
          each.digests is none
        }
      })
}

// The same attempts count in both studies, so they let in the same evaluators.
pub spec fn counts_same(was: Study, now: Study) -> Bool {
  (every trial, history in was.trials {
    now.trials.get(trial) is some(later)
      and identical(counted(now, trial, later), counted(was, trial, history))
  })
    and every trial, history in now.trials {
      was.trials.has(trial) or counted(now, trial, history) is none
    }
}

// The attempt that gave a trial its score, or that's running it and still may.
spec fn counted(study: Study, trial: Trial, history: History) -> Attempt? {
  latest = try history.attempts.last()
  if latest.outcome is none and study.recalled.has(trial.setting) { return none }
  if latest.outcome is none | some(:scored(_)) { latest } else { none }
}
