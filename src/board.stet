// The leaderboard. Each level has a table of its own, since their scores don't compare.
import unicode
import ./levels { Result, rank_of }
import ./studies { Study }
import ./trials { History, Trial, unknown_note }

// `unknown` has the running trials whose attempts may or may not be alive.
pub fn leaderboard(study: Study, unknown: [Trial]) -> Text {
  claim never panics

  rule = study.plan.rule
  best = if rule.lower_is_better { "Lower" } else { "Higher" }
  var text = "{best} scores are better. The best 1 in {rule.one_in} of a level is promoted.\n"
  for number in reverse 1..=study.levels.size {
    text.add("\n{level_table(study, number, unknown)}")
  }

  text
}

pub fn level_title(study: Study, number: Int) -> Text {
  samples = study.plan.samples[number - 1]
  "Level {number} ({samples.with_commas()} {if samples == 1 { "sample" } else { "samples" }})"
}

fn level_table(study: Study, number: Int, unknown: [Trial]) -> Text {
  level = study.levels[number - 1]
  var rows: List<List<Text>> = [["RANK", "SETTING", "SCORE", "STATUS", "PARAMETERS"]]
  rows.append(scored_rows(study, number))

  var untried = 0
  for trial, history in study.trials {
    if trial.level != number { continue }
    if history.status() is :untried and not study.withdrawn.has(trial.setting) {
      untried += 1
      continue
    }

    note = status(study, trial.setting, unscored_note(history, unknown.has(trial)) else continue)
    rows.push(["-", trial.setting, "-", note, study.plan.parameters(trial.setting)])
  }

  heading = "{level_title(study, number)}: {level.results.size} scored, {untried} untried\n"
  if rows.size == 1 { return heading }
  heading + unicode.format_table(rows, [:right, :left, :right])
}

fn scored_rows(study: Study, number: Int) -> List<List<Text>> {
  require 1 <= number <= study.levels.size

  // The rows are this level's results and no others, each at its rank and with its own promotion.
  claim result.size == study.levels[number - 1].results.size
  claim every index, row in result {
    any at, each in study.levels[number - 1].results {
      rank_of(study.levels[number - 1], at) == index + 1
        and shows(row, index + 1, each)
        and row[3] == status(study, each.setting, promotion_note(each))
    }
  }

  level = study.levels[number - 1]
  ranking = level.ranking(level.results.size)
  List.filled_by(ranking.size, index => {
    scored = level.results[ranking[index]]
    parameters = study.plan.parameters(scored.setting)
    note = status(study, scored.setting, promotion_note(scored))
    ["{index + 1}", scored.setting, "{scored.score}", note, parameters]
  })
}

// A table's row begins with a rank, a setting and its score, and then has a note.
pub spec fn shows(row: [Text], rank: Int, scored: Result) -> Bool {
  row.size >= 4
    and row[0] == signed_decimal(rank)
    and row[1] == scored.setting
    and row[2] == "{scored.score}"
}

fn status(study: Study, setting: Str, note: Str) -> Text {
  if not study.withdrawn.has(setting) { return note }
  if note.is_empty() { "withdrawn" } else { "{note}, withdrawn" }
}

fn promotion_note(scored: Result) -> Text {
  scored.promotion.map(then => "promoted at rank {then.rank} of {then.among}") else ""
}

// Returns none if the trial has its score.
fn unscored_note(history: History, is_unknown: Bool) -> Text? {
  if is_unknown { return unknown_note }
  latest = history.attempts.last() else return ""
  outcome = latest.outcome else return "running on {latest.started.worker}"
  match outcome {
    :scored(_) => none
    :failed(reason) => "failed: {reason}"
    :interrupted => "interrupted"
  }
}
