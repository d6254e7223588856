// The leaderboard. Each level has a table of its own, since their scores don't compare.
import unicode
import ./studies { Study }
import ./trials { History }

pub fn leaderboard(study: Study) -> Text {
  rule = study.plan.rule
  best = if rule.lower_is_better { "Lower" } else { "Higher" }
  var text = "{best} scores are better. The best 1 in {rule.one_in} of a level is promoted.\n"
  for number in reverse 1..=study.levels.size { text.add("\n{level_table(study, number)}") }
  text
}

pub fn level_title(study: Study, number: Int) -> Text {
  samples = study.plan.samples[number - 1]
  "Level {number} ({samples.with_commas()} {if samples == 1 { "sample" } else { "samples" }})"
}

fn level_table(study: Study, number: Int) -> Text {
  level = study.levels[number - 1]
  var rows: List<List<Text>> = [["RANK", "SETTING", "SCORE", "STATUS", "PARAMETERS"]]
  for index, at in level.ranking(level.results.size) {
    scored = level.results[at]
    note = scored.promotion.map(then => "promoted at rank {then.rank} of {then.among}") else ""
    parameters = study.plan.parameters(scored.setting)
    rows.push(["{index + 1}", scored.setting, "{scored.score}", note, parameters])
  }

  var untried = 0
  for trial, history in study.trials {
    if trial.level != number { continue }
    if history.status() is :untried { untried += 1 }
    note = unscored_note(history) else continue
    rows.push(["-", trial.setting, "-", note, study.plan.parameters(trial.setting)])
  }

  heading = "{level_title(study, number)}: {level.results.size} scored, {untried} untried\n"
  if rows.size == 1 { return heading }
  heading + unicode.format_table(rows, [:right, :left, :right])
}

// Returns none if the trial is untried or has its score.
fn unscored_note(history: History) -> Text? {
  latest = try history.attempts.last()
  outcome = latest.outcome else return "running on {latest.started.worker}"
  match outcome {
    :scored(_) => none
    :failed(reason) => "failed: {reason}"
    :interrupted => "interrupted"
  }
}
