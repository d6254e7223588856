// One setting's way through the levels, with the results that each promotion was judged against.
import printf
import unicode
import ./board
import ./levels { Level, Standing, rank_among }
import ./studies { Study, Withdrawal }
import ./trials { Attempt, Stamp, Trial, unknown_note }

// Returns none if the study has no such setting. `unknown` is as for the leaderboard.
pub fn explain(study: Study, setting: Str, unknown: [Trial]) -> Text? {
  // The evidence can always be shown, whatever has happened since.
  claim never panics
  claim (result is none) == not study.plan.settings.has(setting)

  parameters = try study.plan.settings.get(setting)
  var text = line("{setting} {parameters}".trim())
  text.add(describe_amendments(study, setting))
  for number in 1..=study.levels.size {
    trial = Trial { setting, level: number }
    history = study.trials.get(trial) else break
    text.add("\n{board.level_title(study, number)}\n")
    if history.attempts.is_empty() { text.add("Not tried yet.\n") }
    for attempt in history.attempts { text.add(describe_attempt(attempt, unknown.has(trial))) }
    text.add(verdict(study, trial))
  }

  text
}

// Anyone may have written what's in the journal, so it mustn't reach the terminal raw.
fn line(text: Str) -> Text { "{printf.replace_control_chars(text)}\n" }

fn signature(stamp: Stamp) -> Text { "{stamp.worker} at {stamp.at} (journal line {stamp.number})" }

// Lists those that name the setting, and each appended level, whether or not it has got that far.
fn describe_amendments(study: Study, setting: Str) -> Text {
  var text = ""
  for (amendment, stamp) in study.amendments {
    by = signature(stamp)
    match amendment {
      :added(settings) => if settings.has(setting) { text.add(line("Added by {by}")) }
      :extended(samples) => for index, size in study.plan.samples {
        if samples.has(size) {
          text.add(line("{board.level_title(study, index + 1)} was appended by {by}"))
        }
      }
      :withdrawn(Withdrawal { settings, reason }) => if settings.has(setting) {
        text.add(line("Withdrawn by {by}"))
        if reason is some(given) { text.add(line("  Reason: {given}")) }
      }
      :restored(settings) => if settings.has(setting) { text.add(line("Restored by {by}")) }
    }
  }

  if study.withdrawn.has(setting) { text.add("It's withdrawn now.\n") }
  text
}

fn describe_attempt(attempt: Attempt, is_unknown: Bool) -> Text {
  status = if is_unknown { unknown_note } else { "running" }
  outcome = attempt.outcome.map(ended => "{ended}") else status
  line("Run by {signature(attempt.started)}") + line("  {attempt.evaluator.join(" ")}: {outcome}")
}

// It's empty if the trial has no score.
fn verdict(study: Study, trial: Trial) -> Text {
  // The standings are those of this trial's own level and result.
  claim before standings_rows(judged, promoted, _) {
    identical(judged, study.levels[trial.level - 1])
      and judged.results.get(promoted)?.setting == trial.setting
  }

  level = study.levels[trial.level - 1]
  at = level.find(trial.setting) else return ""
  if level.results[at].promotion is some(then) {
    promoted = study.trials[Trial { ..trial, level: trial.level + 1 }].admitted
    return line("Promoted by {signature(promoted)}")
      + "  It ranked {then.rank} of the {then.among} results then recorded:\n"
      + standings_table(level, at, then)
  }

  now = level.standing(at)
  ranks = "It ranks {now.rank} of {now.among}"
  if trial.level == study.levels.size { return "{ranks} at the last level.\n" }
  "{ranks}, and hasn't been promoted. Places so far: {level.rule.places(now.among)}.\n"
}

fn standings_table(level: Level, promoted: Int, then: Standing) -> Text {
  require 0 <= promoted < level.results.size, level.results[promoted].promotion == then

  rows = standings_rows(level, promoted, then)
  listing = unicode.format_table(rows, [:right, :left, :right])
  var text = listing.lines().map(row => "    {row}\n").join("")
  if then.among > rows.size {
    text.add("    and {then.among - rows.size} more below the cut\n")
  }

  text
}

// Lists those that were in the top fraction, and the best one that wasn't.
fn standings_rows(level: Level, promoted: Int, then: Standing) -> List<List<Text>> {
  require 0 <= promoted < level.results.size, level.results[promoted].promotion == then

  // Each row is a result that had been recorded by then, at the rank that it had.
  claim (result.size - 1) * level.rule.one_in <= then.among < result.size * level.rule.one_in
  claim every index, row in result {
    any at in 0..then.among {
      rank_among(level, at, then.among) == index + 1
        and board.shows(row, index + 1, level.results[at])
    }
  }

  // The promoted setting is listed above the cut, and the mark is on its row alone.
  claim then.rank < result.size
    and board.shows(result[then.rank - 1], then.rank, level.results[promoted])
  claim every index, row in result {
    (row.get(3) == "<- this one") == (index + 1 == then.rank)
      and (row.get(3) == "below the cut") == (index + 1 == result.size)
  }

  places = level.rule.places(then.among)
  ranking = level.ranking(then.among)
  List.filled_by(places + 1, index => {
    rank = index + 1
    mark = if rank == then.rank {
      "<- this one"
    } else if rank > places {
      "below the cut"
    } else {
      ""
    }

    scored = level.results[ranking[index]]
    ["{rank}", scored.setting, "{scored.score}", mark]
  })
}
