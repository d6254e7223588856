// The short list that `best` prints. Scores from different levels don't compare, so the settings
// that were scored on a larger sample come first, and each level's are in the order of its ranks.
import unicode
import ./studies { Study }

// The result at position `at` of `study.levels[level]`.
data Pick { level: Int, at: Int }

pub fn listing(study: Study, top: Size) -> Text {
  best_results(study, top).map(pick => line(study, pick)).join("")
}

fn best_results(study: Study, top: Size) -> List<Pick> {
  var picks = List<Pick>(), listed = Set<Text>()
  for index, level in reverse study.levels {
    for at in level.ranking(level.results.size) {
      if picks.size == top { return picks }
      setting = level.results[at].setting
      if study.withdrawn.has(setting) or listed.has(setting) { continue }
      listed.add(setting)
      picks.push(Pick { level: index, at })
    }
  }

  picks
}

fn line(study: Study, pick: Pick) -> Text {
  scored = study.levels[pick.level].results[pick.at]
  samples = study.plan.samples[pick.level]
  parameters = study.plan.parameters(scored.setting)
  "{as_in_board(scored.setting)}\t{scored.score}\t{samples}\t{as_in_board(parameters)}\n"
}

// A table replaces control characters, so a tab in the text can't pass for the end of a field.
fn as_in_board(text: Str) -> Text { unicode.format_table([[text]], []).trim_suffix("\n") }
