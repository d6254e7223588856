// The short list that `best` prints. Scores from different levels don't compare, so the settings
// that were scored on a larger sample come first, and each level's are in the order of its ranks.
import ./levels { rank_of }
import ./studies { Study, has_result }

// The result at position `at` of `study.levels[level]`.
data Pick { level: Int, at: Int }

spec fn is_recorded(study: Study, pick: Pick) -> Bool {
  0 <= pick.level < study.levels.size and 0 <= pick.at < study.levels[pick.level].results.size
}

spec fn setting_of(study: Study, pick: Pick) -> Str {
  require is_recorded(study, pick)

  study.levels[pick.level].results[pick.at].setting
}

// Its setting isn't withdrawn, and has no score on a larger sample.
spec fn is_eligible(study: Study, pick: Pick) -> Bool {
  is_recorded(study, pick)
    and not study.withdrawn.has(setting_of(study, pick))
    and every later in pick.level + 1..study.levels.size {
      not has_result(study.levels[later], setting_of(study, pick))
    }
}

spec fn comes_before(study: Study, pick: Pick, other: Pick) -> Bool {
  require is_recorded(study, pick), is_recorded(study, other)

  if pick.level != other.level { return pick.level > other.level }
  rank_of(study.levels[pick.level], pick.at) < rank_of(study.levels[other.level], other.at)
}

pub fn listing(study: Study, top: Size) -> Text {
  claim never panics

  best_results(study, top).map(pick => line(study, pick)).join("")
}

fn best_results(study: Study, top: Size) -> List<Pick> {
  claim result.size <= top
  claim every pick in result { is_eligible(study, pick) }
  claim every j in 0..result.size {
    every i in 0..j { comes_before(study, result[i], result[j]) }
  }

  // No setting is listed twice.
  claim every j in 0..result.size {
    every i in 0..j { setting_of(study, result[i]) != setting_of(study, result[j]) }
  }

  // A setting loses its place only to a full list of those that come before it.
  claim every other: Pick {
    if is_eligible(study, other) and not result.has(other) {
      result.size == top and every pick in result { comes_before(study, pick, other) }
    }
  }

  var picks = List<Pick>(), listed = Set<Text>()
  for index, level in reverse study.levels {
    invariant picks.size <= top and has_read(study, picks, listed, index - 1, 0)

    for place, at in level.ranking(level.results.size) {
      invariant picks.size <= top and has_read(study, picks, listed, index, place)

      proof read_are_picked(study, picks, listed, index, place)
      if picks.size == top { return picks }
      setting = level.results[at].setting
      if study.withdrawn.has(setting) or listed.has(setting) { continue }
      listed.add(setting)
      picks.push(Pick { level: index, at })
    }
  }

  picks
}

spec fn is_read(study: Study, pick: Pick, level: Int, ranks: Int) -> Bool {
  is_recorded(study, pick)
    and (pick.level > level
      or (pick.level == level and rank_of(study.levels[pick.level], pick.at) <= ranks))
}

// What's known after the levels above this one, and so many of its own ranks.
spec fn has_read(study: Study, picks: [Pick], listed: Set<Text>, level: Int, ranks: Int) -> Bool {
  (every pick in picks {
    is_eligible(study, pick)
      and is_read(study, pick, level, ranks)
      and listed.has(setting_of(study, pick))
  })
    and (every j in 0..picks.size {
      every i in 0..j { comes_before(study, picks[i], picks[j]) }
    })
    and (every setting in listed {
      any pick in picks { setting_of(study, pick) == setting }
    })
    and every number, each in study.levels {
      every at, scored in each.results {
        if is_read(study, Pick { level: number, at }, level, ranks) {
          study.withdrawn.has(scored.setting) or listed.has(scored.setting)
        }
      }
    }
}

// A setting has one eligible result at most, so that's the one that it's listed with.
proof fn read_are_picked(study: Study, picks: [Pick], listed: Set<Text>, level: Int, ranks: Int) {
  require has_read(study, picks, listed, level, ranks)

  claim every other: Pick {
    if is_eligible(study, other) and is_read(study, other, level, ranks) { picks.has(other) }
  }
}

// Scripts read this, so nothing is made safe for a terminal. A settings file can't put a tab in a
// name, or a newline in either.
fn line(study: Study, pick: Pick) -> Text {
  require 0 <= pick.level < study.levels.size
  require 0 <= pick.at < study.levels[pick.level].results.size

  scored = study.levels[pick.level].results[pick.at]
  samples = study.plan.samples[pick.level]
  parameters = study.plan.parameters(scored.setting)
  "{scored.setting}\t{scored.score}\t{samples}\t{parameters}\n"
}
