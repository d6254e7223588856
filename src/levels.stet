// The results at one sample size, and the rule for promoting from them. A Level knows nothing of
// the other levels, so it can't compare their scores with its own.
import json { Json }

pub type Score = F64 where it.is_finite()

// Of every this many results at a level, one is promoted.
pub type OneIn = Int where it >= 2, "has to be at least 2"

pub data Rule is Json { one_in: OneIn, lower_is_better: Bool }

// A result came `rank`th, counting from 1, among the first `among` that its level recorded.
pub data Standing is Json { rank: Int, among: Int }

// `promotion` is where the result stood at the moment when it was promoted.
pub data Result { setting: Text, score: Score, promotion: Standing? = none }

// The results are in the order in which they were recorded.
pub type Level { pub readonly rule: Rule, pub readonly results: List<Result> = [] }
  // A setting has one score at a level.
  claim every i in 0..@results.size {
    every j in 0..i { @results[i].setting != @results[j].setting }
  }

  // Every promotion was earned among the results then recorded, and they still show that.
  claim every at, each in @results {
    if each.promotion is some(then) {
      at < then.among <= @results.size
        and then.rank == rank_among(self, at, then.among)
        and then.rank * @rule.one_in <= then.among
    }
  }

  // Nothing that has been recorded ever changes, including a promotion.
  claim every method { keeps_record(old self, self) }

pub spec fn keeps_record(was: Level, now: Level) -> Bool {
  now.rule == was.rule
    and was.results.size <= now.results.size
    and every i, earlier in was.results {
      now.results[i].setting == earlier.setting
        and identical(now.results[i].score, earlier.score)
        and (earlier.promotion is none or now.results[i].promotion == earlier.promotion)
    }
}

// A result is ahead of every worse score, and every equal one that was recorded after it.
pub spec fn is_ahead(level: Level, at: Int, other: Int) -> Bool {
  require 0 <= at < level.results.size, 0 <= other < level.results.size

  mine = level.results[at].score
  theirs = level.results[other].score
  if mine == theirs { at < other } else { (mine < theirs) == level.rule.lower_is_better }
}

pub spec fn rank_among(level: Level, at: Int, among: Int) -> Int {
  require 0 <= at < among <= level.results.size

  1 + range_list(0, among).count(other => is_ahead(level, other, at))
}

pub spec fn rank_of(level: Level, at: Int) -> Int {
  require 0 <= at < level.results.size

  rank_among(level, at, level.results.size)
}

pub spec fn is_due(level: Level, at: Int) -> Bool {
  require 0 <= at < level.results.size

  level.results[at].promotion is none
    and rank_of(level, at) * level.rule.one_in <= level.results.size
}

spec fn outscores(level: Level, at: Int, other: Int) -> Bool {
  require 0 <= at < level.results.size, 0 <= other < level.results.size

  if level.rule.lower_is_better {
    level.results[at].score < level.results[other].score
  } else {
    level.results[at].score > level.results[other].score
  }
}

fn Rule.prefers(self, score: Score, other: Score) -> Bool {
  if @lower_is_better { score < other } else { score > other }
}

// How many of `among` results are in the top fraction.
pub fn Rule.places(self, among: Int) -> Int { among / @one_in }

pub fn Level.new(rule: Rule) -> Level { Level { rule } }

pub fn Level.find(self, setting: Str) -> Int? {
  @results.find_where(each => each.setting == setting)
}

// Returns false if the setting already has a score here.
pub fn Level.record(edit self, setting: Str, score: Score) -> Bool {
  claim result == not (old @results).any(each => each.setting == setting)
  claim if result {
    identical(@results, old @results + [Result { setting, score }])
  } else {
    identical(self, old self)
  }

  if @find(setting) is not none { return false }
  @results.push(Result { setting, score })
  true
}

pub fn Level.standing(self, at: Int) -> Standing {
  require 0 <= at < @results.size
  claim result.rank == rank_of(self, at) and result.among == @results.size

  score = @results[at].score
  var rank = 1
  for i, other in @results {
    invariant rank == 1 + range_list(0, i).count(j => is_ahead(self, j, at))

    if @rule.prefers(other.score, score) or (other.score == score and i < at) { rank += 1 }
  }

  Standing { rank, among: @results.size }
}

// Returns false unless the result is due a promotion, and `standing` is where it stands now.
pub fn Level.promote(edit self, at: Int, standing: Standing) -> Bool {
  require 0 <= at < @results.size
  claim result
    == (is_due(old self, at)
      and standing.rank == rank_of(old self, at)
      and standing.among == old @results.size)
  claim if result {
    identical(@results, (old @results).with_item_at(at, Result {
      ..old @results[at],
      promotion: standing,
    }))
  } else {
    identical(self, old self)
  }

  // Nobody is promoted when half of the field has done better.
  claim if result {
    2 * range_list(0, old @results.size).count(i => outscores(old self, i, at)) < old @results.size
  }

  if @results[at].promotion is not none or standing != @standing(at) { return false }
  if standing.rank > @rule.places(standing.among) { return false }
  @results[at].promotion = standing
  true
}

// Returns the position of the best result that's due a promotion, and whose setting isn't
// withdrawn. Those that are keep their ranks, so nobody moves up.
pub fn Level.next_promotion(self, withdrawn: Set<Text>) -> Int? {
  claim if result is some(at) {
    0 <= at < @results.size and is_due(self, at) and not withdrawn.has(@results[at].setting)
  }

  claim if result is none {
    every at, each in @results { not is_due(self, at) or withdrawn.has(each.setting) }
  }

  best = try @best_candidate(withdrawn)

  // If the best of those that are left isn't due, none of them is.
  prove every at in 0..@results.size {
    if is_ahead(self, best, at) { rank_of(self, best) <= rank_of(self, at) }
  }

  if @standing(best).rank <= @rule.places(@results.size) { best } else { none }
}

spec fn is_candidate(each: Result, withdrawn: Set<Text>) -> Bool {
  each.promotion is none and not withdrawn.has(each.setting)
}

spec fn is_best_candidate(level: Level, withdrawn: Set<Text>, best: Int?, among: Int) -> Bool {
  require 0 <= among <= level.results.size

  at = best else return every i in 0..among { not is_candidate(level.results[i], withdrawn) }
  0 <= at < among and is_candidate(level.results[at], withdrawn) and every i in 0..among {
    i == at or not is_candidate(level.results[i], withdrawn) or is_ahead(level, at, i)
  }
}

fn Level.best_candidate(self, withdrawn: Set<Text>) -> Int? {
  claim is_best_candidate(self, withdrawn, result, @results.size)

  var best: Int? = none
  for at, candidate in @results {
    if candidate.promotion is not none { continue }
    if best is some(leader) and not @rule.prefers(candidate.score, @results[leader].score) {
      continue
    }

    if not withdrawn.has(candidate.setting) { best = at }
  }

  best
}

// Returns the positions of the first `among` results, best first.
pub fn Level.ranking(self, among: Int) -> List<Int> {
  require 0 <= among <= @results.size

  // Each result is listed once, at the rank by which promotions are judged, even in a tie.
  claim result.size == among
  claim every index, at in result { 0 <= at < among and rank_among(self, at, among) == index + 1 }
  claim every at in 0..among { result.has(at) }

  // No score is listed above a better one.
  claim every index, at in result {
    every above in result[..index] { not outscores(self, at, above) }
  }

  var ranked = List.filled_by(among, at => at)
  prove ranked == range_list(0, among)
  ranked.sort_with((a, b) => @rule.prefers(@results[a].score, @results[b].score))
  prove every j in 0..among {
    every i in 0..j { is_ahead(self, ranked[i], ranked[j]) }
  }

  prove every index in 0..among { rank_among(self, ranked[index], among) == index + 1 } by {
    place_is_rank(self, ranked, index)
  }

  ranked
}

// In a list that's in order, the results that are ahead of one are just those listed before it.
proof fn place_is_rank(level: Level, ranked: [Int], index: Int) {
  require 0 <= index < ranked.size <= level.results.size
  require is_permutation(ranked, range_list(0, ranked.size))
  require every at in ranked { 0 <= at < ranked.size }
  require every j in 0..ranked.size {
    every i in 0..j { is_ahead(level, ranked[i], ranked[j]) }
  }

  claim rank_among(level, ranked[index], ranked.size) == index + 1

  at = ranked[index]
  prove ranked[..index].count(other => is_ahead(level, other, at)) == index
  prove ranked[index..].count(other => is_ahead(level, other, at)) == 0
}
