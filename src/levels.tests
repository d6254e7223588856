fn level_of(scores: [Score], one_in: OneIn = 3, lower_is_better: Bool = false) -> Level {
  var level = Level.new(Rule { one_in, lower_is_better })
  for at, score in scores { expect level.record("s{at}", score) }
  level
}

// Makes every promotion that's due, and returns the settings in the order of their promotion.
fn Level.promote_all(edit self) -> List<Text> {
  var promoted = List<Text>()
  while @next_promotion(Set()) is some(at) {
    expect @promote(at, @standing(at))
    promoted.push(@results[at].setting)
  }

  promoted
}

fn promoted_from(take level: Level) -> Text { level.promote_all().join(" ") }

expect promoted_from(level_of([])) == ""
expect promoted_from(level_of([1.0, 2.0])) == ""
expect promoted_from(level_of([1.0, 3.0, 2.0])) == "s1"
expect promoted_from(level_of([1.0, 3.0, 2.0], lower_is_better: true)) == "s0"
expect promoted_from(level_of([1.0, 5.0, 2.0, 6.0, 3.0, 4.0])) == "s3 s1"
expect promoted_from(level_of([7.0, 7.0, 7.0, 7.0, 7.0, 7.0])) == "s0 s1"
expect promoted_from(level_of([-0.0, 0.0, -1.0])) == "s0"

test "a promotion is refused if it's a repeat, is undeserved or has false evidence" {
  var level = level_of([1.0, 3.0, 2.0])
  expect not level.promote(2, Standing { rank: 2, among: 3 })
  expect not level.promote(2, Standing { rank: 1, among: 3 })
  expect not level.promote(1, Standing { rank: 1, among: 4 })
  expect level.promote(1, Standing { rank: 1, among: 3 })
  expect not level.promote(1, Standing { rank: 1, among: 3 })
}

test "a setting can't be scored twice" {
  var level = level_of([1.0])
  expect not level.record("s0", 2.0)
}

// The scores are drawn from a few values, so that ties are common.
test "promotions match a model that sorts, and their evidence outlasts later results" (
  draws: List<u8>,
  lower_is_better: Bool,
) {
  one_in = each(2, 3, 5)
  var level = level_of([], one_in, lower_is_better)
  var keys = List<(Int, Int)>(), promoted = Set<Int>()
  for at, draw in draws {
    points = Int(draw % 8)
    expect level.record("s{at}", F64(points))
    keys.push((if lower_is_better { points } else { -points }, at))
    top = keys.sorted()[..keys.size / one_in].map(key => key.1)
    expect level.promote_all() == top.filter(i => not promoted.has(i)).map(i => "s{i}")
    promoted.extend(top)
  }

  for at, recorded in level.results {
    standing = recorded.promotion else continue
    expect level.ranking(standing.among)[standing.rank - 1] == at
  }
}

test "a ranking puts equal scores in the order in which they were recorded" {
  scores: List<Score> = [1.0, -0.0, 2.0, 0.0, 1.0, 2.0]
  expect level_of(scores).ranking(6) == [2, 5, 0, 4, 1, 3]
  expect level_of(scores, lower_is_better: true).ranking(6) == [1, 3, 0, 4, 2, 5]
  expect level_of(scores).ranking(3) == [2, 0, 1]
  expect level_of(scores).ranking(0) == []
}
