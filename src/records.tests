import ./helpers { plan_of, stamp, trial }
import ./levels { Score, Standing }
import ./studies { End, Promotion, Start }

fn promotion_of(setting: Str) -> Event {
  :promoted(Promotion { from: trial(setting), standing: Standing { rank: 1, among: 2 } })
}

// Six lines, in which a beats b and is promoted.
fn sample_journal(winning_score: Score = 2.5) -> Text {
  var journal = first_line(plan_of("a b"), Moment.epoch(), "ann")
  var replay = Replay.of(journal)
  scores: List<(Str, Score)> = [("a", winning_score), ("b", F64.min_value())]
  for (setting, score) in scores {
    start = Start { trial: trial(setting), ticket: 7, evaluator: ["evaluate"] }
    end = End { trial: trial(setting), ticket: 7, outcome: :scored(score) }
    journal.add(replay.add(:started(start), Moment.epoch(), "ann"))
    journal.add(replay.add(:ended(end), Moment.epoch(), "ann"))
  }

  journal.add(replay.add(promotion_of("a"), Moment.epoch(), "ann"))
  expect replay.size == journal.size
  journal
}

test "a score reads back exactly" (bits: u64) {
  score = Score.of(F64.from_bits(bits)) else return
  expect Replay.of(sample_journal(score)).study.levels[0].results[0].score.bits() == bits
}

test "a journal that's cut short gives its whole lines, and can be read on from there" (cut: u16) {
  journal = sample_journal()
  start = journal.bytes[..Int(cut) % journal.size]
  if not start.has('\n') {
    expect Replay.of(start) fails Damaged { line: 1, .. }
    return
  }

  var replay = Replay.of(start)
  expect replay.lines == start.count(byte => byte == '\n')
  replay.read_on(journal.bytes[replay.size..])
  expect replay.lines == 6 and replay.study.trials.has(trial("a", 2))
}

test "a changed byte is damage, unless it leaves only the last line bad" (place: u16) {
  var journal = sample_journal().into_bytes()
  at = Int(place) % journal.size
  line = journal[..at].count(byte => byte == '\n') + 1
  journal[at] = '~'
  if journal[at..].count(byte => byte == '\n') <= 1 {
    expect Replay.of(journal).lines == line - 1
  } else {
    expect Replay.of(journal) fails Damaged { line: found, .. } and found == line
  }
}

test "a bad line is damage even if only a torn one follows it" {
  damaged = sample_journal().replace(`"rank":1`, `"rank":2`)
  expect Replay.of(damaged).lines == 5
  expect Replay.of(damaged + each("0", `0badf00d {"stamp":`)) fails Damaged { line: 6, .. }
}

test "a missing line is damage" {
  var lines = sample_journal().lines().map(line => "{line}\n")
  _ = lines.remove(2)
  expect Replay.of(lines.join("")) fails Damaged { line: 3, .. }
}

test "a repeated or undeserved promotion is damage, even with a good checksum" {
  forged = seal(json.encode(Entry { stamp: stamp("eve", 7), event: promotion_of(each("a", "b")) }))
  expect Replay.of(sample_journal() + forged) fails Damaged { line: 7, .. }
}

test "a whole line that isn't a record is damage, and isn't taken for a torn one" {
  expect Replay.of(sample_journal() + seal(`{"from":"a later version"}`)) fails Damaged {
    line: 7,
    ..,
  }

  expect Replay.of(seal("[]")) fails Damaged { line: 1, .. }
}
