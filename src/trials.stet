// A trial is one setting at one level. It may take several attempts to get its score.
import json { Json }
import system
import ./levels { Score }

// Levels count from 1.
pub data Trial is Json { setting: Text, level: Int }

pub Trial is Shown {
  fn text(self) -> LogLine { "{system.unquoted_line(@setting)} at level {@level}" }
}

// Who recorded an event, and when. `number` is its line in the journal. Only that orders events,
// since workers' clocks may differ.
pub data Stamp is Json { number: Int, at: Moment, worker: Text }

pub const ticket_count = 1 << 53

// Identifies an attempt, and the byte that's locked for as long as it runs.
pub type Ticket = Int where 0 <= it < ticket_count

// Identifies the file in which that byte is locked. An inode's number may be used again, so its
// time of birth is kept too, if the system has one. A device's number may change at a restart.
pub data LocksId is Json { inode: Int, born: Int? }

pub fn LocksId.differs_from(self, other: LocksId) -> Bool {
  @inode != other.inode or (@born is not none and other.born is not none and @born != other.born)
}

pub type Outcome = scored(Score) | failed(Text) | interrupted
pub Outcome is Json

pub Outcome is Shown {
  fn text(self) -> LogLine {
    match self {
      :scored(score) => "scored {score}"
      :failed(reason) => "failed, with no score: {system.unquoted_line(reason)}"
      :interrupted => "interrupted, with no score"
    }
  }
}

// For each of a command's first two words, the SHA-256 of the file that it names, if any.
pub type Digests = List<Text?>

// `outcome` is none until the attempt's end is recorded. Earlier versions recorded no `locks` or
// `digests`.
pub data Attempt {
  ticket: Ticket,
  locks: LocksId?,
  evaluator: List<Text>,
  digests: Digests?,
  started: Stamp,
  outcome: Outcome? = none,
}

// How a running attempt is shown if it began under another `locks` than the folder now has.
pub const unknown_note = "unknown, as locks was replaced"

pub type Status = untried | running | interrupted | failed | scored

pub type History { pub readonly admitted: Stamp, pub readonly attempts: List<Attempt> = [] }
  // An attempt starts only once the one before it has ended without a score.
  claim every i in 0..@attempts.size - 1 {
    @attempts[i].outcome is some(:interrupted) | some(:failed(_))
  }

  // Who ran an attempt never changes, and nor does its outcome once it has one.
  claim every method { keeps_attempts(old self, self) }

pub spec fn keeps_attempts(was: History, now: History) -> Bool {
  now.admitted == was.admitted
    and was.attempts.size <= now.attempts.size
    and every i, earlier in was.attempts {
      identical(now.attempts[i], Attempt {
        ..earlier,
        outcome: earlier.outcome else now.attempts[i].outcome,
      })
    }
}

// This attempt has been added, and nothing else has changed.
pub spec fn has_started(was: History, now: History, attempt: Attempt) -> Bool {
  now.admitted == was.admitted and identical(now.attempts, was.attempts + [attempt])
}

// The latest attempt has been given this outcome, and nothing else has changed.
pub spec fn has_ended(was: History, now: History, outcome: Outcome) -> Bool {
  latest = was.attempts.last() else return false
  now.admitted == was.admitted
    and identical(now.attempts, was.attempts.with_item_at(was.attempts.size - 1, Attempt {
      ..latest,
      outcome,
    }))
}

pub fn History.new(admitted: Stamp) -> History { History { admitted } }

pub fn History.status(self) -> Status {
  // Most of the study's claims are in terms of this, so it's tied to the attempts themselves.
  claim (result is :untried) == @attempts.is_empty()
  claim (result is :running) == @attempts.any(each => each.outcome is none)
  claim (result is :scored) == @attempts.any(each => each.outcome is some(:scored(_)))
  claim (result is :interrupted)
    == (@attempts.last() is some(latest) and latest.outcome is some(:interrupted))

  latest = @attempts.last() else return :untried
  outcome = latest.outcome else return :running
  match outcome {
    :scored(_) => :scored
    :failed(_) => :failed
    :interrupted => :interrupted
  }
}

pub fn History.running_ticket(self) -> Ticket? {
  claim (result is none) == (@status() is not :running)
  claim every each in @attempts { each.outcome is not none or result == each.ticket }

  latest = try @attempts.last()
  if latest.outcome is none { latest.ticket } else { none }
}

// Returns false if the trial is running or has its score.
pub fn History.start(edit self, attempt: Attempt) -> Bool {
  require attempt.outcome is none

  claim result == ((old self).status() is :untried | :interrupted | :failed)
  claim if result { @running_ticket() == attempt.ticket } else { identical(self, old self) }
  claim if result { has_started(old self, self, attempt) }

  if @status() is :running | :scored { return false }
  @attempts.push(attempt)
  true
}

// Returns false unless that attempt is the one that's running.
pub fn History.end(edit self, ticket: Ticket, outcome: Outcome) -> Bool {
  claim result == ((old self).running_ticket() == ticket)
  claim if not result { identical(self, old self) }
  claim if result { has_ended(old self, self, outcome) }
  claim if result and outcome is :interrupted { @status() is :interrupted }

  if @running_ticket() != ticket { return false }
  @attempts[@attempts.size - 1].outcome = outcome
  true
}

test "a file's time of birth counts only where both machines know it" {
  locks = LocksId { inode: 1, born: 5 }
  expect locks.differs_from(each(LocksId { inode: 2, born: 5 }, LocksId { inode: 1, born: 6 }))
  expect not locks.differs_from(each(locks, LocksId { inode: 1, born: none }))
}

test "a trial is retried until it has a score, and a replaced attempt can't give it one" {
  stamp = Stamp { number: 1, at: Moment.epoch(), worker: "ann" }
  attempts = List.filled_by(5, ticket => {
    Attempt { ticket, locks: none, evaluator: [], digests: none, started: stamp }
  })

  var history = History.new(stamp)
  expect history.status() is :untried and not history.end(1, :scored(0.5))
  expect history.start(attempts[1]) and not history.start(attempts[2])
  expect history.end(1, :interrupted) and history.start(attempts[2])
  expect not history.end(1, :scored(0.5))
  expect history.end(2, :failed("no data")) and history.start(attempts[3])
  expect history.end(3, :scored(0.5)) and not history.start(attempts[4])
}
