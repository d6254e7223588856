// The journal's format. Each line is a CRC-32 in hex, a space and a JSON record. The first record
// is the plan, and each of the others is an event.
import crc
import json { Json }
import ./plans { Plan }
import ./studies { Event, Study, Withdrawal, accepts }
import ./trials { Stamp }

data Header { stamp: Stamp, plan: Plan }
data Entry { stamp: Stamp, event: Event }
Header is Json { is_saved = true }
Entry is Json { is_saved = true }

pub data Damaged { line: Int, problem: LogLine }

pub Damaged is Shown {
  fn text(self) -> LogLine { "the journal is damaged at line {@line}: {@problem}" }
}

// The study that a journal's first `lines` lines describe. They take up `size` bytes.
pub type Replay { pub readonly study: Study, pub readonly lines: Int, pub readonly size: Size }

fn checksum(record: [u8]) -> Text { Int(crc.crc32(0, record)).hex(8) }

pub fn seal(record: Str) -> Text { "{checksum(record)} {record}\n" }

// Returns none if the line's checksum is wrong.
pub fn unseal(line: [u8]) -> [u8]? {
  (sum, some(record)) = line.cut(' ') else return none
  if sum == checksum(record).bytes { record } else { none }
}

// A line that was sealed passes its checksum, and gives its record back.
pub proof fn reads_back(record: Str) {
  claim seal(record).bytes.strip_suffix("\n") is some(line) and unseal(line) == record.bytes
}

pub fn first_line(plan: Plan, at: Moment, worker: Str) -> Text {
  seal(json.encode(Header { stamp: Stamp { number: 1, at, worker }, plan }))
}

pub fn Replay.of(journal: [u8]) -> Replay {
  claim if succeeds {
    result.size <= journal.size and is_torn(journal[result.size..])
  }

  (line, some(rest)) = journal.cut('\n') else fail Damaged { line: 1, problem: "it's incomplete" }
  record = unseal(line) else fail Damaged { line: 1, problem: "its checksum is wrong" }
  header = json.decode_saved<Header>(record) catch e { fail Damaged { line: 1, problem: "{e}" } }

  var replay = Replay { study: Study.new(header.plan, header.stamp), lines: 1, size: line.size + 1 }
  replay.read_on(rest)
  replay
}

// Applies the lines that follow the first `size` bytes. Each is checked against the study's rules
// again, so a forged promotion is found even if its checksum is right.
//
// A crash can tear only the line that was being written, which is the last. That one is left
// unread.
pub fn Replay.read_on(edit self, added: [u8]) {
  // What's left unread, and so may be cut off, is one line at most, and not a whole record.
  claim if succeeds {
    0 <= @size - old @size <= added.size and is_torn(added[@size - old @size..])
  }

  var unread = added
  loop {
    invariant 0 <= @size - old @size <= added.size and unread == added[@size - old @size..]

    (line, some(rest)) = unread.cut('\n') else return
    record = unseal(line) else {
      if rest.is_empty() { return }
      fail @damage("its checksum is wrong")
    }

    entry = json.decode_saved<Entry>(record) catch e { fail @damage("{e}") }
    if entry.stamp.number != @lines + 1 { fail @damage("a line is missing or out of order") }
    @study.apply(entry.event, entry.stamp) catch refusal { fail @damage(refusal.message) }
    @lines += 1
    @size += line.size + 1
    unread = rest
  }
}

// Whether any of these lines withdraws the setting. It passes over those that aren't whole records.
pub fn has_withdrawal(lines: [u8], setting: Str) -> Bool {
  lines.split('\n').any(line => {
    record = unseal(line) else return false
    entry = json.decode_saved<Entry>(record) catch _ { return false }
    entry.event is :amended(:withdrawn(Withdrawal { settings, .. })) and settings.has(setting)
  })
}

// Whether a crash could have left this after the last whole record.
spec fn is_torn(tail: [u8]) -> Bool {
  (line, some(rest)) = tail.cut('\n') else return true
  rest.size == 0 and unseal(line) is none
}

fn Replay.damage(self, problem: LogLine) -> Damaged { Damaged { line: @lines + 1, problem } }

// Applies a new event, and returns the line that records it.
pub fn Replay.add(edit self, event: Event, at: Moment, worker: Str) -> Text {
  claim if succeeds { Study.apply(event: event) returned _ }
  claim succeeds == accepts((old self).study, event)

  // The line holds that very event, and has the next number.
  claim if succeeds {
    any seal(record) returned line {
      line == result and json.spells(record, Entry {
        stamp: Stamp { number: old @lines + 1, at, worker },
        event,
      })
    }
  }

  claim if succeeds {
    @lines == old @lines + 1 and @size == old @size + result.size
  } else {
    identical(self, old self)
  }

  stamp = Stamp { number: @lines + 1, at, worker }
  @study.apply(event, stamp)
  line = seal(json.encode(Entry { stamp, event }))
  @lines += 1
  @size += line.size
  line
}
