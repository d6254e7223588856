// Reads a study for a report, as it was at one moment between turns.
import io
import ./journals
import ./locks_file
import ./losses { find_loss }
import ./prefixes
import ./queueing
import ./receipts
import ./records { Damaged, Replay }
import ./studies { Study }
import ./tickets
import ./trials { Stamp, Trial }

// Returns the study as a worker would find it, with abandoned attempts shown as interrupted, and
// the trials whose attempts are unknown. It writes nothing.
pub fn read_study(path: Path) -> (Study, List<Trial>) {
  claim never uses files except [files.read, io.File.lock, io.File.unlock, Disk.lock]

  // It looks at the locks before it lets a worker take another turn.
  claim before tickets.survey(_, _) { io.File.lock returned _ and io.File.unlock never called }

  folder = io.Folder.open_to_read(path)
  journals.check_has_study(folder)

  // No turn can begin while any report has the lock, so the slow part comes before that.
  early = folder.read(journals.file_name) catch io.Error { reason: :changed, .. } { [] }
  early_replay: Replay? = Replay.of(early) catch Damaged(_) { none }

  file = folder.open(journals.file_name)
  queueing.lock_for_report(folder, file)
  (replay, size) = catch_up(file, early, early_replay)
  locks = locks_file.open(folder)
  saved = receipts.saved_lines(locks)
  survey = tickets.survey(locks, replay.study)
  file.unlock()
  if find_loss(replay, size, saved) is some(loss) { loss.warn() }

  var study = copy replay.study
  stamp = Stamp { number: replay.lines + 1, at: Clock.now(), worker: journals.own_name() }
  for end in survey.abandoned { study.apply(:ended(end), stamp) }
  (study, survey.unknown.map(end => end.trial))
}

// Returns what a locked journal holds, and its size. `early` was read from it without the lock.
fn catch_up(file: io.File, early: [u8], take early_replay: Replay?) -> (Replay, Size) {
  if edit early_replay is some(replay)
      and prefixes.added_after(file, early[..replay.size]) is some(added) {
    size = replay.size + added.size
    replay.read_on(added)
    return (replay, size)
  }

  // A write has been undone, or the journal has been replaced or is damaged.
  contents = file.read_all()
  (Replay.of(contents), contents.size)
}
