// Watches the journal between a worker's turns, while its evaluator runs.
import io
import tasks
import ./journals { Journal }
import ./prefixes { ends_line }
import ./records

// How often a worker looks for a withdrawal while its evaluator runs.
const look_interval = 250ms

// Returns once the setting has been withdrawn since the last turn, or the task is canceled. It
// takes no lock, so it neither waits for a suspended worker nor holds anyone up. What it reads may
// yet be cut off, so it's only grounds for an interruption.
pub fn wait_for_withdrawal(journal: Journal, setting: Str) {
  claim never uses files except [files.read]

  var read_to = journal.replay.size
  while tasks.sleep(look_interval) is :woke {
    // A journal that can't be read is no reason to stop a run. The next turn will report it.
    added = lines_after(journal, edit read_to) catch io.Error(_) { continue }
    if records.has_withdrawal(added, setting) { return }
  }
}

// Returns the whole lines that follow `read_to`, and moves that to their end.
fn lines_after(journal: Journal, edit read_to: Size) -> List<u8> {
  file = journal.folder.open(journals.file_name)

  // If no line ends there any more, a write has been undone, or the journal has been restored.
  if not ends_line(file, read_to) { read_to = journal.replay.size }
  if not ends_line(file, read_to) { read_to = 0 }

  var added = file.reader(at: read_to).read_all()
  added.truncate(added.find_last('\n').map(at => at + 1) else 0)
  read_to += added.size
  added
}
