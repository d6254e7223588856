// The shared folder's journal, which is the only record of a study.
import error
import file_details
import io
import unix
import ./plans { Plan }
import ./records

const journal_name = "journal"
const draft_name = "journal.new"

// Names this process in the records that it adds.
pub fn own_name() -> Text {
  host = if Process.host_name() is :ok(name) { name } else { "unknown" }
  "{host}:{Process.pid()}"
}

// The journal appears whole, and last, so a folder that has one is ready for workers.
pub fn create(path: Path, plan: Plan) {
  folder = io.Folder.open_or_create(path)
  _lock = folder.lock()
  if folder.exists(journal_name) {
    folder.sync()  // The run that created it may have been killed before its name was durable.
    fail error.other("{folder.name} already has a study")
  }

  create_shared(folder, draft_name, records.first_line(plan, Clock.now(), own_name()))
  folder.rename_new(draft_name, journal_name)
}

// The file gets its folder's permissions and not the umask's, so that whoever may write to the
// folder may run a worker.
fn create_shared(folder: io.Folder, name: Str, contents: [u8]) {
  file = folder.open_to_write(name)
  _ = file_details.copy_permissions(folder, file, 0o666)
  file.resize(0)
  file.add(contents)
  file.sync()
}
