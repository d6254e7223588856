// Creates a study's two files, for `init`.
import error
import file_details
import io
import ./journals
import ./locks_file
import ./plans { Plan }
import ./receipts
import ./records

// init writes over what a killed run left here, so this mustn't be a name that a user would choose.
const draft_name = ".halving-draft"

// The journal appears whole, and last, so a folder that has one is ready for workers.
pub fn create_study(path: Path, plan: Plan) {
  // Two runs can't write the same draft at once.
  claim before create_shared(_, _, _) { io.Folder.lock returned _ }

  folder = io.Folder.open_or_create(path)
  _lock = folder.lock()

  // An empty journal has no study in it. `Journal.begin_turn` may leave one.
  if folder.stat(journals.file_name) is some(found) and found.kind is :file and found.size == 0 {
    folder.remove(journals.file_name)
  }

  if folder.exists(journals.file_name) {
    folder.sync()  // The run that created it may have been killed before its name was durable.
    fail error.other("{folder.name} already has a study")
  }

  if has_foreign_locks(folder) {
    fail error.other("{folder.name_of(locks_file.name)} is in the way, and isn't a study's")
  }

  create_shared(folder, locks_file.name, [])
  create_shared(folder, draft_name, records.first_line(plan, Clock.now(), journals.own_name()))
  folder.rename_new(draft_name, journals.file_name)
}

// A killed init leaves `locks` empty, and a study whose journal was removed leaves a receipt in it.
fn has_foreign_locks(folder: io.Folder) -> Bool {
  file = locks_file.open(folder) catch io.Error { reason: :missing, .. } { return false }
  file.size() > 0 and receipts.saved_lines(file) == 0
}

// The file gets its folder's permissions and not the umask's, so that whoever may write to the
// folder may run a worker.
fn create_shared(folder: io.Folder, name: Str, contents: [u8]) {
  claim if succeeds {
    after io.File.add returned _ { io.File.sync returned _ }
  }

  file = folder.open_to_write(name)
  _ = file_details.copy_permissions(folder, file, 0o666)
  file.resize(0)
  file.add(contents)
  file.sync()
}
