// Tells a running attempt from one whose worker is gone. Each attempt locks one byte of the empty
// file `locks`, at the offset of its ticket. The kernel releases that however the processes end, so
// there's no heartbeat to miss, and a slow trial is never taken for a dead one.
import io
import ./studies { End, Study }
import ./trials { Ticket }

pub const file_name = "locks"

// The lock lasts until this is dropped, and every process that was given `file` has ended.
pub type Hold { pub readonly ticket: Ticket, pub readonly file: io.File }

// The ticket is random, so that a process left from before a journal was restored can't have it.
pub fn hold_new(folder: io.Folder) -> Hold {
  file = folder.open_to_write(file_name, create: false)
  ticket: Ticket = Random.below(1 << 53)
  if Disk.lock(file.handle, ticket, 1, :exclusive) is :failed(reason) { fail file.error(reason) }
  Hold { ticket, file }
}

// Returns an ending for each attempt that's recorded as running, but that nobody holds. The caller
// has to keep the journal locked, or an attempt that has just finished would look abandoned.
pub fn abandoned(folder: io.Folder, study: Study) -> List<End> {
  file = folder.open(file_name)
  var found = List<End>()
  for end in study.interruptions() {
    match Disk.is_locked(file.handle, end.ticket, 1) {
      :locked => {}
      :unlocked => found.push(end)
      :failed(reason) => fail file.error(reason)
    }
  }

  found
}
