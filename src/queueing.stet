// Keeps busy workers from shutting a report out. Those who wait for the journal's lock aren't
// served in order, and one turn may follow another with no gap. So a report that has to wait says
// so, by locking a byte of `locks`, and nobody asks for another turn until it has got in.
//
// Only a turn makes a report wait, so reports alone can't keep that byte locked.
import io
import tasks
import ./locks_file

// A report that's suspended while it waits only slows the study down.
const max_yield = 10s

pub fn lock_for_report(folder: io.Folder, journal: io.File) {
  claim if succeeds { io.File.lock returned _ }

  journal.lock(wait: 0s, shared: true) catch io.Error { reason: :busy, .. } {
    // The signal lasts until this file is dropped.
    locks = locks_file.open(folder)
    if Disk.lock(locks.handle, locks_file.signal_at, 1, :shared) is :failed(reason) {
      fail locks.error(reason)
    }

    journal.lock(shared: true)
  }
}

// Call this before asking for a turn.
pub fn yield_to_reports(locks: io.File) {
  began = Clock.monotonic()
  while is_report_waiting(locks) and Clock.monotonic() - began < max_yield {
    if tasks.sleep(1ms) is not :woke { return }
  }
}

fn is_report_waiting(locks: io.File) -> Bool {
  locks_file.is_locked(locks, locks_file.signal_at, 1)
}
