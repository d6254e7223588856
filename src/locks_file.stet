// A study's other file, `locks`. It has three uses, each with its own module.
//
// - Its contents are the receipt, one line that counts the journal's saved lines (receipts).
// - A running attempt locks the byte whose offset is its ticket, exclusively (tickets).
// - Reports that are waiting for the journal share a lock on the byte at `signal_at` (queueing).
//
// These locks are advisory and may lie beyond the file's end, so they don't affect the receipt.
import io
import unix
import ./trials { LocksId, ticket_count }

pub const name = "locks"

// This is the first byte that's no ticket's.
pub const signal_at = ticket_count

pub fn open(folder: io.Folder) -> io.File { folder.open(name) }

// Only `init` creates it.
pub fn open_to_write(folder: io.Folder) -> io.File { folder.open_to_write(name, create: false) }

pub fn id_of(locks: io.File) -> LocksId {
  born = match FileInfo.id_of(locks.handle) {
    :ok(identity) => identity.created
    :unsupported => none
    :failed(reason) => fail locks.error(reason)
  }

  LocksId { inode: locks.stat().inode, born }
}

pub fn is_locked(locks: io.File, at: Int, count: Int) -> Bool {
  match Disk.is_locked(locks.handle, at, count) {
    :locked => true
    :unlocked => false
    :failed(reason) => fail locks.error(reason)
  }
}
