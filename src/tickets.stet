// Tells a running attempt from one whose worker is gone. Each attempt locks one byte of the file
// `locks`, at the offset of its ticket. The kernel releases that however the processes end, so
// there's no heartbeat to miss, and a slow trial is never taken for a dead one.
import io
import ./studies { End, Study, accepts }
import ./trials { Ticket }

pub const file_name = "locks"

// The lock lasts until this is dropped, and every process that was given `file` has ended.
pub type Hold { pub readonly ticket: Ticket, pub readonly file: io.File }

pub spec fn was_held(ticket: Ticket) -> Bool { Disk.is_locked(_, ticket, 1) returned :locked }
pub spec fn was_free(ticket: Ticket) -> Bool { Disk.is_locked(_, ticket, 1) returned :unlocked }

// The ticket is random, so that a process left from before a journal was restored can't have it.
pub fn hold_new(folder: io.Folder) -> Hold {
  claim if succeeds {
    any Disk.lock(_, at, count, mode) returned :done {
      at == result.ticket and count == 1 and mode is :exclusive
    }
  }

  file = folder.open_to_write(file_name, create: false)
  ticket: Ticket = Random.below(1 << 53)
  if Disk.lock(file.handle, ticket, 1, :exclusive) is :failed(reason) { fail file.error(reason) }
  Hold { ticket, file }
}

// Returns an ending for each attempt that's recorded as running, but that nobody holds. The caller
// has to keep the journal locked, or an attempt that has just finished would look abandoned.
pub fn abandoned(folder: io.Folder, study: Study) -> List<End> {
  // An attempt is given up only if its lock was found free, and then it gets no score.
  claim if succeeds {
    every end in result {
      end.outcome is :interrupted and accepts(study, :ended(end)) and was_free(end.ticket)
    }
  }

  // None is overlooked.
  claim if succeeds {
    every trial, history in study.trials {
      if history.running_ticket() is some(ticket) {
        was_held(ticket) or result.any(end => end.trial == trial and end.ticket == ticket)
      }
    }
  }

  file = folder.open(file_name)
  var found = List<End>()
  for end in study.interruptions() {
    match Disk.is_locked(file.handle, end.ticket, 1) {
      :locked => {}
      :unlocked => found.push(end)
      :failed(reason) => fail file.error(reason)
    }
  }

  found
}
