// Tells a running attempt from one whose worker is gone. Each attempt locks one byte of the file
// `locks`, at the offset of its ticket. The kernel releases that however the processes end, so
// there's no heartbeat to miss, and a slow trial is never taken for a dead one.
//
// A lock belongs to a file and not to its name. So if `locks` is replaced, the new one says nothing
// of the attempts that began under the old.
import io
import unix
import ./locks_file
import ./studies { End, Study, accepts }
import ./trials { LocksId, Ticket, Trial, ticket_count }

// The lock lasts until this is dropped, and every process that was given `file` has ended.
// `locks_id` identifies that file.
pub type Hold {
  pub readonly ticket: Ticket,
  pub readonly file: io.File,
  pub readonly locks_id: LocksId,
}

// The attempts that are recorded as running, each as the ending that it gets if it's given up.
pub data Survey { held: List<End> = [], abandoned: List<End> = [], unknown: List<End> = [] }

pub spec fn was_held(ticket: Ticket) -> Bool { Disk.is_locked(_, ticket, 1) returned :locked }
pub spec fn was_free(ticket: Ticket) -> Bool { Disk.is_locked(_, ticket, 1) returned :unlocked }

// The ticket is random, so that a process left from before a journal was restored can't have it.
pub fn hold_new(folder: io.Folder) -> Hold {
  claim if succeeds {
    any Disk.lock(_, at, count, mode) returned :done {
      at == result.ticket and count == 1 and mode is :exclusive
    }
  }

  file = locks_file.open_to_write(folder)
  ticket: Ticket = Random.below(ticket_count)
  if Disk.lock(file.handle, ticket, 1, :exclusive) is :failed(reason) { fail file.error(reason) }
  Hold { ticket, file, locks_id: locks_file.id_of(file) }
}

// The caller has to keep the journal locked, or an attempt that has just finished would look
// abandoned.
pub fn survey(locks: io.File, study: Study) -> Survey {
  // An attempt is abandoned only if its lock was found free, in the file that it began under.
  claim if succeeds {
    every end in result.abandoned {
      end.outcome is :interrupted
        and accepts(study, :ended(end))
        and was_free(end.ticket)
        and any locks_file.id_of(_) returned id { not began_elsewhere(study, end.trial, id) }
    }
  }

  claim if succeeds {
    every end in result.held { was_held(end.ticket) }
  }

  claim if succeeds {
    every end in result.unknown {
      end.outcome is :interrupted
        and any locks_file.id_of(_) returned id { began_elsewhere(study, end.trial, id) }
    }
  }

  // None is overlooked.
  claim if succeeds {
    every trial, history in study.trials {
      if history.running_ticket() is some(ticket) {
        was_held(ticket)
          or result.abandoned.any(end => end.trial == trial and end.ticket == ticket)
          or result.unknown.any(end => end.trial == trial and end.ticket == ticket)
      }
    }
  }

  id = locks_file.id_of(locks)
  var found = Survey {}
  for end in study.interruptions() {
    if began_elsewhere(study, end.trial, id) {
      found.unknown.push(end)
      continue
    }

    if locks_file.is_locked(locks, end.ticket, 1) {
      found.held.push(end)
    } else {
      found.abandoned.push(end)
    }
  }

  found
}

// Whether the trial's latest attempt is known to have begun under some other file than this one.
fn began_elsewhere(study: Study, trial: Trial, id: LocksId) -> Bool {
  study.trials.get(trial)?.attempts.last()?.locks is some(then) and then.differs_from(id)
}

// Whether an attempt is alive that the study has no record of, as after its journal is restored.
// There's no telling which trial that's running. The caller has to be in its turn, since that's
// when locks are taken.
pub fn has_lost_attempt(locks: io.File, study: Study) -> Bool {
  // If not, each ticket is one of the study's own, or its lock was found free.
  claim if succeeds and not result {
    every ticket: Ticket { is_recorded(study, ticket) or was_in_free_range(ticket) }
  }

  // An attempt keeps its lock until just after its end is recorded, so the long list is seldom
  // used.
  is_locked_outside(locks, study.interruptions().map(end => end.ticket))
    and is_locked_outside(locks, all_tickets(study))
}

spec fn is_recorded(study: Study, ticket: Ticket) -> Bool {
  any _, history in study.trials { history.attempts.any(each => each.ticket == ticket) }
}

spec fn was_in_free_range(ticket: Int) -> Bool {
  any Disk.is_locked(_, at, count) returned :unlocked { at <= ticket < at + count }
}

fn all_tickets(study: Study) -> List<Ticket> {
  claim every ticket in result { is_recorded(study, ticket) }

  var found = List<Ticket>()
  for _, history in study.trials {
    for attempt in history.attempts { found.push(attempt.ticket) }
  }

  found
}

// Whether any ticket but these is locked. It asks about each gap between them.
fn is_locked_outside(locks: io.File, known: [Ticket]) -> Bool {
  claim if succeeds and not result {
    every ticket: Ticket { known.has(ticket) or was_in_free_range(ticket) }
  }

  var from = 0
  for next in known.sorted() {
    invariant every ticket: Ticket {
      ticket >= from or known.has(ticket) or was_in_free_range(ticket)
    }

    if from < next and locks_file.is_locked(locks, from, next - from) { return true }
    from = next + 1
  }

  from < ticket_count and locks_file.is_locked(locks, from, ticket_count - from)
}
