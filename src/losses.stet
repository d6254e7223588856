// The warning that the journal has lost saved lines. Every command gives it for as long as the
// receipt counts more lines than the journal has. So lowering the receipt ends it, and only this
// module does that.
import io
import ./receipts
import ./records { Damaged, Replay }

// The journal has fewer whole lines than were saved in it, which is what restoring a backup leaves.
pub data Loss { lines: Int, saved: Int }

pub fn Loss.warn(self) {
  Log.line("halving: the journal has only {@lines} of the {@saved} lines that were saved in it")
}

// Compares what was read from a journal of `size` bytes with the number of lines that were saved.
pub fn find_loss(replay: Replay, size: Int, saved: Int) -> Loss? {
  // Whatever is left unread comes after every line that was saved.
  claim fails == (replay.size < size and replay.lines < saved)

  if replay.lines >= saved { return none }
  if size > replay.size {
    fail Damaged { line: replay.lines + 1, problem: "it was saved, but is no longer whole" }
  }

  Loss { lines: replay.lines, saved }
}

// The warning as it stands for a command that takes turns. `loss` is what its latest turn found.
pub type Warning { pub readonly loss: Loss? = none, pub readonly is_ended: Bool = false }

pub fn Warning.new() -> Warning { Warning {} }

// Call this as each turn begins. It doesn't warn again of the loss that the last turn found.
pub fn Warning.update(edit self, loss: Loss?) {
  if loss is some(found) and loss != @loss { found.warn() }
  self = Warning { loss }
}

// Goes on from the lines that the journal has. Call this only during a turn.
pub fn Warning.end(edit self, locks: io.File) {
  if @loss is some(loss) and not @is_ended {
    @is_ended = true
    receipts.save(locks, loss.lines)
  }
}

// Ends the warning by recording a line, which `append` does. The receipt has to be lowered first,
// or a crash that tore the new line would make it look like damage to a saved one. So if the disk
// then refuses the line, the receipt has to be put back for the warning to last.
pub fn Warning.end_by_appending(
  edit self,
  locks: io.File,
  edit log: io.Appender,
  append: fn(edit io.Appender) fails io.Error,
) {
  (was_ended, size) = (@is_ended, log.size)
  {
    @end(locks)
    append(edit log)
  } catch e {
    if @loss is some(loss) and not was_ended and log.file.size() == size {
      log.file.sync()
      receipts.save(locks, loss.saved)
      @is_ended = false
    }

    fail e
  }
}
