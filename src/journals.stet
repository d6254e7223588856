// The shared folder's journal is the only record of a study. Workers and amendments take turns to
// add to it.
import error
import io
import unix
import ./locks_file
import ./losses { Warning, find_loss }
import ./prefixes { Prefix }
import ./queueing
import ./receipts
import ./records { Replay }
import ./studies { Event, Study, counts_same }

pub const file_name = "journal"

// Names this process in the records that it adds.
pub fn own_name() -> Text {
  host = if Process.host_name() is :ok(name) { name } else { "unknown" }
  "{host}:{Process.pid()}"
}

// One command's view of the journal. It's up to date during a turn. `known` stands for the lines
// that it relies on, which the journal has to begin with.
pub type Journal {
  pub readonly folder: io.Folder,
  pub readonly replay: Replay,
  pub readonly locks: io.File,
  worker: Text,
  known: Prefix,
  warning: Warning = Warning.new(),
  bookmark: io.Bookmark? = none,
}

// The sole right to add to the journal, which other workers wait for. If a turn is dropped without
// `end_turn`, as after a failure, the next one reads the journal afresh.
pub type Turn { log: io.Appender, recorded: List<Event> = [] }

pub fn check_has_study(folder: io.Folder) {
  if not folder.exists(file_name) { fail error.other("{folder.name} has no study in it") }
}

// A worker relies on the lines that it finds as it starts. An amendment decides nothing before its
// turn, so it can go by whatever journal it finds then.
pub type Purpose = to_work | to_amend

pub fn Journal.open(path: Path, worker: Str, purpose: Purpose) -> Journal {
  // No record is added to a journal whose name a power cut could still lose.
  claim if succeeds { io.Folder.sync returned _ }

  folder = io.Folder.open_to_edit(path)
  check_has_study(folder)

  // This comes before any wait, so that it's the file that the folder had when the worker started.
  locks = locks_file.open_to_write(folder)
  file = folder.open(file_name)
  file.lock(shared: true)
  contents = file.read_all()
  file.unlock()
  folder.sync()  // `init` may have been killed before it did this.
  replay = Replay.of(contents)
  known = match purpose {
    :to_work => Prefix.of(contents[..replay.size])
    :to_amend => Prefix {}
  }

  Journal { folder, replay, locks, worker, known }
}

pub fn Journal.study(self) -> read Study { @replay.study }

// Waits for the other workers, and catches up with what they've added. It fails, and writes
// nothing, if the journal no longer begins with all the lines that were read or written through
// this.
pub fn Journal.begin_turn(edit self) -> Turn {
  // It cuts the journal only where the records that it has read end.
  claim before io.Appender.cut_to(_, size) {
    (every Replay.of(_) returned replay { size == replay.size })
      and (every Replay.read_on(replay, _) returned _ { size == replay.size })
      and (Replay.of returned _ or Replay.read_on returned _ or size == (old self).replay.size)
  }

  // It never cuts off a line that the receipt counts.
  claim before io.Appender.cut_to(_, size) {
    any receipts.saved_lines(_) returned saved {
      any find_loss(replay, _, _) returned _ { size == replay.size and saved <= replay.lines }
    }
  }

  // Merely taking a turn never lowers the receipt, which would end the warning of lost lines.
  claim before receipts.write(_, lines) {
    any receipts.saved_lines(_) returned saved { saved <= lines }
  }

  // There's a warning just if the receipt counts more lines than were read, and it has both counts.
  claim if succeeds { not @warning.is_ended }
  claim if succeeds {
    any receipts.saved_lines(_) returned saved {
      match @warning.loss {
        some(loss) => loss.lines == @replay.lines and loss.saved == saved and saved > loss.lines
        none => saved <= @replay.lines
      }
    }
  }

  queueing.yield_to_reports(@locks)

  // The appender would make an empty journal in place of one that had been removed. It still does
  // if that happens while it waits.
  check_has_study(@folder) catch error.Error(e) {
    fail error.other("the journal was replaced or removed: {e}")
  }

  var log = @folder.open_appender(file_name, @bookmark.take())
  match log.change {
    :same => {}
    :grown(_) => {
      added = log.file.reader(at: @replay.size).read_all()
      @replay.read_on(added)
      @known = @known.followed_by(added[..@replay.size - @known.size])
    }
    :other => {
      contents = log.file.read_all()
      if not @known.begins(contents) { fail error.other("the journal was replaced") }

      @replay = Replay.of(contents)
      @known = @known.followed_by(contents[@known.size..@replay.size])
    }
  }

  @follow_locks()
  saved = receipts.saved_lines(@locks)
  @warning.update(find_loss(@replay, log.size, saved))
  if log.size > @replay.size {
    log.cut_to(@replay.size)
    Log.line("halving: removed a torn record at line {@replay.lines + 1} of the journal")
  }

  // The last writer may have been killed before it synced, and this turn will rely on its record.
  if log.change is not :same { log.sync() }

  if saved < @replay.lines { receipts.save(@locks, @replay.lines) }
  Turn { log }
}

// Ends any warning of lost lines without recording anything.
pub fn Journal.end_warning(edit self, _turn: Turn) { @warning.end(@locks) }

// The receipt belongs in whichever `locks` the folder now has. If there's none that this worker can
// write, it keeps the old one, so that it can still record its attempt's outcome.
fn Journal.follow_locks(edit self) {
  @locks = locks_file.open_to_write(@folder) catch io.Error { reason: :missing | :denied, .. } {
    return
  }
}

// Each record is synced before the next is written, so that a crash can tear only the last.
pub fn Journal.record(edit self, edit turn: Turn, event: Event) {
  claim if succeeds { turn.log.synced_size == turn.log.size }

  // The receipt counts a new line only once it's on the disk. After a loss, it may also be set to
  // the lines that were left, or put back as it was.
  claim before receipts.write(_, lines) {
    (io.Appender.sync returned _ and lines == (old self).replay.lines + 1)
      or ((old self).warning.loss is some(loss)
        and not (old self).warning.is_ended
        and (lines == loss.lines or lines == loss.saved))
  }

  claim if succeeds { receipts.write(lines: @replay.lines) returned _ }

  // It adds the line for this event, once.
  claim io.Appender.add.calls.size <= 1
  claim if succeeds {
    Replay.add(event: event) returned _ and io.Appender.add returned _
  }

  // Only a start adds to the attempts that are running, and an end takes its own away.
  claim if succeeds and event is not :started(_) {
    every trial, history in @replay.study.trials {
      if history.running_ticket() is some(ticket) {
        (old self).replay.study.trials.get(trial) is some(was)
          and was.running_ticket() == ticket
          and not (event is :ended(end) and end.trial == trial)
      }
    }
  }

  claim if succeeds and event is :started(start) {
    @replay.study.trials.get(start.trial) is some(history)
      and history.running_ticket() == start.ticket
  }

  claim if succeeds and event is :promoted(_) {
    counts_same((old self).replay.study, @replay.study)
  }

  line = @replay.add(event, Clock.now(), @worker)
  @warning.end_by_appending(@locks, edit turn.log, (edit log) => {
    log.add(line)
    @known = @known.followed_by(line)
    log.sync()
  })

  receipts.write(@locks, @replay.lines)
  turn.recorded.push(event)
}

// Returns the events that the turn recorded.
pub fn Journal.end_turn(edit self, take turn: Turn) -> List<Event> {
  Turn { log, recorded, .. } = take turn
  @bookmark = log.into_bookmark()
  recorded
}
