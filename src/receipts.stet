// Tells a torn write from damage to what was saved, which can look the same in the journal. The
// receipt is the first line of `locks`, and says how many of the journal's lines have been synced.
import io
import ./records

const digits = 20
const line_size = 30  // This includes the checksum, the space and the newline.

// A kill or a power cut may leave the count too low, or unreadable, which counts as 0.
pub fn saved_lines(locks: io.File) -> Int {
  line = locks.read_exact(0, line_size) else return 0
  records.unseal(line.trim_end())?.to_int() else 0
}

// Call this only during a turn, once that many lines are on the disk.
pub fn write(locks: io.File, lines: Int) { locks.write_at(0, records.seal(lines.zero_pad(digits))) }

// Writes the count, and syncs it.
pub fn save(locks: io.File, lines: Int) {
  write(locks, lines)
  locks.sync() catch io.Error { reason: :missing, .. } {}  // A removed file has no count.
}
