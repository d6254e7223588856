// Tells whether the journal still begins with the lines that were read from it. It may not, if a
// write has been undone or the journal has been restored. There are three checks, since the surer
// one is, the more it has to read, and its callers have different things to lose.
//
// - A turn adds to the journal, so it has to notice any change. `Prefix.begins` compares every
//   byte. That's slow, but it's needed only when the appender says that the file hasn't just grown.
// - A report checks on every run, while it holds up all turns. `added_after` compares only the last
//   line. It misses an edit to an earlier one, and the report then shows the study from before
//   that.
// - The watch for a withdrawal looks four times a second with no lock, and can cause no more than
//   an interruption. It only needs a place to read on from, so `ends_line` looks at one byte.
import crc
import io

// Stands for the journal's first lines, without keeping them.
pub data Prefix { size: Size = 0, checksum: u64 = 0 }

pub fn Prefix.of(lines: [u8]) -> Prefix { Prefix {}.followed_by(lines) }

pub fn Prefix.followed_by(self, lines: [u8]) -> Prefix {
  Prefix { size: @size + lines.size, checksum: crc.crc64(@checksum, lines) }
}

pub fn Prefix.begins(self, contents: [u8]) -> Bool {
  Prefix.of(contents.first_items(@size)) == self
}

// Returns what follows `lines` in the file, or none if the last of them is no longer in its place.
// A line's stamp is unique, so no other history has that line there.
pub fn added_after(file: io.File, lines: [u8]) -> List<u8>? {
  last_at = lines[..lines.size - 1].find_last('\n').map(at => at + 1) else 0
  size = file.size()
  if size < lines.size { return none }
  rest = try file.read_exact(last_at, size - last_at)
  copy try rest.strip_prefix(lines[last_at..])
}

pub fn ends_line(file: io.File, at: Size) -> Bool {
  at > 0 and file.read_exact(at - 1, 1) == ['\n']
}
