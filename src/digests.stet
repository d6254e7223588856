// Tells evaluators apart by the files that their commands name, as in `./ev` or `python3 ev.py`.
import codec
import file_details
import io
import sha256 { Sha256 }
import system
import ./trials { Digests }

const compared_words = 2
const max_file_bytes = 100_000_000

// A file's times only move in ticks, so a second edit this soon after one may not change them.
const longest_tick = 2s

// Remembers what it has read, since a worker asks at every turn and the files may be large.
pub type Digester { words: List<Text>, known: Map<Text, Known> = Map() }

data Known { version: Version, digest: Text }

// Unlike the time of its last modification, a file's time of `changed` can't be put back.
data Version { stat: system.Stat, changed: system.FileTime }

pub fn Digester.new(command: [Text]) -> Digester {
  Digester { words: copy command.first_items(compared_words) }
}

// Returns the digests of what the files hold now.
pub fn Digester.current(edit self) -> Digests {
  @words.map(word => {
    digest_of(word, edit @known) catch io.Error {
      reason: :missing | :denied | :not_folder | :is_folder | :not_file | :invalid,
      ..,
    } {
      none
    }
  })
}

// Returns none if the file is too large.
fn digest_of(word: Str, edit known: Map<Text, Known>) -> Text? {
  now = Clock.now()
  file = file_details.open_regular_file(system.any_path(word))
  version = Version { stat: file.stat(), changed: file_details.metadata_of(file).changed }
  if version.stat.size > max_file_bytes { return none }
  if known.get(word) is some(had) and had.version == version { return had.digest }

  var hash = Sha256.new()
  file.read_with(max_bytes: max_file_bytes, chunk => hash.add(chunk))
  digest = codec.hex(hash.digest())
  if now - version.changed.moment() > longest_tick { known[word] = Known { version, digest } }
  digest
}
