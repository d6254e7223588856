// What a study compares, and how. It can grow, but what it has never changes.
import json { Json }
import random
import ./levels { Rule }

// The sample size of each level, from the first to the last.
pub type Samples = List<Int> where is_rising(it), "has to be positive and rising, as in 100,300,900"

// `settings` has each setting's parameters by its name, in the order in which they're tried.
pub data Plan is Json { rule: Rule, samples: Samples, settings: Map<Text, Text> }

pub spec fn keeps_plan(was: Plan, now: Plan) -> Bool {
  now.rule == was.rule
    and (every i, size in was.samples { now.samples.get(i) == size })
    and every setting, parameters in was.settings { now.settings.get(setting) == parameters }
}

pub type BadSettings = empty | repeated(line: Int, name: Text) | unprintable(line: Int)

pub BadSettings is Shown {
  fn text(self) -> LogLine {
    match self {
      :empty => "there are no settings in it"
      :repeated(line, name) => "line {line}: there's already a setting named {name}"
      :unprintable(line) => "line {line}: it has a control character"
    }
  }
}

fn is_rising(sizes: [Int]) -> Bool {
  sizes.size > 0 and sizes[0] > 0 and every i in 1..sizes.size { sizes[i - 1] < sizes[i] }
}

pub fn parse_samples(text: Str) -> Samples? {
  var sizes = List<Int>()
  for size in text.split(',') { sizes.push(try size.trim().to_int()) }
  Samples.of(sizes)
}

// Each line has a name, and then any parameters. Blank lines and those that begin with # are
// skipped.
pub fn parse_settings(text: Str) -> Map<Text, Text> {
  var settings = Map<Text, Text>()
  for index, whole_line in text.trim_prefix("\u{feff}").lines() {
    line = whole_line.trim()
    if line.is_empty() or line.starts_with("#") { continue }
    if line.bytes.any(byte => byte < ' ' and byte != '\t') {
      fail BadSettings.unprintable(index + 1)
    }

    name = line.words().first() else panic("the line isn't blank")
    if settings.has(name) { fail BadSettings.repeated(index + 1, name) }
    settings[name] = line.trim_prefix(name).trim()
  }

  if settings.is_empty() { fail BadSettings.empty }
  settings
}

// A file that sweeps a parameter often improves from line to line. In that order each setting would
// lead its level as it arrived, and nearly all would be promoted. The seed is fixed, so that a
// study can be repeated.
pub fn shuffled(settings: Map<Text, Text>) -> Map<Text, Text> {
  var entries = settings.entry_list(), rng = random.new(1)
  rng.shuffle(edit entries)
  Map.of(entries, entry => (entry.key, entry.value))
}

pub fn Plan.parameters(self, setting: Str) -> Str {
  @settings.get(setting) else panic("a trial's setting is in the plan")
}

pub fn Plan.largest_sample(self) -> Int { @samples[@samples.size - 1] }

// How many levels are sure to be reached, if every trial gets a score.
pub fn Plan.reachable_levels(self) -> Int {
  var entrants = @settings.size
  for reached in 0..@samples.size {
    if entrants == 0 { return reached }
    entrants = @rule.places(entrants)
  }

  @samples.size
}
