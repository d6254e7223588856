expect parse_samples("100, 300,900") == [100, 300, 900]
expect parse_samples("5") == [5]

test "sample sizes have to be positive and rising" {
  expect parse_samples(each("", "0,1", "-1", "3,3", "9,3", "1,,2", "1.5", "99999999999999999999"))
    is none
}

test "a setting is a name and the rest of its line" {
  text = "\u{feff}# first try\n\n  fresh  decay=0.9 boost=2 \r\nbaseline\nwide\t\{\"k\": 5}"
  expect parse_settings(text)
    == Map.of_pairs([("fresh", "decay=0.9 boost=2"), ("baseline", ""), ("wide", `{"k": 5}`)])
}

expect parse_settings("# nothing\n") fails BadSettings.empty
expect parse_settings("a 1\n\na 2") fails BadSettings.repeated(3, "a")
expect parse_settings("a\nb \u{0}") fails BadSettings.unprintable(2)

test "any text is either read or refused" (text: Text) {
  settings = parse_settings(text) catch _ { return }
  expect settings.all((name, _) => name.words().count() == 1)
}

test "nine settings reach three levels, and eight reach two" {
  (count, reached) = each((1, 1), (8, 2), (9, 3), (100, 3))
  plan = Plan {
    rule: Rule { one_in: 3, lower_is_better: false },
    samples: [1, 3, 9],
    settings: Map.of(List.filled_by(count, i => i), i => ("s{i}", "")),
  }

  expect plan.reachable_levels() == reached
}

test "shuffling keeps every setting with its parameters" (settings: Map<Text, Text>) {
  expect shuffled(settings) == settings
}
