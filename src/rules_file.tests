test "species, slots and groups are read" {
  text = """
    # The season's rules
    species Lake  Trout: daily 2, possession 4, slot 0-14, slot 20.5 - 24  # two slots

    species carp: no limit
    GROUP all fish = lake trout + Carp : possession 0
    """
  slots: List<Slot> = [Slot { shortest: 0, longest: 14 }, Slot { shortest: 20.5, longest: 24 }]
  expect parse(text) == [
    Rule { name: "lake trout", scope: :species(slots), daily: 2, possession: 4 },
    Rule { name: "carp", scope: :species([]) },
    Rule { name: "all fish", scope: :group(["lake trout", "carp"]), possession: 0 },
  ]
}

expect parse("\u{feff}species pike: daily 3\r\n")
  == [Rule { name: "pike", scope: :species([]), daily: 3 }]

expect parse("# nothing yet\n") fails :no_species

const bad_lines: List<(Text, Text)> = [
  ("perch: daily 3", "expected 'species NAME: …' or 'group NAME = A + B: …'"),
  ("species perch daily 3", "expected a colon, and then the limits or 'no limit'"),
  ("species : daily 3", "a name is missing"),
  ("species a + b: daily 3", "a name can't contain =, + or a control character"),
  ("species a\u{1b}b: daily 3", "a name can't contain =, + or a control character"),
  ("species Pike: daily 9", "'pike' already has a rule"),
  ("species perch:", "expected 'daily N', 'possession N' or 'slot A-B', not ''"),
  ("species perch: dialy 3", "expected 'daily N', 'possession N' or 'slot A-B', not 'dialy 3'"),
  ("species perch: daily 3, daily 4", "the daily limit is given twice"),
  ("species perch: daily -1", "'-1' isn't a number of fish"),
  ("species perch: daily 3 possession 6", "'3 possession 6' isn't a number of fish"),
  ("species perch: possession 9223372036854775808", "'9223372036854775808' isn't a number of fish"),
  ("species perch: slot 9-8", "'9-8' isn't a slot, such as 19.5-28, with the shorter length first"),
  ("species perch: slot 9", "'9' isn't a slot, such as 19.5-28, with the shorter length first"),
  ("group all: daily 3", "expected 'group NAME = A + B'"),
  ("group all = pike + perch: daily 3", "'perch' isn't a species on an earlier line"),
  ("group all = pike + pike: daily 3", "'pike' is listed twice"),
  ("group all = pike: slot 1-2", "a slot belongs on a species, not on a group"),
]

test "a mistake is reported with its line" {
  (line, reason) = bad_lines[each(0..bad_lines.size)]
  expect parse("species pike: daily 3\n\n{line}") fails Mistake.in_line(3, reason)
}

test "a damaged file is read or refused, and never panics" (position: u16, new_text: Text) {
  text = "species a: daily 1, possession 2, slot 3-4.5\ngroup g = a: daily 1"
  at = Int(position) % text.size
  _ = parse("{text[..at]}{new_text}{text[at + 1..]}") catch _ {}
}
