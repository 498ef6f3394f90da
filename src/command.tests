import unicode
import ./rules { Length }
import ./rules_file

// Reads a line under rules that name no species beginning with `insert`.
fn parse_plain(line: Str) -> Command { parse(line, []) }

expect parse_plain("  Lake  TROUT\t22.50 Kept ")
  == :change(:record(:caught(Fish { species: "lake trout", length: 22.5, fate: :kept })))

expect parse_plain("gave 2 lake trout")
  == :change(:record(:removed(Removal { species: "lake trout", count: 2, disposal: :gave })))

expect parse_plain("Gave Lake Trout 30.0") == :change(:record(:removed_one(SingleRemoval {
  species: "lake trout",
  length: 30,
  disposal: :gave,
})))

// A whole number after the verb is a count, whatever follows it.
expect parse_plain("ate 2 zone 29")
  == :change(:record(:removed(Removal { species: "zone 29", count: 2, disposal: :ate })))

expect parse_plain("Next day") == :change(:record(:next_day))

expect parse_plain("fix 3 next day") == :change(:amend(3, :fix(:next_day)))
expect parse_plain("fix 3") == :recall(3)
expect parse_plain("delete #3") == :change(:amend(3, :delete))
expect parse_plain("Insert #3 next day") == :change(:amend(3, :insert(:next_day)))

expect parse_plain(
  each("insert", "insert 3", "insert 3 status", "insert 3 delete 2")
) fails :unknown

expect parse_plain("insert pike 20 kept") fails :bad_number
expect parse_plain(each("delete last", "fix pike 20 kept")) fails :bad_number

expect parse_plain(
  each("walleye 17", "17 kept", "walleye 17 keep", "next", "status now")
) fails :unknown

expect parse_plain(
  "walleye {each("0", "-3", "17,5", "17in", "1.0001", "99999999999999999")} kept"
) fails :bad_length

expect parse_plain("ate walleye {each("0", "-3", "17,5", "17in", "1.0001")}") fails :bad_length
expect parse_plain(each("ate 29", "ate lake trout")) fails :bad_removal
expect parse_plain("ate {each("0", "-1", "99999999999999999999")} walleye 29") fails :bad_removal

expect parse_plain(
  each("ate", "ate walleye", "ate 0 walleye", "gave -1 walleye", "ate 1.5 walleye")
) fails :bad_removal

test "an entry reads back from its line" (
  length: Length,
  fate: Fate,
  count: FishCount,
  disposal: Disposal,
) {
  species = each("pike", "lake trout", "doré jaune")
  removal: Entry = :removed(Removal { species, count, disposal })
  expect parse_plain(removal.line()) == :change(:record(removal))
  if length > 0 {
    fish: Entry = :caught(Fish { species, length, fate })
    expect parse_plain(fish.line()) == :change(:record(fish))
    single: Entry = :removed_one(SingleRemoval { species, length, disposal })
    expect parse_plain(single.line()) == :change(:record(single))
  }
}

test "any text is read or refused, and never panics" (text: Text) {
  _ = parse_plain(each("", "ate ", "pike 1 ", "insert ", "insert 1 ") + text) catch _ {}
}

const name_words: List<Text> = [
  "pike", "2", "fix", "insert", "delete", "next", "day", "ate", "gave", "kept", "released",
  "status",
]

test "any species that the rules accept can be typed" {
  var words = List<Text>()
  for _ in 0..each(1..=3) { words.push(name_words[each(0..name_words.size)]) }
  species = words.join(" ")
  rules = rules_file.parse("species {words.join(each(" ", "\u{a0}"))}: daily 1") catch _ {
    expect words[0] == "fix" or words[words.size - 1] is "kept" | "released"
    return
  }

  expect rules[0].name == species
  fish: Entry = :caught(Fish { species, length: 20, fate: :kept })
  var entries: List<Entry> = [fish, :removed(Removal { species, count: 1, disposal: :ate })]
  if words[0] != "2" {  // That would be read as a count.
    entries.push(:removed_one(SingleRemoval { species, length: 20, disposal: :ate }))
  }

  for entry in entries {
    expect parse(entry.line(), rules) == :change(:record(entry))
    expect parse("fix 1 {entry.line()}", rules) == :change(:amend(1, :fix(entry)))
    expect parse("insert 2 {entry.line()}", rules) == :change(:amend(2, :insert(entry)))
  }
}

test "a species can be typed as it looks, whatever invisible character is in its name" {
  (before, after) = each(("", "doré x"), ("dore", "\u{301} x"), ("doré ", " x"), ("doré x", ""))
  typed: Command = :change(:record(:caught(Fish { species: "doré x", length: 20, fate: :kept })))
  for code in 0..=0x10ffff {
    char = Char.of(u32(code)) else continue
    if not unicode.is_default_ignorable(char) { continue }
    pasted = "{before}{char}{after}"

    // These can change the order in which a line is shown, so it isn't read as it looks.
    if char.is_unsafe_to_print() {
      expect rules_file.parse("species {pasted}: daily 1") fails :in_line(1, _)
      continue
    }

    expect rules_file.parse("{char}\nspecies {pasted}: daily 1")[0].name == "doré x"
    expect parse_plain("{pasted} 20 kept") == typed
  }
}
