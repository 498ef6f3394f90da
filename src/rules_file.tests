import ./endings { Ending }
import ./rules { Length, Scope }

test "species, slots and groups are read" {
  text = """
    # The season's rules
    species Lake  Trout: daily 2, possession 4, slot 0-14, slot 20.5 - 24  # two slots

    species carp: no limit
    GROUP all fish = lake trout + Carp : possession 0
    """
  slots: List<Slot> = [Slot { shortest: 0, longest: 14 }, Slot { shortest: 20.5, longest: 24 }]
  expect parse(text) == [
    Rule { name: "lake trout", scope: :species(slots), daily: 2, possession: 4 },
    Rule { name: "carp", scope: :species([]) },
    Rule { name: "all fish", scope: :group(["lake trout", "carp"]), possession: 0 },
  ]
}

test "size limits are read, for a species or a group" {
  text = """
    species pike: no limit
    species perch: no limit
    group left over = pike + perch: daily 5
    size Pike over 028.50 : daily 1, possession 2
    size pike over 20: no limit
    size left over over 20: possession 0
    """
  expect parse(text)[3..] == [
    Rule { name: "pike over 28.5", scope: :size(["pike"], 28.5), daily: 1, possession: 2 },
    Rule { name: "pike over 20", scope: :size(["pike"], 20) },
    Rule { name: "left over over 20", scope: :size(["pike", "perch"], 20), possession: 0 },
  ]
}

test "a size limit can't be repeated or built on, but a group may have its name" {
  above = "species pike: no limit\nsize pike over 28: daily 1\n"
  expect parse(above + "size Pike over 28.0: possession 2") fails Mistake.in_line(
    3,
    "'pike over 28' already has a rule",
  )
  expect parse(
    above + each("size pike over 28 over 30", "group all = pike over 28") + ": daily 1"
  ) fails :in_line(3, _)
  expect parse(above + "group pike over 28 = pike: daily 1\nsize pike over 28 over 30: daily 1")[3]
    == Rule { name: "pike over 28 over 30", scope: :size(["pike"], 30), daily: 1 }
}

test "a species may end with over and something that no catch could measure" {
  name = each("pike over", "pike over 0", "pike over 28in", "pike over 1.0005", "pike leftover 28")
  expect parse("species {name}: daily 1") == [Rule { name, scope: :species([]), daily: 1 }]
}

expect parse("\u{feff}species pike: daily 3\r\n")
  == [Rule { name: "pike", scope: :species([]), daily: 3 }]

expect parse("# nothing yet\n") fails :no_species

test "a comment ends with its line, even at a bare CR or a line separator" {
  ending = each("\r", "\u{2028}")
  rules = parse("species pike: daily 6  # a note{ending}group all = pike: daily 1\n")
  expect rules.map(rule => rule.name) == ["pike", "all"]
}

const bad_lines: List<(Text, Text)> = [
  (
    "perch: daily 3",
    "expected 'species NAME: …', 'group NAME = A + B: …' or 'size NAME over LENGTH: …'",
  ),
  ("species perch daily 3", "expected a colon, and then the limits or 'no limit'"),
  ("species : daily 3", "a name is missing"),
  ("species a + b: daily 3", "a name can't contain =, + or a control character"),
  ("species a\u{1b}b: daily 3", "a name can't contain =, + or a control character"),
  ("species fix: daily 3", "a species can't begin with 'fix', or end with 'kept' or 'released'"),
  ("species a kept: daily 3", "a species can't begin with 'fix', or end with 'kept' or 'released'"),
  (
    "species over 28: daily 1",
    "a species can't end with 'over' and a length; a size limit begins with 'size'",
  ),
  ("species Pike: daily 9", "'pike' already has a rule"),
  ("species perch:", "expected 'daily N', 'possession N' or 'slot A-B', not ''"),
  ("species perch: dialy 3", "expected 'daily N', 'possession N' or 'slot A-B', not 'dialy 3'"),
  ("species perch: daily 3, daily 4", "the daily limit is given twice"),
  ("species perch: daily -1", "'-1' isn't a number of fish"),
  ("species perch: daily 3 possession 6", "'3 possession 6' isn't a number of fish"),
  ("species perch: possession 9223372036854775808", "'9223372036854775808' isn't a number of fish"),
  ("species perch: slot 9-8", "'9-8' isn't a slot, such as 19.5-28, with the shorter length first"),
  ("species perch: slot 9", "'9' isn't a slot, such as 19.5-28, with the shorter length first"),
  ("group all: daily 3", "expected 'group NAME = A + B'"),
  ("group all = pike + perch: daily 3", "'perch' isn't a species on an earlier line"),
  ("group all = pike + pike: daily 3", "'pike' is listed twice"),
  ("group all = pike: slot 1-2", "a slot belongs on a species, not on a group"),
  ("size pike 28: daily 1", "expected 'size NAME over LENGTH'"),
  ("size over 28: daily 1", "expected 'size NAME over LENGTH'"),
  ("size pike over 28 daily 1", "expected 'size NAME over LENGTH'"),
  ("size pike over 28", "expected a colon, and then the limits or 'no limit'"),
  ("size perch over 28: daily 1", "'perch' isn't a species or a group on an earlier line"),
  ("size pike over 0: daily 1", "'0' isn't a length above 0, with at most three decimals"),
  (
    "size pike over 1.0005: daily 1",
    "'1.0005' isn't a length above 0, with at most three decimals",
  ),
  ("size pike over 28in: daily 1", "'28in' isn't a length above 0, with at most three decimals"),
  ("size pike over 28: slot 1-2", "a slot belongs on a species, not on a size limit"),
]

test "a mistake is reported with its line" {
  (line, reason) = bad_lines[each(0..bad_lines.size)]
  expect parse("species pike: daily 3\n\n{line}") fails Mistake.in_line(3, reason)
}

test "a damaged file is read or refused, and never panics" (position: u16, new_text: Text) {
  text =
    "species a: daily 1, possession 2, slot 3-4.5\ngroup g = a: daily 1\nsize g over 5: daily 1"
  at = Int(position) % text.size
  _ = parse("{text[..at]}{new_text}{text[at + 1..]}") catch _ {}
}

// Drawn seasons. Each is written out as a person might, and has to be read as the same rules. Some
// names begin with another, or hold words and signs that the file also uses.
table Name   | written: Str         | stored: Str {
  pike       | "pike"               | "pike"
  pike_perch | "Pike-Perch"         | "pike-perch"
  trout      | "trout"              | "trout"
  lake_trout | "LAKE \t trout"      | "lake trout"
  dore       | "Dore\u{301} jaune"  | "doré jaune"
  zone       | "bass, daily zone 2" | "bass, daily zone 2"
}

type Thousandths = Int where 0 <= it <= 2_000_000
type Term = daily(Limit) | possession(Limit) | slot(Thousandths, Thousandths)

data Layout { is_upper: Bool, is_spaced: Bool, has_zeros: Bool, has_comment: Bool, ending: Ending }

// It's a group if it has members.
data Draft { name: Name, members: List<Name>, terms: List<Term>, layout: Layout }

// A rule, and the parts of the line that says it.
data Line { rule: Rule, heading: Text, terms: List<Text> = [], layout: Layout }

fn Layout.sign(self, sign: Str) -> Text {
  if @is_spaced { " \t{sign}  " } else { sign }
}

fn Layout.length(self, thousandths: Thousandths) -> Text {
  var text = "{thousandths / 1000}.{(thousandths % 1000).zero_pad(3)}"
  if @has_zeros { return "0{text}" }
  while text.ends_with("0") { _ = text.pop() }
  text.trim_suffix(".")
}

// Leaves out a term that the line can't have.
fn Line.add(edit self, term: Term) {
  match term {
    :daily(limit) => if @rule.daily is none {
      @rule.daily = limit
      @terms.push("daily {limit}")
    }
    :possession(limit) => if @rule.possession is none {
      @rule.possession = limit
      @terms.push("possession {limit}")
    }
    :slot(a, b) => if edit @rule.scope is :species(slots) {
      (low, high) = (min(a, b), max(a, b))
      slots.push(Slot { shortest: Length.units(low), longest: Length.units(high) })
      @terms.push("slot {@layout.length(low)}{@layout.sign("-")}{@layout.length(high)}")
    }
  }
}

fn Line.text(self) -> Text {
  terms = if @terms.is_empty() { "no limit" } else { @terms.join(@layout.sign(",")) }
  text = "{@layout.sign("")}{@heading}{@layout.sign(":")}{terms}"
  comment = if @layout.has_comment { "# was: daily 99, slot 1-2" } else { "" }
  "{if @layout.is_upper { text.upper_ascii() } else { text }}{comment}{@layout.ending.written}"
}

// Leaves out a name that's taken, and a member that's repeated or isn't a species above.
fn lines_of(drafts: [Draft]) -> List<Line> {
  var lines = List<Line>(), species = List<Name>()
  for index, draft in drafts {
    var members = List<Name>()
    for member in draft.members {
      if species.has(member) { members.push_unique(member) }
    }

    layout = draft.layout
    var line = if members.is_empty() {
      if species.has(draft.name) { continue }
      species.push(draft.name)
      rule = Rule { name: draft.name.stored, scope: :species([]) }
      Line { rule, heading: "species {draft.name.written}", layout }
    } else {
      scope: Scope = :group(members.map(member => copy member.stored))
      listed = members.map(member => copy member.written).join(layout.sign("+"))
      heading = "group {draft.name.written} {index}{layout.sign("=")}{listed}"
      Line { rule: Rule { name: "{draft.name.stored} {index}", scope }, heading, layout }
    }

    for term in draft.terms { line.add(term) }
    lines.push(line)
  }

  lines
}

type Drafts = List<Draft> where it.size >= 1

test "every limit, slot and member of a drawn season is read as written" (drafts: Drafts) {
  lines = lines_of(drafts)
  between = each("", " \n", "# species pike: daily 99\n")
  text = lines.map(line => line.text()).join(between)
  expect parse(each(text, text.trim_end())) == lines.map(line => line.rule)
}

const bad_terms: List<Text> = [
  "",
  "no limit, no limit",
  "dialy 3",
  "daily",
  "daily3",
  "daily -1",
  "possession 2.5",
  "possession 1 000",
  "possession 1,000",
  "daily 1, daily 1",
  "possession 1, possession 2",
  "slot 9",
  "slot 9-",
  "slot -9",
  "slot 9-8",
  "slot 1-2-3",
  "slot 1-2.0005",
  "slot 19,5-28",
]

// A term that was skipped would be a limit that isn't enforced.
test "a bad term anywhere in a drawn season is refused, with its line" (
  drafts: Drafts,
  which_line: u8,
  which_term: u8,
) {
  var lines = lines_of(drafts)
  index = Int(which_line) % lines.size
  edit terms = lines[index].terms
  terms.insert(Int(which_term) % (terms.size + 1), bad_terms[each(0..bad_terms.size)])
  expect parse(lines.map(line => line.text()).join("")) fails :in_line(number, _)
    and number == index + 1
}

test "a size limit in a drawn season is in force or refused, whichever word begins its line" (
  drafts: Drafts,
  which_line: u8,
  over: Thousandths,
  layout: Layout,
) {
  lines = lines_of(drafts)
  limited = lines[Int(which_line) % lines.size].rule
  length = max(over, 1)
  heading = "{each("size", "species", "group")} {limited.name} over {layout.length(length)}"
  added = Line { rule: limited, heading, terms: ["daily 1"], layout }
  rules = parse((lines + [added]).map(line => line.text()).join("")) catch mistake {
    expect mistake is :in_line(number, _) and number == lines.size + 1
    expect not heading.starts_with("size")
    return
  }

  members: List<Text> = if limited.scope is :group(listed) { listed } else { [limited.name] }
  expect rules[lines.size].scope == :size(members, Length.units(length))
  expect rules[lines.size].daily == 1
}
