// Reads the rules file, which has a line for each species, each group and each size limit:
//
//     species walleye: daily 4, possession 8, slot 19.5-28
//     group walleye and sauger = walleye + sauger: daily 6, possession 12
//     size walleye over 28: daily 1, possession 2
import ./entry { Fate }
import ./rules { Limit, Rule, Slot, has_species }
import ./words { length_text, normalize, parse_fish_length, parse_length, split_lines }

pub type Mistake = in_line(number: Int, reason: Text) | no_species

type BadLine { reason: Text }

pub fn parse(text: Str) -> List<Rule> {
  var rules = List<Rule>()
  for index, line in split_lines(text) {
    (written, _comment) = line.cut('#')
    content = normalize(written)  // This drops a byte-order mark too.
    if content.is_empty() { continue }
    rule = parse_rule(content, rules) catch e { fail Mistake.in_line(index + 1, e.reason) }
    rules.push(rule)
  }

  if rules.is_empty() { fail Mistake.no_species }
  rules
}

fn parse_rule(line: Str, above: [Rule]) -> Rule {
  (heading, terms) = line.cut(':')
  var rule = match heading.cut(' ') {
    ("species", some(name)) => Rule { name: species_name(name), scope: :species([]) }
    ("group", some(group)) => parse_group(group, above)
    ("size", some(size)) => parse_size(size, above)
    else => fail BadLine {
      reason: "expected 'species NAME: …', 'group NAME = A + B: …' or 'size NAME over LENGTH: …'",
    }
  }

  // A group may happen to have the name that a size limit is given.
  if above.any(other => other.name == rule.name and is_size(other) == is_size(rule)) {
    fail BadLine { reason: "'{rule.name}' already has a rule" }
  }

  // The colon is required, or "species pike daily 3" would name a species that has no limit.
  listed = terms else fail BadLine { reason: "expected a colon, and then the limits or 'no limit'" }
  if listed.trim() != "no limit" {
    for term in listed.split(',') { add_term(edit rule, term.trim()) }
  }

  rule
}

fn checked_name(text: Str) -> Text {
  name = normalize(text)
  if name.is_empty() { fail BadLine { reason: "a name is missing" } }
  if name.char_list().any(char => char is '=' | '+' or char.is_unsafe_to_print()) {
    fail BadLine { reason: "a name can't contain =, + or a control character" }
  }

  name
}

fn species_name(text: Str) -> Text {
  name = checked_name(text)
  words = name.words().list()

  // A line about such a species would be read as a different command.
  if words[0] == "fix" or Fate.from_name(words[words.size - 1]) is not none {
    fail BadLine { reason: "a species can't begin with 'fix', or end with 'kept' or 'released'" }
  }

  // This is a size limit with the wrong first word. As a species, it would limit no fish.
  if split_size(words) is some((_, length)) and parse_fish_length(length) is not none {
    fail BadLine {
      reason: "a species can't end with 'over' and a length; a size limit begins with 'size'",
    }
  }

  name
}

fn parse_group(text: Str, above: [Rule]) -> Rule {
  (name, some(listed)) = text.cut('=') else fail BadLine { reason: "expected 'group NAME = A + B'" }
  var members = List<Text>()
  for written in listed.split('+') {
    member = checked_name(written)
    if not has_species(above, member) {
      fail BadLine { reason: "'{member}' isn't a species on an earlier line" }
    }

    if members.has(member) { fail BadLine { reason: "'{member}' is listed twice" } }
    members.push(member)
  }

  Rule { name: checked_name(name), scope: :group(members) }
}

// Returns the name and the length in "NAME over LENGTH", unchecked. It's read from its end, since a
// name may have several words, and "over" may be one of them.
fn split_size(words: [Str]) -> (Text, Str)? {
  ["over", length] = words.last_items(2) else return none
  (words[..words.size - 2].join(" "), length)
}

fn parse_size(text: Str, above: [Rule]) -> Rule {
  words = text.words().list()
  (written_name, written_length) = split_size(words) else ("", "")
  if written_name.is_empty() { fail BadLine { reason: "expected 'size NAME over LENGTH'" } }

  name = checked_name(written_name)
  limited = above.first_where(rule => rule.name == name and not is_size(rule))
    else fail BadLine { reason: "'{name}' isn't a species or a group on an earlier line" }
  members: List<Text> = if limited.scope is :group(listed) { listed } else { [name] }
  over = parse_fish_length(written_length) else fail BadLine {
    reason: "'{written_length}' isn't a length above 0, with at most three decimals",
  }

  Rule { name: "{name} over {length_text(over)}", scope: :size(members, over) }
}

fn is_size(rule: Rule) -> Bool { rule.scope is :size(_, _) }

fn add_term(edit rule: Rule, term: Str) {
  match term.cut(' ') {
    ("daily", some(number)) => set_limit(edit rule.daily, "daily", number)
    ("possession", some(number)) => set_limit(edit rule.possession, "possession", number)
    ("slot", some(range)) => match edit rule.scope {
      :species(slots) => slots.push(parse_slot(range))
      :group(_) => fail BadLine { reason: "a slot belongs on a species, not on a group" }
      :size(_, _) => fail BadLine { reason: "a slot belongs on a species, not on a size limit" }
    }
    else => fail BadLine {
      reason: "expected 'daily N', 'possession N' or 'slot A-B', not '{term}'",
    }
  }
}

fn set_limit(edit limit: Limit?, kind: Str, text: Str) {
  if limit is not none { fail BadLine { reason: "the {kind} limit is given twice" } }
  limit = parse_limit(text) else fail BadLine { reason: "'{text}' isn't a number of fish" }
}

fn parse_limit(text: Str) -> Limit? { Limit.of(try text.to_int()) }

fn parse_slot(range: Str) -> Slot {
  (low, high) = range.cut('-')
  if parse_length(low.trim()) is some(shortest)
      and high is some(text)
      and parse_length(text.trim()) is some(longest)
      and 0 <= shortest <= longest {
    return Slot { shortest, longest }
  }

  fail BadLine { reason: "'{range}' isn't a slot, such as 19.5-28, with the shorter length first" }
}
