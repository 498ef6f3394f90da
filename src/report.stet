// The wording of a session's answers. The help and the hints for a misread line are in
// command.stet, beside the lines that they describe, and the reasons that the program stops are in
// main.stet.
import printf
import unicode
import ./amendment { Amendment }
import ./entry { Entry }
import ./ledger { Ledger }
import ./may_keep { room_for }
import ./refusal { Conflict, Refusal }
import ./tally { Tally }
import ./words { length_text }

pub const outside_change =
  "Warning: earlier entries have changed outside this session. Check the ledger.\n"

// What a session at a terminal begins with.
pub fn greeting(ledger: Ledger) -> Text { "{status(ledger)}Type a catch, or 'help'.\n" }

pub fn status(ledger: Ledger) -> Text { "Day {ledger.day()}\n{remaining(ledger)}" }

// The answer to an entry that has just been added.
pub fn recorded(ledger: Ledger, entry: Entry) -> Text {
  details = if entry is :next_day { status(ledger) } else { remaining(ledger, entry.species()) }
  "Logged #{ledger.entries.size}: {entry.line()}\n{details}"
}

// The answer to an amendment that has just been made. `was` is the entry that had the number.
pub fn amended(ledger: Ledger, number: Int, amendment: Amendment, was: Entry) -> Text {
  done = match amendment {
    :fix(entry) => "Fixed #{number}: {entry.line()} (it was {was.line()})"
    :insert(entry) => "Inserted #{number}: {entry.line()} (later entries move down)"
    :delete if number > ledger.entries.size => "Deleted #{number}: {was.line()}"
    :delete => "Deleted #{number}: {was.line()} (later entries move up)"
  }

  "{done}\n{status(ledger)}"
}

// The answer to `fix` with only a number.
pub fn recalled(number: Int, entry: Entry) -> Text { "#{number} is: {entry.line()}\n" }

// Every entry of the trip, by day, and then where it stands.
pub fn whole_trip(ledger: Ledger) -> Text {
  width = "#{ledger.entries.size}".size
  var text = "Day 1\n", day = 1
  for index, entry in ledger.entries {
    number = "#{index + 1}"
    text.add("  {number.pad_start(width)}  {entry.line()}\n")
    if entry is :next_day {
      day += 1
      text.add("\nDay {day}\n")
    }
  }

  "{text}\nWhat remains\n{remaining(ledger)}"
}

// The length of every fish in possession, by species.
pub fn cooler(ledger: Ledger) -> Text {
  var lines = ""
  for tally in ledger.tallies {
    lengths = ledger.cooler.lengths(tally.rule.name)
    if tally.rule.scope is :species(_) and not lengths.is_empty() {
      lines.add("  {tally.rule.name}: {lengths.map(length => length_text(length)).join(", ")}\n")
    }
  }

  if lines.is_empty() { "The cooler is empty.\n" } else { "In the cooler\n{lines}" }
}

// What remains under each rule that covers the species, or under every rule if it's none.
pub fn remaining(ledger: Ledger, species: Str? = none) -> Text {
  var rows = List<List<Text>>()
  for tally in ledger.tallies {
    if species is some(name) and not tally.rule.covers(name) { continue }
    rows.push(remaining_row(ledger, tally))
  }

  unicode.format_table(rows, [])
}

fn remaining_row(ledger: Ledger, tally: Tally) -> List<Text> {
  rule = tally.rule
  var row: List<Text> = [
    "  {rule.name}",
    "today {usage(tally.today, rule.daily)}",
    "possession {usage(tally.held, rule.possession)}",
  ]
  if rule.scope is :species(_) and room_for(ledger, rule.name) is some(room) {
    row.push("may keep {room}")
  }

  row
}

fn usage(count: Int, limit: Int?) -> Text {
  if limit is some(most) { "{count} of {most}, {most - count} left" } else { "{count}, no limit" }
}

// The answer to a line that's refused. `why` is a phrase, such as those below.
pub fn refused(why: Str, rows: Str) -> Text { "Refused: {why}.\n{rows}" }

pub fn no_such_entry(number: Int) -> Text { "there's no entry #{number}" }

pub fn conflict(found: Conflict) -> Text {
  line = printf.replace_control_chars(found.entry.line())
  "#{found.number}, {line}, would break a rule: {reason(found.refusal)}"
}

// Says which rule an entry would break, as a phrase.
pub fn reason(refusal: Refusal) -> Text {
  match refusal {
    :unknown_species(species) =>
      "the rules have no species '{printf.replace_control_chars(species)}'"
    :in_slot(species, slot) =>
      "the slot protects {species} from {length_text(slot.shortest)} to {length_text(slot.longest)}"
    :daily_limit(name, limit) => "the daily limit for {name} is {limit}"
    :possession_limit(name, limit) => "the possession limit for {name} is {limit}"
    :too_few_held(name, held) => "you have {held} {name} in possession"
    :no_such_fish(species, length) => "you have no {species} of {length_text(length)} in possession"
  }
}
