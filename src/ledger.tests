import ./entry { Fish, FishCount, Removal, SingleRemoval }
import ./rules { Length, Slot }
import ./rules_file

const season = """
  species walleye: daily 2, possession 3, slot 19.5-28
  species sauger: daily 3, possession 6
  group both = walleye + sauger: daily 3, possession 5
  species sturgeon: daily 0
  species carp: no limit
  """

pub fn keep(species: Str, length: Length = 15) -> Entry {
  :caught(Fish { species, length, fate: :kept })
}

fn release(species: Str) -> Entry { :caught(Fish { species, length: 22, fate: :released }) }

fn eat(count: FishCount, species: Str) -> Entry {
  :removed(Removal { species, count, disposal: :ate })
}

pub fn ledger_with(entries: [Entry]) -> Ledger {
  var ledger = Ledger.new(rules_file.parse(season))
  for entry in entries { ledger.record(entry) }
  ledger
}

test "the daily limit holds until the next day, even if the fish are eaten" {
  var ledger = ledger_with([keep("walleye"), keep("walleye"), eat(2, "walleye")])
  expect ledger.record(keep("walleye")) fails :daily_limit("walleye", 2)
  ledger.record(release("walleye"))
  ledger.record(:next_day)
  ledger.record(keep("walleye"))
}

test "possession counts the fish of earlier days, until they're eaten" {
  var ledger = ledger_with([keep("walleye"), keep("walleye"), :next_day, keep("walleye")])
  expect ledger.record(keep("walleye")) fails :possession_limit("walleye", 3)
  ledger.record(eat(1, "walleye"))
  ledger.record(keep("walleye"))
}

test "a group's limits cover its species together, and no others" {
  var ledger = ledger_with([keep("walleye"), keep("sauger"), keep("sauger"), keep("carp")])
  expect ledger.record(keep(each("walleye", "sauger"))) fails :daily_limit("both", 3)
  for entry in [Entry.next_day, keep("sauger"), keep("sauger")] { ledger.record(entry) }
  expect ledger.record(keep("walleye")) fails :possession_limit("both", 5)
}

test "a slot includes both of its ends" {
  var ledger = ledger_with([])
  slot = Slot { shortest: 19.5, longest: 28 }
  expect ledger.record(keep("walleye", each(19.5, 22, 28))) fails :in_slot("walleye", slot)
  ledger.record(keep("walleye", each(19.499, 28.001)))
  ledger.record(keep("sauger", 22))
}

test "only fish in the cooler can be eaten" {
  var ledger = ledger_with([keep("walleye"), keep("sauger"), release("walleye")])
  expect ledger.record(eat(each(2, Int.max_value()), "walleye")) fails :too_few_held("walleye", 1)
}

expect ledger_with([keep("sturgeon")]) fails Refusal.daily_limit("sturgeon", 0)
expect ledger_with([release("waleye")]) fails Refusal.unknown_species("waleye")
expect ledger_with([keep("both")]) fails Refusal.unknown_species("both")

test "a correction is checked as of its own day" {
  var ledger = ledger_with([keep("walleye"), keep("walleye"), release("walleye"), :next_day])
  expect ledger.amend(2, :fix(keep("walleye"))) fails Conflict {
    number: 3,
    refusal: :daily_limit(_, 2),
    ..,
  }

  ledger.amend(2, :fix(keep("sauger")))
  expect ledger.entries == [keep("walleye"), keep("walleye"), keep("sauger"), :next_day]
}

test "a misspelt species can't get in by a correction or a saved trip" {
  misspelt = [keep("waleye"), release("waleye"), eat(1, "waleye")][each(0..3)]
  var ledger = ledger_with([keep("walleye"), keep("walleye")])
  conflict = Conflict { number: 2, entry: misspelt, refusal: :unknown_species("waleye") }
  expect ledger.amend(1, :fix(misspelt)) fails conflict
  expect Ledger.replay(ledger.rules(), [keep("walleye"), misspelt]) fails conflict
}

test "a refusal names the slot that the fish is in, and the group that's full" {
  var ledger = Ledger.new(rules_file.parse("""
    species pike: slot 0-10, slot 20-30
    species perch: daily 5
    group wide = pike + perch: daily 3, possession 3
    group narrow = perch: possession 1
    """))
  expect ledger.record(keep("pike", 25)) fails :in_slot("pike", Slot { shortest: 20, longest: 30 })
  ledger.record(keep("perch"))
  expect ledger.record(keep("perch")) fails :possession_limit("narrow", 1)
}

test "an entry that a later one relies on can't be deleted" {
  var ledger =
    ledger_with([keep("walleye"), keep("walleye"), :next_day, keep("walleye"), eat(3, "walleye")])
  expect ledger.amend(0, :delete) fails Conflict { number: 5, refusal: :too_few_held(_, 2), .. }
  expect ledger.amend(2, :delete) fails Conflict { number: 4, refusal: :daily_limit(_, 2), .. }
}

fn eat_one(species: Str, length: Length) -> Entry {
  :removed_one(SingleRemoval { species, length, disposal: :ate })
}

// Between them, walleye and sauger are limited to one a day over 28, and two in possession.
fn sized_ledger_with(entries: [Entry]) -> Ledger {
  big = Rule { name: "big", scope: :size(["walleye", "sauger"], 28), daily: 1, possession: 2 }
  rules =
    rules_file.parse("species walleye: no limit\nspecies sauger: no limit\nspecies pike: no limit")
  Ledger.replay(rules + [big], entries)
}

test "a size limit counts only its own species, and only above its length" {
  var ledger = sized_ledger_with([keep("walleye", 28), keep("pike", 40), keep("walleye", 28.001)])
  expect ledger.record(keep(each("walleye", "sauger"), 28.001)) fails :daily_limit("big", 1)
  ledger.record(keep("sauger", 28))
  ledger.record(eat_one("walleye", 28.001))
  expect ledger.record(keep("walleye", 30)) fails :daily_limit("big", 1)
}

test "only a big fish that leaves the cooler makes room for another" {
  full: List<Entry> = [
    keep("walleye", 29),
    keep("walleye", 17),
    :next_day,
    keep("sauger", 30),
    :next_day,
  ]
  small = each(eat(1, "walleye"), eat_one("walleye", 17))
  var ledger = sized_ledger_with(full + [small])
  expect ledger.record(keep("walleye", 31)) fails :possession_limit("big", 2)

  // The sauger is the shortest of its species, though not of the limit's.
  big = each(eat(2, "walleye"), eat_one("walleye", 29), eat(1, "sauger"))
  ledger = sized_ledger_with(full + [big, keep("walleye", 31)])
  expect ledger.tallies[3].held == 2
}

test "an insertion is checked as of its own point in the trip" {
  today: List<Entry> = [:next_day, keep("walleye"), keep("walleye")]
  var ledger = ledger_with([keep("sauger")] + today)
  conflict = Conflict { number: 2, entry: eat(1, "walleye"), refusal: :too_few_held("walleye", 0) }
  expect ledger.amend(1, :insert(conflict.entry)) fails conflict

  ledger.amend(1, :insert(keep("walleye")))
  expect ledger.entries == [keep("sauger"), keep("walleye")] + today
}

test "an insertion can't take the room or the fish that a later entry relies on" {
  trip: List<Entry> = [
    keep("walleye", 14),
    :next_day,
    keep("walleye", 15),
    keep("walleye", 16),
    eat_one("walleye", 14),
    eat(2, "walleye"),
  ]
  (index, entry, number, refusal) = each<(Int, Entry, Int, Refusal)>(
    (3, keep("walleye"), 4, :daily_limit("walleye", 2)),
    (0, keep("walleye"), 4, :possession_limit("walleye", 3)),
    (1, eat(1, "walleye"), 5, :no_such_fish("walleye", 14)),
    (4, eat_one("walleye", 16), 6, :too_few_held("walleye", 1)),
  )
  var ledger = ledger_with(trip)
  conflict = Conflict { number, entry: trip[number - 1], refusal }
  expect ledger.amend(index, :insert(entry)) fails conflict
  expect ledger.entries == trip
}

test "a small fish can't be inserted if a count would take it in place of a big one" {
  var ledger = sized_ledger_with([
    keep("walleye", 29),
    :next_day,
    keep("walleye", 30),
    eat(1, "walleye"),
    :next_day,
    keep("walleye", 31),
  ])
  expect ledger.amend(1, :insert(keep("walleye", 17))) fails Conflict {
    number: 6,
    refusal: :possession_limit("big", 2),
    ..,
  }

  ledger.amend(4, :insert(keep("walleye", 17)))
  expect ledger.cooler.lengths("walleye") == [17, 30, 31]
}
