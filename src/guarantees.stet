// Rules that the angler relies on, proved of every lawful trip and every ledger. A rule about a
// single call is a claim on that function instead.
import ./amendment { Amendment }
import ./entry { Entry }
import ./law {
  amended, cooler, counts, found_in_cooler, in_possession, is_lawful, is_obeyed, is_protected,
  is_unavoidable, is_within_limits, keeps_protected_fish, kept,
}
import ./ledger { Ledger }
import ./rules { Length, Rule }
import ./steps

// What a warden would look for: no protected fish anywhere in the trip, and at no moment more fish
// than are allowed, or more gone than were kept.
pub proof fn passes_inspection(entries: [Entry], rule: Rule) {
  require is_obeyed(entries, rule)
  claim every entry in entries { not keeps_protected_fish(entry, rule) }
  claim every end in 0..=entries.size { is_within_limits(entries[..end], rule) }

  if entries.size > 0 { passes_inspection(entries[..entries.size - 1], rule) }
}

// However a day is sliced, and whatever is eaten during it, no more than the bag is kept in it.
pub proof fn no_day_is_over_the_bag(entries: [Entry], rule: Rule, start: Int, end: Int) {
  require is_obeyed(entries, rule), 0 <= start <= end <= entries.size
  require every i in start..end { entries[i] is not :next_day }
  claim if rule.daily is some(limit) {
    entries[start..end].sum(entry => kept(entry, rule)) <= limit
  }

  passes_inspection(entries, rule)
  steps.today_counts_the_stretch(entries, rule, start, end)
}

// One fish can avoid all the limits that can be avoided, so the room under the others is real.
pub proof fn shortest_fish_avoids_the_rest(
  rules: [Rule],
  rule: Rule,
  species: Str,
  length: Length,
) {
  require length > 0 and not is_protected(species, length, rules)
  require every shorter: Length {
    if 0 < shorter < length { is_protected(species, shorter, rules) }
  }

  claim counts(rule, species, length) == is_unavoidable(rule, species, rules)
}

// A kept fish goes in, a named one comes out, a count takes that many of the shortest, and no other
// fish appears, vanishes or changes its length.
pub proof fn no_fish_goes_astray(earlier: [Entry], entry: Entry, species: Str, length: Length) {
  spec before = cooler(earlier, species)
  spec after = cooler(earlier + [entry], species)
  spec gained = after.count(each => each == length) - before.count(each => each == length)
  claim match entry {
    :caught(fish) if fish.species == species and fish.fate is :kept => gained
      == if fish.length == length { 1 } else { 0 }
    :removed_one(fish) if fish.species == species and before.has(fish.length) => gained
      == if fish.length == length { -1 } else { 0 }
    :removed(removal) if removal.species == species => if removal.count <= before.size {
      after == before[removal.count..] and every gone in before[..removal.count] {
        every left in after { gone <= left }
      }
    }
    else => after == before
  }
}

// A warden who counts the cooler, a species at a time, finds what the ledger says is in possession.
pub proof fn possession_is_in_the_cooler(
  entries: [Entry],
  rules: [Rule],
  rule: Rule,
  names: [Text],
) {
  require is_lawful(entries, rules)
  require every j in 0..names.size {
    every i in 0..j { names[i] != names[j] }
  }

  require every named in rules {
    if named.scope is :species(_) { names.has(named.name) }
  }

  claim in_possession(entries, rule) == found_in_cooler(entries, rule, names)

  if entries.size > 0 {
    possession_is_in_the_cooler(entries[..entries.size - 1], rules, rule, names)
    steps.only_held_fish_leave(entries, rules)
    steps.found_follows_the_entry(entries, rule, names)
  }
}

// The latest entry can always be deleted, so a slip never leaves the angler stuck.
pub proof fn can_take_back(ledger: Ledger) {
  require ledger.entries.size > 0
  claim is_lawful(amended(ledger.entries, ledger.entries.size - 1, :delete), ledger.rules())
}

// An entry that has just been inserted can always be deleted, and then the trip is as it was.
pub proof fn deleting_undoes_inserting(ledger: Ledger, index: Int, entry: Entry) {
  require 0 <= index < ledger.entries.size
  claim if after_amending(ledger, index, :insert(entry)) is some(longer) {
    after_amending(longer, index, :delete) is some(after) and after.is_same_as(ledger)
  }
}

// A claim can't call a function that edits its argument. Returns none if the amendment is refused.
fn after_amending(ledger: Ledger, index: Int, amendment: Amendment) -> Ledger? {
  require 0 <= index < ledger.entries.size

  var after = copy ledger
  after.amend(index, amendment) catch _ { return none }
  after
}
