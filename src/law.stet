// What it means for a trip to obey the rules, in the terms that the claims use. This is worked out
// from the entries alone, and deliberately shares no code with the ledger. What follows from these
// terms is proved in guarantees.stet.
import ./amendment { Amendment }
import ./entry { Entry }
import ./rules { Length, Rule }

pub spec fn applies(rule: Rule, species: Str) -> Bool {
  match rule.scope {
    :species(_) => species == rule.name
    :group(members) | :size(members, _) => any member in members { member == species }
  }
}

pub spec fn counts(rule: Rule, species: Str, length: Length) -> Bool {
  applies(rule, species) and if rule.scope is :size(_, over) { length > over }
}

// The fish that one entry keeps, and those that it eats or gives away, of those under the rule.
pub spec fn kept(entry: Entry, rule: Rule) -> Int {
  match entry {
    :caught(fish) if fish.fate is :kept and counts(rule, fish.species, fish.length) => 1
    else => 0
  }
}

pub spec fn removed(earlier: [Entry], entry: Entry, rule: Rule) -> Int {
  match entry {
    :removed(removal) if applies(rule, removal.species) => if rule.scope is :size(_, over) {
      held = cooler(earlier, removal.species)
      held[..min(removal.count, held.size)].count(length => length > over)
    } else {
      removal.count
    }
    :removed_one(fish) if counts(rule, fish.species, fish.length) => 1
    else => 0
  }
}

// The length of each fish of the species that's left after these entries, shortest first.
pub spec fn cooler(entries: [Entry], species: Str) -> [Length] {
  claim is_shortest_first(result)

  last = entries.last() else return []
  cooler_after(cooler(entries[..entries.size - 1], species), last, species)
}

pub spec fn is_shortest_first(lengths: [Length]) -> Bool {
  every j in 0..lengths.size {
    every i in 0..j { lengths[i] <= lengths[j] }
  }
}

pub spec fn cooler_after(before: [Length], entry: Entry, species: Str) -> [Length] {
  if not is_about(entry, species) { return before }
  match entry {
    :caught(fish) if fish.fate is :kept => {
      at = before.find_where(length => length > fish.length) else before.size
      before[..at] + [fish.length] + before[at..]
    }
    :removed(removal) => before[min(removal.count, before.size)..]
    :removed_one(fish) if before.find(fish.length) is some(at) => before.without(at)
    else => before
  }
}

pub spec fn kept_today(entries: [Entry], rule: Rule) -> Int {
  claim result >= 0

  last = entries.last() else return 0
  if last is :next_day {
    0
  } else {
    kept_today(entries[..entries.size - 1], rule) + kept(last, rule)
  }
}

pub spec fn in_possession(entries: [Entry], rule: Rule) -> Int {
  last = entries.last() else return 0
  earlier = entries[..entries.size - 1]
  in_possession(earlier, rule) + kept(last, rule) - removed(earlier, last, rule)
}

pub spec fn protects(rule: Rule, species: Str, length: Length) -> Bool {
  species == rule.name
    and rule.scope is :species(slots)
    and any slot in slots { slot.shortest <= length and length <= slot.longest }
}

pub spec fn keeps_protected_fish(entry: Entry, rule: Rule) -> Bool {
  entry is :caught(fish) and fish.fate is :kept and protects(rule, fish.species, fish.length)
}

pub spec fn is_protected(species: Str, length: Length, rules: [Rule]) -> Bool {
  any rule in rules { protects(rule, species, length) }
}

// Whether no fish of the species could be kept without counting toward the rule.
pub spec fn is_unavoidable(rule: Rule, species: Str, rules: [Rule]) -> Bool {
  applies(rule, species) and every length: Length {
    if length > 0 {
      counts(rule, species, length) or is_protected(species, length, rules)
    }
  }
}

pub spec fn takes_missing_fish(earlier: [Entry], entry: Entry, rule: Rule) -> Bool {
  entry is :removed_one(fish)
    and names_species(rule, entry)
    and not cooler(earlier, fish.species).has(fish.length)
}

// Whether this many more fish could be kept today.
pub spec fn has_room(entries: [Entry], rule: Rule, more: Int) -> Bool {
  (if rule.daily is some(limit) { kept_today(entries, rule) + more <= limit })
    and (if rule.possession is some(limit) { in_possession(entries, rule) + more <= limit })
}

pub spec fn is_within_limits(entries: [Entry], rule: Rule) -> Bool {
  has_room(entries, rule, 0) and in_possession(entries, rule) >= 0
}

// The rule has held after every entry of the trip, and not only after the last.
pub spec fn is_obeyed(entries: [Entry], rule: Rule) -> Bool {
  last = entries.last() else return true
  is_obeyed(entries[..entries.size - 1], rule)
    and is_within_limits(entries, rule)
    and not keeps_protected_fish(last, rule)
    and not takes_missing_fish(entries[..entries.size - 1], last, rule)
}

pub spec fn is_about(entry: Entry, species: Str) -> Bool {
  match entry {
    :caught(fish) => fish.species == species
    :removed(removal) => removal.species == species
    :removed_one(fish) => fish.species == species
    :next_day => false
  }
}

// Whether this is the rule for the very species that the entry is about.
pub spec fn names_species(rule: Rule, entry: Entry) -> Bool {
  rule.scope is :species(_) and is_about(entry, rule.name)
}

// A fish of a species that the rules don't name would count toward no limit.
pub spec fn is_named(entry: Entry, rules: [Rule]) -> Bool {
  entry is :next_day or any rule in rules { names_species(rule, entry) }
}

pub spec fn is_lawful(entries: [Entry], rules: [Rule]) -> Bool {
  (every entry in entries { is_named(entry, rules) })
    and every rule in rules { is_obeyed(entries, rule) }
}

// The trip, once the entry at `index` has been amended.
pub spec fn amended(entries: [Entry], index: Int, amendment: Amendment) -> [Entry] {
  require 0 <= index < entries.size

  match amendment {
    :fix(entry) => entries[..index] + [entry] + entries[index + 1..]
    :insert(entry) => entries[..index] + [entry] + entries[index..]
    :delete => entries[..index] + entries[index + 1..]
  }
}

// The fish of these species that are in the cooler, and count toward the rule.
pub spec fn found_in_cooler(entries: [Entry], rule: Rule, names: [Text]) -> Int {
  last = names.last() else return 0
  found_in_cooler(entries, rule, names[..names.size - 1]) + found_of(entries, rule, last)
}

pub spec fn found_of(entries: [Entry], rule: Rule, species: Str) -> Int {
  cooler(entries, species).count(length => counts(rule, species, length))
}

// Whether the cooler has all the fish that the entry takes out of it.
pub spec fn can_supply(earlier: [Entry], entry: Entry) -> Bool {
  match entry {
    :removed(removal) => removal.count <= cooler(earlier, removal.species).size
    :removed_one(fish) => cooler(earlier, fish.species).has(fish.length)
    else => true
  }
}
