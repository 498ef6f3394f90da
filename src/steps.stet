// Steps that other proofs rely on. The rules themselves are in guarantees.stet.
import ./entry { Entry }
import ./law {
  can_supply, cooler, found_in_cooler, found_of, in_possession, is_about, is_lawful, is_obeyed,
  kept, kept_today, names_species, removed,
}
import ./rules { Rule }

// A trip that's lawful has been lawful all along.
pub proof fn was_lawful(entries: [Entry], rules: [Rule], end: Int) {
  require 0 <= end <= entries.size
  claim if is_lawful(entries, rules) { is_lawful(entries[..end], rules) }

  if end < entries.size { was_lawful(entries[..entries.size - 1], rules, end) }
}

// A stretch with no `next day` in it counts in full toward the bag.
pub proof fn today_counts_the_stretch(entries: [Entry], rule: Rule, start: Int, end: Int) {
  require 0 <= start <= end <= entries.size
  require every i in start..end { entries[i] is not :next_day }
  claim entries[start..end].sum(entry => kept(entry, rule)) <= kept_today(entries[..end], rule)

  if start < end { today_counts_the_stretch(entries, rule, start, end - 1) }
}

// A species' own possession count is the size of its part of the cooler.
pub proof fn species_count_is_the_coolers(entries: [Entry], rule: Rule) {
  require is_obeyed(entries, rule), rule.scope is :species(_)
  claim in_possession(entries, rule) == cooler(entries, rule.name).size

  if entries.size > 0 {
    species_count_is_the_coolers(entries[..entries.size - 1], rule)
  }
}

// The last entry of a lawful trip takes only fish that are in the cooler.
pub proof fn only_held_fish_leave(entries: [Entry], rules: [Rule]) {
  require is_lawful(entries, rules), entries.size > 0

  spec earlier = entries[..entries.size - 1]
  spec last = entries[entries.size - 1]
  claim can_supply(earlier, last)

  prove every rule in rules {
    if names_species(rule, last) { can_supply(earlier, last) }
  } by {
    if names_species(rule, last) { species_count_is_the_coolers(earlier, rule) }
  }
}

// An entry changes what's found of one species by just what it keeps or removes.
proof fn found_of_follows_the_entry(entries: [Entry], rule: Rule, species: Str) {
  require entries.size > 0

  spec earlier = entries[..entries.size - 1]
  spec last = entries[entries.size - 1]

  require can_supply(earlier, last)

  claim found_of(entries, rule, species)
    == found_of(earlier, rule, species)
      + if is_about(last, species) { kept(last, rule) - removed(earlier, last, rule) } else { 0 }
}

// The same, for several species.
pub proof fn found_follows_the_entry(entries: [Entry], rule: Rule, names: [Text]) {
  require entries.size > 0

  spec earlier = entries[..entries.size - 1]
  spec last = entries[entries.size - 1]

  require can_supply(earlier, last)
  require every j in 0..names.size {
    every i in 0..j { names[i] != names[j] }
  }

  claim found_in_cooler(entries, rule, names)
    == found_in_cooler(earlier, rule, names)
      + if any name in names { is_about(last, name) } {
        kept(last, rule) - removed(earlier, last, rule)
      } else {
        0
      }

  if names.last() is some(name) {
    found_follows_the_entry(entries, rule, names[..names.size - 1])
    found_of_follows_the_entry(entries, rule, name)
  }
}
