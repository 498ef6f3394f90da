// Why the ledger refuses an entry, and what it means for such a reason to be true.
import ./entry { Entry }
import ./law
import ./rules { Length, Rule, Slot }

pub type Refusal =
  | unknown_species(species: Text)
  | in_slot(species: Text, Slot)
  | daily_limit(name: Text, limit: Int)
  | possession_limit(name: Text, limit: Int)
  | too_few_held(species: Text, held: Int)
  | no_such_fish(species: Text, Length)

// Whether all that the refusal says is so, of an entry that would follow `earlier`.
pub spec fn Refusal.is_true(self, earlier: [Entry], entry: Entry, rules: [Rule]) -> Bool {
  if self is :unknown_species(species) {
    law.is_about(entry, species) and not law.is_named(entry, rules)
  } else {
    any rule in rules { @cites(rule, earlier, entry) }
  }
}

// Whether the refusal quotes this rule correctly, and the entry would break the part that's quoted.
pub spec fn Refusal.cites(self, rule: Rule, earlier: [Entry], entry: Entry) -> Bool {
  match self {
    :unknown_species(_) => false
    :in_slot(species, slot) => species == rule.name
      and rule.scope is :species(slots)
      and slots.has(slot)
      and entry is :caught(fish)
      and fish.fate is :kept
      and fish.species == species
      and slot.shortest <= fish.length <= slot.longest
    :daily_limit(name, limit) =>
      name == rule.name and rule.daily == limit and law.kept_today(earlier + [entry], rule) > limit
    :possession_limit(name, limit) => name == rule.name
      and rule.possession == limit
      and law.in_possession(earlier + [entry], rule) > limit
    :too_few_held(name, held) => name == rule.name
      and held == law.in_possession(earlier, rule)
      and law.in_possession(earlier + [entry], rule) < 0
    :no_such_fish(species, length) => entry is :removed_one(fish)
      and fish.species == species
      and fish.length == length
      and not law.cooler(earlier, species).has(length)
  }
}

// The first entry of a list that breaks a rule. They're numbered from 1.
pub data Conflict { number: Int, entry: Entry, refusal: Refusal }

// Whether the conflict's entry is at this index, is the first to break a rule, and breaks that one.
pub spec fn Conflict.is_at(self, index: Int, entries: [Entry], rules: [Rule]) -> Bool {
  0 <= index < entries.size
    and entries[index] == @entry
    and law.is_lawful(entries[..index], rules)
    and @refusal.is_true(entries[..index], @entry, rules)
}
