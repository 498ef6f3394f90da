// How many fish count toward one rule, and whether that rule refuses an entry.
import ./cooler { Cooler }
import ./entry { Entry }
import ./law
import ./refusal { Refusal }
import ./rules { Length, Rule }

pub data Tally { rule: Rule, today: Int = 0, held: Int = 0 }

pub spec fn Tally.adds_up(self, entries: [Entry]) -> Bool {
  @today == law.kept_today(entries, @rule) and @held == law.in_possession(entries, @rule)
}

pub fn Tally.refusal(self, entry: Entry, cooler: Cooler) -> Refusal? {
  match entry {
    :caught(fish) if fish.fate is :kept and @rule.counts(fish.species, fish.length) =>
      @refusal_to_keep(fish.length)
    :removed_one(fish)
      if @rule.is_species(fish.species) and not cooler.lengths(fish.species).has(fish.length) =>
        :no_such_fish(fish.species, fish.length)
    _ if @leaving(entry, cooler) > @held => :too_few_held(@rule.name, @held)
    else => none
  }
}

fn Tally.refusal_to_keep(self, length: Length) -> Refusal? {
  if @rule.slot_at(length) is some(slot) { return :in_slot(@rule.name, slot) }
  if @rule.daily is some(limit) and @today >= limit { return :daily_limit(@rule.name, limit) }
  if @rule.possession is some(limit) and @held >= limit {
    return :possession_limit(@rule.name, limit)
  }

  none
}

// The cooler is as it was before the entry.
pub fn Tally.count(edit self, entry: Entry, cooler: Cooler) {
  match entry {
    :caught(fish) => if fish.fate is :kept and @rule.counts(fish.species, fish.length) {
      @today += 1
      @held += 1
    }
    :removed(_) | :removed_one(_) => @held -= @leaving(entry, cooler)
    :next_day => @today = 0
  }
}

// How many of the fish that count toward the rule the entry would take out of the cooler.
fn Tally.leaving(self, entry: Entry, cooler: Cooler) -> Int {
  match entry {
    :removed(removal) if @rule.covers(removal.species) => if @rule.scope is :size(_, over) {
      cooler.lengths(removal.species).first_items(removal.count).count(length => length > over)
    } else {
      removal.count
    }
    :removed_one(fish) if @rule.counts(fish.species, fish.length) => 1
    else => 0
  }
}
