// The trip's entries, and the decision to accept or refuse one.
import ./amendment { Amendment }
import ./cooler { Cooler }
import ./entry { Entry }
import ./law
import ./refusal { Conflict, Refusal }
import ./rules { Rule }
import ./steps
import ./tally { Tally }

pub type Ledger {
  pub readonly entries: List<Entry>,
  pub readonly tallies: List<Tally>,
  pub readonly cooler: Cooler,
}
  // The running counts are what the entries add up to.
  claim every tally in @tallies { tally.adds_up(@entries) }
  claim every tally in @tallies { law.is_obeyed(@entries, tally.rule) }
  claim @cooler.is_left_by(@entries)
  // No misspelt species gets in, whether by a new entry, an amendment or a saved trip.
  claim every entry in @entries { law.is_named(entry, @tallies.map(tally => tally.rule)) }

pub fn Ledger.new(rules: [Rule]) -> Ledger {
  claim result.entries.is_empty() and result.rules() == rules

  Ledger { entries: [], tallies: rules.map(rule => Tally { rule }), cooler: Cooler.new() }
}

// Returns the ledger that has these entries, or fails with a Conflict.
pub fn Ledger.replay(rules: [Rule], entries: [Entry]) -> Ledger {
  claim succeeds == law.is_lawful(entries, rules)
  claim if succeeds { result.entries == entries and result.rules() == rules }
  claim if fails Conflict(found) { found.is_at(found.number - 1, entries, rules) }

  var ledger = Ledger.new(rules)
  for index, entry in entries {
    invariant ledger.entries == entries[..index] and ledger.rules() == rules

    proof steps.was_lawful(entries, rules, index + 1)
    ledger.record(entry) catch refusal { fail Conflict { number: index + 1, entry, refusal } }
  }

  ledger
}

pub fn Ledger.rules(self) -> List<Rule> {
  // The other claims rest on this function, so it mustn't lose or alter a rule.
  claim result.size == @tallies.size and every i, tally in @tallies { result[i] == tally.rule }

  @tallies.map(tally => tally.rule)
}

spec fn Ledger.allows(self, entry: Entry) -> Bool {
  law.is_named(entry, @rules())
    and every tally in @tallies { law.is_obeyed(@entries + [entry], tally.rule) }
}

// Adds the entry, or fails with a Refusal.
pub fn Ledger.record(edit self, entry: Entry) {
  claim if fails { identical(self, old self) } else { @entries == old @entries + [entry] }

  // Nothing lawful is refused.
  claim succeeds == (old self).allows(entry)
  claim if fails Refusal(refusal) { refusal.is_true(@entries, entry, @rules()) }
  claim @rules() == (old self).rules()

  if @refusal(entry) is some(refusal) { fail refusal }
  spec rules = @rules()
  prove law.can_supply(@entries, entry) by { steps.only_held_fish_leave(@entries + [entry], rules) }
  for edit tally in @tallies { tally.count(entry, @cooler) }
  @cooler.apply(entry)
  @entries.push(entry)
}

// Amends the entry at `index`. The whole trip is checked again, since a later entry may have relied
// on a fish or on room that's no longer there. Fails with a Conflict, which has the number that its
// entry has now, or that an inserted one would have had.
pub fn Ledger.amend(edit self, index: Int, amendment: Amendment) {
  require 0 <= index < @entries.size
  spec wanted = law.amended(old @entries, index, amendment)
  claim if fails { identical(self, old self) } else { @entries == wanted }

  // An insertion loses no other entry, and changes none or their order.
  claim if succeeds and amendment is :insert(entry) {
    @entries[index] == entry and @entries.without(index) == old @entries
  }

  // No lawful amendment is refused.
  claim succeeds == law.is_lawful(wanted, (old self).rules())
  claim @rules() == (old self).rules()

  // The first entry to break a rule is blamed, by the number that the angler sees, since nothing
  // has moved. That's the inserted entry if it would have been refused at that point.
  claim if fails Conflict(found) {
    match amendment {
      :fix(_) => found.number > index and found.is_at(found.number - 1, wanted, @rules())
      :insert(entry) => if law.is_lawful(@entries[..index] + [entry], @rules()) {
        found.number > index
          and found.is_at(found.number, wanted, @rules())
          and found.entry == @entries[found.number - 1]
      } else {
        found.number == index + 1 and found.is_at(index, wanted, @rules())
      }
      :delete => found.number > index + 1
        and found.is_at(found.number - 2, wanted, @rules())
        and found.entry == @entries[found.number - 1]
    }
  }

  entries = amendment.applied_to(@entries, index)
  self = Ledger.replay(@rules(), entries) catch conflict {
    // The entries before the amended one were lawful, and still are.
    prove conflict.number > index by {
      if conflict.number <= index { steps.was_lawful(@entries, @rules(), conflict.number) }
    }

    // A later entry is blamed just when the trip is lawful up to and including the one at `index`.
    prove if amendment is :insert(entry) { entries[..index + 1] == @entries[..index] + [entry] }
    prove (conflict.number > index + 1) == law.is_lawful(entries[..index + 1], @rules()) by {
      if conflict.number > index + 1 {
        steps.was_lawful(entries[..conflict.number - 1], @rules(), index + 1)
      }
    }

    fail Conflict { ..conflict, number: amendment.former_number(conflict.number, index) }
  }
}

// This is `==`, except that it doesn't look at how the cooler stores its fish.
pub spec fn Ledger.is_same_as(self, other: Ledger) -> Bool {
  @entries == other.entries
    and @tallies == other.tallies
    and every species: Text { @cooler.lengths(species) == other.cooler.lengths(species) }
}

fn Ledger.refusal(self, entry: Entry) -> Refusal? {
  claim (result is none) == @allows(entry)
  claim if result is some(refusal) { refusal.is_true(@entries, entry, @rules()) }

  prove every tally in @tallies {
    (tally.refusal(entry, @cooler) is none) == law.is_obeyed(@entries + [entry], tally.rule)
  }

  prove every tally in @tallies {
    if tally.refusal(entry, @cooler) is some(refusal) { refusal.cites(tally.rule, @entries, entry) }
  }

  species = try entry.species()
  if not @has_species(species) { return :unknown_species(species) }
  for tally in @tallies {
    if tally.refusal(entry, @cooler) is some(refusal) { return refusal }
  }

  none
}

pub fn Ledger.day(self) -> Int { 1 + @entries.count(entry => entry is :next_day) }

// This is `rules.has_species`, without the copy of every rule that `@rules()` would make for each
// entry.
fn Ledger.has_species(self, species: Str) -> Bool {
  @tallies.any(tally => tally.rule.is_species(species))
}
