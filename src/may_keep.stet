// Works out "may keep": how many more fish of a species all of its limits allow today.
import ./law
import ./ledger { Ledger }
import ./rules { Length, Rule, Slot }
import ./tally { Tally }

// How many more of the species may be kept today, under all the limits that no fish of it could
// avoid. Returns none if there's no such limit.
pub fn room_for(ledger: Ledger, species: Str) -> Int? {
  claim match result {
    some(room) =>
      room >= 0 and has_room(ledger, species, room) and not has_room(ledger, species, room + 1)
    none => every more: Int { has_room(ledger, species, more) }
  }

  var room: Int? = none
  for at, tally in ledger.tallies {
    invariant every earlier in ledger.tallies[..at] {
      if law.is_unavoidable(earlier.rule, species, ledger.rules())
          and room_under(earlier) is some(left) {
        room is some(least) and least <= left
      }
    }

    invariant if room is some(least) {
      any earlier in ledger.tallies[..at] {
        law.is_unavoidable(earlier.rule, species, ledger.rules()) and room_under(earlier) == least
      }
    }

    if is_unavoidable(ledger, tally.rule, species) { room = tighter(room, room_under(tally)) }
  }

  room
}

spec fn has_room(ledger: Ledger, species: Str, more: Int) -> Bool {
  every tally in ledger.tallies {
    if law.is_unavoidable(tally.rule, species, ledger.rules()) {
      law.has_room(ledger.entries, tally.rule, more)
    }
  }
}

// Whether every fish of the species that the slots let the angler keep counts toward the rule.
fn is_unavoidable(ledger: Ledger, rule: Rule, species: Str) -> Bool {
  claim result == law.is_unavoidable(rule, species, ledger.rules())

  if not rule.covers(species) { return false }
  :size(_, over) = rule.scope else return true
  var protected: Length = 0  // as is every length below it
  while protected < over {
    invariant protected >= 0 and every length: Length {
      if 0 < length <= protected { law.is_protected(species, length, ledger.rules()) }
    }

    slot = slot_at(ledger, species, protected + Length.units(1)) else return false
    protected = slot.longest
  }

  true
}

fn slot_at(ledger: Ledger, species: Str, length: Length) -> Slot? {
  claim (result is not none) == law.is_protected(species, length, ledger.rules())
  claim if result is some(slot) {
    length <= slot.longest and every other: Length {
      if length <= other <= slot.longest { law.is_protected(species, other, ledger.rules()) }
    }
  }

  for tally in ledger.tallies {
    if tally.rule.is_species(species) and tally.rule.slot_at(length) is some(slot) { return slot }
  }

  none
}

fn tighter(a: Int?, b: Int?) -> Int? {
  if a is some(first) and b is some(second) { min(first, second) } else { a else b }
}

fn room_under(tally: Tally) -> Int? {
  tighter(
    tally.rule.daily.map(limit => limit - tally.today),
    tally.rule.possession.map(limit => limit - tally.held),
  )
}
