// The trip on disk. Only its entries are saved, and they're checked against the rules whenever
// they're read. Each line starts from the file, so several sessions can share one trip.
import io
import json { Json }
import ./entry { Entry, Fish, Removal, SingleRemoval }
import ./law
import ./ledger { Conflict, Ledger }
import ./rules { Rule }
import ./words { parse_name }

pub type TripFile {
  path: Path,
  pub readonly rules: List<Rule>,
  has_existed: Bool = false,
  seen: List<Entry> = [],  // the entries that were last read or saved
  has_changed_outside: Bool = false,
}

pub fn TripFile.new(take path: Path, take rules: List<Rule>) -> TripFile {
  TripFile { path, rules }
}

pub type Unusable = gone | broken_link | damaged(Text) | against_the_rules(Conflict)

data SavedTrip { entries: List<Entry> }
SavedTrip is Json { is_saved = true }

pub fn TripFile.load(edit self) -> Ledger {
  saved = io.read(@path) catch e {
    if e.reason is :missing { return @open(none) }

    // These come from a link that leads under a file, or round in a loop.
    if e.reason is :not_folder | :invalid and @is_link() { fail Unusable.broken_link }
    fail e
  }

  @open(saved)
}

// Changes the saved trip while other sessions wait, and returns the answer of `change` once it's on
// disk. If `change` fails, nothing is saved.
pub fn TripFile.update<E>(edit self, change: readonly fn(edit Ledger) -> Text fails E) -> Text {
  var answer = "", entries = List<Entry>()
  io.update(copy @path, contents => {
    var ledger = @open(contents)
    answer = change(edit ledger)
    entries = ledger.entries
    encode(ledger)
  })

  @has_existed = true
  @seen = entries
  answer
}

// Whether, since this was last asked, a read has found that the entries seen before it were no
// longer the beginning of the trip.
pub fn TripFile.take_outside_change(edit self) -> Bool { replace(edit @has_changed_outside, false) }

// A trip that has no file yet has no entries. One that has lost its file, or whose link leads to
// none, mustn't pass for that, since the angler still has its fish.
fn TripFile.open(edit self, contents: [u8]?) -> Ledger {
  // No entry that was seen is lost, changed or moved unnoticed, and new ones raise no alarm.
  claim if succeeds {
    is_intact = every index, entry in old @seen { result.entries.get(index) == entry }
    @has_changed_outside == (old @has_changed_outside or not is_intact) and @seen == result.entries
  }

  if contents is none and @has_existed { fail Unusable.gone }
  if contents is none and @is_link() { fail Unusable.broken_link }
  ledger = if contents is some(saved) { decode(saved, @rules) } else { Ledger.new(@rules) }
  @has_existed = contents is not none
  if ledger.entries.first_items(@seen.size) != @seen { @has_changed_outside = true }
  @seen = ledger.entries
  ledger
}

fn TripFile.is_link(self) -> Bool { io.stat_no_follow(@path)?.kind == :link }

fn encode(ledger: Ledger) -> List<u8> {
  json.encode(SavedTrip { entries: ledger.entries }).into_bytes()
}

fn decode(saved: [u8], rules: [Rule]) -> Ledger {
  claim if json.decode_saved<SavedTrip>(saved) returns trip {
    entries = trip.entries.map(entry => respelled(entry, rules))
    succeeds == law.is_lawful(entries, rules)
      and if succeeds { result.entries == entries and result.rules() == rules }
  } else {
    fails
  }

  trip = json.decode_saved<SavedTrip>(saved) catch e { fail Unusable.damaged("{e}") }
  entries = trip.entries.map(entry => respelled(entry, rules))
  Ledger.replay(rules, entries) catch conflict { fail Unusable.against_the_rules(conflict) }
}

// An earlier version may have spelled a name differently, so one that the rules don't have is read
// as if it had just been typed.
fn respelled(entry: Entry, rules: [Rule]) -> Entry {
  claim if law.is_named(entry, rules) { result == entry }

  if entry.species() is some(name) and rules.any(rule => rule.is_species(name)) { return entry }
  match entry {
    :caught(fish) => :caught(Fish { ..fish, species: parse_name(fish.species) })
    :removed(removal) => :removed(Removal { ..removal, species: parse_name(removal.species) })
    :removed_one(fish) => :removed_one(SingleRemoval { ..fish, species: parse_name(fish.species) })
    :next_day => :next_day
  }
}

// What's saved opens again under the same rules, with every entry and the same counts.
pub proof fn reads_back(ledger: Ledger) {
  claim decode(encode(ledger), ledger.rules()).is_same_as(ledger)
}
