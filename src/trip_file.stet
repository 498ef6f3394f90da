// The trip on disk. Only its entries are saved, and they're checked against the rules whenever
// they're read. Each line starts from the file, so several sessions can share one trip.
import io
import json { Json }
import system { FsError }
import ./entry { Entry, Fish, Removal, SingleRemoval }
import ./last_seen { LastSeen }
import ./law
import ./ledger { Ledger }
import ./refusal { Conflict }
import ./rules { Rule, has_species }
import ./words { normalize }

pub type TripFile { path: Path, pub readonly rules: List<Rule>, seen: LastSeen }

pub fn TripFile.new(take path: Path, take rules: List<Rule>) -> TripFile {
  TripFile { path, rules, seen: LastSeen.new() }
}

pub type Unusable = gone | broken_link | damaged(Text) | against_the_rules(Conflict)

data SavedTrip { entries: List<Entry> }
SavedTrip is Json { is_saved = true }

pub fn TripFile.load(edit self) -> Ledger {
  saved = io.read(@path) catch e {
    @check_not_lost(e.reason)
    if e.reason is :missing { return @ledger_from(none) }
    fail e
  }

  @ledger_from(saved)
}

// Changes the saved trip while other sessions wait, and returns the answer of `change` once it's on
// disk. If `change` fails, nothing is saved.
pub fn TripFile.update<E>(edit self, change: readonly fn(edit Ledger) -> Text fails E) -> Text {
  var answer = "", entries = List<Entry>()
  io.update(copy @path, contents => {
    if contents is none { @check_not_lost(:missing) }
    var ledger = @ledger_from(contents)
    answer = change(edit ledger)
    entries = ledger.entries
    encode(ledger)
  })

  @seen.note_saved(entries)
  answer
}

pub fn TripFile.take_outside_change(edit self) -> Bool { @seen.take_outside_change() }

// Takes the reason that the file couldn't be read. A trip that has lost its file, or whose link
// leads to none, mustn't pass for a new one, since the angler still has its fish.
fn TripFile.check_not_lost(self, reason: FsError) {
  if reason is :missing and @seen.had_file() { fail Unusable.gone }

  // The last two come from a link that leads under a file, or round in a loop.
  if reason is :missing | :not_folder | :invalid and io.stat_no_follow(@path)?.kind == :link {
    fail Unusable.broken_link
  }
}

// Returns the ledger in the file's contents, and remembers it. A new trip has no contents.
fn TripFile.ledger_from(edit self, contents: [u8]?) -> Ledger {
  proved require contents is not none or not @seen.had_file()

  // No entry that was seen is lost, changed or moved unnoticed, and new ones raise no alarm.
  claim if succeeds {
    is_intact = every index, entry in (old @seen).entries() { result.entries.get(index) == entry }
    @seen.has_changed_outside == (old @seen.has_changed_outside or not is_intact)
      and @seen.entries() == result.entries
  }

  saved = contents else return Ledger.new(@rules)
  ledger = decode(saved, @rules)
  @seen.note_read(ledger.entries)
  ledger
}

fn encode(ledger: Ledger) -> List<u8> {
  json.encode(SavedTrip { entries: ledger.entries }).into_bytes()
}

fn decode(saved: [u8], rules: [Rule]) -> Ledger {
  claim if json.decode_saved<SavedTrip>(saved) returns trip {
    entries = trip.entries.map(entry => respelled(entry, rules))
    succeeds == law.is_lawful(entries, rules)
      and if succeeds { result.entries == entries and result.rules() == rules }
  } else {
    fails
  }

  trip = json.decode_saved<SavedTrip>(saved) catch e { fail Unusable.damaged("{e}") }
  entries = trip.entries.map(entry => respelled(entry, rules))
  Ledger.replay(rules, entries) catch conflict { fail Unusable.against_the_rules(conflict) }
}

// An earlier version may have spelled a name differently, so one that the rules don't have is read
// as if it had just been typed.
fn respelled(entry: Entry, rules: [Rule]) -> Entry {
  claim if law.is_named(entry, rules) { result == entry }

  if entry.species() is some(name) and has_species(rules, name) { return entry }
  match entry {
    :caught(fish) => :caught(Fish { ..fish, species: normalize(fish.species) })
    :removed(removal) => :removed(Removal { ..removal, species: normalize(removal.species) })
    :removed_one(fish) => :removed_one(SingleRemoval { ..fish, species: normalize(fish.species) })
    :next_day => :next_day
  }
}

// What's saved opens again under the same rules, with every entry and the same counts.
pub proof fn reads_back(ledger: Ledger) {
  claim decode(encode(ledger), ledger.rules()).is_same_as(ledger)
}
