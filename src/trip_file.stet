// The trip on disk. Only its entries are saved, and they're checked against the rules whenever
// they're read. Each line starts from the file, so several sessions can share one trip.
import io
import json { Json }
import ./entry { Entry }
import ./law
import ./ledger { Conflict, Ledger }
import ./rules { Rule }

pub data TripFile { path: Path, rules: List<Rule> }

pub type Unusable = damaged(Text) | against_the_rules(Conflict)

data SavedTrip { entries: List<Entry> }
SavedTrip is Json { is_saved = true }

// A trip that has no file yet has no entries.
pub fn TripFile.load(self) -> Ledger {
  saved = io.read(@path) catch io.Error { reason: :missing, .. } { return Ledger.new(@rules) }
  decode(saved, @rules)
}

// Changes the saved trip while other sessions wait, and returns the answer of `change` once it's on
// disk. If `change` fails, nothing is saved.
pub fn TripFile.update<E>(self, change: readonly fn(edit Ledger) -> Text fails E) -> Text {
  var answer = ""
  io.update(@path, contents => {
    var ledger = if contents is some(saved) { decode(saved, @rules) } else { Ledger.new(@rules) }
    answer = change(edit ledger)
    encode(ledger)
  })

  answer
}

fn encode(ledger: Ledger) -> List<u8> {
  json.encode(SavedTrip { entries: ledger.entries }).into_bytes()
}

fn decode(saved: [u8], rules: [Rule]) -> Ledger {
  claim if json.decode_saved<SavedTrip>(saved) returns trip {
    succeeds == law.is_lawful(trip.entries, rules)
      and if succeeds { result.entries == trip.entries and result.rules() == rules }
  } else {
    fails
  }

  trip = json.decode_saved<SavedTrip>(saved) catch e { fail Unusable.damaged("{e}") }
  Ledger.replay(rules, trip.entries) catch conflict { fail Unusable.against_the_rules(conflict) }
}

// What's saved opens again under the same rules, with every entry and the same counts.
pub proof fn reads_back(ledger: Ledger) { claim decode(encode(ledger), ledger.rules()) == ledger }
