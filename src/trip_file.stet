// The trip on disk. Only its entries are saved, and they're checked against the rules whenever
// they're read. Each line starts from the file, so several sessions can share one trip.
import io
import json { Json }
import ./entry { Entry }
import ./ledger { Conflict, Ledger }
import ./rules { Rule }

pub data TripFile { path: Path, rules: List<Rule> }

pub type Unusable = damaged(Text) | against_the_rules(Conflict)

data SavedTrip { entries: List<Entry> }
SavedTrip is Json { is_saved = true }

// A trip that has no file yet has no entries.
pub fn TripFile.load(self) -> Ledger {
  saved = io.read(@path) catch io.Error { reason: :missing, .. } { return Ledger.new(@rules) }
  decode(saved, @rules)
}

// Changes the saved trip while other sessions wait, and returns the answer of `change` once it's on
// disk. If `change` fails, nothing is saved.
pub fn TripFile.update<E>(self, change: readonly fn(edit Ledger) -> Text fails E) -> Text {
  var answer = ""
  io.update(@path, contents => {
    var ledger = if contents is some(saved) { decode(saved, @rules) } else { Ledger.new(@rules) }
    answer = change(edit ledger)
    json.encode(SavedTrip { entries: ledger.entries }).into_bytes()
  })

  answer
}

fn decode(saved: [u8], rules: [Rule]) -> Ledger {
  trip = json.decode_saved<SavedTrip>(saved) catch e { fail Unusable.damaged("{e}") }
  Ledger.replay(rules, trip.entries) catch conflict { fail Unusable.against_the_rules(conflict) }
}
