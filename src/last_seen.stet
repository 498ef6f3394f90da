// What a session knows of its trip, so that it can tell when something else has changed the file.
import ./entry { Entry }

pub type LastSeen {
  saved: List<Entry>? = none,  // as last read or saved, or none if the trip has never had a file
  pub readonly has_changed_outside: Bool = false,
}

pub fn LastSeen.new() -> LastSeen { LastSeen {} }

pub fn LastSeen.had_file(self) -> Bool { @saved is not none }

pub fn LastSeen.entries(self) -> [Entry] {
  if @saved is some(entries) { entries } else { [] }
}

pub fn LastSeen.note_read(edit self, entries: [Entry]) {
  if entries.first_items(@entries().size) != @entries() { @has_changed_outside = true }
  @saved = copy entries
}

pub fn LastSeen.note_saved(edit self, take entries: List<Entry>) { @saved = entries }

// Whether, since this was last asked, a read has found that the entries seen before it were no
// longer the beginning of the trip.
pub fn LastSeen.take_outside_change(edit self) -> Bool { replace(edit @has_changed_outside, false) }
