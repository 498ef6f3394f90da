// A change at an entry that's already in the ledger.
import ./entry { Entry }

pub type Amendment =
  | fix(Entry)     // puts this in its place
  | insert(Entry)  // puts this just before it
  | delete

pub fn Amendment.applied_to(self, entries: [Entry], index: Int) -> List<Entry> {
  require 0 <= index < entries.size

  var amended = copy entries
  match self {
    :fix(entry) => amended[index] = entry
    :insert(entry) => amended.insert(index, entry)
    :delete => _ = amended.remove(index)
  }

  amended
}

// Takes the number of an entry in the amended list, from `index` on, and returns the number that
// it had before. An inserted entry had none, and keeps its own.
pub fn Amendment.former_number(self, number: Int, index: Int) -> Int {
  match self {
    :fix(_) => number
    :insert(_) => if number == index + 1 { number } else { number - 1 }
    :delete => number + 1
  }
}
