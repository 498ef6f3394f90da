// What a line of the ledger records.
import json { Json }
import ./rules { Length }
import ./words { length_text }

pub type FishCount = Int where it >= 1

pub type Fate = kept | released
pub type Disposal = ate | gave

pub data Fish { species: Text, length: Length, fate: Fate } where length > 0

// Fish that have left the cooler.
pub data Removal { species: Text, count: FishCount, disposal: Disposal }

pub type Entry = caught(Fish) | removed(Removal) | next_day
pub Entry is Json

pub fn Entry.species(self) -> Str? {
  match self {
    :caught(fish) => fish.species
    :removed(removal) => removal.species
    :next_day => none
  }
}

// The entry as the angler would type it.
pub fn Entry.line(self) -> Text {
  match self {
    :caught(fish) => "{fish.species} {length_text(fish.length)} {fish.fate.name}"
    :removed(removal) => "{removal.disposal.name} {removal.count} {removal.species}"
    :next_day => "next day"
  }
}
