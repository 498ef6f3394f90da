// What a line of the ledger records.
import json { Json }
import ./rules { Length }
import ./words { length_text }

pub type FishCount = Int where it >= 1

pub type Fate = kept | released
pub type Disposal = ate | gave

pub data Fish { species: Text, length: Length, fate: Fate } where length > 0

// Fish that have left the cooler. They're taken to be the shortest of their species.
pub data Removal { species: Text, count: FishCount, disposal: Disposal }

// One fish, of exactly this length, that has left the cooler.
pub data SingleRemoval { species: Text, length: Length, disposal: Disposal } where length > 0

pub type Entry = caught(Fish) | removed(Removal) | removed_one(SingleRemoval) | next_day
pub Entry is Json

pub fn Entry.species(self) -> Str? {
  match self {
    :caught(fish) => fish.species
    :removed(removal) => removal.species
    :removed_one(fish) => fish.species
    :next_day => none
  }
}

// The entry as the angler would type it.
pub fn Entry.line(self) -> Text {
  match self {
    :caught(fish) => "{fish.species} {length_text(fish.length)} {fish.fate.name}"
    :removed(removal) => "{removal.disposal.name} {removal.count} {removal.species}"
    :removed_one(fish) => "{fish.disposal.name} {fish.species} {length_text(fish.length)}"
    :next_day => "next day"
  }
}
