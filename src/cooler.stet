// The fish in possession, by species and length.
import ./entry { Entry }
import ./law
import ./rules { Length }

pub type Cooler { by_species: Map<Text, List<Length>> }

pub spec fn Cooler.is_left_by(self, entries: [Entry]) -> Bool {
  every species: Text { @lengths(species) == law.cooler(entries, species) }
}

pub fn Cooler.new() -> Cooler { Cooler { by_species: Map() } }

// The length of every fish of the species, shortest first.
pub fn Cooler.lengths(self, species: Str) -> [Length] {
  if @by_species.get(species) is some(lengths) { lengths } else { [] }
}

// Puts in the fish that the entry keeps, or takes out those that it eats or gives away, which have
// to be there. A count takes the shortest.
pub fn Cooler.apply(edit self, entry: Entry) {
  proved require match entry {
    :removed(removal) => removal.count <= @lengths(removal.species).size
    :removed_one(fish) => @lengths(fish.species).has(fish.length)
    :caught(_) | :next_day => true
  }

  claim every species: Text {
    if law.is_shortest_first((old self).lengths(species)) {
      @lengths(species) == law.cooler_after((old self).lengths(species), entry, species)
    }
  }

  match entry {
    :caught(fish) => if fish.fate is :kept {
      edit lengths = @by_species.get_or_insert(fish.species, [])
      lengths.insert(lengths.partition_point(length => length <= fish.length), fish.length)
    }
    :removed(removal) => @by_species[removal.species].remove_range(0, removal.count)
    :removed_one(fish) => {
      edit lengths = @by_species[fish.species]
      _ = lengths.remove(lengths.find(fish.length) else panic("the fish is in the cooler"))
    }
    :next_day => {}
  }
}
