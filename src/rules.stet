// The season's rules: the limits on each species and each group of species, and the slots.

// A length, in whichever unit the rules use. Three places are enough for eighths of an inch.
pub type Length = Decimal(3)

pub type Limit = Int where it >= 0

// The lengths that may not be kept, including both ends.
pub data Slot { shortest: Length, longest: Length } where 0 <= shortest <= longest

pub type Scope = species(slots: List<Slot>) | group(members: List<Text>)

// The rule for one species or one group. A limit that's none doesn't apply.
pub data Rule { name: Text, scope: Scope, daily: Limit? = none, possession: Limit? = none }

// Whether a fish of this species counts toward the rule's limits.
pub fn Rule.covers(self, species: Str) -> Bool {
  match @scope {
    :species(_) => @name == species
    :group(members) => members.any(member => member == species)
  }
}

// Whether this is the species' own rule, which every species in the rules has.
pub fn Rule.is_species(self, species: Str) -> Bool { @scope is :species(_) and @name == species }
