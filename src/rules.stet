// The season's rules: the limits on each species, each group of species and each size, and the
// slots.

// A length, in whichever unit the rules use. Three places are enough for eighths of an inch.
pub type Length = Decimal(3)

pub type Limit = Int where it >= 0

// The lengths that may not be kept, including both ends.
pub data Slot { shortest: Length, longest: Length } where 0 <= shortest <= longest

pub type Scope =
  | species(slots: List<Slot>)
  | group(members: List<Text>)
  | size(members: List<Text>, over: Length)  // only the fish that are longer than `over`

// The rule for one species, one group or one size. A limit that's none doesn't apply.
pub data Rule { name: Text, scope: Scope, daily: Limit? = none, possession: Limit? = none }

// Whether the rule limits this species, at any length.
pub fn Rule.covers(self, species: Str) -> Bool {
  match @scope {
    :species(_) => @name == species
    :group(members) | :size(members, _) => members.any(member => member == species)
  }
}

// Whether this fish counts toward the rule's limits.
pub fn Rule.counts(self, species: Str, length: Length) -> Bool {
  @covers(species) and if @scope is :size(_, over) { length > over } else { true }
}

// The first of the rule's slots that protects this length.
pub fn Rule.slot_at(self, length: Length) -> Slot? {
  :species(slots) = @scope else return none
  slots.first_where(slot => slot.shortest <= length <= slot.longest)
}

// Whether this is the species' own rule, which every species in the rules has.
pub fn Rule.is_species(self, species: Str) -> Bool { @scope is :species(_) and @name == species }

pub fn has_species(rules: [Rule], species: Str) -> Bool {
  rules.any(rule => rule.is_species(species))
}
