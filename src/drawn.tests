// The trips and seasons that are drawn for the model. The cases and ranges here set how often a
// trip reaches each limit.
import ./model {
  Catch, Event, Kind, Model, Regulation, Subject, cooler_after, largest_limit, longest_halves,
  shortest_halves,
}

type Inches = Int where 11 <= it <= 16

// from below any Inches to above them all
type Halves = Int where shortest_halves <= it <= longest_halves
type Few = Int where 1 <= it <= 2
type Position = Int where 0 <= it <= 5

// A small fish is below every size limit, and every slot but a minimum length.
const small_halves = 18

// Three of the cases keep a fish, so that bags fill. They differ only in how its length is drawn.
type DrawnEvent =
  | keep_inches(Kind, Inches)  // which is often the very end of a slot or a size
  | keep_small(Kind)
  | keep_halves(Kind, Halves)
  | release(Kind, Inches)
  | eat(Kind, Few)
  | give(Kind, Few)
  | eat_one(Kind, Halves)
  | sleep

fn DrawnEvent.event(self) -> Event {
  match self {
    :keep_inches(kind, inches) => keep(kind, 2 * inches)
    :keep_small(kind) => keep(kind, small_halves)
    :keep_halves(kind, halves) => keep(kind, halves)
    :release(kind, inches) => :release(Catch { kind, halves: 2 * inches })
    :eat(kind, count) => :eat(kind, count)
    :give(kind, count) => :give(kind, count)
    :eat_one(kind, halves) => :eat_one(Catch { kind, halves })
    :sleep => :sleep
  }
}

fn keep(kind: Kind, halves: Int) -> Event { :keep(Catch { kind, halves }) }

pub type Step =
  | add(DrawnEvent)
  | add_then_sleep(DrawnEvent)
  | keep_several(List<Kind>)  // This is what fills a bag in a short trip.
  | keep_varied(List<(Kind, Halves)>)
  | eat_held(Position)  // This names a fish that's in the cooler, and isn't small.
  | fix(Position, DrawnEvent)
  | insert(Position, DrawnEvent)
  | insert_then_delete(Position, DrawnEvent)
  | delete(Position)
  | status
  | cooler

// Returns the model that has taken the steps, and then been asked for its cooler.
pub fn model_after(season: [Regulation], steps: [Step]) -> Model {
  var model = Model(season)
  for step in steps { take_step(edit model, step) }
  model.show_cooler()
  model
}

fn take_step(edit model: Model, step: Step) {
  match step {
    :add(drawn) => model.add(drawn.event())
    :add_then_sleep(drawn) => for next in [drawn.event(), :sleep] { model.add(next) }
    :keep_several(kinds) => for kind in kinds.first_items(4) { model.add(keep(kind, small_halves)) }
    :keep_varied(fish) => for (kind, halves) in fish.first_items(4) {
      model.add(keep(kind, halves))
    }
    :eat_held(at) => {
      held = cooler_after(model.trip).filter(fish => fish.halves != small_halves)
      if not held.is_empty() { model.add(:eat_one(held[at % held.size])) }
    }
    :fix(number, drawn) => model.amend(number, :fix(drawn.event()))
    :insert(number, drawn) => model.amend(number, :insert(drawn.event()))
    :insert_then_delete(number, drawn) => {
      before = copy model.trip
      model.amend(number, :insert(drawn.event()))
      if model.trip != before { model.amend(number, :delete) }
      expect model.trip == before
    }
    :delete(number) => model.amend(number, :delete)
    :status => model.show_status()
    :cooler => model.show_cooler()
  }
}

// Its limits are small, so that short trips reach them.
pub fn tight_season() -> List<Regulation> {
  [
    Regulation { subject: :species(:bass), daily: 1, possession: 2, slots: [(12, 15)] },
    Regulation { subject: :species(:crappie), daily: 2, possession: 2 },
    Regulation { subject: :group("panfish", [:bass, :crappie]), daily: 2, possession: 3 },
  ]
}

// Only its size limits are tight, so that the cooler fills with fish of many lengths.
pub fn sized_season() -> List<Regulation> {
  all: Subject = :group("all", Kind.all)
  [
    Regulation { subject: :species(:bass) },
    Regulation { subject: :size(:species(:bass), 13), possession: 1 },
    Regulation { subject: :species(:crappie), slots: [(0, 12)] },
    Regulation { subject: :species(:rock_bass) },
    Regulation { subject: all },
    Regulation { subject: :size(all, 15), daily: 1 },
    Regulation { subject: :size(all, 12), possession: 3 },
  ]
}

type Bag = Int where 0 <= it <= largest_limit

data Limits { daily: Bag?, possession: Bag? }
data DrawnSpecies { limits: Limits, slots: List<(Inches, Inches)> }

// Any season for the three kinds. Groups may overlap, any limit may be left out, a daily limit may
// be above the one for possession, and the last kind may have no rule at all.
pub data DrawnSeason {
  bass: DrawnSpecies,
  crappie: DrawnSpecies,
  rock_bass: DrawnSpecies?,
  groups: List<(Kind, List<Kind>, Limits)>,
}

pub fn DrawnSeason.regulations(self) -> List<Regulation> {
  var season: List<Regulation> = [@bass.regulation(:bass), @crappie.regulation(:crappie)]
  if @rock_bass is some(drawn) { season.push(drawn.regulation(:rock_bass)) }
  for index, (first, others, limits) in @groups.first_items(3) {
    kinds =
      Set.of([first] + others).keys().filter(kind => season.any(rule => rule.is_species(kind)))
    if kinds.is_empty() { continue }
    season.push(limits.regulation(:group("mix {index}", kinds)))
  }

  season
}

// Size lines, each for any species or group and anywhere below it, and minimum lengths.
pub data DrawnSizes { lines: List<(u8, u8, Inches, Limits)>, minimums: List<(Kind, Inches)> }

pub fn DrawnSizes.added_to(self, plain: [Regulation]) -> List<Regulation> {
  var season = copy plain
  for (which, place, over, limits) in @lines.first_items(4) {
    limited = plain[Int(which) % plain.size]
    size = limits.regulation(:size(limited.subject, over))
    if season.any(rule => rule.subject == size.subject) { continue }
    above = season.find(limited) else panic("no line is taken out")
    season.insert(above + 1 + Int(place) % (season.size - above), size)
  }

  for (kind, inches) in @minimums.first_items(2) {
    for edit rule in season {
      if rule.is_species(kind) { rule.slots.push((0, inches)) }
    }
  }

  season
}

fn DrawnSpecies.regulation(self, kind: Kind) -> Regulation {
  slots = @slots.first_items(3).map(((a, b)) => (Int(min(a, b)), Int(max(a, b))))
  Regulation { ..@limits.regulation(:species(kind)), slots }
}

fn Limits.regulation(self, take subject: Subject) -> Regulation {
  Regulation { subject, daily: @daily, possession: @possession }
}
