// A slow model of the spec, which shares no code with the program. It works out the answer to each
// line by counting the whole trip again.

pub table Kind | written: Str {
  bass         | "bass"
  crappie      | "crappie"
  rock_bass    | "rock bass"
}

type Inches = Int where 11 <= it <= 16
type Halves = Int where 21 <= it <= 33  // from below any Inches to above them all
type Few = Int where 1 <= it <= 2
type Position = Int where 0 <= it <= 5

// A small fish is below every size limit, and every slot but a minimum length.
pub type Event =
  | keep(Kind, Inches)
  | keep_small(Kind)
  | keep_halves(Kind, Halves)
  | release(Kind, Inches)
  | eat(Kind, Few)
  | give(Kind, Few)
  | eat_one(Kind, Halves)
  | sleep

type Amendment = fix(Event) | insert(Event) | delete

pub type Step =
  | add(Event)
  | add_then_sleep(Event)
  | keep_several(List<Kind>)  // This is what fills a bag in a short trip.
  | keep_varied(List<(Kind, Halves)>)
  | eat_held(Position)  // This names a fish that's in the cooler.
  | fix(Position, Event)
  | insert(Position, Event)
  | insert_then_delete(Position, Event)
  | delete(Position)
  | status
  | cooler

fn Event.typed(self) -> Text {
  match self {
    :keep(kind, inches) => "{kind.written} {inches} kept"
    :keep_small(kind) => "{kind.written} 9 kept"
    :keep_halves(kind, halves) => "{kind.written} {halves_text(halves)} kept"
    :release(kind, inches) => "{kind.written} {inches} released"
    :eat(kind, count) => "ate {count} {kind.written}"
    :give(kind, count) => "gave {count} {kind.written}"
    :eat_one(kind, halves) => "ate {kind.written} {halves_text(halves)}"
    :sleep => "next day"
  }
}

fn Event.kind(self) -> Kind? {
  match self {
    :keep(kind, _) | :keep_small(kind) | :keep_halves(kind, _) | :release(kind, _) => kind
    :eat(kind, _) | :give(kind, _) | :eat_one(kind, _) => kind
    :sleep => none
  }
}

// Its length is in half inches.
data Catch { kind: Kind, halves: Int }

fn halves_text(halves: Int) -> Text { "{halves / 2}{if halves % 2 == 1 { ".5" } else { "" }}" }

fn Event.kept(self) -> Catch? {
  match self {
    :keep(kind, inches) => Catch { kind, halves: 2 * inches }
    :keep_small(kind) => Catch { kind, halves: 18 }
    :keep_halves(kind, halves) => Catch { kind, halves }
    else => none
  }
}

// The fish that are left after the trip, in the order that they were caught.
fn cooler_after(trip: [Event]) -> List<Catch> {
  var cooler = List<Catch>()
  for event in trip {
    if event.kept() is some(fish) { cooler.push(fish) }
    if event is :eat(kind, count) | :give(kind, count) {
      for halves in lengths_of(kind, cooler).first_items(count) {
        _ = cooler.remove(cooler.find(Catch { kind, halves }) else panic("it was just listed"))
      }
    }

    if event is :eat_one(kind, halves) and cooler.find(Catch { kind, halves }) is some(at) {
      _ = cooler.remove(at)
    }
  }

  cooler
}

fn lengths_of(kind: Kind, cooler: [Catch]) -> List<Int> {
  cooler.filter(fish => fish.kind == kind).map(fish => fish.halves).sorted()
}

// One line of the rules.
pub data Regulation {
  name: Text,
  kinds: List<Kind>,
  is_group: Bool = false,
  daily: Int? = none,
  possession: Int? = none,
  slots: List<(Int, Int)> = [],
  over: Int? = none,  // for a size limit, which is otherwise like a group
}

// Its limits are small, so that short trips reach them.
pub const tight_season: List<Regulation> = [
  Regulation { name: "bass", kinds: [:bass], daily: 1, possession: 2, slots: [(12, 15)] },
  Regulation { name: "crappie", kinds: [:crappie], daily: 2, possession: 2 },
  Regulation { name: "panfish", kinds: [:bass, :crappie], is_group: true, daily: 2, possession: 3 },
]

// Only its size limits are tight, so that the cooler fills with fish of many lengths.
pub const sized_season: List<Regulation> = [
  Regulation { name: "bass", kinds: [:bass] },
  Regulation { name: "bass over 13", kinds: [:bass], is_group: true, possession: 1, over: 13 },
  Regulation { name: "crappie", kinds: [:crappie], slots: [(0, 12)] },
  Regulation { name: "rock bass", kinds: [:rock_bass] },
  Regulation { name: "all", kinds: Kind.all, is_group: true },
  Regulation { name: "all over 15", kinds: Kind.all, is_group: true, daily: 1, over: 15 },
  Regulation { name: "all over 12", kinds: Kind.all, is_group: true, possession: 3, over: 12 },
]

const largest_limit = 4

type Bag = Int where 0 <= it <= largest_limit

data Limits { daily: Bag?, possession: Bag? }
data DrawnSpecies { limits: Limits, slots: List<(Inches, Inches)> }

// Any season for the three kinds. Groups may overlap, any limit may be left out, a daily limit may
// be above the one for possession, and the last kind may have no rule at all.
pub data DrawnSeason {
  bass: DrawnSpecies,
  crappie: DrawnSpecies,
  rock_bass: DrawnSpecies?,
  groups: List<(Kind, List<Kind>, Limits)>,
}

pub fn DrawnSeason.regulations(self) -> List<Regulation> {
  var season: List<Regulation> = [@bass.regulation(:bass), @crappie.regulation(:crappie)]
  if @rock_bass is some(drawn) { season.push(drawn.regulation(:rock_bass)) }
  named = season.map(rule => rule.kinds[0])
  for index, (first, others, limits) in @groups.first_items(3) {
    kinds = Set.of([first] + others).keys().filter(kind => named.has(kind))
    if kinds.is_empty() { continue }
    season.push(Regulation { ..limits.regulation("mix {index}", kinds), is_group: true })
  }

  season
}

// Size lines, each for any species or group and anywhere below it, and minimum lengths.
pub data DrawnSizes { lines: List<(u8, u8, Inches, Limits)>, minimums: List<(Kind, Inches)> }

pub fn DrawnSizes.added_to(self, plain: [Regulation]) -> List<Regulation> {
  var season = copy plain
  for (which, place, over, limits) in @lines.first_items(4) {
    limited = plain[Int(which) % plain.size]
    name = "{limited.name} over {over}"
    if season.any(rule => rule.name == name) { continue }
    above = season.find(limited) else panic("no line is taken out")
    size = Regulation { ..limits.regulation(name, limited.kinds), is_group: true, over }
    season.insert(above + 1 + Int(place) % (season.size - above), size)
  }

  for (kind, inches) in @minimums.first_items(2) {
    for edit rule in season {
      if rule.name == kind.written { rule.slots.push((0, inches)) }
    }
  }

  season
}

fn DrawnSpecies.regulation(self, kind: Kind) -> Regulation {
  slots = @slots.first_items(3).map(((a, b)) => (Int(min(a, b)), Int(max(a, b))))
  Regulation { ..@limits.regulation(kind.written, [kind]), slots }
}

fn Limits.regulation(self, name: Str, kinds: [Kind]) -> Regulation {
  Regulation { name, kinds, daily: @daily, possession: @possession }
}

fn Regulation.written(self) -> Text {
  var terms = List<Text>()
  if @daily is some(limit) { terms.push("daily {limit}") }
  if @possession is some(limit) { terms.push("possession {limit}") }
  for (low, high) in @slots { terms.push("slot {low}-{high}") }
  if terms.is_empty() { terms.push("no limit") }
  members = @kinds.map(kind => copy kind.written).join(" + ")
  heading = if @over is not none {
    "size {@name}"
  } else if @is_group {
    "group {@name} = {members}"
  } else {
    "species {@name}"
  }

  "{heading}: {terms.join(", ")}"
}

// Returns the fish kept today, and those in the cooler.
fn Regulation.counts(self, trip: [Event]) -> (Int, Int) {
  var today = 0
  for event in trip {
    if event.kept() is some(fish) and @limits(fish) { today += 1 }
    if event is :sleep { today = 0 }
  }

  (today, cooler_after(trip).count(fish => @limits(fish)))
}

fn Regulation.limits(self, fish: Catch) -> Bool {
  @kinds.has(fish.kind) and fish.halves > 2 * (@over else 0)
}

// What the program should print for a line.
data Answer { line: Text, first: Text, rest: List<Text> = [] }

pub type Model { season: List<Regulation>, trip: List<Event> = [], answers: List<Answer> = [] }

pub fn Model.new(take season: List<Regulation>, steps: [Step]) -> Model {
  var model = Model { season }
  for step in steps {
    match step {
      :add(event) => model.add(event)
      :add_then_sleep(event) => for next in [event, :sleep] { model.add(next) }
      :keep_several(kinds) => for kind in kinds.first_items(4) { model.add(:keep_small(kind)) }
      :keep_varied(fish) => for (kind, halves) in fish.first_items(4) {
        model.add(:keep_halves(kind, halves))
      }
      :eat_held(at) => model.eat_held(at)
      :fix(number, event) => model.amend(number, :fix(event))
      :insert(number, event) => model.amend(number, :insert(event))
      :insert_then_delete(number, event) => model.insert_then_delete(number, event)
      :delete(number) => model.amend(number, :delete)
      :status => model.show("status", model.status())
      :cooler => model.show("cooler", model.cooler())
    }
  }

  model.show("cooler", model.cooler())
  model
}

fn Model.eat_held(edit self, at: Position) {
  held = cooler_after(@trip)
    .filter_map(fish => Halves.of(fish.halves).map(halves => (fish.kind, halves)))
  if held.is_empty() { return }
  (kind, halves) = held[at % held.size]
  @add(:eat_one(kind, halves))
}

fn Model.show(edit self, line: Str, shown: [Text]) {
  @answers.push(Answer { line, first: shown[0], rest: copy shown[1..] })
}

pub fn Model.rules_text(self) -> Text { @season.map(rule => rule.written()).join("\n") }

pub fn Model.typed(self) -> Text { @answers.map(answer => answer.line).join("\n") }

// Expects the whole output of the lines that were typed, apart from how its columns are spaced.
pub fn Model.expect_answers(self, output: [Text]) {
  var at = 0
  for answer in @answers {
    shown = output[at..].first_items(1 + answer.rest.size).map(line => single_spaced(line))
    expect shown.first() is some(first) and first == answer.first
    expect (answer.line, copy shown[1..]) == (answer.line, answer.rest)
    at += shown.size
  }

  expect at == output.size
}

pub fn Model.expect_ledger(self, output: [Text]) {
  var lines: List<Text> = ["Day 1"]
  for index, event in @trip {
    lines.push("#{index + 1} {event.typed()}")
    if event is :sleep { lines.extend(["", day_of(@trip[..index + 1])]) }
  }

  lines.extend(["", "What remains"])
  expect output.map(line => single_spaced(line)) == lines + @rows(none)
}

fn single_spaced(line: Str) -> Text { line.words().list().join(" ") }

fn Model.add(edit self, event: Event) {
  line = event.typed()
  if @broken_by(@trip, event) is [reason, ..] {
    return @answers.push(Answer { line, first: "Refused: {reason}.", rest: @rows(event.kind()) })
  }

  @trip.push(event)
  rest = if event is :sleep { @status() } else { @rows(event.kind()) }
  @answers.push(Answer { line, first: "Logged #{@trip.size}: {line}", rest })
}

fn Model.amend(edit self, number: Int, amendment: Amendment) {
  line = match amendment {
    :fix(event) => "fix {number} {event.typed()}"
    :insert(event) => "insert {number} {event.typed()}"
    :delete => "delete {number}"
  }

  if number < 1 or number > @trip.size {
    return @answers.push(Answer { line, first: "Refused: there's no entry #{number}." })
  }

  was = @trip[number - 1]
  (in_its_place, first): (List<Event>, Text) = match amendment {
    :fix(event) => ([event], "Fixed #{number}: {event.typed()} (it was {was.typed()})")
    :insert(event) =>
      ([event, was], "Inserted #{number}: {event.typed()} (later entries move down)")
    :delete if number == @trip.size => ([], "Deleted #{number}: {was.typed()}")
    :delete => ([], "Deleted #{number}: {was.typed()} (later entries move up)")
  }

  // It's as if those had been typed at that point, and then each later event again. Each is blamed
  // by the number that the angler sees.
  var trip = copy @trip[..number - 1]
  var to_type = in_its_place.map(event => (number, event))
  for index in number..@trip.size { to_type.push((index + 1, @trip[index])) }
  for (shown, next) in to_type {
    if @broken_by(trip, next) is [reason, ..] {
      refusal = "Refused: #{shown}, {next.typed()}, would break a rule: {reason}."
      return @answers.push(Answer { line, first: refusal, rest: @rows(next.kind()) })
    }

    trip.push(next)
  }

  @trip = trip
  @answers.push(Answer { line, first, rest: @status() })
}

fn Model.insert_then_delete(edit self, number: Int, event: Event) {
  before = copy @trip
  @amend(number, :insert(event))
  if @trip != before { @amend(number, :delete) }
  expect @trip == before
}

// Every rule that the event would break, if it came after `earlier`, in the rules' order.
fn Model.broken_by(self, earlier: [Event], event: Event) -> List<Text> {
  var reasons = List<Text>()
  if event.kind() is some(kind) and not @season.any(rule => rule.name == kind.written) {
    reasons.push("the rules have no species '{kind.written}'")
  }

  for rule in @season {
    for (low, high) in rule.slots {
      if event.kept() is some(fish) and rule.limits(fish) and 2 * low <= fish.halves <= 2 * high {
        reasons.push("the slot protects {rule.name} from {low} to {high}")
      }
    }

    (today, cooler) = rule.counts(earlier + [event])
    if rule.daily is some(limit) and today > limit {
      reasons.push("the daily limit for {rule.name} is {limit}")
    }

    if rule.possession is some(limit) and cooler > limit {
      reasons.push("the possession limit for {rule.name} is {limit}")
    }

    if event is :eat(kind, count) | :give(kind, count) and rule.name == kind.written {
      (_, held) = rule.counts(earlier)
      if count > held { reasons.push("you have {held} {rule.name} in possession") }
    }

    if event is :eat_one(kind, halves)
        and rule.name == kind.written
        and not cooler_after(earlier).has(Catch { kind, halves }) {
      reasons.push("you have no {rule.name} of {halves_text(halves)} in possession")
    }
  }

  reasons
}

fn day_of(trip: [Event]) -> Text { "Day {1 + trip.count(event => event is :sleep)}" }

fn Model.status(self) -> List<Text> { [day_of(@trip)] + @rows(none) }

fn Model.cooler(self) -> List<Text> {
  cooler = cooler_after(@trip)
  if cooler.is_empty() { return ["The cooler is empty."] }
  var lines: List<Text> = ["In the cooler"]
  for rule in @season {
    lengths = lengths_of(rule.kinds[0], cooler).map(halves => halves_text(halves))
    if rule.name == rule.kinds[0].written and not lengths.is_empty() {
      lines.push("{rule.name}: {lengths.join(", ")}")
    }
  }

  lines
}

// What remains under the rules for one kind, or under all of them.
fn Model.rows(self, kind: Kind?) -> List<Text> {
  @season.filter(rule => kind.map(one => rule.kinds.has(one)) else true).map(rule => @row(rule))
}

fn Model.row(self, rule: Regulation) -> Text {
  (today, cooler) = rule.counts(@trip)
  row = "{rule.name} today {used(today, rule.daily)} possession {used(cooler, rule.possession)}"
  if not rule.is_group and @may_keep(rule.kinds[0]) is some(more) {
    "{row} may keep {more}"
  } else {
    row
  }
}

fn used(count: Int, limit: Int?) -> Text {
  most = limit else return "{count}, no limit"
  "{count} of {most}, {most - count} left"
}

// The most that could be kept at any length. Returns none if there's no end to them.
fn Model.may_keep(self, kind: Kind) -> Int? {
  var most = 0
  for halves in 21..=33 {
    most = max(most, try @times_accepted(:keep_halves(kind, halves)))
  }

  most
}

// Repeats the event until it's refused. Returns none if it never would be.
fn Model.times_accepted(self, event: Event) -> Int? {
  var trip = copy @trip
  for more in 0..=largest_limit {
    if not @broken_by(trip, event).is_empty() { return more }
    trip.push(event)
  }

  none
}
