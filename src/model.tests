// A slow model of the spec, which shares no code with the program. It works out the answer to each
// line by counting the whole trip again.

// To find what may be kept, the model tries fish of each length in this range, in half inches. So a
// season's slots and sizes have to end inside the range, and no limit may be above the largest.
pub const shortest_halves = 21
pub const longest_halves = 33
pub const largest_limit = 4

pub table Kind | written: Str {
  bass         | "bass"
  crappie      | "crappie"
  rock_bass    | "rock bass"
}

// Its length is in half inches.
pub data Catch { kind: Kind, halves: Int }

pub type Event =
  | keep(Catch)
  | release(Catch)
  | eat(Kind, count: Int)
  | give(Kind, count: Int)
  | eat_one(Catch)
  | sleep

pub type Amendment = fix(Event) | insert(Event) | delete

fn Event.typed(self) -> Text {
  match self {
    :keep(fish) => "{fish.typed()} kept"
    :release(fish) => "{fish.typed()} released"
    :eat(kind, count) => "ate {count} {kind.written}"
    :give(kind, count) => "gave {count} {kind.written}"
    :eat_one(fish) => "ate {fish.typed()}"
    :sleep => "next day"
  }
}

fn Event.kind(self) -> Kind? {
  match self {
    :keep(fish) | :release(fish) | :eat_one(fish) => fish.kind
    :eat(kind, _) | :give(kind, _) => kind
    :sleep => none
  }
}

fn Catch.typed(self) -> Text { "{@kind.written} {halves_text(@halves)}" }

fn halves_text(halves: Int) -> Text { "{halves / 2}{if halves % 2 == 1 { ".5" } else { "" }}" }

// The fish that are left after the trip, in the order that they were caught.
pub fn cooler_after(trip: [Event]) -> List<Catch> {
  var cooler = List<Catch>()
  for event in trip {
    if event is :keep(fish) { cooler.push(fish) }
    if event is :eat(kind, count) | :give(kind, count) {
      for halves in lengths_of(kind, cooler).first_items(count) {
        _ = cooler.remove(cooler.find(Catch { kind, halves }) else panic("it was just listed"))
      }
    }

    if event is :eat_one(fish) and cooler.find(fish) is some(at) { _ = cooler.remove(at) }
  }

  cooler
}

fn lengths_of(kind: Kind, cooler: [Catch]) -> List<Int> {
  cooler.filter(fish => fish.kind == kind).map(fish => fish.halves).sorted()
}

// The fish that a line of the rules is about.
pub type Subject =
  | species(Kind)
  | group(name: Text, List<Kind>)
  | size(Subject, over: Int)  // those of a species or a group that are longer than this

fn Subject.name(self) -> Text {
  match self {
    :species(kind) => kind.written
    :group(name, _) => name
    :size(limited, over) => "{limited.name()} over {over}"
  }
}

fn Subject.covers(self, kind: Kind) -> Bool {
  match self {
    :species(own) => own == kind
    :group(_, kinds) => kinds.has(kind)
    :size(limited, _) => limited.covers(kind)
  }
}

// One line of the rules.
pub data Regulation {
  subject: Subject,
  daily: Int? = none,
  possession: Int? = none,
  slots: List<(Int, Int)> = [],
}

pub fn Regulation.is_species(self, kind: Kind) -> Bool { @subject == :species(kind) }

fn Regulation.written(self) -> Text {
  var terms = List<Text>()
  if @daily is some(limit) { terms.push("daily {limit}") }
  if @possession is some(limit) { terms.push("possession {limit}") }
  for (low, high) in @slots { terms.push("slot {low}-{high}") }
  if terms.is_empty() { terms.push("no limit") }
  heading = match @subject {
    :species(kind) => "species {kind.written}"
    :group(name, kinds) => "group {name} = {kinds.map(kind => copy kind.written).join(" + ")}"
    :size(_, _) => "size {@subject.name()}"
  }

  "{heading}: {terms.join(", ")}"
}

// Returns the fish kept today, and those in the cooler.
fn Regulation.counts(self, trip: [Event]) -> (Int, Int) {
  var today = 0
  for event in trip {
    if event is :keep(fish) and @limits(fish) { today += 1 }
    if event is :sleep { today = 0 }
  }

  (today, cooler_after(trip).count(fish => @limits(fish)))
}

fn Regulation.limits(self, fish: Catch) -> Bool {
  if @subject is :size(_, over) and fish.halves <= 2 * over { return false }
  @subject.covers(fish.kind)
}

// What the program should print for a line.
data Answer { line: Text, first: Text, rest: List<Text> = [] }

pub type Model {
  season: List<Regulation>,
  pub readonly trip: List<Event> = [],
  answers: List<Answer> = [],
}

pub fn Model.new(take season: List<Regulation>) -> Model { Model { season } }

pub fn Model.show_status(edit self) { @show("status", @status()) }

pub fn Model.show_cooler(edit self) { @show("cooler", @cooler()) }

fn Model.show(edit self, line: Str, shown: [Text]) {
  @answers.push(Answer { line, first: shown[0], rest: copy shown[1..] })
}

pub fn Model.rules_text(self) -> Text { @season.map(rule => rule.written()).join("\n") }

pub fn Model.typed(self) -> Text { @answers.map(answer => answer.line).join("\n") }

// Expects the whole output of the lines that were typed, apart from how its columns are spaced.
pub fn Model.expect_answers(self, output: [Text]) {
  var at = 0
  for answer in @answers {
    shown = output[at..].first_items(1 + answer.rest.size).map(line => single_spaced(line))
    expect shown.first() is some(first) and first == answer.first
    expect (answer.line, copy shown[1..]) == (answer.line, answer.rest)
    at += shown.size
  }

  expect at == output.size
}

pub fn Model.expect_ledger(self, output: [Text]) {
  var lines: List<Text> = ["Day 1"]
  for index, event in @trip {
    lines.push("#{index + 1} {event.typed()}")
    if event is :sleep { lines.extend(["", day_of(@trip[..index + 1])]) }
  }

  lines.extend(["", "What remains"])
  expect output.map(line => single_spaced(line)) == lines + @rows(none)
}

fn single_spaced(line: Str) -> Text { line.words().list().join(" ") }

pub fn Model.add(edit self, event: Event) {
  line = event.typed()
  if @broken_by(@trip, event) is [reason, ..] {
    return @answers.push(Answer { line, first: "Refused: {reason}.", rest: @rows(event.kind()) })
  }

  @trip.push(event)
  rest = if event is :sleep { @status() } else { @rows(event.kind()) }
  @answers.push(Answer { line, first: "Logged #{@trip.size}: {line}", rest })
}

pub fn Model.amend(edit self, number: Int, amendment: Amendment) {
  line = match amendment {
    :fix(event) => "fix {number} {event.typed()}"
    :insert(event) => "insert {number} {event.typed()}"
    :delete => "delete {number}"
  }

  if number < 1 or number > @trip.size {
    return @answers.push(Answer { line, first: "Refused: there's no entry #{number}." })
  }

  was = @trip[number - 1]
  (in_its_place, first): (List<Event>, Text) = match amendment {
    :fix(event) => ([event], "Fixed #{number}: {event.typed()} (it was {was.typed()})")
    :insert(event) =>
      ([event, was], "Inserted #{number}: {event.typed()} (later entries move down)")
    :delete if number == @trip.size => ([], "Deleted #{number}: {was.typed()}")
    :delete => ([], "Deleted #{number}: {was.typed()} (later entries move up)")
  }

  // It's as if those had been typed at that point, and then each later event again. Each is blamed
  // by the number that the angler sees.
  var trip = copy @trip[..number - 1]
  var to_type = in_its_place.map(event => (number, event))
  for index in number..@trip.size { to_type.push((index + 1, @trip[index])) }
  for (shown, next) in to_type {
    if @broken_by(trip, next) is [reason, ..] {
      refusal = "Refused: #{shown}, {next.typed()}, would break a rule: {reason}."
      return @answers.push(Answer { line, first: refusal, rest: @rows(next.kind()) })
    }

    trip.push(next)
  }

  @trip = trip
  @answers.push(Answer { line, first, rest: @status() })
}

// Every rule that the event would break, if it came after `earlier`, in the rules' order.
fn Model.broken_by(self, earlier: [Event], event: Event) -> List<Text> {
  var reasons = List<Text>()
  if event.kind() is some(kind) and not @season.any(rule => rule.is_species(kind)) {
    reasons.push("the rules have no species '{kind.written}'")
  }

  for rule in @season {
    name = rule.subject.name()
    for (low, high) in rule.slots {
      if event is :keep(fish) and rule.limits(fish) and 2 * low <= fish.halves <= 2 * high {
        reasons.push("the slot protects {name} from {low} to {high}")
      }
    }

    (today, cooler) = rule.counts(earlier + [event])
    if rule.daily is some(limit) and today > limit {
      reasons.push("the daily limit for {name} is {limit}")
    }

    if rule.possession is some(limit) and cooler > limit {
      reasons.push("the possession limit for {name} is {limit}")
    }

    if event is :eat(kind, count) | :give(kind, count) and rule.is_species(kind) {
      (_, held) = rule.counts(earlier)
      if count > held { reasons.push("you have {held} {name} in possession") }
    }

    if event is :eat_one(fish)
        and rule.is_species(fish.kind)
        and not cooler_after(earlier).has(fish) {
      reasons.push("you have no {name} of {halves_text(fish.halves)} in possession")
    }
  }

  reasons
}

fn day_of(trip: [Event]) -> Text { "Day {1 + trip.count(event => event is :sleep)}" }

fn Model.status(self) -> List<Text> { [day_of(@trip)] + @rows(none) }

fn Model.cooler(self) -> List<Text> {
  cooler = cooler_after(@trip)
  if cooler.is_empty() { return ["The cooler is empty."] }
  var lines: List<Text> = ["In the cooler"]
  for rule in @season {
    :species(kind) = rule.subject else continue
    lengths = lengths_of(kind, cooler).map(halves => halves_text(halves))
    if not lengths.is_empty() { lines.push("{kind.written}: {lengths.join(", ")}") }
  }

  lines
}

// What remains under the rules for one kind, or under all of them.
fn Model.rows(self, kind: Kind?) -> List<Text> {
  @season
    .filter(rule => kind.map(one => rule.subject.covers(one)) else true)
    .map(rule => @row(rule))
}

fn Model.row(self, rule: Regulation) -> Text {
  (today, cooler) = rule.counts(@trip)
  name = rule.subject.name()
  row = "{name} today {used(today, rule.daily)} possession {used(cooler, rule.possession)}"
  if rule.subject is :species(kind) and @may_keep(kind) is some(more) {
    "{row} may keep {more}"
  } else {
    row
  }
}

fn used(count: Int, limit: Int?) -> Text {
  most = limit else return "{count}, no limit"
  "{count} of {most}, {most - count} left"
}

// The most that could be kept at any length. Returns none if there's no end to them.
fn Model.may_keep(self, kind: Kind) -> Int? {
  var most = 0
  for halves in shortest_halves..=longest_halves {
    most = max(most, try @times_accepted(:keep(Catch { kind, halves })))
  }

  most
}

// Repeats the event until it's refused. Returns none if it never would be.
fn Model.times_accepted(self, event: Event) -> Int? {
  var trip = copy @trip
  for more in 0..=largest_limit {
    if not @broken_by(trip, event).is_empty() { return more }
    trip.push(event)
  }

  none
}
