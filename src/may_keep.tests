import ./ledger { keep, ledger_with }

test "the room for a species is that of its tightest limit" {
  expect room_for(ledger_with([]), "walleye") == 2
  expect room_for(ledger_with([keep("sauger"), keep("sauger")]), "walleye") == 1
  expect room_for(ledger_with([keep("walleye"), keep("walleye"), :next_day]), "walleye") == 1
  expect room_for(ledger_with([]), "sturgeon") == 0
  expect room_for(ledger_with([keep("carp")]), "carp") is none
}

type Tiny = Int where 0 <= it <= 6

// The lengths are so small that every one of them can be tried.
test "the room is the most fish of any one length that would be accepted" (
  ends: List<(Tiny, Tiny)>,
  sizes: List<(Tiny, Tiny)>,
) {
  slots = ends.first_items(4)
    .map(((a, b)) => Slot { shortest: Length.units(min(a, b)), longest: Length.units(max(a, b)) })
  var rules: List<Rule> = [Rule { name: "pike", scope: :species(slots), daily: 7 }]
  for (over, daily) in sizes.first_items(3) {
    rules.push(Rule { name: "big", scope: :size(["pike"], Length.units(over)), daily })
  }

  var most = 0
  for units in 1..=7 {
    var ledger = Ledger.new(rules)
    for _ in 0..8 {
      ledger.record(keep("pike", Length.units(units))) catch _ {}
    }

    most = max(most, ledger.entries.size)
  }

  expect room_for(Ledger.new(rules), "pike") == most
}
