import ./entry { Fish }
import ./rules { Slot }
import ./rules_file

fn after_two_sauger() -> Ledger {
  var ledger = Ledger.new(rules_file.parse("""
    species walleye: daily 2, possession 3
    species sauger: daily 3
    group both = walleye + sauger: daily 3, possession 5
    species carp: no limit
    """))
  for _ in 0..2 {
    ledger.record(:caught(Fish { species: "sauger", length: 12, fate: :kept }))
  }

  ledger
}

expect remaining(after_two_sauger()).lines() == [
  "  walleye  today 0 of 2, 2 left  possession 0 of 3, 3 left  may keep 1",
  "  sauger   today 2 of 3, 1 left  possession 2, no limit     may keep 1",
  "  both     today 2 of 3, 1 left  possession 2 of 5, 3 left",
  "  carp     today 0, no limit     possession 0, no limit",
]

expect remaining(after_two_sauger(), "walleye").lines() == [
  "  walleye  today 0 of 2, 2 left  possession 0 of 3, 3 left  may keep 1",
  "  both     today 2 of 3, 1 left  possession 2 of 5, 3 left",
]

expect remaining(after_two_sauger(), each("pike", "both")) == ""

expect reason(:in_slot("pike", Slot { shortest: 22, longest: 26.5 }))
  == "the slot protects pike from 22 to 26.5"

expect reason(:unknown_species("\u{1b}[2J")) == "the rules have no species '\u{fffd}[2J'"
