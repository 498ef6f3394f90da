// One line of every kind, for the tests that draw what is typed.

pub table Request | line: Str              | uses_trip: Bool {
  keep            | "sauger 12 kept"       | true
  release         | "walleye 22 released"  | true
  eat             | "ate 1 sauger"         | true
  sleep           | "next day"             | true
  in_slot         | "walleye 22 kept"      | true
  fix             | "fix 1 sauger 13 kept" | true
  recall          | "fix 2"                | true
  insert          | "insert 2 next day"    | true
  delete          | "delete 1"             | true
  delete_late     | "delete 3"             | true
  status          | "status"               | true
  cooler          | "cooler"               | true
  ledger          | "ledger"               | true
  help            | "help"                 | false
  misread         | "walleye"              | false
}
