// What a line is answered with, and how the trip is shown.
import server/scenarios { run_command }
import ./helpers/tool { answers, expect_session, with_tool }

with scenarios

test "each line is answered with what remains" {
  with_tool(() => {
    expect answers("Walleye 17.5 kept\n\nwalleye 22 kept\ngave 1 walleye\nnext day") == [
      "Logged #1: walleye 17.5 kept",
      "  walleye  today 1 of 2, 1 left  possession 1 of 3, 2 left  may keep 1",
      "  both     today 1 of 3, 2 left  possession 1 of 5, 4 left",
      "Refused: the slot protects walleye from 19.5 to 28.",
      "  walleye  today 1 of 2, 1 left  possession 1 of 3, 2 left  may keep 1",
      "  both     today 1 of 3, 2 left  possession 1 of 5, 4 left",
      "Logged #2: gave 1 walleye",
      "  walleye  today 1 of 2, 1 left  possession 0 of 3, 3 left  may keep 1",
      "  both     today 1 of 3, 2 left  possession 0 of 5, 5 left",
      "Logged #3: next day",
      "Day 2",
      "  walleye  today 0 of 2, 2 left  possession 0 of 3, 3 left  may keep 2",
      "  sauger   today 0 of 3, 3 left  possession 0 of 6, 6 left  may keep 3",
      "  both     today 0 of 3, 3 left  possession 0 of 5, 5 left",
    ]
  })
}

test "a refusal says which rule" {
  with_tool(() => {
    input = """
      pike 20 released
      ate 1 sauger
      walleye 15 kept
      walleye 15 kept
      walleye 15 kept
      sauger 12 kept
      sauger 12 kept
      next day
      walleye 15 kept
      walleye 15 kept
      sauger 12 kept
      sauger 12 kept
      """
    expect answers(input).filter(line => line.starts_with("Refused")) == [
      "Refused: the rules have no species 'pike'.",
      "Refused: you have 0 sauger in possession.",
      "Refused: the daily limit for walleye is 2.",
      "Refused: the daily limit for both is 3.",
      "Refused: the possession limit for walleye is 3.",
      "Refused: the possession limit for both is 5.",
    ]
  })
}

test "a line that makes no sense is refused, and quit ends the session" {
  with_tool(() => {
    expect answers("walleye\nquit\nstatus")
      == ["Refused: expected a line such as 'walleye 17.5 kept'; 'help' lists the others."]
    expect run_command("rules trip", input: [0xff]).stdout
      == "Refused: that line isn't UTF-8 text.\n"
  })
}

test "the ledger shows the whole trip, by day" {
  with_tool(() => {
    _ = answers("walleye 17.5 kept\nwalleye 22 released\nnext day\nsauger 12 kept\nate 1 walleye")
    expect answers("ledger") == [
      "Day 1",
      "  #1  walleye 17.5 kept",
      "  #2  walleye 22 released",
      "  #3  next day",
      "",
      "Day 2",
      "  #4  sauger 12 kept",
      "  #5  ate 1 walleye",
      "",
      "What remains",
      "  walleye  today 0 of 2, 2 left  possession 0 of 3, 3 left  may keep 2",
      "  sauger   today 1 of 3, 2 left  possession 1 of 6, 5 left  may keep 2",
      "  both     today 1 of 3, 2 left  possession 1 of 5, 4 left",
    ]
  })
}

test "help lists every kind of line" {
  session = """
    > Help
    walleye 17.5 kept      log a fish that you kept
    walleye 22 released    log one that you let go
    ate 2 walleye          take fish out of possession
    gave 1 walleye         the same, for fish that you gave away
    ate walleye 29         take out one fish of that length; a count takes the shortest
    gave walleye 29        the same, for one that you gave away
    next day               start a new day's bag
    fix 3 sauger 14 kept   put another entry in place of #3
    fix 3                  bring #3 back, to edit it
    insert 3 next day      put a forgotten entry, of any kind, just before #3
    delete 3               take #3 out of the ledger
    status                 show what remains under every rule
    cooler                 show the length of every fish that you hold
    ledger                 show the whole trip
    quit                   stop
    """
  with_tool(() => expect_session(session))
}

test "a line at the edge of a slot, or with a slip in it, is told what's wrong" {
  session = """
    > walleye 19.499 kept
    Logged #1: walleye 19.499 kept
      walleye  today 1 of 4, 3 left  possession 1 of 8, 7 left  may keep 3
    > walleye 19.5 kept
    Refused: the slot protects walleye from 19.5 to 28.
      walleye  today 1 of 4, 3 left  possession 1 of 8, 7 left  may keep 3
    > walleye 28 kept
    Refused: the slot protects walleye from 19.5 to 28.
      walleye  today 1 of 4, 3 left  possession 1 of 8, 7 left  may keep 3
    > walleye 17
    Refused: expected a line such as 'walleye 17.5 kept'; 'help' lists the others.
    > walleye 1e1 kept
    Refused: a length is a number above 0, with at most three decimals, such as 17.5.
    > ate walleye
    Refused: expected a number of fish from 1 up and a species, as in 'ate 2 walleye'.
    > ate 0 walleye
    Refused: expected a number of fish from 1 up and a species, as in 'ate 2 walleye'.
    > ate 1.5 walleye
    Refused: expected a number of fish from 1 up and a species, as in 'ate 2 walleye'.
    > ate 99999999999999999999 walleye 17
    Refused: expected a number of fish from 1 up and a species, as in 'ate 2 walleye'.
    > gave walleye 17in
    Refused: a length is a number above 0, with at most three decimals, such as 17.5.
    > delete last
    Refused: expected the number of an entry, as in 'delete 3'.
    > fix 2
    Refused: there's no entry #2.
    > ate 2 walleye
    Refused: you have 1 walleye in possession.
      walleye  today 1 of 4, 3 left  possession 1 of 8, 7 left  may keep 3
    > cooler
    In the cooler
      walleye: 19.499
    """
  with_tool("species walleye: daily 4, possession 8, slot 19.5-28", () => expect_session(session))
}

test "blank lines get no answer, and nor does a line after quit" {
  input = "\u{feff}\n  \t\nwalleye 17.50 kept\nfix #1\nquit\nwalleye 22 kept\n"
  with_tool("species walleye: daily 4, possession 8, slot 19.5-28", () => {
    expect answers(input) == [
      "Logged #1: walleye 17.5 kept",
      "  walleye  today 1 of 4, 3 left  possession 1 of 8, 7 left  may keep 3",
      "#1 is: walleye 17.5 kept",
    ]
  })
}

test "a line of other invisible characters isn't blank" {
  line = each("\u{200b}", "\u{feff}\u{feff}", " \u{feff}")
  with_tool(() => {
    expect answers(line)
      == ["Refused: expected a line such as 'walleye 17.5 kept'; 'help' lists the others."]
  })
}
