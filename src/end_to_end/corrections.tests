// Fixing and deleting earlier entries.
import server/scenarios
import ./helpers/tool { answers, expect_session, with_tool, without_rows }

with scenarios

test "earlier entries can be fixed and deleted, within the rules" {
  input = """
    walleye 15 kept
    sauger 12 kept
    ate 1 sauger
    fix 1 walleye 25 kept
    fix 1 walleye 16 kept
    delete 2
    delete 1
    delete 2
    delete 2
    fix 0 next day
    """
  with_tool(() => {
    expect without_rows(answers(input))[3..] == [
      "Refused: #1, walleye 25 kept, would break a rule: the slot protects walleye from 19.5 to 28.",
      "Fixed #1: walleye 16 kept (it was walleye 15 kept)",
      "Day 1",
      "Refused: #3, ate 1 sauger, would break a rule: you have 0 sauger in possession.",
      "Deleted #1: walleye 16 kept (later entries move up)",
      "Day 1",
      "Deleted #2: ate 1 sauger",
      "Day 1",
      "Refused: there's no entry #2.",
      "Refused: there's no entry #0.",
    ]
    expect answers("status")[3] == "  both     today 1 of 3, 2 left  possession 1 of 5, 4 left"
  })
}

test "a correction is checked against size limits and named lengths" {
  rules = """
    species walleye: daily 4, possession 8
    size walleye over 28: possession 1
    """
  session = """
    > walleye 29 kept
    Logged #1: walleye 29 kept
      walleye          today 1 of 4, 3 left  possession 1 of 8, 7 left  may keep 3
      walleye over 28  today 1, no limit     possession 1 of 1, 0 left
    > walleye 17 kept
    Logged #2: walleye 17 kept
      walleye          today 2 of 4, 2 left  possession 2 of 8, 6 left  may keep 2
      walleye over 28  today 1, no limit     possession 1 of 1, 0 left
    > ate walleye 29
    Logged #3: ate walleye 29
      walleye          today 2 of 4, 2 left  possession 1 of 8, 7 left  may keep 2
      walleye over 28  today 1, no limit     possession 0 of 1, 1 left
    > walleye 30 kept
    Logged #4: walleye 30 kept
      walleye          today 3 of 4, 1 left  possession 2 of 8, 6 left  may keep 1
      walleye over 28  today 2, no limit     possession 1 of 1, 0 left
    > fix 3 ate 1 walleye
    Refused: #4, walleye 30 kept, would break a rule: the possession limit for walleye over 28 is 1.
      walleye          today 3 of 4, 1 left  possession 2 of 8, 6 left  may keep 1
      walleye over 28  today 2, no limit     possession 1 of 1, 0 left
    > fix 1 walleye 28 kept
    Refused: #3, ate walleye 29, would break a rule: you have no walleye of 29 in possession.
      walleye          today 3 of 4, 1 left  possession 2 of 8, 6 left  may keep 1
      walleye over 28  today 2, no limit     possession 1 of 1, 0 left
    > delete 3
    Refused: #4, walleye 30 kept, would break a rule: the possession limit for walleye over 28 is 1.
      walleye          today 3 of 4, 1 left  possession 2 of 8, 6 left  may keep 1
      walleye over 28  today 2, no limit     possession 1 of 1, 0 left
    > fix 2 walleye 28.5 kept
    Refused: #2, walleye 28.5 kept, would break a rule: the possession limit for walleye over 28 is 1.
      walleye          today 3 of 4, 1 left  possession 2 of 8, 6 left  may keep 1
      walleye over 28  today 2, no limit     possession 1 of 1, 0 left
    > fix 3 gave walleye 29
    Fixed #3: gave walleye 29 (it was ate walleye 29)
    Day 1
      walleye          today 3 of 4, 1 left  possession 2 of 8, 6 left  may keep 1
      walleye over 28  today 2, no limit     possession 1 of 1, 0 left
    > cooler
    In the cooler
      walleye: 17, 30
    """
  with_tool(rules, () => expect_session(session))
}

test "a refused insertion or deletion blames an entry by the number that it has now" {
  session = """
    > walleye 15 kept
    Logged #1: walleye 15 kept
      walleye  today 1 of 2, 1 left  possession 1 of 3, 2 left  may keep 1
    > walleye 16 kept
    Logged #2: walleye 16 kept
      walleye  today 2 of 2, 0 left  possession 2 of 3, 1 left  may keep 0
    > next day
    Logged #3: next day
    Day 2
      walleye  today 0 of 2, 2 left  possession 2 of 3, 1 left  may keep 1
    > walleye 17 kept
    Logged #4: walleye 17 kept
      walleye  today 1 of 2, 1 left  possession 3 of 3, 0 left  may keep 0
    > ate walleye 15
    Logged #5: ate walleye 15
      walleye  today 1 of 2, 1 left  possession 2 of 3, 1 left  may keep 1
    > insert 1 walleye 14 kept
    Refused: #2, walleye 16 kept, would break a rule: the daily limit for walleye is 2.
      walleye  today 1 of 2, 1 left  possession 2 of 3, 1 left  may keep 1
    > insert 4 walleye 14 kept
    Refused: #4, walleye 17 kept, would break a rule: the possession limit for walleye is 3.
      walleye  today 1 of 2, 1 left  possession 2 of 3, 1 left  may keep 1
    > insert 5 ate 1 walleye
    Refused: #5, ate walleye 15, would break a rule: you have no walleye of 15 in possession.
      walleye  today 1 of 2, 1 left  possession 2 of 3, 1 left  may keep 1
    > delete 3
    Refused: #4, walleye 17 kept, would break a rule: the daily limit for walleye is 2.
      walleye  today 1 of 2, 1 left  possession 2 of 3, 1 left  may keep 1
    > delete 1
    Refused: #5, ate walleye 15, would break a rule: you have no walleye of 15 in possession.
      walleye  today 1 of 2, 1 left  possession 2 of 3, 1 left  may keep 1
    > delete 5
    Deleted #5: ate walleye 15
    Day 2
      walleye  today 1 of 2, 1 left  possession 3 of 3, 0 left  may keep 0
    > delete 1
    Deleted #1: walleye 15 kept (later entries move up)
    Day 2
      walleye  today 1 of 2, 1 left  possession 2 of 3, 1 left  may keep 1
    > ledger
    Day 1
      #1  walleye 16 kept
      #2  next day

    Day 2
      #3  walleye 17 kept

    What remains
      walleye  today 1 of 2, 1 left  possession 2 of 3, 1 left  may keep 1
    """
  with_tool("species walleye: daily 2, possession 3", () => expect_session(session))
}
