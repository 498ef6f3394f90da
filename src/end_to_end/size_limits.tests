// Limits on the fish that are over a length.
import server/scenarios { run_command, write_file }
import ./helpers/saved { ate, kept, next_day, saved_trip }
import ./helpers/tool { expect_session, fatal, with_tool }

with scenarios

test "a size limit holds for the day and in possession, over two sessions" {
  rules = """
    species walleye: daily 4, possession 8, slot 19.5-24
    size walleye over 28: daily 1, possession 2
    """
  first = """
    > walleye 28 kept
    Logged #1: walleye 28 kept
      walleye          today 1 of 4, 3 left  possession 1 of 8, 7 left  may keep 3
      walleye over 28  today 0 of 1, 1 left  possession 0 of 2, 2 left
    > walleye 28.001 kept
    Logged #2: walleye 28.001 kept
      walleye          today 2 of 4, 2 left  possession 2 of 8, 6 left  may keep 2
      walleye over 28  today 1 of 1, 0 left  possession 1 of 2, 1 left
    > walleye 30 kept
    Refused: the daily limit for walleye over 28 is 1.
      walleye          today 2 of 4, 2 left  possession 2 of 8, 6 left  may keep 2
      walleye over 28  today 1 of 1, 0 left  possession 1 of 2, 1 left
    > walleye 30 released
    Logged #3: walleye 30 released
      walleye          today 2 of 4, 2 left  possession 2 of 8, 6 left  may keep 2
      walleye over 28  today 1 of 1, 0 left  possession 1 of 2, 1 left
    > walleye 22 kept
    Refused: the slot protects walleye from 19.5 to 24.
      walleye          today 2 of 4, 2 left  possession 2 of 8, 6 left  may keep 2
      walleye over 28  today 1 of 1, 0 left  possession 1 of 2, 1 left
    > ate walleye 28.001
    Logged #4: ate walleye 28.001
      walleye          today 2 of 4, 2 left  possession 1 of 8, 7 left  may keep 2
      walleye over 28  today 1 of 1, 0 left  possession 0 of 2, 2 left
    > walleye 30 kept
    Refused: the daily limit for walleye over 28 is 1.
      walleye          today 2 of 4, 2 left  possession 1 of 8, 7 left  may keep 2
      walleye over 28  today 1 of 1, 0 left  possession 0 of 2, 2 left
    > next day
    Logged #5: next day
    Day 2
      walleye          today 0 of 4, 4 left  possession 1 of 8, 7 left  may keep 4
      walleye over 28  today 0 of 1, 1 left  possession 0 of 2, 2 left
    > walleye 30 kept
    Logged #6: walleye 30 kept
      walleye          today 1 of 4, 3 left  possession 2 of 8, 6 left  may keep 3
      walleye over 28  today 1 of 1, 0 left  possession 1 of 2, 1 left
    > next day
    Logged #7: next day
    Day 3
      walleye          today 0 of 4, 4 left  possession 2 of 8, 6 left  may keep 4
      walleye over 28  today 0 of 1, 1 left  possession 1 of 2, 1 left
    > walleye 29 kept
    Logged #8: walleye 29 kept
      walleye          today 1 of 4, 3 left  possession 3 of 8, 5 left  may keep 3
      walleye over 28  today 1 of 1, 0 left  possession 2 of 2, 0 left
    > next day
    Logged #9: next day
    Day 4
      walleye          today 0 of 4, 4 left  possession 3 of 8, 5 left  may keep 4
      walleye over 28  today 0 of 1, 1 left  possession 2 of 2, 0 left
    > walleye 31 kept
    Refused: the possession limit for walleye over 28 is 2.
      walleye          today 0 of 4, 4 left  possession 3 of 8, 5 left  may keep 4
      walleye over 28  today 0 of 1, 1 left  possession 2 of 2, 0 left
    > cooler
    In the cooler
      walleye: 28, 29, 30
    """
  second = """
    > ate 1 walleye
    Logged #10: ate 1 walleye
      walleye          today 0 of 4, 4 left  possession 2 of 8, 6 left  may keep 4
      walleye over 28  today 0 of 1, 1 left  possession 2 of 2, 0 left
    > walleye 31 kept
    Refused: the possession limit for walleye over 28 is 2.
      walleye          today 0 of 4, 4 left  possession 2 of 8, 6 left  may keep 4
      walleye over 28  today 0 of 1, 1 left  possession 2 of 2, 0 left
    > gave walleye 28
    Refused: you have no walleye of 28 in possession.
      walleye          today 0 of 4, 4 left  possession 2 of 8, 6 left  may keep 4
      walleye over 28  today 0 of 1, 1 left  possession 2 of 2, 0 left
    > Gave Walleye 30.0
    Logged #11: gave walleye 30
      walleye          today 0 of 4, 4 left  possession 1 of 8, 7 left  may keep 4
      walleye over 28  today 0 of 1, 1 left  possession 1 of 2, 1 left
    > walleye 31 kept
    Logged #12: walleye 31 kept
      walleye          today 1 of 4, 3 left  possession 2 of 8, 6 left  may keep 3
      walleye over 28  today 1 of 1, 0 left  possession 2 of 2, 0 left
    > cooler
    In the cooler
      walleye: 29, 31
    > ledger
    Day 1
       #1  walleye 28 kept
       #2  walleye 28.001 kept
       #3  walleye 30 released
       #4  ate walleye 28.001
       #5  next day

    Day 2
       #6  walleye 30 kept
       #7  next day

    Day 3
       #8  walleye 29 kept
       #9  next day

    Day 4
      #10  ate 1 walleye
      #11  gave walleye 30
      #12  walleye 31 kept

    What remains
      walleye          today 1 of 4, 3 left  possession 2 of 8, 6 left  may keep 3
      walleye over 28  today 1 of 1, 0 left  possession 2 of 2, 0 left
    """
  with_tool(rules, () => {
    expect_session(first)
    expect_session(second)
  })
}

test "a size limit counts toward may keep only if slots protect all the smaller fish" {
  rules = """
    species lake trout: daily 3, slot 0-20
    species brook trout: daily 5, slot 0-19.999
    group trout = lake trout + brook trout: daily 5
    size Trout over 20.0: daily 2
    size lake trout over 30: daily 1, possession 1
    """
  session = """
    > status
    Day 1
      lake trout          today 0 of 3, 3 left  possession 0, no limit     may keep 2
      brook trout         today 0 of 5, 5 left  possession 0, no limit     may keep 5
      trout               today 0 of 5, 5 left  possession 0, no limit
      trout over 20       today 0 of 2, 2 left  possession 0, no limit
      lake trout over 30  today 0 of 1, 1 left  possession 0 of 1, 1 left
    > lake trout 31 kept
    Logged #1: lake trout 31 kept
      lake trout          today 1 of 3, 2 left  possession 1, no limit     may keep 1
      trout               today 1 of 5, 4 left  possession 1, no limit
      trout over 20       today 1 of 2, 1 left  possession 1, no limit
      lake trout over 30  today 1 of 1, 0 left  possession 1 of 1, 0 left
    > lake trout 32 kept
    Refused: the daily limit for lake trout over 30 is 1.
      lake trout          today 1 of 3, 2 left  possession 1, no limit     may keep 1
      trout               today 1 of 5, 4 left  possession 1, no limit
      trout over 20       today 1 of 2, 1 left  possession 1, no limit
      lake trout over 30  today 1 of 1, 0 left  possession 1 of 1, 0 left
    > brook trout 21 kept
    Logged #2: brook trout 21 kept
      brook trout    today 1 of 5, 4 left  possession 1, no limit  may keep 3
      trout          today 2 of 5, 3 left  possession 2, no limit
      trout over 20  today 2 of 2, 0 left  possession 2, no limit
    > lake trout 32 kept
    Refused: the daily limit for trout over 20 is 2.
      lake trout          today 1 of 3, 2 left  possession 1, no limit     may keep 0
      trout               today 2 of 5, 3 left  possession 2, no limit
      trout over 20       today 2 of 2, 0 left  possession 2, no limit
      lake trout over 30  today 1 of 1, 0 left  possession 1 of 1, 0 left
    > brook trout 20 kept
    Logged #3: brook trout 20 kept
      brook trout    today 2 of 5, 3 left  possession 2, no limit  may keep 2
      trout          today 3 of 5, 2 left  possession 3, no limit
      trout over 20  today 2 of 2, 0 left  possession 2, no limit
    > cooler
    In the cooler
      lake trout: 31
      brook trout: 20, 21
    """
  with_tool(rules, () => expect_session(session))
}

test "a trip from before size limits opens under one that it obeys" {
  trip = saved_trip([kept("walleye", 29), kept("walleye", 17), ate(1, "walleye"), next_day])
  rules = """
    species walleye: daily 4, possession 8
    size walleye over 28: possession 1
    """
  session = """
    > cooler
    In the cooler
      walleye: 29
    > walleye 30 kept
    Refused: the possession limit for walleye over 28 is 1.
      walleye          today 0 of 4, 4 left  possession 1 of 8, 7 left  may keep 4
      walleye over 28  today 0, no limit     possession 1 of 1, 0 left
    > fix 3 ate walleye 29
    Fixed #3: ate walleye 29 (it was ate 1 walleye)
    Day 2
      walleye          today 0 of 4, 4 left  possession 1 of 8, 7 left  may keep 4
      walleye over 28  today 0, no limit     possession 0 of 1, 1 left
    > walleye 30 kept
    Logged #5: walleye 30 kept
      walleye          today 1 of 4, 3 left  possession 2 of 8, 6 left  may keep 3
      walleye over 28  today 1, no limit     possession 1 of 1, 0 left
    > cooler
    In the cooler
      walleye: 17, 30
    """
  with_tool(rules, () => {
    write_file("trip", trip)
    expect_session(session)
  })
}

test "a trip that was ever over a size limit isn't opened" {
  trip = saved_trip([kept("walleye", 29), kept("walleye", 30), ate(2, "walleye")])
  with_tool("species walleye: daily 4, possession 8\nsize walleye over 28: possession 1", () => {
    write_file("trip", trip)
    expect run_command("rules trip", input: "status") == fatal(
      "these rules don't fit the saved trip, since #2, walleye 30 kept, would break a rule: "
        + "the possession limit for walleye over 28 is 1"
    )
  })
}
