// Inserting a forgotten entry.
import server/scenarios { read_file }
import ./helpers/tool { answers, expect_session, with_tool, without_rows }

with scenarios

const walleye_season = """
  species walleye: daily 4, possession 8, slot 19.5-28
  species sauger: daily 6, possession 12
  group walleye/sauger = walleye + sauger: daily 6, possession 12
  size walleye over 28: daily 1, possession 2
  """

test "yesterday's fish goes in though today's bag is full, and is saved" {
  first = """
    > walleye 16 kept
    Logged #1: walleye 16 kept
      walleye          today 1 of 4, 3 left  possession 1 of 8, 7 left    may keep 3
      walleye/sauger   today 1 of 6, 5 left  possession 1 of 12, 11 left
      walleye over 28  today 0 of 1, 1 left  possession 0 of 2, 2 left
    > next day
    Logged #2: next day
    Day 2
      walleye          today 0 of 4, 4 left  possession 1 of 8, 7 left    may keep 4
      sauger           today 0 of 6, 6 left  possession 0 of 12, 12 left  may keep 6
      walleye/sauger   today 0 of 6, 6 left  possession 1 of 12, 11 left
      walleye over 28  today 0 of 1, 1 left  possession 0 of 2, 2 left
    > walleye 15 kept
    Logged #3: walleye 15 kept
      walleye          today 1 of 4, 3 left  possession 2 of 8, 6 left    may keep 3
      walleye/sauger   today 1 of 6, 5 left  possession 2 of 12, 10 left
      walleye over 28  today 0 of 1, 1 left  possession 0 of 2, 2 left
    > walleye 17 kept
    Logged #4: walleye 17 kept
      walleye          today 2 of 4, 2 left  possession 3 of 8, 5 left   may keep 2
      walleye/sauger   today 2 of 6, 4 left  possession 3 of 12, 9 left
      walleye over 28  today 0 of 1, 1 left  possession 0 of 2, 2 left
    > walleye 18 kept
    Logged #5: walleye 18 kept
      walleye          today 3 of 4, 1 left  possession 4 of 8, 4 left   may keep 1
      walleye/sauger   today 3 of 6, 3 left  possession 4 of 12, 8 left
      walleye over 28  today 0 of 1, 1 left  possession 0 of 2, 2 left
    > walleye 19 kept
    Logged #6: walleye 19 kept
      walleye          today 4 of 4, 0 left  possession 5 of 8, 3 left   may keep 0
      walleye/sauger   today 4 of 6, 2 left  possession 5 of 12, 7 left
      walleye over 28  today 0 of 1, 1 left  possession 0 of 2, 2 left
    > insert 2 walleye 17.5 kept
    Inserted #2: walleye 17.5 kept (later entries move down)
    Day 2
      walleye          today 4 of 4, 0 left  possession 6 of 8, 2 left    may keep 0
      sauger           today 0 of 6, 6 left  possession 0 of 12, 12 left  may keep 2
      walleye/sauger   today 4 of 6, 2 left  possession 6 of 12, 6 left
      walleye over 28  today 0 of 1, 1 left  possession 0 of 2, 2 left
    > ledger
    Day 1
      #1  walleye 16 kept
      #2  walleye 17.5 kept
      #3  next day

    Day 2
      #4  walleye 15 kept
      #5  walleye 17 kept
      #6  walleye 18 kept
      #7  walleye 19 kept

    What remains
      walleye          today 4 of 4, 0 left  possession 6 of 8, 2 left    may keep 0
      sauger           today 0 of 6, 6 left  possession 0 of 12, 12 left  may keep 2
      walleye/sauger   today 4 of 6, 2 left  possession 6 of 12, 6 left
      walleye over 28  today 0 of 1, 1 left  possession 0 of 2, 2 left
    """
  second = """
    > INSERT #1 Walleye 22 Released
    Inserted #1: walleye 22 released (later entries move down)
    Day 2
      walleye          today 4 of 4, 0 left  possession 6 of 8, 2 left    may keep 0
      sauger           today 0 of 6, 6 left  possession 0 of 12, 12 left  may keep 2
      walleye/sauger   today 4 of 6, 2 left  possession 6 of 12, 6 left
      walleye over 28  today 0 of 1, 1 left  possession 0 of 2, 2 left
    > fix 3 sauger 17.5 kept
    Fixed #3: sauger 17.5 kept (it was walleye 17.5 kept)
    Day 2
      walleye          today 4 of 4, 0 left  possession 5 of 8, 3 left    may keep 0
      sauger           today 0 of 6, 6 left  possession 1 of 12, 11 left  may keep 2
      walleye/sauger   today 4 of 6, 2 left  possession 6 of 12, 6 left
      walleye over 28  today 0 of 1, 1 left  possession 0 of 2, 2 left
    > delete 1
    Deleted #1: walleye 22 released (later entries move up)
    Day 2
      walleye          today 4 of 4, 0 left  possession 5 of 8, 3 left    may keep 0
      sauger           today 0 of 6, 6 left  possession 1 of 12, 11 left  may keep 2
      walleye/sauger   today 4 of 6, 2 left  possession 6 of 12, 6 left
      walleye over 28  today 0 of 1, 1 left  possession 0 of 2, 2 left
    > ledger
    Day 1
      #1  walleye 16 kept
      #2  sauger 17.5 kept
      #3  next day

    Day 2
      #4  walleye 15 kept
      #5  walleye 17 kept
      #6  walleye 18 kept
      #7  walleye 19 kept

    What remains
      walleye          today 4 of 4, 0 left  possession 5 of 8, 3 left    may keep 0
      sauger           today 0 of 6, 6 left  possession 1 of 12, 11 left  may keep 2
      walleye/sauger   today 4 of 6, 2 left  possession 6 of 12, 6 left
      walleye over 28  today 0 of 1, 1 left  possession 0 of 2, 2 left
    """
  with_tool(walleye_season, () => {
    expect_session(first)
    expect_session(second)
  })
}

test "an inserted next day splits the day" {
  session = """
    > walleye 29 kept
    Logged #1: walleye 29 kept
      walleye          today 1 of 4, 3 left  possession 1 of 8, 7 left    may keep 3
      walleye/sauger   today 1 of 6, 5 left  possession 1 of 12, 11 left
      walleye over 28  today 1 of 1, 0 left  possession 1 of 2, 1 left
    > walleye 17 kept
    Logged #2: walleye 17 kept
      walleye          today 2 of 4, 2 left  possession 2 of 8, 6 left    may keep 2
      walleye/sauger   today 2 of 6, 4 left  possession 2 of 12, 10 left
      walleye over 28  today 1 of 1, 0 left  possession 1 of 2, 1 left
    > sauger 13 kept
    Logged #3: sauger 13 kept
      sauger          today 1 of 6, 5 left  possession 1 of 12, 11 left  may keep 3
      walleye/sauger  today 3 of 6, 3 left  possession 3 of 12, 9 left
    > walleye 30 kept
    Refused: the daily limit for walleye over 28 is 1.
      walleye          today 2 of 4, 2 left  possession 2 of 8, 6 left   may keep 2
      walleye/sauger   today 3 of 6, 3 left  possession 3 of 12, 9 left
      walleye over 28  today 1 of 1, 0 left  possession 1 of 2, 1 left
    > insert 3 next day
    Inserted #3: next day (later entries move down)
    Day 2
      walleye          today 0 of 4, 4 left  possession 2 of 8, 6 left    may keep 4
      sauger           today 1 of 6, 5 left  possession 1 of 12, 11 left  may keep 5
      walleye/sauger   today 1 of 6, 5 left  possession 3 of 12, 9 left
      walleye over 28  today 0 of 1, 1 left  possession 1 of 2, 1 left
    > walleye 30 kept
    Logged #5: walleye 30 kept
      walleye          today 1 of 4, 3 left  possession 3 of 8, 5 left   may keep 3
      walleye/sauger   today 2 of 6, 4 left  possession 4 of 12, 8 left
      walleye over 28  today 1 of 1, 0 left  possession 2 of 2, 0 left
    > ledger
    Day 1
      #1  walleye 29 kept
      #2  walleye 17 kept
      #3  next day

    Day 2
      #4  sauger 13 kept
      #5  walleye 30 kept

    What remains
      walleye          today 1 of 4, 3 left  possession 3 of 8, 5 left    may keep 3
      sauger           today 1 of 6, 5 left  possession 1 of 12, 11 left  may keep 4
      walleye/sauger   today 2 of 6, 4 left  possession 4 of 12, 8 left
      walleye over 28  today 1 of 1, 0 left  possession 2 of 2, 0 left
    """
  with_tool(walleye_season, () => expect_session(session))
}

test "an inserted count takes the shortest fish that was held then" {
  session = """
    > walleye 18 kept
    Logged #1: walleye 18 kept
      walleye          today 1 of 4, 3 left  possession 1 of 8, 7 left    may keep 3
      walleye/sauger   today 1 of 6, 5 left  possession 1 of 12, 11 left
      walleye over 28  today 0 of 1, 1 left  possession 0 of 2, 2 left
    > walleye 29 kept
    Logged #2: walleye 29 kept
      walleye          today 2 of 4, 2 left  possession 2 of 8, 6 left    may keep 2
      walleye/sauger   today 2 of 6, 4 left  possession 2 of 12, 10 left
      walleye over 28  today 1 of 1, 0 left  possession 1 of 2, 1 left
    > walleye 17 kept
    Logged #3: walleye 17 kept
      walleye          today 3 of 4, 1 left  possession 3 of 8, 5 left   may keep 1
      walleye/sauger   today 3 of 6, 3 left  possession 3 of 12, 9 left
      walleye over 28  today 1 of 1, 0 left  possession 1 of 2, 1 left
    > next day
    Logged #4: next day
    Day 2
      walleye          today 0 of 4, 4 left  possession 3 of 8, 5 left    may keep 4
      sauger           today 0 of 6, 6 left  possession 0 of 12, 12 left  may keep 6
      walleye/sauger   today 0 of 6, 6 left  possession 3 of 12, 9 left
      walleye over 28  today 0 of 1, 1 left  possession 1 of 2, 1 left
    > walleye 14 kept
    Logged #5: walleye 14 kept
      walleye          today 1 of 4, 3 left  possession 4 of 8, 4 left   may keep 3
      walleye/sauger   today 1 of 6, 5 left  possession 4 of 12, 8 left
      walleye over 28  today 0 of 1, 1 left  possession 1 of 2, 1 left
    > insert 4 ate 1 walleye
    Inserted #4: ate 1 walleye (later entries move down)
    Day 2
      walleye          today 1 of 4, 3 left  possession 3 of 8, 5 left    may keep 3
      sauger           today 0 of 6, 6 left  possession 0 of 12, 12 left  may keep 5
      walleye/sauger   today 1 of 6, 5 left  possession 3 of 12, 9 left
      walleye over 28  today 0 of 1, 1 left  possession 1 of 2, 1 left
    > cooler
    In the cooler
      walleye: 14, 18, 29
    > insert 5 gave walleye 29
    Inserted #5: gave walleye 29 (later entries move down)
    Day 2
      walleye          today 1 of 4, 3 left  possession 2 of 8, 6 left    may keep 3
      sauger           today 0 of 6, 6 left  possession 0 of 12, 12 left  may keep 5
      walleye/sauger   today 1 of 6, 5 left  possession 2 of 12, 10 left
      walleye over 28  today 0 of 1, 1 left  possession 0 of 2, 2 left
    > cooler
    In the cooler
      walleye: 14, 18
    """
  with_tool(walleye_season, () => expect_session(session))
}

test "an insertion is refused if it would have been then" {
  session = """
    > walleye 29 kept
    Logged #1: walleye 29 kept
      walleye          today 1 of 4, 3 left  possession 1 of 8, 7 left    may keep 3
      walleye/sauger   today 1 of 6, 5 left  possession 1 of 12, 11 left
      walleye over 28  today 1 of 1, 0 left  possession 1 of 2, 1 left
    > next day
    Logged #2: next day
    Day 2
      walleye          today 0 of 4, 4 left  possession 1 of 8, 7 left    may keep 4
      sauger           today 0 of 6, 6 left  possession 0 of 12, 12 left  may keep 6
      walleye/sauger   today 0 of 6, 6 left  possession 1 of 12, 11 left
      walleye over 28  today 0 of 1, 1 left  possession 1 of 2, 1 left
    > sauger 13 kept
    Logged #3: sauger 13 kept
      sauger          today 1 of 6, 5 left  possession 1 of 12, 11 left  may keep 5
      walleye/sauger  today 1 of 6, 5 left  possession 2 of 12, 10 left
    > insert 3 walleye 22 kept
    Refused: #3, walleye 22 kept, would break a rule: the slot protects walleye from 19.5 to 28.
      walleye          today 0 of 4, 4 left  possession 1 of 8, 7 left    may keep 4
      walleye/sauger   today 1 of 6, 5 left  possession 2 of 12, 10 left
      walleye over 28  today 0 of 1, 1 left  possession 1 of 2, 1 left
    > insert 2 walleye 31 kept
    Refused: #2, walleye 31 kept, would break a rule: the daily limit for walleye over 28 is 1.
      walleye          today 0 of 4, 4 left  possession 1 of 8, 7 left    may keep 4
      walleye/sauger   today 1 of 6, 5 left  possession 2 of 12, 10 left
      walleye over 28  today 0 of 1, 1 left  possession 1 of 2, 1 left
    > insert 3 ate 1 sauger
    Refused: #3, ate 1 sauger, would break a rule: you have 0 sauger in possession.
      sauger          today 1 of 6, 5 left  possession 1 of 12, 11 left  may keep 5
      walleye/sauger  today 1 of 6, 5 left  possession 2 of 12, 10 left
    > insert 1 gave walleye 29
    Refused: #1, gave walleye 29, would break a rule: you have no walleye of 29 in possession.
      walleye          today 0 of 4, 4 left  possession 1 of 8, 7 left    may keep 4
      walleye/sauger   today 1 of 6, 5 left  possession 2 of 12, 10 left
      walleye over 28  today 0 of 1, 1 left  possession 1 of 2, 1 left
    > insert 1 perch 9 released
    Refused: #1, perch 9 released, would break a rule: the rules have no species 'perch'.
    > ledger
    Day 1
      #1  walleye 29 kept
      #2  next day

    Day 2
      #3  sauger 13 kept

    What remains
      walleye          today 0 of 4, 4 left  possession 1 of 8, 7 left    may keep 4
      sauger           today 1 of 6, 5 left  possession 1 of 12, 11 left  may keep 5
      walleye/sauger   today 1 of 6, 5 left  possession 2 of 12, 10 left
      walleye over 28  today 0 of 1, 1 left  possession 1 of 2, 1 left
    """
  with_tool(walleye_season, () => expect_session(session))
}

test "an insertion needs an entry, and the number of one in the ledger" {
  session = """
    > insert 1 next day
    Refused: there's no entry #1.
    > sauger 13 kept
    Logged #1: sauger 13 kept
      sauger          today 1 of 6, 5 left  possession 1 of 12, 11 left  may keep 5
      walleye/sauger  today 1 of 6, 5 left  possession 1 of 12, 11 left
    > insert 0 sauger 12 kept
    Refused: there's no entry #0.
    > insert 2 sauger 12 kept
    Refused: there's no entry #2.
    > insert 1
    Refused: expected a line such as 'walleye 17.5 kept'; 'help' lists the others.
    > insert one sauger 12 kept
    Refused: expected the number of an entry, as in 'delete 3'.
    > insert 1 sauger 0 kept
    Refused: a length is a number above 0, with at most three decimals, such as 17.5.
    > ledger
    Day 1
      #1  sauger 13 kept

    What remains
      walleye          today 0 of 4, 4 left  possession 0 of 8, 8 left    may keep 4
      sauger           today 1 of 6, 5 left  possession 1 of 12, 11 left  may keep 5
      walleye/sauger   today 1 of 6, 5 left  possession 1 of 12, 11 left
      walleye over 28  today 0 of 1, 1 left  possession 0 of 2, 2 left
    """
  with_tool(walleye_season, () => expect_session(session))
}

test "an insertion that would make a later entry break a rule is refused, and names that entry" {
  session = """
    > insert 1 walleye 14 kept
    Refused: #2, walleye 16 kept, would break a rule: the daily limit for walleye is 2.
      walleye  today 2 of 2, 0 left  possession 2 of 3, 1 left  may keep 0
      both     today 3 of 3, 0 left  possession 2 of 5, 3 left
    > insert 4 gave sauger 12
    Refused: #4, ate 1 sauger, would break a rule: you have 0 sauger in possession.
      sauger  today 1 of 3, 2 left  possession 0 of 6, 6 left  may keep 0
      both    today 3 of 3, 0 left  possession 2 of 5, 3 left
    > insert 1 sauger 13 kept
    Refused: #3, sauger 12 kept, would break a rule: the daily limit for both is 3.
      sauger  today 1 of 3, 2 left  possession 0 of 6, 6 left  may keep 0
      both    today 3 of 3, 0 left  possession 2 of 5, 3 left
    """
  with_tool(() => {
    _ = answers("walleye 15 kept\nwalleye 16 kept\nsauger 12 kept\nate 1 sauger")
    before = read_file("trip")
    expect_session(session)
    expect read_file("trip") == before
  })
}

test "deleting an entry that has just been inserted leaves the trip's file as it was" {
  number = each(3..=4)
  entry =
    each("walleye 14 kept", "walleye 22 released", "ate 1 walleye", "gave sauger 12", "next day")
  with_tool(() => {
    _ = answers("walleye 15 kept\nsauger 12 kept\nnext day\nsauger 13 kept")
    before = read_file("trip")
    expect answers("insert {number} {entry}")[0].starts_with("Inserted #{number}: {entry} ")
    expect answers("delete {number}")[0].starts_with("Deleted #{number}: {entry} ")
    expect read_file("trip") == before
  })
}

test "a species whose name begins with insert can still be caught" {
  input = """
    insert 20 kept
    insert 1 pike 21 kept
    insert 1 pike 0 kept
    insert #1 pike 22 kept
    insert 1 insert 23 kept
    """
  rules = ["pike", "insert", "insert 1 pike"].map(name => "species {name}: no limit").join("\n")
  with_tool(rules, () => {
    expect without_rows(answers(input)) == [
      "Logged #1: insert 20 kept",
      "Logged #2: insert 1 pike 21 kept",
      "Refused: a length is a number above 0, with at most three decimals, such as 17.5.",
      "Inserted #1: pike 22 kept (later entries move down)",
      "Day 1",
      "Inserted #1: insert 23 kept (later entries move down)",
      "Day 1",
    ]
  })
}

test "a forgotten fish and its meal go in while a later catch is fixed to released" {
  session = """
    > next day
    Logged #1: next day
    Day 2
      pike  today 0 of 3, 3 left  possession 0 of 3, 3 left  may keep 3
    > pike 20 kept
    Logged #2: pike 20 kept
      pike  today 1 of 3, 2 left  possession 1 of 3, 2 left  may keep 2
    > pike 21 kept
    Logged #3: pike 21 kept
      pike  today 2 of 3, 1 left  possession 2 of 3, 1 left  may keep 1
    > pike 22 kept
    Logged #4: pike 22 kept
      pike  today 3 of 3, 0 left  possession 3 of 3, 0 left  may keep 0
    > insert 1 pike 25 kept
    Refused: #4, pike 22 kept, would break a rule: the possession limit for pike is 3.
      pike  today 3 of 3, 0 left  possession 3 of 3, 0 left  may keep 0
    > insert 1 ate 1 pike
    Refused: #1, ate 1 pike, would break a rule: you have 0 pike in possession.
      pike  today 3 of 3, 0 left  possession 3 of 3, 0 left  may keep 0
    > fix 4 pike 22 released
    Fixed #4: pike 22 released (it was pike 22 kept)
    Day 2
      pike  today 2 of 3, 1 left  possession 2 of 3, 1 left  may keep 1
    > insert 1 pike 25 kept
    Inserted #1: pike 25 kept (later entries move down)
    Day 2
      pike  today 2 of 3, 1 left  possession 3 of 3, 0 left  may keep 0
    > insert 2 ate 1 pike
    Inserted #2: ate 1 pike (later entries move down)
    Day 2
      pike  today 2 of 3, 1 left  possession 2 of 3, 1 left  may keep 1
    > fix 6 pike 22 kept
    Fixed #6: pike 22 kept (it was pike 22 released)
    Day 2
      pike  today 3 of 3, 0 left  possession 3 of 3, 0 left  may keep 0
    > ledger
    Day 1
      #1  pike 25 kept
      #2  ate 1 pike
      #3  next day

    Day 2
      #4  pike 20 kept
      #5  pike 21 kept
      #6  pike 22 kept

    What remains
      pike  today 3 of 3, 0 left  possession 3 of 3, 0 left  may keep 0
    """
  with_tool("species pike: daily 3, possession 3", () => expect_session(session))
}

test "a species may be named like an insertion, or begin with a number" {
  rules = """
    species pike: no limit
    species insert 1 pike: daily 1
    species 2 spot: daily 0
    """
  session = """
    > insert 1 pike 21 kept
    Logged #1: insert 1 pike 21 kept
      insert 1 pike  today 1 of 1, 0 left  possession 1, no limit  may keep 0
    > insert 1 pike 22 kept
    Refused: the daily limit for insert 1 pike is 1.
      insert 1 pike  today 1 of 1, 0 left  possession 1, no limit  may keep 0
    > insert 1 pike 0 kept
    Refused: a length is a number above 0, with at most three decimals, such as 17.5.
    > insert #1 pike 22 kept
    Inserted #1: pike 22 kept (later entries move down)
    Day 1
      pike           today 1, no limit     possession 1, no limit
      insert 1 pike  today 1 of 1, 0 left  possession 1, no limit  may keep 0
      2 spot         today 0 of 0, 0 left  possession 0, no limit  may keep 0
    > insert 2 pike 23 released
    Inserted #2: pike 23 released (later entries move down)
    Day 1
      pike           today 1, no limit     possession 1, no limit
      insert 1 pike  today 1 of 1, 0 left  possession 1, no limit  may keep 0
      2 spot         today 0 of 0, 0 left  possession 0, no limit  may keep 0
    > 2 spot 9 kept
    Refused: the daily limit for 2 spot is 0.
      2 spot  today 0 of 0, 0 left  possession 0, no limit  may keep 0
    > ate 2 spot 9
    Refused: the rules have no species 'spot 9'.
    > ledger
    Day 1
      #1  pike 22 kept
      #2  pike 23 released
      #3  insert 1 pike 21 kept

    What remains
      pike           today 1, no limit     possession 1, no limit
      insert 1 pike  today 1 of 1, 0 left  possession 1, no limit  may keep 0
      2 spot         today 0 of 0, 0 left  possession 0, no limit  may keep 0
    """
  with_tool(rules, () => expect_session(session))
}
