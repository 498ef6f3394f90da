// Matching a name in the rules, in typed lines and in a saved trip, however it is spelled.
import server/scenarios { run_command, write_file }
import ./helpers/saved { ate, kept, one_fish, saved_text, saved_trip }
import ./helpers/tool { answers, expect_session, fatal, with_tool }

with scenarios

table Apostrophe | written: Str {
  straight       | "'"
  right          | "’"
  left           | "‘"
}

const name_pieces: List<Text> = ["", "o", "Dé", " x ", "\u{301}"]

// Uses a name wherever one can go, and returns what's printed and what's saved.
fn use_everywhere(names: [Text]) -> (List<Text>, Text) {
  rules = """
    species {names[0]}: daily 3
    group all {names[1]} = {names[2]}: possession 3
    size all {names[3]} over 20: daily 1
    """
  input = """
    {names[4]} 21 kept
    {names[5]} 22 kept
    ate {names[6]} 21
    gave 1 {names[4]}
    unknown {names[5]} 9 kept
    ledger
    """
  var printed = List<Text>(), saved = ""
  with_tool(rules, () => {
    write_file("trip", one_fish(names[7]))
    printed = answers(input)
    saved = saved_text()
  })

  (printed, saved)
}

test "a species that was pasted with a soft hyphen or a zero-width space can be typed" {
  with_tool("species wall\u{ad}eye: daily 2\nspecies pike\u{200b}: daily 2", () => {
    expect answers("walleye 15 kept")[0] == "Logged #1: walleye 15 kept"
    expect answers("pike 25 kept")[0] == "Logged #2: pike 25 kept"
  })
}

test "a trip that was saved with a no-break space in a name still opens" {
  with_tool("species lake\u{a0}trout: daily 1", () => {
    write_file("trip", one_fish("lake\u{a0}trout"))
    expect answers("lake trout 20 kept")[0] == "Refused: the daily limit for lake trout is 1."
  })
}

test "curly apostrophes count as straight ones, in the rules and in typed lines" {
  rules = """
    species omble d’Amérique: daily 2, possession 4
    species ‘o‘io: daily 3
    group angler's choice = omble d'Amérique + ’o'io: daily 3
    size angler’s choice over 20: daily 1
    """
  session = """
    > omble d'Amérique 12 kept
    Logged #1: omble d'amérique 12 kept
      omble d'amérique         today 1 of 2, 1 left  possession 1 of 4, 3 left  may keep 1
      angler's choice          today 1 of 3, 2 left  possession 1, no limit
      angler's choice over 20  today 0 of 1, 1 left  possession 0, no limit
    > OMBLE D’AMÉRIQUE 21 kept
    Logged #2: omble d'amérique 21 kept
      omble d'amérique         today 2 of 2, 0 left  possession 2 of 4, 2 left  may keep 0
      angler's choice          today 2 of 3, 1 left  possession 2, no limit
      angler's choice over 20  today 1 of 1, 0 left  possession 1, no limit
    > omble d‘amérique 13 kept
    Refused: the daily limit for omble d'amérique is 2.
      omble d'amérique         today 2 of 2, 0 left  possession 2 of 4, 2 left  may keep 0
      angler's choice          today 2 of 3, 1 left  possession 2, no limit
      angler's choice over 20  today 1 of 1, 0 left  possession 1, no limit
    > 'o'io 22 kept
    Refused: the daily limit for angler's choice over 20 is 1.
      'o'io                    today 0 of 3, 3 left  possession 0, no limit  may keep 1
      angler's choice          today 2 of 3, 1 left  possession 2, no limit
      angler's choice over 20  today 1 of 1, 0 left  possession 1, no limit
    > 'o’io 14 kept
    Logged #3: 'o'io 14 kept
      'o'io                    today 1 of 3, 2 left  possession 1, no limit  may keep 0
      angler's choice          today 3 of 3, 0 left  possession 3, no limit
      angler's choice over 20  today 1 of 1, 0 left  possession 1, no limit
    > ate omble d’amérique 21
    Logged #4: ate omble d'amérique 21
      omble d'amérique         today 2 of 2, 0 left  possession 1 of 4, 3 left  may keep 0
      angler's choice          today 3 of 3, 0 left  possession 2, no limit
      angler's choice over 20  today 1 of 1, 0 left  possession 0, no limit
    > cooler
    In the cooler
      omble d'amérique: 12
      'o'io: 14
    """
  with_tool(rules, () => expect_session(session))
}

test "a trip that was saved with curly apostrophes still opens, and its fish count" {
  trip = saved_trip([
    kept("omble d’amérique", 12),
    kept("omble d’amérique", 14),
    ate(1, "omble d’amérique"),
  ])
  session = """
    > omble d'Amérique 15 kept
    Logged #4: omble d'amérique 15 kept
      omble d'amérique  today 3 of 3, 0 left  possession 2, no limit  may keep 0
    > omble d’Amérique 16 kept
    Refused: the daily limit for omble d'amérique is 3.
      omble d'amérique  today 3 of 3, 0 left  possession 2, no limit  may keep 0
    > ledger
    Day 1
      #1  omble d'amérique 12 kept
      #2  omble d'amérique 14 kept
      #3  ate 1 omble d'amérique
      #4  omble d'amérique 15 kept

    What remains
      omble d'amérique  today 3 of 3, 0 left  possession 2, no limit  may keep 0
    """
  with_tool("species omble d’Amérique: daily 3\n", () => {
    write_file("trip", trip)
    expect_session(session)
  })
}

test "two species can't differ only in an apostrophe" {
  with_tool("species omble d’Amérique: daily 4\nspecies omble d'Amérique: daily 2\n", () => {
    expect run_command("rules trip", input: "status")
      == fatal("line 2 of the rules: 'omble d'amérique' already has a rule")
  })
}

test "a name means and shows the same, whichever apostrophes each use of it has" (
  pieces: [u8; 2],
  shapes: [[Apostrophe; 2]; 8],
) {
  middle = name_pieces[Int(pieces[0]) % name_pieces.size]
  end = name_pieces[Int(pieces[1]) % name_pieces.size]
  names = shapes.map(shape => "{shape[0].written}{middle}{shape[1].written}{end}")
  straight = shapes.map(_ => "'{middle}'{end}")
  expected = use_everywhere(straight)
  expect expected.0.count(line => line.starts_with("Logged")) == 3
  expect use_everywhere(names) == expected
}

test "names match despite odd spaces, invisible characters and folded letters" {
  rules = "\u{feff}# The season\r\n"
    + "species Lake\u{a0}Trout: daily 2, slot 0 - 14.999  # a minimum\r"
    + "species Weiß\u{ad}fisch: no limit\u{2028}"
    + "\ngroup all=lake trout+weissfisch : possession 2"
  session = """
    > Lake\u{a0} Trout 15 kept
    Logged #1: lake trout 15 kept
      lake trout  today 1 of 2, 1 left  possession 1, no limit     may keep 1
      all         today 1, no limit     possession 1 of 2, 1 left
    > \u{feff}Weiß\u{200b}fisch 9 kept
    Logged #2: weissfisch 9 kept
      weissfisch  today 1, no limit  possession 1, no limit     may keep 0
      all         today 2, no limit  possession 2 of 2, 0 left
    > WEISSFISCH 10 kept
    Refused: the possession limit for all is 2.
      weissfisch  today 1, no limit  possession 1, no limit     may keep 0
      all         today 2, no limit  possession 2 of 2, 0 left
    > all 10 kept
    Refused: the rules have no species 'all'.
    > status
    Day 1
      lake trout  today 1 of 2, 1 left  possession 1, no limit     may keep 0
      weissfisch  today 1, no limit     possession 1, no limit     may keep 0
      all         today 2, no limit     possession 2 of 2, 0 left
    """
  with_tool(rules, () => expect_session(session))
}
