// Listing the cooler, and taking fish out of it.
import server/scenarios
import ./helpers/tool { answers, with_tool, without_rows }

with scenarios

test "the cooler lists its fish by length, and a count takes the shortest at that point" {
  with_tool("species pike: no limit\nspecies perch: no limit", () => {
    expect answers("cooler") == ["The cooler is empty."]

    _ = answers("perch 10 kept\nperch 9.50 kept\nperch 10 kept\npike 24 kept\npike 30 released")
    expect answers("Cooler") == ["In the cooler", "  pike: 24", "  perch: 9.5, 10, 10"]

    _ = answers("ate 2 perch\nperch 8 kept\ngave 1 pike\nnext day")
    expect answers("cooler") == ["In the cooler", "  perch: 8, 10"]

    _ = answers("fix 2 perch 12 kept")
    expect answers("cooler") == ["In the cooler", "  perch: 8, 12"]
  })
}

test "a fish can be eaten or given away by its length, if it's in the cooler" {
  input = """
    ate pike 30
    ate 1 perch
    perch 8 kept
    gave perch 9.5
    gave perch 10
    ate zander 20
    ate pike 24
    ate pike 24
    cooler
    """
  with_tool("species pike: no limit\nspecies perch: no limit", () => {
    _ = answers("perch 10 kept\nperch 9.5 kept\nperch 10 kept\npike 24 kept\npike 30 released")
    expect without_rows(answers(input)) == [
      "Refused: you have no pike of 30 in possession.",
      "Logged #6: ate 1 perch",
      "Logged #7: perch 8 kept",
      "Refused: you have no perch of 9.5 in possession.",
      "Logged #8: gave perch 10",
      "Refused: the rules have no species 'zander'.",
      "Logged #9: ate pike 24",
      "Refused: you have no pike of 24 in possession.",
      "In the cooler",
      "  perch: 8, 10",
    ]
    expect without_rows(answers("fix 8\nfix 4 pike 25 kept")) == [
      "#8 is: gave perch 10",
      "Refused: #9, ate pike 24, would break a rule: you have no pike of 24 in possession.",
    ]
  })
}
