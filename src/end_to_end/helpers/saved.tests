// Helpers that write and read the text of a trip's file. They don't use the program's encoder, so
// the tests notice if its format changes.
import server/scenarios { read_file }

pub fn saved_trip(entries: [Text]) -> Text { `{"entries":[` + entries.join(",") + "]}" }

pub fn kept(species: Str, length: F64) -> Text {
  `{"caught":{"species":"` + species + `","length":` + length.to_fixed(3) + `,"fate":"kept"}}`
}

pub fn ate(count: Int, species: Str) -> Text {
  `{"removed":{"species":"` + species + `","count":` + "{count}" + `,"disposal":"ate"}}`
}

pub fn ate_one(species: Str, length: F64) -> Text {
  `{"removed_one":{"species":"`
    + species
    + `","length":`
    + length.to_fixed(3)
    + `,"disposal":"ate"}}`
}

pub const next_day = `"next_day"`

pub fn one_fish(species: Str, length: F64 = 17.5) -> Text { saved_trip([kept(species, length)]) }

pub const one_walleye: Text = one_fish("walleye")

expect one_walleye == `{"entries":[{"caught":{"species":"walleye","length":17.500,"fate":"kept"}}]}`

pub fn saved_text() -> Text { read_file("trip") else panic("the trip was saved") }
