// Helpers that write and read the text of a trip's file.
import server/scenarios { read_file }

pub fn saved_trip(entries: [Str]) -> Text { `{"entries":[` + entries.join(",") + "]}" }

pub const one_walleye =
  `{"entries":[{"caught":{"species":"walleye","length":17.500,"fate":"kept"}}]}`

pub fn saved_text() -> Text { read_file("trip") else panic("the trip was saved") }
