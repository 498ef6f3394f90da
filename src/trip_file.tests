import ./entry { Disposal, Fate, Fish, Removal, SingleRemoval }
import ./words { normalize }

fn trip_with(species: Str, fate: Fate, disposal: Disposal) -> List<Entry> {
  [
    :caught(Fish { species, length: 17.5, fate: :kept }),
    :next_day,
    :caught(Fish { species, length: 20, fate }),
    :removed(Removal { species, count: 1, disposal }),
    :caught(Fish { species, length: 29, fate: :kept }),
    :removed_one(SingleRemoval { species, length: 29, disposal }),
  ]
}

test "a saved trip opens with any spelling of a species that could be typed" (
  drawn: Text,
  fate: Fate,
  disposal: Disposal,
) {
  spelling = each(drawn, "Lake\u{a0}{drawn} TROUT")
  name = normalize(spelling)
  saved = json.encode(SavedTrip { entries: trip_with(spelling, fate, disposal) })
  expect decode(saved.bytes, [Rule { name, scope: :species([]) }]).entries
    == trip_with(name, fate, disposal)
}
