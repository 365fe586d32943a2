// Days that the tests share.
import ./day { Day, Lot }
import ./day_file
import ./units { Grams }

pub const example_file: [u8] = embed "../examples/day.json"

pub fn example_day() -> Day {
  day_file.parse(example_file) catch e { panic("{e.reason}") }
}

// The example's mill, with other lots. It opens at minute 0, when they have all just been picked.
pub fn day_with(lots: [(Str, Grams)]) -> Day {
  var day = Day { ..example_day(), opens: 0, utc_offset: 0, lots: [] }
  for index, (variety, grams) in lots {
    day.lots.push(Lot { name: "L{index + 1}", variety, grams, picked: 0 })
  }

  day
}

// The example's file with other lots.
pub fn file_with(lots: Str) -> Text {
  example = example_file.utf8_lossy()
  example.cut_text(`"lots"`).0 + `"lots": [` + lots + `]}`
}

// The example's file with only Creek, which makes one batch.
pub const creek_alone =
  file_with(`{ "name": "Creek", "variety": "Geisha", "grams": 180250, "picked": "12:00" }`)

// The example's file with other lots, and a time until which the day stays open.
pub fn file_open_until(until: Str, lots: Str = "") -> Text {
  file_with(lots).trim_suffix(`}`) + `, "open_until": "` + until + `"}`
}

// Replaces a part of a day's file, which has to be there.
pub fn edited(file: Str, from: Str, to: Str) -> Text {
  if not file.contains(from) { panic("the file has no {from}") }
  file.replace(from, to)
}

// A file with the example's water, changed to this level and this flow in litres an hour.
pub fn with_water(file: Str, litres: Int, spring: Int) -> Text {
  leveled = edited(file, `"litres": 1500`, "\"litres\": {litres}")
  edited(leveled, `"spring_litres_per_hour": 120`, "\"spring_litres_per_hour\": {spring}")
}
