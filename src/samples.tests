// Days and helpers that the tests share.
import ./day { Day, Lot }
import ./day_file
import ./mill { Load, Mill, Portion }
import ./units { Grams }

// Small numbers for generated tests, so that their values often meet.
pub type UpTo4 = Int where 0 <= it <= 4
pub type UpTo8 = Int where 0 <= it <= 8
pub type UpTo9 = Int where 0 <= it <= 9

pub const example_file: [u8] = embed "../examples/day.json"

pub fn example_day() -> Day {
  day_file.parse(example_file) catch e { panic("{e.reason}") }
}

// The example's mill, with other lots. It opens at minute 0, when they have all just been picked.
pub fn day_with(lots: [(Str, Grams)]) -> Day {
  var day = Day { ..example_day(), opens: 0, utc_offset: 0, lots: [] }
  for index, (variety, grams) in lots {
    day.lots.push(Lot { name: "L{index + 1}", variety, grams, picked: 0 })
  }

  day
}

// The example's file with other lots.
pub fn file_with(lots: Str) -> Text {
  example = example_file.utf8_lossy()
  example.cut_text(`"lots"`).0 + `"lots": [` + lots + `]}`
}

// The example's file with only Creek, which makes one batch.
pub const creek_alone =
  file_with(`{ "name": "Creek", "variety": "Geisha", "grams": 180250, "picked": "12:00" }`)

// The example's file with other lots, and a time until which the day stays open.
pub fn file_open_until(until: Str, lots: Str = "") -> Text {
  file_with(lots).trim_suffix(`}`) + `, "open_until": "` + until + `"}`
}

// Replaces a part of a day's file, which has to be there.
pub fn edited(file: Str, from: Str, to: Str) -> Text {
  if not file.contains(from) { panic("the file has no {from}") }
  file.replace(from, to)
}

// A file with the example's water, changed to this level and this flow in litres an hour.
pub fn with_water(file: Str, litres: Int, spring: Int) -> Text {
  leveled = edited(file, `"litres": 1500`, "\"litres\": {litres}")
  edited(leveled, `"spring_litres_per_hour": 120`, "\"spring_litres_per_hour\": {spring}")
}

// Each portion is a lot's position and its grams.
pub fn load_of(tank: Size, portions: [(Size, Grams)]) -> Load {
  Load { tank, portions: portions.map(((lot, grams)) => Portion { lot, grams }) }
}

// Pulps a load and confirms it in the same minute, into the first tank that no batch has used.
pub fn pulp(edit mill: Mill, portions: [(Size, Grams)]) {
  next = mill.batches.size
  mill.start_pulping(load_of(tank: next, portions: portions))
  mill.confirm(next, :pulp, mill.now)
}
