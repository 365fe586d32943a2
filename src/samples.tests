// Days that the tests share.
import ./day { Day }
import ./day_file

pub const example_file: [u8] = embed "../examples/day.json"

pub fn example_day() -> Day {
  day_file.parse(example_file) catch e { panic("{e.reason}") }
}
