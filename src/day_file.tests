import ./samples { example_day, example_file, file_open_until }

fn parse_edited(from: Str, to: Str) -> Day {
  expect example_file.contains(from)
  parse(example_file.replace(from, to))
}

fn refusal(from: Str, to: Str) -> Text {
  _ = parse_edited(from, to) catch e { return e.reason }
  "accepted"
}

test "times are read and shown on the farm's clock" {
  day = example_day()
  expect day.clock(day.opens) == "Jan 06 14:00"
  expect day.lots[0].picked == day.opens - 180
  expect day.clock(day.pulp_by(0)) == "Jan 06 19:00"
  expect day.limits
    == Limits { pulp_within: 480, ferment_at_least: 960, ferment_at_most: 1200, spare: 30 }
}

test "a time of picking is on the farm's date, even where UTC has moved on to the next" {
  day = parse_edited("T14:00", "T22:00")
  expect day.clock(day.lots[0].picked) == "Jan 06 11:00"
}

test "a lot may be picked after the opening" {
  day = parse_edited(`"11:00"`, `"16:30"`)
  expect day.lots[0].picked == day.opens + 150
}

test "a lot may have been picked on another date" {
  day = parse_edited(`"11:00"`, `"2027-01-05T23:30:00-05:00"`)
  expect day.clock(day.lots[0].picked) == "Jan 05 23:30"
}

test "open_until is optional, and is written like a time of picking" {
  day = parse(file_open_until(each("18:00", "2027-01-06T23:00:00Z")))
  expect day.open_until == day.opens + 240 and example_day().open_until is none
  expect refusal(`"lots"`, `"open_until": "6pm", "lots"`)
    == "\"open_until\": must be a time such as 11:30, or one like `opens`"
}

test "a mistake is refused, and its field is named" {
  expect refusal("662500", each("0", "-1", "1.5", "1000000000001")).contains("lots[0].grams")
  expect refusal("Creek", " ridge") == `"lots": two are named  ridge`
  expect refusal("T2", "T1") == `"tanks": two are named T1`
  expect refusal("Roof", "Patio") == `"beds": two are named Patio`
  expect refusal("spare", "spar").contains("spar")
  expect refusal("1500", "2001").contains("more litres than its reservoir holds")
  expect refusal("11:00", "25:00").contains("lots[0].picked")
  expect refusal("20h", "16h30m").contains("must be more than ferment_at_least plus spare")
}

test "a name has to be printable" {
  expect refusal("Geisha", each("", " ", `a\nb`, `\u001b[2J`)).contains("lots[1].variety")
}

test "a limit is a whole number of minutes" {
  expect refusal("8h", each("8", "-1h", "90s", "31d")).contains("limits.pulp_within")
}

test "the opening has an offset, and a year that can be shown" {
  wrong = each("2027-01-06T14:00:00", "1969-01-06T14:00:00Z", "9999-01-06T14:00:00Z")
  expect refusal("2027-01-06T14:00:00-05:00", wrong).starts_with(`"opens"`)
}

test "a damaged file is read or refused, with no panic" (position: u16, new_byte: u8?) {
  var source = copy example_file
  index = Int(position) % source.size
  if new_byte is some(byte) { source[index] = byte } else { source.truncate(index) }
  _ = parse(source) catch _ { return }
}
