// The quantities that a mill deals in. Their ranges are far beyond any farm's, and are there to
// keep the arithmetic exact.

// A weight of picked cherry. Tanks and beds are sized by the cherry whose beans they can hold.
pub type Grams = Int where 1 <= it <= 1_000_000_000_000

pub type Litres = Int where 0 <= it <= 1_000_000_000

// A point in time, in minutes since 1970.
pub type Minute = Int where 0 <= it <= 4_000_000_000

pub const minutes_per_day = 1440

// A length of time in minutes, of up to 30 days.
pub type Span = Int where 0 <= it <= 30 * minutes_per_day

pub fn minute_of(moment: Moment) -> Minute? { Minute.of(moment.ms().floor_div(60_000)) }

// Writes a weight to the gram, so that printed portions add up too.
pub fn weight(grams: Int) -> Text {
  decimals = ".{(grams % 1000).zero_pad(3)}"
  var kept = decimals.size
  while kept > 0 and decimals[kept - 1] is '0' | '.' { kept -= 1 }
  "{grams / 1000}{decimals[..kept]} kg"
}

// Reads kilograms with up to three decimals, such as "85.5".
pub fn parse_weight(text: Str) -> Grams? {
  (kilos, after_point) = text.cut('.')
  decimals = after_point else "0"
  if kilos.is_empty() or not (1 <= decimals.size <= 3) { return none }
  Grams.of(try "{kilos}{decimals.pad_end(3, '0')}".parse_digits(10))
}

pub fn length(minutes: Int) -> Text {
  if minutes < 60 { "{minutes}m" } else { "{minutes / 60}h{(minutes % 60).zero_pad(2)}m" }
}

expect weight(400_000) == "400 kg" and weight(180_250) == "180.25 kg" and weight(1) == "0.001 kg"
expect length(59) == "59m" and length(60) == "1h00m" and length(1205) == "20h05m"
expect parse_weight("0.001") == 1 and parse_weight("1000000000.000") == 1_000_000_000_000

test "a weight that's shown can be typed" (grams: Grams) {
  expect parse_weight(weight(grams).trim_suffix(" kg")) == grams
}

test "a weight is above zero, within the limit and to the gram" {
  expect parse_weight(each("0", "0.000", "1000000000.001", "99999999999999999999", "1.0000"))
    is none
}

test "a weight has only digits and a point" {
  expect parse_weight(each("", ".5", "5.", "1.2.", "-1", "+1", "1.-1", "1e3", "1_0", "5kg")) is none
}
