// The quantities that a mill deals in. Their ranges are far beyond any farm's, and are there to
// keep the arithmetic exact.

// A weight of picked cherry. Tanks and beds are sized by the cherry whose beans they can hold.
pub type Grams = Int where 1 <= it <= 1_000_000_000_000

pub type Litres = Int where 0 <= it <= 1_000_000_000

// A point in time, in minutes since 1970.
pub type Minute = Int where 0 <= it <= 4_000_000_000

pub const minutes_per_day = 1440

// A length of time in minutes, of up to 30 days.
pub type Span = Int where 0 <= it <= 30 * minutes_per_day

pub fn minute_of(moment: Moment) -> Minute? { Minute.of(moment.ms().floor_div(60_000)) }

// Writes a weight to the gram, so that printed portions add up too.
pub fn weight(grams: Int) -> Text {
  decimals = ".{(grams % 1000).zero_pad(3)}"
  var kept = decimals.size
  while kept > 0 and decimals[kept - 1] is '0' | '.' { kept -= 1 }
  "{grams / 1000}{decimals[..kept]} kg"
}

pub fn length(minutes: Int) -> Text {
  if minutes < 60 { "{minutes}m" } else { "{minutes / 60}h{(minutes % 60).zero_pad(2)}m" }
}

expect weight(400_000) == "400 kg" and weight(180_250) == "180.25 kg" and weight(1) == "0.001 kg"
expect length(59) == "59m" and length(60) == "1h00m" and length(1205) == "20h05m"
