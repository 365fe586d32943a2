// Reads the farmer's description of a day, and checks everything in it.
import json { Json }
import time
import unicode
import ./day { Day, Limits, Lot, Machine, Name, Place, Supply }
import ./units { Grams, Minute, Span, minutes_per_day }

pub data BadDay { reason: Text }

data DayFile is Json {
  opens: Text,
  limits: LimitsEntry,
  water: Supply,
  pulper: Machine,
  washer: Machine,
  tanks: List<Place>,
  beds: List<Place>,
  lots: List<LotEntry>,
  open_until: Text? = none,
}

data LimitsEntry {
  pulp_within: Text,
  ferment_at_least: Text,
  ferment_at_most: Text,
  spare: Text = "0m",
}

data LotEntry { name: Name, variety: Name, grams: Grams, picked: Text }

pub fn parse(source: [u8]) -> Day {
  file = json.decode_strict<DayFile>(source) catch e { fail BadDay { reason: "{e}" } }
  check_names("tanks", file.tanks.map(tank => tank.name))
  check_names("beds", file.beds.map(bed => bed.name))
  check_names("lots", file.lots.map(lot => lot.name))

  (opens, utc_offset) = parse_timestamp(file.opens)
    else fail bad("opens", "must be a time such as 2027-01-06T14:00:00-05:00")
  midnight = opens - (opens + utc_offset).floor_mod(minutes_per_day)

  var lots = List<Lot>()
  for index, lot in file.lots {
    picked = parse_time("lots[{index}].picked", lot.picked, midnight)
    lots.push(Lot { name: lot.name, variety: lot.variety, grams: lot.grams, picked })
  }

  Day {
    opens,
    utc_offset,
    limits: parse_limits(file.limits),
    water: file.water,
    pulper: file.pulper,
    washer: file.washer,
    tanks: file.tanks,
    beds: file.beds,
    lots,
    open_until: file.open_until.map(text => parse_time("open_until", text, midnight)),
  }
}

fn bad(field: Str, reason: Str) -> BadDay { BadDay { reason: "\"{field}\": {reason}" } }

// The crew couldn't tell apart two names that differ only in case or in surrounding spaces.
fn check_names(field: Str, names: [Name]) {
  var seen = Set<Text>()
  for name in names {
    if not seen.add(unicode.name_key(name)) { fail bad(field, "two are named {name}") }
  }
}

fn parse_timestamp(text: Str) -> (Minute, time.Offset)? {
  (timestamp, offset) = time.Timestamp.parse_zoned(text) catch _ { return none }
  (try units.minute_of(timestamp.moment()), offset)
}

// A time of day is on the date that the mill opens.
fn parse_time(field: Str, text: Str, midnight: Int) -> Minute {
  minute = match time.TimeOfDay.parse(text) {
    some(clock) => Minute.of(midnight + clock.hour * 60 + clock.minute)
    none => parse_timestamp(text).map(zoned => zoned.0)
  }

  minute else fail bad(field, "must be a time such as 11:30, or one like `opens`")
}

fn parse_limits(entry: LimitsEntry) -> Limits {
  limits = Limits {
    pulp_within: parse_span("pulp_within", entry.pulp_within),
    ferment_at_least: parse_span("ferment_at_least", entry.ferment_at_least),
    ferment_at_most: parse_span("ferment_at_most", entry.ferment_at_most),
    spare: parse_span("spare", entry.spare),
  }

  if limits.ferment_at_least + limits.spare >= limits.ferment_at_most {
    fail bad("limits", "ferment_at_most must be more than ferment_at_least plus spare")
  }

  limits
}

fn parse_span(field: Str, text: Str) -> Span {
  if time.parse_duration(text) is some(duration) and duration.micros() % 60_000_000 == 0 {
    if Span.of(duration.micros() / 60_000_000) is some(span) { return span }
  }

  fail bad("limits.{field}", "must be whole minutes from 0m to 30d, such as 16h30m")
}
