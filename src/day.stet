// A day's lots, equipment and timing limits, and the farm's clocks. They start as the farmer's file
// gives them, and the lots then keep the crew's changes too. `Day.as_filed` leaves those out.
import time
import unicode
import zone
import ./units { Grams, Litres, Minute, Span, minutes_per_day }

pub type Name = Text where is_name(it), "can't be blank or have control characters"

fn is_name(text: Str) -> Bool {
  not text.is_blank() and text.char_list().all(c => not c.is_unsafe_to_print())
}

pub data Lot {
  name: Name,
  variety: Name,
  grams: Grams,
  picked: Minute,
  added: Minute? = none,               // when the crew typed it, if it isn't from the day's file
  weighings: List<Weighing> = [],      // These are oldest first, and `grams` is the latest weight.
  is_withdrawn: Bool = false,          // whether the part that isn't in batches is out of the plan
  corrections: List<Correction> = [],  // These are oldest first, and `variety` is the latest.
}

pub data Weighing { at: Minute, was: Grams }
pub data Correction { at: Minute, was: Name }

fn Lot.as_filed(self) -> Lot {
  Lot {
    ..self,
    variety: @corrections.first()?.was else @variety,
    grams: @weighings.first()?.was else @grams,
    weighings: [],
    is_withdrawn: false,
    corrections: [],
  }
}

// A fermentation tank or a drying bed.
pub data Place { name: Name, grams: Grams }

// The pulper or the washer. Each works on one batch at a time.
pub data Machine { grams_per_hour: Grams, litres_per_tonne: WaterUse }
pub type WaterUse = Int where 0 <= it <= 1_000_000

pub data Supply { reservoir_litres: Litres, litres: Litres, spring_litres_per_hour: Litres }
  where litres <= reservoir_litres, "has more litres than its reservoir holds"

// `spare` is how long before `ferment_at_most` a new batch's washing is planned to end, so that a
// small delay doesn't make its fermentation overlong.
pub data Limits { pulp_within: Span, ferment_at_least: Span, ferment_at_most: Span, spare: Span }

pub data Day {
  opens: Minute,
  utc_offset: UtcOffset,
  limits: Limits,
  water: Supply,
  pulper: Machine,
  washer: Machine,
  tanks: List<Place>,
  beds: List<Place>,
  lots: List<Lot>,
  open_until: Minute? = none,  // The day doesn't end before this, since more lots may come.
}

pub type UtcOffset = Int where -1440 < it < 1440

// The day as its file gave it, before the crew changed its lots.
pub fn Day.as_filed(self) -> Day {
  Day { ..self, lots: @lots.filter(lot => lot.added is none).map(lot => lot.as_filed()) }
}

pub fn Day.find_lot(self, name: Str) -> Size? {
  key = unicode.name_key(name)
  @lots.find_where(lot => unicode.name_key(lot.name) == key)
}

// A typed variety takes the other lots' spelling, unless they have two that differ only in case.
pub fn Day.spelling_of(self, variety: Name, corrected_lot: Size? = none) -> Name {
  var others = @lots.map(lot => lot.variety)
  if corrected_lot is some(lot) { _ = others.remove(lot) }

  key = unicode.name_key(variety)
  alike = others.filter(known => unicode.name_key(known) == key)
  if alike.first() is some(first) and alike.all(other => other == first) { first } else { variety }
}

// A machine's time and water are both rounded up.
pub fn Machine.minutes_for(self, grams: Int) -> Int { (grams * 60).ceil_div(@grams_per_hour) }

pub fn Machine.litres_for(self, grams: Int) -> Int {
  (grams * @litres_per_tonne).ceil_div(1_000_000)
}

// When the machine should be done with a load, if it starts as the task is issued.
pub fn Machine.due_time(self, grams: Int, issued: Int) -> Int { issued + @minutes_for(grams) }

pub fn Day.drying_grams(self) -> Int { @beds.sum(bed => bed.grams) }

// The time by which all of a lot has to have been pulped.
pub fn Limits.pulp_by(self, picked: Int) -> Int { picked + @pulp_within }
pub fn Day.pulp_by(self, lot: Size) -> Int { @limits.pulp_by(@lots[lot].picked) }

// Writes a time as the farm's clocks show it.
pub fn Day.clock(self, minute: Int) -> Text {
  zone.format("%b %d %H:%M", Moment.from_seconds((minute + @utc_offset) * 60))
}

// How long before `now` the farm's clocks last showed this time.
pub fn Day.minutes_since(self, shown: time.TimeOfDay, now: Minute) -> Int {
  (now + @utc_offset - shown.hour * 60 - shown.minute).floor_mod(minutes_per_day)
}

// A time that the crew typed, by the farm's clocks.
pub type When = at(time.TimeOfDay) | on(time.Date, time.TimeOfDay)

// A time without a date is when the clocks last showed it.
pub fn Day.minute_shown(self, when: When, now: Minute) -> Int {
  match when {
    :at(shown) => now - @minutes_since(shown, now)
    :on(date, shown) => date.at(shown).ms().floor_div(60_000) - @utc_offset
  }
}

// How much lies on a bed once `total` grams have been given out. The beds before it fill first.
pub spec fn Day.grams_on_bed(self, bed: Int, total: Int) -> Int {
  if bed < 0 or bed >= @beds.size { return 0 }
  min(max(total - @beds[..bed].sum(earlier => earlier.grams), 0), @beds[bed].grams)
}

// The beds are filled in order. Returns the grams that each gets of a batch, when `taken` grams
// have been given out before it.
pub fn Day.bed_shares(self, taken: Size, grams: Size) -> List<Int> {
  claim result.size == @beds.size
  claim if taken + grams <= @beds.sum(bed => bed.grams) { result.sum() == grams }
  claim every bed, share in result {
    share == @grams_on_bed(bed, taken + grams) - @grams_on_bed(bed, taken)
  }

  var shares = List<Int>(), to_skip: Int = taken, left: Int = grams
  for index, bed in @beds {
    invariant shares.size == index and shares.sum() + left == grams and to_skip >= 0 and left >= 0
    invariant to_skip + left == max(taken + grams - @beds[..index].sum(each => each.grams), 0)
    invariant to_skip == max(taken - @beds[..index].sum(each => each.grams), 0)

    skipped = min(to_skip, bed.grams)
    share = min(left, bed.grams - skipped)
    shares.push(share)
    to_skip -= skipped
    left -= share
  }

  shares
}
