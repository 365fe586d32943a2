// Plans the rest of the day. Coffee that's already in a tank is served first, and a lot is admitted
// only if all that's left of it can be pulped, washed in time and dried with what remains.
import ./day { Day }
import ./mill { Load, Mill, Portion }
import ./timetable { Slot, Timetable }
import ./units { Grams }
import ./washing { Rota, Turn }

// A load that hasn't been issued yet, and its times at the two machines.
pub data Run { load: Load, pulp: Slot, wash: Slot }

pub table Hold | reason: Str {
  drying_space | "not enough drying space"
  water        | "not enough water"
  equipment    | "no tank or machine free in time"
  too_late     | "past the limit for pulping"
}

pub data Plan {
  turns: List<Turn>,
  runs: List<Run>,     // These are in the order that they're pulped.
  holds: List<Hold?>,  // For each lot, why what's left of it isn't in the runs.
}

// A plan in the making.
data Draft {
  timetable: Timetable,
  tanks_free_at: List<Int>,
  drying_grams: Int,
  largest_batch: Int,
  unplanned: List<Int>,
  runs: List<Run> = [],
}

// Starts with no runs, and with the bookings of the coffee that's already in tanks.
fn Draft.new(mill: Mill, rota: Rota) -> Draft {
  Draft {
    timetable: rota.timetable,
    tanks_free_at: tanks_free_at(mill, rota.turns),
    drying_grams: mill.free_drying_grams(),
    largest_batch: largest_batch(mill.day),
    unplanned: List.filled_by(mill.unpulped.size, lot => mill.waiting_grams(lot)),
  }
}

spec fn grams_in(load: Load, lot: Int) -> Int {
  load.portions.sum(portion => if portion.lot == lot { portion.grams } else { 0 })
}

spec fn planned_grams(runs: [Run], lot: Int) -> Int { runs.sum(run => grams_in(run.load, lot)) }

// Whether what's left of a lot is all in the draft's runs, or all out of them.
spec fn is_all_or_nothing(draft: Draft, mill: Mill, lot: Int) -> Bool {
  draft.unplanned[lot] + planned_grams(draft.runs, lot) == mill.waiting_grams(lot)
    and (draft.unplanned[lot] == 0 or draft.unplanned[lot] == mill.waiting_grams(lot))
}

spec fn is_unmixed(day: Day, load: Load) -> Bool {
  every one in load.portions {
    every other in load.portions {
      day.lots.get(one.lot)?.variety == day.lots.get(other.lot)?.variety
    }
  }
}

pub fn plan(mill: Mill) -> Plan {
  claim result.turns == washing.rota(mill).turns
  claim every run in result.runs { is_unmixed(mill.day, run.load) }

  // The portions that a lot is divided into add up to all that's left of it, unless it's held.
  // A withdrawn lot is neither planned nor held.
  claim result.holds.size == mill.unpulped.size
  claim every lot, grams in mill.unpulped {
    if mill.day.lots[lot].is_withdrawn {
      planned_grams(result.runs, lot) == 0 and result.holds[lot] is none
    } else {
      planned_grams(result.runs, lot) == if result.holds[lot] is none { grams } else { 0 }
    }
  }

  rota = washing.rota(mill)
  var draft = Draft.new(mill, rota)
  var holds = List<Hold?>.filled(mill.unpulped.size, none)
  order = lots_in_order(mill)
  for position, lot in order {
    invariant draft.unplanned.size == mill.unpulped.size and holds.size == mill.unpulped.size
    invariant every done in order[..position] {
      draft.unplanned[done] == 0 or holds[done] is not none
    }

    invariant every each in 0..mill.unpulped.size { is_all_or_nothing(draft, mill, each) }

    if draft.unplanned[lot] == 0 { continue }
    holds[lot] = if mill.has_reached_limit(lot) {
      :too_late
    } else if draft.unplanned[lot] > draft.drying_grams {
      :drying_space
    } else if rota.is_short_of_water {
      :water
    } else if draft.with_lot(mill, lot) is some(admitted) {
      draft = admitted
      none
    } else if draft.needing_no_water(mill.day).with_lot(mill, lot) is not none {
      :water
    } else {
      :equipment
    }
  }

  // A lot that was held may since have found room in another's tank.
  holds =
    List.filled_by(holds.size, lot => if draft.unplanned[lot] == 0 { none } else { holds[lot] })
  Plan { turns: rota.turns, runs: draft.runs, holds }
}

// Lots that have been begun come first, and then those that were picked first.
spec fn may_go_before(mill: Mill, one: Int, other: Int) -> Bool {
  (some(first), some(second)) = (mill.day.lots.get(one), mill.day.lots.get(other)) else return false
  (is_first_begun, is_second_begun) =
    (mill.unpulped[one] < first.grams, mill.unpulped[other] < second.grams)
  if is_first_begun == is_second_begun { first.picked <= second.picked } else { is_first_begun }
}

fn lots_in_order(mill: Mill) -> List<Size> {
  claim every later, lot in result {
    every earlier in 0..later { may_go_before(mill, result[earlier], lot) }
  }

  claim every lot in 0..mill.day.lots.size { result.has(lot) }
  claim every lot in result { lot < mill.day.lots.size }

  lots = mill.day.lots
  List
    .filled_by(lots.size, lot => Size(lot))
    .sorted_by(lot => (not is_begun(mill, lot), lots[lot].picked))
}

fn is_begun(mill: Mill, lot: Size) -> Bool { mill.unpulped[lot] < mill.day.lots[lot].grams }

fn tanks_free_at(mill: Mill, turns: [Turn]) -> List<Int> {
  var free_at = List.filled(mill.day.tanks.size, Int(mill.now))
  for batch in mill.batches {
    if batch.stage is :washing(_, issued) {
      end = timetable.expected_end(mill.day.washer, batch.load.grams(), issued, mill.now)
      free_at[batch.load.tank] = end
    }
  }

  for turn in turns {
    free_at[mill.batches[turn.batch].load.tank] = turn.slot?.end else Int.max_value()
  }

  free_at
}

// However large its tank, a batch has to be washed between the two limits on fermentation, and
// neither machine can take more water at a time than the reservoir holds.
fn largest_batch(day: Day) -> Int {
  window = day.limits.ferment_at_most - day.limits.spare - day.limits.ferment_at_least
  washable = window * day.washer.grams_per_hour / 60
  thirstiest = max(day.pulper.litres_per_tonne, day.washer.litres_per_tonne)
  if thirstiest == 0 { return washable }
  min(washable, day.water.reservoir_litres * 1_000_000 / thirstiest)
}

// If a lot fits in this draft and not in the real one, water is what it lacks.
fn Draft.needing_no_water(self, day: Day) -> Draft {
  var waterless = day
  waterless.pulper.litres_per_tonne = 0
  waterless.washer.litres_per_tonne = 0
  Draft {
    ..self,
    timetable: @timetable.needing_no_water(),
    largest_batch: largest_batch(waterless),
  }
}

// Whether grams have only moved from `unplanned` into runs, and each lot but `host` moved whole.
spec fn Draft.has_planned_from(self, before: Draft, host: Int) -> Bool {
  @unplanned.size == before.unplanned.size and every lot, grams in before.unplanned {
    @unplanned[lot] + planned_grams(@runs, lot) == grams + planned_grams(before.runs, lot)
      and (@unplanned[lot] == grams
        or @unplanned[lot] == 0
        or (lot == host and 0 < @unplanned[lot] < grams))
  }
}

// What a search among the tanks found, and the size of the largest tank that it picked on the way,
// whether or not that worked out. The size is 0 if it picked none.
data Search<T> { found: T?, largest_picked: Int }

// Plans all that's left of a lot, if it can. A large batch needs its water all at once, so if every
// tank won't do, it's tried without the largest size, then without the next too, and so on.
fn Draft.with_lot(self, mill: Mill, lot: Size) -> Draft? {
  require lot < @unplanned.size
  proved require every run in @runs { is_unmixed(mill.day, run.load) }
  claim if result is some(after) {
    every run in after.runs { is_unmixed(mill.day, run.load) }
  }

  claim if result is some(after) {
    after.has_planned_from(self, lot) and after.unplanned[lot] <= 0
  }

  var smaller_than = Int.max_value()
  loop {
    Search { found, largest_picked } = @divided(mill, lot, smaller_than)
    if found is not none or largest_picked == 0 { return found }

    // Leaving out only sizes that it never picked would just repeat that try.
    smaller_than = largest_picked
  }
}

// Divides what's left of a lot among the tanks below a size. It finds nothing if any part of the
// lot can't be booked.
fn Draft.divided(self, mill: Mill, lot: Size, smaller_than: Int) -> Search<Draft> {
  require lot < @unplanned.size
  proved require every run in @runs { is_unmixed(mill.day, run.load) }
  claim if result.found is some(after) {
    every run in after.runs { is_unmixed(mill.day, run.load) }
  }

  claim if result.found is some(after) {
    after.has_planned_from(self, lot) and after.unplanned[lot] <= 0
  }

  var draft = copy self, largest_picked = 0
  while draft.unplanned[lot] > 0 {
    invariant draft.has_planned_from(self, lot)
    invariant every booked in draft.runs { is_unmixed(mill.day, booked.load) }

    next = draft.next_run(mill, lot, smaller_than)
    largest_picked = max(largest_picked, next.largest_picked)
    run = next.found else return Search { found: none, largest_picked }
    is_last = run.load.grams() == draft.unplanned[lot]
    draft.book(if is_last { draft.topped_up(mill, lot, run) } else { run })
  }

  Search { found: draft, largest_picked }
}

// Fills the room that a lot's last portion leaves with other lots of its variety. Each has to fit
// whole, and mustn't put off the pulping, or get ahead of a begun lot that's still to be planned.
fn Draft.topped_up(self, mill: Mill, host: Size, take run: Run) -> Run {
  proved require @is_portion_of(run.load, host)
  claim is_unmixed(mill.day, result.load)
  claim every lot, grams in @unplanned {
    grams_in(result.load, lot) == grams_in(old run.load, lot)
      or (grams_in(old run.load, lot) == 0 and grams_in(result.load, lot) == grams)
  }

  day = mill.day
  room = min(min(day.tanks[run.load.tank].grams, @largest_batch), @drying_grams)
  start = run.pulp.start
  order = lots_in_order(mill)
  position = order.find(host) else panic("every lot is in the order")
  begun_later = order[position + 1..].filter(lot => is_begun(mill, lot) and @unplanned[lot] > 0)
  for lot in order {
    invariant every portion in run.load.portions {
      day.lots.get(portion.lot)?.variety == day.lots.get(host)?.variety
    }

    if day.lots[lot].variety != day.lots[host].variety or run.load.grams_of(lot) > 0 { continue }
    grams = Grams.of(@unplanned[lot]) else continue
    if day.lots[lot].picked > start or run.load.grams() + grams > room { continue }
    if not is_begun(mill, lot) and begun_later.any(other => run.load.grams_of(other) == 0) { break }

    var load = copy run.load
    load.portions.push(Portion { lot, grams })
    if @first_run(day, load, start, start + 1) is some(fuller) { run = fuller }
  }

  run
}

spec fn Draft.is_portion_of(self, load: Load, lot: Int) -> Bool {
  load.portions is [portion]
    and portion.lot == lot
    and lot < @unplanned.size
    and portion.grams <= @unplanned[lot]
}

// Finds the earliest run for the lot's next portion. The best tank depends on which are empty, so
// it's chosen afresh each time that another is washed out.
fn Draft.next_run(self, mill: Mill, lot: Size, smaller_than: Int) -> Search<Run> {
  claim if result.found is some(run) { @is_portion_of(run.load, lot) }

  day = mill.day
  var from = max(max(mill.now, day.opens), Int(day.lots[lot].picked)), largest_picked = 0
  if @timetable.booked_until(:pulper) is some(end) { from = max(from, end) }
  while from < day.pulp_by(lot) {
    next_emptied = @tanks_free_at.filter(time => time > from).min() else day.pulp_by(lot)
    if @best_load(day, lot, from, smaller_than) is some(load) {
      largest_picked = max(largest_picked, day.tanks[load.tank].grams)
      found = @first_run(day, load, from, next_emptied)
      if found is not none { return Search { found, largest_picked } }
    }

    from = next_emptied
  }

  Search { found: none, largest_picked }
}

// Of the tanks that are empty at `time` and small enough, picks the one that takes the most of the
// lot, and of those the smallest.
fn Draft.best_load(self, day: Day, lot: Size, time: Int, smaller_than: Int) -> Load? {
  claim if result is some(load) { @is_portion_of(load, lot) }

  wanted = min(@unplanned[lot], @largest_batch)
  tank = try List
    .filled_by(day.tanks.size, index => Size(index))
    .filter(index => @tanks_free_at[index] <= time and day.tanks[index].grams < smaller_than)
    .min_by(index => (-min(day.tanks[index].grams, wanted), day.tanks[index].grams))
  grams = try Grams.of(min(day.tanks[tank].grams, wanted))
  Load { tank, portions: [Portion { lot, grams }] }
}

// Finds the first times for a load whose pulping starts in `from..before`. Its pulping is put off
// for as long as its washing would come too late.
fn Draft.first_run(self, day: Day, load: Load, from: Int, before: Int) -> Run? {
  claim if result is some(run) { run.load == load }

  grams = load.grams()
  pulp_by = try load.portions.map(portion => day.pulp_by(portion.lot)).min()
  longest = day.limits.ferment_at_most - day.limits.spare
  var start = from
  while start < before {
    pulp = try @timetable.find(:pulper, grams, start, pulp_by)
    if pulp.start >= before { break }

    var trial = copy @timetable
    trial.book(:pulper, grams, pulp)
    wash = try trial.find(:washer, grams, pulp.end + day.limits.ferment_at_least, pulp_by + longest)
    minutes_over = wash.end - pulp.end - longest
    if minutes_over <= 0 { return Run { load, pulp, wash } }
    start = pulp.start + minutes_over
  }

  none
}

fn Draft.book(edit self, take run: Run) {
  claim @runs == old @runs + [old run] and @unplanned.size == old @unplanned.size
  claim every lot, grams in old @unplanned {
    @unplanned[lot] == grams - grams_in(old run.load, lot)
  }

  grams = run.load.grams()
  @timetable.book(:pulper, grams, run.pulp)
  @timetable.book(:washer, grams, run.wash)
  @tanks_free_at[run.load.tank] = run.wash.end
  @drying_grams -= grams
  @unplanned = List.filled_by(@unplanned.size, lot => @unplanned[lot] - run.load.grams_of(lot))
  @runs.push(run)
}
