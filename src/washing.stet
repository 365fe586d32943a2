// Gives each batch that's waiting in a tank its turn at the washer.
import ./mill { Batch, Mill }
import ./timetable { Slot, Timetable, expected_end }
import ./units { minutes_per_day }

// Water that's further off than this, after a batch's limit, counts as never coming.
const horizon = 30 * minutes_per_day

// `limit` is when the batch's fermentation becomes overlong. It has no slot if no water is in
// sight.
pub data Turn { batch: Size, limit: Int, slot: Slot? }

pub fn Turn.minutes_over(self) -> Int? { max((try @slot).end - @limit, 0) }

// Whether both are timely, both overlong, or both without water in sight.
pub fn Turn.is_as_timely_as(self, other: Turn) -> Bool {
  @minutes_over()?.sign() == other.minutes_over()?.sign()
}

// Whether they're as timely as each other, and start less than an hour apart.
pub fn Turn.is_near(self, other: Turn) -> Bool {
  if (@slot, other.slot) is (some(own), some(theirs)) and (own.start - theirs.start).abs() >= 60 {
    return false
  }

  @is_as_timely_as(other)
}

pub data Rota {
  turns: List<Turn> = [],
  timetable: Timetable,
  // Whether some batch has no turn, or will be overlong for want of water.
  is_short_of_water: Bool = false,
}

data Waiting { batch: Size, grams: Int, ready: Int, limit: Int }

// One for a batch that has yet to be sent to the washer, and none for any other.
spec fn turns_owed(batches: [Batch], index: Int) -> Int {
  if batches.get(index)?.stage is some(:pulping(_) | :fermenting(_)) { 1 } else { 0 }
}

pub fn rota(mill: Mill) -> Rota {
  claim every batch: Int {
    result.turns.count(turn => turn.batch == batch) == turns_owed(mill.batches, batch)
  }

  (queue, under_way) = (waiting_batches(mill), Timetable.new(mill))
  var best = least_harmful(queue, under_way)

  // A batch that only waits for the washer may be behind one that waited for water.
  if best.harm() != (0, 0) and not best.is_short_of_water {
    best.is_short_of_water = least_harmful(queue, under_way.needing_no_water()).harm() < best.harm()
  }

  best
}

// Batches are washed oldest first. But one that will be overlong anyway gives way to those that
// can still be saved, if that does less harm in all.
fn least_harmful(queue: [Waiting], under_way: Timetable) -> Rota {
  oldest_first = book_all(queue, under_way, late_ones_last: false)
  if oldest_first.harm() == (0, 0) { return oldest_first }

  savable_first = book_all(queue, under_way, late_ones_last: true)
  if savable_first.harm() < oldest_first.harm() { savable_first } else { oldest_first }
}

// The number of batches without a turn, and then the others' overlong minutes.
fn Rota.harm(self) -> (Int, Int) {
  (@turns.count(turn => turn.slot is none), @turns.filter_map(turn => turn.minutes_over()).sum())
}

fn waiting_batches(mill: Mill) -> List<Waiting> {
  claim every batch: Int {
    result.count(waiting => waiting.batch == batch) == turns_owed(mill.batches, batch)
  }

  limits = mill.day.limits
  var queue = List<Waiting>()
  for index, batch in mill.batches {
    grams = batch.load.grams()
    pulped: Int = match batch.stage {
      :pulping(issued) => expected_end(mill.day.pulper, grams, issued, mill.now)
      :fermenting(since) => since
      :washing(_, _) | :spreading(_, _) | :drying(_, _, _) => continue
    }

    ready = max(pulped + limits.ferment_at_least, mill.now)
    queue.push(Waiting { batch: index, grams, ready, limit: pulped + limits.ferment_at_most })
  }

  queue  // There's one pulper, so the batches are already oldest first.
}

fn book_all(queue: [Waiting], under_way: Timetable, late_ones_last: Bool) -> Rota {
  claim every batch: Int {
    result.turns.count(turn => turn.batch == batch) == queue.count(each => each.batch == batch)
  }

  var booked = Rota { timetable: under_way }, put_off = List<Waiting>()
  for index, waiting in queue {
    invariant every batch: Int {
      booked.turns.count(turn => turn.batch == batch) + put_off.count(each => each.batch == batch)
        == queue[..index].count(each => each.batch == batch)
    }

    turn = booked.first_turn(waiting)
    if late_ones_last and turn.minutes_over() != 0 {
      put_off.push(waiting)
    } else {
      booked.add(waiting, turn)
    }
  }

  for index, waiting in put_off {
    invariant every batch: Int {
      booked.turns.count(turn => turn.batch == batch)
          + put_off[index..].count(each => each.batch == batch)
        == queue.count(each => each.batch == batch)
    }

    booked.add(waiting, booked.first_turn(waiting))
  }

  booked.turns.sort_by(turn => turn.batch)
  booked
}

fn Rota.first_turn(self, waiting: Waiting) -> Turn {
  until = max(waiting.limit, waiting.ready) + horizon
  slot = @timetable.find(:washer, waiting.grams, waiting.ready, until)
  Turn { batch: waiting.batch, limit: waiting.limit, slot }
}

fn Rota.add(edit self, waiting: Waiting, turn: Turn) {
  claim @turns == old @turns + [turn]

  @turns.push(turn)
  slot = turn.slot else {
    @is_short_of_water = true
    return
  }

  waits_for_water = slot.start > @timetable.first_gap(:washer, waiting.grams, waiting.ready)
  if waits_for_water and slot.end > turn.limit { @is_short_of_water = true }
  @timetable.book(:washer, waiting.grams, slot)
}
