// Bookings of the pulper, the washer and the water that they share.
import ./day { Machine }
import ./mill { Mill }
import ./water { Draw, Forecast }

pub data Slot { start: Int, end: Int }

pub type Station = pulper | washer

// A machine's bookings are in time order, and don't overlap.
data Diary { machine: Machine, slots: List<Slot> = [] }

pub type Timetable { water: Forecast, pulper: Diary, washer: Diary }

// Starts with just the tasks that are under way.
pub fn Timetable.new(mill: Mill) -> Timetable {
  var timetable = Timetable {
    water: Forecast.new(mill.now, mill.reservoir),
    pulper: Diary { machine: mill.day.pulper },
    washer: Diary { machine: mill.day.washer },
  }

  for batch in mill.batches {
    match batch.stage {
      :pulping(issued) => timetable.add_under_way(:pulper, batch.load.grams(), issued, mill.now)
      :washing(_, issued) => timetable.add_under_way(:washer, batch.load.grams(), issued, mill.now)
      :fermenting(_) | :spreading(_, _) | :drying(_, _, _) => {}
    }
  }

  timetable
}

// Returns the same bookings, but any that are added take no water.
pub fn Timetable.needing_no_water(self) -> Timetable {
  var waterless = self
  waterless.pulper.machine.litres_per_tonne = 0
  waterless.washer.machine.litres_per_tonne = 0
  waterless
}

// When a task that's under way is expected to end. An overdue one may end at any minute.
pub fn expected_end(machine: Machine, grams: Int, issued: Int, now: Int) -> Int {
  due = machine.due_time(grams, issued)
  if now <= due { due } else { now + 1 }
}

fn Timetable.diary(self, station: Station) -> edit Diary {
  match station {
    :pulper => @pulper
    :washer => @washer
  }
}

fn Timetable.add_under_way(edit self, station: Station, grams: Int, issued: Int, now: Int) {
  machine = @diary(station).machine
  end = expected_end(machine, grams, issued, now)
  @diary(station).add(Slot { start: issued, end })
  @water.add_under_way(end, machine.litres_for(grams))
}

// Returns the end of the machine's last booking, if it has any.
pub fn Timetable.booked_until(self, station: Station) -> Int? { @diary(station).slots.last()?.end }

// Returns the first start at which the machine is free for long enough, with or without water.
pub fn Timetable.first_gap(self, station: Station, grams: Int, from: Int) -> Int {
  diary = @diary(station)
  minutes = diary.machine.minutes_for(grams)
  var start = from
  for slot in diary.slots {
    if start + minutes <= slot.start { break }
    start = max(start, slot.end)
  }

  start
}

// Returns the first slot between `from` and `until` that has both the machine and the water, and
// that disturbs no booking.
pub fn Timetable.find(self, station: Station, grams: Int, from: Int, until: Int) -> Slot? {
  machine = @diary(station).machine
  minutes = machine.minutes_for(grams)
  var start = from
  loop {
    gap = @first_gap(station, grams, start)
    draw = Draw { start: gap, end: gap + minutes, litres: machine.litres_for(grams) }
    start = try @water.earliest_start(draw, until - minutes)
    if start == gap { return Slot { start, end: start + minutes } }
  }
}

pub fn Timetable.book(edit self, station: Station, grams: Int, slot: Slot) {
  litres = @diary(station).machine.litres_for(grams)
  @diary(station).add(slot)
  @water.promise(Draw { start: slot.start, end: slot.end, litres })
}

fn Diary.add(edit self, slot: Slot) {
  @slots.insert(@slots.partition_point(other => other.start <= slot.start), slot)
}
