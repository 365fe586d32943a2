import ./samples { UpTo9, example_day, load_of, pulp }

const ridge = 0
const creek = 1
const gate = 2
const hollow = 3

fn opened() -> Mill {
  day = example_day()
  Mill.new(day, day.opens)
}

test "a batch goes from the pulper to the beds, and takes its water on the way" {
  var mill = opened()
  start = mill.now
  mill.start_pulping(load_of(0, [(ridge, 400_000)]))
  expect mill.unpulped[ridge] == 262_500 and mill.free_drying_grams() == 650_000

  mill.advance_to(start + 40)
  mill.confirm(0, :pulp, mill.now)
  expect mill.reservoir.litres() == 1500 + 80 - 400

  mill.advance_to(start + 1000)
  mill.start_washing(0)
  expect not mill.is_tank_free(0)
  mill.advance_to(start + 1030)
  mill.confirm(0, :wash, mill.now)
  expect mill.is_tank_free(0) and mill.reservoir.litres() == 2000 - 800

  mill.confirm(0, :spread, mill.now)
  expect mill.batches[0].stage == :drying(start + 40, start + 1030, start + 1030)
}

test "a tank takes one variety, up to its size, and only when it's empty" {
  var mill = opened()
  expect mill.can_take(load_of(0, [(ridge, 310_000), (gate, 90_000)]))
  expect not mill.can_take(load_of(0, [(ridge, 310_001), (gate, 90_000)]))
  expect not mill.can_take(load_of(0, [(ridge, 1), (creek, 1)]))
  expect not mill.can_take(load_of(3, [(ridge, 1)])) and not mill.can_take(load_of(0, []))

  pulp(edit mill, [(ridge, 1)])
  expect not mill.can_take(load_of(0, [(gate, 1)]))
}

test "a load can't have more of a lot than is left, or need more drying space" {
  var mill = opened()
  expect not mill.can_take(load_of(0, [(gate, 90_000), (gate, 1)]))

  pulp(edit mill, [(ridge, 400_000)])
  pulp(edit mill, [(ridge, 262_500), (gate, 90_000)])
  var cramped = copy mill
  cramped.day.beds[1].grams = 352_500
  expect cramped.can_take(load_of(2, [(hollow, 200_000)]))
  expect not cramped.can_take(load_of(2, [(hollow, 200_001)]))
}

test "a load can't have any of a withdrawn lot" {
  var mill = opened()
  load = load_of(0, [(ridge, 1), (gate, 1)])
  mill.set_withdrawn(gate, true)
  expect not mill.can_take(load)
  mill.set_withdrawn(gate, false)
  expect mill.can_take(load)
}

test "a correction decides which lots can share a tank, and leaves the day as it was filed" {
  var mill = opened()
  mill.correct_variety(gate, "Typica")
  mill.correct_variety(gate, "Geisha")
  expect not mill.can_take(load_of(0, [(ridge, 1), (gate, 1)]))
  expect mill.can_take(load_of(0, [(creek, 1), (gate, 1)]))
  expect mill.day.lots[gate].corrections.map(correction => correction.was) == ["Caturra", "Typica"]
  expect mill.day.as_filed() == example_day()
}

// Takes the first batch, which is being pulped, through this many of its later stages.
fn Mill.move_on(edit self, stages: Int) {
  if stages >= 1 { @confirm(0, :pulp, @now) }
  @advance_to(@now + 960)
  if stages >= 2 { @start_washing(0) }
  if stages >= 3 { @confirm(0, :wash, @now) }
  if stages >= 4 { @confirm(0, :spread, @now) }
}

test "a lot that had its tank to itself can be corrected at any stage, and its batch stays put" {
  var mill = opened()
  mill.start_pulping(load_of(0, [(ridge, 400_000)]))
  mill.move_on(each(0..=4))

  before = copy mill
  mill.correct_variety(ridge, "Typica")
  expect mill.day.lots[ridge].variety == "Typica"
  expect mill.batches == before.batches and mill.unpulped == before.unpulped
}

test "a lot that has shared a tank keeps its variety at every stage, and doesn't bind other lots" {
  var mill = opened()
  mill.start_pulping(load_of(0, [(ridge, 1), (gate, 1)]))
  mill.move_on(each(0..=4))

  (before, lot) = (copy mill, each(ridge, gate))
  expect mill.correct_variety(lot, each("Geisha", "caturra")) fails :would_mix
  expect mill == before

  mill.correct_variety(lot, "Caturra")
  mill.correct_variety(creek, "Typica")
  expect mill.day.lots.map(each => each.corrections.size).sum() == 2
}

test "a confirmation has to match an open task" {
  var mill = opened()
  expect mill.confirm(0, :pulp, mill.now) fails :no_such_batch
  mill.start_pulping(load_of(0, [(ridge, 400_000)]))
  expect mill.confirm(0, :wash, mill.now) fails :not_awaited
  expect mill.confirm(0, :pulp, mill.now - 1) fails :before_issue

  mill.confirm(0, :pulp, mill.now)
  expect mill.confirm(0, :pulp, mill.now) fails :not_awaited
  expect mill.reservoir.litres() == 1100
}

test "a clock that goes back changes nothing" {
  var mill = opened()
  mill.advance_to(mill.now - 60)
  expect mill == opened()
}

type Happening = reading(UpTo9) | spring(UpTo9) | ends(is_wash: Bool) | is_confirmed(is_wash: Bool)

data Job { batch: Size, work: Work, litres: Int, ended: Minute? = none, is_confirmed: Bool = false }

// The real reservoir is followed minute by minute, while a pulping and a washing are both open.
test "however late the tasks are confirmed, the mill ends up with the water that's really there" (
  happenings: [(UpTo9, Happening); 8],
) {
  var mill = opened()
  pulp(edit mill, [(ridge, 400_000)])
  mill.advance_to(mill.now + 960)
  mill.start_washing(0)
  mill.start_pulping(load_of(1, [(gate, 90_000)]))

  var jobs = [Job { batch: 1, work: :pulp, litres: 90 }, Job { batch: 0, work: :wash, litres: 800 }]
  var drops = 2000 * 60, spring = 120
  ending: [Happening] = [:ends(false), :ends(true), :is_confirmed(false), :is_confirmed(true)]
  for (wait, happening) in happenings[..] + ending.map(each => (UpTo9(0), each)) {
    for _ in 0..=wait * 10 {
      mill.advance_to(mill.now + 1)
      drops = min(drops + spring, 2000 * 60)
    }

    match happening {
      :reading(level) => {
        drops = level * 220 * 60
        mill.set_water(level * 220)
      }
      :spring(flow) => {
        spring = flow * 101
        mill.set_spring(flow * 101)
      }
      :ends(is_wash) => {
        edit job = jobs[if is_wash { 1 } else { 0 }]
        if job.ended is none { drops = max(drops - job.litres * 60, 0) }
        job.ended = job.ended else mill.now
      }
      :is_confirmed(is_wash) => {
        edit job = jobs[if is_wash { 1 } else { 0 }]
        if job.ended is some(at) and not job.is_confirmed {
          mill.confirm(job.batch, job.work, at)
          job.is_confirmed = true
        }
      }
    }
  }

  expect mill.reservoir == Reservoir { capacity: 2000, drops, spring }
}
