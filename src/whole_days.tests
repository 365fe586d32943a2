// Plays generated days on a model of the farm, which has its own reservoir and its own tanks. The
// days are short and cramped, so that lots compete for everything.
import json
import ./day { Day, Limits, Lot, Machine, Place, Supply }
import ./mill { Work }
import ./planner
import ./record
import ./samples { UpTo9 }
import ./units { Grams, length, weight }
import ./washing
import ./worker { Worker }

data Sketch {
  lots: [(UpTo9, UpTo9, Bool); 5],
  tanks: [UpTo9; 3],
  drying: UpTo9,
  litres: UpTo9,
  room: UpTo9,
  spring: UpTo9,
  pulper_thirst: UpTo9,
  washer_thirst: UpTo9,
  pulp_within: UpTo9,
  shortest: UpTo9,
  window: UpTo9,
}

fn Sketch.day(self) -> Day {
  var lots = List<Lot>(), tanks = List<Place>()
  for index, (size, picked, is_geisha) in @lots {
    variety = if is_geisha { "Geisha" } else { "Caturra" }
    lots.push(Lot { name: "L{index}", variety, grams: 1 + size * 1700, picked: picked * 2 })
  }

  for index, size in @tanks {
    tanks.push(Place { name: "T{index}", grams: 2000 + size * 1000 })
  }

  Day {
    opens: 0,
    utc_offset: 0,
    limits: Limits {
      pulp_within: 20 + @pulp_within * 10,
      ferment_at_least: @shortest * 5,
      ferment_at_most: @shortest * 5 + 5 + @window * 4,
      spare: 0,
    },
    water: Supply {
      reservoir_litres: 10 + @litres * 5 + @room * 5,
      litres: 10 + @litres * 5,
      spring_litres_per_hour: @spring * 11,
    },
    pulper: Machine { grams_per_hour: 90_000, litres_per_tonne: @pulper_thirst * 200 },
    washer: Machine { grams_per_hour: 60_000, litres_per_tonne: @washer_thirst * 400 },
    tanks,
    beds: [Place { name: "B0", grams: 9000 }, Place { name: "B1", grams: 1 + @drying * 5000 }],
    lots,
  }
}

data Job { work: Work, batch: Int, ends: Int, litres: Int }

// `drops` are sixtieths of a litre.
type Farm {
  worker: Worker,
  saved: Text = "",  // the worker as it was when it last spoke
  lots: List<Lot>,   // as the crew knows them
  now: Int = 0,
  drops: Int,
  spring: Int,
  jobs: List<Job> = [],
  pulped_at: Map<Int, Int> = Map(),
  washed_at: Map<Int, Int> = Map(),
  turns: Map<Int, Text> = Map(),  // as they were last told
  coffee: Map<Int, List<Share>> = Map(),
  batch_in: Map<Text, Int> = Map(),  // for each tank that isn't empty
  on_beds: Map<Text, Int> = Map(),
  delay: Int = 0,  // how much longer than expected a task takes
}

fn Farm.new(day: Day) -> Farm {
  drops = day.water.litres * 60
  Farm {
    worker: Worker.new(day, 0),
    lots: day.lots,
    drops,
    spring: day.water.spring_litres_per_hour,
  }
}

fn Farm.step(edit self, line: Str? = none) {
  said = @worker.step(@now, line)
  @follow(said)
}

// Starts a new worker from what was saved. It has to repeat just the tasks that the crew is doing.
fn Farm.cut_power(edit self) {
  @worker = json.try_decode<Worker>(@saved) else panic("a saved day reads back")
  lines = @worker.begin(@now).lines().map(line => "{line}")
  repeated = lines.filter(line => line.starts_with("Still open"))
  expect repeated
      .filter_map(line => line.cut_text("Then type: ").1.map(reply => "{reply}"))
      .sorted()
    == @jobs.map(job => "{job.work.confirmation} {job.batch}").sorted()
  @follow(lines[repeated.size..].join("\n"))
}

fn Farm.follow(edit self, said: Str) {
  for line in said.lines() { @note_turn(line) }
  @check_turns()
  if said.is_empty() { return }
  @saved = json.encode(@worker)
  @check_overlong_in_record()
  @check_plan()
  expect not said.contains("Refused") and not said.contains("Not understood")
  for order in said.lines() {
    reply = order.cut_text("Then type: ").1 else continue
    (word, some(number)) = reply.cut(' ') else panic("a reply has two words")
    work = Work.all.first_where(each => each.confirmation == word) else panic("it names a task")
    @begin(work, number.to_int() else panic("it has a number"), order)
  }
}

// Only a start shows this crew the plan, whose rows read as in "1  T0  done  Jan 01 00:30  2 kg …".
fn Farm.note_turn(edit self, line: Str) {
  cells = line.split_text("  ").map(cell => cell.trim()).filter(cell => not cell.is_empty())
  (batch, turn) = if cells is [number, _, "done", shown, _] {
    (number, shown)
  } else if line.cut_text(" Its washing turn: ") is (done, some(shown)) {
    (text_between(done, "] Batch ", " "), shown.trim_suffix("."))
  } else if line.contains("] Revised washing turn") {
    (text_between(line, "for batch ", ":"), text_between(line, ": ", " (was "))
  } else {
    return
  }

  @turns[batch.to_int() else panic("it's a batch")] = turn
}

fn text_between(text: Str, from: Str, to: Str) -> Str {
  (text.cut_text(from).1 else panic("it's there")).cut_text(to).0
}

// Reads when a turn such as "Jan 02 03:10, overlong by 5m" starts. It's none if there's no water.
fn read_start(turn: Str) -> Int? {
  [month, day, clock] = turn.cut(',').0.words().list() else return none
  (hour, minute) = clock.cut(':')
  days = (try ["Jan", "Feb"].find(month)) * 31 + (try day.to_int()) - 1
  (days * 24 + (try hour.to_int())) * 60 + (try (try minute).to_int())
}

// In every minute, the crew knows each waiting batch's turn to within an hour, and whether it's in
// time.
fn Farm.check_turns(self) {
  for turn in washing.rota(@worker.mill).turns {
    if not @pulped_at.has(turn.batch + 1) { continue }
    told = @turns.get(turn.batch + 1) else panic("it was given a turn")
    expect told.contains("overlong") == (turn.slot is some(own) and own.end > turn.limit)
    match turn.slot {
      some(slot) => expect read_start(told) is some(start) and (slot.start - start).abs() < 60
      none => expect told == "no water in sight"
    }
  }
}

// At any stage, the record lists just the batches that have fermented too long, and by how much.
fn Farm.check_overlong_in_record(self) {
  text = record.text(@worker)
  for batch, pulped in @pulped_at {
    over = (@washed_at.get(batch) else @now) - pulped - @worker.mill.day.limits.ferment_at_most
    listed = text.cut_text("  Batch {batch}, by ").1
    expect (listed is not none) == (over > 0)
    if listed is some(rest) { expect rest.starts_with("{length(over)}: ") }
  }
}

// The claims don't say that a planned load's tank is empty by then, or that its cherry is fresh.
fn Farm.check_plan(self) {
  (mill, plan) = (@worker.mill, planner.plan(@worker.mill))
  for index, run in plan.runs {
    (tank, start) = (run.load.tank, run.pulp.start)
    expect plan.runs[..index].all(earlier => earlier.load.tank != tank or earlier.wash.end <= start)
    for turn in plan.turns {
      if mill.batches[turn.batch].load.tank == tank {
        expect turn.slot is some(slot) and slot.end <= start
      }
    }

    for portion in run.load.portions {
      picked = mill.day.lots[portion.lot].picked
      expect picked <= start and run.pulp.end <= picked + mill.day.limits.pulp_within
    }
  }
}

// Reads the weight that the text starts with, such as "1.7 kg".
fn read_grams(text: Str) -> Int {
  (kilos, decimals) = text.cut(' ').0.cut('.')
  "{kilos}{(decimals else "").pad_end(3, '0')}".to_int() else panic("it's a weight")
}

data Share { lot: Size, grams: Int }

// Reads the coffee in an order, such as "[Jan 01 00:00] PULP 2 kg of L0 + 1.7 kg of L3 (Geisha) …".
fn read_shares(lots: [Lot], work: Work, order: Str) -> List<Share> {
  rest = order.cut_text("] {work.name.upper_ascii()} ").1 else panic("it names its task")
  rest.cut_text(" (").0.split_text(" + ").map(part => {
    lot = lots.find_where(each => part.ends_with(" of {each.name}")) else panic("it's a lot")
    Share { lot, grams: read_grams(part) }
  })
}

// Returns the total that the order puts on the beds.
fn Farm.spread(edit self, order: Str) -> Int {
  var total = 0
  for bed in @worker.mill.day.beds {
    grams = read_grams(order.cut_text(" {bed.name} (").1 else continue)
    edit on_bed = @on_beds.get_or_insert(bed.name, 0)
    on_bed += grams
    expect on_bed <= bed.grams
    total += grams
  }

  total
}

// What the crew hasn't been told to pulp of a lot.
fn Farm.rest_of(self, lot: Size) -> Int {
  shares = @coffee.values().flat_map(each => each)
  @lots[lot].grams - shares.filter(share => share.lot == lot).sum(share => share.grams)
}

// Each lot that goes to the pulper is really there, and the beds have room for all its rest.
fn Farm.check_lots_pulped(self, shares: [Share]) {
  expect shares.all(share => not @lots[share.lot].is_withdrawn and @rest_of(share.lot) >= 0)
  pulped = @coffee.values().flat_map(each => each).sum(share => share.grams)
  expect pulped + shares.sum(share => @rest_of(share.lot))
    <= @worker.mill.day.beds.sum(bed => bed.grams)
}

// Checks that a task can really be done. Like a crew, it goes by the order's words, and not by the
// worker's state.
fn Farm.begin(edit self, work: Work, batch: Int, order: Str) {
  day = @worker.mill.day
  shares = read_shares(@lots, work, order)
  grams = shares.sum(share => share.grams)
  expect @coffee.get(batch) == if work is :pulp { none } else { some(shares) }
  expect shares.all(share => order.contains(" ({@lots[share.lot].variety}) "))
  @coffee[batch] = shares
  if work is :spread {
    expect @spread(order) == grams
    return @jobs.push(Job { work, batch, ends: @now + 1, litres: 0 })
  }

  expect @jobs.all(job => job.work != work)
  tank = day.tanks.first_where(each => order.contains(" {each.name}, ")) else panic("it has a tank")
  if work is :pulp {
    expect not @batch_in.has(tank.name) and grams <= tank.grams
    @batch_in[tank.name] = batch
    @check_lots_pulped(shares)
    lots = shares.map(share => @lots[share.lot])
    expect Set.of(lots.map(lot => lot.variety)).size == 1
    expect lots.all(lot => lot.picked <= @now < lot.picked + day.limits.pulp_within)
  } else {
    expect @batch_in.get(tank.name) == batch
    expect @now - (@pulped_at.get(batch) else panic("it was pulped")) >= day.limits.ferment_at_least
  }

  machine = if work is :pulp { day.pulper } else { day.washer }
  litres = (grams * machine.litres_per_tonne + 999_999) / 1_000_000
  expect order.contains("using {litres} L")
  expect litres == 0 or (litres + @jobs.sum(job => job.litres)) * 60 <= @drops
  minutes = (grams * 60 + machine.grams_per_hour - 1) / machine.grams_per_hour
  @jobs.push(Job { work, batch, ends: @now + minutes + @delay, litres })
}

// A task's water is drawn at its end, which wastes the most of the spring.
fn Farm.pass_minute(edit self) {
  @now += 1
  @drops = min(@drops + @spring, @worker.mill.day.water.reservoir_litres * 60)
  while @jobs.find_where(job => job.ends <= @now) is some(index) {
    job = @jobs.remove(index)
    @drops = max(@drops - job.litres * 60, 0)
    if job.work is :pulp { @pulped_at[job.batch] = @now }
    if job.work is :wash {
      @washed_at[job.batch] = @now
      @batch_in.retain((_, batch) => batch != job.batch)
    }

    @step("{job.work.confirmation} {job.batch}")
  }

  @step()
}

// Plays the day out, checks its totals and its record, and returns how many batches were overlong.
fn Farm.finish(edit self) -> Int {
  while not @worker.is_finished() {
    expect @now < 5000
    @pass_minute()
  }

  mill = @worker.mill
  shares = @coffee.values().flat_map(each => each)
  expect shares.sum(share => share.grams) <= mill.day.beds.sum(bed => bed.grams)
  expect mill.unpulped == List.filled_by(@lots.size, lot => @rest_of(lot))
  for lot in @lots {
    expect record.text(@worker).contains("{lot.name}: {weight(lot.grams)} of {lot.variety},")
  }

  for _, batch in @coffee {
    expect Set.of(batch.map(share => @lots[share.lot].variety)).size == 1
  }

  // Each lot that's left has a reason.
  expect record.text(@worker).count(" not pulped: ") == mill.unpulped.count(grams => grams > 0)

  var overlong = 0
  for batch, washed in @washed_at {
    pulped = @pulped_at.get(batch) else panic("it was pulped")
    is_overlong = washed - pulped > mill.day.limits.ferment_at_most
    expect record.text(@worker).contains("  Batch {batch}, by ") == is_overlong
    if is_overlong { overlong += 1 }
  }

  expect @washed_at.size == mill.batches.size
  overlong
}

test "with a punctual crew and a steady spring, no lot is left half done or ferments too long" (
  sketch: Sketch,
) {
  var farm = Farm.new(sketch.day())
  farm.step()
  expect farm.finish() == 0
  for index, lot in sketch.day().lots {
    expect farm.worker.mill.unpulped[index] == 0 or farm.worker.mill.unpulped[index] == lot.grams
  }
}

test "power cuts change nothing in the day's record" (sketch: Sketch, waits: [UpTo9; 8]) {
  var steady = Farm.new(sketch.day())
  steady.follow(steady.worker.begin(0))
  var cut = copy steady
  for wait in waits {
    for _ in 0..wait * 2 {
      if not cut.worker.is_finished() { cut.pass_minute() }
    }

    cut.cut_power()
  }

  expect cut.finish() == steady.finish() and record.text(cut.worker) == record.text(steady.worker)
}

type Mishap = leak_to(UpTo9) | spring_of(UpTo9) | delay_of(Delay) | power_cut
type Delay = Int where -3 <= it <= 30

fn Farm.suffer(edit self, mishap: Mishap) {
  match mishap {
    :leak_to(litres) => {
      @drops = litres * 60
      @step("water {litres}")
    }
    :spring_of(flow) => {
      @spring = flow * flow
      @step("spring {@spring}")
    }
    :delay_of(minutes) => @delay = minutes
    :power_cut => @cut_power()
  }
}

test "whatever goes wrong, every task can be done and the record is true" (
  sketch: Sketch,
  mishaps: [(UpTo9, Mishap); 6],
) {
  var farm = Farm.new(sketch.day())
  farm.follow(farm.worker.begin(0))
  for (wait, mishap) in mishaps {
    for _ in 0..wait * 2 { farm.pass_minute() }
    farm.suffer(mishap)
  }

  farm.spring = 60
  farm.step("spring 60")
  _ = farm.finish()
}

type News =
  | arrives(size: UpTo9, picked: UpTo9, is_geisha: Bool)
  | weighs(lot: UpTo9, size: UpTo9)
  | corrected(lot: UpTo9, is_geisha: Bool)
  | withdrawn(lot: UpTo9, is_withdrawn: Bool)
  | mishap(Mishap)

// The crew expects a refusal just when its own books call for one, and then nothing changes.
fn Farm.expect_refusal(edit self, line: Str) {
  before = copy @worker
  expect @worker.step(@now, line).contains("Refused: ") and @worker == before
}

fn Farm.tell(edit self, news: News) {
  pulp_within = @worker.mill.day.limits.pulp_within
  match news {
    :arrives(size, when, is_geisha) => {
      (name, variety) = ("L{@lots.size}", if is_geisha { "Geisha" } else { "Caturra" })
      picked = max(@now + 10 - when * 5, 0)
      shown = "1970-01-01 {(picked / 60).zero_pad(2)}:{(picked % 60).zero_pad(2)}"
      line = "lot {name}, {variety}, {1 + size}, {shown}"
      if @now >= picked + pulp_within { return @expect_refusal(line) }
      @lots.push(Lot { name, variety, grams: (1 + size) * 1000, picked })
      @step(line)
    }
    :weighs(number, size) => {
      (lot, grams) = (number % @lots.size, Grams((1 + size * 2) * 1000))
      line = "weigh l{lot} {grams / 1000}"
      if grams < @lots[lot].grams - @rest_of(lot) { return @expect_refusal(line) }
      @lots[lot].grams = grams
      @step(line)
    }
    :corrected(number, is_geisha) => {
      (lot, variety) = (number % @lots.size, if is_geisha { "Geisha" } else { "Caturra" })
      line = "variety l{lot}, {variety}"
      companions = @coffee.values()
        .filter(shares => shares.any(share => share.lot == lot))
        .flat_map(shares => shares.filter(share => share.lot != lot))
      if companions.any(share => @lots[share.lot].variety != variety) {
        return @expect_refusal(line)
      }

      @lots[lot].variety = variety
      @step(line)
    }
    :withdrawn(number, is_withdrawn) => {
      lot = number % @lots.size
      line = "{if is_withdrawn { "withdraw" } else { "restore" }} l{lot}"
      if @rest_of(lot) == 0 or @now >= @lots[lot].picked + pulp_within {
        return @expect_refusal(line)
      }

      @lots[lot].is_withdrawn = is_withdrawn
      @step(line)
    }
    :mishap(mishap) => @suffer(mishap)
  }
}

test "however the lots change, every task can be done and the record is true" (
  sketch: Sketch,
  day_of_news: [(UpTo9, News); 12],
) {
  day = Day { ..sketch.day(), open_until: 120 }
  var farm = Farm.new(day)
  farm.follow(farm.worker.begin(0))
  for (wait, news) in day_of_news {
    for _ in 0..wait { farm.pass_minute() }
    farm.tell(news)
  }

  farm.spring = 60
  farm.step("spring 60")
  _ = farm.finish()
  expect farm.worker.mill.day.as_filed() == day
  expect record.text(farm.worker).count("not pulped: withdrawn")
    == List
      .filled_by(farm.lots.size, lot => farm.lots[lot].is_withdrawn and farm.rest_of(lot) > 0)
      .count(is_shown => is_shown)
}
