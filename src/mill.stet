// Where every gram of the day's coffee is, and how much water there is. A Mill only changes by its
// own methods. The Worker holds one, beside its memory of what the crew was told.
part mill/confirming

import json { Json }
import ./day { Correction, Day, Lot, Machine, Name, Weighing, When }
import ./ledger { Change, Ledger }
import ./units { Grams, Litres, Minute, minutes_per_day }
import ./water { Reservoir }

// Lots, tanks and batches are referred to by their positions in their lists.
pub data Portion { lot: Size, grams: Grams }

// What goes into a tank at one filling.
pub data Load { tank: Size, portions: List<Portion> }

pub fn Load.grams(self) -> Int { @portions.sum(portion => portion.grams) }

pub fn Load.grams_of(self, lot: Size) -> Int {
  @portions.sum(portion => if portion.lot == lot { portion.grams } else { 0 })
}

fn Load.is_shared_by(self, lot: Size) -> Bool {
  @portions.any(portion => portion.lot == lot) and @portions.any(portion => portion.lot != lot)
}

// A load whose pulping has been issued. It stays together from there to the beds.
pub data Batch { load: Load, stage: Stage }

// Fermentation runs from `pulped` to `washed`, which are the times that the crew confirmed.
pub type Stage =
  | pulping(issued: Minute)
  | fermenting(pulped: Minute)
  | washing(pulped: Minute, issued: Minute)
  | spreading(pulped: Minute, washed: Minute)
  | drying(pulped: Minute, washed: Minute, spread: Minute)

pub fn Batch.is_in_tank(self) -> Bool { @stage is :pulping(_) | :fermenting(_) | :washing(_, _) }

// The tasks that the crew is given, and the word that confirms each.
pub table Work | confirmation: Str {
  pulp         | "pulped"
  wash         | "washed"
  spread       | "spread"
}

// Spreading is done by hand, and takes no water.
pub fn Work.machine(self, day: Day) -> Machine? {
  match self {
    :pulp => day.pulper
    :wash => day.washer
    :spread => none
  }
}

pub data OpenTask { work: Work, issued: Minute }

pub fn Batch.open_task(self) -> OpenTask? {
  match @stage {
    :pulping(issued) => OpenTask { work: :pulp, issued }
    :washing(_, issued) => OpenTask { work: :wash, issued }
    :spreading(_, washed) => OpenTask { work: :spread, issued: washed }
    :fermenting(_) | :drying(_, _, _) => none
  }
}

pub table Refusal | reason: Str {
  no_such_batch   | "there's no such batch"
  not_awaited     | "that batch has no such task open"
  before_issue    | "that's before the task was issued"
  before_shortest | "that's before its shortest fermentation was over"
  not_yet         | "that time hasn't come yet"
  needs_date      | "that task is a day old or more, so put the date first, as YYYY-MM-DD HH:MM"
  overfull        | "that's more than the reservoir holds"
  name_taken      | "that name is taken"
  past_limit      | "that lot is past the limit for pulping"
  no_such_lot     | "there's no such lot"
  below_issued    | "more than that has gone to the pulper"
  nothing_to_pulp | "nothing of that lot can still be pulped"
  would_mix       | "that would put two varieties in one tank"
}

// A typed date is beyond the range of a Minute.
pub data TimeOutOfRange {}

// `ledger` rules the water. `reservoir` is what the ledger comes to at `now`, and is kept so that a
// plan needn't work it out. It's rebuilt from the ledger whenever a task's water is taken out. A
// day that was saved before ledgers were kept opens one from its reservoir, at its next change.
pub type Mill {
  pub readonly day: Day,
  pub readonly now: Minute,
  pub readonly reservoir: Reservoir,
  pub readonly unpulped: List<Int>,  // For each lot, the grams that aren't in a batch.
  pub readonly batches: List<Batch> = [],
  ledger: Ledger? = none,  // It's only none in such an older day.
}
  // A lot's portions, with what hasn't been pulped, add up to its latest weight.
  claim @unpulped.size == @day.lots.size
  // allow(slow-guard): it's only tested as the worker's own file is read, once in a run.
  claim every lot, grams in @unpulped {
    grams >= 0
      and @day.lots[lot].grams
        == grams + @batches.sum(batch => {
          batch.load.portions.sum(portion => if portion.lot == lot { portion.grams } else { 0 })
        })
  }

  // A batch is of one variety, and fits its tank.
  claim every batch in @batches {
    batch.load.tank < @day.tanks.size
      and 0 < batch.load.portions.sum(portion => portion.grams) <= @day.tanks[batch.load.tank].grams
      and every portion in batch.load.portions { portion.lot < @day.lots.size }
      and every one in batch.load.portions {
        every other in batch.load.portions {
          @day.lots[one.lot].variety == @day.lots[other.lot].variety
        }
      }
  }

  // A tank is only filled again after its last batch has been washed out.
  // allow(slow-guard): as above.
  claim every later, batch in @batches {
    every earlier in 0..later {
      if @batches[earlier].load.tank == batch.load.tank {
        @batches[earlier].stage is :spreading(_, _) | :drying(_, _, _)
      }
    }
  }

  // All that has been pulped fits on the beds.
  claim @batches.sum(batch => batch.load.portions.sum(portion => portion.grams))
    <= @day.beds.sum(bed => bed.grams)

  // No fermentation is cut short.
  claim every batch in @batches {
    match batch.stage {
      :pulping(_) | :fermenting(_) => true
      :washing(pulped, at) | :spreading(pulped, at) | :drying(pulped, at, _) => {
        at - pulped >= @day.limits.ferment_at_least
      }
    }
  }

  // Nothing in the ledger is still to come.
  claim if @ledger is some(kept) {
    kept.opened <= @now and every entry in kept.entries { entry.at <= @now }
  }

  // No task is withdrawn, and no confirmed time is changed.
  claim every method {
    @batches.size >= old @batches.size and every index, was in old @batches {
      @batches[index].load == was.load and follows_from(@batches[index].stage, was.stage)
    }
  }

  // No more of a lot is pulped while it's withdrawn.
  claim every method {
    every lot, was in old @day.lots {
      if was.is_withdrawn {
        issued_grams(@batches, lot) == issued_grams(old @batches, lot)
      }
    }
  }

  // No lot is dropped or turned into another, so a batch always holds the coffee that it did. Its
  // variety only changes by a correction that's kept for the record.
  claim every method {
    every index, was in old @day.lots {
      @day.lots.get(index) is some(lot)
        and lot.name == was.name
        and is_same_or_corrected(lot, was, @now)
        and lot.picked == was.picked
        and lot.added == was.added
    }
  }

  // Only the day's lots change, and the file that it began with can always be recognized.
  claim every method { @day.as_filed() == (old @day).as_filed() }

pub Mill is Json

spec fn issued_grams(batches: [Batch], lot: Int) -> Int {
  batches.sum(batch => {
    batch.load.portions.sum(portion => if portion.lot == lot { portion.grams } else { 0 })
  })
}

spec fn is_same_or_corrected(lot: Lot, before: Lot, now: Minute) -> Bool {
  (lot.variety == before.variety and lot.corrections == before.corrections)
    or lot.corrections == before.corrections + [Correction { at: now, was: before.variety }]
}

// Whether a stage is the same as before, or is the next one and keeps the confirmed times.
spec fn follows_from(stage: Stage, before: Stage) -> Bool {
  stage == before or match (before, stage) {
    (:pulping(issued), :fermenting(pulped)) => pulped >= issued
    (:fermenting(pulped), :washing(kept, _)) => kept == pulped
    (:washing(pulped, _), :spreading(kept, _)) => kept == pulped
    (:spreading(pulped, washed), :drying(kept, also_kept, spread)) => {
      kept == pulped and also_kept == washed and spread >= washed
    }
    else => false
  }
}

pub fn Mill.new(take day: Day, now: Minute) -> Mill {
  reservoir = Reservoir.new(day.water)
  unpulped = day.lots.map(lot => Int(lot.grams))
  Mill { day, now, reservoir, unpulped, ledger: Ledger { opened: now, opening: reservoir } }
}

// Whether time has passed, the spring has run, and nothing else has happened.
pub spec fn Mill.has_only_waited_since(self, before: Mill) -> Bool {
  was = before.reservoir
  @day == before.day
    and @unpulped == before.unpulped
    and @batches == before.batches
    and @ledger == before.ledger
    and @now >= before.now
    and @reservoir.capacity == was.capacity
    and @reservoir.spring == was.spring
    and @reservoir.drops == min(was.drops + was.spring * (@now - before.now), was.capacity * 60)
}

// The mill's time stands still while a clock that was set back catches up.
pub fn Mill.advance_to(edit self, time: Minute) {
  if time <= @now { return }
  @reservoir.fill_for(time - @now)
  @now = time
}

// From the minute of its limit for pulping, no more of a lot can be pulped.
pub fn Mill.has_reached_limit(self, lot: Size) -> Bool {
  @is_too_late_for(picked: @day.lots[lot].picked)
}

fn Mill.is_too_late_for(self, picked: Int) -> Bool { @now >= @day.limits.pulp_by(picked) }

pub fn Mill.add_lot(edit self, name: Name, variety: Name, grams: Grams, picked: Int) {
  claim if fails { identical(self, old self) }
  claim if succeeds {
    @day.lots.last() is some(added)
      and @day.lots == old @day.lots + [added]
      and added.name == name
      and added.grams == grams
      and added.picked == picked
  }

  if @day.find_lot(name) is not none { fail Refusal.name_taken }
  if @is_too_late_for(picked) { fail Refusal.past_limit }
  minute = Minute.of(picked) else fail TimeOutOfRange {}

  lot = Lot { name, variety: @day.spelling_of(variety), grams, picked: minute, added: @now }
  @day.lots.push(lot)
  @unpulped.push(grams)
}

// Sets a lot's whole weight, including what's already in batches.
pub fn Mill.weigh(edit self, lot: Size, grams: Grams) {
  require lot < @day.lots.size
  claim fails == (grams < issued_grams(old @batches, lot))
  claim if fails { identical(self, old self) } else { @day.lots[lot].grams == grams }
  claim @batches == old @batches and @day.lots[lot].is_withdrawn == old @day.lots[lot].is_withdrawn

  was = @day.lots[lot].grams
  issued = was - @unpulped[lot]
  if grams < issued { fail Refusal.below_issued }

  @day.lots[lot].grams = grams
  @day.lots[lot].weighings.push(Weighing { at: @now, was })
  @unpulped[lot] = grams - issued
}

// Sets the variety of a whole lot, including what's already in batches. Coffee that has shared a
// tank stays mixed, so a batch counts even after it has been washed out.
pub fn Mill.correct_variety(edit self, lot: Size, variety: Name) {
  require lot < @day.lots.size
  claim fails == has_met_other_variety(old self, lot, variety)
  claim if fails { identical(self, old self) } else { @day.lots[lot].variety == variety }

  // It's kept for the record, and no other lot changes. Nor does any weight, batch or withdrawal.
  claim if succeeds {
    before = old @day.lots[lot]
    corrections = before.corrections + [Correction { at: @now, was: before.variety }]
    @day.lots == (old @day.lots).with_item_at(lot, Lot { ..before, variety, corrections })
  }

  claim @batches == old @batches and @unpulped == old @unpulped

  was = copy @day.lots[lot].variety
  if variety != was and @batches.any(batch => batch.load.is_shared_by(lot)) {
    fail Refusal.would_mix
  }

  @day.lots[lot].variety = variety
  @day.lots[lot].corrections.push(Correction { at: @now, was })
}

// Whether a batch has some of this lot, and some of another that isn't of this variety.
spec fn has_met_other_variety(mill: Mill, lot: Int, variety: Name) -> Bool {
  any batch in mill.batches {
    batch.load.portions.any(own => own.lot == lot) and any other in batch.load.portions {
      other.lot != lot and mill.day.lots.get(other.lot)?.variety != variety
    }
  }
}

// Withdraws the rest of a lot, or restores it.
pub fn Mill.set_withdrawn(edit self, lot: Size, is_withdrawn: Bool) {
  require lot < @day.lots.size
  claim succeeds
    == (issued_grams(old @batches, lot) < old @day.lots[lot].grams
      and @now < @day.lots[lot].picked + @day.limits.pulp_within)
  claim if fails { identical(self, old self) } else { @day.lots[lot].is_withdrawn == is_withdrawn }

  if @unpulped[lot] == 0 or @has_reached_limit(lot) { fail Refusal.nothing_to_pulp }
  @day.lots[lot].is_withdrawn = is_withdrawn
}

// The grams of a lot that are waiting for the pulper, whether they're planned, held or left.
pub fn Mill.waiting_grams(self, lot: Size) -> Int {
  if @day.lots[lot].is_withdrawn { 0 } else { @unpulped[lot] }
}

pub fn Mill.set_water(edit self, litres: Litres) {
  claim fails == (litres > old @reservoir.capacity)
  claim if succeeds { @reservoir.drops == litres * 60 }

  if litres > @reservoir.capacity { fail Refusal.overfull }
  @note(@now, :reading(litres))
  @reservoir.drops = litres * water.drops_per_litre
}

pub fn Mill.set_spring(edit self, litres_per_hour: Litres) {
  @note(@now, :spring(litres_per_hour))
  @reservoir.spring = litres_per_hour
}

// Takes out the water of a task that ended `at`, and works out what the reservoir has done since.
fn Mill.draw(edit self, at: Minute, litres: Litres) {
  proved require at <= @now

  @note(at, :drawn(litres))
  @reservoir = @ledger?.reservoir_at(@now) else panic("a note opens the ledger")
}

fn Mill.note(edit self, at: Minute, change: Change) {
  proved require at <= @now

  var kept = @ledger.take() else Ledger { opened: @now, opening: @reservoir }
  kept.add(at, change)
  @ledger = kept
}

// A batch holds its drying space from the moment that its pulping is issued.
pub fn Mill.free_drying_grams(self) -> Int {
  @day.drying_grams() - @batches.sum(batch => batch.load.grams())
}

// What a batch puts on a bed. The batches take their places in the order that they were pulped.
pub spec fn Mill.bed_share(self, batch: Int, bed: Int) -> Int {
  @day.grams_on_bed(bed, @grams_before(batch + 1)) - @day.grams_on_bed(bed, @grams_before(batch))
}

spec fn Mill.grams_before(self, batch: Int) -> Int {
  if batch < 0 or batch > @batches.size { return 0 }
  @batches[..batch].sum(earlier => earlier.load.portions.sum(portion => portion.grams))
}

// The grams of a batch that go on each bed.
pub fn Mill.bed_shares(self, batch: Size) -> List<Int> {
  claim result.size == @day.beds.size
  claim every bed, share in result { share >= 0 and share == @bed_share(batch, bed) }
  claim result.sum() == @batches[batch].load.portions.sum(portion => portion.grams)

  taken = @batches[..batch].sum(earlier => earlier.load.grams())
  @day.bed_shares(taken, @batches[batch].load.grams())
}

// However many batches are spread, no bed gets more from them all than it holds.
pub proof fn no_bed_is_overfilled(mill: Mill, bed: Int, count: Int) {
  require 0 <= bed < mill.day.beds.size, 0 <= count <= mill.batches.size
  claim range_list(0, count).sum(batch => mill.bed_share(batch, bed)) <= mill.day.beds[bed].grams

  shares_add_up(mill, bed, count)
}

proof fn shares_add_up(mill: Mill, bed: Int, count: Int) {
  require 0 <= count <= mill.batches.size
  claim range_list(0, count).sum(batch => mill.bed_share(batch, bed))
    == mill.day.grams_on_bed(bed, mill.grams_before(count))

  if count > 0 { shares_add_up(mill, bed, count - 1) }
}

pub fn Mill.is_busy_with(self, work: Work) -> Bool {
  @batches.any(batch => batch.open_task()?.work == work)
}

pub fn Mill.is_tank_free(self, tank: Size) -> Bool {
  @batches.all(batch => not (batch.is_in_tank() and batch.load.tank == tank))
}

pub fn Mill.can_take(self, load: Load) -> Bool {
  load.tank < @day.tanks.size
    and @is_tank_free(load.tank)
    and is_one_variety(@day, load)
    and 0 < load.grams() <= @day.tanks[load.tank].grams
    and load.grams() <= @free_drying_grams()
    and every lot in 0..@unpulped.size { load.grams_of(lot) <= @waiting_grams(lot) }
}

fn is_one_variety(day: Day, load: Load) -> Bool {
  load.portions.all(portion => portion.lot < day.lots.size) and load.portions.all(portion => {
    day.lots[portion.lot].variety == day.lots[load.portions[0].lot].variety
  })
}

pub fn Mill.start_pulping(edit self, take load: Load) {
  require @can_take(load), not @is_busy_with(:pulp)

  @unpulped = List.filled_by(@unpulped.size, lot => @unpulped[lot] - load.grams_of(lot))
  @batches.push(Batch { load, stage: :pulping(@now) })
}

pub fn Mill.start_washing(edit self, batch: Size) {
  require not @is_busy_with(:wash)

  :fermenting(pulped) = @batches[batch].stage else panic("only a fermenting batch is washed")
  if @now < pulped + @day.limits.ferment_at_least { panic("a batch isn't washed early") }
  @batches[batch].stage = :washing(pulped, @now)
}
