// Takes the crew's confirmations. Every rule on which times they may have is here.
part of mill

// When an open task was issued, and the earliest time that it can be confirmed with.
data Window { issued: Minute, earliest: Int }

// Returns none unless the batch has this task open. A washing's window can start before its order,
// since it may have been done at its turn, and only ordered later.
fn Mill.window(self, batch: Size, work: Work) -> Window? {
  match (work, try @batches.get(batch)?.stage) {
    (:pulp, :pulping(issued)) | (:spread, :spreading(_, issued)) => {
      Window { issued, earliest: issued }
    }
    (:wash, :washing(pulped, issued)) => {
      Window { issued, earliest: pulped + @day.limits.ferment_at_least }
    }
    else => none
  }
}

table too_early(work: Work) -> Refusal {
  :pulp or :spread => :before_issue
  :wash            => :before_shortest
}

// The minute that a confirmation's time speaks of. Once its task has been open for a day, a time
// without a date could be either of two, and the wrong one would hide a day's fermentation. The
// same goes for a time before a washing's order, once the shortest fermentation is a day past.
pub fn Mill.minute_meant(self, batch: Size, work: Work, when: When) -> Int {
  // If the clocks showed that time at any minute while the task was open, that minute is chosen.
  claim if succeeds and when is :at(shown) and @batches.get(batch)?.open_task() is some(task) {
    every minute in task.issued..=@now {
      time_of_day = (minute + @day.utc_offset).floor_mod(24 * 60)
      if task.work == work and time_of_day == shown.hour * 60 + shown.minute { result == minute }
    }
  }

  // A minute before a washing's order is only chosen if it's the one that could be meant.
  claim if succeeds and when is :at(_) and work is :wash {
    if @batches.get(batch)?.stage is some(:washing(pulped, issued)) and result < issued {
      result - 24 * 60 < pulped + @day.limits.ferment_at_least
    }
  }

  minute = @day.minute_shown(when, @now)
  if when is :at(_) and @window(batch, work) is some(window) {
    since = if minute < window.issued { window.earliest } else { window.issued }
    if @now - since >= minutes_per_day { fail Refusal.needs_date }
  }

  minute
}

// A time that's still to come, or is before 1970, is refused whether or not such a task is open.
fn Mill.checked_end(self, batch: Size, work: Work, at: Int) -> Minute {
  if at > @now { fail Refusal.not_yet }
  if @window(batch, work) is some(window) and at < window.earliest { fail too_early(work) }
  Minute.of(at) else fail too_early(work)
}

// Notes that the crew finished a task at the time `at`.
pub fn Mill.confirm(edit self, batch: Size, work: Work, at: Int) {
  claim if fails { identical(self, old self) }

  // It's accepted just when that time has come, and that task is open and could have been done by
  // then. Only that batch moves on.
  claim succeeds
    == (at <= @now and old @batches.get(batch) is some(was) and match was.stage {
      :pulping(issued) => work is :pulp and issued <= at
      :washing(pulped, _) => work is :wash and at - pulped >= @day.limits.ferment_at_least
      :spreading(_, washed) => work is :spread and washed <= at
      :fermenting(_) | :drying(_, _, _) => false
    })

  claim if succeeds {
    @batches == (old @batches).with_item_at(batch, @batches[batch])
      and match @batches[batch].stage {
        :fermenting(pulped) => work is :pulp and pulped == at
        :spreading(_, washed) => work is :wash and washed == at
        :drying(_, _, spread) => work is :spread and spread == at
        :pulping(_) | :washing(_, _) => false
      }
  }

  ended = @checked_end(batch, work, at)
  if batch >= @batches.size { fail Refusal.no_such_batch }
  next: Stage = match (work, @batches[batch].stage) {
    (:pulp, :pulping(_)) => :fermenting(ended)
    (:wash, :washing(pulped, _)) => :spreading(pulped, ended)
    (:spread, :spreading(pulped, washed)) => :drying(pulped, washed, ended)
    else => fail Refusal.not_awaited
  }

  if work.machine(@day) is some(machine) {
    @draw(ended, machine.litres_for(@batches[batch].load.grams()))
  }

  @batches[batch].stage = next
}
