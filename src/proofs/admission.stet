// Why the sums in `has_water` show that the reservoir has enough.
part of admission

// The water of the tasks that have begun by `minute`, and end no sooner than `since`.
spec fn drawn(tasks: [Task], minute: Int, since: Int) -> Int {
  tasks.sum(task => if task.start <= minute and task.end >= since { task.drops } else { 0 })
}

spec fn begun(tasks: [Task], minute: Int) -> Int {
  tasks.sum(task => if task.start <= minute { task.drops } else { 0 })
}

spec fn fits_after_any_refill(reservoir: Reservoir, now: Int, tasks: [Task], minute: Int) -> Bool {
  every since in now..=minute {
    drawn(tasks, minute, since) <= reservoir.capacity * 60 + reservoir.spring * (minute - since)
  }
}

// At each earlier time, the level and what the spring will still bring cover the tasks to come.
proof fn level_keeps_up(reservoir: Reservoir, now: Int, tasks: [Task], minute: Int, time: Int) {
  require now <= time <= minute, every task in tasks { task.start <= task.end }
  require begun(tasks, minute) <= reservoir.drops + reservoir.spring * (minute - now)
  require fits_after_any_refill(reservoir, now, tasks, minute)
  decreases time - now
  claim drawn(tasks, minute, time + 1)
    <= coverage.level(reservoir, now, tasks, time) + reservoir.spring * (minute - time)

  if time > now { level_keeps_up(reservoir, now, tasks, minute, time - 1) }
}

proof fn order_is_ignored(reservoir: Reservoir, now: Int, one: [Draw], other: [Draw], minute: Int) {
  require is_permutation(one, other)
  decreases minute - now
  claim coverage.level(reservoir, now, as_tasks(one), minute)
    == coverage.level(reservoir, now, as_tasks(other), minute)
  claim coverage.is_supplied_at(reservoir, now, as_tasks(one), minute)
    == coverage.is_supplied_at(reservoir, now, as_tasks(other), minute)

  if minute > now { order_is_ignored(reservoir, now, one, other, minute - 1) }
}
