// Why the sums in `has_water` show that the reservoir has enough.
part of admission

// The water of the tasks that have begun by `minute`, and end no sooner than `since`.
spec fn drawn(tasks: [Task], minute: Int, since: Int) -> Int {
  tasks.sum(task => if task.start <= minute and task.end >= since { task.drops } else { 0 })
}

spec fn begun(tasks: [Task], minute: Int) -> Int {
  tasks.sum(task => if task.start <= minute { task.drops } else { 0 })
}

spec fn fits_after_any_refill(reservoir: Reservoir, now: Int, tasks: [Task], minute: Int) -> Bool {
  every since in now..=minute {
    drawn(tasks, minute, since) <= reservoir.capacity * 60 + reservoir.spring * (minute - since)
  }
}

// Whether the level at `time`, and what the spring will still bring, cover the tasks to come.
spec fn is_covered(reservoir: Reservoir, now: Int, tasks: [Task], minute: Int, time: Int) -> Bool {
  drawn(tasks, minute, time + 1)
    <= coverage.level(reservoir, now, tasks, time) + reservoir.spring * (minute - time)
}

// Once they're covered, they stay so.
proof fn level_keeps_up(
  reservoir: Reservoir,
  now: Int,
  tasks: [Task],
  minute: Int,
  from: Int,
  time: Int,
) {
  require now <= from <= time <= minute, every task in tasks { task.start <= task.end }
  require is_covered(reservoir, now, tasks, minute, from)
  require fits_after_any_refill(reservoir, from + 1, tasks, minute)
  decreases time - from
  claim is_covered(reservoir, now, tasks, minute, time)

  if time > from {
    level_keeps_up(reservoir, now, tasks, minute, from, time - 1)
  }
}

// If the spring alone supplies the tasks that end after this one, the others don't matter.
proof fn later_ones_suffice(
  reservoir: Reservoir,
  now: Int,
  tasks: [Task],
  minute: Int,
  index: Int,
) {
  require 0 <= index < tasks.size, now <= tasks[index].end <= minute
  require every task in tasks { task.start <= task.end and task.drops >= 0 }
  require every task in tasks[index..] { task.end <= tasks[index].end }
  require begun(tasks[..index], minute) <= reservoir.spring * (minute - tasks[index].end)
  require fits_after_any_refill(reservoir, now, tasks[..index], minute)
  claim coverage.is_supplied_at(reservoir, now, tasks, minute)

  level_keeps_up(reservoir, now, tasks, minute, tasks[index].end, minute)
}

proof fn order_is_ignored(reservoir: Reservoir, now: Int, one: [Draw], other: [Draw], minute: Int) {
  require is_permutation(one, other)
  decreases minute - now
  claim coverage.level(reservoir, now, as_tasks(one), minute)
    == coverage.level(reservoir, now, as_tasks(other), minute)
  claim coverage.is_supplied_at(reservoir, now, as_tasks(one), minute)
    == coverage.is_supplied_at(reservoir, now, as_tasks(other), minute)

  if minute > now { order_is_ignored(reservoir, now, one, other, minute - 1) }
}
