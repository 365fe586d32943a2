// Issues the tasks that are due, and answers their confirmations.
part of worker

// Returns the washing turns as they stand afterwards. They're handed back because they're costly to
// work out, and in most minutes the plan already has them.
fn Worker.issue_tasks(edit self, edit said: Text) -> List<Turn> {
  claim if said.is_empty() { (old said).is_empty() and identical(self, old self) }
  claim result == washing.rota(@mill).turns
  claim every batch: Int { result.count(turn => turn.batch == batch) <= 1 }

  var plan = planner.plan(@mill)
  if batch_to_wash(@mill, plan) is some(batch) {
    @mill.start_washing(batch)
    @say(edit said, wording.task(@mill, batch, :wash))
    plan = planner.plan(@mill)
  }

  @announce_holds(plan, edit said)
  if not is_time_to_pulp(@mill, plan) { return plan.turns }

  // allow(slow-guard): the plan is meant to be checked at each pulping.
  admission.pulp_first_run(edit @mill, plan)
  @say(edit said, wording.task(@mill, @mill.batches.size - 1, :pulp))
  washing.rota(@mill).turns  // The plan has no turn for the new batch.
}

// The plan expects open tasks to end on time. But a batch is only washed once the crew has
// confirmed its pulping, and the washing before it.
fn batch_to_wash(mill: Mill, plan: Plan) -> Size? {
  turn = try plan.turns.first_where(each => each.slot?.start == mill.now)
  is_ready = not mill.is_busy_with(:wash) and mill.batches[turn.batch].stage is :fermenting(_)
  if is_ready { turn.batch } else { none }
}

// In the same way, the plan's first run waits for the crew to free the pulper and its tank.
fn is_time_to_pulp(mill: Mill, plan: Plan) -> Bool {
  run = plan.runs.first() else return false
  run.pulp.start <= mill.now and not mill.is_busy_with(:pulp) and mill.is_tank_free(run.load.tank)
}

fn Worker.confirm(edit self, work: Work, batch: Size, when: When?, edit said: Text) {
  at: Int = if when is some(typed) { @mill.minute_meant(batch, work, typed) } else { @mill.now }
  @mill.confirm(batch, work, at)

  done = "Batch {batch + 1} was {work.confirmation} at {@mill.day.clock(at)}."
  @say_with_turn(batch, done, edit said)
  if work is :wash { @say(edit said, wording.task(@mill, batch, :spread)) }
}
