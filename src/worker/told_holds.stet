// Tells the crew which lots are held or left, and remembers what was told. Only this part changes
// a lot's entry in `Worker.held`.
part of worker

// `why` is what first kept the lot out of the plan after the crew's last news of it, since in the
// end every held lot just runs out of time. It's final once the limit for pulping has passed.
pub data Held { why: Hold, is_final: Bool }

// Tells of each lot that has been held, left or brought back since the crew's last news of it.
fn Worker.announce_holds(edit self, plan: Plan, edit said: Text) {
  claim if said.is_empty() { (old said).is_empty() and identical(self, old self) }

  for lot, hold in plan.holds {
    if @mill.waiting_grams(lot) > 0 { @announce_hold(lot, hold, edit said) }
  }
}

fn Worker.announce_hold(edit self, lot: Size, hold: Hold?, edit said: Text) {
  is_final = @mill.has_reached_limit(lot)
  held = hold.map(why => Held { why: @held[lot]?.why else why, is_final })
  if held == @held[lot] { return }

  @held[lot] = held
  match held {
    some(Held { why, .. }) => @say(edit said, wording.hold(@mill, lot, why))
    none => @say(edit said, "{@mill.day.lots[lot].name} is back in the plan.")
  }
}

// The lot's next hold will be told as if it were its first.
fn Worker.forget_hold(edit self, lot: Size) { @held[lot] = none }

// Answers a change to a lot, and adds its pulping turn or its present hold, whatever the crew was
// told before. But a lot that was held until its limit is left for good, and keeps its reason.
fn Worker.say_with_standing(edit self, lot: Size, answer: Str, edit said: Text) {
  claim not said.is_empty()

  is_left = @held[lot] is not none and @mill.has_reached_limit(lot)
  if is_left { return @say(edit said, answer) }

  plan = planner.plan(@mill)
  if plan.runs.first_where(run => run.load.grams_of(lot) > 0) is some(run) {
    @say(edit said, "{answer} Its pulping turn: {@mill.day.clock(run.pulp.start)}.")
  } else {
    @say(edit said, answer)
  }

  @forget_hold(lot)
  @announce_hold(lot, plan.holds[lot], edit said)
}
