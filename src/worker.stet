// Decides what to tell the crew as time passes and their reports come in. It uses no ports, so the
// same rules serve a real day and a rehearsal. This file steps the day, and passes each report to
// the part that deals with it.
part worker/lots, worker/tasks, worker/told_holds, worker/told_turns

import json { Json }
import ./admission
import ./alerts
import ./day { Day, Name, When }
import ./mill { Mill, Refusal, TimeOutOfRange, Work }
import ./planner { Hold, Plan }
import ./reports { Arrival, Report }
import ./units { Grams, Minute, weight }
import ./washing { Turn }
import ./wording

pub type Worker {
  pub readonly mill: Mill,
  pub readonly held: List<Held?>,  // For each lot, the hold that the crew was last told of.
  told: Map<Size, Turn> = Map(),   // For each batch, the turn that the crew was last told of.
}
  claim @held.size == @mill.day.lots.size

pub Worker is Json { is_saved = true }

const not_understood = "Not understood. " + reports.help

pub fn Worker.new(take day: Day, now: Minute) -> Worker {
  held = List<Held?>.filled(day.lots.size, none)
  Worker { mill: Mill.new(day, now), held }
}

// Whether all that was pulped is on the beds, and nothing more is awaited or can be pulped.
pub fn Worker.is_finished(self) -> Bool {
  if @mill.day.open_until is some(until) and @mill.now < until { return false }
  @mill.batches.all(batch => batch.stage is :drying(_, _, _))
    and every lot in 0..@mill.day.lots.size {
      @mill.waiting_grams(lot) == 0 or @mill.has_reached_limit(lot)
    }
}

// Moves on to `time`, takes in a line if the crew typed one, and issues the tasks that are due.
// Returns what to tell the crew, which is never empty if anything but the time has changed.
pub fn Worker.step(edit self, time: Minute, line: Str? = none) -> Text {
  claim if result.is_empty() {
    @held == old @held and identical(@told, old @told) and @mill.has_only_waited_since(old @mill)
  }

  claim every turn in washing.rota(@mill).turns { @is_known(turn) }

  var said = ""
  since = @mill.now
  @mill.advance_to(time)
  if line is some(typed) and not typed.is_blank() { @hear(typed, edit said) }
  for alert in alerts.due_after(@mill, since) { @say(edit said, alert) }
  turns = @issue_tasks(edit said)
  @revise_from_last_told(turns, edit said)
  said
}

// The first step after a start. It repeats the open tasks, since the crew may not have seen them.
pub fn Worker.begin(edit self, time: Minute) -> Text {
  var said = ""
  for index, batch in @mill.batches {
    if batch.open_task() is some(task) {
      issued = @mill.day.clock(task.issued)
      said += "Still open since {issued}: {wording.task(@mill, index, task.work)}\n"
    }
  }

  if time < @mill.now {
    said += "The clock is behind. Time stands at {@mill.day.clock(@mill.now)} until it's set.\n"
  }

  @note_turns_shown_at(time)
  said += @step(time, "plan")
  said
}

// How things stand at `time`, if nothing has been heard or issued since the last step. A finished
// day stays as it ended.
pub fn Worker.as_of(self, time: Minute) -> Worker {
  if @is_finished() { return self }

  var later = copy self, unsaid = ""
  later.mill.advance_to(time)
  later.announce_holds(planner.plan(later.mill), edit unsaid)
  later
}

fn Worker.say(self, edit said: Text, message: Str) {
  claim not said.is_empty()

  said += "[{@mill.day.clock(@mill.now)}] {message}\n"
}

fn Worker.hear(edit self, line: Str, edit said: Text) {
  claim if said.is_empty() { identical(self, old self) }

  report = reports.parse(line) else return @say(edit said, not_understood)
  before = washing.rota(@mill).turns
  @apply(report, edit said) catch failure {
    return match failure {
      Refusal(refusal) => @say(edit said, "Refused: {refusal.reason}.")
      TimeOutOfRange(_) => @say(edit said, not_understood)
    }
  }

  @revise_from_before_report(before, report, edit said)
}

fn Worker.apply(edit self, report: Report, edit said: Text) {
  claim if fails or said.is_empty() { identical(self, old self) }

  match report {
    :done(work, batch, when) => @confirm(work, batch, when, edit said)
    :water(litres) => {
      @mill.set_water(litres)
      @say(edit said, "The reservoir has {litres} L.")
    }
    :spring(litres) => {
      @mill.set_spring(litres)
      @say(edit said, "The spring gives {litres} L an hour.")
    }
    :lot(arrival) => @add_lot(arrival, edit said)
    :weigh(name, grams) => @weigh(@lot_named(name), grams, edit said)
    :variety(name, variety) => @correct_variety(@lot_named(name), variety, edit said)
    :withdraw(name) => @withdraw(@lot_named(name), edit said)
    :restore(name) => @restore(@lot_named(name), edit said)
    :plan => said += wording.overview(@mill, planner.plan(@mill))
  }
}
