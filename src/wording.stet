// How loads, turns and plans are put to the crew. Batches are numbered from 1.
import unicode
import ./mill { Load, Mill, Work }
import ./planner { Hold, Plan }
import ./units { length, weight }
import ./washing { Turn }

// As in "262.5 kg of Ridge + 90 kg of Gate (Caturra)".
pub fn contents(mill: Mill, load: Load) -> Text {
  lots = mill.day.lots
  parts = load.portions.map(portion => "{weight(portion.grams)} of {lots[portion.lot].name}")
  "{parts.join(" + ")} ({lots[load.portions[0].lot].variety})"
}

// As in "Patio (200 kg), Roof (152.5 kg)".
pub fn beds(mill: Mill, batch: Size) -> Text {
  var parts = List<Text>()
  for bed, grams in mill.bed_shares(batch) {
    if grams > 0 { parts.push("{mill.day.beds[bed].name} ({weight(grams)})") }
  }

  parts.join(", ")
}

pub fn task(mill: Mill, batch: Size, work: Work) -> Text {
  load = mill.batches[batch].load
  (coffee, tank) = (contents(mill, load), mill.day.tanks[load.tank].name)
  var order = match work {
    :pulp => "{coffee} into {tank}"
    :wash => "{coffee} in {tank}"
    :spread => "{coffee} on {beds(mill, batch)}"
  }

  if work.machine(mill.day) is some(machine) {
    order += ", using {machine.litres_for(load.grams())} L"
  }

  "{work.name.upper_ascii()} {order}. Then type: {work.confirmation} {batch + 1}"
}

pub fn turn(mill: Mill, planned: Turn) -> Text {
  (some(slot), some(over)) = (planned.slot, planned.minutes_over()) else return "no water in sight"
  start = mill.day.clock(slot.start)
  if over == 0 { start } else { "{start}, overlong by {length(over)}" }
}

// What hasn't been pulped of a lot, as in "262.5 kg of Ridge".
pub fn rest(mill: Mill, lot: Size) -> Text {
  "{weight(mill.unpulped[lot])} of {mill.day.lots[lot].name}"
}

pub fn hold(mill: Mill, lot: Size, why: Hold) -> Text {
  verb = if mill.has_reached_limit(lot) { "Leaving" } else { "Holding" }
  "{verb} {rest(mill, lot)}: {why.reason}."
}

// Shows what's in the tanks, what's still to go in, and what's being held.
pub fn overview(mill: Mill, plan: Plan) -> Text {
  day = mill.day
  var rows: List<List<Text>> = [["Batch", "Tank", "Pulp", "Wash", "Coffee"]]
  for index, batch in mill.batches {
    if not batch.is_in_tank() { continue }
    pulp = if batch.stage is :pulping(_) { "under way" } else { "done" }
    planned = plan.turns.first_where(each => each.batch == index)
    wash: Text = if planned is some(found) { turn(mill, found) } else { "under way" }
    tank = day.tanks[batch.load.tank].name
    rows.push(["{index + 1}", tank, pulp, wash, contents(mill, batch.load)])
  }

  // A load gets its number when its pulping is issued, since the plan may change until then.
  for run in plan.runs {
    (pulp, wash) = (day.clock(run.pulp.start), day.clock(run.wash.start))
    rows.push(["-", day.tanks[run.load.tank].name, pulp, wash, contents(mill, run.load)])
  }

  var text = "Plan at {day.clock(mill.now)}, with {mill.reservoir.litres()} L of water "
  text += "and a spring of {mill.reservoir.spring} L an hour:\n"
  if rows.size > 1 { text += unicode.format_table(rows, []) }
  for lot, held in plan.holds {
    if held is some(why) { text += "{hold(mill, lot, why)}\n" }
  }

  text
}
