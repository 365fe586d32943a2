// The record, which traces each lot through its batches to the beds.
import ./mill { Batch, Mill }
import ./units { length, weight }
import ./wording
import ./worker { Worker }

// How long a batch fermented, or has so far.
fn fermented(batch: Batch, now: Int) -> Int {
  match batch.stage {
    :pulping(_) => 0
    :fermenting(pulped) | :washing(pulped, _) => now - pulped
    :spreading(pulped, washed) | :drying(pulped, washed, _) => washed - pulped
  }
}

fn minutes_overlong(mill: Mill, batch: Batch) -> Int? {
  over = fermented(batch, mill.now) - mill.day.limits.ferment_at_most
  if over > 0 { over } else { none }
}

pub fn text(state: Worker) -> Text {
  mill = state.mill
  title = if state.is_finished() { "Final record" } else { "Record so far" }
  var lines: List<Text> = ["{title}, at {mill.day.clock(mill.now)}"]
  for lot in 0..mill.day.lots.size { lines.append(trace_lot(state, lot)) }

  var overlong = List<Text>()
  for index, batch in mill.batches {
    if minutes_overlong(mill, batch) is some(over) {
      overlong.push("  Batch {index + 1}, by {length(over)}: {wording.contents(mill, batch.load)}")
    }
  }

  lines.push(
    if overlong.is_empty() { "Overlong fermentation: none" } else { "Overlong fermentation:" }
  )
  "{(lines + overlong).join("\n")}\n"
}

fn trace_lot(state: Worker, lot: Size) -> List<Text> {
  mill = state.mill
  whole = mill.day.lots[lot]
  picked = mill.day.clock(whole.picked)
  var lines: List<Text> = [
    "{whole.name}: {weight(whole.grams)} of {whole.variety}, picked {picked}",
  ]
  if whole.added is some(at) { lines.push("  added {mill.day.clock(at)}") }
  for weighing in whole.weighings {
    lines.push("  weighed {mill.day.clock(weighing.at)}, was {weight(weighing.was)}")
  }

  for correction in whole.corrections {
    lines.push("  corrected {mill.day.clock(correction.at)}, was {correction.was}")
  }

  for index, batch in mill.batches {
    grams = batch.load.grams_of(lot)
    if grams == 0 { continue }

    others = batch.load.portions.filter(portion => portion.lot != lot)
    names = others.map(portion => mill.day.lots[portion.lot].name).join(", ")
    sharing: Text = if others.is_empty() { "" } else { ", shared with {names}" }
    tank = mill.day.tanks[batch.load.tank].name
    lines.push("  {weight(grams)} in batch {index + 1}, tank {tank}{sharing}")
    for line in history(mill, index) { lines.push("    {line}") }
  }

  if mill.unpulped[lot] > 0 {
    reason: Text = if whole.is_withdrawn {
      ": withdrawn"
    } else if state.held[lot] is some(held) {
      ": {held.why.reason}"
    } else {
      " yet"
    }

    lines.push("  {weight(mill.unpulped[lot])} not pulped{reason}")
  }

  lines
}

fn history(mill: Mill, index: Size) -> List<Text> {
  (day, batch) = (mill.day, mill.batches[index])
  var time = "fermented {length(fermented(batch, mill.now))}"
  if minutes_overlong(mill, batch) is some(over) { time += ", OVERLONG by {length(over)}" }
  match batch.stage {
    :pulping(issued) => ["being pulped since {day.clock(issued)}"]
    :fermenting(pulped) => ["pulped {day.clock(pulped)}, still in the tank, {time}"]
    :washing(pulped, _) => ["pulped {day.clock(pulped)}, being washed, {time}"]
    :spreading(pulped, washed) => [
      "pulped {day.clock(pulped)}, washed {day.clock(washed)}, {time}",
      "batch being spread on {wording.beds(mill, index)}",
    ]
    :drying(pulped, washed, spread) => [
      "pulped {day.clock(pulped)}, washed {day.clock(washed)}, {time}",
      "batch spread {day.clock(spread)} on {wording.beds(mill, index)}",
    ]
  }
}
