// Makes the crew's changes to the lots, and answers them.
part of worker

fn Worker.lot_named(self, name: Str) -> Size {
  @mill.day.find_lot(name) else fail Refusal.no_such_lot
}

fn Worker.add_lot(edit self, arrival: Arrival, edit said: Text) {
  picked = @mill.day.minute_shown(arrival.picked, @mill.now)
  @mill.add_lot(arrival.name, arrival.variety, arrival.grams, picked)
  @held.push(none)

  index = @held.size - 1
  lot = @mill.day.lots[index]
  coffee = "{weight(lot.grams)} of {lot.name} ({lot.variety})"
  @say_with_standing(index, "Added {coffee}, picked {@mill.day.clock(lot.picked)}.", edit said)
}

fn Worker.weigh(edit self, lot: Size, grams: Grams, edit said: Text) {
  was = @mill.day.lots[lot].grams
  @mill.weigh(lot, grams)

  answer = "{@mill.day.lots[lot].name} weighs {weight(grams)} (was {weight(was)})."
  @say_with_standing(lot, answer, edit said)
}

fn Worker.correct_variety(edit self, lot: Size, typed: Name, edit said: Text) {
  was = @mill.day.lots[lot].variety
  variety = @mill.day.spelling_of(typed, corrected_lot: lot)
  @mill.correct_variety(lot, variety)
  @say_with_standing(lot, "{@mill.day.lots[lot].name} is {variety} (was {was}).", edit said)
}

fn Worker.withdraw(edit self, lot: Size, edit said: Text) {
  @mill.set_withdrawn(lot, true)
  @forget_hold(lot)
  @say(edit said, "Withdrew {wording.rest(@mill, lot)}.")
}

fn Worker.restore(edit self, lot: Size, edit said: Text) {
  @mill.set_withdrawn(lot, false)
  @say_with_standing(lot, "Restored {wording.rest(@mill, lot)}.", edit said)
}
