// Tells the crew each batch's washing turn, and remembers what was told. Only this part changes
// `Worker.told`.
part of worker

// Once a batch's pulping is confirmed, the crew knows its turn to within an hour, and whether it's
// timely, overlong or without water in sight.
spec fn Worker.is_known(self, turn: Turn) -> Bool {
  if @mill.batches.get(turn.batch)?.stage is not some(:fermenting(_)) { return true }
  @told.get(turn.batch) is some(told) and match (told.slot, turn.slot) {
    (some(was), some(slot)) => {
      -60 < slot.start - was.start < 60 and (slot.end > turn.limit) == (was.end > told.limit)
    }
    (none, none) => true
    else => false
  }
}

// Answers a confirmation, and adds the batch's turn if it now waits for the washer.
fn Worker.say_with_turn(edit self, batch: Size, answer: Str, edit said: Text) {
  turn = washing.rota(@mill).turns.first_where(each => each.batch == batch)
    else return @say(edit said, answer)
  @say(edit said, "{answer} Its washing turn: {wording.turn(@mill, turn)}.")
  @told[batch] = turn
}

// The plan that's shown at a start counts as telling. An older folder has no turns, and the last
// one that was saved may never have been printed.
fn Worker.note_turns_shown_at(edit self, time: Minute) {
  var later = copy @mill
  later.advance_to(time)
  @told = Map.of(washing.rota(later).turns, turn => (turn.batch, turn))
}

// Compares each turn with what it was just before a report, and tells of all that news of the water
// has moved. Nearly every confirmation shifts the later turns by some minutes, so after one, it
// only tells of those that fall into trouble or out of it.
fn Worker.revise_from_before_report(edit self, before: [Turn], report: Report, edit said: Text) {
  claim if said.is_empty() { (old said).is_empty() and identical(self, old self) }

  for turn in washing.rota(@mill).turns {
    was = before.first_where(earlier => earlier.batch == turn.batch) else continue
    is_news = match report {
      :water(_) | :spring(_) => turn != was
      :done(_, batch, _) => batch != turn.batch and not turn.is_as_timely_as(was)
      :lot(_) | :weigh(_, _) | :variety(_, _) | :withdraw(_) | :restore(_) | :plan => false
    }

    if is_news { @revise(turn, was, edit said) }
  }
}

// Compares each turn with the one last told, and tells of any that's no longer near it, whatever
// has moved it. This catches the small shifts that add up.
fn Worker.revise_from_last_told(edit self, turns: [Turn], edit said: Text) {
  proved require every batch: Int { turns.count(turn => turn.batch == batch) <= 1 }
  claim if said.is_empty() { (old said).is_empty() and identical(self, old self) }
  claim identical(@mill, old @mill) and every turn in turns { @is_known(turn) }

  for index, turn in turns {
    invariant every done in turns[..index] { @is_known(done) }

    if @mill.batches[turn.batch].stage is not :fermenting(_) { continue }
    was = @told.get(turn.batch) else panic("a turn is told at its pulping, and at each start")
    if not turn.is_near(was) { @revise(turn, was, edit said) }
  }
}

fn Worker.revise(edit self, turn: Turn, was: Turn, edit said: Text) {
  change = "{wording.turn(@mill, turn)} (was {wording.turn(@mill, was)})"
  @say(edit said, "Revised washing turn for batch {turn.batch + 1}: {change}.")
  @told[turn.batch] = turn
}
