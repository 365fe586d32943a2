// Workers that a punctual crew has brought to some stage of a `day_with`, and the minutes of that
// day. Its first batch is 400 kg, and is issued at minute 0.
import ./samples { day_with }
import ./units { Grams }
import ./worker { Worker }

pub const pulped_at = 40                         // 00:40, as the pulper does 600 kg an hour
pub const second_pulped_at = 2 * pulped_at       // 01:20, if another 400 kg follows
pub const pulping_limit = 8 * 60                 // 08:00, for every lot
pub const wash_turn = pulped_at + 16 * 60        // 16:40, when the shortest fermentation ends
pub const washed_at = wash_turn + 30             // 17:10, as the washer does 800 kg an hour
pub const longest_ends_at = pulped_at + 20 * 60  // 20:40, the last minute that isn't overlong

// The first pulping has just been issued.
pub fn started(lots: [(Str, Grams)]) -> Worker {
  var worker = Worker.new(day_with(lots), 0)
  expect worker.step(0).contains("PULP")
  worker
}

// Confirms the first pulping on time, and returns what's said.
pub fn confirm_first_pulping(edit worker: Worker) -> Text { worker.step(pulped_at, "pulped 1") }

// The first pulping has just been confirmed.
pub fn first_pulped(lots: [(Str, Grams)]) -> Worker {
  var worker = started(lots)
  _ = confirm_first_pulping(edit worker)
  worker
}

// The day's one batch has just been sent to the washer.
pub fn washing_one() -> Worker {
  var worker = first_pulped([("a", 400_000)])
  _ = worker.step(wash_turn)
  worker
}

// Batch 1 has just been sent to the washer. Batch 2 was given 17:20, and is overlong if its washing
// starts after 20:50.
pub fn washing_first_of_two() -> Worker {
  var worker = first_pulped([("a", 400_000), ("b", 400_000)])
  _ = worker.step(second_pulped_at, "pulped 2") + worker.step(wash_turn)
  worker
}
