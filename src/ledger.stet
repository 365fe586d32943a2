// What has happened to the reservoir, in the order that it happened. That's not always the order in
// which it was heard of, since a task can be confirmed long after it ended.
import ./units { Litres, Minute }
import ./water { Reservoir, drops_per_litre }

pub type Change = reading(Litres) | spring(Litres) | drawn(Litres)

pub data Entry { at: Minute, change: Change }

pub data Ledger { opened: Minute, opening: Reservoir, entries: List<Entry> = [] }
  where can_be_followed(opened, opening.capacity, entries), "has an entry that can't be so"

fn can_be_followed(opened: Minute, capacity: Litres, entries: [Entry]) -> Bool {
  var time = opened
  for entry in entries {
    if entry.at < time or (entry.change is :reading(litres) and litres > capacity) { return false }
    time = entry.at
  }

  true
}

// A change goes after any others of its minute. So a reading from the minute that a task ended is
// taken to include that task's water, which is the safer guess. So is counting a task that ended
// before the ledger was opened as ending then.
pub fn Ledger.add(edit self, at: Minute, change: Change) {
  claim @opened == old @opened
  claim every entry in @entries { (old @entries).has(entry) or entry.at == max(at, @opened) }

  added = Entry { at: max(at, @opened), change }
  @entries.insert(@entries.partition_point(other => other.at <= added.at), added)
}

// The reservoir at a time that's no earlier than the last entry.
pub fn Ledger.reservoir_at(self, now: Minute) -> Reservoir {
  var reservoir = @opening, time = @opened
  for entry in @entries {
    reservoir.fill_for(entry.at - time)
    time = entry.at
    match entry.change {
      :reading(litres) => reservoir.drops = litres * drops_per_litre
      :spring(litres_per_hour) => reservoir.spring = litres_per_hour
      :drawn(litres) => reservoir.draw(litres)
    }
  }

  reservoir.fill_for(now - time)
  reservoir
}
