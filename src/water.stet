// The spring-fed reservoir, and a forecast of when it can supply a task.
//
// Nobody knows just when in a task its water is drawn, so both ends are taken at their worst. All
// of it has to be in the reservoir when the task starts, and it takes up room there until the task
// ends. What the spring brings to a full reservoir is lost, and a task under way that needs more
// than is there leaves it empty.
import ./day { Supply }
import ./units { Litres }

// Levels are in drops, so that a spring of one litre an hour brings exactly one drop a minute.
pub const drops_per_litre = 60

pub data Reservoir { capacity: Litres, drops: Int, spring: Litres }
  where 0 <= drops <= capacity * drops_per_litre

pub fn Reservoir.new(supply: Supply) -> Reservoir {
  Reservoir {
    capacity: supply.reservoir_litres,
    drops: supply.litres * drops_per_litre,
    spring: supply.spring_litres_per_hour,
  }
}

pub fn Reservoir.litres(self) -> Int { @drops / drops_per_litre }

pub fn Reservoir.fill_for(edit self, minutes: Size) {
  @drops = min(@drops + @spring * minutes, @capacity * drops_per_litre)
}

// Accounts for a finished task. If it took more than was thought to be there, the reservoir is
// taken to be empty.
pub fn Reservoir.draw(edit self, litres: Size) {
  @drops = max(@drops - litres * drops_per_litre, 0)
}

// The water that one task takes, at some time from `start` to `end`.
pub data Draw { start: Int, end: Int, litres: Int }

data Event { at: Int, kind: EventKind, drops: Int }
type EventKind = starts | ends

// The reservoir from `now` on, with the draws that have been promised. `events` is in time order.
// A forecast is copied for every trial of a start, so it keeps two numbers for the tasks under way,
// and not a list of them, which would cost an allocation each time. Their ends are in `events`.
pub type Forecast {
  now: Int,
  reservoir: Reservoir,
  under_way: Int = 0,        // the drops of the tasks that have been issued
  under_way_until: Int = 0,  // when the last of those ends
  events: List<Event> = [],
}

pub fn Forecast.new(now: Int, reservoir: Reservoir) -> Forecast { Forecast { now, reservoir } }

// Adds a task that has already been issued, and so gets its water whether or not there's enough.
pub fn Forecast.add_under_way(edit self, end: Int, litres: Int) {
  @under_way += litres * drops_per_litre
  @under_way_until = max(@under_way_until, end)
  @insert(Event { at: end, kind: :ends, drops: litres * drops_per_litre })
}

pub fn Forecast.promise(edit self, draw: Draw) {
  if draw.litres == 0 { return }
  @insert(Event { at: draw.start, kind: :starts, drops: draw.litres * drops_per_litre })
  @insert(Event { at: draw.end, kind: :ends, drops: draw.litres * drops_per_litre })
}

fn Forecast.insert(edit self, event: Event) {
  @events.insert(@events.partition_point(other => other.at <= event.at), event)
}

// Returns the first start, from the draw's own up to `latest`, at which there's water for it and
// still for every draw that was promised.
pub fn Forecast.earliest_start(self, draw: Draw, latest: Int) -> Int? {
  if draw.litres > @reservoir.capacity { return none }
  var start = draw.start
  while start <= latest {
    var trial = copy self
    trial.promise(Draw { ..draw, start, end: start + draw.end - draw.start })
    shortage = trial.first_shortage() else return start
    if @reservoir.spring == 0 { return none }

    // Starting any sooner than the spring can make up the shortage would only cause it again,
    // unless a task under way ends first, since what that lacks is never made up.
    start = shortage.at + shortage.drops.ceil_div(@reservoir.spring)
    if shortage.at < @under_way_until {
      next = @events.first_where(event => event.at > shortage.at) else panic("a task is yet to end")
      start = min(start, next.at)
    }
  }

  none
}

data Shortage { at: Int, drops: Int }

fn Forecast.first_shortage(self) -> Shortage? {
  full = @reservoir.capacity * drops_per_litre
  var time = @now, level: Int = @reservoir.drops, set_aside = @under_way
  for event in @events {
    level = min(level + @reservoir.spring * (event.at - time), full)
    time = event.at
    match event.kind {
      :starts => {
        set_aside += event.drops
        if set_aside > level { return Shortage { at: time, drops: set_aside - level } }
      }
      :ends => {
        set_aside -= event.drops
        level = max(level - event.drops, 0)
      }
    }
  }

  none
}
