// Plays a day through on a pretend clock, which only moves when a line says "at HH:MM".
import io
import time
import ./day { Day }
import ./record
import ./units { Minute, minutes_per_day }
import ./worker { Worker }

// Returns whether the day was finished before the input ended.
pub fn run(take day: Day) -> Bool {
  opens = day.opens
  var state = Worker.new(day, opens), input = io.stdin()
  io.write_stdout(state.step(opens))
  while not state.is_finished() {
    line = input.read_line() else break
    io.write_stdout(play(edit state, line.utf8_lossy()))
  }

  io.write_stdout(record.text(state))
  state.is_finished()
}

fn play(edit state: Worker, line: Str) -> Text {
  now = state.mill.now
  shown = parse_jump(line) else return state.step(now, line)
  minutes = (minutes_per_day - state.mill.day.minutes_since(shown, now)) % minutes_per_day
  until = Minute.of(now + minutes) else return "The clock goes no further.\n"

  var said = ""
  while state.mill.now < until and not state.is_finished() {
    said += state.step(state.mill.now + 1)
  }

  said
}

fn parse_jump(line: Str) -> time.TimeOfDay? {
  lowered = line.lower_ascii()
  ["at", clock] = lowered.words().list() else return none
  time.TimeOfDay.parse(clock)
}
