// Runs a real day. One loop owns the state, and waits for the crew and the clock at the same time.
import clock
import io
import tasks
import ./day { Day }
import ./record
import ./store
import ./units { Minute }
import ./worker { Worker }

pub table CannotRun | reason: LogLine {
  in_use            | "another wetmill is using that folder"
  other_day         | "that folder was started with a different day file"
  clock_wrong       | "this computer's clock is wrong"
}

type Event = typed(Text) | minute_passed | input_ended | input_failed(io.Error)

// Whether each step that had anything to say has been followed by a save that succeeded. Any other
// step changed only the time, as `Worker.step` claims.
spec fn is_all_saved() -> Bool {
  after Worker.step returned said { said.is_empty() or store.save returned _ }
}

spec fn is_locked(folder: io.Folder) -> Bool {
  last io.Folder.lock(locked) returned _ and identical(locked, folder)
}

// Starts the day, or carries on with it. Returns whether it was finished before the input ended.
pub fn run(take day: Day, path: Path) -> Bool {
  // Nothing is printed until the state that the latest step left has been saved in the folder.
  claim before io.write_stdout(_) { is_all_saved() }
  claim before store.save(_, saved) {
    last Worker.step(stepped) returned _ and identical(saved, stepped)
  }

  // The path is only followed once, and the day is read from and saved in the folder that's locked.
  claim io.Folder.open_or_create.calls.size <= 1
  claim before store.load(place) { is_locked(place) }
  claim before store.save(place, _) { is_locked(place) }

  // A day is only started afresh if none was saved.
  claim before Worker.new(_, _) { last store.load returned none }

  // There's no other way to speak, or to change the saved day.
  claim never uses Stdout except [io.write_stdout]
  claim never uses files except [files.read, io.Folder.open_or_create, io.Folder.lock, store.save]

  folder = io.Folder.open_or_create(path)
  _lock = folder.lock(0s) catch io.Error { reason: :busy, .. } { fail CannotRun.in_use }

  var state = open(day, folder), input = io.stdin()
  while not state.is_finished() {
    line: Text? = match next_event(edit input) {
      :typed(text) => text
      :minute_passed => none
      :input_ended => return false
      :input_failed(e) => fail e
    }

    // A day that ends at `open_until` has nothing to say, but its end is saved all the same.
    said = state.step(this_minute(), line)
    if not said.is_empty() or state.is_finished() { publish(folder, state, said) }
  }

  io.write_stdout(record.text(state))
  true
}

fn open(take day: Day, folder: io.Folder) -> Worker {
  now = this_minute()
  saved = store.load(folder)
  if saved is some(earlier) {
    if earlier.mill.day.as_filed() != day { fail CannotRun.other_day }
    if earlier.is_finished() { return earlier }
  }

  // A new day takes its first step even if it's already too late to pulp, since that's what gives
  // each lot its reason for being left.
  var state = saved else Worker.new(day, now)
  said = state.begin(now)
  publish(folder, state, said)
  state
}

// Nothing is said until it's saved, so a restart never takes back a task or an acknowledgement.
fn publish(folder: io.Folder, state: Worker, said: Str) {
  claim before io.write_stdout(_) { io.Folder.save returned _ }

  store.save(folder, state)
  io.write_stdout(said)
}

pub fn this_minute() -> Minute { units.minute_of(Clock.now()) else fail CannotRun.clock_wrong }

// A read that loses the race keeps any part of a line for the next one.
fn next_event(edit input: io.Reader) -> Event {
  next_minute = Moment.from_seconds((this_minute() + 1) * 60)
  (event, _) = tasks.race(() => read_event(edit input), () => clock.sleep_until(next_minute, 10s))
  event
}

fn read_event(edit input: io.Reader) -> Event {
  line = input.read_line() catch e {
    return if e.reason is :canceled { :minute_passed } else { :input_failed(e) }
  }

  if line is some(bytes) { :typed(bytes.utf8_lossy()) } else { :input_ended }
}
