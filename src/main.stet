// The command line and the exit codes.
import cli
import io
import system
import ./day { Day }
import ./day_file
import ./live
import ./mill { Mill }
import ./planner
import ./record
import ./rehearsal
import ./store
import ./wording
import ./worker { Worker }

// Moves a day's coffee lots through pulping, fermentation and washing.
type Command =
  | plan(day: cli.File)  // show the day's plan, and change nothing
  | rehearse(day: cli.File)  // try the day on a pretend clock, which "at HH:MM" moves on
  | run(day: cli.File, folder: cli.File)  // work the day, or carry on with it, saving it in FOLDER
  | record(folder: cli.File)  // show the record of the day in FOLDER

Command is cli.Cli

data BadInput { message: Text }

fn read_day(file: cli.File) -> Day {
  source = io.read(file.path()) catch e { fail BadInput { message: e.unquoted() } }
  day_file.parse(source) catch e { fail BadInput { message: "{file}: {e.reason}" } }
}

fn saved_day(folder: cli.File) -> Worker? {
  opened = io.Folder.open_to_read(folder.path()) catch io.Error { reason: :missing, .. } {
    return none
  }

  store.load(opened)
}

fn carry_out(command: Command) -> u8 {
  match command {
    :plan(file) => {
      day = read_day(file)
      mill = Mill.new(day, day.opens)
      io.write_stdout(wording.overview(mill, planner.plan(mill)))
    }
    :rehearse(file) => if not rehearsal.run(read_day(file)) {
      return io.report(3, "wetmill: the input ended before the day did")
    }
    :run(file, folder) => if not live.run(read_day(file), folder.path()) {
      return io.report(3, "wetmill: the input ended before the day did. Run it again to carry on")
    }
    :record(folder) => {
      state = saved_day(folder) else fail BadInput { message: "{folder}: no day is there" }
      io.write_stdout(record.text(state.as_of(live.this_minute())))
    }
  }

  0
}

fn main() -> u8 {
  command = cli.read<Command>("wetmill") catch e { return cli.report(e) }
  carry_out(command) catch failure {
    match failure {
      BadInput(e) => io.report(2, "wetmill: {system.unquoted_line(e.message)}")
      live.CannotRun(why) => io.report(2, "wetmill: {why.reason}")
      store.Damaged(e) =>
        io.report(1, "wetmill: the saved day is damaged: {system.unquoted_line(e.reason)}")
      io.Error(e) => io.report(1, "wetmill: {e}")
    }
  }
}
