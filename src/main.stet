// The command line and the exit codes.
import cli
import io
import system
import ./day { Day }
import ./day_file
import ./mill { Mill }
import ./planner
import ./rehearsal
import ./wording

// Moves a day's coffee lots through pulping, fermentation and washing.
type Command =
  | plan(day: cli.File)      // show the day's plan, and change nothing
  | rehearse(day: cli.File)  // try the day on a pretend clock, which "at HH:MM" moves on

Command is cli.Cli

data BadInput { message: Text }

fn read_day(file: cli.File) -> Day {
  source = io.read(file.path()) catch e { fail BadInput { message: e.unquoted() } }
  day_file.parse(source) catch e { fail BadInput { message: "{file}: {e.reason}" } }
}

fn carry_out(command: Command) -> u8 {
  match command {
    :plan(file) => {
      day = read_day(file)
      mill = Mill.new(day, day.opens)
      io.write_stdout(wording.overview(mill, planner.plan(mill)))
    }
    :rehearse(file) => if not rehearsal.run(read_day(file)) {
      return io.report(3, "wetmill: the input ended before the day did")
    }
  }

  0
}

fn main() -> u8 {
  command = cli.read<Command>("wetmill") catch e { return cli.report(e) }
  carry_out(command) catch failure {
    match failure {
      BadInput(e) => io.report(2, "wetmill: {system.unquoted_line(e.message)}")
      io.Error(e) => io.report(1, "wetmill: {e}")
    }
  }
}
