// The command line, and the only module that reads the clock or touches a file.
import cli
import io
import system
import time
import zone
import ./days { Day }
import ./report { Plan }
import ./sections
import ./town_file

// Assigns applications to zoning board meetings, and gives the last safe date for every notice.
data Options {
  file: cli.File,  // the town's rules, members, meetings and cases
  command: Command,
  today: time.Date?,  // work as if it were this date
}

Options is cli.Cli {
  file as "FILE", command as "COMMAND", today as "--today DATE"
}

type Command =
  | plan     // print the agendas
  | notices  // list the notices still to send, the most urgent first

fn read_today(options: Options) -> Day {
  date = options.today else zone.local(system.time_zone()).to_local(Clock.now()).date
  date.day_number()
}

fn run(options: Options) -> u8 {
  today = read_today(options)
  plan = Plan(town_file.parse(io.read_text(options.file.path())), today)
  text = match options.command {
    :plan => plan.calendar()
    :notices => plan.notices_due()
  }

  io.write_stdout(text) catch e { return io.report(3, "zoning: the output is incomplete: {e}") }
  if plan.concerns.is_empty() { 0 } else { 1 }
}

fn main() -> u8 {
  options = cli.read<Options>("zoning") catch e { return cli.report(e) }
  run(options) catch failure {
    match failure {
      sections.Mistake(mistake) => io.report(
        2,
        "zoning: {options.file}, line {mistake.line}: {system.unquoted_line(mistake.message)}",
      )
      io.Error(e) => io.report(2, "zoning: {e}")
      zone.UnknownZone(e) => io.report(2, "zoning: {e}")
    }
  }
}
