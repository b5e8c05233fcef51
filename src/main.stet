// The command line, and the only module that reads the clock or touches a file.
import cli
import io
import system
import time
import zone
import ./advertising
import ./closing
import ./continuing { Attendance }
import ./days { Day }
import ./plan { Plan }
import ./recording { Change, changed_as_meant }
import ./refusal { Refusal }
import ./report
import ./sections { Mistake }
import ./sending
import ./town { Meeting }
import ./town_file

// Assigns applications to zoning board meetings, and gives the last safe date for every notice.
data Options {
  file: cli.File,  // the town's rules, members, meetings and cases
  command: Command,
  today: time.Date?,  // work as if it were this date
}

Options is cli.Cli {
  file as "FILE", command as "COMMAND", today as "--today DATE"
}

type Command =
  | plan  // print the agendas
  | notices  // list the notices still to send, the most urgent first
  | advertise(meeting: time.Date)  // fix a meeting's hearings, before their notices go out
  | sent(meeting: time.Date, notice: Text, Sending)  // record that a notice has gone out
  | continue(case: Text, Continuing)  // list when a hearing could go on, or record it with --to
  | heard(meeting: time.Date, Closing)  // close the cases that were heard at a meeting

data Sending {
  cases: List<Text>,       // only for this case, and not for all of the meeting's
  dates: List<time.Date>,  // the day it went out, or of each issue (default: today, or as planned)
}

Sending is cli.Cli { cases as "--case ID", dates as "--on DATE" }

data Continuing {
  to: time.Date?,      // the meeting that it's continued to
  absent: List<Text>,  // a member who missed the session
  no_evidence: Bool,   // the session only set a new date
}

Continuing is cli.Cli { to as "--to MEETING", absent as "--absent NAME" }

data Closing {
  cases: List<Text>,  // only this case, and not all of the meeting's
}

Closing is cli.Cli { cases as "--case ID" }

fn read_today(options: Options) -> Day {
  date = options.today else zone.local(system.time_zone()).to_local(Clock.now()).date
  date.day_number()
}

fn print(text: Str, exit_code: u8) -> u8 {
  claim any io.write_stdout(bytes) returned _ { bytes == text.bytes and result == exit_code }
    or result == 3

  io.write_stdout(text) catch e { return io.report(3, "zoning: the output is incomplete: {e}") }
  exit_code
}

fn show_plan(path: Path, today: Day, word: fn(Plan) -> Text) -> u8 {
  plan = Plan(town_file.parse(io.read_text(path)), today)
  print(word(plan), if plan.concerns.is_empty() { 0 } else { 1 })
}

fn print_with_warnings(plan: Plan, text: Str) -> u8 {
  if not plan.concerns.is_empty() { io.print_error(report.warnings(plan)) }
  print(text, 0)
}

// Every command that changes the file goes through here, and takes its turn with other runs.
fn record<E>(path: Path, today: Day, decide: readonly fn(Plan) -> Change fails E) -> u8 {
  var summary = "", saved = "", agenda: Meeting? = none
  io.update(path, contents => {
    bytes = contents else fail io.error(path, :missing)
    text = bytes.utf8() else fail io.error(path, :not_utf8)
    plan = Plan(town_file.parse(text), today)
    change = decide(plan)
    saved = change.apply(text)
    closed = Set.of(change.closed)
    if not changed_as_meant(plan.town, town_file.parse(saved), change.continuances, closed) {
      panic("a hearing would move, or the wrong cases would be closed")
    }

    summary = change.summary
    agenda = change.agenda
    copy saved.bytes
  })

  // The warnings are about the file as it is now, since a record may have mended a hearing.
  now = Plan(town_file.parse(saved), today)
  if agenda is some(meeting) { summary.add(report.agenda(now, meeting)) }
  print_with_warnings(now, summary)
}

fn continue_hearing(path: Path, today: Day, id: Str, options: Continuing) -> u8 {
  attendance = Attendance { absent: options.absent, took_evidence: not options.no_evidence }
  if options.to is some(meeting) {
    return record(path, today, plan => {
      joint = continuing.find_joint_hearing(plan.town, id, attendance)
      continuing.continue_to(plan, joint, meeting.day_number())
    })
  }

  plan = Plan(town_file.parse(io.read_text(path)), today)
  print_with_warnings(plan, continuing.find_joint_hearing(plan.town, id, attendance).choices(plan))
}

fn run(options: Options) -> u8 {
  // No command that goes through is silent about a case that needs attention.
  claim before print(text, _) {
    last Plan.new(_, _) returned plan
      and (report.is_flagged_in(plan, text)
        or (last io.print_error(warning) returned _ and report.is_flagged_in(plan, warning)))
  }

  // `plan` and `notices` name each case that needs attention, and exit with 1 just if there is one.
  claim before print(text, exit_code) {
    if options.command is :plan | :notices {
      last Plan.new(_, _) returned plan
        and report.is_flagged_in(plan, text)
        and exit_code
          == if any index in 0..plan.town.cases.size { plan.needs_attention(index) } {
            1
          } else {
            0
          }
    }
  }

  // `plan` drops no case in silence.
  claim before print(text, _) {
    if options.command is :plan {
      last Plan.new(_, _) returned plan and report.drops_no_case_from(plan, text)
    }
  }

  // Whatever a command does, it does with the town that it read and the day that it was given.
  claim before Plan.new(town, day) {
    (last town_file.parse(_) returned parsed and identical(parsed, town))
      and if options.today is some(date) { day == date.day_number() }
  }

  claim if succeeds { last print(_, _) returned exit_code and result == exit_code }

  today = read_today(options)
  path = options.file.path()
  match options.command {
    :plan => show_plan(path, today, plan => report.calendar(plan))
    :notices => show_plan(path, today, plan => report.notices_due(plan))
    :advertise(meeting) =>
      record(path, today, plan => advertising.advertise(plan, meeting.day_number()))
    :sent(meeting, notice, asked) => record(path, today, plan => {
      dates = asked.dates.map(date => date.day_number())
      sending.sent(plan, meeting.day_number(), notice, asked.cases, dates)
    })
    :continue(id, asked) => continue_hearing(path, today, id, asked)
    :heard(meeting, asked) =>
      record(path, today, plan => closing.heard(plan, meeting.day_number(), asked.cases))
  }
}

fn main() -> u8 {
  options = cli.read<Options>("zoning") catch e { return cli.report(e) }
  run(options) catch failure {
    match failure {
      Refusal(refusal) => io.report(1, "zoning: {system.unquoted_line(refusal.message)}")
      Mistake(mistake) => io.report(
        2,
        "zoning: {options.file}, line {mistake.line}: {system.unquoted_line(mistake.message)}",
      )
      io.Error(e) => io.report(2, "zoning: {e}")
      zone.UnknownZone(e) => io.report(2, "zoning: {e}")
    }
  }
}
