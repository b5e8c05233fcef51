// The helpers with which each command's tests run the real main on a simulated machine, and the
// tests of what the commands have in common.
import server/scenarios { CommandResult, check_concurrent, read_file, run_command, write_file }
import ./elm_falls { advertised, elm_falls, filing, march_9, noticed }

pub const example: [u8] = embed "../examples/maple-glen.txt"

// Its dates were checked by hand against a calendar.
pub const example_plan: [u8] = embed "../examples/maple-glen.plan.txt"

// Runs `scene` on a machine whose file "town" has this text.
pub fn with_town(text: [u8], scene: fn()) {
  files: [(Str, [u8])] = [("town", text)]
  scenarios.run(main, autostart: false, files: files, scene)
}

pub fn zoning(command: Str, today: Str = "2027-01-07") -> CommandResult {
  run_command("town {command} --today {today}")
}

pub fn town_text() -> Text { read_file("town") else panic("the file is missing") }

pub fn edit_town(from: Str, to: Str) {
  expect town_text().contains(from)
  write_file("town", town_text().replace(from, to))
}

// What a command says when it's refused, which has to leave the file as it was.
pub fn refused(command: Str, today: Str = "2027-01-07") -> Text {
  before = town_text()
  outcome = zoning(command, today)
  expect outcome.exit_code == 1 and outcome.stdout == "" and town_text() == before
  outcome.stderr
}

// Runs one command on Elm Falls, with these entries added to its file.
pub fn expect_output(command: Str, today: Str, entries: [Text], expected: CommandResult) {
  with_town(elm_falls + entries.join(""), () => { expect zoning(command, today) == expected })
}

const under_a_comment = "this line is under a heading that's commented out"

table Concurrent | arguments: Str {
  advertise      | "town advertise 2027-02-09 --today 2027-01-07"
  letters        | "town sent 2027-01-26 letters --today 2027-01-07"
  sign           | "town sent 2027-01-26 sign --today 2027-01-07"
  plan           | "town plan --today 2027-01-07"
}

test "a bad file or a bad option exits with 2" with scenarios {
  with_town(example, () => {
    expect zoning("plan", today: "tomorrow").exit_code == 2
    expect run_command("none plan")
      == CommandResult { exit_code: 2, stderr: "zoning: \"none\": no such file or folder\n" }

    edit_town("sits out: 27-03", "sits out: 27-3")
    expect zoning("plan") == CommandResult {
      exit_code: 2,
      stderr: "zoning: town, line 52: sits out: the file has no case named '27-3'\n",
    }
  })
}

test "commenting out a meeting doesn't change the time of the one above it" with scenarios {
  with_town(example, () => {
    edit_town("meeting 2027-02-23", "# meeting 2027-02-23")
    before = town_text()
    expect zoning(each("plan", "notices", "advertise 2027-02-09", "sent 2027-01-26 sign"))
      == CommandResult { exit_code: 2, stderr: "zoning: town, line 59: {under_a_comment}\n" }
    expect town_text() == before
  })
}

test "a heading stays commented out past blank lines and other comments" with scenarios {
  entries: List<Text> = [
    "# Meeting 2027-02-23\n\n  # in the library\n  starts: 7:30 pm\n",
    filing("A", 4, 45),
  ]
  stderr = "zoning: town, line 21: {under_a_comment}\n"
  expect_output("plan", "2027-01-07", entries, CommandResult { exit_code: 2, stderr })
}

test "a whole section may be commented out, and other comments aren't headings" with scenarios {
  entries = """
    # meeting 2027-02-23
    #   starts: 7:30 pm
    case A
    #  kind: appeal
      kind: variance
      # case came in by mail
    # Cases like this run long.
      filed: 2027-01-04
    # member Di

    """
  stdout = """
    Elm Falls Zoning Board
    Hearing calendar as of Thu 2027-01-07

    Tue 2027-02-09: 1 hearing, ending at 7:45 pm
       7:00 pm  A  [proposed]
                variance, 45 minutes, to be heard by Wed 2027-03-10
                can vote (3 needed): Ann, Bo, Cy
                letters: send by Tue 2027-01-26

    """
  expect_output("plan", "2027-01-07", [entries], CommandResult { stdout })
}

test "advertise and sent warn of a hearing that has lost its members" with scenarios {
  with_town(example, () => {
    edit_town("member Ann Lee\n", "member Ann Lee\n  away: 2027-01-26\n")
    edit_town("member Dev Patel\n", "member Dev Patel\n  away: 2027-01-26\n")
    outcome = zoning(each("advertise 2027-01-26", "advertise 2027-02-09", "sent 2027-01-26 sign"))
    expect outcome.exit_code == 0
      and outcome.stderr.lines().first_items(3) == [
        "NEEDS ATTENTION",
        "  26-41 is advertised for Tue 2027-01-26, and has to be heard by Wed 2027-02-17",
        "    3 of the 4 members needed can vote on 26-41 (Ann Lee is away, Dev Patel is away)",
      ]
  })
}

test "advertise and sent warn of a hearing whose day has passed" with scenarios {
  entries = [march_9, noticed("A", "02-09 at 7:00"), advertised("B", "03-09 at 7:00")]
  with_town(elm_falls + entries.join(""), () => {
    outcome = zoning(each("advertise 2027-03-09", "sent 2027-03-09 letters"), today: "2027-02-10")
    expect outcome.exit_code == 0
      and outcome.stderr.lines().first_items(3) == [
        "NEEDS ATTENTION",
        "  A is advertised for Tue 2027-02-09, and has to be heard by Wed 2027-03-10",
        "    If it was held, add the line 'closed: heard' to the case.",
      ]
  })
}

test "two commands at once act as if one ran after the other" (
  first: Concurrent,
  second: Concurrent,
) with scenarios {
  with_town(example, () => check_concurrent(first.arguments, second.arguments))
}
