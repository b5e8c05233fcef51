// These tests run the real main on a simulated machine.
import server/scenarios {
  CommandResult, check_all_or_nothing, check_concurrent, read_file, run_command, write_file,
}
import ./concerns
import ./elm_falls {
  advertised, away, closed_line, crowded_weeks, elm_falls, february_23, filing, finishing_in,
  letters_sent, march_9, meetings, noticed, rival_commands, rivals,
}
import ./helpers { day }
import ./schedule { Schedule }
import ./town { Continuance, Slot }

const example: [u8] = embed "../examples/maple-glen.txt"

// Its dates were checked by hand against a calendar.
const example_plan: [u8] = embed "../examples/maple-glen.plan.txt"

// Runs `scene` on a machine whose file "town" has this text.
fn with_town(text: [u8], scene: fn()) {
  files: [(Str, [u8])] = [("town", text)]
  scenarios.run(main, autostart: false, files: files, scene)
}

fn zoning(command: Str, today: Str = "2027-01-07") -> CommandResult {
  run_command("town {command} --today {today}")
}

fn town_text() -> Text { read_file("town") else panic("the file is missing") }

fn edit_town(from: Str, to: Str) {
  expect town_text().contains(from)
  write_file("town", town_text().replace(from, to))
}

// What a command says when it's refused, which has to leave the file as it was.
fn refused(command: Str, today: Str = "2027-01-07") -> Text {
  before = town_text()
  outcome = zoning(command, today)
  expect outcome.exit_code == 1 and outcome.stdout == "" and town_text() == before
  outcome.stderr
}

// Runs one command on Elm Falls, with these entries added to its file.
fn expect_output(command: Str, today: Str, entries: [Text], expected: CommandResult) {
  with_town(elm_falls + entries.join(""), () => { expect zoning(command, today) == expected })
}

test "plan prints the example's agendas" with scenarios {
  with_town(example, () => {
    expect zoning("plan") == CommandResult { stdout: example_plan.utf8_lossy() }
  })
}

test "plan exits with 1 when something needs attention, and says that first" with scenarios {
  with_town(example, () => {
    outcome = zoning("plan", today: "2027-01-20")
    expect outcome.exit_code == 1 and outcome.stdout.lines()[3] == "NEEDS ATTENTION"
    expect outcome.stdout.contains("27-04 has no hearing, and must be heard by Mon 2027-02-22")
    expect outcome.stdout.contains("letters: MISSED")
  })
}

test "plan says when related cases are apart" with scenarios {
  with_town(example, () => {
    edit_town("kind: appeal", "kind: appeal\n  related: 26-41")
    expect zoning("plan").stdout.contains("related to 26-41 (apart, on Tue 2027-01-26)")
  })
}

test "a bad file or a bad option exits with 2" with scenarios {
  with_town(example, () => {
    expect zoning("plan", today: "tomorrow").exit_code == 2
    expect run_command("none plan")
      == CommandResult { exit_code: 2, stderr: "zoning: \"none\": no such file or folder\n" }

    edit_town("sits out: 27-03", "sits out: 27-3")
    expect zoning("plan") == CommandResult {
      exit_code: 2,
      stderr: "zoning: town, line 52: sits out: the file has no case named '27-3'\n",
    }
  })
}

test "notices lists what's still to send, in order of date" with scenarios {
  with_town(example, () => {
    expect zoning("notices").stdout.lines()[3..9] == [
      "letters: send by Fri 2027-01-08",
      "  for 26-41, to be heard Tue 2027-01-26",
      "sign: send by Fri 2027-01-15",
      "  for 26-41, to be heard Tue 2027-01-26",
      "legal ad: order by Tue 2027-01-19, to run in the Courier Thu 2027-01-21 and Thu 2027-01-28",
      "  for 27-01, 27-02, 27-04, to be heard Tue 2027-02-09 [proposed]",
    ]

    later = zoning("notices", today: "2027-06-01")
    expect later.exit_code == 1 and later.stdout.ends_with("No notice is waiting to go out.\n")
  })
}

const urgent_case = "case 27-05\n  kind: appeal\n  filed: 2027-01-07\n  deadline: 2027-02-09\n"

test "a newer application can move a proposed hearing" with scenarios {
  with_town(example, () => {
    write_file("town", town_text() + urgent_case)
    outcome = zoning("plan")
    expect outcome.exit_code == 0 and outcome.stdout.contains("8:00 pm  27-05  [proposed]")
    expect outcome.stdout.cut_text("Tue 2027-02-23:").1?.contains("27-01  120 Main") == true
  })
}

test "a newer application can't move an advertised hearing" with scenarios {
  with_town(example, () => {
    (news, some(agenda)) =
      zoning("advertise 2027-02-09").stdout.cut_text("\n\n") else panic("no agenda")
    expect news == "Advertised 27-01, 27-02, 27-04. Send the notices from this agenda."
    expect example_plan.contains(agenda.replace("[advertised]", "[proposed]"))
    expect town_text().contains("  related: 27-01\n  advertised: 2027-02-09 at 7:45 pm\n\n")

    write_file("town", town_text() + urgent_case)
    outcome = zoning("plan")
    expect outcome.exit_code == 1 and outcome.stdout.contains(agenda)
    expect outcome.stdout.contains("Tue 2027-02-09: there's no room for 60 minutes before 9:30 pm")
  })
}

test "advertise changes nothing when there's nothing to fix" with scenarios {
  with_town(example, () => {
    expect zoning("advertise 2027-01-26").stdout
      .starts_with("These hearings were advertised already.")
    expect zoning("advertise 2027-02-10")
      == CommandResult { exit_code: 1, stderr: "zoning: there's no meeting on Wed 2027-02-10\n" }
    expect zoning("advertise 2027-02-09", today: "2027-01-20") == CommandResult {
      exit_code: 1,
      stderr: "zoning: no hearing is proposed for Tue 2027-02-09\n",
    }

    expect town_text().bytes == example
    expect run_command("none advertise 2027-02-09").exit_code == 2 and read_file("none") is none
  })
}

test "advertise and sent warn of a hearing that has lost its members" with scenarios {
  with_town(example, () => {
    edit_town("member Ann Lee\n", "member Ann Lee\n  away: 2027-01-26\n")
    edit_town("member Dev Patel\n", "member Dev Patel\n  away: 2027-01-26\n")
    outcome = zoning(each("advertise 2027-01-26", "advertise 2027-02-09", "sent 2027-01-26 sign"))
    expect outcome.exit_code == 0
      and outcome.stderr.lines().first_items(3) == [
        "NEEDS ATTENTION",
        "  26-41 is advertised for Tue 2027-01-26, and has to be heard by Wed 2027-02-17",
        "    3 of the 4 members needed can vote on 26-41 (Ann Lee is away, Dev Patel is away)",
      ]
  })
}

test "a record that mends a hearing brings no warning about it" with scenarios {
  with_town(example, () => {
    expect zoning("plan", today: "2027-01-11").exit_code == 1
    expect zoning("sent 2027-01-26 letters --on 2027-01-08", today: "2027-01-11")
      == CommandResult { stdout: "26-41: recorded letters for Fri 2027-01-08\n" }
  })
}

test "whatever fails, the file has all of a meeting's hearings or none" with scenarios {
  with_town(example, () => check_all_or_nothing("town advertise 2027-02-09 --today 2027-01-07"))
}

test "a notice that's recorded as sent is no longer due, and is recorded once" with scenarios {
  with_town(example, () => {
    expect zoning("sent 2027-01-26 letters")
      == CommandResult { stdout: "26-41: recorded letters for Thu 2027-01-07\n" }
    expect zoning("sent 2027-01-26 letters", today: "2027-01-08")
      == CommandResult { stdout: "26-41: letters was recorded already, for Thu 2027-01-07\n" }
    expect town_text().count("  sent: letters on 2027-01-07 for 2027-01-26\n") == 1

    outcome = zoning("plan", today: "2027-01-11")
    expect outcome.exit_code == 0 and outcome.stdout.contains("letters: sent Thu 2027-01-07")
  })
}

test "an ad is recorded for the planned issues, or for those that are named" with scenarios {
  with_town(example, () => {
    expect zoning("advertise 2027-02-09").exit_code == 0
    expect zoning("sent 2027-02-09 'legal ad' --case 27-04 --on 2027-01-21 --on 2027-01-14").stdout
      == "27-04: recorded legal ad for Thu 2027-01-14 and Thu 2027-01-21\n"
    expect zoning("sent 2027-02-09 'legal ad'", today: "2027-01-20").stderr
      .contains("too late to order")
    expect zoning("sent 2027-02-09 'legal ad'", today: "2027-01-19").stdout.lines() == [
      "27-01: recorded legal ad for Thu 2027-01-21 and Thu 2027-01-28",
      "27-02: recorded legal ad for Thu 2027-01-21 and Thu 2027-01-28",
      "27-04: legal ad was recorded already, for Thu 2027-01-14 and Thu 2027-01-21",
    ]
  })
}

test "a notice that wouldn't count isn't recorded" with scenarios {
  with_town(example, () => {
    expect refused("sent 2027-01-26 letters", today: "2027-01-11")
      .contains("too close to the hearing")
    expect refused("sent 2027-01-26 sign --on 2027-01-05").contains("too long before the hearing")
    expect refused("sent 2027-01-26 letters --on 2026-12-11").contains("before the application")
    expect refused("sent 2027-01-26 letters --on 2027-01-08").contains("until it has gone out")
    expect refused("sent 2027-01-26 letters --case 27-01").contains("27-01 isn't advertised")
    expect refused("sent 2027-02-09 letters").contains("no case is advertised")

    expect zoning("advertise 2027-02-09").exit_code == 0
    ad = "sent 2027-02-09 'legal ad' --on 2027-01-14"
    expect refused(ad).contains("as many times")
    expect refused("{ad} --on 2027-01-22").contains("doesn't come out")
    expect refused("{ad} --on 2027-01-28").contains("as far apart")
  })
}

test "a notice that wouldn't count for one case is recorded for none" with scenarios {
  with_town(example, () => {
    edit_town("filed: 2027-01-04\n  related", "filed: 2027-01-06\n  related")
    expect zoning("advertise 2027-02-09").exit_code == 0
    expect refused("sent 2027-02-09 letters --on 2027-01-05").contains("for 27-02")
  })
}

test "a letter that did go out on a closed day counts" with scenarios {
  with_town(example, () => {
    expect zoning("sent 2027-01-26 letters --on 2027-01-02").exit_code == 0
    expect zoning("plan").stdout.contains("letters: sent Sat 2027-01-02")
  })
}

table Concurrent | arguments: Str {
  advertise      | "town advertise 2027-02-09 --today 2027-01-07"
  letters        | "town sent 2027-01-26 letters --today 2027-01-07"
  sign           | "town sent 2027-01-26 sign --today 2027-01-07"
  plan           | "town plan --today 2027-01-07"
}

test "two commands at once act as if one ran after the other" (
  first: Concurrent,
  second: Concurrent,
) with scenarios {
  with_town(example, () => check_concurrent(first.arguments, second.arguments))
}

test "the check before a save notices a hearing that has moved or gone" {
  text = example.utf8_lossy()
  was = town_file.parse(text)
  expect changed_as_meant(was, was)
  changed =
    text.replace("26 at 7:00 pm", each("26 at 7:05 pm", "26 at 7:00 pm\n  closed: withdrawn"))
  expect not changed_as_meant(was, town_file.parse(changed))
}

// Checks the exit code and the output, apart from each hearing's deadline, voters and notices.
fn expect_outline(command: Str, entries: [Text], exit_code: u8, outline: Str) {
  with_town(elm_falls + entries.join(""), () => {
    outcome = zoning(command)
    omitted = ["Elm Falls", "Hearing calendar", "variance", "can vote", "letters"]
    lines = outcome.stdout.lines().map(line => line.trim())
    kept = lines.filter(line => line != "" and not omitted.any(start => line.starts_with(start)))
    expect kept.join("\n") == outline
    expect outcome.exit_code == exit_code and outcome.stderr == ""
  })
}

test "a proposed hearing gives way to a companion of an advertised one" with scenarios {
  entries = [
    february_23,
    advertised("A", "02-09 at 7:00", 90),
    filing("B", 5, 45),
    filing("C", 6, 30, "related: A"),
  ]
  expect_outline("plan", entries, 0, """
    Tue 2027-02-09: 2 hearings, ending at 9:00 pm
    7:00 pm  A  [advertised]
    related to C
    8:30 pm  C  [proposed]
    related to A
    Tue 2027-02-23: 1 hearing, ending at 7:45 pm
    7:00 pm  B  [proposed]
    """)
  expect_outline("advertise 2027-02-09", entries, 0, """
    Advertised C. Send the notices from this agenda.
    Tue 2027-02-09: 2 hearings, ending at 9:00 pm
    7:00 pm  A  [advertised]
    related to C
    8:30 pm  C  [advertised]
    related to A
    """)
}

test "of two that could give way to a companion, the later filing does" with scenarios {
  entries = [
    february_23,
    advertised("A", "02-09 at 7:00", 60),
    filing("B", 5, 45),
    filing("D", 6, 45),
    filing("C", 7, 30, "related: A"),
  ]
  expect_outline("plan", entries, 0, """
    Tue 2027-02-09: 3 hearings, ending at 9:15 pm
    7:00 pm  A  [advertised]
    related to C
    8:00 pm  C  [proposed]
    related to A
    8:30 pm  B  [proposed]
    Tue 2027-02-23: 1 hearing, ending at 7:45 pm
    7:00 pm  D  [proposed]
    """)
}

test "several proposed hearings move along for a companion" with scenarios {
  entries = [
    february_23,
    "meeting 2027-03-09\n",
    advertised("A", "02-09 at 7:00", 90),
    filing("B", 5, 45, "deadline: 2027-02-23"),
    filing("D", 6, 120),
    filing("C", 7, 30, "related: A"),
  ]
  expect_outline("plan", entries, 0, """
    Tue 2027-02-09: 2 hearings, ending at 9:00 pm
    7:00 pm  A  [advertised]
    related to C
    8:30 pm  C  [proposed]
    related to A
    Tue 2027-02-23: 1 hearing, ending at 7:45 pm
    7:00 pm  B  [proposed]
    Tue 2027-03-09: 1 hearing, ending at 9:00 pm
    7:00 pm  D  [proposed]
    """)
}

test "the first companion filed has first claim, and the file's order breaks a tie" with scenarios {
  entries = [
    february_23,
    advertised("E", "02-09 at 7:00"),
    advertised("A", "02-09 at 7:45", 60),
    filing("B", 5, 45),
    filing("C", 6, 30, "related: A"),
    filing("F", each(7, 6), 30, "related: E"),
  ]
  expect_outline("plan", entries, 0, """
    Tue 2027-02-09: 3 hearings, ending at 9:15 pm
    7:00 pm  E  [advertised]
    related to F (apart, on Tue 2027-02-23)
    7:45 pm  A  [advertised]
    related to C
    8:45 pm  C  [proposed]
    related to A
    Tue 2027-02-23: 2 hearings, ending at 8:15 pm
    7:00 pm  B  [proposed]
    7:45 pm  F  [proposed]
    related to E (apart, on Tue 2027-02-09)
    """)
}

test "a companion is heard apart if joining would cost a case its hearing" with scenarios {
  entries = [
    february_23,
    advertised("A", "02-09 at 7:00", 90),
    filing("B", 5, 45, "deadline: 2027-02-15"),
    filing("C", 6, 30, "related: A"),
  ]
  expect_outline("plan", entries, 0, """
    Tue 2027-02-09: 2 hearings, ending at 9:15 pm
    7:00 pm  A  [advertised]
    related to C (apart, on Tue 2027-02-23)
    8:30 pm  B  [proposed]
    Tue 2027-02-23: 1 hearing, ending at 7:30 pm
    7:00 pm  C  [proposed]
    related to A (apart, on Tue 2027-02-09)
    """)
}

test "a companion that's filed last waits when the evenings are full" with scenarios {
  entries = [
    advertised("A", "02-09 at 7:00", 90),
    filing("B", 5, 45),
    filing("C", 6, 30, "related: A"),
  ]
  expect_outline("plan", entries, 1, """
    NEEDS ATTENTION
    C has no hearing, and must be heard by Fri 2027-03-12
    Tue 2027-02-09: there's no room for 30 minutes before 9:30 pm
    Tue 2027-02-09: 2 hearings, ending at 9:15 pm
    7:00 pm  A  [advertised]
    related to C (no hearing)
    8:30 pm  B  [proposed]
    """)
}

test "the last filing waits when the evenings are full, even with the nearest deadline"
    with scenarios {
  entries = [filing("C", 6, 75, "deadline: 2027-02-09"), filing("B", 5, 75), filing("A", 4, 75)]
  expect_outline("plan", entries, 1, """
    NEEDS ATTENTION
    C has no hearing, and must be heard by Tue 2027-02-09
    Tue 2027-02-09: there's no room for 75 minutes before 9:30 pm
    Tue 2027-02-09: 2 hearings, ending at 9:30 pm
    7:00 pm  A  [proposed]
    8:15 pm  B  [proposed]
    """)
}

test "related cases that could only meet their deadlines apart are all left off" with scenarios {
  entries = [
    february_23,
    filing("A", 4, 90, "deadline: 2027-02-09"),
    filing("B", 5, 90, "related: A"),
  ]
  expect_outline("plan", entries, 1, """
    NEEDS ATTENTION
    A, B are related, and have no hearing, and must be heard by Tue 2027-02-09
    Tue 2027-02-09: there's no room for 180 minutes before 9:30 pm
    Tue 2027-02-09: no hearings
    Tue 2027-02-23: no hearings
    """)
}

test "26 cases that just fit before their deadlines are all heard" with scenarios {
  set_time_limit(120s)
  text = crowded_weeks(
    "2027-02-09",
    8,
    "25 25 40 90 40 60 25 60 25 90 75 20 25 30 90 30 20 30 90 25 25 60 20 20 30 90",
    "30 30 23 30 30 30 16 16 30 30 30 30 30 16 30 23 30 23 23 23 30 16 16 30 30 30",
  )

  with_town(text, () => {
    outcome = zoning("plan")
    expect outcome.exit_code == 0 and outcome.stdout.count("[proposed]") == 26
  })
}

const relatives_of_c17_and_c26 = advertised("a0", "02-16 at 7:00")
  + "  deadline: 2027-03-30\n  related: c17\n"
  + advertised("a1", "03-02 at 7:00")
  + "  deadline: 2027-03-30\n  related: c26\n"

test "companions join their relatives in a calendar that's too full for every case" with scenarios {
  set_time_limit(120s)
  text = crowded_weeks(
    "2027-02-09",
    8,
    "20 90 20 40 20 30 90 40 25 30 40 75 40 25 20 20 25 30 30 90 20 25 90 20 90 30 30 25",
    "30 23 30 16 23 30 30 23 30 30 16 30 16 23 23 16 30 30 23 16 30 23 23 16 30 23 30 30",
  )

  with_town(text + relatives_of_c17_and_c26, () => {
    outcome = zoning("plan")
    expect outcome.stdout.contains("related to a0\n") and outcome.stdout.contains("related to a1\n")
    expect outcome.stdout.count("[proposed]") == 27
      and outcome.stdout.contains("c27 has no hearing")
  })
}

// Here c9 is due too soon to trade with c26, which can join only if c5 moves as well.
test "a companion joins in a crowded calendar, where no single trade would do" with scenarios {
  text = crowded_weeks(
    "2027-02-09",
    8,
    "20 90 20 40 20 30 90 40 25 30 40 75 40 25 20 20 25 30 30 90 20 25 90 20 90 30 30",
    "30 23 30 16 23 30 30 23 30 23 16 30 16 23 23 16 30 30 23 16 30 23 23 16 30 23 30",
  )

  with_town(text + relatives_of_c17_and_c26, () => {
    outcome = zoning("plan")
    expect outcome.exit_code == 0 and not outcome.stdout.contains("(apart")
  })
}

// C could join only if B and D both moved, and with no effort the search gives up on that.
test "a companion that the search gave up on says so, and needs no attention" {
  entries = [
    february_23,
    advertised("A", "02-09 at 7:00", 90),
    filing("B", 5, 30),
    filing("D", 6, 30),
    filing("C", 7, 60, "related: A"),
  ]
  (town, today) = (town_file.parse(elm_falls + entries.join("")), day("2027-01-07"))
  Schedule { placements, apart_in_doubt } = schedule.place_cases(town, today, effort: 0)
  expect concerns.find(town, today, placements).is_empty()

  plan = Plan { town, today, placements, apart_in_doubt, concerns: [] }
  for text in [plan.calendar(), advertising.advertise(plan, day("2027-02-23")).summary] {
    expect text.count("not every arrangement") == 1
    expect text.contains(
      "related to A (apart, on Tue 2027-02-09, though not every arrangement was tried)\n"
    )
  }
}

// It takes this many cases to make the search give up with the effort that main gives it.
test "plan says that not every arrangement was tried for a companion, and exits with 0"
    with scenarios {
  set_time_limit(120s)
  lengths = """
    36 50 44 63 35 48 63 36 70 109 85 94 74 74 89 76 65 79 93 105 30 105 57 30 54
    90 26 98 84 53 31 73 54 36 89 107 79 49 54 51 77 46 64 67 26 38 77 64 66 71
    """
  text = crowded_weeks("2027-02-02", 23, lengths)
    + advertised("a0", "06-15 at 7:00", 44)
    + "  related: c11\n"
    + advertised("a1", "03-16 at 7:00", 56)
    + "  related: c10\n"
    + advertised("a2", "03-23 at 7:00", 37)
    + "  related: c19\n"
  with_town(text, () => {
    outcome = zoning("plan")
    expect outcome.exit_code == 0 and outcome.stderr == ""
    expect outcome.stdout.lines().map(line => line.trim()).filter(line => line.contains("(apart"))
      == [
        "related to a0 (apart, on Tue 2027-06-15, though not every arrangement was tried)",
        "related to c11 (apart, on Tue 2027-03-09)",
      ]
  })
}

test "a notice is recorded only for the cases whose kind has it" with scenarios {
  with_town(example, () => {
    expect zoning("advertise 2027-02-09").exit_code == 0
    for due_sooner in ["2027-01-26 letters", "2027-01-26 sign", "2027-02-09 'legal ad'"] {
      expect zoning("sent {due_sooner}").exit_code == 0
    }

    expect refused("sent 2027-02-09 sign --case 27-02", today: "2027-01-20")
      .contains("27-02 isn't advertised for Tue 2027-02-09 with a notice named 'sign'")
    expect zoning("sent 2027-02-09 sign", today: "2027-01-20")
      == CommandResult { stdout: "27-01: recorded sign for Wed 2027-01-20\n" }
  })
}

test "an ad that was ordered is flagged once one of its issues is canceled" with scenarios {
  with_town(example, () => {
    edit_town("no issue: 2027-02-18", "no issue: 2027-01-14")
    outcome = zoning(each("plan", "notices"))
    expect outcome.exit_code == 1
      and outcome.stdout.lines()[4..6] == [
        "  26-41 is advertised for Tue 2027-01-26, and has to be heard by Wed 2027-02-17",
        "    the 'legal ad' that was sent doesn't count, because the newspaper doesn't come out on that day",
      ]
  })
}

test "cases are still reported when there are no more meetings" with scenarios {
  with_town(example, () => {
    outcome = zoning("plan", today: "2027-03-10")
    expect outcome.exit_code == 1 and outcome.stdout.ends_with("\n\nThere are no more meetings.\n")
    expect outcome.stdout.contains("  27-03 has no hearing")
  })
}

test "a hearing whose day has passed needs attention until its case is closed" with scenarios {
  entries = [
    march_9,
    noticed("A", "02-09 at 7:00"),
    noticed("B", "02-09 at 7:45") + "  closed: heard\n",
  ]
  stdout = """
    Elm Falls Zoning Board
    Hearing calendar as of Wed 2027-02-10

    NEEDS ATTENTION
      A is advertised for Tue 2027-02-09, and has to be heard by Wed 2027-03-10
        If it was held, add the line 'closed: heard' to the case.
        If it was continued, run 'continue'.
        To set a new date, delete the case's 'advertised' and 'sent' lines.

    Tue 2027-03-09: no hearings

    """
  expect_output("plan", "2027-02-10", entries, CommandResult { exit_code: 1, stdout })
}

test "a hearing needs no attention on its own day" with scenarios {
  entries = [march_9, noticed("A", "02-09 at 7:00")]
  stdout = """
    Elm Falls Zoning Board
    Hearing calendar as of Tue 2027-02-09

    Tue 2027-02-09: 1 hearing, ending at 7:45 pm
       7:00 pm  A  [advertised]
                variance, 45 minutes, to be heard by Wed 2027-03-10
                can vote (3 needed): Ann, Bo, Cy
                letters: sent Tue 2027-01-26

    Tue 2027-03-09: no hearings

    """
  expect_output("plan", "2027-02-09", entries, CommandResult { stdout })
}

test "a hearing whose day has passed is still said to be after its deadline" with scenarios {
  entries = [march_9, advertised("A", "02-09 at 7:00") + "  deadline: 2027-02-05\n"]
  stdout = """
    Elm Falls Zoning Board
    Notices to send as of Thu 2027-04-01

    NEEDS ATTENTION
      A is advertised for Tue 2027-02-09, and has to be heard by Fri 2027-02-05
        'letters' was due by Tue 2027-01-26, and isn't recorded as sent
        the hearing is after the deadline
        If it was held, add the line 'closed: heard' to the case.
        If it was continued, run 'continue'.
        To set a new date, delete the case's 'advertised' and 'sent' lines.

    No notice is waiting to go out.

    """
  expect_output("notices", "2027-04-01", entries, CommandResult { exit_code: 1, stdout })
}

test "advertise and sent warn of a hearing whose day has passed" with scenarios {
  entries = [march_9, noticed("A", "02-09 at 7:00"), advertised("B", "03-09 at 7:00")]
  with_town(elm_falls + entries.join(""), () => {
    outcome = zoning(each("advertise 2027-03-09", "sent 2027-03-09 letters"), today: "2027-02-10")
    expect outcome.exit_code == 0
      and outcome.stderr.lines().first_items(3) == [
        "NEEDS ATTENTION",
        "  A is advertised for Tue 2027-02-09, and has to be heard by Wed 2027-03-10",
        "    If it was held, add the line 'closed: heard' to the case.",
      ]
  })
}

const under_a_comment = "this line is under a heading that's commented out"

test "commenting out a meeting doesn't change the time of the one above it" with scenarios {
  with_town(example, () => {
    edit_town("meeting 2027-02-23", "# meeting 2027-02-23")
    before = town_text()
    expect zoning(each("plan", "notices", "advertise 2027-02-09", "sent 2027-01-26 sign"))
      == CommandResult { exit_code: 2, stderr: "zoning: town, line 59: {under_a_comment}\n" }
    expect town_text() == before
  })
}

test "a heading stays commented out past blank lines and other comments" with scenarios {
  entries: List<Text> = [
    "# Meeting 2027-02-23\n\n  # in the library\n  starts: 7:30 pm\n",
    filing("A", 4, 45),
  ]
  stderr = "zoning: town, line 21: {under_a_comment}\n"
  expect_output("plan", "2027-01-07", entries, CommandResult { exit_code: 2, stderr })
}

test "a whole section may be commented out, and other comments aren't headings" with scenarios {
  entries = """
    # meeting 2027-02-23
    #   starts: 7:30 pm
    case A
    #  kind: appeal
      kind: variance
      # case came in by mail
    # Cases like this run long.
      filed: 2027-01-04
    # member Di

    """
  stdout = """
    Elm Falls Zoning Board
    Hearing calendar as of Thu 2027-01-07

    Tue 2027-02-09: 1 hearing, ending at 7:45 pm
       7:00 pm  A  [proposed]
                variance, 45 minutes, to be heard by Wed 2027-03-10
                can vote (3 needed): Ann, Bo, Cy
                letters: send by Tue 2027-01-26

    """
  expect_output("plan", "2027-01-07", [entries], CommandResult { stdout })
}

fn expect_notices(today: Str, weekday: Str, entries: [Text], listed: Str) {
  stdout = "Elm Falls Zoning Board\nNotices to send as of {weekday} {today}\n\n{listed}\n"
  expect_output("notices", today, entries, CommandResult { stdout })
}

test "a notice is still listed on its last safe date" with scenarios {
  expect_notices("2027-01-26", "Tue", [march_9, advertised("A", "02-09 at 7:00")], """
    letters: send by Tue 2027-01-26
      for A, to be heard Tue 2027-02-09
    """)
}

test "the most urgent notice comes first, whichever hearing it's for" with scenarios {
  text = elm_falls.replace("notices: letters", "notices: letters, sign")
    + "notice sign\n  at least: 5 calendar days\nmeeting 2027-02-16\n"
    + advertised("A", "02-09 at 7:00")
    + advertised("B", "02-16 at 7:00")
  stdout = """
    Elm Falls Zoning Board
    Notices to send as of Thu 2027-01-07

    letters: send by Tue 2027-01-26
      for A, to be heard Tue 2027-02-09
    letters: send by Tue 2027-02-02
      for B, to be heard Tue 2027-02-16
    sign: send by Thu 2027-02-04
      for A, to be heard Tue 2027-02-09
    sign: send by Thu 2027-02-11
      for B, to be heard Tue 2027-02-16

    """
  with_town(text, () => { expect zoning("notices") == CommandResult { stdout } })
}

test "a proposed hearing's notice is marked so, though another that evening is advertised"
    with scenarios {
  entries = [march_9, advertised("A", "02-09 at 7:00"), filing("B", 4, 45)]
  expect_notices("2027-01-07", "Thu", entries, """
    letters: send by Tue 2027-01-26
      for A, to be heard Tue 2027-02-09
    letters: send by Tue 2027-01-26
      for B, to be heard Tue 2027-02-09 [proposed]
    """)
}

test "a continued hearing is shown only at its latest session, with no notices" with scenarios {
  continued = "  continued: 2027-03-09 at 7:30 pm, after a session with Ann, Bo, Cy\n"
  (agreed, limit) =
    each(("", ""), ("  finish by: 2027-03-27\n", ", to be finished by Sat 2027-03-27"))
  entries = [march_9, "member Di\n", noticed("A", "02-09 at 7:00") + continued + agreed]
  stdout = """
    Elm Falls Zoning Board
    Hearing calendar as of Tue 2027-02-09

    Tue 2027-02-09: no hearings

    Tue 2027-03-09: 1 hearing, ending at 8:15 pm
       7:30 pm  A  [continued]
                variance, 45 minutes, opened Tue 2027-02-09{limit}
                can vote (3 needed): Ann, Bo, Cy

    """
  expect_output("plan", "2027-02-09", entries, CommandResult { stdout })
  expect_notices("2027-02-09", "Tue", entries, "No notice is waiting to go out.")
}

test "sent still records a continued hearing's notice, by its first session's date" with scenarios {
  text =
    elm_falls + march_9 + advertised("A", "02-09 at 7:00") + "  continued: 2027-03-09 at 7:00 pm\n"
  with_town(text, () => {
    expect zoning("plan", today: "2027-02-10").stdout
      .contains("'letters' was due by Tue 2027-01-26")
    expect refused("sent 2027-03-09 letters", today: "2027-02-10").contains("no case is advertised")
    expect zoning("sent 2027-02-09 letters --on 2027-01-26", today: "2027-02-10")
      == CommandResult { stdout: "A: recorded letters for Tue 2027-01-26\n" }
  })
}

test "a continued hearing needs attention if it loses a member, or its day passes" with scenarios {
  text = away(finishing_in(32), "Bo", "2027-03-09")
    + february_23
    + march_9
    + noticed("A", "02-09 at 7:00")
    + "  continued: 2027-03-09 at 7:00 pm, after a session with Ann, Bo, Cy\n"
    + noticed("B", "02-09 at 7:45")
    + "  continued: 2027-02-23 at 7:00 pm, after a session with Ann, Bo, Cy, Di\n"
  stdout = """
    Elm Falls Zoning Board
    Hearing calendar as of Wed 2027-02-24

    NEEDS ATTENTION
      A is continued to Tue 2027-03-09, and has to be finished by Mon 2027-03-15
        2 of the 3 members needed can vote on A (Bo is away, Di missed a session)
        To start over, delete the case's 'advertised', 'sent' and 'continued' lines.
      B is continued to Tue 2027-02-23, and has to be finished by Mon 2027-03-15
        If it was held, add the line 'closed: heard' to the case.
        If it was continued, run 'continue'.
        To start over, delete the case's 'advertised', 'sent' and 'continued' lines.

    Tue 2027-03-09: 1 hearing, ending at 7:45 pm
       7:00 pm  A  [continued]
                variance, 45 minutes, opened Tue 2027-02-09, to be finished by Mon 2027-03-15
                can vote (3 needed): Ann, Cy

    """
  with_town(text, () => {
    expect zoning("plan", today: "2027-02-24") == CommandResult { exit_code: 1, stdout }
  })
}

// A opens on February 9, and each later meeting has something else in its way.
fn busy_spring() -> Text {
  away(finishing_in(35), "Bo", "2027-02-16")
    + meetings("02-16 02-23 03-02 03-09 03-16 03-23")
    + noticed("A", "02-09 at 7:00")
    + advertised("B", "02-23 at 7:00", 120)
    + advertised("D", "03-09 at 7:00")
    + "case C\n  kind: variance\n  filed: 2027-02-05\n  takes: 120 minutes\n  deadline: 2027-03-02\n"
}

test "continue lists each later meeting's time or the reason against it, and changes nothing"
    with scenarios {
  stdout = """
    A could be continued from Tue 2027-02-09 to:
      Tue 2027-02-16: 2 of the 3 members needed can vote on A (Bo is away, Di missed a session)
      Tue 2027-02-23: there's no room for 45 minutes before 9:30 pm
      Tue 2027-03-02: 7:00 pm, but C would have no hearing
      Tue 2027-03-09: 7:45 pm
      Tue 2027-03-16: 7:00 pm
      Tue 2027-03-23: A has to be finished by Tue 2027-03-16

    """
  with_town(busy_spring(), () => {
    expect zoning("continue A --absent Di", today: each("2027-02-09", "2027-01-07"))
      == CommandResult { stdout }
    expect zoning("continue A --absent Di --no-evidence").stdout.contains("02-16: 7:00 pm\n")
    expect town_text() == busy_spring()
  })
}

test "the list begins today, and warns as advertise does" with scenarios {
  with_town(busy_spring(), () => {
    outcome = zoning("continue A", today: "2027-03-16")
    expect outcome.exit_code == 0 and outcome.stdout.lines()[1] == "  Tue 2027-03-16: 7:00 pm"
    expect outcome.stderr.starts_with("NEEDS ATTENTION\n  C has no hearing")
    expect zoning("continue A", today: "2027-03-24").stdout.lines()[1..]
      == ["  There are no more meetings."]
  })
}

test "the list names those that would lose a hearing, in order of filing" with scenarios {
  text = elm_falls
    + february_23
    + advertised("A", "02-09 at 7:00", 150)
    + filing("never", 7, 60)
    + filing("X", 6, 60)
    + filing("Y", 5, 60)
  with_town(text, () => {
    expect zoning("continue A").stdout.lines()[1..]
      == ["  Tue 2027-02-23: 7:00 pm, but Y, X would have no hearing"]
  })
}

test "continue refuses a case that has no session, and an unknown member" with scenarios {
  with_town(busy_spring() + advertised("E", "02-09 at 7:00") + "  closed: heard\n", () => {
    to = each("", "--to 2027-03-09")
    expect refused("continue Z {to}") == "zoning: the file has no case named 'Z'\n"
    expect refused("continue E {to}") == "zoning: E is closed\n"
    expect refused("continue C {to}") == "zoning: C isn't advertised\n"
    expect refused("continue A {to} --absent Di --absent Ed {each("", "--no-evidence")}")
      == "zoning: the file has no member named 'Ed'\n"
  })
}

test "continue --to adds one line, and prints the new agenda" with scenarios {
  stdout = """
    Continued A. No new notice is needed.

    Tue 2027-03-09: 2 hearings, ending at 8:30 pm
       7:00 pm  D  [advertised]
                variance, 45 minutes, to be heard by Wed 2027-03-10
                can vote (3 needed): Ann, Bo, Cy, Di
                letters: send by Tue 2027-02-23
       7:45 pm  A  [continued]
                variance, 45 minutes, opened Tue 2027-02-09, to be finished by Tue 2027-03-16
                can vote (3 needed): Ann, Bo, Cy

    """
  with_town(busy_spring(), () => {
    expect zoning("continue A --to 2027-03-09 --absent Di", today: "2027-02-09")
      == CommandResult { stdout }
    line = "  continued: 2027-03-09 at 7:45 pm, after a session with Ann, Bo, Cy\n"
    expect town_text() == busy_spring().replace(letters_sent, letters_sent + line)
  })
}

test "a proposed hearing gives way to a continued one, with a warning" with scenarios {
  with_town(busy_spring(), () => {
    outcome = zoning("continue A --to 2027-03-02", today: "2027-02-09")
    expect outcome.exit_code == 0 and outcome.stdout.contains("03-02: 1 hearing, ending at 7:45 pm")
    expect outcome.stderr.starts_with("NEEDS ATTENTION\n  C has no hearing")
  })
}

test "relatives go together, in their evening's order, and a companion joins them" with scenarios {
  text = elm_falls
    + "member Di\n  sits out: B\n"
    + february_23
    + march_9
    + noticed("A", "02-09 at 7:30")
    + noticed("B", "02-09 at 7:00", 30)
    + "  related: A\n"
    + "case P\n  kind: variance\n  filed: 2027-02-05\n  takes: 60 minutes\n"
    + "case E\n  kind: variance\n  filed: 2027-02-08\n  takes: 30 minutes\n  related: A\n"
  stdout = """
    Continued B, A. No new notice is needed.

    Tue 2027-02-23: 3 hearings, ending at 8:45 pm
       7:00 pm  B  [continued]
                variance, 30 minutes, opened Tue 2027-02-09
                can vote (3 needed): Ann, Bo, Cy
                related to A, E
       7:30 pm  A  [continued]
                variance, 45 minutes, opened Tue 2027-02-09
                can vote (3 needed): Ann, Bo, Cy, Di
                related to B, E
       8:15 pm  E  [proposed]
                variance, 30 minutes, to be heard by Wed 2027-04-14
                can vote (3 needed): Ann, Bo, Cy, Di
                related to A, B
                letters: send by Tue 2027-02-09

    """
  with_town(text, () => {
    expect zoning("continue A --to 2027-02-23", today: "2027-02-09") == CommandResult { stdout }
    expect zoning("notices", today: "2027-02-09") == CommandResult {
      stdout: """
        Elm Falls Zoning Board
        Notices to send as of Tue 2027-02-09

        letters: send by Tue 2027-02-09
          for E, to be heard Tue 2027-02-23 [proposed]
        letters: send by Tue 2027-02-23
          for P, to be heard Tue 2027-03-09 [proposed]

        """,
    }
  })
}

test "a hearing is continued again, and a session with no evidence costs no vote" with scenarios {
  text = away(finishing_in(35), "Cy", "2027-02-23")
    + meetings("02-23 03-23")
    + noticed("A", "02-09 at 7:00")
    + "  finish by: 2027-03-27\n"
    + "  continued: 2027-02-23 at 7:00 pm, after a session with Ann, Bo, Cy\n"
  stdout = """
    Continued A. No new notice is needed.

    Tue 2027-03-23: 1 hearing, ending at 7:45 pm
       7:00 pm  A  [continued]
                variance, 45 minutes, opened Tue 2027-02-09, to be finished by Sat 2027-03-27
                can vote (3 needed): Ann, Bo, Cy

    """
  with_town(text, () => {
    expect refused("continue A --to 2027-03-23", today: "2027-02-24").contains(
      "2 of the 3 members needed can vote on A (Cy missed a session, Di missed a session)"
    )
    expect zoning("continue A --to 2027-03-23 --no-evidence", today: "2027-02-24")
      == CommandResult { stdout }
    expect town_text() == text + "  continued: 2027-03-23 at 7:00 pm\n"
  })
}

test "continue --to refuses a meeting with no time, and a session that's still to come"
    with scenarios {
  (date, today, reason) = each(
    ("02-10", "02-09", "there's no meeting on Wed 2027-02-10"),
    ("02-09", "02-09", "isn't after the session on Tue 2027-02-09"),
    ("03-09", "03-10", "Tue 2027-03-09, which has passed"),
    ("02-23", "02-09", "there's no room for 45 minutes"),
    ("03-23", "02-09", "A has to be finished by Tue 2027-03-16"),
    ("03-09", "02-08", "the session on Tue 2027-02-09 is still to come"),
  )
  with_town(busy_spring(), () => {
    expect refused("continue A --to 2027-{date}", today: "2027-{today}").contains(reason)
  })
}

test "no relative is continued if one's notice doesn't count as sent" with scenarios {
  text = elm_falls
    + february_23
    + advertised("A", "02-09 at 7:00")
    + each("", letters_sent.replace("01-26", "01-27"))
    + each("", noticed("B", "02-09 at 6:15") + "  related: A\n")
  with_town(text, () => {
    expect refused("continue A --to 2027-02-23", today: "2027-02-09")
      == "zoning: A can't be continued, since its 'letters' for Tue 2027-02-09 doesn't count as sent\n"
  })
}

test "a comma in a name gives nobody another's vote" with scenarios {
  with_town(busy_spring() + "member Ann, Bo\nmember Di, Jr.\n", () => {
    to = "continue A --to 2027-03-09"
    expect refused("{to} --absent 'Ann, Bo'", today: "2027-02-09")
      .contains("could mean other members")
    expect zoning("{to} --absent Ann --absent Di", today: "2027-02-09").stdout
      .ends_with("can vote (3 needed): Bo, Cy, Ann, Bo, Di, Jr.\n")
  })
}

test "the check before a save notices a session that has moved, gone or been misread" {
  line = "  continued: 2027-03-09 at 7:45 pm, after a session with Ann, Bo\n"
  text = elm_falls + march_9 + advertised("A", "02-09 at 7:00")
  (opened, continued) = (town_file.parse(text), town_file.parse(text + line))
  next = Slot { day: day("2027-03-09"), start: 19 * 60 + 45 }
  added: Map<Text, Continuance> =
    Map.of_pairs([("A", Continuance { present: ["Ann", "Bo"], next })])
  expect changed_as_meant(opened, continued, added) and changed_as_meant(continued, continued)
  expect not changed_as_meant(opened, continued)

  other = town_file.parse(text + each("", line.replace("7:45", "7:50"), line.replace("Bo", "Cy")))
  expect not changed_as_meant(continued, other) and not changed_as_meant(opened, other, added)
}

test "the check before a save notices a case that's closed unsaid, or said to be and isn't" {
  (a, b) = (advertised("A", "02-09 at 7:00"), filing("B", 4, 45))
  was = town_file.parse(elm_falls + a + b)
  now = town_file.parse(elm_falls + a + "  closed: heard\n" + b)
  just_a: Set<Text> = Set.of(["A"])
  expect changed_as_meant(was, now, closed: just_a)
  others: List<Text> = each("", "B", "A B", "A Z").words().map(id => copy id)
  expect not changed_as_meant(was, now, closed: Set.of(others))
  expect not changed_as_meant(was, was, closed: just_a)
  expect not changed_as_meant(now, now, closed: just_a)
  expect not changed_as_meant(was, town_file.parse(elm_falls + b), closed: just_a)
}

test "two commands that want one stretch of an evening take turns" with scenarios {
  with_town(rivals(), () => check_concurrent(rival_commands[0], each(rival_commands)))
}

test "whatever fails, all of the relatives are continued or none" with scenarios {
  text = rivals().replace("90 minutes", "45 minutes") + "  related: A, B\n"
  with_town(text, () => check_all_or_nothing(rival_commands[0]))
}

test "heard closes a meeting's cases, and names them in the order they were heard" with scenarios {
  (top, a, b) = (
    elm_falls + "member Di\n" + february_23,
    noticed("A", "02-09 at 7:30"),
    noticed("B", "02-09 at 7:00", 30),
  )
  stdout = """
    Elm Falls Zoning Board
    Hearing calendar as of Wed 2027-02-10

    Tue 2027-02-23: 1 hearing, ending at 7:45 pm
       7:00 pm  D  [advertised]
                variance, 45 minutes, to be heard by Wed 2027-03-10
                can vote (3 needed): Ann, Bo, Cy, Di
                letters: sent Tue 2027-02-09

    """
  with_town(top + a + b + noticed("D", "02-23 at 7:00"), () => {
    expect zoning("heard 2027-02-09 {each("", "--case A --case B --case A")}", today: "2027-02-10")
      == CommandResult { stdout: "Closed B, A as heard on Tue 2027-02-09.\n" }
    expect town_text() == top + a + closed_line + b + closed_line + noticed("D", "02-23 at 7:00")
    expect zoning("plan", today: "2027-02-10") == CommandResult { stdout }
    expect refused("heard 2027-02-09", today: "2027-02-10")
      == "zoning: no open case has its latest session on Tue 2027-02-09\n"
    expect refused("heard 2027-02-23", today: "2027-02-22")
      == "zoning: the meeting on Tue 2027-02-23 is still to come\n"
    expect refused("heard 2027-02-10", today: "2027-02-10")
      == "zoning: there's no meeting on Wed 2027-02-10\n"

    // Deleting a line reopens its case.
    edit_town(a + closed_line, a)
    expect zoning("plan", today: "2027-02-10").stdout.contains("NEEDS ATTENTION\n  A is advertised")
  })
}

test "heard --case leaves a relative open, and warns of it" with scenarios {
  (a, k7) = (noticed("A", "02-09 at 7:00"), noticed("K7", "02-09 at 7:45") + "  related: A\n")
  stderr = """
    NEEDS ATTENTION
      K7 is advertised for Tue 2027-02-09, and has to be heard by Wed 2027-03-10
        If it was held, add the line 'closed: heard' to the case.
        If it was continued, run 'continue'.
        To set a new date, delete the case's 'advertised' and 'sent' lines.


    """
  with_town(elm_falls + a + k7, () => {
    expect zoning("heard 2027-02-09 --case A", today: "2027-02-10")
      == CommandResult { stdout: "Closed A as heard on Tue 2027-02-09.\n", stderr }
    expect town_text() == elm_falls + a + closed_line + k7
  })
}

test "heard closes nothing if --case names one that isn't among the meeting's" with scenarios {
  closed = noticed("B", "02-09 at 7:45") + closed_line
  with_town(
    elm_falls
      + february_23
      + noticed("A", "02-09 at 7:00")
      + closed
      + filing("C", 4, 45)
      + noticed("D", "02-23 at 7:00"),
    () => {
      id = each("B", "C", "D", "Z")
      expect refused("heard 2027-02-09 --case A --case {id}", today: "2027-02-23")
        == "zoning: {id} isn't an open case whose latest session is on Tue 2027-02-09\n"
    },
  )
}

test "a continued case is closed with its latest session, and not an earlier one" with scenarios {
  top = finishing_in(35) + february_23
  a = noticed("A", "02-09 at 7:00")
    + "  continued: 2027-02-23 at 7:45 pm, after a session with Ann, Bo, Cy\n"
  b = noticed("B", "02-09 at 7:45")
  with_town(top + a + b + noticed("D", "02-23 at 7:00"), () => {
    today = each("2027-02-09", "2027-02-23")
    expect refused("heard 2027-02-09 --case A", today).contains("A isn't an open case whose latest")
    expect zoning("heard 2027-02-09", today)
      == CommandResult { stdout: "Closed B as heard on Tue 2027-02-09.\n" }
    expect zoning("heard 2027-02-23", today: "2027-02-23")
      == CommandResult { stdout: "Closed D, A as heard on Tue 2027-02-23.\n" }
    expect town_text()
      == top + [a, b, noticed("D", "02-23 at 7:00")].join(closed_line) + closed_line
  })
}

fn held_again(reasons: Str) -> Text {
  "zoning: nothing was closed, since a hearing may have to be held again: {reasons}. To close only some cases, use --case\n"
}

test "heard names each case that lacked a notice or members, and the others can be closed"
    with scenarios {
  text = elm_falls.replace("member Cy\n", "member Cy\n  sits out: B\n")
    + noticed("A", "02-09 at 7:00")
    + noticed("B", "02-09 at 8:30")
    + advertised("K7", "02-09 at 7:45")
    + each("", letters_sent.replace("01-26", "01-27"))
    + "  related: A\n"
  unsent = "K7's 'letters' for Tue 2027-02-09 doesn't count as sent"
  short = "2 of the 3 members needed can vote on B (Cy sits out)"
  with_town(text, () => {
    today = each("2027-02-09", "2027-02-10")
    expect refused("heard 2027-02-09", today) == held_again("{unsent}; {short}")
    expect refused("heard 2027-02-09 --case A --case K7", today) == held_again(unsent)
    expect refused("heard 2027-02-09 --case B", today) == held_again(short)
    expect zoning("heard 2027-02-09 --case A", today).stdout
      == "Closed A as heard on Tue 2027-02-09.\n"
  })
}

test "a continued case needs its first session's notices, and members at its latest"
    with scenarios {
  k7 = noticed("K7", "02-09 at 7:00")
    + "  continued: 2027-02-23 at 7:00 pm, after a session with Ann, Bo, Cy\n"
  top = finishing_in(35) + february_23
  with_town(away(top, "Cy", "2027-02-23") + k7, () => {
    expect refused("heard 2027-02-23", today: "2027-02-24")
      == held_again("2 of the 3 members needed can vote on K7 (Cy is away, Di missed a session)")

    // These letters would have been in time for the later session.
    write_file("town", top + k7.replace("01-26", "01-27"))
    expect refused("heard 2027-02-23", today: "2027-02-24")
      == held_again("K7's 'letters' for Tue 2027-02-09 doesn't count as sent")

    // The first session was short of members, and only set a new date.
    put_off = noticed("K7", "02-09 at 7:00") + "  continued: 2027-02-23 at 7:00 pm\n"
    write_file("town", away(elm_falls, "Cy", "2027-02-09") + february_23 + put_off)
    expect zoning("heard 2027-02-23", today: "2027-02-24")
      == CommandResult { stdout: "Closed K7 as heard on Tue 2027-02-23.\n" }
  })
}

test "a hearing that was late, overlapped another or ran over is closed like any other"
    with scenarios {
  text = elm_falls
    + noticed("over", "02-09 at 9:15")
    + noticed("late", "02-09 at 7:00")
    + "  deadline: 2027-02-05\n"
    + noticed("tied", "02-09 at 7:00").replace("01-04", "01-03")
  with_town(text, () => {
    expect zoning("heard 2027-02-09", today: "2027-02-10")
      == CommandResult { stdout: "Closed tied, late, over as heard on Tue 2027-02-09.\n" }
  })
}

test "heard takes turns with a command that closes or continues the same cases" with scenarios {
  other = each(rival_commands[0], "town heard 2027-02-09 --case B --today 2027-02-09")
  with_town(rivals(), () => check_concurrent("town heard 2027-02-09 --today 2027-02-09", other))
}

test "whatever fails, all of a meeting's cases are closed or none" with scenarios {
  with_town(rivals(), () => check_all_or_nothing("town heard 2027-02-09 --today 2027-02-10"))
}

const all_four = ", after a session with Ann, Bo, Cy, Di\n"

test "a member who was away for evidence missed it, though the continued line names them"
    with scenarios {
  members =
    away(away(elm_falls + "member Di\n", "Cy", "2027-02-09"), "Di", "2027-02-08 to 2027-02-10")
  text = members
    + february_23
    + noticed("A", "02-09 at 7:00")
    + "  continued: 2027-02-23 at 7:00 pm{all_four}"
  short = "2 of the 3 members needed can vote on A (Cy missed a session, Di missed a session)"
  stdout = """
    Elm Falls Zoning Board
    Hearing calendar as of Wed 2027-02-10

    NEEDS ATTENTION
      A is continued to Tue 2027-02-23
        {short}
        To start over, delete the case's 'advertised', 'sent' and 'continued' lines.

    Tue 2027-02-23: 1 hearing, ending at 7:45 pm
       7:00 pm  A  [continued]
                variance, 45 minutes, opened Tue 2027-02-09
                can vote (3 needed): Ann, Bo

    """
  with_town(text, () => {
    expect zoning("plan", today: "2027-02-10") == CommandResult { exit_code: 1, stdout }
    expect refused("heard 2027-02-23", today: "2027-02-24") == held_again(short)
  })
}

test "being away costs a vote only if that day's session took evidence" with scenarios {
  members = away(away(elm_falls, "Bo", "2027-03-09"), "Cy", "2027-02-09")
    + "member Di\n  away: 2027-02-16\n"
  text = members
    + meetings("02-16 02-23 03-09 03-23")
    + noticed("A", "02-09 at 7:00")
    + "  continued: 2027-02-16 at 7:00 pm\n  continued: 2027-02-23 at 7:00 pm{all_four}"
  stdout = """
    A could be continued from Tue 2027-02-23 to:
      Tue 2027-03-09: 2 of the 3 members needed can vote on A (Bo is away, Di missed a session)
      Tue 2027-03-23: 7:00 pm

    """
  with_town(text, () => {
    expect zoning("continue A", today: "2027-02-23") == CommandResult { stdout }
  })
}

test "a continuance goes after a hearing that was held that day and closed" with scenarios {
  text = elm_falls
    + "member Di\n"
    + february_23
    + march_9
    + noticed("A", "02-09 at 7:00")
    + advertised("B", "02-23 at 7:00")
    + closed_line
    + advertised("W", "02-23 at 7:45")
    + "  closed: withdrawn\n"
    + noticed("H", "02-09 at 7:45")
    + "  continued: 2027-03-09 at 7:00 pm\n"
    + closed_line
  listed = """
    A could be continued from Tue 2027-02-09 to:
      Tue 2027-02-23: 7:45 pm
      Tue 2027-03-09: 7:00 pm

    """
  recorded = """
    Continued A. No new notice is needed.

    Tue 2027-02-23: 1 hearing, ending at 8:30 pm
       7:45 pm  A  [continued]
                variance, 45 minutes, opened Tue 2027-02-09
                can vote (3 needed): Ann, Bo, Cy, Di

    """
  with_town(text, () => {
    outcome = zoning("continue A", today: "2027-02-23")
    expect outcome.exit_code == 0 and outcome.stdout == listed
    expect zoning("continue A --to 2027-02-23", today: "2027-02-23")
      == CommandResult { stdout: recorded }
  })
}

// The cases on each evening, as `notices` lists them.
fn evenings_in(notices: CommandResult) -> List<Text> {
  expect notices.exit_code == 0
  notices.stdout.lines()
    .filter_map(line => copy (try line.strip_prefix("  for ")).cut_text(", to be").0)
}

test "14 cases that just fit are all heard, each as soon as it can be" with scenarios {
  with_town(crowded_weeks("2027-02-02", 7, "45 60 90 60 30 45 75 20 45 90 90 120 120 90"), () => {
    expect evenings_in(zoning("notices"))
      == ["c0, c2", "c1, c9", "c3, c10", "c4, c5, c6", "c7, c11", "c8, c13", "c12"]
  })
}

test "a plan with room for all 23 cases still has it once an evening is advertised" with scenarios {
  lengths = "120 90 45 60 20 45 75 90 60 60 75 75 30 30 90 20 60 30 45 20 120 45 45"
  with_town(crowded_weeks("2027-02-02", 9, lengths), () => {
    expect zoning("advertise 2027-02-02").stdout.starts_with("Advertised c0, c12.")
    expect evenings_in(zoning("notices")) == [
      "c0, c12",
      "c1, c3",
      "c2, c4, c5, c15, c19",
      "c6, c10",
      "c7, c8",
      "c9, c14",
      "c11, c13, c18",
      "c16, c21, c22",
      "c17, c20",
    ]
  })
}
