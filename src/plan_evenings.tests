// Runs `plan`, for which evening each case gets: in small towns, and then in crowded ones.
import server/scenarios { CommandResult }
import ./advertising
import ./concerns
import ./elm_falls { advertised, crowded_weeks, elm_falls, february_23, filing }
import ./helpers { day }
import ./main { with_town, zoning }
import ./plan { Plan }
import ./report
import ./schedule { Schedule }
import ./town_file

// Checks the exit code and the output, apart from each hearing's deadline, voters and notices.
fn expect_outline(command: Str, entries: [Text], exit_code: u8, outline: Str) {
  with_town(elm_falls + entries.join(""), () => {
    outcome = zoning(command)
    omitted = ["Elm Falls", "Hearing calendar", "variance", "can vote", "letters"]
    lines = outcome.stdout.lines().map(line => line.trim())
    kept = lines.filter(line => line != "" and not omitted.any(start => line.starts_with(start)))
    expect kept.join("\n") == outline
    expect outcome.exit_code == exit_code and outcome.stderr == ""
  })
}

// The cases on each evening, as `notices` lists them.
fn evenings_in(notices: CommandResult) -> List<Text> {
  expect notices.exit_code == 0
  notices.stdout.lines()
    .filter_map(line => copy (try line.strip_prefix("  for ")).cut_text(", to be").0)
}

const relatives_of_c17_and_c26 = advertised("a0", "02-16 at 7:00")
  + "  deadline: 2027-03-30\n  related: c17\n"
  + advertised("a1", "03-02 at 7:00")
  + "  deadline: 2027-03-30\n  related: c26\n"

test "the last filing waits when the evenings are full, even with the nearest deadline"
    with scenarios {
  entries = [filing("C", 6, 75, "deadline: 2027-02-09"), filing("B", 5, 75), filing("A", 4, 75)]
  expect_outline("plan", entries, 1, """
    NEEDS ATTENTION
    C has no hearing, and must be heard by Tue 2027-02-09
    Tue 2027-02-09: there's no room for 75 minutes before 9:30 pm
    Tue 2027-02-09: 2 hearings, ending at 9:30 pm
    7:00 pm  A  [proposed]
    8:15 pm  B  [proposed]
    """)
}

test "related cases that could only meet their deadlines apart are all left off" with scenarios {
  entries = [
    february_23,
    filing("A", 4, 90, "deadline: 2027-02-09"),
    filing("B", 5, 90, "related: A"),
  ]
  expect_outline("plan", entries, 1, """
    NEEDS ATTENTION
    A, B are related, and have no hearing, and must be heard by Tue 2027-02-09
    Tue 2027-02-09: there's no room for 180 minutes before 9:30 pm
    Tue 2027-02-09: no hearings
    Tue 2027-02-23: no hearings
    """)
}

test "a proposed hearing gives way to a companion of an advertised one" with scenarios {
  entries = [
    february_23,
    advertised("A", "02-09 at 7:00", 90),
    filing("B", 5, 45),
    filing("C", 6, 30, "related: A"),
  ]
  expect_outline("plan", entries, 0, """
    Tue 2027-02-09: 2 hearings, ending at 9:00 pm
    7:00 pm  A  [advertised]
    related to C
    8:30 pm  C  [proposed]
    related to A
    Tue 2027-02-23: 1 hearing, ending at 7:45 pm
    7:00 pm  B  [proposed]
    """)
  expect_outline("advertise 2027-02-09", entries, 0, """
    Advertised C. Send the notices from this agenda.
    Tue 2027-02-09: 2 hearings, ending at 9:00 pm
    7:00 pm  A  [advertised]
    related to C
    8:30 pm  C  [advertised]
    related to A
    """)
}

test "of two that could give way to a companion, the later filing does" with scenarios {
  entries = [
    february_23,
    advertised("A", "02-09 at 7:00", 60),
    filing("B", 5, 45),
    filing("D", 6, 45),
    filing("C", 7, 30, "related: A"),
  ]
  expect_outline("plan", entries, 0, """
    Tue 2027-02-09: 3 hearings, ending at 9:15 pm
    7:00 pm  A  [advertised]
    related to C
    8:00 pm  C  [proposed]
    related to A
    8:30 pm  B  [proposed]
    Tue 2027-02-23: 1 hearing, ending at 7:45 pm
    7:00 pm  D  [proposed]
    """)
}

test "several proposed hearings move along for a companion" with scenarios {
  entries = [
    february_23,
    "meeting 2027-03-09\n",
    advertised("A", "02-09 at 7:00", 90),
    filing("B", 5, 45, "deadline: 2027-02-23"),
    filing("D", 6, 120),
    filing("C", 7, 30, "related: A"),
  ]
  expect_outline("plan", entries, 0, """
    Tue 2027-02-09: 2 hearings, ending at 9:00 pm
    7:00 pm  A  [advertised]
    related to C
    8:30 pm  C  [proposed]
    related to A
    Tue 2027-02-23: 1 hearing, ending at 7:45 pm
    7:00 pm  B  [proposed]
    Tue 2027-03-09: 1 hearing, ending at 9:00 pm
    7:00 pm  D  [proposed]
    """)
}

test "the first companion filed has first claim, and the file's order breaks a tie" with scenarios {
  entries = [
    february_23,
    advertised("E", "02-09 at 7:00"),
    advertised("A", "02-09 at 7:45", 60),
    filing("B", 5, 45),
    filing("C", 6, 30, "related: A"),
    filing("F", each(7, 6), 30, "related: E"),
  ]
  expect_outline("plan", entries, 0, """
    Tue 2027-02-09: 3 hearings, ending at 9:15 pm
    7:00 pm  E  [advertised]
    related to F (apart, on Tue 2027-02-23)
    7:45 pm  A  [advertised]
    related to C
    8:45 pm  C  [proposed]
    related to A
    Tue 2027-02-23: 2 hearings, ending at 8:15 pm
    7:00 pm  B  [proposed]
    7:45 pm  F  [proposed]
    related to E (apart, on Tue 2027-02-09)
    """)
}

test "a companion is heard apart if joining would cost a case its hearing" with scenarios {
  entries = [
    february_23,
    advertised("A", "02-09 at 7:00", 90),
    filing("B", 5, 45, "deadline: 2027-02-15"),
    filing("C", 6, 30, "related: A"),
  ]
  expect_outline("plan", entries, 0, """
    Tue 2027-02-09: 2 hearings, ending at 9:15 pm
    7:00 pm  A  [advertised]
    related to C (apart, on Tue 2027-02-23)
    8:30 pm  B  [proposed]
    Tue 2027-02-23: 1 hearing, ending at 7:30 pm
    7:00 pm  C  [proposed]
    related to A (apart, on Tue 2027-02-09)
    """)
}

test "a companion that's filed last waits when the evenings are full" with scenarios {
  entries = [
    advertised("A", "02-09 at 7:00", 90),
    filing("B", 5, 45),
    filing("C", 6, 30, "related: A"),
  ]
  expect_outline("plan", entries, 1, """
    NEEDS ATTENTION
    C has no hearing, and must be heard by Fri 2027-03-12
    Tue 2027-02-09: there's no room for 30 minutes before 9:30 pm
    Tue 2027-02-09: 2 hearings, ending at 9:15 pm
    7:00 pm  A  [advertised]
    related to C (no hearing)
    8:30 pm  B  [proposed]
    """)
}

// C could join only if B and D both moved, and with no effort the search gives up on that.
test "a companion that the search gave up on says so, and needs no attention" {
  entries = [
    february_23,
    advertised("A", "02-09 at 7:00", 90),
    filing("B", 5, 30),
    filing("D", 6, 30),
    filing("C", 7, 60, "related: A"),
  ]
  (town, today) = (town_file.parse(elm_falls + entries.join("")), day("2027-01-07"))
  Schedule { placements, apart_in_doubt } = schedule.place_cases(town, today, effort: 0)
  expect concerns.find(town, today, placements).is_empty()

  plan = Plan { town, today, placements, apart_in_doubt, concerns: [] }
  for text in [report.calendar(plan), advertising.advertise(plan, day("2027-02-23")).summary] {
    expect text.count("not every arrangement") == 1
    expect text.contains(
      "related to A (apart, on Tue 2027-02-09, though not every arrangement was tried)\n"
    )
  }
}

test "14 cases that just fit are all heard, each as soon as it can be" with scenarios {
  with_town(crowded_weeks("2027-02-02", 7, "45 60 90 60 30 45 75 20 45 90 90 120 120 90"), () => {
    expect evenings_in(zoning("notices"))
      == ["c0, c2", "c1, c9", "c3, c10", "c4, c5, c6", "c7, c11", "c8, c13", "c12"]
  })
}

test "a plan with room for all 23 cases still has it once an evening is advertised" with scenarios {
  lengths = "120 90 45 60 20 45 75 90 60 60 75 75 30 30 90 20 60 30 45 20 120 45 45"
  with_town(crowded_weeks("2027-02-02", 9, lengths), () => {
    expect zoning("advertise 2027-02-02").stdout.starts_with("Advertised c0, c12.")
    expect evenings_in(zoning("notices")) == [
      "c0, c12",
      "c1, c3",
      "c2, c4, c5, c15, c19",
      "c6, c10",
      "c7, c8",
      "c9, c14",
      "c11, c13, c18",
      "c16, c21, c22",
      "c17, c20",
    ]
  })
}

test "26 cases that just fit before their deadlines are all heard" with scenarios {
  set_time_limit(120s)
  text = crowded_weeks(
    "2027-02-09",
    8,
    "25 25 40 90 40 60 25 60 25 90 75 20 25 30 90 30 20 30 90 25 25 60 20 20 30 90",
    "30 30 23 30 30 30 16 16 30 30 30 30 30 16 30 23 30 23 23 23 30 16 16 30 30 30",
  )

  with_town(text, () => {
    outcome = zoning("plan")
    expect outcome.exit_code == 0 and outcome.stdout.count("[proposed]") == 26
  })
}

test "companions join their relatives in a calendar that's too full for every case" with scenarios {
  set_time_limit(120s)
  text = crowded_weeks(
    "2027-02-09",
    8,
    "20 90 20 40 20 30 90 40 25 30 40 75 40 25 20 20 25 30 30 90 20 25 90 20 90 30 30 25",
    "30 23 30 16 23 30 30 23 30 30 16 30 16 23 23 16 30 30 23 16 30 23 23 16 30 23 30 30",
  )

  with_town(text + relatives_of_c17_and_c26, () => {
    outcome = zoning("plan")
    expect outcome.stdout.contains("related to a0\n") and outcome.stdout.contains("related to a1\n")
    expect outcome.stdout.count("[proposed]") == 27
      and outcome.stdout.contains("c27 has no hearing")
  })
}

// Here c9 is due too soon to trade with c26, which can join only if c5 moves as well.
test "a companion joins in a crowded calendar, where no single trade would do" with scenarios {
  text = crowded_weeks(
    "2027-02-09",
    8,
    "20 90 20 40 20 30 90 40 25 30 40 75 40 25 20 20 25 30 30 90 20 25 90 20 90 30 30",
    "30 23 30 16 23 30 30 23 30 23 16 30 16 23 23 16 30 30 23 16 30 23 23 16 30 23 30",
  )

  with_town(text + relatives_of_c17_and_c26, () => {
    outcome = zoning("plan")
    expect outcome.exit_code == 0 and not outcome.stdout.contains("(apart")
  })
}

// It takes this many cases to make the search give up with the effort that main gives it.
test "plan says that not every arrangement was tried for a companion, and exits with 0"
    with scenarios {
  set_time_limit(120s)
  lengths = """
    36 50 44 63 35 48 63 36 70 109 85 94 74 74 89 76 65 79 93 105 30 105 57 30 54
    90 26 98 84 53 31 73 54 36 89 107 79 49 54 51 77 46 64 67 26 38 77 64 66 71
    """
  text = crowded_weeks("2027-02-02", 23, lengths)
    + advertised("a0", "06-15 at 7:00", 44)
    + "  related: c11\n"
    + advertised("a1", "03-16 at 7:00", 56)
    + "  related: c10\n"
    + advertised("a2", "03-23 at 7:00", 37)
    + "  related: c19\n"
  with_town(text, () => {
    outcome = zoning("plan")
    expect outcome.exit_code == 0 and outcome.stderr == ""
    expect outcome.stdout.lines().map(line => line.trim()).filter(line => line.contains("(apart"))
      == [
        "related to a0 (apart, on Tue 2027-06-15, though not every arrangement was tried)",
        "related to c11 (apart, on Tue 2027-03-09)",
      ]
  })
}
