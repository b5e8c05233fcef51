// Runs `continue`: first its list, and then `--to`.
import server/scenarios { CommandResult, check_all_or_nothing, check_concurrent }
import ./elm_falls {
  advertised, away, closed_line, elm_falls, elm_falls_with_ads, february_23, filing, finishing_in,
  letters_sent, march_9, meetings, noticed, rival_commands, rivals,
}
import ./helpers { sample_case, sample_town }
import ./main { expect_output, refused, town_text, with_town, zoning }

// A opens on February 9, and each later meeting has something else in its way.
fn busy_spring() -> Text {
  away(finishing_in(35), "Bo", "2027-02-16")
    + meetings("02-16 02-23 03-02 03-09 03-16 03-23")
    + noticed("A", "02-09 at 7:00")
    + advertised("B", "02-23 at 7:00", 120)
    + advertised("D", "03-09 at 7:00")
    + "case C\n  kind: variance\n  filed: 2027-02-05\n  takes: 120 minutes\n  deadline: 2027-03-02\n"
}

test "continue lists each later meeting's time or the reason against it, and changes nothing"
    with scenarios {
  stdout = """
    A could be continued from Tue 2027-02-09 to:
      Tue 2027-02-16: 2 of the 3 members needed can vote on A (Bo is away, Di missed a session)
      Tue 2027-02-23: there's no room for 45 minutes before 9:30 pm
      Tue 2027-03-02: 7:00 pm, but C would have no hearing
      Tue 2027-03-09: 7:45 pm
      Tue 2027-03-16: 7:00 pm
      Tue 2027-03-23: A has to be finished by Tue 2027-03-16

    """
  with_town(busy_spring(), () => {
    expect zoning("continue A --absent Di", today: each("2027-02-09", "2027-01-07"))
      == CommandResult { stdout }
    expect zoning("continue A --absent Di --no-evidence").stdout.contains("02-16: 7:00 pm\n")
    expect town_text() == busy_spring()
  })
}

test "the list begins today, and warns as advertise does" with scenarios {
  with_town(busy_spring(), () => {
    outcome = zoning("continue A", today: "2027-03-16")
    expect outcome.exit_code == 0 and outcome.stdout.lines()[1] == "  Tue 2027-03-16: 7:00 pm"
    expect outcome.stderr.starts_with("NEEDS ATTENTION\n  C has no hearing")
    expect zoning("continue A", today: "2027-03-24").stdout.lines()[1..]
      == ["  There are no more meetings."]
  })
}

test "the list names those that would lose a hearing, in order of filing" with scenarios {
  text = elm_falls
    + february_23
    + advertised("A", "02-09 at 7:00", 150)
    + filing("never", 7, 60)
    + filing("X", 6, 60)
    + filing("Y", 5, 60)
  with_town(text, () => {
    expect zoning("continue A").stdout.lines()[1..]
      == ["  Tue 2027-02-23: 7:00 pm, but Y, X would have no hearing"]
  })
}

test "a line that may not name every loss says so, after those that it names" {
  town = sample_town([sample_case("A", 0), sample_case("B", 1)])
  expect cost(town, Losses { cases: [0, 1], is_complete: false })
    == ", but A, B would have no hearing, though not every arrangement was tried"
  expect cost(town, Losses { is_complete: false }) == ", though not every arrangement was tried"
}

test "being away costs a vote only if that day's session took evidence" with scenarios {
  members = away(away(elm_falls, "Bo", "2027-03-09"), "Cy", "2027-02-09")
    + "member Di\n  away: 2027-02-16\n"
  text = members
    + meetings("02-16 02-23 03-09 03-23")
    + noticed("A", "02-09 at 7:00")
    + "  continued: 2027-02-16 at 7:00 pm\n  continued: 2027-02-23 at 7:00 pm, after a session with Ann, Bo, Cy, Di\n"
  stdout = """
    A could be continued from Tue 2027-02-23 to:
      Tue 2027-03-09: 2 of the 3 members needed can vote on A (Bo is away, Di missed a session)
      Tue 2027-03-23: 7:00 pm

    """
  with_town(text, () => {
    expect zoning("continue A", today: "2027-02-23") == CommandResult { stdout }
  })
}

test "the list leaves their time to a closed case's session and a continued one's" with scenarios {
  entries = [
    "member Di\n",
    february_23,
    march_9,
    noticed("A", "02-09 at 7:00"),
    noticed("H", "02-09 at 7:45", 60),
    "  continued: 2027-02-23 at 7:00 pm, after a session with Ann, Bo, Cy\n",
    closed_line,
    noticed("B", "02-23 at 8:00"),
    "  continued: 2027-03-09 at 7:00 pm\n",
  ]
  stdout = """
    A could be continued from Tue 2027-02-09 to:
      Tue 2027-02-23: 8:45 pm
      Tue 2027-03-09: 7:45 pm

    """
  stderr = """
    NEEDS ATTENTION
      A is advertised for Tue 2027-02-09, and has to be heard by Wed 2027-03-10
        If it was held, add the line 'closed: heard' to the case.
        If it was continued, run 'continue'.
        To set a new date, delete the case's 'advertised' and 'sent' lines.


    """
  expect_output("continue A", "2027-02-23", entries, CommandResult { stdout, stderr })
}

test "continue refuses a case that has no session, and an unknown member" with scenarios {
  with_town(busy_spring() + advertised("E", "02-09 at 7:00") + "  closed: heard\n", () => {
    to = each("", "--to 2027-03-09")
    expect refused("continue Z {to}") == "zoning: the file has no case named 'Z'\n"
    expect refused("continue E {to}") == "zoning: E is closed\n"
    expect refused("continue C {to}") == "zoning: C isn't advertised\n"
    expect refused("continue A {to} --absent Di --absent Ed {each("", "--no-evidence")}")
      == "zoning: the file has no member named 'Ed'\n"
  })
}

test "continue --to adds one line, and prints the new agenda" with scenarios {
  stdout = """
    Continued A. No new notice is needed.

    Tue 2027-03-09: 2 hearings, ending at 8:30 pm
       7:00 pm  D  [advertised]
                variance, 45 minutes, to be heard by Wed 2027-03-10
                can vote (3 needed): Ann, Bo, Cy, Di
                letters: send by Tue 2027-02-23
       7:45 pm  A  [continued]
                variance, 45 minutes, opened Tue 2027-02-09, to be finished by Tue 2027-03-16
                can vote (3 needed): Ann, Bo, Cy

    """
  with_town(busy_spring(), () => {
    expect zoning("continue A --to 2027-03-09 --absent Di", today: "2027-02-09")
      == CommandResult { stdout }
    line = "  continued: 2027-03-09 at 7:45 pm, after a session with Ann, Bo, Cy\n"
    expect town_text() == busy_spring().replace(letters_sent, letters_sent + line)
  })
}

test "a proposed hearing gives way to a continued one, with a warning" with scenarios {
  with_town(busy_spring(), () => {
    outcome = zoning("continue A --to 2027-03-02", today: "2027-02-09")
    expect outcome.exit_code == 0 and outcome.stdout.contains("03-02: 1 hearing, ending at 7:45 pm")
    expect outcome.stderr.starts_with("NEEDS ATTENTION\n  C has no hearing")
  })
}

test "relatives go together, in their evening's order, and a companion joins them" with scenarios {
  text = elm_falls
    + "member Di\n  sits out: B\n"
    + february_23
    + march_9
    + noticed("A", "02-09 at 7:30")
    + noticed("B", "02-09 at 7:00", 30)
    + "  related: A\n"
    + "case P\n  kind: variance\n  filed: 2027-02-05\n  takes: 60 minutes\n"
    + "case E\n  kind: variance\n  filed: 2027-02-08\n  takes: 30 minutes\n  related: A\n"
  stdout = """
    Continued B, A. No new notice is needed.

    Tue 2027-02-23: 3 hearings, ending at 8:45 pm
       7:00 pm  B  [continued]
                variance, 30 minutes, opened Tue 2027-02-09
                can vote (3 needed): Ann, Bo, Cy
                related to A, E
       7:30 pm  A  [continued]
                variance, 45 minutes, opened Tue 2027-02-09
                can vote (3 needed): Ann, Bo, Cy, Di
                related to B, E
       8:15 pm  E  [proposed]
                variance, 30 minutes, to be heard by Wed 2027-04-14
                can vote (3 needed): Ann, Bo, Cy, Di
                related to A, B
                letters: send by Tue 2027-02-09

    """
  with_town(text, () => {
    expect zoning("continue A --to 2027-02-23", today: "2027-02-09") == CommandResult { stdout }
    expect zoning("notices", today: "2027-02-09") == CommandResult {
      stdout: """
        Elm Falls Zoning Board
        Notices to send as of Tue 2027-02-09

        letters: send by Tue 2027-02-09
          for E, to be heard Tue 2027-02-23 [proposed]
        letters: send by Tue 2027-02-23
          for P, to be heard Tue 2027-03-09 [proposed]

        """,
    }
  })
}

test "a hearing is continued again, and a session with no evidence costs no vote" with scenarios {
  text = away(finishing_in(35), "Cy", "2027-02-23")
    + meetings("02-23 03-23")
    + noticed("A", "02-09 at 7:00")
    + "  finish by: 2027-03-27\n"
    + "  continued: 2027-02-23 at 7:00 pm, after a session with Ann, Bo, Cy\n"
  stdout = """
    Continued A. No new notice is needed.

    Tue 2027-03-23: 1 hearing, ending at 7:45 pm
       7:00 pm  A  [continued]
                variance, 45 minutes, opened Tue 2027-02-09, to be finished by Sat 2027-03-27
                can vote (3 needed): Ann, Bo, Cy

    """
  with_town(text, () => {
    expect refused("continue A --to 2027-03-23", today: "2027-02-24").contains(
      "2 of the 3 members needed can vote on A (Cy missed a session, Di missed a session)"
    )
    expect zoning("continue A --to 2027-03-23 --no-evidence", today: "2027-02-24")
      == CommandResult { stdout }
    expect town_text() == text + "  continued: 2027-03-23 at 7:00 pm\n"
  })
}

test "a continuance goes after a hearing that was held that day and closed" with scenarios {
  text = elm_falls
    + "member Di\n"
    + february_23
    + march_9
    + noticed("A", "02-09 at 7:00")
    + advertised("B", "02-23 at 7:00")
    + closed_line
    + advertised("W", "02-23 at 7:45")
    + "  closed: withdrawn\n"
    + noticed("H", "02-09 at 7:45")
    + "  continued: 2027-03-09 at 7:00 pm\n"
    + closed_line
  listed = """
    A could be continued from Tue 2027-02-09 to:
      Tue 2027-02-23: 7:45 pm
      Tue 2027-03-09: 7:00 pm

    """
  recorded = """
    Continued A. No new notice is needed.

    Tue 2027-02-23: 1 hearing, ending at 8:30 pm
       7:45 pm  A  [continued]
                variance, 45 minutes, opened Tue 2027-02-09
                can vote (3 needed): Ann, Bo, Cy, Di

    """
  with_town(text, () => {
    outcome = zoning("continue A", today: "2027-02-23")
    expect outcome.exit_code == 0 and outcome.stdout == listed
    expect zoning("continue A --to 2027-02-23", today: "2027-02-23")
      == CommandResult { stdout: recorded }
  })
}

test "continue --to refuses a meeting with no time, and a session that's still to come"
    with scenarios {
  (date, today, reason) = each(
    ("02-10", "02-09", "there's no meeting on Wed 2027-02-10"),
    ("02-09", "02-09", "isn't after the session on Tue 2027-02-09"),
    ("03-09", "03-10", "Tue 2027-03-09, which has passed"),
    ("02-23", "02-09", "there's no room for 45 minutes"),
    ("03-23", "02-09", "A has to be finished by Tue 2027-03-16"),
    ("03-09", "02-08", "the session on Tue 2027-02-09 is still to come"),
  )
  with_town(busy_spring(), () => {
    expect refused("continue A --to 2027-{date}", today: "2027-{today}").contains(reason)
  })
}

test "no relative is continued if one's notice doesn't count as sent" with scenarios {
  text = elm_falls
    + february_23
    + advertised("A", "02-09 at 7:00")
    + each("", letters_sent.replace("01-26", "01-27"))
    + each("", noticed("B", "02-09 at 6:15") + "  related: A\n")
  with_town(text, () => {
    expect refused("continue A --to 2027-02-23", today: "2027-02-09")
      == "zoning: A can't be continued, since its 'letters' for Tue 2027-02-09 doesn't count as sent\n"
  })
}

test "continue --to names the first notice that doesn't count as sent" with scenarios {
  with_town(elm_falls_with_ads + filing("A", 7, 45, "advertised: 2027-02-23 at 7:00 pm"), () => {
    expect refused("continue A --to 2027-03-09", today: "2027-02-23")
      == "zoning: A can't be continued, since its 'ad' for Tue 2027-02-23 doesn't count as sent\n"
  })
}

test "a comma in a name gives nobody another's vote" with scenarios {
  with_town(busy_spring() + "member Ann, Bo\nmember Di, Jr.\n", () => {
    to = "continue A --to 2027-03-09"
    expect refused("{to} --absent 'Ann, Bo'", today: "2027-02-09")
      .contains("could mean other members")
    expect zoning("{to} --absent Ann --absent Di", today: "2027-02-09").stdout
      .ends_with("can vote (3 needed): Bo, Cy, Ann, Bo, Di, Jr.\n")
  })
}

test "two commands that want one stretch of an evening take turns" with scenarios {
  with_town(rivals(), () => check_concurrent(rival_commands[0], each(rival_commands)))
}

test "whatever fails, all of the relatives are continued or none" with scenarios {
  text = rivals().replace("90 minutes", "45 minutes") + "  related: A, B\n"
  with_town(text, () => check_all_or_nothing(rival_commands[0]))
}
