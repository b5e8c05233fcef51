// Runs `plan`, for what it prints and what it warns of.
import server/scenarios { CommandResult }
import ./elm_falls { advertised, away, february_23, finishing_in, march_9, noticed }
import ./main { edit_town, example, example_plan, expect_output, with_town, zoning }
import ./notices_due { expect_notices }

test "plan prints the example's agendas" with scenarios {
  with_town(example, () => {
    expect zoning("plan") == CommandResult { stdout: example_plan.utf8_lossy() }
  })
}

test "plan says when related cases are apart" with scenarios {
  with_town(example, () => {
    edit_town("kind: appeal", "kind: appeal\n  related: 26-41")
    expect zoning("plan").stdout.contains("related to 26-41 (apart, on Tue 2027-01-26)")
  })
}

test "a continued hearing is shown only at its latest session, with no notices" with scenarios {
  continued = "  continued: 2027-03-09 at 7:30 pm, after a session with Ann, Bo, Cy\n"
  (agreed, limit) =
    each(("", ""), ("  finish by: 2027-03-27\n", ", to be finished by Sat 2027-03-27"))
  entries = [march_9, "member Di\n", noticed("A", "02-09 at 7:00") + continued + agreed]
  stdout = """
    Elm Falls Zoning Board
    Hearing calendar as of Tue 2027-02-09

    Tue 2027-02-09: no hearings

    Tue 2027-03-09: 1 hearing, ending at 8:15 pm
       7:30 pm  A  [continued]
                variance, 45 minutes, opened Tue 2027-02-09{limit}
                can vote (3 needed): Ann, Bo, Cy

    """
  expect_output("plan", "2027-02-09", entries, CommandResult { stdout })
  expect_notices("2027-02-09", "Tue", entries, "No notice is waiting to go out.")
}

test "plan exits with 1 when something needs attention, and says that first" with scenarios {
  with_town(example, () => {
    outcome = zoning("plan", today: "2027-01-20")
    expect outcome.exit_code == 1 and outcome.stdout.lines()[3] == "NEEDS ATTENTION"
    expect outcome.stdout.contains("27-04 has no hearing, and must be heard by Mon 2027-02-22")
    expect outcome.stdout.contains("letters: MISSED")
  })
}

test "cases are still reported when there are no more meetings" with scenarios {
  with_town(example, () => {
    outcome = zoning("plan", today: "2027-03-10")
    expect outcome.exit_code == 1 and outcome.stdout.ends_with("\n\nThere are no more meetings.\n")
    expect outcome.stdout.contains("  27-03 has no hearing")
  })
}

test "an ad that was ordered is flagged once one of its issues is canceled" with scenarios {
  with_town(example, () => {
    edit_town("no issue: 2027-02-18", "no issue: 2027-01-14")
    outcome = zoning(each("plan", "notices"))
    expect outcome.exit_code == 1
      and outcome.stdout.lines()[4..6] == [
        "  26-41 is advertised for Tue 2027-01-26, and has to be heard by Wed 2027-02-17",
        "    the 'legal ad' that was sent doesn't count, because the newspaper doesn't come out on that day",
      ]
  })
}

test "a hearing needs no attention on its own day" with scenarios {
  entries = [march_9, noticed("A", "02-09 at 7:00")]
  stdout = """
    Elm Falls Zoning Board
    Hearing calendar as of Tue 2027-02-09

    Tue 2027-02-09: 1 hearing, ending at 7:45 pm
       7:00 pm  A  [advertised]
                variance, 45 minutes, to be heard by Wed 2027-03-10
                can vote (3 needed): Ann, Bo, Cy
                letters: sent Tue 2027-01-26

    Tue 2027-03-09: no hearings

    """
  expect_output("plan", "2027-02-09", entries, CommandResult { stdout })
}

test "a hearing whose day has passed needs attention until its case is closed" with scenarios {
  entries = [
    march_9,
    noticed("A", "02-09 at 7:00"),
    noticed("B", "02-09 at 7:45") + "  closed: heard\n",
  ]
  stdout = """
    Elm Falls Zoning Board
    Hearing calendar as of Wed 2027-02-10

    NEEDS ATTENTION
      A is advertised for Tue 2027-02-09, and has to be heard by Wed 2027-03-10
        If it was held, add the line 'closed: heard' to the case.
        If it was continued, run 'continue'.
        To set a new date, delete the case's 'advertised' and 'sent' lines.

    Tue 2027-03-09: no hearings

    """
  expect_output("plan", "2027-02-10", entries, CommandResult { exit_code: 1, stdout })
}

test "a hearing whose day has passed is still said to be after its deadline" with scenarios {
  entries = [march_9, advertised("A", "02-09 at 7:00") + "  deadline: 2027-02-05\n"]
  stdout = """
    Elm Falls Zoning Board
    Notices to send as of Thu 2027-04-01

    NEEDS ATTENTION
      A is advertised for Tue 2027-02-09, and has to be heard by Fri 2027-02-05
        'letters' was due by Tue 2027-01-26, and isn't recorded as sent
        the hearing is after the deadline
        If it was held, add the line 'closed: heard' to the case.
        If it was continued, run 'continue'.
        To set a new date, delete the case's 'advertised' and 'sent' lines.

    No notice is waiting to go out.

    """
  expect_output("notices", "2027-04-01", entries, CommandResult { exit_code: 1, stdout })
}

test "a continued hearing needs attention if it loses a member, or its day passes" with scenarios {
  text = away(finishing_in(32), "Bo", "2027-03-09")
    + february_23
    + march_9
    + noticed("A", "02-09 at 7:00")
    + "  continued: 2027-03-09 at 7:00 pm, after a session with Ann, Bo, Cy\n"
    + noticed("B", "02-09 at 7:45")
    + "  continued: 2027-02-23 at 7:00 pm, after a session with Ann, Bo, Cy, Di\n"
  stdout = """
    Elm Falls Zoning Board
    Hearing calendar as of Wed 2027-02-24

    NEEDS ATTENTION
      A is continued to Tue 2027-03-09, and has to be finished by Mon 2027-03-15
        2 of the 3 members needed can vote on A (Bo is away, Di missed a session)
        To start over, delete the case's 'advertised', 'sent' and 'continued' lines.
      B is continued to Tue 2027-02-23, and has to be finished by Mon 2027-03-15
        If it was held, add the line 'closed: heard' to the case.
        If it was continued, run 'continue'.
        To start over, delete the case's 'advertised', 'sent' and 'continued' lines.

    Tue 2027-03-09: 1 hearing, ending at 7:45 pm
       7:00 pm  A  [continued]
                variance, 45 minutes, opened Tue 2027-02-09, to be finished by Mon 2027-03-15
                can vote (3 needed): Ann, Cy

    """
  with_town(text, () => {
    expect zoning("plan", today: "2027-02-24") == CommandResult { exit_code: 1, stdout }
  })
}
