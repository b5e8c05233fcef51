// Runs `heard`.
import server/scenarios { CommandResult, check_all_or_nothing, check_concurrent, write_file }
import ./elm_falls {
  advertised, away, closed_line, elm_falls, elm_falls_with_ads, february_23, filing, finishing_in,
  letters_sent, noticed, rival_commands, rivals,
}
import ./main { edit_town, refused, town_text, with_town, zoning }

fn held_again(reasons: Str) -> Text {
  "zoning: nothing was closed, since a hearing may have to be held again: {reasons}. To close only some cases, use --case\n"
}

test "heard closes a meeting's cases, and names them in the order they were heard" with scenarios {
  (top, a, b) = (
    elm_falls + "member Di\n" + february_23,
    noticed("A", "02-09 at 7:30"),
    noticed("B", "02-09 at 7:00", 30),
  )
  stdout = """
    Elm Falls Zoning Board
    Hearing calendar as of Wed 2027-02-10

    Tue 2027-02-23: 1 hearing, ending at 7:45 pm
       7:00 pm  D  [advertised]
                variance, 45 minutes, to be heard by Wed 2027-03-10
                can vote (3 needed): Ann, Bo, Cy, Di
                letters: sent Tue 2027-02-09

    """
  with_town(top + a + b + noticed("D", "02-23 at 7:00"), () => {
    expect zoning("heard 2027-02-09 {each("", "--case A --case B --case A")}", today: "2027-02-10")
      == CommandResult { stdout: "Closed B, A as heard on Tue 2027-02-09.\n" }
    expect town_text() == top + a + closed_line + b + closed_line + noticed("D", "02-23 at 7:00")
    expect zoning("plan", today: "2027-02-10") == CommandResult { stdout }
    expect refused("heard 2027-02-09", today: "2027-02-10")
      == "zoning: no open case has its latest session on Tue 2027-02-09\n"
    expect refused("heard 2027-02-23", today: "2027-02-22")
      == "zoning: the meeting on Tue 2027-02-23 is still to come\n"
    expect refused("heard 2027-02-10", today: "2027-02-10")
      == "zoning: there's no meeting on Wed 2027-02-10\n"

    // Deleting a line reopens its case.
    edit_town(a + closed_line, a)
    expect zoning("plan", today: "2027-02-10").stdout.contains("NEEDS ATTENTION\n  A is advertised")
  })
}

test "heard --case leaves a relative open, and warns of it" with scenarios {
  (a, k7) = (noticed("A", "02-09 at 7:00"), noticed("K7", "02-09 at 7:45") + "  related: A\n")
  stderr = """
    NEEDS ATTENTION
      K7 is advertised for Tue 2027-02-09, and has to be heard by Wed 2027-03-10
        If it was held, add the line 'closed: heard' to the case.
        If it was continued, run 'continue'.
        To set a new date, delete the case's 'advertised' and 'sent' lines.


    """
  with_town(elm_falls + a + k7, () => {
    expect zoning("heard 2027-02-09 --case A", today: "2027-02-10")
      == CommandResult { stdout: "Closed A as heard on Tue 2027-02-09.\n", stderr }
    expect town_text() == elm_falls + a + closed_line + k7
  })
}

test "heard closes nothing if --case names one that isn't among the meeting's" with scenarios {
  closed = noticed("B", "02-09 at 7:45") + closed_line
  with_town(
    elm_falls
      + february_23
      + noticed("A", "02-09 at 7:00")
      + closed
      + filing("C", 4, 45)
      + noticed("D", "02-23 at 7:00"),
    () => {
      id = each("B", "C", "D", "Z")
      expect refused("heard 2027-02-09 --case A --case {id}", today: "2027-02-23")
        == "zoning: {id} isn't an open case whose latest session is on Tue 2027-02-09\n"
    },
  )
}

test "a continued case is closed with its latest session, and not an earlier one" with scenarios {
  top = finishing_in(35) + february_23
  a = noticed("A", "02-09 at 7:00")
    + "  continued: 2027-02-23 at 7:45 pm, after a session with Ann, Bo, Cy\n"
  b = noticed("B", "02-09 at 7:45")
  with_town(top + a + b + noticed("D", "02-23 at 7:00"), () => {
    today = each("2027-02-09", "2027-02-23")
    expect refused("heard 2027-02-09 --case A", today).contains("A isn't an open case whose latest")
    expect zoning("heard 2027-02-09", today)
      == CommandResult { stdout: "Closed B as heard on Tue 2027-02-09.\n" }
    expect zoning("heard 2027-02-23", today: "2027-02-23")
      == CommandResult { stdout: "Closed D, A as heard on Tue 2027-02-23.\n" }
    expect town_text()
      == top + [a, b, noticed("D", "02-23 at 7:00")].join(closed_line) + closed_line
  })
}

test "heard names each case that lacked a notice or members, and the others can be closed"
    with scenarios {
  text = elm_falls.replace("member Cy\n", "member Cy\n  sits out: B\n")
    + noticed("A", "02-09 at 7:00")
    + noticed("B", "02-09 at 8:30")
    + advertised("K7", "02-09 at 7:45")
    + each("", letters_sent.replace("01-26", "01-27"))
    + "  related: A\n"
  unsent = "K7's 'letters' for Tue 2027-02-09 doesn't count as sent"
  short = "2 of the 3 members needed can vote on B (Cy sits out)"
  with_town(text, () => {
    today = each("2027-02-09", "2027-02-10")
    expect refused("heard 2027-02-09", today) == held_again("{unsent}; {short}")
    expect refused("heard 2027-02-09 --case A --case K7", today) == held_again(unsent)
    expect refused("heard 2027-02-09 --case B", today) == held_again(short)
    expect zoning("heard 2027-02-09 --case A", today).stdout
      == "Closed A as heard on Tue 2027-02-09.\n"
  })
}

test "heard names each of a case's notices that doesn't count as sent" with scenarios {
  with_town(elm_falls_with_ads + filing("A", 7, 45, "advertised: 2027-02-23 at 7:00 pm"), () => {
    unsent = "for Tue 2027-02-23 doesn't count as sent"
    expect refused("heard 2027-02-23", today: "2027-02-23")
      == held_again("A's 'ad' {unsent}; A's 'letters' {unsent}")
  })
}

test "a continued case needs its first session's notices, and members at its latest"
    with scenarios {
  k7 = noticed("K7", "02-09 at 7:00")
    + "  continued: 2027-02-23 at 7:00 pm, after a session with Ann, Bo, Cy\n"
  top = finishing_in(35) + february_23
  with_town(away(top, "Cy", "2027-02-23") + k7, () => {
    expect refused("heard 2027-02-23", today: "2027-02-24")
      == held_again("2 of the 3 members needed can vote on K7 (Cy is away, Di missed a session)")

    // These letters would have been in time for the later session.
    write_file("town", top + k7.replace("01-26", "01-27"))
    expect refused("heard 2027-02-23", today: "2027-02-24")
      == held_again("K7's 'letters' for Tue 2027-02-09 doesn't count as sent")

    // The first session was short of members, and only set a new date.
    put_off = noticed("K7", "02-09 at 7:00") + "  continued: 2027-02-23 at 7:00 pm\n"
    write_file("town", away(elm_falls, "Cy", "2027-02-09") + february_23 + put_off)
    expect zoning("heard 2027-02-23", today: "2027-02-24")
      == CommandResult { stdout: "Closed K7 as heard on Tue 2027-02-23.\n" }
  })
}

test "a member who was away for evidence missed it, though the continued line names them"
    with scenarios {
  members =
    away(away(elm_falls + "member Di\n", "Cy", "2027-02-09"), "Di", "2027-02-08 to 2027-02-10")
  text = members
    + february_23
    + noticed("A", "02-09 at 7:00")
    + "  continued: 2027-02-23 at 7:00 pm, after a session with Ann, Bo, Cy, Di\n"
  short = "2 of the 3 members needed can vote on A (Cy missed a session, Di missed a session)"
  stdout = """
    Elm Falls Zoning Board
    Hearing calendar as of Wed 2027-02-10

    NEEDS ATTENTION
      A is continued to Tue 2027-02-23
        {short}
        To start over, delete the case's 'advertised', 'sent' and 'continued' lines.

    Tue 2027-02-23: 1 hearing, ending at 7:45 pm
       7:00 pm  A  [continued]
                variance, 45 minutes, opened Tue 2027-02-09
                can vote (3 needed): Ann, Bo

    """
  with_town(text, () => {
    expect zoning("plan", today: "2027-02-10") == CommandResult { exit_code: 1, stdout }
    expect refused("heard 2027-02-23", today: "2027-02-24") == held_again(short)
  })
}

test "a hearing that was late, overlapped another or ran over is closed like any other"
    with scenarios {
  text = elm_falls
    + noticed("over", "02-09 at 9:15")
    + noticed("late", "02-09 at 7:00")
    + "  deadline: 2027-02-05\n"
    + noticed("tied", "02-09 at 7:00").replace("01-04", "01-03")
  with_town(text, () => {
    expect zoning("heard 2027-02-09", today: "2027-02-10")
      == CommandResult { stdout: "Closed tied, late, over as heard on Tue 2027-02-09.\n" }
  })
}

test "heard takes turns with a command that closes or continues the same cases" with scenarios {
  other = each(rival_commands[0], "town heard 2027-02-09 --case B --today 2027-02-09")
  with_town(rivals(), () => check_concurrent("town heard 2027-02-09 --today 2027-02-09", other))
}

test "whatever fails, all of a meeting's cases are closed or none" with scenarios {
  with_town(rivals(), () => check_all_or_nothing("town heard 2027-02-09 --today 2027-02-10"))
}
