// Runs `advertise`.
import server/scenarios { CommandResult, check_all_or_nothing, read_file, run_command, write_file }
import ./elm_falls { elm_falls_with_ads }
import ./main { example, example_plan, refused, town_text, with_town, zoning }

const urgent_case = "case 27-05\n  kind: appeal\n  filed: 2027-01-07\n  deadline: 2027-02-09\n"

test "a newer application can move a proposed hearing" with scenarios {
  with_town(example, () => {
    write_file("town", town_text() + urgent_case)
    outcome = zoning("plan")
    expect outcome.exit_code == 0 and outcome.stdout.contains("8:00 pm  27-05  [proposed]")
    expect outcome.stdout.cut_text("Tue 2027-02-23:").1?.contains("27-01  120 Main") == true
  })
}

test "a newer application can't move an advertised hearing" with scenarios {
  with_town(example, () => {
    (news, some(agenda)) =
      zoning("advertise 2027-02-09").stdout.cut_text("\n\n") else panic("no agenda")
    expect news == "Advertised 27-01, 27-02, 27-04. Send the notices from this agenda."
    expect example_plan.contains(agenda.replace("[advertised]", "[proposed]"))
    expect town_text().contains("  related: 27-01\n  advertised: 2027-02-09 at 7:45 pm\n\n")

    write_file("town", town_text() + urgent_case)
    outcome = zoning("plan")
    expect outcome.exit_code == 1 and outcome.stdout.contains(agenda)
    expect outcome.stdout.contains("Tue 2027-02-09: there's no room for 60 minutes before 9:30 pm")
  })
}

test "the agenda follows a case from its plan to its notices" with scenarios {
  case = "case A\n  kind: variance\n  filed: 2027-01-07\n  title: Deck at 4 Oak Lane\n"
  planned = """
    Elm Falls Zoning Board
    Hearing calendar as of Thu 2027-01-07

    Tue 2027-01-26: no hearings

    Tue 2027-02-23: 1 hearing, ending at 7:45 pm
       7:00 pm  A  Deck at 4 Oak Lane  [proposed]
                variance, 45 minutes, to be heard by Fri 2027-03-12
                can vote (3 needed): Ann, Bo, Cy
                ad: order by Mon 2027-01-25, to run in Courier Thu 2027-01-28 and Thu 2027-02-04
                letters: send by Fri 2027-02-05, but not before Mon 2027-01-25

    Tue 2027-03-09: no hearings

    """
  fixed = """
    Advertised A. Send the notices from this agenda.

    Tue 2027-02-23: 1 hearing, ending at 7:45 pm
       7:00 pm  A  Deck at 4 Oak Lane  [advertised]
                variance, 45 minutes, to be heard by Fri 2027-03-12
                can vote (3 needed): Ann, Bo, Cy
                ad: order by Mon 2027-01-25, to run in Courier Thu 2027-01-28 and Thu 2027-02-04
                letters: send by Fri 2027-02-05, but not before Mon 2027-01-25

    """
  ordered = """
    These hearings were advertised already.

    Tue 2027-02-23: 1 hearing, ending at 7:45 pm
       7:00 pm  A  Deck at 4 Oak Lane  [advertised]
                variance, 45 minutes, to be heard by Fri 2027-03-12
                can vote (3 needed): Ann, Bo, Cy
                ad: ordered to run Thu 2027-01-28 and Thu 2027-02-04
                letters: send by Fri 2027-02-05, but not before Mon 2027-01-25

    """
  with_town(elm_falls_with_ads + case, () => {
    expect zoning("plan") == CommandResult { stdout: planned }
    expect zoning("advertise 2027-02-23") == CommandResult { stdout: fixed }
    expect zoning("sent 2027-02-23 ad")
      == CommandResult { stdout: "A: recorded ad for Thu 2027-01-28 and Thu 2027-02-04\n" }
    expect refused("sent 2027-02-23 letters", today: "2027-01-22")
      .contains("it's too long before the hearing")
    expect zoning("advertise 2027-02-23", today: "2027-01-22") == CommandResult { stdout: ordered }
  })
}

test "advertise changes nothing when there's nothing to fix" with scenarios {
  with_town(example, () => {
    expect zoning("advertise 2027-01-26").stdout
      .starts_with("These hearings were advertised already.")
    expect zoning("advertise 2027-02-10")
      == CommandResult { exit_code: 1, stderr: "zoning: there's no meeting on Wed 2027-02-10\n" }
    expect zoning("advertise 2027-02-09", today: "2027-01-20") == CommandResult {
      exit_code: 1,
      stderr: "zoning: no hearing is proposed for Tue 2027-02-09\n",
    }

    expect town_text().bytes == example
    expect run_command("none advertise 2027-02-09").exit_code == 2 and read_file("none") is none
  })
}

test "whatever fails, the file has all of a meeting's hearings or none" with scenarios {
  with_town(example, () => check_all_or_nothing("town advertise 2027-02-09 --today 2027-01-07"))
}
