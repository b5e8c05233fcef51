// Runs `sent`.
import server/scenarios { CommandResult }
import ./elm_falls { advertised, elm_falls, march_9 }
import ./main { edit_town, example, refused, town_text, with_town, zoning }

test "a notice that's recorded as sent is no longer due, and is recorded once" with scenarios {
  with_town(example, () => {
    expect zoning("sent 2027-01-26 letters")
      == CommandResult { stdout: "26-41: recorded letters for Thu 2027-01-07\n" }
    expect zoning("sent 2027-01-26 letters", today: "2027-01-08")
      == CommandResult { stdout: "26-41: letters was recorded already, for Thu 2027-01-07\n" }
    expect town_text().count("  sent: letters on 2027-01-07 for 2027-01-26\n") == 1

    outcome = zoning("plan", today: "2027-01-11")
    expect outcome.exit_code == 0 and outcome.stdout.contains("letters: sent Thu 2027-01-07")
  })
}

test "an ad is recorded for the planned issues, or for those that are named" with scenarios {
  with_town(example, () => {
    expect zoning("advertise 2027-02-09").exit_code == 0
    expect zoning("sent 2027-02-09 'legal ad' --case 27-04 --on 2027-01-21 --on 2027-01-14").stdout
      == "27-04: recorded legal ad for Thu 2027-01-14 and Thu 2027-01-21\n"
    expect zoning("sent 2027-02-09 'legal ad'", today: "2027-01-20").stderr
      .contains("too late to order")
    expect zoning("sent 2027-02-09 'legal ad'", today: "2027-01-19").stdout.lines() == [
      "27-01: recorded legal ad for Thu 2027-01-21 and Thu 2027-01-28",
      "27-02: recorded legal ad for Thu 2027-01-21 and Thu 2027-01-28",
      "27-04: legal ad was recorded already, for Thu 2027-01-14 and Thu 2027-01-21",
    ]
  })
}

test "a notice is recorded only for the cases whose kind has it" with scenarios {
  with_town(example, () => {
    expect zoning("advertise 2027-02-09").exit_code == 0
    for due_sooner in ["2027-01-26 letters", "2027-01-26 sign", "2027-02-09 'legal ad'"] {
      expect zoning("sent {due_sooner}").exit_code == 0
    }

    expect refused("sent 2027-02-09 sign --case 27-02", today: "2027-01-20")
      .contains("27-02 isn't advertised for Tue 2027-02-09 with a notice named 'sign'")
    expect zoning("sent 2027-02-09 sign", today: "2027-01-20")
      == CommandResult { stdout: "27-01: recorded sign for Wed 2027-01-20\n" }
  })
}

test "a letter that did go out on a closed day counts" with scenarios {
  with_town(example, () => {
    expect zoning("sent 2027-01-26 letters --on 2027-01-02").exit_code == 0
    expect zoning("plan").stdout.contains("letters: sent Sat 2027-01-02")
  })
}

test "sent still records a continued hearing's notice, by its first session's date" with scenarios {
  text =
    elm_falls + march_9 + advertised("A", "02-09 at 7:00") + "  continued: 2027-03-09 at 7:00 pm\n"
  with_town(text, () => {
    expect zoning("plan", today: "2027-02-10").stdout
      .contains("'letters' was due by Tue 2027-01-26")
    expect refused("sent 2027-03-09 letters", today: "2027-02-10").contains("no case is advertised")
    expect zoning("sent 2027-02-09 letters --on 2027-01-26", today: "2027-02-10")
      == CommandResult { stdout: "A: recorded letters for Tue 2027-01-26\n" }
  })
}

test "a record that mends a hearing brings no warning about it" with scenarios {
  with_town(example, () => {
    expect zoning("plan", today: "2027-01-11").exit_code == 1
    expect zoning("sent 2027-01-26 letters --on 2027-01-08", today: "2027-01-11")
      == CommandResult { stdout: "26-41: recorded letters for Fri 2027-01-08\n" }
  })
}

test "a notice that wouldn't count isn't recorded" with scenarios {
  with_town(example, () => {
    expect refused("sent 2027-01-26 letters", today: "2027-01-11")
      .contains("too close to the hearing")
    expect refused("sent 2027-01-26 sign --on 2027-01-05").contains("too long before the hearing")
    expect refused("sent 2027-01-26 letters --on 2026-12-11").contains("before the application")
    expect refused("sent 2027-01-26 letters --on 2027-01-08").contains("until it has gone out")
    expect refused("sent 2027-01-26 letters --case 27-01").contains("27-01 isn't advertised")
    expect refused("sent 2027-02-09 letters").contains("no case is advertised")

    expect zoning("advertise 2027-02-09").exit_code == 0
    ad = "sent 2027-02-09 'legal ad' --on 2027-01-14"
    expect refused(ad).contains("as many times")
    expect refused("{ad} --on 2027-01-22").contains("doesn't come out")
    expect refused("{ad} --on 2027-01-28").contains("as far apart")
  })
}

test "a notice that wouldn't count for one case is recorded for none" with scenarios {
  with_town(example, () => {
    edit_town("filed: 2027-01-04\n  related", "filed: 2027-01-06\n  related")
    expect zoning("advertise 2027-02-09").exit_code == 0
    expect refused("sent 2027-02-09 letters --on 2027-01-05").contains("for 27-02")
  })
}
