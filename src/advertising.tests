// Runs `advertise`.
import server/scenarios { CommandResult, check_all_or_nothing, read_file, run_command, write_file }
import ./main { example, example_plan, town_text, with_town, zoning }

const urgent_case = "case 27-05\n  kind: appeal\n  filed: 2027-01-07\n  deadline: 2027-02-09\n"

test "a newer application can move a proposed hearing" with scenarios {
  with_town(example, () => {
    write_file("town", town_text() + urgent_case)
    outcome = zoning("plan")
    expect outcome.exit_code == 0 and outcome.stdout.contains("8:00 pm  27-05  [proposed]")
    expect outcome.stdout.cut_text("Tue 2027-02-23:").1?.contains("27-01  120 Main") == true
  })
}

test "a newer application can't move an advertised hearing" with scenarios {
  with_town(example, () => {
    (news, some(agenda)) =
      zoning("advertise 2027-02-09").stdout.cut_text("\n\n") else panic("no agenda")
    expect news == "Advertised 27-01, 27-02, 27-04. Send the notices from this agenda."
    expect example_plan.contains(agenda.replace("[advertised]", "[proposed]"))
    expect town_text().contains("  related: 27-01\n  advertised: 2027-02-09 at 7:45 pm\n\n")

    write_file("town", town_text() + urgent_case)
    outcome = zoning("plan")
    expect outcome.exit_code == 1 and outcome.stdout.contains(agenda)
    expect outcome.stdout.contains("Tue 2027-02-09: there's no room for 60 minutes before 9:30 pm")
  })
}

test "advertise changes nothing when there's nothing to fix" with scenarios {
  with_town(example, () => {
    expect zoning("advertise 2027-01-26").stdout
      .starts_with("These hearings were advertised already.")
    expect zoning("advertise 2027-02-10")
      == CommandResult { exit_code: 1, stderr: "zoning: there's no meeting on Wed 2027-02-10\n" }
    expect zoning("advertise 2027-02-09", today: "2027-01-20") == CommandResult {
      exit_code: 1,
      stderr: "zoning: no hearing is proposed for Tue 2027-02-09\n",
    }

    expect town_text().bytes == example
    expect run_command("none advertise 2027-02-09").exit_code == 2 and read_file("none") is none
  })
}

test "whatever fails, the file has all of a meeting's hearings or none" with scenarios {
  with_town(example, () => check_all_or_nothing("town advertise 2027-02-09 --today 2027-01-07"))
}
