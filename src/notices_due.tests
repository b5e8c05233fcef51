// Runs `notices`.
import server/scenarios { CommandResult }
import ./elm_falls { advertised, elm_falls, filing, march_9 }
import ./main { example, expect_output, with_town, zoning }

pub fn expect_notices(today: Str, weekday: Str, entries: [Text], listed: Str) {
  stdout = "Elm Falls Zoning Board\nNotices to send as of {weekday} {today}\n\n{listed}\n"
  expect_output("notices", today, entries, CommandResult { stdout })
}

test "notices lists what's still to send, in order of date" with scenarios {
  with_town(example, () => {
    expect zoning("notices").stdout.lines()[3..9] == [
      "letters: send by Fri 2027-01-08",
      "  for 26-41, to be heard Tue 2027-01-26",
      "sign: send by Fri 2027-01-15",
      "  for 26-41, to be heard Tue 2027-01-26",
      "legal ad: order by Tue 2027-01-19, to run in the Courier Thu 2027-01-21 and Thu 2027-01-28",
      "  for 27-01, 27-02, 27-04, to be heard Tue 2027-02-09 [proposed]",
    ]

    later = zoning("notices", today: "2027-06-01")
    expect later.exit_code == 1 and later.stdout.ends_with("No notice is waiting to go out.\n")
  })
}

test "a notice is still listed on its last safe date" with scenarios {
  expect_notices("2027-01-26", "Tue", [march_9, advertised("A", "02-09 at 7:00")], """
    letters: send by Tue 2027-01-26
      for A, to be heard Tue 2027-02-09
    """)
}

test "the most urgent notice comes first, whichever hearing it's for" with scenarios {
  text = elm_falls.replace("notices: letters", "notices: letters, sign")
    + "notice sign\n  at least: 5 calendar days\nmeeting 2027-02-16\n"
    + advertised("A", "02-09 at 7:00")
    + advertised("B", "02-16 at 7:00")
  stdout = """
    Elm Falls Zoning Board
    Notices to send as of Thu 2027-01-07

    letters: send by Tue 2027-01-26
      for A, to be heard Tue 2027-02-09
    letters: send by Tue 2027-02-02
      for B, to be heard Tue 2027-02-16
    sign: send by Thu 2027-02-04
      for A, to be heard Tue 2027-02-09
    sign: send by Thu 2027-02-11
      for B, to be heard Tue 2027-02-16

    """
  with_town(text, () => { expect zoning("notices") == CommandResult { stdout } })
}

test "a proposed hearing's notice is marked so, though another that evening is advertised"
    with scenarios {
  entries = [march_9, advertised("A", "02-09 at 7:00"), filing("B", 4, 45)]
  expect_notices("2027-01-07", "Thu", entries, """
    letters: send by Tue 2027-01-26
      for A, to be heard Tue 2027-02-09
    letters: send by Tue 2027-01-26
      for B, to be heard Tue 2027-02-09 [proposed]
    """)
}
