# A made-up town with one case, which README.md follows from its plan to its closing.

board Elm Falls Zoning Board
  office open: Mon, Tue, Wed, Thu, Fri
  counting: the last day
  deadline on a closed day: next business day
  meetings start: 7:00 pm
  meetings end by: 9:30 pm

newspaper the Courier
  comes out: Thu
  copy due: 2 business days

notice ad
  newspaper: the Courier
  at least: 14 calendar days
  runs: 2 times
  apart: 7 days

notice letters
  at least: 10 business days

kind variance
  heard within: 65 calendar days
  needs: 3 members
  takes: 45 minutes
  notices: ad, letters

member Ann
member Bo
member Cy

meeting 2027-01-19
meeting 2027-02-09
meeting 2027-02-23

case 27-01
  title: Deck at 4 Oak Lane
  kind: variance
  filed: 2027-01-07
