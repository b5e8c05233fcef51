# A made-up town. Copy this file, and put in your own town's rules.

board Maple Glen Zoning Board of Appeals
  office open: Mon, Tue, Wed, Thu, Fri
  office closed: 2026-12-24 to 2026-12-25, 2027-01-01, 2027-01-18, 2027-02-15
  counting: the last day
  deadline on a closed day: next business day
  meetings start: 7:00 pm
  meetings end by: 9:30 pm

newspaper the Courier
  comes out: Thu
  no issue: 2027-02-18
  copy due: 2 business days

notice legal ad
  newspaper: the Courier
  at least: 14 calendar days
  at most: 30 calendar days
  runs: 2 times
  apart: 7 days

notice letters
  at least: 10 business days, counting neither day

notice sign
  at least: 10 calendar days
  at most: 20 calendar days

kind variance
  heard within: 65 calendar days
  needs: 4 members
  takes: 45 minutes
  notices: legal ad, letters, sign

kind special permit
  heard within: 65 calendar days
  needs: 4 members
  takes: 30 minutes
  notices: legal ad, letters

kind appeal
  heard within: 45 calendar days
  needs: 3 members
  takes: 60 minutes
  notices: legal ad

member Ann Lee
member Bo Okafor
  away: 2027-02-06 to 2027-02-14
member Carla Diaz
  sits out: 27-03
member Dev Patel
member Erin Walsh

meeting 2027-01-26
meeting 2027-02-09
meeting 2027-02-23
  starts: 7:30 pm
meeting 2027-03-09

case 26-41
  title: 8 Mill Lane, garage setback
  kind: variance
  filed: 2026-12-14
  advertised: 2027-01-26 at 7:00 pm
  sent: legal ad on 2027-01-07, 2027-01-14 for 2027-01-26

case 27-01
  title: 120 Main Street, parking
  kind: variance
  filed: 2027-01-04

case 27-02
  title: 120 Main Street, restaurant
  kind: special permit
  filed: 2027-01-04
  related: 27-01

case 27-03
  title: 5 Orchard Road, in-law apartment
  kind: special permit
  filed: 2027-01-05

case 27-04
  title: 44 Pond Street, stop-work order
  kind: appeal
  filed: 2027-01-06
