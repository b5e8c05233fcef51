#!/bin/sh
# Runs the commands on three files that are far larger or harder than a town's:
# 1. Ten years of weekly meetings, with 5,000 hearings that aren't closed and 2,000 waiting cases.
# 2. One evening with 5,000 hearings, for `sent` and `heard`.
# 3. A backlog of 80 cases that makes the search give up, for `plan` and `continue`'s list.
set -eu

# Town 1.
python3 - > town <<'PYTHON'
import random
from datetime import date, timedelta

random.seed(1)
start = date(2027, 1, 5)
print("""board Big City
  office open: Mon, Tue, Wed, Thu, Fri
  counting: the last day
  deadline on a closed day: next business day
  meetings start: 7:00 pm
  meetings end by: 10:00 pm
newspaper Courier
  comes out: Thu
  copy due: 2 business days
notice ad
  newspaper: Courier
  at least: 14 calendar days
  runs: 2 times
  apart: 7 days
notice mail
  at least: 10 business days
kind variance
  heard within: 65 calendar days
  needs: 4 members
  takes: 30 minutes
  notices: ad, mail""")
for member in range(6):
    print(f"member Member {member}")
    print("  away:", ", ".join(str(start + timedelta(weeks=w)) for w in random.sample(range(-520, 20), 50)))
    print("  sits out:", ", ".join(f"c{n}" for n in random.sample(range(2000), 100)))
for week in range(-520, 52):
    print("meeting", start + timedelta(weeks=week))
for n in range(5000):
    heard = start - timedelta(weeks=1 + n // 10)
    print(f"case old{n}\n  kind: variance\n  filed: {heard - timedelta(days=50)}")
    print(f"  advertised: {heard} at 7:00 pm\n  sent: mail on {heard - timedelta(days=21)} for {heard}")
    print(f"  sent: ad on {heard - timedelta(days=19)}, {heard - timedelta(days=12)} for {heard}")
for n in range(2000):
    print(f"case c{n}\n  kind: variance\n  filed: {start - timedelta(days=random.randrange(20))}")
    print(f"  takes: {random.choice([15, 20, 30, 45, 60])} minutes")
    if n % 10 == 9:
        print(f"  related: c{n - 1}")
PYTHON

timed() {
  expected=$1
  shift
  start=$(date +%s)
  code=0
  "$PROGRAM" town "$@" --today 2027-01-05 > out || code=$?
  echo "$1 took $(( $(date +%s) - start )) s"
  [ "$code" = "$expected" ] || { echo "$1: expected exit code $expected, but got $code"; exit 1; }
}

# Each of that many waiting cases is either proposed or reported, and only once.
expect_all_accounted_for() {
  grep -e '\[proposed\]' -e ' no hearing, and must be heard' out | grep -ow 'c[0-9][0-9]*' > named
  [ "$(sort named | uniq -u | wc -l)" -eq "$1" ]
}

timed 1 plan
[ "$(grep -c '\[proposed\]' out)" -gt 25 ]
expect_all_accounted_for 2000
[ "$(grep -c '^    If it was held' out)" -eq 5000 ]
timed 1 notices
timed 0 advertise 2027-02-09
timed 0 sent 2027-02-09 mail

# In that backlog, a case trades evenings to join a relative, and nobody loses a hearing by it.
printf 'case anchor\n  kind: variance\n  filed: 2026-12-17\n  advertised: 2027-02-02 at 7:00 pm\n' >> town
proposed() { awk '/\[proposed\]/ { print $3 }'; }
timed 1 plan
proposed < out | sort > before
companion=$(sed '/^Tue 2027-02-23:/,$d' out | proposed | tail -n 1)  # the last on February 16
echo "  related: $companion" >> town
timed 1 plan
proposed < out | sort | diff before -
grep -q "related to $companion\$" out

# With no day to finish, the list has all 52 meetings to come.
timed 0 continue old0 --no-evidence
[ "$(grep -c '^  Tue' out)" -eq 52 ]
grep -q 'would have no hearing$' out
timed 0 continue old0 --no-evidence --to 2027-02-16
grep -q '7:00 pm  old0  \[continued\]' out

# The others from that case's first evening are closed, and it stays open.
timed 0 heard 2026-12-29
grep -qx 'Closed old1, old2, old3, old4, old5, old6, old7, old8, old9 as heard on Tue 2026-12-29.' out

# Town 2, under the same rules. `heard` names each hearing that lacks a notice, and closes them all
# once none does.
sed '/^member /,$d' town > rules
mv rules town
python3 - >> town <<'PYTHON'
for member in range(4):
    print(f"member Member {member}")
print("meeting 2026-12-29")
for n in range(5000):
    print(f"case old{n}\n  kind: variance\n  filed: 2026-11-09\n  advertised: 2026-12-29 at 7:00 pm")
    print("  sent: ad on 2026-12-10, 2026-12-17 for 2026-12-29")
PYTHON
timed 1 heard 2026-12-29 2> err
[ "$(grep -o "old[0-9]*'s 'mail'" err | sort -u | wc -l)" -eq 5000 ]
timed 0 sent 2026-12-29 mail --on 2026-12-08 2> err
timed 0 heard 2026-12-29 $(seq -f '--case old%g' 0 4999)
[ "$(grep -c '^  closed: heard$' town)" -eq 5000 ]

# Town 3, whose cases of all lengths for 30 evenings make the search give up at its usual limit.
sed '/^member /,$d' town > rules
mv rules town
python3 - >> town <<'PYTHON'
import random
from datetime import date, timedelta

random.seed(1)
start = date(2027, 1, 26)
for member in range(4):
    print(f"member Member {member}")
for week in range(30):
    print("meeting", start + timedelta(weeks=week))
for n in range(80):
    print(f"case c{n}\n  kind: variance\n  filed: 2027-01-04\n  takes: {random.randint(40, 130)} minutes")
    print(f"  deadline: {start + timedelta(weeks=random.randrange(10, 30))}")
PYTHON
timed 1 plan
grep -q 'too many arrangements' out
expect_all_accounted_for 80

# It gives up again for each meeting in the list.
printf 'meeting 2027-01-05\ncase opened\n  kind: variance\n  filed: 2026-12-01\n' >> town
echo '  advertised: 2027-01-05 at 7:00 pm' >> town
timed 0 continue opened
[ "$(grep -c '^  Tue.*: 7:00 pm' out)" -eq 30 ]
