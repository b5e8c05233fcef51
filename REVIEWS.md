# Reviews

## 2027-01-07, after `heard` was added

Tried:
- 400 made-up towns, run day by day for 115 days through `plan`, `advertise`, `sent`, `continue` and
  `heard`, against a separate model of the deadlines, last safe dates, voters, continued times and
  refusals. They had every way of counting, a leap day, odd names and untidy files. Nothing differed.
- The file cut short at every byte, given twice, with a BOM and CR LF, piped in and reached through
  links. `heard` twice, and at the same time as `continue --to`. Mistyped years and huge numbers.
- Backlogs of 30 to 200 cases, timed.

### Bugs
**1. `continue`'s list takes minutes in a large backlog.** With weekly meetings, 150 waiting cases and
no day to finish:

    {
      sed '/^member /,$d; s/65 calendar/180 calendar/' examples/maple-glen.txt
      for m in A B C D; do echo "member $m"; done
      for w in $(seq 0 51); do date -d "2027-01-05 + $w weeks" '+meeting %F'; done
      printf 'case open\n kind: variance\n filed: 2026-12-01\n advertised: 2027-01-05 at 7:00 pm\n'
      for i in $(seq 150); do
        printf 'case c%d\n kind: variance\n filed: 2026-12-%02d\n takes: %d minutes\n' \
          $i $((i*7%30+1)) $((20+i*5%60))
      done
    } > tmp/town.txt
    tmp/zoning tmp/town.txt continue open --today 2027-01-05

It should answer in seconds, since the board needs the list to name a date at the meeting, and `plan`
takes 5 s on that file. It printed nothing for 198 s. With 100 cases it took 50 s, and `plan` 1 s.
Another made-up town with only 50 cases and 100-day deadlines took 37 s. With 30 cases it was quick.

**2. Once `heard` has closed a case, a continuance can be recorded on top of its hearing.** This is
minor, as it takes a continuance that's recorded late, on the day that it goes on. Add this to a copy
of the example, and run the commands:

    case B
      kind: appeal
      filed: 2026-12-14
      deadline: 2027-03-01
      advertised: 2027-02-09 at 7:00 pm
      sent: legal ad on 2027-01-21, 2027-01-28 for 2027-02-09

    tmp/zoning tmp/town.txt sent 2027-01-26 letters --today 2027-01-07
    tmp/zoning tmp/town.txt sent 2027-01-26 sign --today 2027-01-07
    tmp/zoning tmp/town.txt heard 2027-02-09 --today 2027-02-09
    tmp/zoning tmp/town.txt continue 26-41 --to 2027-02-09 --today 2027-02-09

26-41 should get 8:00 pm, which is what the list gives before `heard`. B was heard from 7:00 to 8:00,
and by rule 7 a new session never overlaps another hearing. It recorded 7:00 pm, with no word of B.

### For the owner to decide
README.md or NOTES.md names each of these, and each was tried on the example.
- **A new member makes a past hearing good.** With Dev and Erin away on 2027-01-26, `heard` refuses
  26-41 for having 3 of 4 members. Add `member Fay New`, and it closes the case with no warning of it.
  Should members have dates of appointment?
- **An absence that's entered after `continue --to` is ignored.** Continue 26-41 to 2027-02-23, and
  then enter Dev and Erin as away on 2027-01-26. Only 3 of 4 heard the evidence, but `plan` lists all
  five as able to vote, and `heard 2027-02-23` closes it. Entered first, the same absences make
  `continue --to` refuse. Should a `continued` line that names an absent member need attention?
- **`heard` closes a case whose continuance isn't recorded yet,** and the case is then on no agenda
  and in no warning. `continue` does say that it's closed.
- **`sent --on` takes an ad that's too late to order.** With 26-41's `sent` line deleted, on
  2027-01-06 `sent` refuses its ad as too late. With `--on 2027-01-07 --on 2027-01-14` it's recorded,
  and counts as sent from then on.
