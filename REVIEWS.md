# Reviews

## 2027-01-07, after `heard` was added

Tried:
- 400 made-up towns, run day by day for 115 days through `plan`, `advertise`, `sent`, `continue` and
  `heard`, against a separate model of the deadlines, last safe dates, voters, continued times and
  refusals. They had every way of counting, a leap day, odd names and untidy files. Nothing differed.
- The file cut short at every byte, given twice, with a BOM and CR LF, piped in and reached through
  links. `heard` twice, and at the same time as `continue --to`. Mistyped years and huge numbers.
- Backlogs of 30 to 200 cases, timed.

### Bugs
**1. `continue`'s list takes minutes in a large backlog.** With weekly meetings, 150 waiting cases and
no day to finish:

    {
      sed '/^member /,$d; s/65 calendar/180 calendar/' examples/maple-glen.txt
      for m in A B C D; do echo "member $m"; done
      for w in $(seq 0 51); do date -d "2027-01-05 + $w weeks" '+meeting %F'; done
      printf 'case open\n kind: variance\n filed: 2026-12-01\n advertised: 2027-01-05 at 7:00 pm\n'
      for i in $(seq 150); do
        printf 'case c%d\n kind: variance\n filed: 2026-12-%02d\n takes: %d minutes\n' \
          $i $((i*7%30+1)) $((20+i*5%60))
      done
    } > tmp/town.txt
    tmp/zoning tmp/town.txt continue open --today 2027-01-05

It should answer in seconds, since the board needs the list to name a date at the meeting, and `plan`
takes 5 s on that file. It printed nothing for 198 s. With 100 cases it took 50 s, and `plan` 1 s.
Another made-up town with only 50 cases and 100-day deadlines took 37 s. With 30 cases it was quick.

**2. Once `heard` has closed a case, a continuance can be recorded on top of its hearing.** This is
minor, as it takes a continuance that's recorded late, on the day that it goes on. Add this to a copy
of the example, and run the commands:

    case B
      kind: appeal
      filed: 2026-12-14
      deadline: 2027-03-01
      advertised: 2027-02-09 at 7:00 pm
      sent: legal ad on 2027-01-21, 2027-01-28 for 2027-02-09

    tmp/zoning tmp/town.txt sent 2027-01-26 letters --today 2027-01-07
    tmp/zoning tmp/town.txt sent 2027-01-26 sign --today 2027-01-07
    tmp/zoning tmp/town.txt heard 2027-02-09 --today 2027-02-09
    tmp/zoning tmp/town.txt continue 26-41 --to 2027-02-09 --today 2027-02-09

26-41 should get 8:00 pm, which is what the list gives before `heard`. B was heard from 7:00 to 8:00,
and by rule 7 a new session never overlaps another hearing. It recorded 7:00 pm, with no word of B.

### For the owner to decide
README.md or NOTES.md names each of these, and each was tried on the example.
- **A new member makes a past hearing good.** With Dev and Erin away on 2027-01-26, `heard` refuses
  26-41 for having 3 of 4 members. Add `member Fay New`, and it closes the case with no warning of it.
  Should members have dates of appointment?
- **An absence that's entered after `continue --to` is ignored.** Continue 26-41 to 2027-02-23, and
  then enter Dev and Erin as away on 2027-01-26. Only 3 of 4 heard the evidence, but `plan` lists all
  five as able to vote, and `heard 2027-02-23` closes it. Entered first, the same absences make
  `continue --to` refuse. Should a `continued` line that names an absent member need attention?
- **`heard` closes a case whose continuance isn't recorded yet,** and the case is then on no agenda
  and in no warning. `continue` does say that it's closed.
- **`sent --on` takes an ad that's too late to order.** With 26-41's `sent` line deleted, on
  2027-01-06 `sent` refuses its ad as too late. With `--on 2027-01-07 --on 2027-01-14` it's recorded,
  and counts as sent from then on.

## 2027-01-07, a second look, at the search for room and at odd input

The code hasn't changed since the review above, so its bugs and questions stand.

Tried:
- About 25,000 made-up towns of 10 to 40 cases, which is more than the tests can compare with every
  calendar. A separate, bounded search looked for room for cases that were left off, and in 1,000 for
  companions that were left apart. Those 1,000 were then advertised evening by evening. No hearing
  moved once advertised, and no case was lost or companion needlessly parted without a word.
- `plan` with many companions, which took at most 6 s for 150 cases.
- 30,000 garbled copies of the example, with lines lost or doubled, odd spaces and extreme numbers,
  through all six commands. There was no panic, lost line or file that couldn't be read back.
- Ids that look alike, other ways to write a date, stray arguments, time zones, a canceled issue, a
  save that fails, and output that's closed or full.

### Bugs
**1. With only 14 cases, the search gives up and leaves off one that has room.**

    {
      sed '/^member /,$d; /no issue/d; s/65 calendar/100 calendar/' examples/maple-glen.txt
      for m in A B C D; do echo "member $m"; done
      for w in $(seq 0 6); do date -d "2027-02-02 + $w weeks" '+meeting %F'; done
      i=0
      for t in 45 60 90 60 30 45 75 20 45 90 90 120 120 90; do
        printf 'case c%d\n kind: variance\n filed: 2027-01-04\n takes: %d minutes\n' $((i+=1)) $t
      done
    } > tmp/town.txt
    tmp/zoning tmp/town.txt plan --today 2027-01-07

All 14 should have a hearing. They fit the seven evenings of 150 minutes as 120+30, 120+20, 90+60,
90+60, 90+45, 90+45 and 75+45, and `plan` places them all if they're typed longest first. README.md
and NOTES.md allow giving up only "in a very large backlog", which README.md puts at about 25 cases.

After 0.2 s it said that c14 has no hearing, as "there were too many arrangements to try them all".
So the clerk is warned, but once she advertises 2027-02-02 as proposed, there really is no room for
c14. Among towns with nearly full evenings, the same happened in 15 of 1,000 with 15 cases, and in 18
of 1,000 with 20 cases of 30 to 90 minutes. It wasn't seen with 13 cases or fewer.

### For the owner to decide
README.md or NOTES.md names each of these. All but the first were tried on the example.
- **`advertise` can cost another case its hearing.** In the town above, use `seq 0 8` and the lengths
  `120 90 45 60 20 45 75 90 60 60 75 75 30 30 90 20 60 30 45 20 120 45 45`. `plan` places all 23 and
  exits with 0. After `advertise 2027-02-02`, c23 has no hearing. It warns, but only once the evening
  is fixed. Should a plan that had room for everyone survive being followed?
- **A remark before a commented-out heading gives its lines to the section above.** Change
  `meeting 2027-02-23` to `# CANCELED meeting 2027-02-23`. Its `starts: 7:30 pm` then applies to
  2027-02-09, where `advertise` fixes 7:30 pm, and 27-04 loses its hearing for lack of room. Likewise
  `# former member Bo Okafor` makes Ann Lee away. Is that within rule 13?
- **Mail that's recorded on a closed day counts, even after its last safe date.** On Sun 2027-01-10,
  `plan` says that 26-41's letters were due by Friday. `sent 2027-01-26 letters` then records them and
  the warning goes, though on Monday, when the post would take them, they're refused as too late.
- **A `sent` line that's typed ahead of its day ends the reminders.** On 2027-01-07, type
  `sent: sign on 2027-01-15 for 2027-01-26` under 26-41, and the like for its letters. `notices` no
  longer lists them, and `heard` closes the case whether or not they went out.
- **Saving from an editor that was left open undoes `advertise` and `sent`.** Advertise 2027-02-09 and
  record its ad, and then save the older text with a new appeal filed on 2026-12-28. 27-01 and 27-02
  move to 2027-02-23 with no warning, though their ad is ordered. Should there be a second record?
