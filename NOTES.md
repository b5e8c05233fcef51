# Notes

## Open questions
- **Should a hearing whose day has passed stay in view until its case is closed?** It's taken as
  held, and leaves the plan unless it lacked a notice or members. So if snow cancels a meeting and
  the clerk doesn't take its hearings off, their deadlines run out with no warning. The same goes
  for a continued hearing, and one that was held after its deadline is no longer flagged.
- **Is the search allowed to give up on 25 to 40 cases?** With full weekly meetings and 36
  cases, about 1 made-up town in 30 had a case with no hearing that a longer search placed, against
  rule 11. The plan says that it gave up. About 1 in 75 had a companion apart that could have
  joined, against rule 8, and the plan doesn't say so. It could search longer, or say so there too.
- **May a late filing that's related to an early one go ahead of the cases between them?** It does,
  since related cases queue as of the first. If A, B and C are filed in that order, C is related to
  A, and there's room for two, then B loses its proposed hearing. By rule 11 alone, C would wait.
- **Does a deadline in business days reach the Monday, when the last day isn't counted?** If the
  last counted day is a Friday, the period runs out on Saturday and moves as the town says. So only
  `next business day` allows Monday, though no more business days have been counted by then.
- **Should the program keep its own record of what was advertised?** It has only the town's file. If
  an editor that was left open saves over an `advertise`, those hearings can move with no warning.
- **Should a heading that's commented out take its lines with it?** They join the section above, and
  are refused only if they don't belong there or repeat one. So a `starts` under `# meeting …`
  changes the time of the meeting before it.
- **Should a record be doubted if it can't be true yet?** `sent --on` takes an ad's issues on trust,
  even after the copy was due. A `sent` line that's typed by hand counts, even for a day to come.

## Rules that must always hold
1. No case is put on an evening when too few members can vote on it. A member who is away, or who
   sits it out, is never counted.
2. No case is put on an evening unless every notice can still go out in time, and a notice that
   goes out on its printed last safe date is never late.
3. No case is put on an evening after its deadline. One that can't be heard in time is reported,
   and never dropped in silence.
4. Days are counted just as the town's rules say. The program assumes no way of counting.
5. An advertised hearing keeps its date and its time, whatever is filed later.
6. Related applications that aren't advertised yet are heard back to back on one evening.
7. A new hearing never overlaps another, or runs past the hour at which the meeting has to end.
8. A companion, which is a waiting case with an advertised relative, is heard apart from it only if
   it can't join without breaking a rule, costing a case its hearing, or displacing an earlier
   companion.
9. An advertised hearing that can no longer go ahead, because a member is now away or a notice was
   missed, stays put. It's flagged on every run until the clerk mends the cause or takes it off.
10. Related applications that can only meet their deadlines apart aren't split. All of them are left
    off and flagged, and the clerk may remove the link or enter an agreed deadline.
11. When the evenings are full, the application that was filed last waits, even if its deadline is
    the nearest.

## Other rules
- Once companions have joined, cases take the soonest evening that has room, in order of filing, and
  in the file's order for a tie. So where either of two could give way, whether to a companion or to
  a nearer deadline, the later filing does. Related cases queue as of the first of them.
- Where advertised hearings split an evening's free time, the evening has room for a case if earlier
  filings can make it by taking another stretch of the same evening.
- A proposed hearing may move to make room for a newer case. It's never put off the calendar for one
  that has no waiting relative, unless the search gives up.
- In a very large backlog, the search for room may give up. A case that it gave up on takes what
  time is left once the others have their evenings, so a newer filing can cost it that hearing until
  it's advertised. The plan says that the search gave up only for a case that's left with no
  hearing.
- Being related goes both ways and along chains, even through a closed case.
- Any number of proposed hearings move to let a companion join its relative's evening, but being a
  companion has no bearing on who gets a hearing at all. The one filed first has first claim, and
  the file's order breaks a tie. The agenda says when one is heard apart.
- A companion with relatives on several evenings has joined if it's on any of them. It takes free
  time that's next to a relative before any other, and otherwise the soonest.
- A hearing may be held on its deadline, and a notice may go out on its last safe date, even if
  that's today.
- No notice goes out before its case is filed, or on the day of the hearing.
- A last safe date is never moved later for a closed office, whatever the rule for deadlines is. Nor
  is an agreed `deadline` moved.
- A mailed notice counts from the day that it's sent. One that did go out on a closed day counts.
- `copy due` counts the day of the order and not the day of the issue, unless it says otherwise.
- A recorded notice stops counting if it no longer meets the rules, as when an issue is canceled.
- A hearing whose day has passed is taken as held. If it lacked a notice or enough members, it's
  flagged until its case is closed. A hearing that's continued to another evening isn't tracked.
- `advertise` and `sent` exit with 0 once they've saved, even if they warn. A command that's refused
  gives only its reason, and no warnings.
- Every member in the file may vote, so alternates are entered as members.
- The whole file is refused for a line that isn't understood, a name that isn't in it, or a hearing
  that's advertised for a day with no meeting. A closed case's kind, dates and notices aren't
  checked, but it's refused for a line that's given twice, as an open one is.
- Lines end with LF or CR LF. Any other line break within a line is refused, even in a comment.
