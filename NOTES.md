# Notes

## Rules that must always hold
1. No case is put on an evening when too few members can vote on it. A member who is away, or who
   sits it out, is never counted. Nor is one who missed evidence in it, whenever the absence is
   entered.
2. No case is put on an evening unless every notice can still go out in time, and a notice that
   goes out on its printed last safe date is never late. A continued hearing needs no new notice,
   but isn't continued until those of its first session count as sent.
3. No case is put on an evening after its deadline, which for a continued hearing is its day to
   finish. Nor is one dropped in silence: a case that isn't closed is always on a coming agenda or
   in a warning.
4. Days are counted just as the town's rules say. The program assumes no way of counting.
5. An advertised or continued hearing keeps its date and its time, whatever is filed later and
   whichever other hearing is continued. If it can no longer go ahead, because a member is now away
   or a notice was missed, it's flagged on every run until the clerk mends the cause or takes it off.
6. Related applications that aren't advertised yet are heard back to back on one evening. If they
   could only meet their deadlines apart, all of them are left off and flagged, and the clerk may
   remove the link or enter an agreed deadline.
7. A new hearing or session never overlaps another, or runs past the hour at which the meeting has
   to end. That includes a session whose hearing has since been continued, and a hearing that was
   held that day and has been closed as heard.
8. A companion, which is a waiting case with an advertised relative, is heard apart from it only if
   it can't join without breaking a rule, costing a case its hearing, or displacing an earlier
   companion, or if the search gave up and its own line says so. However full the calendar, it joins
   if it can by trading evenings with one proposed case that has no relatives.
9. When the evenings are full, the application that was filed last waits, even if its deadline is
   the nearest, and even where fewer cases are heard for it. Related cases queue as of the first of
   them, even if that costs a case between them its proposed hearing. The search may give up on
   finding a case room, if the plan says so.
10. A line under a commented-out heading never changes another section.
11. `notices` lists exactly the notices that the agendas show as due, with the same dates, the most
    urgent first. One for a hearing that can still move is marked `[proposed]`.
12. The time that `continue` lists for a meeting is the time that `--to` records, and the list never
    hides, without saying so, that a case would lose its hearing.
13. Open relatives whose latest sessions are on one evening are continued together, back to back and
    in that evening's order, or not at all.
14. `heard` closes exactly the cases that it says it closed, and never one whose hearing lacked a
    notice or enough members. It leaves the rest of the file as it was typed.

## Other rules
### Choosing evenings
- The file's order breaks a tie in the order of filing. Where either of two cases could give way,
  whether to a companion or to a nearer deadline, the later filing does.
- Being related goes both ways and along chains, even through a closed case.
- Where advertised hearings split an evening's free time, the evening has room for a case if earlier
  filings can make it by taking another stretch of the same evening.
- A proposed hearing is never put off the calendar for a newer case that has no waiting relative,
  unless the search gives up.
- A companion with relatives on several evenings has joined if it's on any of them. It takes free
  time that's next to a relative before any other, and otherwise the soonest.

### When the search gives up
- A case that it gave up on takes what time is left once the others have their evenings, so a newer
  filing can cost it that hearing until it's advertised. The plan says that the search gave up only
  for a case that's left with no hearing, or a companion that's left apart.
- Each plan is worked out afresh, so after `advertise` the search may give up on a case that had a
  proposed hearing on another evening. That command's warnings then say so.
- Trades are made last, for companions in order of filing, and cost nobody a hearing. Related cases
  with no advertised relative may trade as one, and other cases may take another stretch of their
  own evening to make a trade fit. The search for those stretches may give up, but a plain swap
  needs none.
- A companion's line also says that not every arrangement was tried if an earlier one that the
  search gave up on may be in its way. It never says so if no relative's evening could take it even
  with nothing else proposed. The words follow each relative that it's apart from, and are printed
  for the last time by the `advertise` that fixes it.

### Days and notices
- A hearing may be held on its deadline, and a notice may go out on its last safe date, even if
  that's today.
- A deadline in business days runs out on the first day that completes its count, even a Saturday.
  From there it moves as the town says.
- A last safe date is never moved later for a closed office, whatever the rule for deadlines is.
- No notice goes out before its case is filed, or on the day of the hearing.
- A mailed notice counts from the day that it's sent. One that did go out on a closed day counts.
- `copy due` counts the day of the order and not the day of the issue, unless it says otherwise.
- The clerk's dates of sending are trusted. That goes for an ad's issues that are given with `--on`
  after the copy was due, and for a `sent` line that's typed by hand, even for a day to come.
- A recorded notice stops counting if it no longer meets the rules, as when an issue is canceled.

### Warnings
- The warning about a hearing whose day has passed gives any trouble with its notices or members,
  and says if it was after the deadline, but not if it overlapped another or ran past the hour.
- A command that's refused gives only its reason, and no warnings.

### Continuing and closing
- A hearing may be continued to its day to finish. That day has no bearing on the first session.
- For relatives, `continue`'s list tries each rule on all of them before the next rule, and names
  the first in the evening's order that fails it. Each gets its own list of members.
- The list names only the cases that have a proposed hearing now and would lose it. For each meeting
  it goes through them in order of filing, and stops where the search first gives up. So a line that
  says that not every arrangement was tried often names nobody, and `--to` then warns of any losses.
- `--absent` with `--no-evidence` changes nothing, but the name still has to be a member's.
- A name with a comma in it is read from a `continued` line as the longest name that fits, and `--to`
  refuses to write a list that would read back as other members.
- A `continued` line that's typed by hand counts at once, even before the first session. `notices`
  then leaves the case out, and a notice that it lacks is flagged only once it's missed.
- `heard` judges a continued case's members at its latest session. An earlier session that was short
  of members is no bar if it took no evidence.
- `heard` names hearings that began at the same time in order of filing, and a case that's given
  twice with `--case` once.
- A closed case takes up time only if its session's line and its length can be read. Its length is its
  `takes`, or its kind's if it has no such line. The names in its `continued` lines don't matter.

### The file
- The town's file is the only record, so a hearing whose `advertised` line is lost can move again.
- A line that a command adds goes after the last line of its case that isn't a comment.
- Every member in the file may vote, so alternates are entered as members.
- The whole file is refused for a line that isn't understood, a name that isn't in it, or a hearing
  that's advertised for a day with no meeting. So a member who's deleted has to be taken out of the
  open cases' `continued` lines too. A closed case's kind, dates, notices and sessions aren't
  checked, but it's refused for a line that's given twice, as an open one is.
- A comment's first word comes after all of its `#`s, so `## meeting` counts as a heading too.
- Lines end with LF or CR LF. Any other line break within a line is refused, even in a comment.
