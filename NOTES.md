# Notes

## Open questions
- **What if an advertised hearing can no longer go ahead,** because a member is now away or a notice
  was missed? SPEC.md wants enough members at each hearing, and also that an advertised one stays
  put. It stays, and is flagged on every run until the clerk mends the cause or takes it off.
- **What if related applications can only meet their deadlines apart?** They aren't split. All of
  them are left off and flagged, and the clerk may remove the link or enter an agreed deadline.
- **Who waits when the evenings are full?** The application that was filed last, even if its
  deadline is the nearest.

## Rules that must always hold
1. No case is put on an evening when too few members can vote on it. A member who is away, or who
   sits it out, is never counted.
2. No case is put on an evening unless every notice can still go out in time, and a notice that
   goes out on its printed last safe date is never late.
3. No case is put on an evening after its deadline. One that can't be heard in time is reported,
   and never dropped in silence.
4. Days are counted just as the town's rules say. The program assumes no way of counting.
5. An advertised hearing keeps its date and its time, whatever is filed later.
6. Related applications that aren't advertised yet are heard back to back on one evening.
7. A new hearing never overlaps another, or runs past the hour at which the meeting has to end.
