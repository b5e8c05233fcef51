#!/usr/bin/env python3
# Runs continue's list on large backlogs, with a year of weekly meetings. It has to be quick, and
# honest about who would lose a hearing.
import os
import random
import re
import resource
from collections import Counter
from datetime import date, timedelta

from program import zoning

TODAY = date(2027, 1, 5)
MEETINGS = [TODAY + timedelta(weeks=n) for n in range(52)]
CAVEAT = ", though not every arrangement was tried"


# The case named `open` is heard at the first meeting, and the others are waiting.
def backlog(lengths, heard_within):
    with open(os.path.join(os.path.dirname(__file__), "../examples/maple-glen.txt")) as file:
        text = file.read().split("\nmember ")[0].replace("65 calendar", f"{heard_within} calendar")
    text += "\n" + "".join(f"member {name}\n" for name in "ABCD")
    text += "".join(f"meeting {day}\n" for day in MEETINGS)
    for n, minutes in enumerate(lengths, 1):
        text += f"case c{n}\n  kind: variance\n  filed: 2026-12-{n * 7 % 30 + 1:02}\n  takes: {minutes} minutes\n"
    return text + "case open\n  kind: variance\n  filed: 2026-12-01\n  advertised: 2027-01-05 at 7:00 pm\n"


# The list is timed by the processor, since other tests run beside it.
def seconds_used():
    return resource.getrusage(resource.RUSAGE_CHILDREN).ru_utime


def proposed(text):
    return set(re.findall(r"(c\d+)  \[proposed\]", zoning(TODAY, "plan", town=text).stdout))


# What each meeting's line says after its time.
def costs(text):
    before = seconds_used()
    output = zoning(TODAY, "continue", "open", town=text).stdout
    seconds = seconds_used() - before
    print(f"the list took {seconds:.1f} s")
    assert seconds < 10
    lines = re.findall(r"  Tue (\S+): 7:00 pm(.*)", output)
    assert [day for day, _ in lines] == [str(day) for day in MEETINGS[1:]]
    return dict(lines)


# The search needn't give up on these, whether 66 of them have room or all do.
usual = [20 + n * 5 % 60 for n in range(1, 151)]
assert len(proposed(backlog(usual, 180))) == 66
found = costs(backlog(usual, 180))
assert found["2027-06-22"] == ", but c59, c12 would have no hearing"
assert not any(CAVEAT in cost for cost in found.values())
assert set(costs(backlog(usual, 450)).values()) == {""}

# These are much harder to fit, but no case can be heard after June.
found = costs(backlog([40 + n * 17 % 91 for n in range(1, 151)], 180))
assert any(cost.endswith(CAVEAT) for cost in found.values())
assert {cost for day, cost in found.items() if day > "2027-07"} == {""}

# In any backlog, a line names only cases that the next plan would leave off, and all of them unless
# it says otherwise. A few meetings of each are checked, as that takes a whole plan.
seen = Counter()
for seed in range(6):
    random.seed(seed)
    lengths = random.choice([range(20, 76, 5), range(30, 121, 15), range(20, 121)])
    text = backlog(random.choices(lengths, k=random.choice([50, 100, 150])), random.choice([120, 180, 250]))
    found, before = costs(text), proposed(text)
    for day in random.sample(list(found)[:20], 3):
        lost = before - proposed(f"{text}  continued: {day} at 7:00 pm\n")
        named = set(re.findall(r"c\d+", found[day]))
        assert named <= lost and (named == lost or found[day].endswith(CAVEAT)), (seed, day)
        seen.update(named=bool(named), in_doubt=CAVEAT in found[day])

print(dict(seen))
assert seen["named"] >= 2 and seen["in_doubt"] >= 2
