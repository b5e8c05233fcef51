#!/usr/bin/env python3
# Makes up nearly full calendars, with too many cases to list every arrangement, and checks that
# they get the answer that README.md's rules give. It shares no code with the program.
import random
import re
from datetime import date, timedelta
from functools import cache

from program import write_town, zoning

TODAY = date(2027, 1, 7)
EVENING = 150
LENGTHS = [[20, 30, 45, 60, 75, 90, 120], range(30, 91, 15), range(20, 76, 5)]


def meeting(evening):
    return date(2027, 2, 2) + timedelta(weeks=evening)


# `lines` has one more line for some of the cases, and `members` has those besides Ann and Bo.
def town_text(evenings, lengths, lines={}, members="member Cy\n"):
    text = f"""board Model
  office open: Mon, Tue, Wed, Thu, Fri
  counting: the last day
  deadline on a closed day: same day
  meetings start: 7:00 pm
  meetings end by: 9:30 pm
notice letters
  at least: 14 calendar days
kind variance
  heard within: 300 calendar days
  needs: 3 members
  takes: 45 minutes
  notices: letters
member Ann
member Bo
{members}"""
    text += "".join(f"meeting {meeting(n)}\n" for n in range(evenings))
    for n, minutes in enumerate(lengths):
        text += f"case c{n}\n  kind: variance\n  filed: 2027-01-04\n  takes: {minutes} minutes\n  {lines.get(n, '')}\n"
    return text


# The day of each case that has a hearing.
def planned():
    plan, days = zoning(TODAY, "plan").stdout, {}
    assert "too many arrangements" not in plan
    for day, agenda in re.findall(r"^Tue (\S+): .*\n((?: .*\n)*)", plan, re.M):
        days |= {int(n): date.fromisoformat(day) for n in re.findall(r"c(\d+)  \[", agenda)}
    return days


# Both are sorted, since any case may have any evening.
@cache
def all_fit(lengths, free):
    if not lengths:
        return True
    if sum(lengths) > sum(room for room in free if room >= lengths[0]):
        return False
    return any(all_fit(lengths[:-1], less(free, at, lengths[-1])) for at, room in enumerate(free) if room >= lengths[-1])


def less(free, at, minutes):
    return tuple(sorted(room - minutes * (n == at) for n, room in enumerate(free)))


def check_against_model():
    lengths = random.choices(random.choice(LENGTHS), k=20)
    free = [EVENING] * round(sum(lengths) / EVENING + 0.2)
    write_town(town_text(len(free), lengths))
    heard, days = [], {}
    for case in range(len(lengths)):
        if all_fit(tuple(sorted(lengths[n] for n in heard + [case])), tuple(free)):
            heard.append(case)
    for case in heard:
        rest, minutes = tuple(sorted(lengths[n] for n in heard if n > case)), lengths[case]
        evening = next(at for at, room in enumerate(free) if room >= minutes and all_fit(rest, less(free, at, minutes)))
        free[evening] -= minutes
        days[case] = meeting(evening)
    assert planned() == days
    all_fit.cache_clear()


# The cases are made by cutting up the evenings, so they all fit. Each has a deadline, and some can't
# be heard on some other evenings, since Di sits them out and Cy is away.
def check_known_to_fit():
    step, cases, evenings = random.choice([1, 5, 15]), [], 0
    while len(cases) < 21:
        cuts = sorted(random.sample(range(30, EVENING - 29, step), random.choice([1, 2, 2, 3])))
        cases += [(end - start, evenings) for start, end in zip([0] + cuts, cuts + [EVENING - step * random.randrange(2)])]
        evenings += 1
    random.shuffle(cases)
    away = random.sample(range(evenings), 2)
    sits_out = [n for n, (_, evening) in enumerate(cases) if evening not in away and random.random() < 0.5]
    members = "member Cy\n" + "".join(f"  away: {meeting(n)}\n" for n in away)
    members += "member Di\n" + "".join(f"  sits out: c{n}\n" for n in sits_out)
    lines = {n: f"deadline: {meeting(evening + random.randrange(evenings))}" for n, (_, evening) in enumerate(cases)}
    write_town(town_text(evenings, [minutes for minutes, _ in cases], lines, members))
    days = planned()
    assert len(days) == len(cases)

    # Following the plan doesn't change it.
    assert zoning(TODAY, "advertise", min(days.values())).stdout.startswith("Advertised")
    assert planned() == days


differing = []
for check in [check_against_model, check_known_to_fit]:
    for seed in range(200):
        random.seed(seed)
        try:
            check()
        except AssertionError:
            differing.append(f"{check.__name__} with seed {seed}")

assert not differing, f"{len(differing)} of 400 towns differ: {', '.join(differing)}"
