#!/usr/bin/env python3
# Makes up towns, continues their hearings from meeting to meeting, and checks each list, each line
# that's saved and each agenda against the rules as README.md words them. It shares no code with the
# program. Only which waiting cases have a hearing is taken from the program, by running `plan`.
import random
import re
from collections import Counter
from datetime import date, timedelta

from program import read_town, zoning

MEETINGS = [date(2027, 2, 9) + timedelta(weeks=n) for n in range(6)]
STARTS, ENDS = 19 * 60, 21 * 60 + 30
ROLLS = {"next business day": 1, "previous business day": -1, "same day": 0}
NEEDED = 3
seen = Counter()


def show(day):
    return f"{day:%a %Y-%m-%d}"


def clock(minute):
    return f"{minute // 60 - 12}:{minute % 60:02} pm"


class Case:
    def __init__(self, name, waits):
        self.name, self.group = name, random.randrange(6)
        self.minutes = random.choice([15, 30, 45, 60])
        self.agreed = random.choice([None, None, MEETINGS[3] + timedelta(days=random.randint(-1, 15))])
        self.due = random.choice(MEETINGS[2:]) if waits else MEETINGS[-1]
        self.has_letters = not waits and random.random() < 0.9

        # Each is (day, start, who heard the session before). Some overlap, or run past the hour.
        first = (random.choice(MEETINGS[:3]), STARTS + 5 * random.randrange(28), None)
        self.sessions = [] if waits else [first]


# A closed case has sessions on any evenings, and its lines may be stale or garbled.
class ClosedCase:
    def __init__(self, name):
        how = random.choice(["heard", "heard", "Heard", "withdrawn"])
        kind = random.choice(["variance", "variance", "repealed", None])
        takes = random.choice([None, None, 15, 30, "many"])
        self.text = f"case {name}\n  closed: {how}\n"
        self.text += f"  kind: {kind}\n" if kind else ""
        self.text += f"  takes: {takes} minutes\n" if takes else ""
        minutes = takes or (45 if kind == "variance" else None)

        # Each is (day, start, minutes), for a session that was held and whose time can be told.
        self.held = []
        for n, day in enumerate(sorted(random.sample(MEETINGS, random.randint(0, 6)))):
            start = random.choice([STARTS, STARTS, STARTS + 5 * random.randrange(28), None])
            names = random.choice(["", ", after a session with Ann, Former Member"]) if n else ""
            self.text += f"  {'continued' if n else 'advertised'}: {day} at {clock(start) if start else 'dusk'}{names}\n"
            if how != "withdrawn" and start and isinstance(minutes, int):
                self.held.append((day, start, minutes))


class Town:
    def __init__(self):
        self.within = random.choice([None, random.randint(15, 35)])
        self.roll = random.choice(list(ROLLS))
        self.cases = [Case(f"c{n}", waits=n >= 6) for n in range(11)]
        random.shuffle(self.cases)
        names = ["Ann", "Ann Lee", "Bo", "Bo, Jr.", "Cy"]
        self.members = {name: (random.choice(MEETINGS), random.choice(self.cases)) for name in names}
        self.closed = [ClosedCase(f"old{n}") for n in range(4)]

    def text(self):
        text = f"""board Model
  office open: Mon, Tue, Wed, Thu, Fri
  counting: the last day
  deadline on a closed day: {self.roll}
  meetings start: {clock(STARTS)}
  meetings end by: {clock(ENDS)}
notice letters
  at least: 7 calendar days
kind variance
  heard within: 65 calendar days
  {f"finished within: {self.within} calendar days" if self.within else ""}
  needs: {NEEDED} members
  takes: 45 minutes
  notices: letters
"""
        text += "".join(f"meeting {day}\n" for day in MEETINGS)
        for name, (away, case) in self.members.items():
            text += f"member {name}\n  away: {away}\n  sits out: {case.name}\n"
        for case in self.cases:
            relative = next(other for other in self.cases if other.group == case.group)
            text += f"case {case.name}\n  kind: variance\n  filed: 2027-01-04\n  deadline: {case.due}\n"
            text += f"  takes: {case.minutes} minutes\n  related: {relative.name}\n"
            text += f"  finish by: {case.agreed}\n" if case.agreed else ""
            text += f"  sent: letters on 2027-01-05 for {case.sessions[0][0]}\n" if case.has_letters else ""
            for n, (day, start, present) in enumerate(case.sessions):
                names = f", after a session with {', '.join(present)}" if present else ""
                text += f"  {'continued' if n else 'advertised'}: {day} at {clock(start)}{names}\n"
        return text + "".join(case.text for case in self.closed)

    def finish_by(self, case):
        if case.agreed or not self.within:
            return case.agreed
        day = case.sessions[0][0] + timedelta(days=self.within)
        while ROLLS[self.roll] and day.weekday() > 4:
            day += timedelta(days=ROLLS[self.roll])
        return day

    # Why each member who can't vote can't, if `present` were one more of the case's lists.
    def absences(self, case, day, present=None):
        lists = [session[2] for session in case.sessions[1:]] + [present]
        evidence = [(session[0], each) for session, each in zip(case.sessions, lists) if each is not None]
        reasons = {}
        for name, (away, sits_out) in self.members.items():
            if sits_out is case:
                reasons[name] = "sits out"
            elif any(name not in each or away == held for held, each in evidence):
                reasons[name] = "missed a session"
            elif away == day:
                reasons[name] = "is away"
        return reasons

    def voters(self, case, day):
        return [name for name in self.members if name not in self.absences(case, day)]

    # The minute at which these cases would go on, or else the reason against that day.
    def offer(self, party, present, day, today):
        for case in party:
            if self.finish_by(case) and day > self.finish_by(case):
                return f"{case.name} has to be finished by {show(self.finish_by(case))}"
        for case in party:
            out = self.absences(case, day, present[case])
            if len(self.members) - len(out) < NEEDED:
                reasons = ", ".join(f"{name} {reason}" for name, reason in out.items())
                return f"{len(self.members) - len(out)} of the {NEEDED} members needed can vote on {case.name} ({reasons})"
        free = ["-"] * ENDS
        free[STARTS:] = "+" * (ENDS - STARTS)
        for case in self.cases:
            for start in [session[1] for session in case.sessions if session[0] == day]:
                free[start : start + case.minutes] = "-" * case.minutes
        minutes = sum(case.minutes for case in party)
        if_all_free = "".join(free).find("+" * minutes)
        for held, start, length in [each for case in self.closed for each in case.held]:
            if held == day == today:
                free[start : start + length] = "-" * length
        start = "".join(free).find("+" * minutes)
        seen["held"] += start != if_all_free
        return start if start >= 0 else f"there's no room for {minutes} minutes before {clock(ENDS)}"


# Checks the entry of each case that has a session to come, and returns the proposed cases.
def check_plan(town, today):
    plan = zoning(today, "plan", town=town.text()).stdout
    assert not re.search(r"old\d", plan)
    for case in [case for case in town.cases if case.sessions]:
        day, start, _ = case.sessions[-1]
        assert plan.count(f"  {case.name}  [") == (day >= today), case.name
        if day >= today:
            agenda = next(each for each in plan.split("\n\n") if each.startswith(show(day)))
            status = "continued" if len(case.sessions) > 1 else "advertised"
            voters = agenda.split(f"{clock(start)}  {case.name}  [{status}]\n")[1].splitlines()[1]
            assert voters.split(": ")[1] == (", ".join(town.voters(case, day)) or "nobody"), case.name
    return plan, re.findall(r"(c\d+)  \[proposed\]", plan)


# Tries every meeting for one case, and then keeps one of those that could be recorded.
def check_continuance(town):
    named = random.choice([case for case in town.cases if case.sessions])
    session = named.sessions[-1][0]
    today = session + timedelta(days=random.choice([0, 0, 0, 7, 7, 7, 8]))
    absent = random.sample(list(town.members), random.choice([0, 0, 1]))
    took_evidence = random.random() < 0.7
    command = ["continue", named.name, *[f"--absent={name}" for name in absent]]
    command += [] if took_evidence else ["--no-evidence"]

    party = [c for c in town.cases if c.group == named.group and c.sessions and c.sessions[-1][0] == session]
    party.sort(key=lambda case: case.sessions[-1][1])
    present = {c: [n for n in town.voters(c, session) if n not in absent] if took_evidence else None for c in party}
    names, before, options = ", ".join(case.name for case in party), town.text(), []
    proposed = check_plan(town, today)[1]
    expected = [f"{names} could be continued from {show(session)} to:"]
    for day in [day for day in MEETINGS if day > session and day >= today]:
        offer = town.offer(party, present, day, today)
        run, saved = zoning(today, *command, "--to", day, town=before), read_town()
        if isinstance(offer, str):
            assert (run.returncode, run.stdout, saved) == (1, "", before) and offer in run.stderr, day
            expected.append(f"  {show(day)}: {offer}")
            seen[re.search("finished|members|room", offer)[0]] += 1
            continue

        for n, case in enumerate(party):
            case.sessions.append((day, offer + sum(each.minutes for each in party[:n]), present[case]))
        plan, still_proposed = check_plan(town, today)
        if all(case.has_letters for case in party):
            news, agenda = run.stdout.split("\n\n")
            assert (run.returncode, saved) == (0, town.text()) and agenda in plan, day
            assert news == f"Continued {names}. No new notice is needed.", day
            options.append([case.sessions[-1] for case in party])
            seen.update(relatives=len(party) > 1, again=len(named.sessions) > 2)
        else:
            assert (run.returncode, saved) == (1, before) and "'letters'" in run.stderr, day
            seen["unsent"] += 1
        for case in party:
            case.sessions.pop()

        lost = ", ".join(c.name for c in town.cases if c.name in proposed and c.name not in still_proposed)
        expected.append(f"  {show(day)}: {clock(offer)}" + (f", but {lost} would have no hearing" if lost else ""))
        seen["lost"] += bool(lost)

    run, saved = zoning(today, *command, town=before), read_town()
    assert (run.returncode, saved) == (0, before), run.stderr
    assert run.stdout.splitlines() == expected + ["  There are no more meetings."] * (len(expected) == 1), run.stdout
    for case, added in zip(party, random.choice(options[:2] or [[]])):
        case.sessions.append(added)

    # Sometimes the clerk enters an absence from that session only now.
    if random.random() < 0.3:
        name = random.choice(list(town.members))
        town.members[name] = (session, town.members[name][1])
        seen["late"] += any(c.sessions[-1][0] > session and name in (present[c] or []) for c in party)


for seed in range(120):
    random.seed(seed)
    town = Town()
    try:
        for _ in range(5):
            check_continuance(town)
    except (AssertionError, IndexError, ValueError):
        print(f"the town with seed {seed} differs")
        raise

# Each outcome has to be common for the comparison to mean much.
print(dict(seen))
assert all(seen[each] >= 20 for each in ["finished", "members", "room", "relatives", "again", "unsent", "lost", "late", "held"])
