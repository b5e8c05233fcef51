#!/usr/bin/env python3
# Makes up untidy files, runs `heard` on them, and checks what it says and each byte that it saves
# against the rules as README.md words them. It shares no code with the program.
import random
import re
from collections import Counter
from datetime import date, timedelta

from program import read_town, zoning

MEETINGS = [date(2027, 2, 9) + timedelta(weeks=n) for n in range(3)]
MEMBERS = ["Ann", "Bo", "Cy", "Di", "Ed"]
NOTICES = {"letters": 14, "sign": 7}
NEEDED = 3
seen = Counter()


class Case:
    def __init__(self, name):
        self.name, self.filed = name, date(2027, 1, random.randint(4, 6))
        self.closed = random.choice([None] * 8 + ["heard", "withdrawn"])

        # Each is (day, start, who heard the session before). Many overlap, or run past the hour.
        days = sorted(random.sample(MEETINGS, random.choice([0, 1, 1, 1, 2, 3])))
        self.sessions = [
            (day, random.choice(["19:00", "19:30", "21:15"]), random.choice([None, random.sample(MEMBERS, 4)]) if n else None)
            for n, day in enumerate(days)
        ]

        # How many days ahead each record of a notice says that it went out.
        self.sent = {
            notice: random.choice([[least]] * 12 + [[least - 1, least], [least - 1], []]) if days else []
            for notice, least in NOTICES.items()
        }

        fields = ["kind: variance", f"Filed:  {self.filed}  ", "related: c0"]
        fields += random.choice([[], ["deadline: 2027-02-01"], ["finish by: 2027-02-10"]])
        fields += [f"closed: {self.closed}"] if self.closed else []
        for notice, records in self.sent.items():
            fields += [f"sent: {notice} on {days[0] - timedelta(days=n)} for {days[0]}" for n in records]
        random.shuffle(fields)
        for n, (day, start, present) in enumerate(self.sessions):
            names = f", after a session with {', '.join(present)}" if present else ""
            fields.append(f"{'continued' if n else 'advertised'}: {day} at {start}{names}")

        self.lines = [random.choice(["case ", "Case   "]) + name]
        for field in fields:
            self.lines += random.choice([[]] * 6 + [[""], ["  # closed: heard"]])
            self.lines.append(random.choice(["  ", "\t", "    "]) + field)
        self.after = random.choice([[], [], [""], ["  # café"], ["# case old", "#   kind: variance"]])

    def is_at(self, day):
        return not self.closed and self.sessions and self.sessions[-1][0] == day


class Town:
    def __init__(self):
        self.cases = [Case(f"c{n}") for n in range(11)]
        random.shuffle(self.cases)
        self.members = {name: (random.choice(MEETINGS), random.choice(self.cases)) for name in MEMBERS}
        self.newline = random.choice(["\n", "\r\n"])
        self.mark, self.end = random.choice(["", "\ufeff"]), random.choice(["", self.newline])

    # The file, as it would be with a line added to each of the cases in `heard`.
    def text(self, heard=()):
        lines = """board Model
  office open: Mon, Tue, Wed, Thu, Fri
  counting: the last day
  deadline on a closed day: same day
  meetings start: 7:00 pm
  meetings end by: 9:30 pm
kind variance
  heard within: 65 calendar days
  takes: 45 minutes
  notices: letters, sign""".split("\n") + [f"  needs: {NEEDED} members"]
        for notice, least in NOTICES.items():
            lines += [f"notice {notice}", f"  at least: {least} calendar days"]
        for name, (away, case) in self.members.items():
            lines += [f"member {name}", f"  away: {away}", f"  sits out: {case.name}"]
        lines += [f"meeting {day}" for day in MEETINGS]
        for case in self.cases:
            lines += case.lines + ["  closed: heard"] * (case in heard) + case.after
        end = self.newline if self.cases[-1] in heard and not self.cases[-1].after else self.end
        return self.mark + self.newline.join(lines) + end

    def lacks(self, case):
        voters = [
            name
            for name, (away, sits_out) in self.members.items()
            if away != case.sessions[-1][0]
            and sits_out is not case
            and all(
                name in present and away != held
                for (held, _, _), (_, _, present) in zip(case.sessions, case.sessions[1:])
                if present
            )
        ]
        if len(voters) < NEEDED:
            return "members"
        if any(max(case.sent[notice], default=0) < least for notice, least in NOTICES.items()):
            return "notice"


# Runs the command once, and returns what kind of outcome it had.
def check(town):
    day = random.choice(MEETINGS * 5 + [date(2027, 2, 10)])
    today = day + timedelta(days=random.choice([-1, 0, 0, 0, 1, 1, 1, 30]))
    held = [case for case in town.cases if case.is_at(day)]
    only = random.choices(held * 8 + town.cases, k=random.choice([0, 0, 1, 3]))
    chosen = [case for case in held if not only or case in only]
    chosen.sort(key=lambda case: (case.sessions[-1][1], case.filed))
    strangers = [case for case in only if case not in held]
    lacking = [case for case in chosen if town.lacks(case)]
    run = zoning(today, "heard", day, *[f"--case={case.name}" for case in only], town=town.text())
    saved = read_town()

    def refused(outcome, words, cases=()):
        assert (run.returncode, run.stdout, saved) == (1, "", town.text()) and words in run.stderr, run
        assert set(re.findall(r"\bc\d+", run.stderr)) == {case.name for case in cases}, run
        return outcome

    if day not in MEETINGS:
        return refused("no meeting", "there's no meeting")
    if day > today:
        return refused("to come", "still to come")
    if strangers:
        return refused("stranger", "isn't an open case", strangers[:1])
    if not chosen:
        return refused("no case", "no open case")
    if lacking:
        return refused(town.lacks(lacking[0]), "held again", lacking)

    names = ", ".join(case.name for case in chosen)
    assert (run.returncode, run.stdout) == (0, f"Closed {names} as heard on {day:%a %Y-%m-%d}.\n"), run
    assert saved == town.text(chosen), saved

    # The warnings are those that `plan` would give if the clerk had typed the lines.
    warnings = re.findall(r"NEEDS ATTENTION\n.*?\n\n", zoning(today, "plan").stdout, re.S)
    assert run.stderr == "".join(warnings), run
    return "several" if len(chosen) > 1 else "one"


for seed in range(400):
    random.seed(seed)
    town = Town()
    try:
        seen.update(check(town) for _ in range(3))
    except AssertionError:
        print(f"the town with seed {seed} differs")
        raise

# Each outcome has to be common for the comparison to mean much.
print(dict(seen))
assert all(seen[each] >= 20 for each in ["no meeting", "to come", "stranger", "no case", "members", "notice", "one", "several"])
