#!/usr/bin/env python3
# Makes up towns, and checks what the built program prints against the rules as README.md words
# them. It shares no code with the program, so it also covers reading the file and wording the plan.
import random
import re
from datetime import date, timedelta

from program import read_town, write_town, zoning

TODAY = date(2027, 1, 7)
WEEKDAYS = ["Mon", "Tue", "Wed", "Thu", "Fri", "Sat", "Sun"]
ENDS = {"the last day": (1, 0), "the first day": (0, 1), "both days": (0, 0), "neither day": (1, 1)}
ROLLS = {"next business day": 1, "previous business day": -1, "same day": 0}


def plus(day, days):
    return day + timedelta(days=days)


def through(first, last):
    return [plus(first, n) for n in range((last - first).days + 1)]


def some_days(count):
    return sorted(random.sample(through(TODAY, plus(TODAY, 80)), count))


def join(items):
    return ", ".join(map(str, items))


def dates_in(line):
    return [date.fromisoformat(text) for text in re.findall(r"\d{4}-\d\d-\d\d", line)]


class Town:
    def __init__(self):
        self.open = range(random.choice([4, 5, 6]))
        self.closed = some_days(8)
        self.ends = random.choice(list(ENDS))
        self.roll = random.choice(list(ROLLS))
        self.prints = random.sample(range(7), random.randint(1, 3))
        self.skips = some_days(5)
        self.copy_due = (random.randint(0, 3), "business", "the first day")
        self.gap = (random.randint(1, 7), random.randint(7, 9))
        self.ad, self.last_ad, self.ad_at_most = self.period(8, 15), self.period(0, 5), self.period(20, 30)
        self.mail, self.within = self.period(0, 15), self.period(35, 60)
        self.meetings = some_days(7)
        self.filed = {f"c{n}": plus(TODAY, random.randint(-15, 3)) for n in range(6)}
        self.members = {f"M{n}": (some_days(15), random.choice(list(self.filed))) for n in range(5)}
        self.mail_at_most = random.choice([None, self.period(15, 25)])

    def period(self, low, high):
        ends = random.choice([None] + list(ENDS))
        return random.randint(low, high), random.choice(["calendar", "business"]), ends

    def text(self):
        def period(rule):
            return f"{rule[0]} {rule[1]} days" + (f", counting {rule[2]}" if rule[2] else "")

        # The cases are short, so a lack of room never decides where one goes.
        return f"""board Model
  office open: {join(WEEKDAYS[n] for n in self.open)}
  office closed: {join(self.closed)}
  counting: {self.ends}
  deadline on a closed day: {self.roll}
  meetings start: 7 pm
  meetings end by: 10 pm
newspaper Paper
  comes out: {join(WEEKDAYS[n] for n in self.prints)}
  no issue: {join(self.skips)}
  copy due: {self.copy_due[0]} business days
notice ad
  newspaper: Paper
  at least: {period(self.ad)}
  at most: {period(self.ad_at_most)}
  runs: 2 times
  apart: {self.gap[0]} to {self.gap[1]} days
  last run at least: {period(self.last_ad)}
notice mail
  at least: {period(self.mail)}
  {f"at most: {period(self.mail_at_most)}" if self.mail_at_most else ""}
kind variance
  heard within: {period(self.within)}
  needs: 4 members
  takes: 10 minutes
  notices: ad, mail
""" + "".join(
            [f"member {m}\n  away: {join(away)}\n  sits out: {c}\n" for m, (away, c) in self.members.items()]
            + [f"meeting {day}\n" for day in self.meetings]
            + [f"case {case}\n  kind: variance\n  filed: {day}\n" for case, day in self.filed.items()]
        )

    def is_open(self, day):
        return day.weekday() in self.open and day not in self.closed

    # How many days there are to spare, which is negative if the period is too short.
    def spare(self, rule, first, last):
        skip_first, skip_last = ENDS[rule[2] or self.ends]
        counted = through(plus(first, skip_first), plus(last, -skip_last))
        return sum(rule[1] == "calendar" or self.is_open(day) for day in counted) - rule[0]

    def deadline(self, case):
        day = self.filed[case]
        while self.spare(self.within, self.filed[case], day) < 0:
            day = plus(day, 1)
        while ROLLS[self.roll] and not self.is_open(day):
            day = plus(day, ROLLS[self.roll])
        return day

    def voters(self, case, day):
        return [m for m, (away, out) in self.members.items() if day not in away and out != case]

    def days_to_act(self, case, hearing):
        return [d for d in through(max(TODAY, self.filed[case]), plus(hearing, -1)) if self.is_open(d)]

    def mail_counts(self, case, day, hearing):
        if self.mail_at_most and self.spare(self.mail_at_most, day, hearing) > 0:
            return False
        return self.filed[case] <= day < hearing and self.spare(self.mail, day, hearing) >= 0

    def mailings(self, case, hearing):
        return [d for d in self.days_to_act(case, hearing) if self.mail_counts(case, d, hearing)]

    # The last safe day for the mail, and then its earliest if there's a limit and that's to come.
    def mail_dates(self, case, hearing):
        safe = [d for d in through(self.filed[case], hearing) if self.is_open(d) and self.mail_counts(case, d, hearing)]
        return [safe[-1], safe[0]] if self.mail_at_most and safe[0] > TODAY else [safe[-1]]

    # Every way to run the ad, as (order, first run, second run).
    def ads(self, case, hearing):
        issues = [d for d in through(TODAY, plus(hearing, -1)) if d.weekday() in self.prints and d not in self.skips]
        return [
            (order, first, second)
            for first in issues
            if self.spare(self.ad, first, hearing) >= 0 >= self.spare(self.ad_at_most, first, hearing)
            for second in issues
            if self.gap[0] <= (second - first).days <= self.gap[1]
            and self.spare(self.last_ad, second, hearing) >= 0
            for order in self.days_to_act(case, hearing)
            if order <= first and self.spare(self.copy_due, order, first) >= 0
        ]

    def hearing(self, case):
        for day in self.meetings:
            if day <= self.deadline(case) and len(self.voters(case, day)) >= 4:
                if self.mailings(case, day) and self.ads(case, day):
                    return day


def is_flagged(case, today):
    run = zoning(today, random.choice(["plan", "notices"]))
    assert run.returncode == ("NEEDS ATTENTION" in run.stdout), run.stderr
    return f"  {case} is advertised for " in run.stdout


# Takes one case from its advertising to its hearing, as the clerk would.
def check_clerk(town, case, hearing, proposed, ad_dates):
    assert zoning(TODAY, "advertise", hearing).returncode == 0
    advertised = read_town()

    # Mail is recorded just if it counts and has gone out, on either side of each limit.
    counting = [d for d in through(town.filed[case], hearing) if town.mail_counts(case, d, hearing)]
    for day in [plus(counting[0], -1), counting[0], counting[-1], plus(counting[-1], 1)]:
        today = plus(day, random.choice([-1, 0, 0, 3]))
        is_good = day in counting and day <= today
        run = zoning(today, "sent", hearing, "mail", "--case", case, "--on", day)
        assert run.returncode == (0 if is_good else 1) and (read_town() != advertised) == is_good, (case, day)
        write_town(advertised)

    # Each notice is flagged the day after its last safe date, unless it went out on that date.
    for day, notice in sorted([(ad_dates[0], "ad"), (max(town.mailings(case, hearing)), "mail")]):
        assert not is_flagged(case, day) and is_flagged(case, plus(day, 1)), (case, notice)
        assert zoning(day, "sent", hearing, notice, "--case", case).returncode == 0, (case, notice)
    assert f"sent: ad on {join(ad_dates[1:])} for {hearing}" in read_town(), case
    assert not is_flagged(case, hearing) and is_flagged(case, plus(hearing, 1)), case

    # With just one voter too few it's flagged, and it still has the date and time that were proposed.
    for member in town.voters(case, hearing)[3:]:
        write_town(read_town().replace(f"member {member}\n", f"member {member}\n  away: {hearing}\n"))
    assert is_flagged(case, hearing), case
    agendas = zoning(hearing, "plan").stdout.split("\n\n")
    agenda = next(each for each in agendas if each.startswith(f"{hearing:%a %Y-%m-%d}"))
    assert proposed.replace("[proposed]", "[advertised]") in agenda.splitlines(), case


def check(town):
    write_town(town.text())
    run = zoning(TODAY, "plan")
    lines, printed = run.stdout.splitlines(), {}
    for at, line in enumerate(lines):
        if re.match(r"\w{3} \d{4}-", line):
            meeting = dates_in(line)[0]
        elif line.endswith("[proposed]"):
            printed[line.split()[2]] = (meeting, *lines[at : at + 5])

    for case in town.filed:
        hearing = town.hearing(case)
        if hearing is None:
            warning = f"{case} has no hearing, and must be heard by {town.deadline(case):%a %Y-%m-%d}"
            assert case not in printed and warning in run.stdout, case
            continue
        meeting, _, facts, voters, ad, mail = printed[case]
        assert meeting == hearing and dates_in(facts) == [town.deadline(case)], case
        assert voters.split(": ")[1] == join(town.voters(case, hearing)), case
        ads = town.ads(case, hearing)
        assert tuple(dates_in(ad)) in ads and dates_in(ad)[0] == max(ads)[0], case
        assert dates_in(mail) == town.mail_dates(case, hearing), case

    assert run.returncode == (0 if len(printed) == len(town.filed) else 1), run.stderr
    if printed:
        case = random.choice(list(printed))
        meeting, proposed, _, _, ad, _ = printed[case]
        check_clerk(town, case, meeting, proposed, dates_in(ad))
    return len(printed)


heard = 0
for seed in range(200):
    random.seed(seed)
    try:
        heard += check(Town())
    except (AssertionError, KeyError):
        print(f"the town with seed {seed} differs")
        raise

# Both outcomes have to be common for the comparison to mean much.
assert 300 < heard < 1100, heard
print(f"{heard} of 1,200 cases had a hearing")
