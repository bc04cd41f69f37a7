#!/usr/bin/env python3
# Runs forty years of a fleet's flights through the built program, and compares the answers for
# every date, and the lapses, with ones that are worked out from Python's calendar.
import calendar
import os
import random
import subprocess
from collections import Counter, defaultdict
from datetime import date, timedelta
from itertools import groupby

PILOTS = 100
DATES = [date(1986, 1, 1) + timedelta(n) for n in range(40 * 366)]
HEADER = "pilot,date,day_landings,night_landings,instrument_check\n"
REQUIREMENTS = ("landings", "night_landings", "check")

# The second begins and ends among the flights.
PERIODS = [(date.min, DATES[-1]), (date(2000, 2, 29), date(2003, 7, 4))]


def run(*arguments):
    command = [os.environ["PROGRAM"], *arguments]
    return subprocess.run(command, check=True, stdout=subprocess.PIPE, text=True).stdout


def make_flights(rng):
    # Some pilots fly most days, and some less than once in two months.
    busyness = rng.choice([0.01, 0.1, 0.5, 0.9])
    return [
        (day, rng.randrange(3), rng.choice([0, 0, 0, 0, 0, 0, 1, 3]), rng.random() < 0.005 / busyness)
        for day in DATES
        if rng.random() < busyness
        for _ in range(rng.randint(1, 3))
    ]


# Yields each date, with the requirements that weren't met on it.
def lacking_by_date(flights):
    added, added_at_night, checked = Counter(), Counter(), set()
    for day, by_day, by_night, is_check in flights:
        for when, sign in ((day, 1), (day + timedelta(90), -1)):
            added[when] += sign * (by_day + by_night)
            added_at_night[when] += sign * by_night
        if is_check:
            year, month = divmod(day.year * 12 + day.month - 1 + 6, 12)
            expiry = date(year, month + 1, calendar.monthrange(year, month + 1)[1])
            checked.update(day + timedelta(n) for n in range((expiry - day).days + 1))

    landings = night_landings = 0
    for day in DATES:
        landings += added[day]
        night_landings += added_at_night[day]
        are_met = (landings >= 3, night_landings >= 3, day in checked)
        yield day, [name for name, is_met in zip(REQUIREMENTS, are_met) if not is_met]


# Returns the rows of `lapses`, and those of `lapses --flown`.
def lapse_rows(name, flights, judged, first, last):
    flown = {flight[0] for flight in flights}
    start, last_current, rows, flown_rows = max(first, min(flown)), "", [], []
    for is_lapsed, run_of_days in groupby(judged, lambda pair: bool(pair[1])):
        days = dict(run_of_days)
        if not is_lapsed:
            last_current = max(days)
        elif days := {day: unmet for day, unmet in days.items() if start <= day <= last}:
            ever = set().union(*days.values())
            lacking = "+".join(requirement for requirement in REQUIREMENTS if requirement in ever)
            own = [f"{name},{day},{'+'.join(days[day])}" for day in days if day in flown]
            rows.append(f"{name},{min(days)},{max(days)},{len(days)},{lacking},{len(own)},{last_current}")
            flown_rows += own

    return rows, flown_rows


def check_fleet():
    rng = random.Random(1)
    rows, rosters = [], {day: [str(day)] for day in DATES}
    reports = {period: ([], []) for period in PERIODS}
    for number in range(PILOTS):
        name, flights = f"pilot{number:03}", make_flights(rng)
        rows += ["%s,%s,%d,%d,%d\n" % (name, *flight) for flight in flights]
        judged = list(lacking_by_date(flights))
        for day, unmet in judged:
            if not unmet:
                rosters[day].append(name)
        for period, both in reports.items():
            for expected, more in zip(both, lapse_rows(name, flights, judged, *period)):
                expected += more

    rng.shuffle(rows)
    with open("fleet.csv", "w") as file:
        file.write(HEADER + "".join(rows))
    with open("dates", "w") as file:
        file.writelines(f"{day}\n" for day in DATES)

    run("build", "fleet.csv", "-o", "fleet.index")
    assert os.path.getsize("fleet.index") * 10 < os.path.getsize("fleet.csv")

    lines = run("current", "fleet.index", "--dates", "dates").splitlines()
    assert len(lines) == len(DATES)
    for line, day in zip(lines, DATES):
        assert line == ",".join(rosters[day]), day

    for day in DATES[::1000]:
        assert run("current", "fleet.index", str(day)) == ",".join(rosters[day]) + "\n", day

    for (first, last), (lapses, flown) in reports.items():
        command = ["lapses", "fleet.index", str(first), str(last)]
        assert run(*command).splitlines()[1:] == lapses, command
        assert run(*command, "--flown").splitlines()[1:] == flown, command

    report = run("time", "fleet.csv")
    assert "agree on 100 dates" in report and "x faster" in report, report

    whole = (answers_from("fleet.index"), report.splitlines()[0])
    check_shared_out(rows, lambda row: row.split(",")[0], *whole)
    check_shared_out(rows, lambda row: row.split(",")[1][:4], *whole)
    # The years before 2010 make one file, which is large enough to have a section on each core.
    check_shared_out(rows, lambda row: max(row.split(",")[1][:7], "2010"), *whole)


def answers_from(index):
    period = ["lapses", index, str(date.min), str(date.max)]
    questions = [["current", index, "--dates", "dates"], ["status", index, "2010-01-31"]]
    return [run(*question) for question in [*questions, period, [*period, "--flown"]]]


# Puts each row in the file that `name_of` picks, and compares the answers with the whole logbook's.
def check_shared_out(rows, name_of, answers, counts):
    files = defaultdict(lambda: [HEADER])
    for row in rows:
        files[name_of(row)].append(row)
    for name, lines in files.items():
        with open(name, "w") as file:
            file.writelines(lines)

    run("build", *files, "-o", "shared.index")
    assert answers_from("shared.index") == answers
    assert run("time", *files).splitlines()[0] == counts

    # Other cores get to a later failure sooner than one gets to this.
    names = list(files)
    first_bad = names[len(names) // 5]
    for name in (first_bad, names[len(names) // 2]):
        with open(name, "a") as file:
            file.write("Ann,2024-02-30,0,0,no\n")

    command = [os.environ["PROGRAM"], "build", *names, "missing", "-o", "bad.index"]
    refused = subprocess.run(command, capture_output=True, text=True)
    assert f"{first_bad}: line {len(files[first_bad]) + 1}:" in refused.stderr, refused
    assert refused.returncode == 1 and not os.path.exists("bad.index")


# With a bit for every day of each pilot's span, this would take 90 GB.
def check_wide_spans():
    with open("wide.csv", "w") as file:
        file.write(HEADER)
        file.writelines(f"p{n},0000-01-01,1,0,no\np{n},9999-12-31,0,3,yes\n" for n in range(100_000))

    run("build", "wide.csv", "-o", "wide.index")
    lines = run("current", "wide.index", "9999-12-30", "9999-12-31").splitlines()
    assert [line.count(",") for line in lines] == [0, 100_000]
    assert run("current", "wide.index", "9999-12-31").splitlines() == lines[1:]

    # A day at a time, this would take hours.
    lapses = run("lapses", "wide.index", "0000-01-01", "9999-12-31").splitlines()[1:]
    figures = "0000-01-01,9999-12-30,3652424,landings+night_landings+check,1,"
    assert lapses == sorted(f"p{n},{figures}" for n in range(100_000))


check_fleet()
check_wide_spans()
