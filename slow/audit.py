#!/usr/bin/env python3
# Times an audit of a large fleet, with each program that's named, and checks that they all give
# the same answers. The logbook takes 430 MB, and so do its copies by year and by pilot. They're
# kept in FOLDER for the next run.
#
#     slow/audit.py FOLDER PROGRAM...
import glob
import hashlib
import os
import random
import subprocess
import sys
import time
from datetime import date, timedelta

FIRST_NAMES = """James Mary Robert Patricia John Jennifer Michael Linda David Elizabeth William
Barbara Richard Susan Joseph Jessica Thomas Sarah Charles Karen José Zoë Wei Priya Ahmed Olga Kenji
Ana Lars Ian""".split()
LAST_NAMES = """Smith Johnson Williams Brown Jones Garcia Miller Davis Rodriguez Martinez Hernandez
Lopez Gonzalez Wilson Anderson Thomas Taylor Moore Jackson Martin Lee Perez Thompson White Harris
Sanchez Clark Ramirez Lewis Robinson Müller Díaz O'Brien Nguyen Kim Patel Ito Berg Novak""".split()
DATES = [str(date(1986, 1, 1) + timedelta(n)) for n in range(14_610)]
REPEATS = 5


def make_row(rng, name, day):
    by_day = rng.randrange(4) if rng.random() < 0.99 else 12
    by_night = rng.randint(1, 3) if rng.random() < 0.08 else 0
    check = "yes" if rng.random() < 0.011 else "no"
    aircraft, hours = rng.randint(100, 999), rng.random() * 4
    return f"{name},{day},N{aircraft}A,{by_day},{by_night},{check},{hours:.1f}\n"


def write_logbook(path):
    rng = random.Random(1)
    names = rng.sample([f"{first} {last}" for first in FIRST_NAMES for last in LAST_NAMES], 1000)
    pilots = [(name, rng.uniform(0.1, 0.66)) for name in names]
    pending = {}
    with open(path, "w", encoding="utf-8") as file:
        file.write("pilot,date,aircraft,day_landings,night_landings,instrument_check,hours\n")
        for today, day in enumerate(DATES):
            for name, busyness in pilots:
                flights = rng.choice([1, 1, 1, 2, 2, 2, 3, 3]) if rng.random() < busyness else 0
                for _ in range(flights):
                    delay = rng.randint(1, 60) if rng.random() < 0.02 else 0
                    pending.setdefault(today + delay, []).append(make_row(rng, name, day))

            rows = pending.pop(today, [])
            rng.shuffle(rows)
            file.writelines(rows)

        for rows in pending.values():
            file.writelines(rows)


# Puts each row in the file of `folder` that `name_of` picks, from its pilot and date.
def share_out(folder, name_of):
    os.mkdir(folder)
    files = {}
    with open("logbook.csv", encoding="utf-8") as logbook:
        header = next(logbook)
        for row in logbook:
            name = name_of(*row.split(",")[:2])
            if name not in files:
                files[name] = open(f"{folder}/{name}.csv", "w", encoding="utf-8")
                files[name].write(header)
            files[name].write(row)

    for file in files.values():
        file.close()


# Returns the seconds that the commands took, and the most megabytes that one held. That's never
# below what this script holds, which a child starts with.
def run_all(program, commands):
    if os.path.exists("output"):
        os.remove("output")

    peak = 0
    with open("output", "wb") as output:
        started = time.perf_counter()
        for command in commands:
            child = subprocess.Popen([program, *command.split()], stdout=output)
            _, status, usage = os.wait4(child.pid, 0)
            assert status == 0, command
            peak = max(peak, usage.ru_maxrss / 1024)

        return time.perf_counter() - started, peak


def audit(program):
    questions = [f"{('current', 'status')[n % 2]} index {DATES[365 + 730 * n]}" for n in range(20)]
    answers = hashlib.sha256()
    print(program)
    for name, commands in [
        ("build", ["build logbook.csv -o index"]),
        ("by year", [f"build {' '.join(glob.glob('years/*'))} -o shared.index"]),
        ("by pilot", [f"build {' '.join(glob.glob('pilots/*'))} -o shared.index"]),
        ("every date", ["current index --dates dates"]),
        ("20 questions", questions),
        ("lapses", ["lapses index 0000-01-01 9999-12-31"]),
        ("days flown", ["lapses index 0000-01-01 9999-12-31 --flown"]),
        ("time", ["time logbook.csv"]),
    ]:
        seconds, peak = sorted(run_all(program, commands) for _ in range(REPEATS))[REPEATS // 2]
        print(f"  {name:12} {seconds * 1000:7.0f} ms {peak:5.0f} MB")
        if name != "time":
            with open("output", "rb") as output:
                for piece in iter(lambda: output.read(1 << 16), b""):
                    answers.update(piece)

    print(f"  index {os.path.getsize('index') / 1e6:.1f} MB")
    return answers.digest()


programs = [os.path.abspath(program) for program in sys.argv[2:]]
os.makedirs(sys.argv[1], exist_ok=True)
os.chdir(sys.argv[1])
if not os.path.exists("dates"):
    write_logbook("logbook.csv")
    with open("dates", "w") as file:
        file.writelines(f"{day}\n" for day in DATES)

if not os.path.exists("pilots"):
    share_out("years", lambda _, day: day[:4])
    share_out("pilots", lambda pilot, _: pilot.replace(" ", "_"))

assert len({audit(program) for program in programs}) == 1, "the answers differ"
