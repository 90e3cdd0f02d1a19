#!/usr/bin/env python3
"""Runs the built program on a large bureau's export, and on others that could be slow."""
import collections
import csv
import datetime
import filecmp
import os
import random
import resource
import subprocess
import sys

EMPLOYEES = int(sys.argv[1]) if len(sys.argv) > 1 else 10_000
START = datetime.date(2006, 1, 2)
COLUMNS = ["employee", "field", "effective", "value", "entered"]
OPTIONS = "--frequency biweekly --anchor 2026-01-05 --prorate-by workdays".split()


def history(rng, employee, changes, longest_gap, longest_break=60):
    day = START + datetime.timedelta(rng.randrange(365))
    yield employee, "hire", day, "", day
    yield employee, "hours", day, 40, day
    yield employee, "department", day, "Parts", day
    for _ in range(changes):
        yield employee, "pay", day, f"{rng.randrange(1500, 6000) / 100}/hour", day
        if rng.random() < 0.1:
            yield employee, "pay", day, "50000/year", day + datetime.timedelta(40)
        if rng.random() < 0.05:
            yield employee, "termination", day, "", day
            day += datetime.timedelta(rng.randrange(2, longest_break))
            yield employee, "hire", day, "", day
        day += datetime.timedelta(rng.randrange(1, longest_gap))


def seconds_to_convert(name, rows, options=OPTIONS):
    """Returns the processor time, which a busy machine disturbs less than the clock's."""
    random.Random(1).shuffle(rows)
    with open(f"{name}.csv", "w", newline="", encoding="utf-8") as file:
        writer = csv.writer(file)
        writer.writerow(COLUMNS)
        writer.writerows(rows)

    before = resource.getrusage(resource.RUSAGE_CHILDREN).ru_utime
    command = [os.environ["PROGRAM"], f"{name}.csv", "-o", name, *options]
    subprocess.run(command, check=True, timeout=120)
    seconds = resource.getrusage(resource.RUSAGE_CHILDREN).ru_utime - before
    print(f"{name}: {len(rows)} rows in {seconds:.1f} s")
    return seconds


def convert(name, rows, still_employed):
    seconds_to_convert(name, rows)
    for path in [name, *(f"{name}/{file}" for file in os.listdir(name))]:
        assert os.stat(path).st_mode & 0o077 == 0, f"others can read {path}"

    ongoing, previous = 0, None
    with open(f"{name}/records.csv") as file:
        for record in csv.DictReader(file):
            assert (datetime.date.fromisoformat(record["start"]) - START).days % 14 == 0, record
            if previous and previous["employee"] == record["employee"]:
                assert "" < previous["end"] < record["start"], record
            ongoing += record["end_reason"] == "ongoing"
            previous = record
    assert ongoing == still_employed


def check_distance_costs_nothing(frequency, *anchor):
    """The time depends on how many rows there are, and not on how far apart their dates are."""
    options = ["--frequency", frequency, *anchor, "--prorate-by", "workdays"]
    seconds = []
    for gap in [100, 250_000]:
        rng = random.Random(2)
        rows = [row for n in range(2000) for row in history(rng, n, 5, gap, gap)]
        rows += [(n, "hours", START - datetime.timedelta(gap), 20, START) for n in range(2000)]
        seconds.append(seconds_to_convert(f"{frequency}-{gap}", rows, options))
    near, far = seconds
    assert far < 3 * near + 0.5, f"{frequency}: {far:.1f} s when far apart, {near:.1f} s when near"


def total_by_employee(path, column):
    totals = collections.Counter()
    with open(path) as file:
        for row in csv.DictReader(file):
            totals[row["employee"]] += int(row[column].replace(".", ""))
    return totals


def go_live(name, rows, date):
    """Going live takes at most about twice as long, leaves the old files alone, and adds up."""
    plain = seconds_to_convert(f"{name}-plain", list(rows))  # A copy, so both are shuffled alike.
    live = seconds_to_convert(name, rows, [*OPTIONS, "--go-live", date])
    assert live < 2 * plain + 0.5, f"{name}: {live:.1f} s to go live, and {plain:.1f} s not to"
    for file in os.listdir(f"{name}-plain"):
        assert filecmp.cmp(f"{name}-plain/{file}", f"{name}/{file}", shallow=False), file
    for file in os.listdir(name):
        assert os.stat(f"{name}/{file}").st_mode & 0o077 == 0, f"others can read {file}"

    balances = total_by_employee(f"{name}/balances.csv", "balance")
    unrecovered = total_by_employee(f"{name}/balances.csv", "unrecovered")
    settled = total_by_employee(f"{name}/payments.csv", "settlement")
    settled.subtract(unrecovered)
    assert balances == total_by_employee(f"{name}/arrears.csv", "difference") == settled
    return len(balances)


def rename(name, rows, new_names):
    """Renaming takes about as long, however many names there are, and changes nobody's pay."""
    live = [*OPTIONS, "--go-live", "2026-01-05"]
    renames = [f"--rename={old}={new}" for old, new in new_names.items()]
    plain = seconds_to_convert(f"{name}-plain", list(rows), live)
    renamed = seconds_to_convert(name, rows, live + renames)
    assert renamed < 1.5 * plain + 0.5, f"{name}: {renamed:.1f} s to rename, {plain:.1f} s not to"
    for file in ["adjustments.csv", "payments.csv", "arrears.csv", "balances.csv"]:
        assert filecmp.cmp(f"{name}-plain/{file}", f"{name}/{file}", shallow=False), file
    with open(f"{name}/records.csv") as file:
        assert {record["department"] for record in csv.DictReader(file)} == set(new_names.values())


def pad(name, rows):
    """Spaces that aren't ASCII take about as long to read as none, and change no file."""
    plain = seconds_to_convert(f"{name}-plain", list(rows))
    padded = seconds_to_convert(name, [[f"\u00a0{cell}\u3000" for cell in row] for row in rows])
    assert padded < 1.5 * plain + 0.5, f"{name}: {padded:.1f} s with spaces, {plain:.1f} s without"
    for file in os.listdir(f"{name}-plain"):
        assert filecmp.cmp(f"{name}-plain/{file}", f"{name}/{file}", shallow=False), file


def refuse(name, row, count):
    with open(f"{name}.csv", "w") as file:
        file.write(",".join(COLUMNS) + "\n" + row * count)

    command = [os.environ["PROGRAM"], f"{name}.csv", "-o", name, *OPTIONS]
    run = subprocess.run(command, capture_output=True, timeout=60)
    assert (run.returncode, len(run.stderr.splitlines())) == (1, count)


os.umask(0)  # So it's the program that keeps the files private.
rng = random.Random(0)
bureau = [row for n in range(EMPLOYEES) for row in history(rng, n, 40, 365)]
convert("bureau", bureau, EMPLOYEES)
long = list(history(rng, "one", 100_000, 20))
convert("long", long, 1)

pad("padded", bureau)

late_cuts = [(n, "hours", "2025-06-03", 30, "2026-01-06") for n in range(EMPLOYEES)]
assert go_live("bureau-live", bureau + late_cuts, "2026-01-05") > EMPLOYEES * 0.9
late_cut = ("one", "hours", "4000-01-01", 30, "9999-01-01")
assert go_live("long-live", long + [late_cut], "4100-01-04") == 1

check_distance_costs_nothing("weekly", "--anchor", "2026-01-05")
check_distance_costs_nothing("biweekly", "--anchor", "2026-01-05")
check_distance_costs_nothing("semimonthly")
check_distance_costs_nothing("monthly")

# Some systems give everyone who's still employed a termination at the end of time.
placeholders = [(n, "termination", "9998-12-31", "", START) for n in range(EMPLOYEES)]
hires = [row for n in range(EMPLOYEES) for row in history(rng, n, 1, 365)]
convert("placeholders", hires + placeholders, 0)

# The millennia between a hire and a late correction aren't gone through a period at a time.
distant = [(n, "pay", "9998-12-01", "10/hour", "9999-01-01") for n in range(EMPLOYEES)]
assert go_live("distant", hires + distant, "9998-12-28") == EMPLOYEES

# Each of 5,000 shops is merged into one of three departments.
transfers = [
    (n, "department", f"{year}-03-10", f"Shop {(n + year) % 5000}", "2006-01-01")
    for n in range(EMPLOYEES)
    for year in range(2010, 2020, 2)
]
shops = {row[3]: str(410 + row[0] % 3) for row in transfers}
rename("renamed", hires + late_cuts + transfers, {"Parts": "410", **shops})

refuse("unclosed", '"7","hire","2026-01-05","","2026-01-02\n', 100_000)
refuse("dittos", '7,department,2026-01-05,",2026-01-02\n', 100_000)

# A real argument from a script in Windows-1252.
command = [os.environ["PROGRAM"], "long.csv", "-o", "garbled", *OPTIONS, b"--rename=Parts=B\xfcro"]
run = subprocess.run(command, capture_output=True, timeout=60)
assert run.returncode == 2 and b"isn't UTF-8" in run.stderr and not os.path.exists("garbled")
