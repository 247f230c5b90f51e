#!/usr/bin/env python3
"""Runs the built program on a production far larger than a feature film, and on extreme values.

Each chart has to be well-formed XML with finite coordinates, and the totals have to be exact.
"""
import csv
import datetime
import io
import os
import random
import subprocess
import xml.dom.minidom
from decimal import Decimal

HEADERS = {
    "scenes": "scene,title,pages,budget",
    "schedule": "date,scene",
    "filmed": "date,scene,pages,reshoot",
    "rentals": "rental,budget,scenes",
    "orders": "order,date,for,amount",
    "invoices": "invoice,date,order,for,amount",
}


def write(folder, has_days=False, has_omitted=False, **rows):
    os.makedirs(folder)
    for name, header in HEADERS.items():
        if has_days and name in ("rentals", "invoices"):
            header += ",days"
        if has_omitted and name == "scenes":
            header += ",omitted"
        with open(f"{folder}/{name}.csv", "w", newline="", encoding="utf-8") as file:
            csv.writer(file).writerows([header.split(","), *rows.get(name, [])])


def run(*arguments):
    return subprocess.run([os.environ["PROGRAM"], *arguments], capture_output=True, encoding="utf-8")


def check_chart(folder):
    result = run(folder)
    assert result.returncode == 0, result.stderr
    xml.dom.minidom.parseString(result.stdout)
    assert "NaN" not in result.stdout and "inf" not in result.stdout
    return result.stdout


def day(number):
    return datetime.date(2027, 1, 4) + datetime.timedelta(number)


def amount():
    return Decimal(random.randrange(1, 5_000_000)) / 100


random.seed(1)
scenes = [(at, "Scene", "1 3/8", amount()) for at in range(2000)]
rentals = [(f"R{at}", amount(), "all" if at < 10 else f"{at};{at * 7}") for at in range(100)]
accounts = [row[0] for row in scenes + rentals]
orders = [(at, day(at % 300), random.choice(accounts), amount() * 4) for at in range(10_000)]
invoices = [(at, day(at % 300), random.randrange(10_000), "", amount()) for at in range(50_000)]
write(
    "large",
    scenes=scenes,
    schedule=[(day(at // 5), at) for at in range(2000)],
    filmed=[(day(at // 4), at, "1 3/8", "") for at in range(1200)],
    rentals=rentals,
    orders=orders,
    invoices=invoices,
)
check_chart("large")

billed = [0] * len(orders)
for invoice in invoices:
    billed[invoice[2]] += invoice[4]
table = list(csv.DictReader(io.StringIO(run("large", "--format", "scenes").stdout)))
assert sum(Decimal(row["real_cost"]) for row in table) == sum(
    max(order[3], billed[order[0]]) for order in orders
)
assert sum(Decimal(row["budget"]) for row in table) == sum(row[3] for row in scenes) + sum(
    row[1] for row in rentals
)

# The same film, with the unfilmed scenes omitted. Each also has a rental of its own.
write(
    "cut",
    has_omitted=True,
    scenes=[(*row, "yes" if row[0] >= 1200 else "") for row in scenes],
    schedule=[(day(at // 5), at) for at in range(2000)],
    filmed=[(day(at // 4), at, "1 3/8", "") for at in range(1200)],
    rentals=rentals + [(f"Own{at}", 1, at) for at in range(1200, 2000)],
    orders=orders,
    invoices=invoices,
)
chart = check_chart("cut")
assert "800 scenes omitted" in chart and "plus $800 for rentals" in chart and "Wrapped" in chart

cut = list(csv.DictReader(io.StringIO(run("cut", "--format", "scenes").stdout)))
assert sum(Decimal(row["real_cost"]) for row in cut) == sum(
    Decimal(row["real_cost"]) for row in table
)
assert sum(Decimal(row["budget"]) for row in cut) == sum(row[3] for row in scenes[:1200]) + sum(
    row[1] for row in rentals
)

# The same film, with every rental paid by the day and billed at 1.00 a day for 100 days.
write(
    "daily",
    has_days=True,
    scenes=scenes,
    schedule=[(day(at // 5), at) for at in range(2000)],
    filmed=[(day(at // 4), at, "1 3/8", "") for at in range(1200)],
    rentals=[(name, 400, served, 400) for name, _, served in rentals],
    invoices=[(at, day(at % 300), "", f"R{at % 100}", 1, 1) for at in range(10_000)],
)
check_chart("daily")

table = list(csv.reader(io.StringIO(run("daily", "--format", "rentals").stdout)))
assert len(table) == 101
for row in table[1:11]:
    assert row[1:5] + row[6:] == "400.00,400,300,100,100.00,0.00,200.00,60.00,0.00".split(","), row

# Each of 1,000 days has a scene that's a third filmed, and no two have the same length. The 1,000
# scenes after them are omitted, and leave only their last day as a shooting day.
write(
    "thirds",
    has_omitted=True,
    scenes=[(at, "", 3 * (10**12 + at), 1, "yes" if at >= 1000 else "") for at in range(2000)],
    schedule=[(day(at), at) for at in range(2000)],
    filmed=[(day(999), at, 10**12 + at, "") for at in range(1000)],
)
chart, wrap = check_chart("thirds"), day(1999 + 666)
assert "with 666.7 days to make up" in chart and f"Likely wrap {wrap.day} {wrap:%b}<" in chart

write("free", scenes=[(1, "<&\x01>", 1, 0)], schedule=[("0000-01-01", 1)])
check_chart("free")

write(
    "ages",
    scenes=[(1, "<&\x01>", 1, 5), (2, "", 1, 5)],
    schedule=[("0000-01-01", 1), ("9999-01-01", 2)],
    invoices=[(1, "9999-06-01", "", 1, -9)],
)
check_chart("ages")

write(
    "dearest",
    scenes=[(1, "", 10**15, "46116860184273879.03")],
    schedule=[(day(0), 1)],
    filmed=[(day(0), 1, 10**15 - 1, "")],
    invoices=[(1, day(0), "", 1, "-46116860184273879.04")],
)
check_chart("dearest")

# The days used are worth all that can be counted, and the days billed would be worth far more.
write(
    "longest",
    has_days=True,
    scenes=[(1, "", 2, 0)],
    schedule=[(day(0), 1)],
    filmed=[(day(0), 1, 1, ""), (day(1), 1, 1, "")],
    rentals=[("Crew", "46116860184273879.03", 1, 1)],
    invoices=[(1, day(2), "", "Crew", "0.01", 2**63 - 1)],
)
check_chart("longest")
costs = [row.split(",")[3] for row in run("longest", "--format", "days").stdout.splitlines()[1:]]
assert costs == ["46116860184273879.03", "92233720368547758.06", "0.01"], costs

write("endless", scenes=[(1, "", 1, 5)], schedule=[("9999-12-31", 1)])
result = run("endless", "--as-of", "9999-12-31")
assert (result.returncode, result.stderr) == (1, "shootcost: the shoot would end after the year 9999\n")
