#!/usr/bin/env python3
"""Runs the built program on a production far larger than a feature film, and on extreme values.

Each chart has to be well-formed XML with finite coordinates, and the totals have to be exact.
"""
import csv
import datetime
import io
import os
import random
import subprocess
import xml.dom.minidom
from decimal import Decimal

HEADERS = {
    "scenes": "scene,title,pages,budget",
    "schedule": "date,scene",
    "filmed": "date,scene,pages,reshoot",
    "rentals": "rental,budget,scenes",
    "orders": "order,date,for,amount",
    "invoices": "invoice,date,order,for,amount",
}


def write(folder, **rows):
    os.makedirs(folder)
    for name, header in HEADERS.items():
        with open(f"{folder}/{name}.csv", "w", newline="", encoding="utf-8") as file:
            csv.writer(file).writerows([header.split(","), *rows.get(name, [])])


def run(*arguments):
    return subprocess.run([os.environ["PROGRAM"], *arguments], capture_output=True, encoding="utf-8")


def check_chart(folder):
    result = run(folder)
    assert result.returncode == 0, result.stderr
    xml.dom.minidom.parseString(result.stdout)
    assert "NaN" not in result.stdout and "inf" not in result.stdout


def day(number):
    return datetime.date(2027, 1, 4) + datetime.timedelta(number)


def amount():
    return Decimal(random.randrange(1, 5_000_000)) / 100


random.seed(1)
scenes = [(at, "Scene", "1 3/8", amount()) for at in range(2000)]
rentals = [(f"R{at}", amount(), "all" if at < 10 else f"{at};{at * 7}") for at in range(100)]
accounts = [row[0] for row in scenes + rentals]
orders = [(at, day(at % 300), random.choice(accounts), amount() * 4) for at in range(10_000)]
invoices = [(at, day(at % 300), random.randrange(10_000), "", amount()) for at in range(50_000)]
write(
    "large",
    scenes=scenes,
    schedule=[(day(at // 5), at) for at in range(2000)],
    filmed=[(day(at // 4), at, "1 3/8", "") for at in range(1200)],
    rentals=rentals,
    orders=orders,
    invoices=invoices,
)
check_chart("large")

billed = [0] * len(orders)
for invoice in invoices:
    billed[invoice[2]] += invoice[4]
table = list(csv.DictReader(io.StringIO(run("large", "--format", "scenes").stdout)))
assert sum(Decimal(row["real_cost"]) for row in table) == sum(
    max(order[3], billed[order[0]]) for order in orders
)
assert sum(Decimal(row["budget"]) for row in table) == sum(row[3] for row in scenes) + sum(
    row[1] for row in rentals
)

write("free", scenes=[(1, "<&\x01>", 1, 0)], schedule=[("0000-01-01", 1)])
check_chart("free")

write(
    "ages",
    scenes=[(1, "<&\x01>", 1, 5), (2, "", 1, 5)],
    schedule=[("0000-01-01", 1), ("9999-01-01", 2)],
    invoices=[(1, "9999-06-01", "", 1, -9)],
)
check_chart("ages")

write(
    "dearest",
    scenes=[(1, "", 10**15, "46116860184273879.03")],
    schedule=[(day(0), 1)],
    filmed=[(day(0), 1, 10**15 - 1, "")],
    invoices=[(1, day(0), "", 1, "-46116860184273879.04")],
)
check_chart("dearest")

write("endless", scenes=[(1, "", 1, 5)], schedule=[("9999-12-31", 1)])
result = run("endless", "--as-of", "9999-12-31")
assert (result.returncode, result.stderr) == (1, "shootcost: the shoot would end after the year 9999\n")
