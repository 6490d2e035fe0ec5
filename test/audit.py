#!/usr/bin/env python3
"""Audits the built program as a buyer might: it follows the printed instructions through the
ledger's days, and works out the report's figures again from the ledger and the sheets."""
import csv
import io
import os
import random
import re
import subprocess
from collections import Counter
from decimal import ROUND_DOWN, ROUND_HALF_UP, Decimal
from fractions import Fraction

DAYS = 1500
CENT = Decimal("0.01")


def write(name, rows):
    with open(name, "w", newline="") as file:
        writer = csv.DictWriter(file, rows[0].keys())
        writer.writeheader()
        writer.writerows(rows)


def run(*options):
    command = [os.environ["PROGRAM"], ".", "--days", str(DAYS), "--seed", "7", *options]
    return subprocess.run(command, check=True, capture_output=True, text=True).stdout


def read_ledger():
    ledger = {}
    for row in csv.DictReader(io.StringIO(run("--ledger"))):
        row.pop("supplier")
        ledger.setdefault(row.pop("item"), []).append({name: int(cell) for name, cell in row.items()})
    return ledger


def number(text):
    return Decimal(text.replace(",", "").rstrip("%"))


def audit_books(item, rows, supplier):
    waits = [supplier["lead_days"] + int(late) for late in supplier["days_late"].split()]
    closing, backordered, on_order = rows[0]["opening"], 0, 0
    for today, row in enumerate(rows):
        assert row["opening"] == closing
        late = min(backordered, row["received"])
        assert row["from_shelf"] == min(row["demand"], closing + row["received"] - late)
        assert row["shipped"] == late + row["from_shelf"]
        closing += row["received"] - row["shipped"]
        backordered += row["demand"] - row["shipped"] - row["lost"]
        on_order += row["ordered"] - row["received"]
        assert (closing, backordered, on_order) == (row["closing"], row["backordered"], row["on_order"])
        assert min(row.values()) >= 0 and row["ordered"] % item["case_size"] == 0
        assert row["backordered" if item["shortage"] == "lost" else "lost"] == 0
        assert not row["received"] or any(rows[today - wait]["ordered"] for wait in waits if wait <= today)


def value(order, items):
    return sum(units * item["unit_cost"] for units, item in zip(order, items))


def filled_out(order, spare, items, minimum):
    """Adds one case at a time, of the first item that would be back at its reorder point soonest."""
    order = list(order)

    def days_to_sell(i):
        return (spare[i] + order[i] + items[i]["case_size"]) / daily_sales[items[i]["item"]]

    while value(order, items) < minimum:
        soonest = min(range(len(items)), key=days_to_sell)
        order[soonest] += items[soonest]["case_size"]
    return order


def audit_orders(section, supplier, items, books, printed):
    """Checks each evening's order against the report's instructions, and returns their kind and
    how many orders were filled out."""
    kind = re.search(r"Recommended: (.*)", section)[1]
    interval = re.search(r"Every (\d+) days", section)
    fills = 0
    for day in range(DAYS):
        ordered, wanted, spare, is_due = [], [], [], False
        for item, rows, cells in zip(items, books, printed):
            row, level = rows[day], cells[1]
            position = row["closing"] + row["on_order"] - row["ordered"] - row["backordered"]
            goal = cells[2] if kind == "Joint order" else level
            step = item["case_size"] * (cells[2] if kind == "Fixed reorder point" else 1)
            units = 0
            while position + units < goal:
                units += step
            is_due |= position < level
            wanted.append(units)
            spare.append(int(position - level))
            ordered.append(row["ordered"])

        if not is_due or (interval and day % int(interval[1])):
            assert not any(ordered)
        elif value(wanted, items) >= supplier["minimum"]:
            assert ordered == wanted
        elif kind == "Joint order":
            assert ordered == filled_out(wanted, spare, items, supplier["minimum"]), (supplier, day)
            fills += 1
        else:
            assert not any(ordered)
    return kind, fills


def share_served(rows, left_out):
    """Lists whether each unit of demand came from the shelf, in order, and leaves out the first."""
    units = [unit < row["from_shelf"] for row in rows for unit in range(row["demand"])][left_out:]
    return Decimal(100) * sum(units) / len(units)


def audit_figures(section, supplier, items, books, printed):
    for item, rows, cells in zip(items, books, printed):
        served, target, holding = cells[-4:-1]
        share = share_served(rows, left_out=rows[0]["opening"])
        assert served == share.quantize(CENT, ROUND_DOWN) and share >= target == item["target"]
        assert share_served(rows, left_out=0) >= target
        nights = sum(row["closing"] for row in rows)
        assert holding == (item["holding_cost"] * nights / DAYS).quantize(CENT, ROUND_HALF_UP)

    orders = sum(any(rows[day]["ordered"] for rows in books) for day in range(DAYS))
    freight = (Decimal(supplier["freight"]) * orders * 365 / DAYS).quantize(CENT, ROUND_HALF_UP)
    assert freight == sum(cells[-1] for cells in printed)
    values = [sum(row["ordered"] for row in rows) * item["unit_cost"] for item, rows in zip(items, books)]
    for own, cells in zip(values, printed):
        assert abs(cells[-1] - freight * own / sum(values)) < CENT
    cost = freight + sum(cells[-2] for cells in printed)
    totals = re.findall(r"^(?:Fixed|Periodic|Joint).* ([\d,.]+)$", section, re.M)
    assert len(totals) == 3 and cost == min(map(number, totals))
    return cost


rng = random.Random(1)
suppliers = [
    dict(supplier=f"S{n}", lead_days=rng.randint(1, 14), days_late="0 0 1 9",
         minimum=rng.choice([0, 300, 3000]), freight=rng.choice([0, 15, 120]))
    for n in range(24)
]
items = [
    dict(item=f"I{n}", supplier=f"S{n % 24}", case_size=rng.choice([1, 6, 24]),
         unit_cost=Decimal(rng.randint(50, 2000)) / 100, holding_cost=Decimal(rng.randint(1, 50000)) / 10000,
         shortage=rng.choice(["lost", "backorder"]), target=rng.choice([80, 95, 99, 100]))
    for n in range(72)
]
sales = [
    dict(date=f"2026-03-{day:02}", item=item["item"], units=rng.randint(0, 1 + n % 17))
    for n, item in enumerate(items) for day in range(1, 32)
]
daily_sales = Counter()
for sale in sales:
    daily_sales[sale["item"]] += Fraction(sale["units"], 31)

write("suppliers.csv", suppliers)
write("items.csv", items)
write("sales.csv", sales)

report, ledger = run(), read_ledger()
kinds, all_fills, total = set(), 0, 0
for supplier, section in zip(suppliers, report.split("\n== ")[1:]):
    own = [item for item in items if item["supplier"] == supplier["supplier"]]
    books = [ledger[item["item"]] for item in own]
    lines = [re.search(rf"^{item['item']} (.*)", section, re.M)[1] for item in own]
    printed = [[number(cell) for cell in line.split()] for line in lines]
    for item, rows in zip(own, books):
        assert len(rows) == DAYS
        audit_books(item, rows, supplier)
    kind, fills = audit_orders(section, supplier, own, books, printed)
    kinds.add(kind)
    all_fills += fills
    total += audit_figures(section, supplier, own, books, printed)

assert len(kinds) == 3, kinds
assert all_fills >= 100, all_fills
assert report.endswith(f"come to {total:,} a year.\n")

# Other terms mostly call for other policies, and those face the same demand on the same days.
write("suppliers.csv", [dict(supplier, minimum=0, freight=500) for supplier in suppliers])
changed = 0
for name, rows in read_ledger().items():
    assert [row["demand"] for row in rows] == [row["demand"] for row in ledger[name]]
    changed += [row["ordered"] for row in rows] != [row["ordered"] for row in ledger[name]]
assert changed > len(items) / 2, changed
