#!/usr/bin/env python3
"""Audits the built program as a buyer might: it follows the printed instructions through the
ledger's days, and works out the report's figures again from the ledger and the sheets."""
import csv
import io
import os
import random
import re
import subprocess
from datetime import date, timedelta
from decimal import ROUND_DOWN, ROUND_HALF_UP, Decimal
from fractions import Fraction
from functools import cache

DAYS = 1500
CENT = Decimal("0.01")
FIRST_DAY = date(2026, 4, 1)
ALL_YEAR = None  # the only season, if there's no seasons.csv


def write(name, rows):
    with open(name, "w", newline="") as file:
        writer = csv.DictWriter(file, rows[0].keys())
        writer.writeheader()
        writer.writerows(rows)


def run(*options):
    command = [os.environ["PROGRAM"], ".", "--days", str(DAYS), "--seed", "7", *options]
    return subprocess.run(command, check=True, capture_output=True, text=True).stdout


def season_of(day):
    """The season that started last, this year or the one before."""
    started = [(f"{year}-{starts}", name) for name, starts in seasons.items() for year in (day.year - 1, day.year)]
    return max((start for start in started if start[0] <= str(day)), default=("", ALL_YEAR))[1]


@cache
def past_sales(name, season):
    own = [sale for sale in sales if sale["item"] == name]
    return [sale["units"] for sale in [sale for sale in own if season_of(sale["date"]) == season] or own]


def read_ledger(options):
    ledger = {}
    for row in csv.DictReader(io.StringIO(run("--ledger", *options))):
        row.pop("supplier")
        day = int(row["day"]) - 1
        if seasons:
            assert (row.pop("date"), row.pop("season")) == (str(FIRST_DAY + timedelta(day)), season_on[day])
        assert int(row["demand"]) in past_sales(row["item"], season_on[day])
        ledger.setdefault(row.pop("item"), []).append({name: int(cell) for name, cell in row.items()})
    return ledger


def number(text):
    return Decimal(text.replace(",", "").rstrip("%"))


def audit_books(item, rows, supplier):
    waits = [supplier["lead_days"] + int(late) for late in supplier["days_late"].split()]
    closing, backordered, on_order = rows[0]["opening"], 0, 0
    for today, row in enumerate(rows):
        assert row["opening"] == closing
        late = min(backordered, row["received"])
        assert row["from_shelf"] == min(row["demand"], closing + row["received"] - late)
        assert row["shipped"] == late + row["from_shelf"]
        closing += row["received"] - row["shipped"]
        backordered += row["demand"] - row["shipped"] - row["lost"]
        on_order += row["ordered"] - row["received"]
        assert (closing, backordered, on_order) == (row["closing"], row["backordered"], row["on_order"])
        assert min(row.values()) >= 0 and row["ordered"] % item["case_size"] == 0
        assert row["backordered" if item["shortage"] == "lost" else "lost"] == 0
        assert not row["received"] or any(rows[today - wait]["ordered"] for wait in waits if wait <= today)


def value(order, items):
    return sum(units * item["unit_cost"] for units, item in zip(order, items))


def filled_out(order, spare, items, minimum, season):
    """Adds one case at a time, of the first item that would be back at its reorder point soonest."""
    order = list(order)

    def days_to_sell(i):
        past = past_sales(items[i]["item"], season)
        return (spare[i] + order[i] + items[i]["case_size"]) / Fraction(sum(past), len(past))

    while value(order, items) < minimum:
        soonest = min(range(len(items)), key=days_to_sell)
        order[soonest] += items[soonest]["case_size"]
    return order


def audit_orders(section, supplier, items, books, levels, in_cases):
    """Checks each evening's order against the report's instructions, and returns their kind and
    how many orders were filled out."""
    kind = re.search(r"Recommended: (.*)", section)[1]
    interval = re.search(r"Every (\d+) days(?: from (.*))?, ", section)
    if interval and seasons:
        assert int(interval[1]) <= 56 and interval[2] == str(FIRST_DAY), interval[0]
    elif interval:
        assert interval[2] is None
    fills = 0
    for day in range(DAYS):
        ordered, wanted, spare, is_due = [], [], [], False
        season = season_on[day + supplier["lead_days"]]
        for item, rows, cells in zip(items, books, levels[season]):
            row, level = rows[day], cells[0]
            position = row["closing"] + row["on_order"] - row["ordered"] - row["backordered"]
            goal = cells[1] if kind == "Joint order" else level
            step = item["case_size"] * (cells[1] if kind == "Fixed reorder point" else 1)
            counted = item["case_size"] if in_cases else 1  # any part of this is left out
            units = 0
            while (position + units) // counted < goal:
                units += step
            is_due |= position // counted < level
            assert level % 1 == goal % 1 == 0 and level <= goal
            wanted.append(units)
            spare.append(int(position - level * counted))
            ordered.append(row["ordered"])

        if not is_due or (interval and day % int(interval[1])):
            assert not any(ordered)
        elif value(wanted, items) >= supplier["minimum"]:
            assert ordered == wanted
        elif kind == "Joint order":
            assert ordered == filled_out(wanted, spare, items, supplier["minimum"], season), (supplier, day)
            fills += 1
        else:
            assert not any(ordered)
    return kind, fills


def share_served(rows, left_out, season=ALL_YEAR):
    """Lists whether each unit of demand came from the shelf, in order, and leaves out the first."""
    asked = [(day, unit < row["from_shelf"]) for day, row in enumerate(rows) for unit in range(row["demand"])]
    units = [is_served for day, is_served in asked[left_out:] if season in (ALL_YEAR, season_on[day])]
    return Decimal(100) * sum(units) / len(units)


def audit_figures(section, supplier, items, books, printed):
    for item, rows, cells in zip(items, books, printed):
        served, target, holding = cells[-4:-1]
        share = share_served(rows, left_out=rows[0]["opening"])
        assert served == share.quantize(CENT, ROUND_DOWN) and share >= target == item["target"]
        assert share_served(rows, left_out=0) >= target
        nights = sum(row["closing"] for row in rows)
        assert holding == (item["holding_cost"] * nights / DAYS).quantize(CENT, ROUND_HALF_UP)

    orders = sum(any(rows[day]["ordered"] for rows in books) for day in range(DAYS))
    freight = (Decimal(supplier["freight"]) * orders * 365 / DAYS).quantize(CENT, ROUND_HALF_UP)
    assert freight == sum(cells[-1] for cells in printed)
    values = [sum(row["ordered"] for row in rows) * item["unit_cost"] for item, rows in zip(items, books)]
    for own, cells in zip(values, printed):
        assert abs(cells[-1] - freight * own / sum(values)) < CENT
    cost = freight + sum(cells[-2] for cells in printed)
    totals = re.findall(r"^(?:Fixed|Periodic|Joint).* ([\d,.]+)$", section, re.M)
    assert len(totals) == 3 and cost == min(map(number, totals))
    return cost


def first_table(text, items):
    lines = [re.search(rf"^{item['item']} (.*)", text, re.M)[1] for item in items]
    return [[number(cell) for cell in line.split()] for line in lines]


def audit_seasons(section, supplier, items, books):
    """Checks the service in each season's table, and returns the tables."""
    tables = {}
    for name, starts in seasons.items():
        heading = f"\n\n{name} starts on {starts}. Change to these levels {supplier['lead_days']} day"
        tables[name] = first_table(section[section.index(heading):], items)
        for item, rows, cells in zip(items, books, tables[name]):
            share = share_served(rows, rows[0]["opening"], name)
            assert cells[-1] == share.quantize(CENT, ROUND_DOWN) and share >= item["target"]
    return tables


def audit_shop(*options, fewest_fills=100):
    write("suppliers.csv", suppliers)
    write("items.csv", items)
    write("sales.csv", sales)

    report, ledger = run(*options), read_ledger(options)
    kinds, all_fills, total = set(), 0, 0
    for supplier, section in zip(suppliers, report.split("\n== ")[1:]):
        own = [item for item in items if item["supplier"] == supplier["supplier"]]
        books = [ledger[item["item"]] for item in own]
        printed = first_table(section, own)
        for item, rows in zip(own, books):
            assert len(rows) == DAYS
            audit_books(item, rows, supplier)
        levels = audit_seasons(section, supplier, own, books) or {ALL_YEAR: [cells[1:] for cells in printed]}
        kind, fills = audit_orders(section, supplier, own, books, levels, "--in-cases" in options)
        kinds.add(kind)
        all_fills += fills
        total += audit_figures(section, supplier, own, books, printed)

    assert len(kinds) == 3, kinds
    assert all_fills >= fewest_fills, all_fills
    assert report.endswith(f"come to {total:,} a year.\n")

    # Other terms mostly call for other policies, and those face the same demand on the same days.
    write("suppliers.csv", [dict(supplier, minimum=0, freight=500) for supplier in suppliers])
    changed = 0
    for name, rows in read_ledger(options).items():
        assert [row["demand"] for row in rows] == [row["demand"] for row in ledger[name]]
        changed += [row["ordered"] for row in rows] != [row["ordered"] for row in ledger[name]]
    assert changed > len(items) / 2, changed


rng = random.Random(1)
suppliers = [
    dict(supplier=f"S{n}", lead_days=rng.randint(1, 14), days_late="0 0 1 9",
         minimum=rng.choice([0, 300, 3000]), freight=rng.choice([0, 15, 120]))
    for n in range(24)
]
items = [
    dict(item=f"I{n}", supplier=f"S{n % 24}", case_size=rng.choice([1, 6, 24]),
         unit_cost=Decimal(rng.randint(50, 2000)) / 100, holding_cost=Decimal(rng.randint(1, 50000)) / 10000,
         shortage=rng.choice(["lost", "backorder"]), target=rng.choice([80, 95, 99, 100]))
    for n in range(72)
]
sales = [
    dict(date=date(2026, 3, day), item=item["item"], units=rng.randint(0, 1 + n % 17))
    for n, item in enumerate(items) for day in range(1, 32)
]
seasons, season_on = {}, [ALL_YEAR] * 2 * DAYS
audit_shop()
audit_shop("--in-cases", fewest_fills=50)  # The two suppliers that fill out most get other kinds.

# Now the middle of March sells more, and some items only went on sale after it.
seasons = {"Spring": "03-21", "Winter": "11-15", "Fair": "03-08"}
season_on = [season_of(FIRST_DAY + timedelta(day)) for day in range(2 * DAYS)]
write("seasons.csv", [dict(season=name, starts=starts) for name, starts in seasons.items()])
on_sale_from = {item["item"]: date(2026, 3, rng.choice([1, 1, 1, 12, 22])) for item in items}
items = [dict(item, on_sale_from=on_sale_from[item["item"]]) for item in items]
sales = [
    dict(sale, units=3 * sale["units"] + 1) if season_of(sale["date"]) == "Fair" else sale
    for sale in sales if sale["date"] >= on_sale_from[sale["item"]]
]
audit_shop()
audit_shop("--in-cases")
