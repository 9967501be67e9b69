#!/usr/bin/env python3
"""Runs eight reviews of a random retailer, and compares them with a slow model in exact fractions."""
import calendar
import math
import random
import sys
from collections import defaultdict, namedtuple
from datetime import date, timedelta
from fractions import Fraction

sys.dont_write_bytecode = True
import service

rng = random.Random(1)
WEEKS = [date(2024, 1, 1) + timedelta(weeks=n) for n in range(88)]
GRADES = ["steady", "variable", "occasional"]
Row = namedtuple("Row", "held qualified cents weeks ranking_cents stores hundredths")


def some_day():
    return WEEKS[0] + timedelta(days=rng.randrange(7 * len(WEEKS)))


# The stores that sell nothing are there so that a review reads the products in several batches.
region_of = {f"s{n}": ["north", "south", "west"][n % 3] for n in range(1000)}
stores = list(region_of)[:9]
western = [store for store in region_of if region_of[store] == "west"]
category_of = {f"p{n}": ["food", "home"][n % 2] for n in range(70)}
margins, listings, promotions, sales = {}, defaultdict(list), defaultdict(list), {}
unreported = {(rng.choice(stores), rng.choice(WEEKS)) for _ in range(30)}

for sku in category_of:
    margins[sku] = {WEEKS[0]: rng.randrange(-50, 400), some_day(): rng.randrange(-50, 400)}
    launch = rng.choice([WEEKS[0], some_day()])
    rate, spread, idle = rng.choice([1, 5, 40]), rng.uniform(0, 2), rng.choice([0, 0, 0.3, 0.6])
    for store in rng.sample(stores, rng.randrange(1, 10)):
        gap = launch + timedelta(days=rng.randrange(500))
        listings[sku, store] = [(launch, gap), (gap + timedelta(days=rng.choice([1, 3, 90, 900])), None)]
        for week in WEEKS:
            if week >= launch - timedelta(days=20) and (store, week) not in unreported:
                if rng.random() >= idle:
                    sales[sku, store, week] = round(rate * rng.uniform(1 - spread, 1 + spread))
    for start in sorted({some_day() for _ in range(rng.randrange(8))}):
        length = timedelta(days=rng.choice([0, 6, 20, 20, 400]))
        promotions[sku, rng.choice([None, rng.choice(stores)])].append((start, start + length))

# These sell less evenly while one store in each region promotes them.
for sku in [f"local{n}" for n in range(10)]:
    category_of[sku], margins[sku] = "drink", {WEEKS[0]: rng.randrange(1, 400)}
    start, spread = rng.choice(WEEKS[10:50]), rng.choice([2, 8])
    for store in stores[:6]:
        listings[sku, store] = [(WEEKS[0], None)]
        for week in WEEKS:
            if (store, week) not in unreported:
                swing = spread if week < start else rng.randrange(5, 13)
                sales[sku, store, week] = 10 + rng.choice([-swing, swing])
    for store in stores[:3]:
        promotions[sku, store].append((start, WEEKS[-1]))

reported = {(store, week) for _, store, week in sales}
steadied = set()  # Where the model used the second measure.


def within(day, periods):
    return any(start <= day and (end is None or day <= end) for start, end in periods)


def days_of(week):
    return [week + timedelta(days=n) for n in range(7)]


def is_promoted(sku, store, week):
    offers = promotions.get((sku, store), []) + promotions.get((sku, None), [])
    return any(within(day, offers) for day in days_of(week))


def is_on_shelf(sku, store, week):
    is_carried = all(within(day, listings.get((sku, store), [])) for day in days_of(week))
    return (store, week) in reported and is_carried


def measure(sku, stockists, window, promotes):
    """Returns the grade, if there is one, and the number of weeks that it rests on."""
    sold, usual = defaultdict(int), defaultdict(int)
    for store in stockists:
        units = {w: max(sales.get((sku, store, w), 0), 0)
                 for w in window if is_on_shelf(sku, store, w) and not promotes(store, w)}
        for week in units:
            sold[week] += units[week]
            usual[week] += Fraction(sum(units.values()), len(units))
    if any(sold.values()):
        weeks = sum(usual[w] > 0 for w in sold)
    else:
        weeks = sum(not any(promotes(store, w) for store in stockists) for w in sold)
    if weeks < 8:
        return None, weeks
    if not any(sold.values()) or sum(usual[w] for w in sold if sold[w] == 0) > sum(usual.values()) / 4:
        return "occasional", weeks
    variance = sum((sold[w] - usual[w]) ** 2 for w in sold) / sum(u * u for u in usual.values())
    return "steady" if variance <= Fraction(1, 4) else "variable", weeks


def demand(sku, region_stores, window):
    stockists = [store for store in region_stores
                 if any(start <= days_of(window[-1])[6] for start, _ in listings.get((sku, store), []))
                 or any(sales.get((sku, store, w)) for w in window)]
    promoted = {w for w in window if any(is_promoted(sku, store, w) for store in stockists)}
    first = measure(sku, stockists, window, lambda store, w: is_promoted(sku, store, w))
    second = measure(sku, stockists, window, lambda _, w: w in promoted)
    if first[0] and second[0] and GRADES.index(second[0]) < GRADES.index(first[0]):
        steadied.add((sku, window[0]))
        return second
    return first


def cents(sku, region_stores, window):
    def unit(week):
        return margins[sku][max(day for day in margins[sku] if day <= week + timedelta(days=6))]
    return sum(sales.get((sku, store, w), 0) * unit(w) for store in region_stores for w in window)


def scaled(margin, sku, region_stores, window):
    if margin == 0:
        return 0
    loaded = [w for w in window if any((store, w) in reported for store in region_stores)]
    launch = min([start for store in region_stores for start, _ in listings.get((sku, store), [])]
                 + [w for store in region_stores for w in window if sales.get((sku, store, w))])
    return int(margin * min(Fraction(len(loaded), sum(days_of(w)[6] >= launch for w in loaded)), 4))


def band(margin, rivals):
    if margin <= 0:
        return "c"
    ahead = Fraction(sum(m for m in rivals if m > margin), sum(m for m in rivals if m > 0))
    return "a" if ahead < Fraction(80, 100) else "b" if ahead < Fraction(95, 100) else "c"


def carriers(sku, region_stores, day):
    return [store for store in region_stores if within(day, listings.get((sku, store), []))]


def weekly_hundredths(sku, carrying, window):
    if not carrying:
        return 0
    counted = [[max(sales.get((sku, store, w), 0), 0)
                for w in window if is_on_shelf(sku, store, w) and not is_promoted(sku, store, w)]
               for store in carrying]
    usual = [Fraction(sum(units), len(units)) for units in counted if units]
    if not usual:
        return None
    total = sum(usual) + counted.count([]) * sum(usual) / len(usual)
    return math.floor(100 * total + Fraction(1, 2))


def plan(row, targets):
    target = targets[row.held]
    demand = units = None
    if row.hundredths is not None:
        demand = row.hundredths / 100
        units = math.ceil(Fraction(row.hundredths, 100) * Fraction(str(target["weeks_of_cover"])))
    return (row.held, row.stores, demand, target["service_level"], target["weeks_of_cover"], units)


def model_review(month, last, last_gone):
    """Returns a Row for each established SKU and region, the new ones and the discontinued ones."""
    month_end = date(2025, month, calendar.monthrange(2025, month)[1])
    window = [w for w in WEEKS if w + timedelta(days=6) <= month_end][-52:]
    end = window[-1] + timedelta(days=6)
    standings, new, gone = {}, set(), set()
    for region in set(region_of.values()):
        here = [store for store in stores if region_of[store] == region]
        earned = {}
        for sku in category_of:
            starts = [s for store in here for s, _ in listings.get((sku, store), []) if s <= end]
            was = last.get((sku, region))
            if was or (sku, region) in last_gone or starts and (end - min(starts)).days + 1 >= 91:
                if not carriers(sku, here, end) and (was is None or was.stores == 0):
                    gone.add((sku, region))
                else:
                    earned[sku] = cents(sku, here, window)
            elif starts or any(sales.get((sku, store, w)) for store in here for w in window):
                new.add((sku, region))
        ranking = {sku: scaled(margin, sku, here, window) for sku, margin in earned.items()}
        for sku, margin in earned.items():
            held, before, *_ = last.get((sku, region), (None, None))
            rivals = [m for other, m in ranking.items() if category_of[other] == category_of[sku]]
            grade, weeks = demand(sku, here, window)
            steadiness = grade or (held[2:] if held else "steady")
            qualified = f"{band(ranking[sku], rivals)}_{steadiness}"
            if held is None or qualified == before:
                held = qualified
            carrying = carriers(sku, here, end)
            standings[sku, region] = Row(held, qualified, margin, weeks, ranking[sku], len(carrying),
                                         weekly_hundredths(sku, carrying, window))
    return standings, new, gone


def fetch(month, report, fields):
    items = service.every_item(f"/reviews/2025-{month:02}/{report}")
    found = {(item["sku"], item["region"]): fields(item) for item in items}
    assert len(found) == len(items), "a product is listed twice in a region"
    return found


with service.running():
    service.load("/stores", "store,region", region_of.items())
    service.load("/products", "sku,name,category", [(s, s, c) for s, c in category_of.items()])
    service.load("/margins", "sku,starts,unit_margin",
                 [(sku, day, f"{m / 100:.2f}") for sku in margins for day, m in margins[sku].items()])
    for path, periods in [("/listings", listings), ("/promotions", promotions)]:
        service.load(path, "sku,store,starts,ends", [key + p for key in periods for p in periods[key]])
    service.load("/sales", "sku,store,week,units", [key + (units,) for key, units in sales.items()])

    targets = {each["class"]: each["target"] for each in service.every_item("/targets")}
    last, classes_seen, requalified, held_back = {}, set(), 0, 0
    gone, dropped, returned = set(), 0, 0
    for month in range(1, 9):
        # The west is merged into the south for two reviews.
        if month in (4, 6):
            region_of.update((store, "south" if month == 4 else "west") for store in western)
            service.load("/stores", "store,region", region_of.items())

        service.review(f"2025-{month:02}")
        last_gone = gone
        standings, new, gone = model_review(month, last, last_gone)
        moves = {key: (last[key][0] if key in last else None, now[0])
                 for key, now in standings.items() if key not in last or last[key][0] != now[0]}
        moves |= {key: (was[0], None) for key, was in last.items() if key[1] not in region_of.values()}
        moves |= {key: (last[key].held, None) for key in gone if key in last}
        found = fetch(month, "classes", lambda i: (
            i["class"], i["qualified"], round(i["margin"] * 100), i["ordinary_weeks"],
            round(i["ranking_margin"] * 100), i["stores"]))
        expected = {key: row[:-1] for key, row in standings.items()}
        assert found == expected, (month, set(found.items()) ^ set(expected.items()))
        found = fetch(month, "stock", lambda i: tuple(i.values())[4:])
        expected = {key: plan(row, targets) for key, row in standings.items()}
        assert found == expected, (month, set(found.items()) ^ set(expected.items()))
        assert set(fetch(month, "new-products", lambda _: None)) == new, month
        assert set(fetch(month, "discontinued", lambda _: None)) == gone, month
        assert fetch(month, "movements", lambda i: (i["from_class"], i["to_class"])) == moves, month
        for cell in service.call("GET", "/reviews/latest/grid")[1]["cells"]:
            members = [margin for held, _, margin, *_ in standings.values() if held == cell["class"]]
            assert (cell["products"], round(cell["margin"] * 100)) == (len(members), sum(members))

        classes_seen |= {held for held, *_ in standings.values()}
        requalified += sum(None not in move for move in moves.values())
        held_back += sum(held != qualified for held, qualified, *_ in standings.values())
        dropped += len(gone & set(last))
        returned += len(last_gone & set(standings))
        last = standings

    # The data has to be varied enough for the comparison to mean something.
    assert len(classes_seen) == 9 and requalified > 20 and held_back > 20, (classes_seen, requalified)
    assert len(steadied) > 5, steadied
    assert dropped > 5 and returned > 1, (dropped, returned)
