#!/usr/bin/env python3
"""Times a year of a large retailer's data. It takes several minutes.

Set PROGRAM, PORT and URL, and point DATABASE_URL at an empty database. The optional arguments are
the numbers of stores, regions (two or more) and products.
"""
import itertools
import os
import random
import sys
import threading
import time
from concurrent.futures import ThreadPoolExecutor
from datetime import date, timedelta

sys.dont_write_bytecode = True
sys.path.insert(0, os.path.join(os.path.dirname(__file__), "..", "test"))
import service

stores, regions, products = map(int, sys.argv[1:] or [100, 10, 2000])
weeks = [date(2024, 1, 1) + timedelta(weeks=n) for n in range(60)]
rng = random.Random(1)


def timed(name, work):
    start = time.monotonic()
    result = work()
    print(f"{time.monotonic() - start:7.2f} s  {name}", flush=True)
    return result


def load_in_files(path, header, rows):
    while part := list(itertools.islice(rows, 500_000)):
        service.load(path, header, part)


def every_pair():
    return ((f"p{p}", f"s{s}") for p in range(products) for s in range(stores))


def override_some(lead):
    """Overrides one row in a hundred to the class that it has, so that most of them end by themselves."""
    for row in service.every_item("/reviews/latest/classes")[::100]:
        service.approved_override(lead, until_qualified=True, **{key: row[key] for key in ["sku", "region", "class"]})


def review_among_approvals(month, lead):
    """They mustn't make it start again, since a large review would then never be saved."""
    is_saved = threading.Event()

    def approve():
        while not is_saved.wait(0.1):
            service.approved_override(lead, sku="p1", region="r0", until_qualified=True, **{"class": "a_occasional"})

    with ThreadPoolExecutor() as pool:
        approvals = pool.submit(approve)
        try:
            service.review(month)
        finally:
            is_saved.set()
        approvals.result()


with service.running() as server:
    service.load("/stores", "store,region", [(f"s{s}", f"r{s % regions}") for s in range(stores)])
    service.load("/products", "sku,name,category", [(f"p{p}", "A product", f"c{p % 40}") for p in range(products)])
    service.load("/margins", "sku,starts,unit_margin", [(f"p{p}", weeks[0], 1 + p % 97) for p in range(products)])
    service.load("/promotions", "sku,store,starts,ends",
                 [(f"p{p}", None, week, week) for p in range(products) for week in rng.sample(weeks, 6)])
    timed("listings", lambda: load_in_files(
        "/listings", "sku,store,starts,ends", (pair + (weeks[0], None) for pair in every_pair())))
    timed(f"{len(weeks) * stores * products:,} sales", lambda: load_in_files(
        "/sales", "sku,store,week,units",
        (pair + (week, rng.getrandbits(4)) for week in map(str, weeks) for pair in every_pair())))

    # One product in a hundred is dropped in January, and so is discontinued in the last review.
    dropped = range(0, products, 100)
    load_in_files("/listings", "sku,store,starts,ends",
                  ((f"p{p}", f"s{s}", weeks[0], "2025-01-01") for p in dropped for s in range(stores)))

    lead = service.new_user("lead")

    # One region is merged into another before the last review.
    for month, regions_left in [("2024-12", regions), ("2025-01", regions), ("2025-02", regions - 1)]:
        service.load("/stores", "store,region", [(f"s{s}", f"r{s % regions % regions_left}") for s in range(stores)])
        if month == "2025-01":
            override_some(lead)
            timed(f"review of {month}, among approvals", lambda: review_among_approvals(month, lead))
            ended = [each for each in service.every_item("/overrides") if each["status"] == "ended"]
            assert sum(each["ended_by"] is None for each in ended) > regions * products / 200
        else:
            timed(f"review of {month}", lambda: service.review(month))
        for report in ["classes", "classes?pending=true", "classes?sku=p7", "movements", "discontinued", "stock", "grid"]:
            status, reply = timed(report, lambda: service.call("GET", f"/reviews/latest/{report}"))
            assert status == 200, reply
        assert reply["discontinued"] == (regions_left * len(dropped) if month == "2025-02" else 0)
        classed = regions_left * products - reply["discontinued"]
        assert sum(cell["products"] for cell in reply["cells"]) == classed
        assert timed("stock.csv", lambda: sum(1 for _ in service.open_csv("/reviews/latest/stock.csv"))) == classed
        moves = timed("every page of movements", lambda: service.every_item("/reviews/latest/movements"))
        assert sum(move["cause"] == "region_closed" for move in moves) == (regions - regions_left) * products
        assert sum(move["cause"] == "discontinued" for move in moves) == reply["discontinued"]

    items = timed("every page of classes", lambda: service.every_item("/reviews/latest/classes"))
    assert len(items) == classed
    with open(f"/proc/{server.pid}/status") as status:
        print(next(line for line in status if line.startswith("VmHWM")), end="")
