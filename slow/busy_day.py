#!/usr/bin/env python3
"""Runs reviews of 500,000 rows while other people write. It takes a few minutes.

Set PROGRAM, PORT and URL, and point DATABASE_URL at an empty database. The argument names a day:
overrides_and_listings, keys or everything.
"""
import contextlib
import itertools
import os
import sys
import threading
import time
import uuid
from concurrent.futures import ThreadPoolExecutor
from datetime import date, timedelta

sys.dont_write_bytecode = True
sys.path.insert(0, os.path.join(os.path.dirname(__file__), "..", "test"))
import service

STORES, PRODUCTS = range(10), range(50_000)


class Team:
    """One planner runs the reviews, while another and a lead write. `n` counts a write's repeats."""

    def __init__(self, has_keys):
        self.has_keys = has_keys
        self.reviewer, self.planner, self.lead = map(service.new_user, ["planner", "planner", "lead"])

    def send(self, status, token, method, path, body=None, key=None):
        reply = service.call(method, path, body, token, (key or str(uuid.uuid4())) if self.has_keys else None)
        assert reply[0] == status, (path, reply)
        return reply[1]

    def review(self, month):
        start = time.monotonic()
        saved = self.send(201, self.reviewer, "POST", "/reviews", {"month": month}, key=month)
        print(f"{time.monotonic() - start:7.2f} s  review of {month}", flush=True)
        grid = service.call("GET", f"/reviews/{month}/grid")[1]
        assert sum(cell["products"] for cell in grid["cells"]) == len(STORES) * len(PRODUCTS)
        return saved

    def load(self, path, file):
        self.send(200, self.planner, "POST", path, file)

    def request(self, n, region="r1"):
        wanted = {"sku": f"p{n}", "region": region, "class": "a_steady", "reason": "A contract"}
        return self.send(201, self.planner, "POST", "/overrides", wanted)["id"]

    def approval(self, n):
        self.send(200, self.lead, "POST", f"/overrides/{self.request(n, 'r2')}/approve")

    def listing(self, n):
        self.load("/listings", f"sku,store,starts,ends\np{n},s3,2027-03-01,")

    def sale(self, _):
        self.load("/sales", "week,sku,store,units\n2026-12-28,p7,s3,1")

    def promotion(self, n):
        self.load("/promotions", f"sku,store,starts,ends\np{n},,2027-03-01,2027-03-07")

    def margin(self, n):
        self.load("/margins", f"sku,starts,unit_margin\np{n},2027-03-01,2")

    def name(self, n):
        self.load("/products", f"sku,name,category\np{n},A new name,c{n % 40}")

    def store(self, n):
        self.load("/stores", f"store,region\nnew{n},r1")

    def account(self, _):
        self.send(201, service.TOKEN, "POST", "/accounts", {"name": "Bo", "role": "planner"})

    def target(self, n):
        self.send(204, self.lead, "PUT", "/targets/a_steady", {"service_level": 99, "weeks_of_cover": n % 9})

    def read(self, _):
        assert service.call("GET", "/overrides?limit=1")[0] == 200


@contextlib.contextmanager
def every(seconds, *actions):
    """Starts each action at that interval, whether or not its last one has been answered."""
    is_over, started = threading.Event(), {action: [] for action in actions}

    def timed(action, n):
        start = time.monotonic()
        action(n)
        return time.monotonic() - start

    def keep_starting():
        for n, action in enumerate(itertools.cycle(actions)):
            if is_over.wait(seconds / len(actions)):
                return
            started[action].append(pool.submit(timed, action, n))

    with ThreadPoolExecutor(500) as pool:
        pool.submit(keep_starting)
        try:
            yield
        finally:
            is_over.set()

    for action, calls in started.items():
        print(f"{max(call.result() for call in calls):7.2f} s  slowest {action.__name__} of {len(calls)}")


def overrides_and_listings():
    team = Team(has_keys=False)
    team.review("2020-01")
    with every(2, team.request, team.listing):
        team.review("2020-02")


def keys():
    team = Team(has_keys=True)
    with every(1, team.sale):
        saved = [team.review(f"2020-0{month}") for month in range(1, 9)]
        assert team.review("2020-08") == saved[-1]
    assert len(service.every_item("/reviews")) == 8


def everything():
    team = Team(has_keys=True)
    team.review("2020-01")
    with every(2, team.request, team.listing, team.sale, team.promotion, team.margin, team.name, team.store,
               team.account, team.target, team.approval, team.read):
        team.review("2020-02")


day = {each.__name__: each for each in [overrides_and_listings, keys, everything]}[sys.argv[1]]
with service.running():
    service.load("/stores", "store,region", [(f"s{s}", f"r{s}") for s in STORES])
    service.load("/products", "sku,name,category", [(f"p{p}", "A product", f"c{p % 40}") for p in PRODUCTS])
    service.load("/margins", "sku,starts,unit_margin", [(f"p{p}", "2019-01-01", 1) for p in PRODUCTS])
    service.load("/listings", "sku,store,starts,ends",
                 [(f"p{p}", f"s{s}", "2019-01-01", None) for p in PRODUCTS for s in STORES])
    service.load("/sales", "week,sku,store,units",
                 [(date(2020, 1, 6) + timedelta(weeks=n), "p0", f"s{s}", 3) for n in range(360) for s in STORES])
    day()
