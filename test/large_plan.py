#!/usr/bin/env python3
"""Downloads a plan of many pages, beside more stalled downloads than there are connections."""
import sys

sys.dont_write_bytecode = True
import service

STORES, PRODUCTS = range(10), range(2000)
LONGEST_NAME = "\N{TEACUP WITHOUT HANDLE}" * 500  # The file is 40 MB, far more than a socket holds.

with service.running():
    service.load("/stores", "store,region", [(s, s) for s in STORES])
    service.load("/products", "sku,name,category", [(p, LONGEST_NAME, p % 3) for p in PRODUCTS])
    service.load("/margins", "sku,starts,unit_margin", [(p, "2024-01-01", 1) for p in PRODUCTS])
    service.load("/listings", "sku,store,starts,ends", [(p, s, "2024-01-01", None) for p in PRODUCTS for s in STORES])
    service.load("/sales", "sku,store,week,units", [(p, s, "2024-12-23", p % 7) for p in PRODUCTS for s in STORES])
    service.review("2024-12")

    stalled = [service.open_csv("/reviews/latest/stock.csv") for _ in range(20)]
    fields = ["region", "sku", "name", "class", "units_to_hold"]
    plan = [[str(item[field]) for field in fields] for item in service.every_item("/reviews/latest/stock")]
    assert len(plan) == len(STORES) * len(PRODUCTS)
    for rows in [service.open_csv("/reviews/latest/stock.csv"), stalled[0]]:
        assert [[row[field] for field in fields] for row in rows] == plan
    stalled.clear()
