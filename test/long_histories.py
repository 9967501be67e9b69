#!/usr/bin/env python3
"""Gives one product a very long history, which mustn't stop later loads or reviews."""
import sys
from datetime import date, timedelta

sys.dont_write_bytecode = True
import service

STORES = range(1000)


def day(n):
    """Day 0 is the first of the 364 that the review covers."""
    return date(2024, 1, 1) + timedelta(days=n)


with service.running():
    service.load("/stores", "store,region", [(store, "north") for store in STORES])
    service.load("/products", "sku,name,category", [("tea", "Tea", "food")])
    service.load("/listings", "sku,store,starts,ends", [("tea", s, day(0), None) for s in STORES])
    service.load("/margins", "sku,starts,unit_margin", [("tea", day(n), n) for n in range(-1000, 100_000)])
    service.load("/sales", "week,sku,store,units",
                 [(day(7 * week), "tea", store, 1) for week in range(52) for store in STORES])

    service.load("/promotions", "sku,store,starts,ends",
                 [("tea", None, day(-n), day(n % 70)) for n in range(200_000)])

    service.review("2024-12")
    [tea] = service.every_item("/reviews/latest/classes")
    assert tea["margin"] == len(STORES) * sum(7 * week + 6 for week in range(52)), tea
    assert (tea["class"], tea["ordinary_weeks"]) == ("a_steady", 42), tea
