#!/usr/bin/env python3
"""Loads a sales file of the largest size, and reviews it."""
import http.client
import sys

sys.dont_write_bytecode = True
import service

LIMIT = 16 << 20

with service.running():
    service.load("/stores", "store,region", [(s, s % 10) for s in range(1000)])
    service.load("/products", "sku,name,category", [(p, "A product", p % 10) for p in range(800)])
    service.load("/margins", "sku,starts,unit_margin", [(p, "2024-01-01", 1) for p in range(800)])

    file = "week,sku,store,units\n" + "".join(
        f"2024-12-23,{p},{s},1\n" for p in range(800) for s in range(1000))
    file += "\n" * (LIMIT - len(file))
    assert len(file) == LIMIT
    assert service.call("POST", "/sales", file) == (200, {"rows": 800_000})

    # One byte more is refused on its headers alone.
    connection = http.client.HTTPConnection(service.URL.removeprefix("http://"))
    connection.request("POST", "/sales", headers={
        "Authorization": f"Bearer {service.TOKEN}", "Content-Length": str(LIMIT + 1)})
    assert connection.getresponse().status == 413

    service.review("2024-12")
    items = service.every_item("/reviews/latest/new-products")
    assert len(items) == 8000 and all(item["margin"] == 100 for item in items)
