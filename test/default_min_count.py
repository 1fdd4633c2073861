#!/usr/bin/env python3
"""Checks that a comparison's default min_count comes from all of its regions' receipts together.

It takes 50,000 receipts to move the default, which is too many for a test on a simulated server.
"""
import sys
from decimal import Decimal

sys.dont_write_bytecode = True
from support.service import Service, receipt

DAY = "2027-01-04"


def sell(service, key, name, times, products):
    service.post_receipts(key, [receipt(f"{name}-{n}", DAY, products) for n in range(times)])


def compare(service):
    comparison = service.get("/comparison")
    (pairing,) = comparison["pairings"]
    assert pairing["products"] == ["a", "b"]
    verdicts = {shown["region"]: shown["verdict"] for shown in pairing["regions"]}
    return comparison["min_count"], verdicts


with Service() as service:
    york, hull = service.open_store("york", "north"), service.open_store("hull", "south")
    for key, pairs, hay in [(york, 5, 5), (hull, 6, 49_984)]:
        sell(service, key, "pair", pairs, ["a", "b"])
        sell(service, key, "hay", hay, ["hay"])
    assert compare(service) == (5, {"north": "survives", "south": "survives"})

    sell(service, hull, "last", 1, ["hay"])
    assert compare(service) == (6, {"north": "rare", "south": "survives"})

    # The north's own report has a default of its own.
    shown = {"receipts": 10, "together": 5, "expected": Decimal("2.50"), "lift": Decimal("2.00")}
    assert service.get("/pairings?region=north")["pairings"] == [
        {"products": ["a", "b"], "verdict": "survives", "all_weeks": shown, "ordinary_weeks": shown}
    ]
