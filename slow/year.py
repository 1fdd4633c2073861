#!/usr/bin/env python3
"""Loads a year of a chain's receipts into the built server, and times its reports.

Run it in an empty folder, with the server's path in PROGRAM and a free port in PORT. Its argument
is the number of receipts, which is a million by default.
"""
import itertools
import random
import sys
import time
from concurrent.futures import ThreadPoolExecutor
from datetime import date, timedelta
from pathlib import Path

sys.dont_write_bytecode = True
sys.path.insert(0, str(Path(__file__).resolve().parent.parent / "test"))
from support.service import Service, receipt

RECEIPTS = int(sys.argv[1]) if sys.argv[1:] else 1_000_000
PRODUCTS = [f"sku-{number:05}" for number in range(8_000)]
POPULARITY = list(itertools.accumulate(1 / (place + 3) for place in range(len(PRODUCTS))))
DAYS = [date(2026, 1, 5) + timedelta(n) for n in range(364)]
rng = random.Random(1)


def basket(day):
    products = rng.choices(PRODUCTS, cum_weights=POPULARITY, k=1 + int(rng.expovariate(1 / 4)))
    if rng.random() < 0.01:
        products += ["lead", "collar"]
    if rng.random() < (0.2 if day in DAYS[:14] else 0):
        products += ["chew", "ball"]
    return products + [product for product in ["chew", "ball"] if rng.random() < 0.01]


def timed(label, work):
    started = time.monotonic()
    result = work()
    print(f"{time.monotonic() - started:6.2f} s  {label}", flush=True)
    return result


def load(keys):
    for first in range(0, RECEIPTS, 1_000):
        days = rng.choices(DAYS, k=1_000)
        batch = [receipt(first + at, day, basket(day)) for at, day in enumerate(days)]
        service.call(200, "POST", "/receipts/batch", keys[first // 1_000 % 100], {"receipts": batch})


def promote(name, week, products):
    days = {"first_day": str(DAYS[7 * week]), "last_day": str(DAYS[7 * week + 13])}
    service.put(f"/promotions/{name}", {**days, "products": products})


def put_families(count):
    for family in range(count):
        service.put(f"/families/{family}", {"products": PRODUCTS[family::count]})


def time_by_family(count):
    paths = ["/pairings?by=family", "/comparison?by=family"]
    for path in paths + [f"{path}&separate={PRODUCTS[0]}" for path in paths]:
        started = time.monotonic()
        report = timed(f"{path}, with {count:,} families", lambda: service.get(path))
        assert time.monotonic() - started < 60
        assert report["pairings"][0]["products"] == ["collar", "lead"]


with Service() as service:
    keys = [service.open_store(f"store-{n}", f"region-{n % 10}") for n in range(100)]
    put_families(2_000)
    for week in range(51):
        promote(week, week, rng.sample(PRODUCTS, 400))
    promote("chew", 0, ["chew"])
    timed(f"making and posting {RECEIPTS:,} receipts", lambda: load(keys))

    for path in ["/stores/store-0/pairings", "/pairings", "/pairings?min_count=20", "/comparison"]:
        print("          found", timed(path, lambda: service.get(path))["total"])

    assert service.get("/pairings")["pairings"][0]["products"] == ["collar", "lead"]
    assert service.get("/pairings?verdict=promotion")["pairings"][0]["products"] == ["ball", "chew"]

    # Every other product is drawn by its popularity alone, onto receipts of any size.
    for by in ["product", "family"]:
        assert service.get(f"/pairings?verdict=survives&by={by}")["total"] == 1

    time_by_family(2_000)

    # The registers have to get through while buyers keep the server busy.
    with ThreadPoolExecutor(6) as pool:
        reports = [pool.submit(service.get, "/comparison") for _ in range(6)]
        waits = []
        while not all(report.done() for report in reports):
            started = time.monotonic()
            late = receipt(f"late-{len(waits)}", DAYS[0], ["lead"])
            service.call(201, "POST", "/receipts", keys[0], late)
            waits.append(time.monotonic() - started)
            time.sleep(0.02)
        assert all(report.result()["total"] > 0 for report in reports)
    print(f"{max(waits):6.2f} s  the slowest of {len(waits)} receipts during six comparisons")

    # With a few large families, nearly every triple of them is frequent.
    for family in range(2_000):
        service.call(204, "DELETE", f"/families/{family}", service.office)
    put_families(100)
    time_by_family(100)

    status = Path(f"/proc/{service.process.pid}/status").read_text().splitlines()
    print(*(line for line in status if line.startswith(("VmHWM", "VmRSS"))), sep="\n")
    timed("restarting after a crash", service.crash_and_restart)
    assert service.get("/pairings")["receipts"] == RECEIPTS + len(waits)
