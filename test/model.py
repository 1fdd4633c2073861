#!/usr/bin/env python3
"""Compares the built server's reports with a slow model, which counts every combination directly.

The model is written from SPEC.md, NOTES.md and README.md, and shares nothing with the server.
"""
import itertools
import math
import random
import sys
from collections import Counter, namedtuple
from datetime import date, timedelta
from decimal import Decimal
from fractions import Fraction
from urllib.parse import urlencode

sys.dont_write_bytecode = True
from support.service import Service

REGION_OF = {"york": "north", "york2": "north", "bath": "south", "ely": "east"}
PRODUCTS = ["bag", "ball", "chew", "collar", "hay", "large", "lead", "pump", "small", "tank"]
DAYS = [date(2026, 12, 19) + timedelta(n) for n in range(45)]
VERDICTS = ["survives", "tentative", "inconclusive", "promotion", "popularity", "rare"]

Basket = namedtuple("Basket", "store week kept")


def monday(day):
    return day - timedelta(day.weekday())


def count(baskets, products):
    return sum(set(products) <= basket.kept for basket in baskets)


def by_chance(baskets, one, rest):
    """Adds up a part for each store and week, each rounded down to nine places."""
    total = 0
    for store, week in {(basket.store, basket.week) for basket in baskets}:
        there = [basket for basket in baskets if basket.store == store and basket.week == week]
        part = Fraction(count(there, [one]) * count(there, rest), len(there))
        total += Fraction(math.floor(part * 10**9), 10**9)
    return total


def figures(baskets, combination):
    expected = max(by_chance(baskets, one, set(combination) - {one}) for one in combination)
    together = count(baskets, combination)
    return {
        "receipts": len(baskets),
        "together": together,
        "expected": Decimal(math.floor(expected * 100 + Fraction(1, 2))) / 100,
        "lift": Decimal(math.floor(together / expected * 100)) / 100 if expected else None,
    }


def rank(finding):
    would_survive = finding["verdict"] in ("survives", "tentative")
    shown = finding["ordinary_weeks" if would_survive else "all_weeks"]
    return VERDICTS.index(finding["verdict"]), shown["expected"] - shown["together"]


class Model:
    def __init__(self):
        self.receipts = {}  # (store, id): (day, the units that the customer still has)
        self.families = {}
        self.promotions = {}  # id: (its days, its products or None)

    def baskets(self, stores, first, last):
        return [
            Basket(store, monday(day), set(+units))
            for (store, _), (day, units) in self.receipts.items()
            if store in stores and first <= day <= last and +units
        ]

    def finding(self, baskets, combination, min_count, min_lift, min_margin):
        promotional = {
            monday(day)
            for days, products in self.promotions.values()
            if products is None or set(products) & set(combination)
            for day in days
        }
        every = figures(baskets, combination)
        left = [basket for basket in baskets if basket.week not in promotional]
        ordinary = figures(left, combination)
        beats, still_beats = ((shown["lift"] or 0) >= min_lift for shown in (every, ordinary))
        if every["together"] < min_count:
            verdict = "rare"
        elif still_beats and ordinary["together"] >= min_count:
            excess = ordinary["together"] - ordinary["expected"]
            has_margin = excess**2 >= min_margin**2 * ordinary["together"]
            verdict = "survives" if has_margin else "tentative"
        elif not beats:
            verdict = "popularity"
        else:
            verdict = "inconclusive" if still_beats or not ordinary["receipts"] else "promotion"
        if verdict == "promotion" and any(count(left, [one]) == 0 for one in combination):
            verdict = "inconclusive"
        return {"verdict": verdict, "all_weeks": every, "ordinary_weeks": ordinary}

    def rows(self, groups, *thresholds):
        """Returns each listed combination with its finding in each group, in a report's order."""
        rows = []
        for size in (2, 3):
            for products in itertools.combinations(PRODUCTS, size):
                if any(len(set(family) & set(products)) > 1 for family in self.families.values()):
                    continue
                findings = [self.finding(baskets, products, *thresholds) for baskets in groups]
                if any(finding["verdict"] != "rare" for finding in findings):
                    rows.append((list(products), findings))
        return sorted(rows, key=lambda row: (min(map(rank, row[1])), row[0]))


def trade(service, keys, model, rng, round_number):
    def lines(products):
        return [{"product": product, "quantity": 1} for product in products]

    for number in range(40):
        store, day = rng.choice(list(keys)), rng.choice(DAYS)
        products = rng.choices(PRODUCTS, weights=[6] + [1] * 9, k=rng.randint(1, 4))
        products += rng.choice([[], [], ["lead", "collar"], ["tank", "pump", "small"]])
        form = {"id": f"{round_number}-{number}", "date": str(day), "items": lines(products)}
        service.call(201, "POST", "/receipts", keys[store], form)
        service.call(200, "POST", "/receipts", keys[store], form)
        model.receipts[store, form["id"]] = (day, Counter(products))

    for number in range(20):
        (store, sale), (_, units) = rng.choice(list(model.receipts.items()))
        back = Counter(rng.choices(list(units), k=rng.randint(1, 2)))
        fits = all(count <= units[product] for product, count in back.items())
        form = {"id": f"{round_number}-{number}", "receipt": sale, "sold_at": store}
        form["items"] = lines(back.elements())
        service.call(201 if fits else 409, "POST", "/returns", rng.choice(list(keys.values())), form)
        if fits:
            units.subtract(back)


def maintain(service, model, rng):
    name = rng.choice("ab")
    taken = [p for other, family in model.families.items() if other != name for p in family]
    model.families[name] = rng.sample([p for p in PRODUCTS if p not in taken], rng.randint(1, 3))
    service.put(f"/families/{name}", {"products": model.families[name]})

    name, start = rng.choice("abc"), rng.randrange(len(DAYS))
    days = DAYS[start : start + rng.randint(1, 16)]
    products = rng.sample(PRODUCTS, 2) if rng.random() < 0.75 else None
    model.promotions[name] = (days, products)
    form = {"first_day": str(days[0]), "last_day": str(days[-1]), "products": products}
    service.put(f"/promotions/{name}", form)


def narrow(rng, rows):
    """Returns a query with some filters and a page, how many rows pass, and that page's products."""
    choices = {"size": [2, 3], "product": PRODUCTS, "verdict": VERDICTS}
    wanted = {name: rng.choice(values) for name, values in choices.items() if rng.random() < 0.5}
    passing = []
    for products, findings in rows:
        verdicts = [wanted["verdict"]] if "verdict" in wanted else VERDICTS
        ranks = [rank(finding) for finding in findings if finding["verdict"] in verdicts]
        has_product = "product" not in wanted or wanted["product"] in products
        if ranks and has_product and wanted.get("size", len(products)) == len(products):
            passing.append((min(ranks), products))

    offset, limit = rng.randint(0, 3), rng.randint(1, 8)
    page = [products for _, products in sorted(passing)[offset : offset + limit]]
    return urlencode({**wanted, "offset": offset, "limit": limit}), len(passing), page


def compare_pages(service, path, rows):
    rng = random.Random(path)
    for _ in range(5):
        query, total, page = narrow(rng, rows)
        report = service.get(f"{path}&{query}")
        listed = [pairing["products"] for pairing in report["pairings"]]
        assert (report["total"], listed) == (total, page), f"{path}&{query}"


def compare(service, model, rng, seen, options="", min_margin=0):
    first, last = rng.choice(DAYS[:12]), rng.choice(DAYS[-20:])
    thresholds = rng.randint(1, 5), Decimal(rng.choice(["1.01", "1.5", "2"])), min_margin
    query = f"from={first}&to={last}&min_count={thresholds[0]}&min_lift={thresholds[1]}{options}"
    regions = sorted(set(REGION_OF.values()))
    stores_of = {name: [s for s in REGION_OF if REGION_OF[s] == name] for name in regions}

    scopes = {
        "/stores/york/pairings?": ["york"],
        "/pairings?region=north&": stores_of["north"],
        "/pairings?": list(REGION_OF),
    }
    for path, stores in scopes.items():
        rows = model.rows([model.baskets(stores, first, last)], *thresholds)
        expected = [{"products": products, **finding} for products, (finding,) in rows]
        assert service.get(f"{path}{query}&limit=1000")["pairings"] == expected, path + query
        compare_pages(service, path + query, rows)

    rows = model.rows([model.baskets(stores_of[name], first, last) for name in regions], *thresholds)
    expected = [
        {"products": products, "regions": [{"region": r, **f} for r, f in zip(regions, findings)]}
        for products, findings in rows
    ]
    assert service.get(f"/comparison?{query}&limit=1000")["pairings"] == expected, query
    compare_pages(service, "/comparison?" + query, rows)
    seen.update((len(products), f["verdict"]) for products, findings in rows for f in findings)


with Service() as service:
    rng, model, seen = random.Random(1), Model(), set()
    keys = {store: service.open_store(store, region) for store, region in REGION_OF.items()}
    for round_number in range(15):
        trade(service, keys, model, rng, round_number)
        maintain(service, model, rng)
        if round_number % 5 == 4:
            service.crash_and_restart()
        compare(service, model, rng, seen)
        margin, other_rng = round_number % 4, random.Random(round_number)
        compare(service, model, other_rng, seen, f"&min_margin={margin}", margin)

    assert seen == set(itertools.product((2, 3), VERDICTS)), f"only reached {seen}"
