#!/usr/bin/env python3
"""Compares the built server's reports with a slow model, which counts every combination directly.

The model is written from SPEC.md, NOTES.md and README.md, and shares nothing with the server.
"""
import itertools
import math
import random
import sys
from collections import Counter, namedtuple
from datetime import date, timedelta
from decimal import Decimal
from fractions import Fraction
from urllib.parse import urlencode

sys.dont_write_bytecode = True
from support.service import Service

REGION_OF = {"york": "north", "york2": "north", "bath": "south", "ely": "east"}
PRODUCTS = ["bag", "ball", "chew", "collar", "hay", "large", "lead", "net", "pump", "small", "tank"]
DAYS = [date(2026, 12, 19) + timedelta(n) for n in range(45)]
VERDICTS = ["survives", "tentative", "inconclusive", "promotion", "popularity", "rare"]

Basket = namedtuple("Basket", "stratum week kept")  # A stratum is a store, week and size class.
Member = namedtuple("Member", "shown_in code")  # It's shown in "families" or in "products".
Grouping = namedtuple("Grouping", "by separate")


def monday(day):
    return day - timedelta(day.weekday())


def size_class(products):
    return "small" if len(products) <= 4 else "medium" if len(products) <= 9 else "large"


def count(baskets, members):
    wanted = set(members)
    return sum(wanted <= basket.kept for basket in baskets)


def by_chance(baskets, everyone, one, rest):
    """Adds up a part for each stratum, each rounded down to nine places."""
    with_one = Counter(basket.stratum for basket in baskets if one in basket.kept)
    with_rest = Counter(basket.stratum for basket in baskets if rest <= basket.kept)
    parts = (with_one[at] * with_rest[at] * 10**9 // everyone[at] for at in with_rest)
    return Fraction(sum(parts), 10**9)


def figures(baskets, combination):
    everyone = Counter(basket.stratum for basket in baskets)
    expected = max(by_chance(baskets, everyone, one, set(combination) - {one}) for one in combination)
    together = count(baskets, combination)
    return {
        "receipts": len(baskets),
        "together": together,
        "expected": Decimal(math.floor(expected * 100 + Fraction(1, 2))) / 100,
        "lift": Decimal(math.floor(together / expected * 100)) / 100 if expected else None,
    }


def rank(finding):
    would_survive = finding["verdict"] in ("survives", "tentative")
    shown = finding["ordinary_weeks" if would_survive else "all_weeks"]
    return VERDICTS.index(finding["verdict"]), shown["expected"] - shown["together"]


def codes(members, by):
    lists = ["families", "products"] if by == "family" else ["products"]
    return {name: sorted(code for shown_in, code in members if shown_in == name) for name in lists}


def place(members, findings):
    return min(map(rank, findings)), *codes(members, "family").values()


class Model:
    def __init__(self):
        self.receipts = {}  # (store, id): (day, the units that the customer still has)
        self.families = {}
        self.promotions = {}  # id: (its days, its products or None)

    def member_of(self, product, grouping):
        for name, products in self.families.items():
            if grouping.by == "family" and product in products and product != grouping.separate:
                return Member("families", name)
        return Member("products", product)

    def products_in(self, member):
        return self.families[member.code] if member.shown_in == "families" else [member.code]

    def is_of_family(self, member, name):
        return any(product in self.families[name] for product in self.products_in(member))

    def goes_by(self, member, grouping):
        apart = {grouping.separate} if member.shown_in == "families" else set()
        return set(self.products_in(member)) - apart

    def baskets(self, stores, first, last, grouping):
        return [
            Basket(
                stratum=(store, monday(day), size_class(kept)),
                week=monday(day),
                kept={self.member_of(product, grouping) for product in kept},
            )
            for (store, _), (day, units) in self.receipts.items()
            if store in stores and first <= day <= last and (kept := +units)
        ]

    def finding(self, baskets, combination, grouping, min_count, min_lift, min_margin):
        own = {product for member in combination for product in self.goes_by(member, grouping)}
        promotional = {
            monday(day)
            for days, products in self.promotions.values()
            if products is None or set(products) & own
            for day in days
        }
        every = figures(baskets, combination)
        left = [basket for basket in baskets if basket.week not in promotional]
        ordinary = figures(left, combination)
        beats, still_beats = ((shown["lift"] or 0) >= min_lift for shown in (every, ordinary))
        if every["together"] < min_count:
            verdict = "rare"
        elif still_beats and ordinary["together"] >= min_count:
            excess = ordinary["together"] - ordinary["expected"]
            has_margin = excess**2 >= min_margin**2 * ordinary["together"]
            verdict = "survives" if has_margin else "tentative"
        elif not beats:
            verdict = "popularity"
        elif still_beats or any(count(left, [one]) == 0 for one in combination):
            verdict = "inconclusive"
        else:
            verdict = "promotion"
        return {"verdict": verdict, "all_weeks": every, "ordinary_weeks": ordinary}

    def rows(self, groups, grouping, *thresholds):
        """Returns each listed combination with its finding in each group, in a report's order."""
        rows, all_members = [], {self.member_of(product, grouping) for product in PRODUCTS}
        for size in (2, 3):
            for members in itertools.combinations(all_members, size):
                if any(sum(self.is_of_family(m, f) for m in members) > 1 for f in self.families):
                    continue
                findings = [self.finding(group, members, grouping, *thresholds) for group in groups]
                if any(finding["verdict"] != "rare" for finding in findings):
                    rows.append((members, findings))
        return sorted(rows, key=lambda row: place(*row))


def trade(service, keys, model, rng, round_number):
    def lines(products):
        return [{"product": product, "quantity": 1} for product in products]

    for number in range(40):
        store, day = rng.choice(list(keys)), rng.choice(DAYS)
        products = rng.choices(PRODUCTS, weights=[6] + [1] * 10, k=rng.randint(1, 4))
        products += rng.choice([[], [], ["lead", "collar"], ["tank", "pump", "small"]])
        if rng.random() < 0.15:
            products += rng.sample(PRODUCTS, rng.randint(8, 10))
        form = {"id": f"{round_number}-{number}", "date": str(day), "items": lines(products)}
        service.call(201, "POST", "/receipts", keys[store], form)
        service.call(200, "POST", "/receipts", keys[store], form)
        model.receipts[store, form["id"]] = (day, Counter(products))

    for number in range(20):
        (store, sale), (_, units) = rng.choice(list(model.receipts.items()))
        back = Counter(rng.choices(list(units), k=rng.randint(1, 2)))
        fits = all(count <= units[product] for product, count in back.items())
        form = {"id": f"{round_number}-{number}", "receipt": sale, "sold_at": store}
        form["items"] = lines(back.elements())
        service.call(201 if fits else 409, "POST", "/returns", rng.choice(list(keys.values())), form)
        if fits:
            units.subtract(back)


def maintain(service, model, rng):
    name = rng.choice(["hay", "food"])  # One has the code of a product.
    taken = [p for other, family in model.families.items() if other != name for p in family]
    model.families[name] = rng.sample([p for p in PRODUCTS if p not in taken], rng.randint(1, 3))
    service.put(f"/families/{name}", {"products": model.families[name]})

    name, start = rng.choice("abc"), rng.randrange(len(DAYS))
    days = DAYS[start : start + rng.randint(1, 16)]
    products = rng.sample(PRODUCTS, 2) if rng.random() < 0.75 else None
    form = {"first_day": str(days[0]), "last_day": str(days[-1]), "products": products}
    only_families = set(model.families).difference(*model.families.values())
    if only_families.intersection(products or []):
        assert service.put(f"/promotions/{name}", form, 400)["field"] == "products"
    else:
        service.put(f"/promotions/{name}", form)
        model.promotions[name] = (days, products)


def narrow(rng, model, grouping, rows):
    """Returns a query with some filters and a page, and the positions of the rows that pass."""
    choices = dict(size=[2, 3], product=PRODUCTS, family=list(model.families), verdict=VERDICTS)
    wanted = {name: rng.choice(values) for name, values in choices.items() if rng.random() < 0.4}
    passing = []
    for at, (members, findings) in enumerate(rows):
        verdicts = [wanted["verdict"]] if "verdict" in wanted else VERDICTS
        kept = [finding for finding in findings if finding["verdict"] in verdicts]
        if "product" in wanted and model.member_of(wanted["product"], grouping) not in members:
            continue
        if "family" in wanted and not any(model.is_of_family(m, wanted["family"]) for m in members):
            continue
        if kept and wanted.get("size", len(members)) == len(members):
            passing.append((place(members, kept), at))

    page = {"offset": rng.randint(0, 3), "limit": rng.randint(1, 8)}
    return {**wanted, **page}, [at for _, at in sorted(passing)]


def compare_pages(service, path, model, grouping, rows, expected):
    assert service.get(f"{path}&limit=1000")["pairings"] == expected, path
    rng = random.Random(path)
    for _ in range(10):
        query, passing = narrow(rng, model, grouping, rows)
        report = service.get(f"{path}&{urlencode(query)}")
        page = [expected[at] for at in passing[query["offset"] :][: query["limit"]]]
        assert (report["total"], report["pairings"]) == (len(passing), page), (path, query)


def compare(service, model, rng, seen, **options):
    by = options.get("by", "product")
    grouping = Grouping(by, options.get("separate"))
    min_margin = options.get("min_margin", 3 if by == "family" else 0)
    first, last = rng.choice(DAYS[:12]), rng.choice(DAYS[-20:])
    thresholds = rng.randint(1, 5), Decimal(rng.choice(["1.01", "1.5", "2"])), min_margin
    asked = {"from": first, "to": last, "min_count": thresholds[0], "min_lift": thresholds[1]}
    query = urlencode({**asked, **options})
    regions = sorted(set(REGION_OF.values()))
    stores_of = {name: [s for s in REGION_OF if REGION_OF[s] == name] for name in regions}

    scopes = {
        "/stores/york/pairings?": ["york"],
        "/pairings?region=north&": stores_of["north"],
        "/pairings?": list(REGION_OF),
    }
    for path, stores in scopes.items():
        rows = model.rows([model.baskets(stores, first, last, grouping)], grouping, *thresholds)
        expected = [{**codes(members, by), **finding} for members, (finding,) in rows]
        compare_pages(service, path + query, model, grouping, rows, expected)

    groups = [model.baskets(stores_of[name], first, last, grouping) for name in regions]
    rows = model.rows(groups, grouping, *thresholds)
    expected = [
        {**codes(members, by), "regions": [{"region": r, **f} for r, f in zip(regions, findings)]}
        for members, findings in rows
    ]
    compare_pages(service, "/comparison?" + query, model, grouping, rows, expected)
    for members, findings in rows:
        if not grouping.separate or Member("products", grouping.separate) in members:
            kind = "separate" if grouping.separate else by
            seen.update((kind, len(members), finding["verdict"]) for finding in findings)


with Service() as service:
    rng, model, seen = random.Random(1), Model(), set()
    keys = {store: service.open_store(store, region) for store, region in REGION_OF.items()}
    for round_number in range(15):
        trade(service, keys, model, rng, round_number)
        maintain(service, model, rng)
        if round_number % 5 == 4:
            service.crash_and_restart()
        compare(service, model, rng, seen)
        margin, other_rng = {"min_margin": round_number % 4}, random.Random(round_number)
        for options in [margin, {"by": "family"}, {"by": "family", **margin}]:
            compare(service, model, other_rng, seen, **options)
        for products in [*model.families.values(), PRODUCTS]:
            separate = other_rng.choice(products)
            compare(service, model, other_rng, seen, by="family", separate=separate, **margin)

    missed = set(itertools.product(("product", "family", "separate"), (2, 3), VERDICTS)) - seen
    assert not missed, f"never reached {missed}"
