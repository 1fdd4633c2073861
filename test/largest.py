#!/usr/bin/env python3
"""Sends the built server the largest request that each route allows, and the worst ones to mine.

Each scene gets a new server with just the store york, so it depends on nothing that another did.
"""
import os
import sys
from datetime import date
from math import comb

sys.dont_write_bytecode = True
from support.service import ADMIN, Service, receipt


def codes(count, letter):
    """Returns codes of the greatest length. A shorter list of them begins a longer one."""
    return [f"{number}".rjust(64, letter) for number in range(count)]


def pairs_and_triples(members):
    return comb(members, 2) + comb(members, 3)


DAY = "2027-01-04"
FOR_EVER = {"first_day": "0000-01-01", "last_day": "9999-12-31"}
REPORTS = ["/stores/york/pairings", "/pairings", "/comparison"]

IN_FAMILY = codes(10_000, "f")  # the products of the largest family
PROMOTED = codes(10_000, "p")  # the products of the largest promotion
LONGEST = PROMOTED[:500]  # the products of the longest receipt

# With their pairs and triples, these make 497,784 nodes, and a tree may have 500,000.
FITTING = LONGEST[:144]

# None of these is in FITTING, so they add just their own pairings. The last is on promotion.
WALKING = ["lead", "collar", LONGEST[-1]]


def save_largest_family(service):
    service.put("/families/all", {"products": IN_FAMILY})


def save_largest_promotion(service):
    service.put("/promotions/all", {**FOR_EVER, "products": PROMOTED})


def sell_full_batch(service, key):
    """Posts a batch of nearly 2 MB, whose products are all of the largest family."""
    service.post_receipts(key, [receipt(number, DAY, IN_FAMILY[:20]) for number in range(1_000)])


def sell_longest(service, key, times):
    for number in range(times):
        service.call(201, "POST", "/receipts", key, receipt(f"long-{number}", DAY, LONGEST))


def fill_tree(service, key):
    """Puts FITTING on five receipts, which is frequent, and the rest of LONGEST on four."""
    sell_longest(service, key, 4)
    service.call(201, "POST", "/receipts", key, receipt("fits", DAY, FITTING))


def sell_weekly(service, key, weeks, products):
    """Posts a receipt in each week from the year 1 on, as a register with a broken clock might."""
    days = [date.fromordinal(1 + 7 * week) for week in range(weeks)]
    service.post_receipts(key, [receipt(f"{products[0]}-{day}", day, products) for day in days])


def largest_family_and_promotion(service, _):
    save_largest_family(service)
    service.put("/families/more", {"products": codes(10_001, "g")}, 400)
    save_largest_promotion(service)
    assert len(service.get("/families")["families"][0]["products"]) == 10_000
    assert len(service.get("/promotions")["promotions"][0]["products"]) == 10_000


def full_batch_of_one_family(service, key):
    save_largest_family(service)
    sell_full_batch(service, key)
    assert service.get("/pairings")["total"] == 0


def longest_receipts(service, key):
    save_largest_promotion(service)
    service.call(400, "POST", "/receipts", key, receipt("longer", DAY, PROMOTED[:501]))

    # Five copies make all of its pairs frequent, and 20 million triples.
    sell_longest(service, key, 5)
    for path in REPORTS:
        assert service.get(path, 422)["error"] == "too_many_combinations"
        report = service.get(path + "?size=2&limit=1000")
        assert report["total"] == comb(len(LONGEST), 2) and len(report["pairings"]) == 1_000

    # With one of them returned, none of those is frequent.
    form = {"id": "r1", "receipt": "long-0", "items": receipt(0, DAY, LONGEST)["items"]}
    service.call(201, "POST", "/returns", key, form)
    assert service.get("/pairings")["total"] == 0


def full_tree_over_many_weeks(service, key):
    save_largest_promotion(service)
    fill_tree(service, key)
    assert service.get("/pairings")["total"] == pairs_and_triples(len(FITTING))

    # So many receipts would raise the default min_count.
    sell_weekly(service, key, 100_000, ["hay"])
    assert service.get("/pairings?min_count=5")["total"] == pairs_and_triples(len(FITTING))

    # Each of these weeks now has two receipts, so chance gives half a receipt in each.
    sell_weekly(service, key, 30_000, WALKING)
    pairings = service.get("/pairings?min_count=5&product=lead")["pairings"]
    assert [pairing["all_weeks"]["expected"] for pairing in pairings] == [30_000 // 2] * 3


def full_tree_by_family(service, key):
    save_largest_family(service)
    sell_full_batch(service, key)
    save_largest_promotion(service)
    fill_tree(service, key)
    sell_weekly(service, key, 100_000, ["hay"])
    sell_weekly(service, key, 30_000, WALKING)

    # The promotion covers 500 families, and each has one product of the longest receipt.
    for at, name in enumerate(codes(500, "n")):
        service.put(f"/families/{name}", {"products": PROMOTED[at::500]})

    total = pairs_and_triples(len(FITTING)) + pairs_and_triples(len(WALKING))
    for path in REPORTS:
        assert service.get(path + "?by=family&min_count=4", 422)["error"] == "too_many_combinations"
        report = service.get(path + "?by=family&min_count=5&min_margin=10&limit=1000")
        assert report["total"] == total and len(report["pairings"]) == 1_000
    assert service.get("/pairings?min_count=5&family=all")["total"] == 0

    # One product of the largest family is on 1,000 receipts with the rest of it, and never paired.
    own = f"?by=family&min_count=6&separate={IN_FAMILY[0]}"
    assert service.get("/pairings" + own + "&family=all")["total"] == 0

    # A separate product is paired with each other member of the full tree, and each two of them.
    apart, others = FITTING[0], len(FITTING) - 1
    for path in REPORTS:
        report = service.get(f"{path}?by=family&min_count=5&separate={apart}&product={apart}")
        assert report["total"] == others + comb(others, 2)


def promotion_of_family_ids(service, _):
    """Each code of a full promotion is a family's id, and just the last isn't a product too."""
    save_largest_family(service)
    only_a_family = codes(1, "n")[0]
    ids = IN_FAMILY[:-1] + [only_a_family]
    for at, name in enumerate(ids):
        service.put(f"/families/{name}", {"products": [f"own-{at}"]})

    refusal = service.put("/promotions/ids", {**FOR_EVER, "products": ids}, 400)
    assert only_a_family in refusal["message"]
    service.put("/promotions/ids", {**FOR_EVER, "products": IN_FAMILY})


def longest_queries(service, _):
    """A misspelled option is found at the end of nearly the longest query."""
    for path in ["/pairings", "/comparison"]:
        assert service.get(f"{path}?{'region=north&' * 2_400}form", 400)["field"] == "form"
    assert service.get("/stores/york/pairings?" + "x&" * 15_000, 400)["field"] == "x"


def most_keys(service, key):
    """A store has at most 100 keys, and the password revokes them all, one after another."""
    registers = "/stores/york/registers"
    for status in [201] * 99 + [409]:
        service.call(status, "POST", registers, service.office, {"label": "more"})
    form = {"your_password": ADMIN["password"]}
    for register in service.get(registers)["registers"]:
        service.call(204, "DELETE", f"{registers}/{register['id']}", service.office, form)
    service.call(401, "POST", "/receipts", key, receipt("late", DAY, ["hay"]))


for scene in [
    largest_family_and_promotion,
    full_batch_of_one_family,
    longest_receipts,
    full_tree_over_many_weeks,
    full_tree_by_family,
    promotion_of_family_ids,
    longest_queries,
    most_keys,
]:
    os.environ["DATA"] = scene.__name__
    with Service() as server:
        scene(server, server.open_store("york", "north"))
