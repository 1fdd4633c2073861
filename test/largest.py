#!/usr/bin/env python3
"""Sends the built server the largest request that each route allows, and the worst ones to mine."""
import sys
from datetime import date

sys.dont_write_bytecode = True
from support.service import ADMIN, Service, receipt

DAY = "2027-01-04"


def codes(count, letter):
    return [f"{number}".rjust(64, letter) for number in range(count)]


with Service() as service:
    key = service.open_store("york", "north")
    service.put("/families/all", {"products": codes(10_000, "f")})
    service.put("/families/more", {"products": codes(10_001, "g")}, 400)
    for_ever = {"first_day": "0000-01-01", "last_day": "9999-12-31"}
    service.put("/promotions/all", {**for_ever, "products": codes(10_000, "p")})
    assert len(service.get("/families")["families"][0]["products"]) == 10_000
    assert len(service.get("/promotions")["promotions"][0]["products"]) == 10_000

    # A full batch, of nearly 2 MB, whose products are all of one family.
    batch = [receipt(number, DAY, codes(20, "f")) for number in range(1_000)]
    assert service.call(200, "POST", "/receipts/batch", key, {"receipts": batch})["recorded"] == 1_000
    assert service.get("/pairings")["total"] == 0

    # Five copies of the longest receipt make 124,750 pairs and 20 million triples frequent.
    longest = codes(500, "p")
    for number in range(5):
        service.call(201, "POST", "/receipts", key, receipt(f"long-{number}", DAY, longest))
    service.call(400, "POST", "/receipts", key, receipt("longer", DAY, codes(501, "p")))
    for path in ["/stores/york/pairings", "/pairings", "/comparison"]:
        assert service.get(path, 422)["error"] == "too_many_combinations"
        report = service.get(path + "?size=2&limit=1000")
        assert report["total"] == 124_750 and len(report["pairings"]) == 1_000

    # With one of them returned, none of those is frequent.
    form = {"id": "r1", "receipt": "long-0", "items": receipt(0, DAY, longest)["items"]}
    service.call(201, "POST", "/returns", key, form)
    assert service.get("/pairings")["total"] == 0

    # 144 products make 497,784 nodes, which is nearly the most that a tree may have.
    service.call(201, "POST", "/receipts", key, receipt("fits", DAY, longest[:144]))
    assert service.get("/pairings")["total"] == 497_640

    # A register with a broken clock dates a receipt in each of 100,000 weeks of the promotion.
    for first in range(0, 100_000, 1_000):
        days = [date.fromordinal(1 + 7 * week) for week in range(first, first + 1_000)]
        batch = [receipt(day, day, ["hay"]) for day in days]
        service.call(200, "POST", "/receipts/batch", key, {"receipts": batch})
    assert service.get("/pairings?min_count=5")["total"] == 497_640

    # Chance is added up over 30,000 of those weeks, and gives half a receipt in each.
    for first in range(0, 30_000, 1_000):
        days = [date.fromordinal(1 + 7 * week) for week in range(first, first + 1_000)]
        batch = [receipt(f"walk-{day}", day, ["lead", "collar", longest[-1]]) for day in days]
        service.call(200, "POST", "/receipts/batch", key, {"receipts": batch})
    pairings = service.get("/pairings?min_count=5&product=lead")["pairings"]
    assert [pairing["all_weeks"]["expected"] for pairing in pairings] == [15_000] * 3

    # By family, the promotion covers 500 families, and each has one product of the longest receipt.
    promoted = codes(10_000, "p")
    for at, name in enumerate(codes(500, "n")):
        service.put(f"/families/{name}", {"products": promoted[at::500]})
    for path in ["/stores/york/pairings", "/pairings", "/comparison"]:
        assert service.get(path + "?by=family&min_count=4", 422)["error"] == "too_many_combinations"
        report = service.get(path + "?by=family&min_count=5&min_margin=10&limit=1000")
        assert report["total"] == 497_644 and len(report["pairings"]) == 1_000
    assert service.get("/pairings?min_count=5&family=all")["total"] == 0

    # One product of the largest family is on 1,000 receipts with the rest of it, and never paired.
    own = f"?by=family&min_count=6&separate={codes(1, 'f')[0]}"
    assert service.get("/pairings" + own + "&family=all")["total"] == 0

    # A separate product is in 143 pairs and 10,153 triples of that nearly full tree.
    apart = f"?by=family&min_count=5&separate={longest[0]}&product={longest[0]}"
    for path in ["/stores/york/pairings", "/pairings", "/comparison"]:
        assert service.get(path + apart)["total"] == 10_296

    # Each code of the longest promotion is a family's id, and only the last isn't a product too.
    for at, name in enumerate(codes(9_999, "f")):
        service.put(f"/families/{name}", {"products": [f"own-{at}"]})
    family = codes(1, "n")[0]
    form = {**for_ever, "products": codes(9_999, "f") + [family]}
    assert family in service.put("/promotions/ids", form, 400)["message"]
    service.put("/promotions/ids", {**for_ever, "products": codes(10_000, "f")})

    # A misspelled option is found at the end of nearly the longest query.
    for path in ["/pairings", "/comparison"]:
        assert service.get(f"{path}?{'region=north&' * 2_400}form", 400)["field"] == "form"
    assert service.get("/stores/york/pairings?" + "x&" * 15_000, 400)["field"] == "x"

    # A store has at most 100 keys, and the password revokes them all, one after another.
    registers = "/stores/york/registers"
    for status in [201] * 99 + [409]:
        service.call(status, "POST", registers, service.office, {"label": "more"})
    form = {"your_password": ADMIN["password"]}
    for register in service.get(registers)["registers"]:
        service.call(204, "DELETE", f"{registers}/{register['id']}", service.office, form)
    service.call(401, "POST", "/receipts", key, receipt("late", DAY, ["hay"]))
