#!/usr/bin/env python3
"""Checks that someone who is removed while their report waits for its turn doesn't get it."""
import sys
import time

sys.dont_write_bytecode = True
from support.service import Service, receipt

with Service() as service:
    service.sell_slow_receipts(service.open_store("york", "north"), range(5_000))
    bath = service.open_store("bath", "south")
    hal_id = service.add_person("hal", "head_office")
    hal = service.log_in("hal")
    slow = service.start_get("/stores/york/pairings", hal)
    time.sleep(2)
    waiting = service.start_get("/stores/bath/pairings?min_count=1", hal)
    time.sleep(1)

    service.call(204, "DELETE", f"/people/{hal_id}", service.office)
    service.call(201, "POST", "/receipts", bath, receipt(1, "2027-01-04", ["sold", "later"]))
    slow.close()
    reply = waiting.getresponse()
    assert reply.status == 401, f"{reply.status} {reply.read()}"
