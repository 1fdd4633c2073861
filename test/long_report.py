#!/usr/bin/env python3
"""Checks that a report is still made when it needs over 10 s, which is a request's usual CPU time."""
import sys
import time

sys.dont_write_bytecode = True
from support.service import Service

with Service() as service:
    key = service.open_store("york", "north")
    sold, wanted, seconds = 0, 200, 0
    while seconds < 12:
        service.sell_slow_receipts(key, range(sold, wanted))
        sold, started = wanted, time.monotonic()
        assert service.get("/pairings?product=p0")["receipts"] == sold
        seconds = time.monotonic() - started
        wanted = int(sold * 18 / seconds)
