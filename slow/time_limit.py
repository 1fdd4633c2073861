#!/usr/bin/env python3
"""Checks that no report is cut short before its two minutes are up, or goes on after them.

Run it in an empty folder, with the server's path in PROGRAM and a free port in PORT.
"""
import sys
import time
from pathlib import Path

sys.dont_write_bytecode = True
sys.path.insert(0, str(Path(__file__).resolve().parent.parent / "test"))
from support.service import Service

with Service() as service:
    service.sell_slow_receipts(service.open_store("york", "north"), range(60_000))
    for path in ["/stores/york/pairings", "/pairings", "/comparison"]:
        started = time.monotonic()
        service.get(path, 504)
        seconds = time.monotonic() - started
        assert 119 < seconds < 125, f"{path} ended after {seconds:.0f} s"
