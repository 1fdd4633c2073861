#!/usr/bin/env python3
"""Checks that one person's slow reports don't hold up anyone else's."""
import select
import sys
import time
from concurrent.futures import ThreadPoolExecutor

sys.dont_write_bytecode = True
from support.service import Service

REPORTS = ["/stores/york/pairings", "/pairings", "/comparison"]

with Service() as service:
    service.sell_slow_receipts(service.open_store("york", "north"), range(5_000))
    service.open_store("bath", "south")
    for role, store in [("manager", "york"), ("buyer", None), ("head_office", None)]:
        service.add_person(role, role, store)
        sessions = [service.log_in(role) for _ in range(3)]
        paths = REPORTS[:1] if store else REPORTS
        slow = [service.start_get(path, session) for path in paths for session in sessions]
        time.sleep(1)

        # Someone else asks for many small reports at once, as a dashboard would, and gets them all.
        with ThreadPoolExecutor(100) as pool:
            reports = pool.map(service.get, ["/stores/bath/pairings"] * 100)
            assert all(report["receipts"] == 0 for report in reports)

        answered, _, _ = select.select([connection.sock for connection in slow], [], [], 0.5)
        assert not answered, f"those had to wait for one of the {role}'s reports"
        for connection in slow:
            connection.close()
