#!/usr/bin/env python3
"""Checks that no report is made for a session that ended while it waited for its turn."""
import itertools
import sys
import time

sys.dont_write_bytecode = True
from support.service import Service, receipt

REPORTS = ["/stores/bath/pairings?", "/pairings?region=south&", "/comparison?region=south&"]
ROLES = [("head_office", None), ("buyer", None), ("manager", "bath")]
ENDINGS = ["removal", "logout", "password", None]


def end_session(service, ending, name, person_id, session):
    if ending == "removal":
        service.call(204, "DELETE", f"/people/{person_id}", service.office)
    elif ending == "logout":
        service.call(204, "POST", "/logout", session)
    elif ending == "password":
        form = {"password": f"{name} password", "new_password": "a better one"}
        service.call(200, "POST", "/password", session, form)


with Service() as service:
    service.sell_slow_receipts(service.open_store("york", "north"), range(5_000))
    bath = service.open_store("bath", "south")
    people = []
    for (role, store), ending in itertools.product(ROLES, ENDINGS):
        name = f"{role}-{ending}"
        person_id = service.add_person(name, role, store)
        service.log_in(name)  # This session outlasts a logout, and mustn't stand in for the other.
        people.append((store, ending, name, person_id, service.log_in(name)))

    service.add_person("ben", "buyer")
    slow = [service.start_get("/pairings", by) for by in [service.office, service.log_in("ben")]]
    time.sleep(2)
    waiting = [
        (f"{name} {path}", 401 if ending else 200, service.start_get(f"{path}min_count=1", session))
        for store, ending, name, _, session in people
        for path in (REPORTS[:1] if store else REPORTS)
    ]
    time.sleep(1)

    for _, *person in people:
        end_session(service, *person)
    service.call(201, "POST", "/receipts", bath, receipt(1, "2027-01-04", ["sold", "later"]))
    for connection in slow:
        connection.close()

    statuses = [(case, right, sent.getresponse().status) for case, right, sent in waiting]
    wrong = [f"{case}: {status}" for case, right, status in statuses if status != right]
    assert not wrong, f"{len(wrong)} of {len(statuses)} are wrong: {wrong}"
