#!/usr/bin/env python3
"""Checks that one person's slow reports don't hold up anyone else's."""
import os
import select
import socket
import sys
import time

sys.dont_write_bytecode = True
from support.service import Service


def ask_without_waiting(path, token):
    connection = socket.create_connection(("127.0.0.1", int(os.environ["PORT"])))
    head = f"GET {path} HTTP/1.1\r\nHost: 127.0.0.1\r\nAuthorization: Bearer {token}\r\n\r\n"
    connection.sendall(head.encode())
    return connection


with Service() as service:
    service.sell_slow_receipts(service.open_store("york", "north"), range(5_000))
    service.open_store("bath", "south")
    service.add_person("mia", "manager", "york")
    mia = service.log_in("mia")
    slow = [ask_without_waiting("/stores/york/pairings", mia) for _ in range(2)]
    time.sleep(1)
    assert service.get("/stores/bath/pairings")["receipts"] == 0
    answered, _, _ = select.select(slow, [], [], 0.5)
    assert not answered, "head office had to wait for one of mia's reports"
    for connection in slow:
        connection.close()
