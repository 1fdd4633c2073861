"""Runs the built server for a script, which gets its path in PROGRAM and a free port in PORT."""
import http.client
import json
import os
import subprocess
from decimal import Decimal

ADMIN = {"name": "office", "password": "a long office password"}


class Service:
    def __enter__(self):
        self.start()
        self.office = self.call(200, "POST", "/login", None, ADMIN)["token"]
        return self

    def __exit__(self, *_):
        self.process.terminate()
        assert self.process.wait(60) == 0, "the server didn't stop cleanly"

    def start(self):
        settings = {**os.environ, "ADMIN_NAME": ADMIN["name"], "ADMIN_PASSWORD": ADMIN["password"]}
        with open("server.log", "a") as log:
            self.process = subprocess.Popen(
                [os.environ["PROGRAM"]], env=settings, stdout=subprocess.PIPE, stderr=log
            )
        assert self.process.stdout.readline(), open("server.log").read()

    def crash_and_restart(self):
        self.process.kill()
        self.process.wait()
        self.start()

    def call(self, status, method, path, token, body=None):
        """Returns the reply's JSON, after checking that it has this status."""
        headers = {"Content-Type": "application/json"}
        if token:
            headers["Authorization"] = f"Bearer {token}"
        connection = connect()
        connection.request(method, path, None if body is None else json.dumps(body), headers)
        reply = connection.getresponse()
        text = reply.read()
        connection.close()
        assert reply.status == status, f"{method} {path}: {reply.status} {text[:300]}"
        return json.loads(text, parse_float=Decimal) if text else None

    def get(self, path, status=200):
        return self.call(status, "GET", path, self.office)

    def start_get(self, path, token):
        """Sends the request, and returns its connection without waiting for the reply."""
        connection = connect()
        connection.request("GET", path, None, {"Authorization": f"Bearer {token}"})
        return connection

    def put(self, path, body, status=200):
        return self.call(status, "PUT", path, self.office, body)

    def open_store(self, store, region):
        """Returns the key of the store's register."""
        self.put(f"/stores/{store}", {"region": region})
        path = f"/stores/{store}/registers"
        return self.call(201, "POST", path, self.office, {"label": "front"})["key"]

    def add_person(self, name, role, store=None):
        """Returns their id."""
        form = {"name": name, "password": f"{name} password", "role": role, "store": store}
        return self.call(201, "POST", "/people", self.office, form)["id"]

    def log_in(self, name):
        form = {"name": name, "password": f"{name} password"}
        return self.call(200, "POST", "/login", None, form)["token"]

    def post_receipts(self, key, receipts):
        for first in range(0, len(receipts), 1_000):
            batch = receipts[first : first + 1_000]
            posted = self.call(200, "POST", "/receipts/batch", key, {"receipts": batch})
            assert posted["recorded"] == len(batch)

    def sell_slow_receipts(self, key, numbers):
        """Posts receipts that each add about 10 ms to a report: all have the same 447,580 triples."""
        products = [f"p{number}" for number in range(140)]
        for first in range(0, len(numbers), 200):
            batch = [receipt(number, "2027-01-04", products) for number in numbers[first:][:200]]
            self.post_receipts(key, batch)


def connect():
    return http.client.HTTPConnection("127.0.0.1", int(os.environ["PORT"]), timeout=180)


def receipt(number, day, products):
    items = [{"product": product, "quantity": 1} for product in products]
    return {"id": str(number), "date": str(day), "items": items}
