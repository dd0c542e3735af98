#!/usr/bin/env python3
"""Runs a large office's year through the built server, and reads back what each screen is sent."""
import http.client
import json
import os
import subprocess
import time
from concurrent.futures import ThreadPoolExecutor

SUPPLIES, WEEKS = 100, 52
EMAIL, PASSWORD = "admin@example.com", "a-long-password"
LONGEST = {"pack": "📦" * 60, "place": "🏢" * 60, "supplier": "🚚" * 60, "note": "📝" * 300}


class Client:
    def __init__(self, cookie=""):
        self.connection = http.client.HTTPConnection("127.0.0.1", int(os.environ["PORT"]), 60)
        self.cookie = cookie

    def call(self, export, **arguments):
        headers = {"content-type": "application/json", "cookie": self.cookie}
        self.connection.request("POST", f"/_calls/{export}", json.dumps(arguments), headers)
        reply = self.connection.getresponse()
        body = reply.read()
        assert reply.status == 200, (export, reply.status, body)
        self.cookie = reply.getheader("set-cookie", self.cookie).split(";")[0]
        return json.loads(body)


def sign_in():
    for _ in range(300):
        try:
            client = Client()
            client.call("account/sign_in", email=EMAIL, password=PASSWORD)
            return client.cookie
        except ConnectionError:
            time.sleep(0.1)
    raise SystemExit("The server didn't start.")


def run_a_year(cookie, number):
    """One pack is opened each week, and its replacement arrives after the next one is opened."""
    client = Client(cookie)
    details = {"name": f"Supply {number}", "spares": 3, **LONGEST}
    supply = client.call("supplies/add", details=details)

    def latest_step():
        return client.call("story/of_supply", id=supply)["entries"][0]

    last_buying_step, marks = latest_step(), {}

    def buy_one(export, **batch):
        nonlocal last_buying_step
        seen = {"supply_id": supply, "last_buying_step": last_buying_step["mark"], **batch}
        last_buying_step = client.call(export, seen=seen, packs=1)

    for week in range(WEEKS):
        deliveries = max(0, week - 1)
        view = {"reports": week, "deliveries": deliveries}
        client.call("closet/send_report", id=supply, report="opened", seen=view, marks=marks)
        marks = {"report": latest_step()["mark"]}
        buy_one("orders/order", packs=1, on_order=min(week, 1), deliveries=deliveries)
        if week > 0:
            buy_one("orders/receive", packs=2, on_order=2, deliveries=deliveries)


def amend(cookie, supply):
    """Strikes out the year's first opening, which leaves the later waits, and finds 999 spares."""
    client = Client(cookie)
    first = client.call("story/of_supply", id=supply)["entries"][-2]
    question = client.call("amendments/strike_question", id=supply, shown=first["mark"])
    assert question["after"] == {"spares_left": 3, "to_order": 0, "advised": 2}, question
    step = client.call("amendments/strike", id=supply, latest=question["latest"], number=1)
    client.call("amendments/correct", id=supply, latest=step["mark"], found=999)


def timed(cookie, query):
    began = time.monotonic()
    result = Client(cookie).call(query)
    print(f"{query}: {(time.monotonic() - began) * 1000:.0f} ms")
    return result


settings = {"ADMIN_EMAIL": EMAIL, "ADMIN_PASSWORD": PASSWORD, "DATA": "data"}
server = subprocess.Popen(
    [os.environ["PROGRAM"]], env={**os.environ, **settings}, stderr=subprocess.DEVNULL
)
try:
    cookie = sign_in()
    with ThreadPoolExecutor(8) as pool:
        list(pool.map(lambda number: run_a_year(cookie, number), range(SUPPLIES)))

    assert [it["stock"]["spares_left"] for it in timed(cookie, "closet/tiles")] == [2] * SUPPLIES
    assert len(timed(cookie, "orders/board")["on_the_way"]) == SUPPLIES
    assert [it["advice"]["advised"] for it in timed(cookie, "advice/findings")] == [2] * SUPPLIES

    for tile in Client(cookie).call("closet/tiles"):
        assert {detail: tile[detail] for detail in LONGEST} == LONGEST
        amend(cookie, tile["id"])

    tiles, board = timed(cookie, "closet/tiles"), timed(cookie, "orders/board")
    assert [it["stock"]["spares_left"] for it in tiles] == [999] * SUPPLIES
    assert len(board["on_the_way"]) == SUPPLIES
    assert board["latest"] == {it["id"]: it["latest"] for it in tiles}
    assert [it["advice"]["advised"] for it in timed(cookie, "advice/findings")] == [2] * SUPPLIES
finally:
    server.terminate()
    server.wait()
