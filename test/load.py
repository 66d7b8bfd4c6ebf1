#!/usr/bin/env python3
"""Runs the built server at its limits, where a simulation can't show time or memory."""
import contextlib
import json
import os
import random
import socket
import statistics
import subprocess
import threading
import time
from concurrent.futures import ThreadPoolExecutor

TOKEN = "0123456789abcdef"
PORT = int(os.environ["PORT"])


class Desk:
    """One signed-in connection, working on one client."""

    def __init__(self, client):
        self.client = client
        self.first_suggestions = {}
        self.socket = socket.create_connection(("127.0.0.1", PORT), timeout=120)
        self.lines = self.socket.makefile("rb")
        self.socket.sendall(b'{"type":"hello","token":"%s"}\n' % TOKEN.encode())
        self.expect_ok()

    def send(self, kind, **fields):
        request = {"type": kind, "client": self.client, **fields}
        self.socket.sendall(json.dumps(request).encode() + b"\n")

    def receive(self):
        message = json.loads(self.lines.readline())
        if "documents" in message:
            total = sum(line["cents"] for line in message["documents"])
            assert total - message["fee"] == message["paid"], message
        if message["type"] == "suggestion":
            self.first_suggestions.setdefault(message["payment_id"], message)
        return message

    def next_of(self, *kinds):
        while (message := self.receive())["type"] not in kinds:
            pass
        return message

    def expect_ok(self):
        reply = self.next_of("ok", "error")
        assert reply == {"type": "ok"}, reply

    def add(self, documents):
        for start in range(0, len(documents), 2500):
            self.send("add", documents=documents[start:start + 2500])
            self.expect_ok()

    def search(self, payment_id, cents, max_suggestions=20, **fields):
        payment = {"id": payment_id, "date": "2027-03-01", "cents": cents, **fields}
        self.send("search", payment=payment, max_suggestions=max_suggestions)

    def confirm_first(self, payment_id):
        chosen = self.first_suggestions[payment_id]
        self.send("confirm", payment_id=payment_id, documents=ids_in(chosen), fee=chosen["fee"])


def ids_in(message):
    return [line["id"] for line in message["documents"]]


def invoice(number, cents, customer="Globex"):
    return {"id": f"INV-{number:05}", "customer": customer, "date": "2027-01-04", "cents": cents}


def busy_desk(searches):
    """Opens searches that have no match, and too many subsets to rule out."""
    desk = Desk("hard")
    desk.add([invoice(i, 1000 * i + 1) for i in range(60)])
    for i in range(searches):
        desk.search(f"hard {i}", 800_500)
        desk.expect_ok()
    return desk


@contextlib.contextmanager
def nobody_is_held_up():
    """Has another connection send requests all the while, and fails if one has a long wait."""
    bystander, done = Desk("bystander"), threading.Event()

    def longest_wait():
        longest = 0
        while not done.wait(0.02):
            start = time.monotonic()
            bystander.send("cancel", payment_id="P")
            assert bystander.receive()["code"] == "not_found"
            longest = max(longest, time.monotonic() - start)
        return longest

    with ThreadPoolExecutor() as pool:
        wait = pool.submit(longest_wait)
        try:
            yield
        finally:
            done.set()
    assert wait.result() < 3, f"another connection waited {wait.result():.1f} s"


def hard_searches_hold_up_nothing():
    busy = busy_desk(999)
    for desk in busy, Desk("hard"):
        desk.search("easy", 1002)
        status = desk.next_of("status")
        assert (status["payment_id"], status["status"]) == ("easy", "unique"), status


def a_change_puts_no_easy_search_behind_hard_ones():
    """10,000 invoices, and 900 hard searches with no customer, which each change sends back."""
    desk = Desk("changing")
    desk.add([invoice(i, 1000 * (i % 60) + 1, f"c{i // 60}") for i in range(9_990)])
    desk.add([invoice(10_000 + i, 70 + i, "Easy") for i in range(10)])
    for i in range(900):
        desk.search(f"hard {i}", 800_500)
        desk.expect_ok()

    waits = []
    for i in range(6):
        start = time.monotonic()
        desk.search(f"easy {i}", 70 + i, customer="Easy")
        status = desk.next_of("status")
        waits.append(time.monotonic() - start)
        assert (status["payment_id"], status["status"]) == (f"easy {i}", "unique"), status
        desk.confirm_first(f"easy {i}")
        desk.expect_ok()

    # It takes milliseconds, or over a second behind the hard ones. The median allows for a stall.
    assert statistics.median(waits[1:]) < 0.3, waits


def a_hard_search_gives_up():
    assert busy_desk(1).receive()["status"] == "gave_up"


def a_month_end_at_the_limits():
    """10,000 invoices, and 1,000 payments whose payers aren't known."""
    rng = random.Random(1)
    desk = Desk("month end")
    invoices = [invoice(i, rng.randrange(5_000, 900_000), f"c{i // 50}") for i in range(10_000)]
    desk.add(invoices)
    desk.send("add", documents=[invoice(10_000, 1)])
    assert desk.receive()["code"] == "over_quota"

    paid_by = {}
    for i in range(1000):
        paid = rng.sample(invoices[10 * i:10 * i + 10], 3)
        ids = paid_by[f"P{i}"] = sorted(each["id"] for each in paid)
        cents = sum(each["cents"] for each in paid) - rng.choice([0, 0, 150])
        desk.search(f"P{i}", cents, reference=" ".join(ids), max_fee=500)
    desk.search("one too many", 1)

    ended, refusals = set(), []
    while len(ended) < len(paid_by) or not refusals:
        message = desk.receive()
        if message["type"] == "status":
            ended.add(message["payment_id"])
        elif message["type"] == "error":
            refusals.append(message["code"])
    assert refusals == ["over_quota"]
    assert {name: ids_in(first) for name, first in desk.first_suggestions.items()} == paid_by

    settled = set()
    for payment_id, ids in list(paid_by.items())[:100]:
        desk.confirm_first(payment_id)
        while (message := desk.receive())["type"] not in ("ok", "error"):
            if message["type"] == "suggestion":
                assert settled.isdisjoint(ids_in(message))
        assert message["type"] == "ok", message
        settled.update(ids)


def the_largest_combination():
    """10,000 invoices with the longest ids, for the largest payment, with the longest reference."""
    desk = Desk("largest")
    desk.add([{**invoice(i, 10**9), "id": f"{i:064}"} for i in range(10_000)])
    desk.search("P", 10**13, reference="1 " * 500)
    assert desk.next_of("status")["status"] == "unique"
    desk.confirm_first("P")
    assert len(desk.receive()["documents"]) == 10_000
    desk.expect_ok()


def the_most_quoted_ids():
    """1,000 searches whose references are full of ids, which a change makes them read again."""
    rng = random.Random(1)
    desk = Desk("quoted")
    invoices = [{**invoice(i, 100), "id": f"26-{i:04}"} for i in range(10_000)]
    desk.add(invoices)
    quoted = {}
    for i in range(1000):
        ids = quoted[f"P{i}"] = sorted(each["id"] for each in rng.sample(invoices, 125))
        desk.search(f"P{i}", 125 * 100, max_suggestions=1, reference=" ".join(ids))
    while len(desk.first_suggestions) < len(quoted):
        desk.receive()
    assert {name: ids_in(first) for name, first in desk.first_suggestions.items()} == quoted
    desk.confirm_first("P0")
    desk.expect_ok()


def the_most_dates():
    """1,000 searches whose references are full of dates, with an id that runs into each."""
    desk = Desk("dated")
    ids = [f"{day}-{month}" for day in range(1, 29) for month in range(1, 10)]
    ids.remove("2-7")  # Each year would spell this one, and then the ids would take the dates.
    ids += [f"27-{n}" for n in range(1000, 11_000 - len(ids))]
    desk.add([{**invoice(0, 100), "id": each, "date": "2027-03-02"} for each in ids])
    dates = " ".join(f"{1 + n % 28}.{1 + n % 9}.27" for n in range(130))
    for i in range(1000):
        desk.search(f"P{i}", 100, reference=dates)
    for _ in range(1000):
        assert desk.next_of("status")["status"] == "no_match"


def the_longest_catching_up():
    """Invoices that are dated after the payments, so each is tried against each long reference."""
    desk = Desk("next month")
    for i in range(400):
        desk.search(f"P{i}", 100, reference=" ".join(str(50_000 + n) for n in range(160)))
        desk.expect_ok()
    desk.send("add", documents=[{**invoice(i, 100), "date": "2027-03-02"} for i in range(10_000)])
    desk.expect_ok()


def the_most_suggestions():
    desk = Desk("subscriptions")
    desk.add([invoice(i, 9900) for i in range(10_000)])
    for count in 3, 5000:
        desk.search(f"{count} of them", count * 9900, max_suggestions=1000)
        assert desk.next_of("status")["status"] == "too_many"


def the_most_alike_suggestions():
    """1,000 suggestions of 2,001 invoices, which differ only in the last."""
    desk = Desk("alike")
    desk.add([invoice(i, 10**6 if i < 2000 else 1) for i in range(3001)])
    desk.search("P", 2000 * 10**6 + 1, max_suggestions=1000)
    assert desk.next_of("status")["status"] == "too_many"


def a_hundred_connections_race():
    desks = [Desk("race") for _ in range(100)]
    desks[0].add([invoice(1, 500)])
    for i, desk in enumerate(desks):
        desk.search(f"P{i}", 500)
        assert desk.next_of("status")["status"] == "unique"
    for i, desk in enumerate(desks):
        desk.confirm_first(f"P{i}")
    replies = [desk.next_of("ok", "error").get("code", "ok") for desk in desks]
    assert sorted(replies) == ["already_settled"] * 99 + ["ok"]


def a_line_that_is_too_long():
    desk = Desk("x" * 2**20)
    desk.send("add", documents=[])
    assert desk.receive()["code"] == "bad_request" and desk.lines.read() == b""


CHECKS = [
    hard_searches_hold_up_nothing,
    a_change_puts_no_easy_search_behind_hard_ones,
    a_hard_search_gives_up,
    a_hundred_connections_race,
    a_line_that_is_too_long,
    the_largest_combination,
    the_most_quoted_ids,
    the_most_dates,
    the_longest_catching_up,
    the_most_suggestions,
    the_most_alike_suggestions,
    a_month_end_at_the_limits,
]


def main(checks):
    server = subprocess.Popen(
        [os.environ["PROGRAM"], "--listen", f"127.0.0.1:{PORT}"],
        env={**os.environ, "TOKENS": f"ann:{TOKEN}"},
        stdout=subprocess.PIPE,
    )
    try:
        assert server.stdout.readline().startswith(b"listening")
        for check in checks:
            start = time.monotonic()
            with nobody_is_held_up():
                check()
            print(f"{check.__name__}: {time.monotonic() - start:.1f} s", flush=True)

        # A shutdown ends a busy connection cleanly, without waiting for its searches.
        busy = busy_desk(100)
        server.terminate()
        assert busy.lines.read() == b""
        assert server.wait(30) == 0
    finally:
        server.kill()


if __name__ == "__main__":
    main(CHECKS)
