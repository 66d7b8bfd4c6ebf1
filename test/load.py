#!/usr/bin/env python3
"""Runs the built server at its limits, where a simulation can't show time or memory."""
import random
import statistics
import time

from harness import Connection, busy_connection, ids_in, invoice, numbered, run_checks


def hard_searches_hold_up_nothing():
    busy = busy_connection(999)
    for connection in busy, Connection("hard"):
        connection.search("easy", 1002)
        status = connection.next_of("status")
        assert (status["payment_id"], status["status"]) == ("easy", "unique"), status


def a_change_puts_no_easy_search_behind_hard_ones():
    """10,000 invoices, and 900 hard searches with no customer, which each change sends back."""
    connection = Connection("changing")
    connection.add([invoice(numbered(i), 1000 * (i % 60) + 1, f"c{i // 60}") for i in range(9_990)])
    connection.add([invoice(numbered(10_000 + i), 70 + i, "Easy") for i in range(10)])
    for i in range(900):
        connection.search(f"hard {i}", 800_500)
        connection.expect_ok()

    waits = []
    for i in range(6):
        start = time.monotonic()
        connection.search(f"easy {i}", 70 + i, customer="Easy")
        status = connection.next_of("status")
        waits.append(time.monotonic() - start)
        assert (status["payment_id"], status["status"]) == (f"easy {i}", "unique"), status
        connection.confirm_first(f"easy {i}")
        connection.expect_ok()

    # It takes milliseconds, or over a second behind the hard ones. The median allows for a stall.
    assert statistics.median(waits[1:]) < 0.3, waits


def a_hard_search_gives_up():
    assert busy_connection(1).receive()["status"] == "gave_up"


def a_month_end_at_the_limits():
    """10,000 invoices, and 1,000 payments whose payers aren't known."""
    rng = random.Random(1)
    connection = Connection("month end")
    invoices = [invoice(numbered(i), rng.randrange(5_000, 900_000), f"c{i // 50}")
                for i in range(10_000)]
    connection.add(invoices)
    connection.send("add", documents=[invoice(numbered(10_000), 1)])
    assert connection.receive()["code"] == "over_quota"

    paid_by = {}
    for i in range(1000):
        paid = rng.sample(invoices[10 * i:10 * i + 10], 3)
        ids = paid_by[f"P{i}"] = sorted(each["id"] for each in paid)
        cents = sum(each["cents"] for each in paid) - rng.choice([0, 0, 150])
        connection.search(f"P{i}", cents, reference=" ".join(ids), max_fee=500)
    connection.search("one too many", 1)

    ended, refusals = set(), []
    while len(ended) < len(paid_by) or not refusals:
        message = connection.receive()
        if message["type"] == "status":
            ended.add(message["payment_id"])
        elif message["type"] == "error":
            refusals.append(message["code"])
    assert refusals == ["over_quota"]
    assert {name: ids_in(first) for name, first in connection.first_suggestions.items()} == paid_by

    settled = set()
    for payment_id, ids in list(paid_by.items())[:100]:
        connection.confirm_first(payment_id)
        while (message := connection.receive())["type"] not in ("ok", "error"):
            if message["type"] == "suggestion":
                assert settled.isdisjoint(ids_in(message))
        assert message["type"] == "ok", message
        settled.update(ids)


def the_largest_combination():
    """10,000 invoices with the longest ids, for the largest payment, with the longest reference."""
    connection = Connection("largest")
    connection.add([invoice(f"{i:064}", 10**9) for i in range(10_000)])
    connection.search("P", 10**13, reference="1 " * 500)
    assert connection.next_of("status")["status"] == "unique"
    connection.confirm_first("P")
    assert len(connection.receive()["documents"]) == 10_000
    connection.expect_ok()


def the_most_quoted_ids():
    """1,000 searches whose references are full of ids, and are all read again for a new one."""
    rng = random.Random(1)
    connection = Connection("quoted")
    invoices = [invoice(f"26-{i:04}", 100) for i in range(10_000)]
    connection.add(invoices)
    quoted = {}
    for i in range(1000):
        ids = quoted[f"P{i}"] = sorted(each["id"] for each in rng.sample(invoices, 125))
        connection.search(f"P{i}", 125 * 100, max_suggestions=1, reference=" ".join(ids) + "X")
    while len(connection.first_suggestions) < len(quoted):
        connection.receive()
    assert {name: ids_in(first) for name, first in connection.first_suggestions.items()} == quoted
    connection.confirm_first("P0")
    connection.expect_ok()
    for _ in range(999):
        assert connection.next_of("status")["status"] == "too_many"

    # X is dated after the payments and has no number, so it sends a search back only if the search
    # reads its reference again, and finds that id at the end.
    heard = connection.ask("add", documents=[invoice("X", 100, date="2027-03-02")])
    assert [message.get("status") for message in heard] == ["searching"] * 999


def the_most_dates():
    """1,000 searches whose references are full of dates, with an id that runs into each."""
    connection = Connection("dated")
    ids = [f"{day}-{month}" for day in range(1, 29) for month in range(1, 10)]
    ids.remove("2-7")  # Each year would spell this one, and then the ids would take the dates.
    ids += [f"27-{n}" for n in range(1000, 11_000 - len(ids))]
    connection.add([invoice(each, 100, date="2027-03-02") for each in ids])
    dates = " ".join(f"{1 + n % 28}.{1 + n % 9}.27" for n in range(130))
    for i in range(1000):
        connection.search(f"P{i}", 100, reference=dates)
    for _ in range(1000):
        assert connection.next_of("status")["status"] == "no_match"


def the_longest_catching_up():
    """Invoices that are dated after the payments, so each is tried against each long reference."""
    connection = Connection("next month")
    for i in range(400):
        connection.search(f"P{i}", 100, reference=" ".join(str(50_000 + n) for n in range(160)))
        connection.expect_ok()
    later = [invoice(numbered(i), 100, date="2027-03-02") for i in range(10_000)]
    connection.send("add", documents=later)
    connection.expect_ok()


def the_most_suggestions():
    connection = Connection("subscriptions")
    connection.add([invoice(numbered(i), 9900) for i in range(10_000)])
    for count in 3, 5000:
        connection.search(f"{count} of them", count * 9900, max_suggestions=1000)
        assert connection.next_of("status")["status"] == "too_many"


def the_most_alike_suggestions():
    """1,000 suggestions of 2,001 invoices, which differ only in the last."""
    connection = Connection("alike")
    connection.add([invoice(numbered(i), 10**6 if i < 2000 else 1) for i in range(3001)])
    connection.search("P", 2000 * 10**6 + 1, max_suggestions=1000)
    assert connection.next_of("status")["status"] == "too_many"


def a_hundred_connections_race():
    connections = [Connection("race") for _ in range(100)]
    connections[0].add([invoice(numbered(1), 500)])
    for i, connection in enumerate(connections):
        connection.search(f"P{i}", 500)
        assert connection.next_of("status")["status"] == "unique"
    for i, connection in enumerate(connections):
        connection.confirm_first(f"P{i}")
    replies = [connection.next_of("ok", "error").get("code", "ok") for connection in connections]
    assert sorted(replies) == ["already_settled"] * 99 + ["ok"]


def a_line_that_is_too_long():
    connection = Connection("x" * 2**20)
    connection.send("add", documents=[])
    assert connection.receive()["code"] == "bad_request" and connection.lines.read() == b""


run_checks([
    hard_searches_hold_up_nothing,
    a_change_puts_no_easy_search_behind_hard_ones,
    a_hard_search_gives_up,
    a_hundred_connections_race,
    a_line_that_is_too_long,
    the_largest_combination,
    the_most_quoted_ids,
    the_most_dates,
    the_longest_catching_up,
    the_most_suggestions,
    the_most_alike_suggestions,
    a_month_end_at_the_limits,
])
