#!/usr/bin/env python3
"""Runs the built server with a long record of confirmations, up to the limit on undone ones."""
import statistics
import time

from harness import Connection, ids_in, invoice, numbered, run_checks


def confirm(connection, payment_id, cents, ids):
    """Returns the confirmation's number."""
    connection.search(payment_id, cents, max_suggestions=1)
    connection.send("confirm", payment_id=payment_id, documents=ids)
    connection.expect_ok()
    settled = connection.next_of("settled", "error")
    connection.expect_ok()
    return settled["confirmation"]


def undo(connection, payment_id, number):
    connection.send("undo", payment_id=payment_id, confirmation=number, reason="x" * 200)


def history(connection, **filters):
    connection.send("history", **filters)
    while (message := connection.receive())["type"] == "record":
        yield message
    assert message == {"type": "ok"}, message


def a_long_record_slows_nothing():
    """A connection that has confirmed 5,000 times for 2,500 clients is as quick as a new one."""
    old = Connection("")
    for i in range(2500):
        old.client = f"client {i}"
        old.add([invoice(numbered(0), 100)])
        confirm(old, "P", 100, [numbered(0)])

    def round_trip(connection):
        start = time.monotonic()
        undo(connection, "Q", confirm(connection, "Q", 200, [numbered(1)]))
        connection.expect_ok()
        return time.monotonic() - start

    new = Connection("new")
    for connection in old, new:
        connection.add([invoice(numbered(1), 200)])
    for _ in range(2500):
        round_trip(old)

    # The two take turns, so that a busy machine slows both alike.
    old_times, new_times = zip(*[(round_trip(old), round_trip(new)) for _ in range(200)])
    medians = statistics.median(old_times), statistics.median(new_times)
    assert medians[0] < 2 * medians[1], medians
    assert [record["confirmation"] for record in history(old, document=numbered(1))] == [
        *range(1, 2701)
    ]


def the_most_undone_documents():
    """Confirmations of 10,000 invoices with the longest ids, until a million are undone."""
    # The limit is on all of an accountant's clients, and no other check uses this accountant.
    other = Connection("smallest", accountant="bo")
    other.add([invoice("A", 100)])
    undo(other, "P", confirm(other, "P", 100, ["A"]))
    other.expect_ok()

    connection = Connection("largest", accountant="bo")
    ids = [f"{i:064}" for i in range(10_000)]
    connection.add([invoice(each, 10**9) for each in ids])
    sizes = [10_000] * 99 + [9_999, 1]
    for number, size in enumerate(sizes, 1):
        assert confirm(connection, "P", size * 10**9, ids[:size]) == number
        undo(connection, "P", number)
        reply = connection.next_of("ok", "error")
        assert reply.get("code") == ("over_quota" if number == len(sizes) else None), reply

    listed = [(len(ids_in(record)), record["state"]) for record in history(connection)]
    assert listed == [(size, "undone") for size in sizes[:-1]] + [(1, "standing")]
    assert not list(history(connection, document="none"))


run_checks([a_long_record_slows_nothing, the_most_undone_documents])
