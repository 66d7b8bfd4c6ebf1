#!/usr/bin/env python3
"""Runs the built server with a long record of confirmations, up to the limit on undone ones."""
import statistics
import time

from load import Desk, ids_in, invoice, main


def confirm(desk, payment_id, cents, ids):
    """Returns the confirmation's number."""
    desk.search(payment_id, cents, max_suggestions=1)
    desk.send("confirm", payment_id=payment_id, documents=ids)
    desk.expect_ok()
    settled = desk.next_of("settled", "error")
    desk.expect_ok()
    return settled["confirmation"]


def undo(desk, payment_id, number):
    desk.send("undo", payment_id=payment_id, confirmation=number, reason="x" * 200)


def history(desk, **filters):
    desk.send("history", **filters)
    while (message := desk.receive())["type"] == "record":
        yield message
    assert message == {"type": "ok"}, message


def a_long_record_slows_nothing():
    """A connection that has confirmed 5,000 times for 2,500 clients is as quick as a new one."""
    old = Desk("")
    for i in range(2500):
        old.client = f"client {i}"
        old.add([invoice(0, 100)])
        confirm(old, "P", 100, ["INV-00000"])

    def round_trip(desk):
        start = time.monotonic()
        undo(desk, "Q", confirm(desk, "Q", 200, ["INV-00001"]))
        desk.expect_ok()
        return time.monotonic() - start

    new = Desk("new")
    for desk in old, new:
        desk.add([invoice(1, 200)])
    for _ in range(2500):
        round_trip(old)

    # The two take turns, so that a busy machine slows both alike.
    old_times, new_times = zip(*[(round_trip(old), round_trip(new)) for _ in range(200)])
    medians = statistics.median(old_times), statistics.median(new_times)
    assert medians[0] < 2 * medians[1], medians
    assert [record["confirmation"] for record in history(old, document="INV-00001")] == [
        *range(1, 2701)
    ]


def the_most_undone_documents():
    """Confirmations of 10,000 invoices with the longest ids, until a million are undone."""
    desk = Desk("largest")
    ids = [f"{i:064}" for i in range(10_000)]
    desk.add([{**invoice(0, 10**9), "id": each} for each in ids])
    sizes = [10_000] * 99 + [10_000 - 2900, 1]  # The check above has undone 2,900.
    for number, size in enumerate(sizes, 1):
        assert confirm(desk, "P", size * 10**9, ids[:size]) == number
        undo(desk, "P", number)
        reply = desk.next_of("ok", "error")
        assert reply.get("code") == ("over_quota" if number == len(sizes) else None), reply

    listed = [(len(ids_in(record)), record["state"]) for record in history(desk)]
    assert listed == [(size, "undone") for size in sizes[:-1]] + [(1, "standing")]
    assert not list(history(desk, document="none"))


main([a_long_record_slows_nothing, the_most_undone_documents])
