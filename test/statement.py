#!/usr/bin/env python3
"""Times the built server with a whole bank statement's searches open on one connection."""
import contextlib
import itertools
import random
import threading
import time
import uuid
from concurrent.futures import ThreadPoolExecutor

from harness import Connection, ids_in, invoice, run_checks

BILLED_ON = "2026-12-20"
PAID_ON = "2027-01-05"


def advice(document):
    net, total = document["cents"] * 5 // 6, document["cents"]
    return (f"{document['id']} of 20.12.2026 net {net / 100:,.2f} VAT {(total - net) / 100:,.2f}"
            f" total {total / 100:,.2f}")


def just_the_id(document):
    return document["id"]


def without_letters(document):
    return document["id"].partition("-")[2]


def by_customer(n):
    """Such as ABC-2026-001, so that all the customers share nine short forms."""
    letters = "".join(chr(ord("A") + int(digit)) for digit in str((n - 1) // 9))
    return f"{letters}-2026-00{1 + n % 9}"


# How each client makes an id from a serial number, and how its customers quote an invoice.
STYLES = {
    "numbers": (str, advice),
    "prefixed": (lambda n: f"INV-{n}", advice),
    "uuids": (lambda n: str(uuid.uuid5(uuid.NAMESPACE_OID, str(n))), just_the_id),
    "short forms": (lambda n: f"INV-26-{n}", without_letters),
    "by customer": (by_customer, just_the_id),
    "shared short forms": (by_customer, without_letters),
}


def open_statement(client, style):
    """Returns a connection with 500 finished searches, each for one customer's nine invoices."""
    id_of, quote = STYLES[style]
    rng, connection = random.Random(1), Connection(client)
    invoices = [invoice(id_of(i + 1), rng.randint(5_000, 900_000), f"c{i // 9}", BILLED_ON)
                for i in range(4500)]
    connection.add(invoices)
    for i in range(500):
        paid = invoices[9 * i:9 * i + 9]
        connection.search(f"P{i}", sum(each["cents"] for each in paid), date=PAID_ON,
                          customer=f"c{i}", reference=" ".join(map(quote, paid)))
    for _ in range(500):
        assert connection.next_of("status")["status"] == "unique"
    return connection


def confirm_statement(connection, seconds=10):
    start = time.monotonic()
    for i in range(500):
        connection.confirm_first(f"P{i}")
    for i in range(500):
        assert [connection.receive()["type"] for _ in range(2)] == ["settled", "ok"]
        elapsed = time.monotonic() - start
        assert elapsed < seconds, f"{connection.client}: only {i} were confirmed in time"
    print(f"{connection.client}: confirmed in {time.monotonic() - start:.1f} s", flush=True)


def a_statement_is_confirmed_in_seconds():
    for style in STYLES:
        confirm_statement(open_statement(f"quiet {style}", style))


def a_second_connection_keeps_up():
    connection, laptop = [open_statement("shared", "numbers") for _ in range(2)]
    confirm_statement(connection, seconds=20)  # Both catch up on one core.
    assert [laptop.receive()["type"] for _ in range(500)] == ["settled"] * 500


@contextlib.contextmanager
def changing(client, change):
    """Has another connection make a change every 0.2 s, with serial numbers from 4501."""
    feed, done = Connection(client), threading.Event()

    def keep_changing():
        for number in itertools.count(4502):
            if done.wait(0.2):
                return
            change(feed, number)

    change(feed, 4501)
    with ThreadPoolExecutor() as pool:
        changes = pool.submit(keep_changing)
        try:
            time.sleep(1)
            yield
        finally:
            done.set()
    changes.result()


def expect_answer(connection, client, document_id, seconds, **fields):
    """Searches for a payment of that invoice, which it quotes."""
    payment = {"id": client, "date": PAID_ON, "cents": 20_000, "reference": document_id, **fields}
    start = time.monotonic()
    connection.socket.settimeout(seconds)
    connection.send("search", client=client, payment=payment)
    while client not in connection.first_suggestions:
        connection.receive()
        assert time.monotonic() - start < seconds, f"{client}: no suggestion in {seconds} s"
    assert ids_in(connection.first_suggestions[client]) == [document_id]
    print(f"{client}: answered in {time.monotonic() - start:.1f} s", flush=True)


def a_trickle_of_invoices_holds_up_no_easy_search():
    Connection("other").add([invoice("X-1", 20_000, date=BILLED_ON)])
    for style, (id_of, _) in STYLES.items():
        def bill_a_new_customer(feed, number):
            feed.add([invoice(id_of(number), 20_000, f"new {number}", BILLED_ON)])

        connection = open_statement(f"busy {style}", style)
        with changing(connection.client, bill_a_new_customer):
            expect_answer(connection, "other", "X-1", 3)
            expect_answer(connection, connection.client, id_of(4501), 3, customer="new 4501")


def searches_get_turns_though_catching_up_never_ends():
    """Every reference has the word "net", so each has to be read again when that id changes."""
    def correct(feed, number):
        feed.send("remove", documents=["NET"])
        feed.expect_ok()
        feed.add([invoice("NET", number, "Initech", BILLED_ON)])

    connection = open_statement("swamped", "numbers")
    connection.add([invoice("X-1", 20_000, date=BILLED_ON)])
    with changing(connection.client, correct):
        expect_answer(connection, connection.client, "X-1", 120)


run_checks([
    a_statement_is_confirmed_in_seconds,
    a_second_connection_keeps_up,
    a_trickle_of_invoices_holds_up_no_easy_search,
    searches_get_turns_though_catching_up_never_ends,
])
