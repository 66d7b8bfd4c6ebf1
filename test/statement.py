#!/usr/bin/env python3
"""Times the built server with a whole bank statement's searches open on one connection."""
import random
import time
import uuid

from load import Desk, main

PAID_ON = "2027-01-05"


def advice(invoice):
    net, total = invoice["cents"] * 5 // 6, invoice["cents"]
    return (f"{invoice['id']} of 20.12.2026 net {net / 100:,.2f} VAT {(total - net) / 100:,.2f}"
            f" total {total / 100:,.2f}")


def just_the_id(invoice):
    return invoice["id"]


def without_letters(invoice):
    return invoice["id"].partition("-")[2]


def by_customer(n):
    """Such as ABC-2026-001, so that all the customers share nine short forms."""
    letters = "".join(chr(ord("A") + int(digit)) for digit in str((n - 1) // 9))
    return f"{letters}-2026-00{1 + n % 9}"


# How each client makes an id from a serial number, and how its customers quote an invoice.
STYLES = {
    "numbers": (str, advice),
    "prefixed": (lambda n: f"INV-{n}", advice),
    "uuids": (lambda n: str(uuid.uuid5(uuid.NAMESPACE_OID, str(n))), just_the_id),
    "short forms": (lambda n: f"INV-26-{n}", without_letters),
    "by customer": (by_customer, just_the_id),
    "shared short forms": (by_customer, without_letters),
}


def billed(document_id, customer, cents=20_000, date="2026-12-20"):
    return {"id": document_id, "customer": customer, "date": date, "cents": cents}


def open_statement(client, style):
    """Returns a connection with 500 finished searches, each for one customer's nine invoices."""
    id_of, quote = STYLES[style]
    rng, desk = random.Random(1), Desk(client)
    invoices = [billed(id_of(i + 1), f"c{i // 9}", rng.randint(5_000, 900_000)) for i in range(4500)]
    desk.add(invoices)
    for i in range(500):
        paid = invoices[9 * i:9 * i + 9]
        desk.search(f"P{i}", sum(each["cents"] for each in paid), date=PAID_ON, customer=f"c{i}",
                    reference=" ".join(map(quote, paid)))
    for _ in range(500):
        assert desk.next_of("status")["status"] == "unique"
    return desk


def confirm_statement(desk, seconds=10):
    start = time.monotonic()
    for i in range(500):
        desk.confirm_first(f"P{i}")
    for i in range(500):
        assert [desk.receive()["type"] for _ in range(2)] == ["settled", "ok"]
        assert time.monotonic() - start < seconds, f"{desk.client}: only {i} were confirmed in time"
    print(f"{desk.client}: confirmed in {time.monotonic() - start:.1f} s", flush=True)


def a_statement_is_confirmed_in_seconds():
    for style in STYLES:
        confirm_statement(open_statement(f"quiet {style}", style))


def a_second_connection_keeps_up():
    desk, laptop = [open_statement("shared", "numbers") for _ in range(2)]
    confirm_statement(desk, seconds=20)  # Both catch up on one core.
    assert [laptop.receive()["type"] for _ in range(500)] == ["settled"] * 500


main([a_statement_is_confirmed_in_seconds, a_second_connection_keeps_up])
