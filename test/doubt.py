#!/usr/bin/env python3
"""Runs searches with a limit on doubt on the built server, with the most documents and searches."""
import random

from harness import Connection, invoice, numbered, run_checks


def outcomes(connection, payments, **limits):
    """Runs a search for each payment, and returns their suggestions and statuses."""
    for payment in payments:
        connection.send("search", payment=payment, **limits)
    suggestions, statuses = {payment["id"]: [] for payment in payments}, {}
    while len(statuses) < len(payments):
        message = connection.receive()
        if message["type"] == "suggestion":
            suggestions[message["payment_id"]].append(message)
        elif message["type"] == "status":
            statuses[message["payment_id"]] = message["status"]
        else:
            assert message == {"type": "ok"}, message
    return suggestions, statuses


def a_first_pass_at_the_limits():
    """10,000 invoices, and 1,000 payments with a fee, which most sums match by chance."""
    rng = random.Random(1)
    invoices = [invoice(numbered(i), rng.randrange(5_000, 900_000), f"c{i // 50}")
                for i in range(10_000)]
    Connection("first pass").add(invoices)
    payments = []
    for i in range(1000):
        paid = rng.sample(invoices[10 * i:10 * i + 10], 3)
        payments.append({
            "id": f"P{i}",
            "date": "2027-03-01",
            "cents": sum(each["cents"] for each in paid) - rng.choice([0, 0, 150]),
            "reference": " ".join(each["id"] for each in paid[:rng.randrange(4)]),
            "customer": paid[0]["customer"],
            "max_fee": 500,
        })

    everything, usual_statuses = outcomes(Connection("first pass"), payments)
    likely, statuses = outcomes(Connection("first pass"), payments, max_doubt=7)
    for payment_id, suggestions in everything.items():
        assert likely[payment_id] == [each for each in suggestions if each["doubt"] <= 7]
        is_all = likely[payment_id] == suggestions
        assert statuses[payment_id] == (usual_statuses[payment_id] if is_all else "too_doubtful")


def the_highest_limit():
    """The most suggestions, each with 500 of 10,000 invoices. With 501, they're too doubtful."""
    connection = Connection("highest")
    # Every other invoice is too large to be in a match, so that none is a run.
    connection.add([invoice(numbered(i), 10**9 if i % 2 else 100) for i in range(10_000)])
    payments = [{"id": f"{n}", "date": "2027-03-01", "cents": 100 * n} for n in (500, 501)]
    suggestions, statuses = outcomes(connection, payments, max_suggestions=1000, max_doubt=1000)
    assert [each["doubt"] for each in suggestions["500"]] == [1000] * 1000
    assert suggestions["501"] == [] and statuses == {"500": "too_many", "501": "too_doubtful"}


run_checks([a_first_pass_at_the_limits, the_highest_limit])
