#!/usr/bin/env python3
"""Starts the built server on data from before confirmations were numbered.

That release wrote saved/unnumbered.tar.gz. Ann's client "acme" has INV-1041, INV-1042, INV-1043 and
CN-7 there, and INV-1041 is confirmed for P1.
"""
import pathlib
import subprocess

from harness import Connection, running_server

P1 = {"id": "P1", "date": "2027-01-05", "cents": 30000}
NAME = {"client": "acme", "payment_id": "P1", "confirmation": 1}
COMBINATION = {"documents": [{"id": "INV-1041", "cents": 30000}], "fee": 0, "paid": 30000}

archive = pathlib.Path(__file__).parent / "saved" / "unnumbered.tar.gz"
subprocess.run(["tar", "-xzf", archive, "--no-same-owner"], check=True)

with running_server():
    ask = Connection("acme").ask
    assert ask("search", payment=P1) == [{"type": "settled", **NAME, **COMBINATION}]
    record = {"type": "record", **NAME, "date": "2027-01-05", **COMBINATION}
    assert ask("history") == [{**record, "state": "standing"}]
    assert ask("undo", **NAME, reason="why") == [{"type": "undone", **NAME, "reason": "why"}]

# It was killed just after that reply.
with running_server():
    ask = Connection("acme").ask
    assert ask("history") == [{**record, "state": "undone", "reason": "why"}]
    ask("search", payment=P1)
    heard = ask("confirm", payment_id="P1", documents=["INV-1041"])
    assert heard[-1] == {"type": "settled", **NAME, "confirmation": 2, **COMBINATION}, heard
