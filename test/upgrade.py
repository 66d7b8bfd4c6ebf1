#!/usr/bin/env python3
"""Starts the built server on data from before confirmations were numbered.

That release wrote saved/unnumbered.tar.gz. Ann's client "acme" has INV-1041, INV-1042, INV-1043 and
CN-7 there, and INV-1041 is confirmed for P1.
"""
import contextlib
import json
import os
import pathlib
import socket
import subprocess

TOKEN = "0123456789abcdef"
PORT = int(os.environ["PORT"])
P1 = {"id": "P1", "date": "2027-01-05", "cents": 30000}
NAME = {"client": "acme", "payment_id": "P1", "confirmation": 1}
COMBINATION = {"documents": [{"id": "INV-1041", "cents": 30000}], "fee": 0, "paid": 30000}


@contextlib.contextmanager
def server():
    """Gives a function that makes a request, and returns what came before its `ok`."""
    process = subprocess.Popen(
        [os.environ["PROGRAM"], "--listen", f"127.0.0.1:{PORT}"],
        env={**os.environ, "TOKENS": f"ann:{TOKEN}"},
        stdout=subprocess.PIPE,
    )
    try:
        assert process.stdout.readline().startswith(b"listening")
        connection = socket.create_connection(("127.0.0.1", PORT), timeout=60)
        lines = connection.makefile("rb")

        def ask(kind, **fields):
            connection.sendall(json.dumps({"type": kind, **fields}).encode() + b"\n")
            heard = []
            while (message := json.loads(lines.readline()))["type"] != "ok":
                assert message["type"] != "error", message
                heard.append(message)
            return heard

        ask("hello", token=TOKEN)
        yield ask
    finally:
        process.kill()
        process.wait()


archive = pathlib.Path(__file__).parent / "saved" / "unnumbered.tar.gz"
subprocess.run(["tar", "-xzf", archive, "--no-same-owner"], check=True)

with server() as ask:
    assert ask("search", client="acme", payment=P1) == [{"type": "settled", **NAME, **COMBINATION}]
    record = {"type": "record", **NAME, "date": "2027-01-05", **COMBINATION}
    assert ask("history", client="acme") == [{**record, "state": "standing"}]
    assert ask("undo", **NAME, reason="why") == [{"type": "undone", **NAME, "reason": "why"}]

# It was killed just after that reply.
with server() as ask:
    assert ask("history", client="acme") == [{**record, "state": "undone", "reason": "why"}]
    ask("search", client="acme", payment=P1)
    heard = ask("confirm", client="acme", payment_id="P1", documents=["INV-1041"])
    assert heard[-1] == {"type": "settled", **NAME, "confirmation": 2, **COMBINATION}, heard
