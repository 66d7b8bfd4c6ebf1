#!/usr/bin/env python3
"""Runs the built server at its limits, where a simulation can't show time or memory."""
import json
import os
import socket
import subprocess
import time

TOKEN = "0123456789abcdef"
PORT = int(os.environ["PORT"])


class Desk:
    """One signed-in connection, working on one client."""

    def __init__(self, client):
        self.client = client
        self.socket = socket.create_connection(("127.0.0.1", PORT), timeout=120)
        self.lines = self.socket.makefile("rb")
        self.socket.sendall(b'{"type":"hello","token":"%s"}\n' % TOKEN.encode())
        self.expect_ok()

    def send(self, kind, **fields):
        request = {"type": kind, "client": self.client, **fields}
        self.socket.sendall(json.dumps(request).encode() + b"\n")

    def receive(self):
        message = json.loads(self.lines.readline())
        if "documents" in message:
            total = sum(line["cents"] for line in message["documents"])
            assert total - message["fee"] == message["paid"], message
        return message

    def next_of(self, *kinds):
        while (message := self.receive())["type"] not in kinds:
            pass
        return message

    def expect_ok(self):
        reply = self.next_of("ok", "error")
        assert reply == {"type": "ok"}, reply

    def add(self, documents):
        for start in range(0, len(documents), 2500):
            self.send("add", documents=documents[start:start + 2500])
            self.expect_ok()

    def search(self, payment_id, cents, max_suggestions=20, **fields):
        payment = {"id": payment_id, "date": "2027-03-01", "cents": cents, **fields}
        self.send("search", payment=payment, max_suggestions=max_suggestions)


def invoice(number, cents, customer="Globex"):
    return {"id": f"INV-{number:05}", "customer": customer, "date": "2027-01-04", "cents": cents}


def busy_desk(searches):
    """Opens searches that have no match, and too many subsets to rule out."""
    desk = Desk("hard")
    desk.add([invoice(i, 1000 * i + 1) for i in range(60)])
    for i in range(searches):
        desk.search(f"hard {i}", 800_500)
        desk.expect_ok()
    return desk


def hard_searches_hold_up_nothing():
    busy = busy_desk(999)
    for desk in busy, Desk("hard"):
        desk.search("easy", 1002)
        status = desk.next_of("status")
        assert (status["payment_id"], status["status"]) == ("easy", "unique"), status


def a_hard_search_gives_up():
    assert busy_desk(1).receive()["status"] == "gave_up"


CHECKS = [
    hard_searches_hold_up_nothing,
    a_hard_search_gives_up,
]


def main():
    server = subprocess.Popen(
        [os.environ["PROGRAM"], "--listen", f"127.0.0.1:{PORT}"],
        env={**os.environ, "TOKENS": f"ann:{TOKEN}"},
        stdout=subprocess.PIPE,
    )
    try:
        assert server.stdout.readline().startswith(b"listening")
        for check in CHECKS:
            start = time.monotonic()
            check()
            print(f"{check.__name__}: {time.monotonic() - start:.1f} s", flush=True)

        # A shutdown ends a busy connection cleanly, without waiting for its searches.
        busy = busy_desk(100)
        server.terminate()
        assert busy.lines.read() == b""
        assert server.wait(30) == 0
    finally:
        server.kill()


main()
