"""What the scripts in this folder share. It has no #! line, so it isn't run as a test."""
import contextlib
import json
import os
import socket
import subprocess
import threading
import time
from concurrent.futures import ThreadPoolExecutor

TOKENS = {"ann": "0123456789abcdef", "bo": "fedcba9876543210"}
PORT = int(os.environ["PORT"])


@contextlib.contextmanager
def running_server():
    """Starts the built server on ./data and gives its process, which is killed afterward."""
    process = subprocess.Popen(
        [os.environ["PROGRAM"], "--listen", f"127.0.0.1:{PORT}"],
        env={**os.environ, "TOKENS": ",".join(f"{name}:{TOKENS[name]}" for name in TOKENS)},
        stdout=subprocess.PIPE,
    )
    try:
        assert process.stdout.readline().startswith(b"listening")
        yield process
    finally:
        process.kill()
        process.wait()


class Connection:
    """One signed-in connection, working on one client."""

    def __init__(self, client, accountant="ann"):
        self.client = client
        self.first_suggestions = {}
        self.socket = socket.create_connection(("127.0.0.1", PORT), timeout=120)
        self.lines = self.socket.makefile("rb")
        self.socket.sendall(b'{"type":"hello","token":"%s"}\n' % TOKENS[accountant].encode())
        self.expect_ok()

    def send(self, kind, **fields):
        request = {"type": kind, "client": self.client, **fields}
        self.socket.sendall(json.dumps(request).encode() + b"\n")

    def receive(self):
        message = json.loads(self.lines.readline())
        if "documents" in message:
            total = sum(line["cents"] for line in message["documents"])
            assert total - message["fee"] == message["paid"], message
        if message["type"] == "suggestion":
            self.first_suggestions.setdefault(message["payment_id"], message)
        return message

    def next_of(self, *kinds):
        while (message := self.receive())["type"] not in kinds:
            pass
        return message

    def expect_ok(self):
        reply = self.next_of("ok", "error")
        assert reply == {"type": "ok"}, reply

    def ask(self, kind, **fields):
        """Makes a request that has to be accepted, and returns what came before its `ok`."""
        self.send(kind, **fields)
        heard = []
        while (message := self.receive())["type"] != "ok":
            assert message["type"] != "error", message
            heard.append(message)
        return heard

    def add(self, documents):
        for start in range(0, len(documents), 2500):
            self.send("add", documents=documents[start:start + 2500])
            self.expect_ok()

    def search(self, payment_id, cents, max_suggestions=20, **fields):
        payment = {"id": payment_id, "date": "2027-03-01", "cents": cents, **fields}
        self.send("search", payment=payment, max_suggestions=max_suggestions)

    def confirm_first(self, payment_id):
        chosen = self.first_suggestions[payment_id]
        self.send("confirm", payment_id=payment_id, documents=ids_in(chosen), fee=chosen["fee"])


def ids_in(message):
    return [line["id"] for line in message["documents"]]


def numbered(number):
    return f"INV-{number:05}"


def invoice(document_id, cents, customer="Globex", date="2027-01-04"):
    return {"id": document_id, "customer": customer, "date": date, "cents": cents}


def busy_connection(searches):
    """Opens searches that have no match, and too many subsets to rule out."""
    connection = Connection("hard")
    connection.add([invoice(numbered(i), 1000 * i + 1) for i in range(60)])
    for i in range(searches):
        connection.search(f"hard {i}", 800_500)
        connection.expect_ok()
    return connection


@contextlib.contextmanager
def nobody_is_held_up():
    """Has another connection send requests all the while, and fails if one has a long wait."""
    bystander, done = Connection("bystander"), threading.Event()

    def longest_wait():
        longest = 0
        while not done.wait(0.02):
            start = time.monotonic()
            bystander.send("cancel", payment_id="P")
            assert bystander.receive()["code"] == "not_found"
            longest = max(longest, time.monotonic() - start)
        return longest

    with ThreadPoolExecutor() as pool:
        wait = pool.submit(longest_wait)
        try:
            yield
        finally:
            done.set()
    assert wait.result() < 3, f"another connection waited {wait.result():.1f} s"


def run_checks(checks):
    """Runs them in turn on one server, and then checks that it shuts down."""
    with running_server() as server:
        for check in checks:
            start = time.monotonic()
            with nobody_is_held_up():
                check()
            print(f"{check.__name__}: {time.monotonic() - start:.1f} s", flush=True)

        # A shutdown ends a busy connection cleanly, without waiting for its searches.
        busy = busy_connection(100)
        server.terminate()
        assert busy.lines.read() == b""
        assert server.wait(30) == 0
