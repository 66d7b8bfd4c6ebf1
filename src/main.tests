// These tests run the real main on a simulated network, disk and clock.
import json
import server/scenarios { power_loss, set_disk_fault, start, write_bytes }

with scenarios

fn token_of(accountant: Str) -> Text { "{accountant}-0123456789abcdef" }

fn with_server(scene: fn()) {
  tokens = "TOKENS=ann:{token_of("ann")},bo:{token_of("bo")}"
  scenarios.run(main, settings: ["--listen", "127.0.0.1:8090", tokens], scene)
}

// Sends text on the named connection, which stays open, and returns what arrives.
fn exchange(connection: Str, text: Str) -> Text {
  write_bytes(connection, text, 5s).bytes().utf8_lossy()
}

// Sends a request, and returns a few words for each message that arrives.
fn send(connection: Str, request: Str) -> List<Text> {
  exchange(connection, "{request}\n").lines().map(line => summary(line))
}

fn summary(line: Str) -> Text {
  message = json.parse(line)
  match message.at("type").text() {
    "error" => message.at("code").text()
    else => message.at("type").text()
  }
}

fn hello(token: Str) -> Text {
  json.object().put("type", "hello").put("token", token).finish()
}

fn sign_in(connection: Str, accountant: Str = "ann") {
  expect send(connection, hello(token_of(accountant))) == ["ok"]
}

data Invoice is json.Json {
  id: Text,
  customer: Text = "Globex",
  date: Text = "2027-01-04",
  cents: Int,
}

fn add(invoices: [(Str, Int)]) -> Text {
  listed = invoices.map(((id, cents)) => Invoice { id, cents })
  json.object().put("type", "add").put("client", "acme").put("documents", listed).finish()
}

// ## Signing in

test "a connection is closed unless it begins with a good token" {
  with_server(() => {
    first = each(hello(token_of("eve")), hello(""), add([("A", 100)]))
    reply = write_bytes("stranger", "{first}\n{hello(token_of("ann"))}\n", 5s)
    expect summary(reply.bytes().utf8_lossy()) == "unauthorized"
    expect reply.is_closed()
  })
}

test "two accountants' clients are apart, even if they have the same name" {
  with_server(() => {
    for accountant in ["ann", "bo"] { sign_in(accountant, accountant) }
    expect send("ann", add([("A", 100)])) == ["ok"]
    expect send("bo", add([("A", 200)])) == ["ok"]
  })
}

// ## Adding documents

test "an invoice outlasts a power failure, and can be sent again but not changed" {
  with_server(() => {
    sign_in("before")
    expect send("before", add([("A", 100)])) == ["ok"]
    power_loss()
    start([])
    sign_in("after")
    expect send("after", add([("A", 101)])) == ["conflict"]
    expect send("after", add([("A", 100)])) == ["ok"]
  })
}

test "a batch that's refused or can't be saved adds nothing" {
  with_server(() => {
    sign_in("desk")
    expect send("desk", add([("A", 100), ("B", 5), ("B", 6)])) == ["conflict"]
    set_disk_fault(:full)
    expect send("desk", add([("A", 200)])) == ["unavailable"]
    set_disk_fault(:ok)
    expect send("desk", add([("A", 300)])) == ["ok"]
  })
}

test "a bad request is refused, and the connection carries on" {
  with_server(() => {
    sign_in("desk")
    for request in [
      "",
      "add",
      `{"type":"shred"}`,
      add([("A", 0)]),
      add([("A", -5)]),
      add([("A", 10_000_000_000_001)]),
      add([("", 5)]),
      add([("A", 5)]).replace(":5", ":5.5"),
      add([("A", 5)]).replace("01-04", "02-30"),
      add([("A", 5)]).replace(`"id"`, `"knid":"credit_note","id"`),
    ] {
      expect send("desk", request) == ["bad_request"]
    }

    expect send("desk", add([("A", 10_000_000_000_000)])) == ["ok"]
  })
}
