// These tests run the real main on a simulated network, disk and clock. Such a test is called a
// *scene*, and scenes/ has the rest of them, by subject.
import json
import server/scenarios { power_loss, set_disk_fault, start, wait, write_bytes }
import ./scenes/requests { Billed, a_b_and_c, add, billed, cancel, confirm, globex, hello, search }
import ./scenes/wire { exchange, receive, send, send_for_doubts, summary, summary_with_doubt }

with scenarios

pub fn token_of(accountant: Str) -> Text { "{accountant}-0123456789abcdef" }

pub fn with_server(scene: fn()) {
  tokens = "TOKENS=" + ["ann", "anna", "bo"].map(name => "{name}:{token_of(name)}").join(",")
  scenarios.run(main, settings: ["--listen", "127.0.0.1:8090", tokens], scene)
}

pub fn sign_in(connection: Str, accountant: Str = "ann") {
  expect send(connection, hello(token_of(accountant))) == ["ok"]
}

// Signs each connection in as Ann, whose client has those documents.
pub fn with_book(connections: [Text], documents: [Billed], scene: fn()) {
  with_server(() => {
    for connection in connections { sign_in(connection) }
    expect send(connections[0], add(documents)) == ["ok"]
    scene()
  })
}

// ## Signing in

test "a connection is closed unless it begins with a good token" {
  with_server(() => {
    first = each(hello(token_of("eve")), hello(""), add([billed("A", 100)]))
    reply = write_bytes("stranger", "{first}\n{hello(token_of("ann"))}\n", 5s)
    expect summary(reply.bytes().utf8_lossy()) == "unauthorized"
    expect reply.is_closed()
  })
}

test "two accountants' clients are apart, even if they have the same name" {
  with_server(() => {
    for accountant in ["ann", "bo"] { sign_in(accountant, accountant) }
    expect send("ann", add([billed("A", 100)])) == ["ok"]
    expect send("bo", add([billed("A", 200)])) == ["ok"]
  })
}

test "a second hello is refused, and the connection stays its first accountant's" {
  with_server(() => {
    for connection in ["desk", "laptop"] { sign_in(connection) }
    expect send("desk", hello(token_of("bo"))) == ["bad_request"]
    expect send("desk", add([billed("INV-1041")])) == ["ok"]
    expect send("laptop", search("P", 20_000)) == ["ok", "P #1 INV-1041", "P unique"]
  })
}

// ## Adding documents

test "an invoice outlasts a power failure, and can be sent again but not changed" {
  with_server(() => {
    sign_in("before")
    expect send("before", add([billed("A", 100)])) == ["ok"]
    power_loss()
    start([])
    sign_in("after")
    expect send("after", add([billed("A", 101)])) == ["conflict"]
    expect send("after", add([billed("A", 100)])) == ["ok"]
  })
}

test "a batch that's refused or can't be saved adds nothing" {
  with_server(() => {
    sign_in("desk")
    expect send("desk", add([billed("A", 100), billed("B", 5), billed("B", 6)])) == ["conflict"]
    set_disk_fault(:full)
    expect send("desk", add([billed("A", 200)])) == ["unavailable"]
    set_disk_fault(:ok)
    expect send("desk", add([billed("A", 300)])) == ["ok"]
  })
}

test "a bad request is refused, and the connection carries on" {
  with_server(() => {
    sign_in("desk")
    for request in [
      "",
      "add",
      `{"type":"shred"}`,
      add([billed("A", 0)]),
      add([billed("A", -5)]),
      add([billed("A", 10_000_000_000_001)]),
      add([billed("", 5)]),
      add([billed("A", 5)]).replace(":5", ":5.5"),
      add([billed("A", 5, "2027-02-30")]),
      add([billed("A", 5)]).replace(`"id"`, `"knid":"credit_note","id"`),
    ] {
      expect send("desk", request) == ["bad_request"]
    }

    expect send("desk", add([billed("A", 10_000_000_000_000)])) == ["ok"]
  })
}

// ## Searching

test "several searches stream over one connection" {
  with_book(["desk"], a_b_and_c, () => {
    heard = send("desk", [search("P", 300), search("Q", 500), search("R", 7)].join("\n"))
    expect heard.count(it => it == "ok") == 3
    expect heard.filter(it => it.starts_with("P")) == ["P #1 C", "P #2 A+B", "P ambiguous"]
    expect heard.filter(it => it.starts_with("Q")) == ["Q #1 B+C", "Q unique"]
    expect heard.filter(it => it.starts_with("R")) == ["R no_match"]
  })
}

test "a search hears of another connection's new invoice, however long it's been, until it's canceled" {
  with_book(["desk", "feed"], a_b_and_c, () => {
    expect send("desk", search("P", 7)) == ["ok", "P no_match"]
    expect send("desk", search("P", 7)) == ["conflict"]
    wait(3h)
    expect send("feed", add([billed("D", 7)])) == ["ok"]
    expect receive("desk") == ["P searching", "P #1 D", "P unique"]

    expect send("desk", cancel("P")) == ["ok"]
    expect send("feed", add([billed("E", 7)])) == ["ok"]
    expect send("desk", cancel("P")) == ["not_found"]
  })
}

test "a search sees neither another accountant's invoices nor another client's" {
  with_book(["ann"], a_b_and_c, () => {
    sign_in("bo", "bo")
    expect send("bo", search("P", 100)) == ["ok", "P no_match"]
    expect send("ann", search("P", 100, client: "acm")) == ["ok", "P no_match"]
  })
}

test "a mistyped payer has no match, even if the reference quotes an invoice" {
  with_book(["desk"], [billed("INV-1041")], () => {
    expect send("desk", search("P", 20_000, "INV-1041", customer: "GLOBEX")) == ["ok", "P no_match"]
  })
}

test "in a full search, a suggestion may be outranked by a tie" {
  invoices = [billed("INV-1041", date: "2026-12-01"), billed("INV-1042", date: "2026-12-15")]
  with_book(["desk"], invoices, () => {
    expect send_for_doubts("desk", search("P", 20_000, max_suggestions: 2))
      == ["ok", "P #1 INV-1041 (2)", "P #2 INV-1042 (2)", "P ambiguous"]
    heard = exchange("desk", add([billed("INV-1040", date: "2026-11-20")]) + "\n").lines()
    expect heard.map(line => summary_with_doubt(line))
      == ["P searching", "ok", "P #2 withdrawn", "P #3 INV-1040 (2)", "P too_many"]
    expect json.parse(heard[2]).at("reason").text() == "outranked"
  })
}

// ## Limits

test "a customer's name may have 64 bytes" {
  with_book(["desk"], [], () => {
    expect send("desk", add([billed("A", customer: "Я".repeat(32))])) == ["ok"]
    expect send("desk", add([billed("B", customer: "Я".repeat(32) + "a")])) == ["bad_request"]
  })
}

test "a search may have a reference of 1,000 bytes, and from 1 to 1,000 suggestions" {
  with_book(["desk"], [], () => {
    expect send("desk", search("P", 20_000, "x".repeat(1_001))) == ["bad_request"]
    expect send("desk", search("P", 20_000, max_suggestions: 0)) == ["bad_request"]
    expect send("desk", search("P", 20_000, max_suggestions: 1_001)) == ["bad_request"]

    expect send("desk", search("P", 20_000, "x".repeat(1_000))) == ["ok", "P no_match"]
    expect send("desk", search("Q", 20_000, max_suggestions: 1)) == ["ok", "Q no_match"]
    expect send("desk", search("R", 20_000, max_suggestions: 1_000)) == ["ok", "R no_match"]
  })
}

test "a line that takes over 30 s to arrive drops the connection" {
  with_book(["desk"], [], () => {
    for _ in 0..29 { expect not write_bytes("desk", " ", 1s).is_closed() }
    expect write_bytes("desk", " ", 2s).is_closed()
  })
}

// ## The wire format

test "the part payment in README.md" {
  removing = `{"type":"remove","client":"acme","documents":["INV-1043"]}`
  adding = `{"type":"add","client":"acme","documents":[{"id":"INV-1043-A","customer":"Globex","date":"2026-12-20","cents":20000},{"id":"INV-1043-B","customer":"Globex","date":"2026-12-20","cents":30000}]}`
  with_book(["X", "Y", "Z"], globex, () => {
    expect send("X", search("P", 20_000, "INV-1043")) == ["ok", "P no_match"]
    expect send("X", removing) == ["ok"]
    expect send("X", adding) == ["P searching", "ok", "P #1 INV-1043-A", "P unique"]
    expect send("X", confirm("P", ["INV-1043-A"])) == ["P settled INV-1043-A", "ok"]
    expect send("X", search("Q", 30_000, "INV-1043"))[1] == "Q #1 INV-1043-B"
  })
}

test "the conversation in README.md" {
  requests = [
    `{"type":"add","client":"acme","documents":[{"id":"INV-1041","customer":"Globex","date":"2027-01-04","cents":70000},{"id":"INV-1042","customer":"Globex","date":"2027-01-11","cents":50000},{"id":"CN-7","kind":"credit_note","customer":"Globex","date":"2027-01-12","cents":20000}]}`,
    `{"type":"search","client":"acme","payment":{"id":"P1","date":"2027-02-01","cents":98500,"reference":"inv 1041/42","max_fee":2500}}`,
    `{"type":"search","client":"acme","payment":{"id":"P2","date":"2027-02-02","cents":70000}}`,
    `{"type":"confirm","client":"acme","payment_id":"P1","documents":["INV-1041","INV-1042","CN-7"],"fee":1500}`,
  ]
  messages = [
    `{"type":"ok"}`,
    `{"type":"ok"}`,
    `{"type":"suggestion","client":"acme","payment_id":"P1","number":1,"doubt":6,"documents":[{"id":"CN-7","cents":-20000},{"id":"INV-1041","cents":70000},{"id":"INV-1042","cents":50000}],"fee":1500,"paid":98500}`,
    `{"type":"status","client":"acme","payment_id":"P1","status":"unique"}`,
    `{"type":"ok"}`,
    `{"type":"suggestion","client":"acme","payment_id":"P2","number":1,"doubt":2,"documents":[{"id":"INV-1041","cents":70000}],"fee":0,"paid":70000}`,
    `{"type":"status","client":"acme","payment_id":"P2","status":"unique"}`,
    `{"type":"settled","client":"acme","payment_id":"P1","confirmation":1,"documents":[{"id":"CN-7","cents":-20000},{"id":"INV-1041","cents":70000},{"id":"INV-1042","cents":50000}],"fee":1500,"paid":98500}`,
    `{"type":"withdrawn","client":"acme","payment_id":"P2","number":1,"reason":"document_gone"}`,
    `{"type":"status","client":"acme","payment_id":"P2","status":"no_match"}`,
    `{"type":"ok"}`,
  ]
  with_server(() => {
    sign_in("desk")
    heard = requests.map(request => exchange("desk", "{request}\n")).join("")
    expect heard == messages.join("\n") + "\n"
  })
}
