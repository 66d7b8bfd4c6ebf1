// These tests run the real main on a simulated network, disk and clock. Such a test is called a
// *scene*, and scenes/ has the rest of them, by subject.
import random
import server/scenarios { power_loss, set_disk_fault, start, wait, write_bytes }
import ./scenes/requests {
  Billed, a_b_and_c, add, billed, cancel, confirm, globex, hello, history, remove, request_of,
  search, undo,
}
import ./scenes/wire { exchange, receive, receive_for_doubts, send, send_for_doubts, summary }

with scenarios

pub fn token_of(accountant: Str) -> Text { "{accountant}-0123456789abcdef" }

pub fn with_server(scene: fn()) {
  tokens = "TOKENS=" + ["ann", "anna", "bo"].map(name => "{name}:{token_of(name)}").join(",")
  scenarios.run(main, settings: ["--listen", "127.0.0.1:8090", tokens], scene)
}

pub fn sign_in(connection: Str, accountant: Str = "ann") {
  expect send(connection, hello(token_of(accountant))) == ["ok"]
}

// Signs each connection in as Ann, whose client has those documents.
pub fn with_book(connections: [Text], documents: [Billed], scene: fn()) {
  with_server(() => {
    for connection in connections { sign_in(connection) }
    expect send(connections[0], add(documents)) == ["ok"]
    scene()
  })
}

// ## Signing in

test "a connection is closed unless it begins with a good token" {
  with_server(() => {
    first = each(hello(token_of("eve")), hello(""), add([billed("A", 100)]))
    reply = write_bytes("stranger", "{first}\n{hello(token_of("ann"))}\n", 5s)
    expect summary(reply.bytes().utf8_lossy()) == "unauthorized"
    expect reply.is_closed()
  })
}

test "two accountants' clients are apart, even if they have the same name" {
  with_server(() => {
    for accountant in ["ann", "bo"] { sign_in(accountant, accountant) }
    expect send("ann", add([billed("A", 100)])) == ["ok"]
    expect send("bo", add([billed("A", 200)])) == ["ok"]
  })
}

// ## Adding documents

test "an invoice outlasts a power failure, and can be sent again but not changed" {
  with_server(() => {
    sign_in("before")
    expect send("before", add([billed("A", 100)])) == ["ok"]
    power_loss()
    start([])
    sign_in("after")
    expect send("after", add([billed("A", 101)])) == ["conflict"]
    expect send("after", add([billed("A", 100)])) == ["ok"]
  })
}

test "a batch that's refused or can't be saved adds nothing" {
  with_server(() => {
    sign_in("desk")
    expect send("desk", add([billed("A", 100), billed("B", 5), billed("B", 6)])) == ["conflict"]
    set_disk_fault(:full)
    expect send("desk", add([billed("A", 200)])) == ["unavailable"]
    set_disk_fault(:ok)
    expect send("desk", add([billed("A", 300)])) == ["ok"]
  })
}

test "a bad request is refused, and the connection carries on" {
  with_server(() => {
    sign_in("desk")
    for request in [
      "",
      "add",
      `{"type":"shred"}`,
      add([billed("A", 0)]),
      add([billed("A", -5)]),
      add([billed("A", 10_000_000_000_001)]),
      add([billed("", 5)]),
      add([billed("A", 5)]).replace(":5", ":5.5"),
      add([billed("A", 5, "2027-02-30")]),
      add([billed("A", 5)]).replace(`"id"`, `"knid":"credit_note","id"`),
    ] {
      expect send("desk", request) == ["bad_request"]
    }

    expect send("desk", add([billed("A", 10_000_000_000_000)])) == ["ok"]
  })
}

// ## Searching

test "several searches stream over one connection" {
  with_book(["desk"], a_b_and_c, () => {
    heard = send("desk", [search("P", 300), search("Q", 500), search("R", 7)].join("\n"))
    expect heard.count(it => it == "ok") == 3
    expect heard.filter(it => it.starts_with("P")) == ["P #1 C", "P #2 A+B", "P ambiguous"]
    expect heard.filter(it => it.starts_with("Q")) == ["Q #1 B+C", "Q unique"]
    expect heard.filter(it => it.starts_with("R")) == ["R no_match"]
  })
}

test "a search hears of another connection's new invoice, however long it's been, until it's canceled" {
  with_book(["desk", "feed"], a_b_and_c, () => {
    expect send("desk", search("P", 7)) == ["ok", "P no_match"]
    expect send("desk", search("P", 7)) == ["conflict"]
    wait(3h)
    expect send("feed", add([billed("D", 7)])) == ["ok"]
    expect receive("desk") == ["P searching", "P #1 D", "P unique"]

    expect send("desk", cancel("P")) == ["ok"]
    expect send("feed", add([billed("E", 7)])) == ["ok"]
    expect send("desk", cancel("P")) == ["not_found"]
  })
}

test "a search sees neither another accountant's invoices nor another client's" {
  with_book(["ann"], a_b_and_c, () => {
    sign_in("bo", "bo")
    expect send("bo", search("P", 100)) == ["ok", "P no_match"]
    expect send("ann", search("P", 100, client: "acm")) == ["ok", "P no_match"]
  })
}

// ## A limit on doubt

const likely_and_unlikely: List<Billed> = [
  billed("INV-900", 30_000, "2026-08-03"),
  billed("INV-1041", 30_000, "2026-12-01"),
  billed("INV-1042", 30_000, "2026-12-15"),
  billed("INV-1043", 31_000, "2026-12-20"),
]

const p1_suggestions: List<Text> = [
  "P1 #1 INV-1041 (2)", "P1 #2 INV-1042 (2)", "P1 #3 INV-900 (3)", "P1 #4 INV-1043 (6)",
]

fn first_of_p1(count: Size, status: Str) -> List<Text> {
  var heard: List<Text> = ["ok"]
  heard.extend(p1_suggestions[..count])
  heard + ["P1 {status}"]
}

test "a max_doubt that leaves nothing out changes no message" {
  with_book(["X", "Y"], likely_and_unlikely, () => {
    expect send_for_doubts("X", search("P1", 30_000, max_fee: 1_000)) == first_of_p1(4, "ambiguous")
    expect send("X", cancel("P1")) == ["ok"]
    expect exchange("X", search("P1", 30_000, max_fee: 1_000, max_doubt: each(6, 1_000)) + "\n")
      == exchange("Y", search("P1", 30_000, max_fee: 1_000) + "\n")
  })
}

test "a search sends only what's within its max_doubt, and the limit ends with it" {
  (max_doubt, count) = each((5, 3), (3, 3), (2, 2), (1, 0))
  with_book(["X", "Y"], likely_and_unlikely, () => {
    expect send_for_doubts("X", search("P1", 30_000, max_fee: 1_000, max_doubt: max_doubt))
      == first_of_p1(count, "too_doubtful")
    expect send("X", cancel("P1")) == ["ok"]
    expect send_for_doubts("X", search("P1", 30_000, max_fee: 1_000)) == first_of_p1(4, "ambiguous")
  })
}

test "a search is too_many only if it has too many within its max_doubt" {
  (max_doubt, status) = each((3, "too_many"), (2, "too_doubtful"))
  with_book(["X", "Y"], likely_and_unlikely, () => {
    request = search("P1", 30_000, max_fee: 1_000, max_suggestions: 2, max_doubt: max_doubt)
    expect send_for_doubts("X", request) == first_of_p1(2, status)
  })
}

test "a new invoice is suggested only if it's within the max_doubt" {
  listed = [billed("INV-901", 30_000, "2026-08-10"), billed("INV-1044", 30_000, "2026-12-28")]
  with_book(["X", "Y"], likely_and_unlikely, () => {
    _ = send("X", search("P1", 30_000, max_fee: 1_000, max_doubt: 2))
    expect send("Y", add(listed)) == ["ok"]
    expect receive_for_doubts("X") == ["P1 searching", "P1 #3 INV-1044 (2)", "P1 too_doubtful"]
  })
}

// X quotes INV-1043, which is all that keeps INV-900 over its limit.
fn with_quoting_search(scene: fn()) {
  with_book(["X", "Y"], likely_and_unlikely, () => {
    expect send_for_doubts("X", search("P1", 30_000, "INV-1043", max_fee: 1_000, max_doubt: 6))
      == ["ok", "P1 #1 INV-1043 (4)", "P1 #2 INV-1041 (6)", "P1 #3 INV-1042 (6)", "P1 too_doubtful"]
    scene()
  })
}

test "a confirmation brings a match within the max_doubt, and it stays when that's undone" {
  with_quoting_search(() => {
    _ = send("Y", search("P2", 31_000))
    expect send("Y", confirm("P2", ["INV-1043"])) == ["P2 settled INV-1043", "ok"]
    expect receive_for_doubts("X")
      == ["P1 #1 withdrawn", "P1 searching", "P1 #4 INV-900 (3)", "P1 ambiguous"]
    expect send("Y", undo("P2", 1)) == ["P2 undone: bounced", "ok"]
    expect receive_for_doubts("X") == ["P1 searching", "P1 #5 INV-1043 (4)", "P1 ambiguous"]
  })
}

test "a removal brings a match within the max_doubt" {
  with_quoting_search(() => {
    expect send("Y", remove(["INV-1043"])) == ["ok"]
    expect receive_for_doubts("X")
      == ["P1 #1 withdrawn", "P1 searching", "P1 #4 INV-900 (3)", "P1 ambiguous"]
  })
}

test "a search with a max_doubt is unique or no_match if there's nothing to leave out" {
  with_book(["X", "Y"], likely_and_unlikely, () => {
    expect send_for_doubts("X", search("P2", 31_000, "INV-1043", max_doubt: 0))
      == ["ok", "P2 #1 INV-1043 (0)", "P2 unique"]
    expect send("X", search("P3", 100, max_doubt: 0)) == ["ok", "P3 no_match"]
  })
}

test "a max_doubt limits neither another connection's search nor what may be confirmed" {
  with_book(["X", "Y"], likely_and_unlikely, () => {
    expect send_for_doubts("X", search("P1", 30_000, max_fee: 1_000, max_doubt: 2))
      == first_of_p1(2, "too_doubtful")
    expect send_for_doubts("Y", search("P1", 30_000, max_fee: 1_000)) == first_of_p1(4, "ambiguous")
    expect send("X", confirm("P1", ["INV-1043"], fee: 1_000)) == ["P1 settled INV-1043", "ok"]
    expect receive("Y") == ["P1 settled INV-1043"]
  })
}

test "a max_doubt that isn't a whole number from 0 to 1,000 opens no search" {
  payment = `{"id":"P1","date":"2027-01-05","cents":30000,"customer":null,"max_fee":1000}`
  request = request_of("search").raw("payment", payment)
  with_book(["X", "Y"], likely_and_unlikely, () => {
    for value in ["-1", "1001", "2.5", `"2"`, "null", "true", "[2]", "1{"0".repeat(30)}"] {
      expect send("X", request.raw("max_doubt", value).finish()) == ["bad_request"]
      expect send("X", cancel("P1")) == ["not_found"]
    }

    // The rest of the request is good, since a payment's customer may be null.
    expect send_for_doubts("X", request.finish()) == first_of_p1(4, "ambiguous")
  })
}

// ## Keeping accountants apart

test "another accountant can't remove or settle my invoices, or tell which are settled" {
  with_book(["ann"], a_b_and_c, () => {
    _ = send("ann", search("P", 100)) + send("ann", search("Q", 200))
    expect send("ann", confirm("P", ["A"])) == ["P settled A", "ok"]

    sign_in("bo", "bo")
    expect send("bo", remove(["A", "B"])) == ["ok"]
    expect send("bo", cancel("Q")) == ["not_found"]
    expect send("bo", confirm("P", ["A"])) == ["not_found"]
    expect send("bo", search("P", 200)) == ["ok", "P no_match"]
    for id in ["A", "B"] { expect send("bo", confirm("P", [id])) == ["not_found"] }

    _ = send("bo", add([billed("A", 150), billed("B", 50)])) + send("bo", search("Q", 200))
    expect send("bo", confirm("Q", ["A", "B"])).has("Q settled A+B")
    expect send("ann", confirm("Q", ["B"])) == ["Q settled B", "ok"]
  })
}

test "another accountant's ids don't change how my reference is read" {
  with_server(() => {
    for accountant in ["ann", "bo"] { sign_in(accountant, accountant) }
    later = [billed("1041", 100, "2027-03-01")]
    expect send("bo", add(later)) == ["ok"]
    expect send("bo", search("P", 100, "1041-1")) == ["ok", "P #1 1041", "P unique"]

    expect send("ann", add([billed("1041-1", 5)])) == ["ok"]
    expect send("bo", search("Q", 100, "1041-1")) == ["ok", "Q #1 1041", "Q unique"]
    expect send("bo", add([billed("1041-1", 5)])).has("Q #1 withdrawn")
  })
}

// Each of these changes what a reference says about another.
const overlapping_ids: List<Text> = ["1041", "1041-1", "41", "CN-41"]

// A few requests, whose ids and amounts are so few that they often meet.
fn random_requests(edit rng: random.Rng) -> List<Text> {
  id = overlapping_ids[rng.below(4)]
  payment = ["P", "Q", "R"][rng.below(3)]
  cents = [100, 100, 100, 200][rng.below(4)]
  adding = add([billed(id, cents, ["2027-01-04", "2027-03-01"][rng.below(2)])])
  opening = search(payment, cents, overlapping_ids[rng.below(4)])
  match rng.below(9) {
    0 => [adding]
    1 => [opening]
    2 => [remove([id])]
    3 => [cancel(payment)]
    4 => [confirm(payment, [id])]
    5 => [undo(payment, 1 + rng.below(2))]
    6 => [history()]
    else => [adding, opening, confirm(payment, [id])]
  }
}

test "an accountant is sent the same bytes as on an empty server, whatever others do" (seed: u32) {
  with_server(() => {
    var rng = random.new(seed)
    for accountant in ["ann", "anna", "bo"] { sign_in(accountant, accountant) }
    requests = List.filled_by(12, _ => random_requests(edit rng)).join([])
    when_alone = requests.map(request => exchange("bo", "{request}\n"))
    for i, request in requests {
      _ = send("anna", random_requests(edit rng).join("\n"))
      expect exchange("ann", "{request}\n") == when_alone[i]
    }
  })
}

// ## The wire format

test "the part payment in README.md" {
  removing = `{"type":"remove","client":"acme","documents":["INV-1043"]}`
  adding = `{"type":"add","client":"acme","documents":[{"id":"INV-1043-A","customer":"Globex","date":"2026-12-20","cents":20000},{"id":"INV-1043-B","customer":"Globex","date":"2026-12-20","cents":30000}]}`
  with_book(["X", "Y", "Z"], globex, () => {
    expect send("X", search("P", 20_000, "INV-1043")) == ["ok", "P no_match"]
    expect send("X", removing) == ["ok"]
    expect send("X", adding) == ["P searching", "ok", "P #1 INV-1043-A", "P unique"]
    expect send("X", confirm("P", ["INV-1043-A"])) == ["P settled INV-1043-A", "ok"]
    expect send("X", search("Q", 30_000, "INV-1043"))[1] == "Q #1 INV-1043-B"
  })
}

test "the conversation in README.md" {
  requests = [
    `{"type":"add","client":"acme","documents":[{"id":"INV-1041","customer":"Globex","date":"2027-01-04","cents":70000},{"id":"INV-1042","customer":"Globex","date":"2027-01-11","cents":50000},{"id":"CN-7","kind":"credit_note","customer":"Globex","date":"2027-01-12","cents":20000}]}`,
    `{"type":"search","client":"acme","payment":{"id":"P1","date":"2027-02-01","cents":98500,"reference":"inv 1041/42","max_fee":2500}}`,
    `{"type":"search","client":"acme","payment":{"id":"P2","date":"2027-02-02","cents":70000}}`,
    `{"type":"confirm","client":"acme","payment_id":"P1","documents":["INV-1041","INV-1042","CN-7"],"fee":1500}`,
  ]
  messages = [
    `{"type":"ok"}`,
    `{"type":"ok"}`,
    `{"type":"suggestion","client":"acme","payment_id":"P1","number":1,"doubt":6,"documents":[{"id":"CN-7","cents":-20000},{"id":"INV-1041","cents":70000},{"id":"INV-1042","cents":50000}],"fee":1500,"paid":98500}`,
    `{"type":"status","client":"acme","payment_id":"P1","status":"unique"}`,
    `{"type":"ok"}`,
    `{"type":"suggestion","client":"acme","payment_id":"P2","number":1,"doubt":2,"documents":[{"id":"INV-1041","cents":70000}],"fee":0,"paid":70000}`,
    `{"type":"status","client":"acme","payment_id":"P2","status":"unique"}`,
    `{"type":"settled","client":"acme","payment_id":"P1","confirmation":1,"documents":[{"id":"CN-7","cents":-20000},{"id":"INV-1041","cents":70000},{"id":"INV-1042","cents":50000}],"fee":1500,"paid":98500}`,
    `{"type":"withdrawn","client":"acme","payment_id":"P2","number":1,"reason":"document_gone"}`,
    `{"type":"status","client":"acme","payment_id":"P2","status":"no_match"}`,
    `{"type":"ok"}`,
  ]
  with_server(() => {
    sign_in("desk")
    heard = requests.map(request => exchange("desk", "{request}\n")).join("")
    expect heard == messages.join("\n") + "\n"
  })
}
