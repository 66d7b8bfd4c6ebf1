// Undoing a confirmation, and the history that keeps it either way.
import json
import server/scenarios { kill, power_loss, set_disk_fault, start, wait, write_bytes }
import ../main { sign_in, with_book, with_server }
import ./requests { a_b_and_c, add, billed, cancel, confirm, globex, history, remove, search, undo }
import ./wire { exchange, receive, send, send_for_doubts, summary }

with scenarios

fn search_p1() -> Text { search("P1", 30_000) }

fn search_p2() -> Text { search("P2", 30_000, "INV-1041", "2027-01-08") }

fn confirm_p1_on(connection: Str) {
  _ = send(connection, search_p1())
  expect send(connection, confirm("P1", ["INV-1041"])) == ["P1 settled INV-1041", "ok"]
}

fn undo_a_wrong_invoice() {
  confirm_p1_on("X")
  expect send("Y", search_p2()) == ["ok", "P2 #1 INV-1042", "P2 unique"]
  expect send("Z", undo("P1", 1, "wrong invoice")) == ["ok"]
  expect exchange("X", "")
    == `{"type":"undone","client":"acme","payment_id":"P1","confirmation":1,"reason":"wrong invoice"}`
      + "\n"

  heard = exchange("Y", "").lines()
  expect heard.map(line => summary(line)) == ["P2 searching", "P2 #2 INV-1041", "P2 ambiguous"]
  expect json.parse(heard[1]).at("doubt").int() == 0
}

fn confirm_the_right_invoices() {
  expect send("Y", confirm("P2", ["INV-1041"])) == ["P2 settled INV-1041", "ok"]
  expect send("X", confirm("P1", ["INV-1042"])) == ["not_found"]
  expect send("X", search_p1()) == ["ok", "P1 #1 INV-1042", "P1 unique"]
  expect send("X", confirm("P1", ["INV-1042"])) == ["P1/2 settled INV-1042", "ok"]

  expect send("Z", undo("P1", 1, "again")) == ["ok"]
  expect receive("X").is_empty() and receive("Y").is_empty()
  expect send("Z", search_p1()) == ["P1/2 settled INV-1042", "ok"]
  expect send("Z", undo("P1", 3)) == ["not_found"]
  for request in [undo("P1", 2, ""), undo("P1", 0)] { expect send("Z", request) == ["bad_request"] }
}

test "a wrong confirmation is undone, and both payments get their own invoices" {
  with_book(["X", "Y", "Z"], globex, () => {
    undo_a_wrong_invoice()
    confirm_the_right_invoices()
  })
}

test "an undo needs every field, and a reason of up to 200 bytes" {
  with_book(["X", "Y", "Z"], globex, () => {
    confirm_p1_on("X")
    for request in [
      undo("P1", 1).replace(`"client":"acme",`, ""),
      undo("P1", 1).replace(`"payment_id":"P1",`, ""),
      undo("P1", 1).replace(`"confirmation":1,`, ""),
      undo("P1", 1).replace(`,"reason":"bounced"`, ""),
      undo("P1", 1).replace(`"reason"`, `"fee":0,"reason"`),
      undo("P1", -1),
      undo("P1", 1, "é".repeat(100) + "x"),
    ] {
      expect send("X", request) == ["bad_request"]
    }

    expect send("X", undo("P1", Int.max_value())) == ["not_found"]
    expect send("X", undo("P1", 1, "é".repeat(100))) == ["P1 undone: {"é".repeat(100)}", "ok"]
    expect send("X", cancel("P1")) == ["not_found"]
  })
}

test "a search ends however soon its payment's confirmation is undone" {
  with_book(["X", "Y", "Z"], globex, () => {
    for connection in ["X", "Y"] { _ = send(connection, search_p1()) }
    _ = send("Z", search("P1", 50_000))
    heard = simulate(only: [], () => send("X", confirm("P1", ["INV-1041"]) + "\n" + undo("P1", 1)))
    expect heard == ["P1 settled INV-1041", "ok", "P1 undone: bounced", "ok"]
    expect receive("Y") == ["P1 settled INV-1041", "P1 undone: bounced"]
    expect receive("Z") == ["P1 conflict"]
    for connection in ["X", "Y", "Z"] { expect send(connection, cancel("P1")) == ["not_found"] }
  })
}

// Leaves the server partway through sending a long `settled` to a connection, which has `next` as
// its next request.
fn stall(connection: Str, next: Str) {
  ids = List.filled_by(4_000, i => "{i.zero_pad(64)}")
  opening = search("long", 1, client: "other")
  expect send("Z", add(ids.map(id => billed(id, 2)), client: "other")) == ["ok"]
  for it in [connection, "Z"] { expect send(it, opening) == ["ok", "long no_match"] }
  expect send("Z", confirm("long", ids, fee: 7_999, client: "other")).last() == some("ok")
  _ = write_bytes(connection, "{next}\n", 0s)
}

test "a connection that has fallen behind hears of an undo before the next settlement" {
  with_book(["X", "Y", "Z"], globex, () => {
    confirm_p1_on("X")
    stall("X", search_p2())
    expect send("Y", undo("P1", 1)) == ["ok"]
    _ = send("Y", search_p2())
    expect send("Y", confirm("P2", ["INV-1041"])) == ["P2 settled INV-1041", "ok"]
    after_the_long_one = exchange("X", "").lines()[1..].map(line => summary(line))
    expect after_the_long_one == ["P1 undone: bounced", "P2 settled INV-1041", "ok"]
  })
}

test "a confirmation that's saved just after another and its undo finds its search ended" {
  with_book(["X", "Y", "Z"], globex, () => {
    for connection in ["X", "Y"] { _ = send(connection, search_p1()) }
    set_disk_fault(:slow(2s))
    requests = [
      ("X", confirm("P1", ["INV-1041"])),
      ("Z", undo("P1", 1)),
      ("Y", confirm("P1", ["INV-1042"])),
    ]
    for (connection, request) in requests {
      expect write_bytes(connection, "{request}\n", 100ms).bytes().is_empty()
    }

    wait(10s)
    expect receive("Z") == ["ok"]
    expect receive("Y") == ["P1 settled INV-1041", "P1 undone: bounced", "not_found"]
  })
}

test "an undo that would leave too many documents open is refused" {
  with_book(["X", "Y", "Z"], globex, () => {
    confirm_p1_on("X")
    ids = List.filled_by(9_997, i => "{i}")
    expect send("Z", add(ids.map(id => billed(id, 1)))) == ["ok"]
    expect send("X", undo("P1", 1)) == ["over_quota"]
    expect send("X", search_p1()) == ["P1 settled INV-1041", "ok"]
    expect send("X", remove(["0"])) == ["ok"]
    expect send("X", undo("P1", 1)) == ["P1 undone: bounced", "ok"]
  })
}

test "after an undo, a reference is read as if the document had never been settled" {
  invoices = [billed("42", 7), billed("1041", 9), billed("1042", 100)]
  with_book(["desk"], invoices, () => {
    expect send_for_doubts("desk", search("before", 109, "1041/42"))
      == ["ok", "before #1 1041+1042 (6)", "before unique"]
    _ = send("desk", search("P", 7)) + send("desk", confirm("P", ["42"]))
    expect send_for_doubts("desk", search("during", 109, "1041/42"))
      == ["ok", "during #1 1041+1042 (0)", "during unique"]
    expect send("desk", undo("P", 1)).has("ok")
    expect send_for_doubts("desk", search("after", 109, "1041/42"))
      == ["ok", "after #1 1041+1042 (6)", "after unique"]
  })
}

test "whatever fails, an undo is saved whole or not at all, and its reply is true" {
  with_book(["desk"], a_b_and_c, () => {
    _ = send("desk", search("P", 300)) + send("desk", confirm("P", ["A", "B"]))
    heard = simulate(() => send("desk", undo("P", 1)))

    wait(1m)
    sign_in("later")
    found = send("later", search("P", 300)) + send("later", search("Q", 300))
    was_dropped = found == ["P settled A+B", "ok", "ok", "Q #1 C", "Q unique"]
    was_saved = found.has("P #2 A+B") and found.has("Q #2 A+B")
    expect if was_saved {
      not heard.has("unavailable")
    } else {
      was_dropped and not heard.has("ok") and not heard.has("P undone: bounced")
    }
  })
}

test "a repeated undo isn't ok until the first is saved" {
  with_book(["X", "Y", "Z"], globex, () => {
    confirm_p1_on("X")
    set_disk_fault(:slow(2s))
    for connection in ["Y", "X"] {
      expect write_bytes(connection, undo("P1", 1, connection) + "\n", 100ms).bytes().is_empty()
    }

    expect receive("X") == ["P1 undone: Y", "ok"] and receive("Y") == ["ok"]
  })
}

// ## The history

// P3's first confirmation stands, as do P1's second and P2's first.
fn with_record(scene: fn()) {
  with_book(["X", "Y", "Z"], globex, () => {
    undo_a_wrong_invoice()
    confirm_the_right_invoices()
    _ = send("X", search("P3", 44_000, date: "2026-12-30", max_fee: 1_000))
    expect send("X", confirm("P3", ["INV-1043", "CN-7"], fee: 1_000))
      == ["P3 settled CN-7+INV-1043", "ok"]
    scene()
  })
}

test "the history lists each confirmation, standing or undone, that fits all its filters" {
  p1 = "P1 INV-1041 undone: wrong invoice"
  p1_again = "P1/2 INV-1042 standing"
  p2 = "P2 INV-1041 standing"
  p3 = "P3 CN-7+INV-1043 standing"
  with_record(() => {
    expect send("X", history()) == [p3, p1, p1_again, p2, "ok"]
    expect exchange("X", history() + "\n").lines()[..2] == [
      `{"type":"record","client":"acme","payment_id":"P3","confirmation":1,"date":"2026-12-30","documents":[{"id":"CN-7","cents":-5000},{"id":"INV-1043","cents":50000}],"fee":1000,"paid":44000,"state":"standing"}`,
      `{"type":"record","client":"acme","payment_id":"P1","confirmation":1,"date":"2027-01-05","documents":[{"id":"INV-1041","cents":30000}],"fee":0,"paid":30000,"state":"undone","reason":"wrong invoice"}`,
    ]
    expect send("X", history([("from", "2027-01-05"), ("to", "2027-01-05")]))
      == [p1, p1_again, "ok"]
    expect send("X", history([("to", "2027-01-04")])) == [p3, "ok"]
    expect send("X", history([("document", "INV-1041")])) == [p1, p2, "ok"]
    expect send("X", history([("document", "INV-1041"), ("from", "2027-01-06")])) == [p2, "ok"]
    expect send("X", history([("document", "INV-104")])) == ["ok"]
    expect send("X", history([("from", "2027-01-06"), ("to", "2027-01-05")])) == ["bad_request"]
    expect send("X", history(client: "acm")) == ["ok"]

    sign_in("other", "anna")
    expect send("other", history()) == ["ok"]
    expect send("other", undo("P2", 1)) == ["not_found"]
  })
}

test "the history keeps a document as it was confirmed, and outlasts a crash" {
  corrected = [billed("INV-1043", 45_000, "2026-12-20")]
  with_record(() => {
    expect send("X", undo("P3", 1)) == ["P3 undone: bounced", "ok"]
    expect send("X", remove(["INV-1043"])) == ["ok"]
    expect send("X", add(corrected)) == ["ok"]
    expect send("X", search("P3", 40_000, date: "2027-01-07", max_fee: 1_000))
      == ["ok", "P3 #1 CN-7+INV-1043", "P3 unique"]
    expect send("X", confirm("P3", ["INV-1043", "CN-7"])) == ["P3/2 settled CN-7+INV-1043", "ok"]
    first_four: List<Text> = [
      "P3 CN-7+INV-1043 undone: bounced",
      "P1 INV-1041 undone: wrong invoice",
      "P1/2 INV-1042 standing",
      "P3/2 CN-7+INV-1043 standing",
    ]
    expect send("X", history()) == first_four + ["P2 INV-1041 standing", "ok"]
    expect exchange("X", history() + "\n").lines()[0].contains(`{"id":"INV-1043","cents":50000}`)

    expect send("Z", undo("P2", 1)) == ["ok"]
    if each(true, false) { kill() } else { power_loss() }
    start([])
    sign_in("later")
    expect send("later", history()) == first_four + ["P2 INV-1041 undone: bounced", "ok"]
    expect send("later", search_p2()) == ["ok", "P2 #1 INV-1041", "P2 unique"]
    expect send("later", confirm("P2", ["INV-1041"])) == ["P2/2 settled INV-1041", "ok"]
  })
}

test "a long history shows one moment, and others carry on while it waits to be read" {
  with_server(() => {
    for connection in ["reader", "desk"] { sign_in(connection) }
    ids = List.filled_by(2_000, i => "{i.zero_pad(64)}")
    expect send(
      "desk",
      add(ids.map(id => billed(id, 1)) + [billed("A", 5_000), billed("B", 6_000)]),
    ) == ["ok"]
    for number in 1..=4 {
      requests = [search("P", 2_000), confirm("P", ids), undo("P", number)]
      expect send("desk", requests.join("\n")).count(it => it == "ok") == 3
    }

    _ = send("desk", search("Q", 5_000)) + send("desk", confirm("Q", ["A"]))
    before = exchange("desk", history() + "\n")
    beginning = write_bytes("reader", history() + "\n", 0s).bytes().utf8_lossy()
    expect beginning.size < before.size / 2

    expect send("desk", undo("Q", 1)) == ["Q undone: bounced", "ok"]
    expect (send("desk", search("R", 6_000)) + send("desk", confirm("R", ["B"]))).has("R settled B")
    expect beginning + exchange("reader", "") == before and before.lines().size == 6
  })
}
