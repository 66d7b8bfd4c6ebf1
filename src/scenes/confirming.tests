// Confirming a match, also when that races with another change or can't be saved.
import json
import tasks
import server/scenarios { close, set_disk_fault, wait, write_bytes }
import ../main { sign_in, with_book }
import ./requests { Billed, a_b_and_c, add, billed, cancel, confirm, remove, search }
import ./wire { exchange, receive, send, summary }

with scenarios

test "a confirmation withdraws the suggestions that used its invoices, on every connection" {
  with_book(["desk", "laptop"], a_b_and_c, () => {
    _ = send("desk", search("P", 300))
    _ = send("desk", search("Q", 100))
    _ = send("laptop", search("Q", 100))
    _ = send("laptop", search("R", 400))
    expect send("desk", confirm("Q", ["A"])) == ["P #2 withdrawn", "P unique", "Q settled A", "ok"]
    expect receive("laptop") == ["Q settled A", "R #1 withdrawn", "R no_match"]

    expect send("desk", confirm("P", ["A", "B"])) == ["already_settled"]
    expect send("laptop", confirm("Q", ["A"])) == ["already_settled"]
    expect send("laptop", search("S", 100)) == ["ok", "S no_match"]
    expect send("laptop", search("Q", 100)) == ["Q settled A", "ok"]
    expect send("laptop", search("Q", 200)) == ["conflict"]
  })
}

test "a confirmation that's refused or can't be saved withdraws nothing" {
  with_book(["desk"], a_b_and_c, () => {
    expect send("desk", confirm("P", ["C"])) == ["not_found"]
    for payment in ["P", "Q"] { _ = send("desk", search(payment, 300)) }
    expect send("desk", confirm("P", ["A", "C"])) == ["does_not_add_up"]

    sign_in("bo", "bo")
    _ = send("bo", search("P", 300))
    expect send("bo", confirm("P", ["C"])) == ["not_found"]

    set_disk_fault(:full)
    expect send("desk", confirm("P", ["C"])) == ["unavailable"]
    set_disk_fault(:ok)
    expect send("desk", confirm("Q", ["C"])) == ["P #1 withdrawn", "P unique", "Q settled C", "ok"]
  })
}

test "a confirmation may have any open documents, and a fee that's over max_fee" {
  invoices = [billed("INV-1041"), billed("INV-1050", 900_000, "2027-01-20", "Initech")]
  with_book(["desk"], invoices, () => {
    _ = send("desk", search("P", 20_000))
    heard = exchange("desk", confirm("P", ["INV-1041", "INV-1050"], fee: 900_000) + "\n").lines()
    expect heard.map(line => summary(line)) == ["P settled INV-1041+INV-1050", "ok"]
    expect json.parse(heard[0]).at("fee").int() == 900_000
  })
}

test "of confirmations that race for an invoice, exactly one wins, and the losers are told" {
  rivals: List<(Text, Int, List<Text>)> = [
    ("P", 400, ["A", "C"]),
    ("Q", 500, ["B", "C"]),
    ("R", 600, ["A", "B", "C"]),
  ]
  with_book(["P", "Q", "R"], a_b_and_c, () => {
    for (name, cents, _) in rivals { _ = send(name, search(name, cents)) }
    heard = simulate(only: [], () => {
      tasks.map(rivals, ((name, _, ids)) => send(name, confirm(name, ids)) + receive(name))
    })

    expect heard.count(it => it.has("ok")) == 1
    for i, (name, _, ids) in rivals {
      expect heard[i] == ["{name} settled {ids.join("+")}", "ok"]
        or heard[i] == ["{name} #1 withdrawn", "{name} no_match", "already_settled"]
    }
  })
}

test "of confirmations that race for a payment, one wins, and the other's invoices stay open" {
  rivals: List<(Text, List<Text>)> = [("desk", ["C"]), ("laptop", ["A", "B"])]
  with_book(["desk", "laptop"], a_b_and_c, () => {
    for (name, _) in rivals { _ = send(name, search("P", 300)) }
    heard = simulate(only: [], () => {
      tasks.map(rivals, ((name, ids)) => send(name, confirm("P", ids)) + receive(name))
    })

    winner = if heard[0].has("ok") { 0 } else { 1 }
    settled = "P settled {rivals[winner].1.join("+")}"
    expect heard[winner] == [settled, "ok"] and heard[1 - winner] == [settled, "already_settled"]
    expect send("desk", search("Q", 300))
      == ["ok", "Q #1 {rivals[1 - winner].1.join("+")}", "Q unique"]
  })
}

test "whatever fails, a confirmation is saved whole or not at all, and its reply is true" {
  with_book(["desk"], a_b_and_c, () => {
    _ = send("desk", search("P", 300))
    heard = simulate(() => send("desk", confirm("P", ["A", "B"])))

    wait(1m)  // A save may outlive its connection, which is what the next test is about.
    sign_in("later")
    found = send("later", search("P", 300)) + send("later", search("Q", 300))
    was_saved = found == ["P settled A+B", "ok", "ok", "Q #1 C", "Q unique"]
    was_dropped = found.has("P #2 A+B") and found.has("Q #2 A+B")
    expect (was_saved and not heard.has("unavailable")) or (was_dropped and not heard.has("ok"))
  })
}

test "a search that's reopened while a cut-off confirmation is being saved is told when it lands" {
  with_book(["desk", "later"], a_b_and_c, () => {
    _ = send("desk", search("P", 300))
    set_disk_fault(:slow(2s))
    expect write_bytes("desk", confirm("P", ["A", "B"]) + "\n", 100ms).bytes().is_empty()
    close("desk")

    expect send("later", search("P", 300)) == ["ok", "P #1 C", "P #2 A+B", "P ambiguous"]
    expect send("later", confirm("P", ["C"])) == ["P settled A+B", "already_settled"]
  })
}

// ## One id for two payments

const a_and_b: List<Billed> = [billed("A", 30_000), billed("B", 50_000)]

fn open_first_search() {
  expect send("desk", search("P1", 30_000, date: "2027-01-08")) == ["ok", "P1 #1 A", "P1 unique"]
}

test "a search for another amount gets just a conflict, and is closed" {
  with_book(["desk", "laptop"], a_and_b, () => {
    open_first_search()
    opening = search("P1", 50_000, date: "2027-01-08")
    expect send("laptop", opening) == ["ok", "P1 #1 B", "P1 unique"]
    expect send("desk", confirm("P1", ["A"])) == ["P1 settled A", "ok"]
    expect exchange("laptop", "") == `{"type":"conflict","client":"acme","payment_id":"P1"}` + "\n"

    expect send("laptop", confirm("P1", ["B"])) == ["already_settled"]
    expect send("laptop", cancel("P1")) == ["not_found"]
    expect send("laptop", opening) == ["conflict"]
    expect send("laptop", search("P2", 50_000, date: "2027-01-08"))
      == ["ok", "P2 #1 B", "P2 unique"]
  })
}

test "a search for another date gets a conflict, but one with another reference is settled" {
  (opening, ending) = each(
    (search("P1", 30_000, date: "2027-01-09"), "P1 conflict"),
    (search("P1", 30_000, "thanks", date: "2027-01-08"), "P1 settled A"),
  )
  with_book(["desk", "laptop"], a_and_b, () => {
    open_first_search()
    expect send("laptop", opening) == ["ok", "P1 #1 A", "P1 unique"]
    expect send("desk", confirm("P1", ["A"])) == ["P1 settled A", "ok"]
    expect receive("laptop") == [ending]
  })
}

test "of confirmations that race for one id with two amounts, the loser gets a conflict" {
  rivals: List<(Text, Text)> = [("desk", "A"), ("laptop", "B")]
  with_book(["desk", "laptop"], a_and_b, () => {
    open_first_search()
    _ = send("laptop", search("P1", 50_000, date: "2027-01-08"))
    heard = simulate(only: [], () => {
      tasks.map(rivals, ((name, id)) => send(name, confirm("P1", [id])) + receive(name))
    })

    winner = if heard[0].has("ok") { 0 } else { 1 }
    expect heard[winner] == ["P1 settled {rivals[winner].1}", "ok"]
    expect heard[1 - winner] == ["P1 conflict", "already_settled"]
  })
}

// ## Removing documents

test "an open invoice can be removed and corrected, but a settled one can't" {
  with_book(["desk"], a_b_and_c, () => {
    _ = send("desk", search("P", 100))
    removal = remove(["A", "never added"])
    expect send("desk", removal) == ["P #1 withdrawn", "P no_match", "ok"]
    expect send("desk", add([billed("A", 60), billed("D", 40)]))
      == ["P searching", "ok", "P #2 A+D", "P unique"]
    expect send("desk", confirm("P", ["A"])) == ["does_not_add_up"]
    expect send("desk", confirm("P", ["A", "D"])) == ["P settled A+D", "ok"]
    expect send("desk", removal) == ["already_settled"]
  })
}

test "when a removal races with a confirmation, only one succeeds" {
  with_book(["desk", "feed"], a_b_and_c, () => {
    _ = send("desk", search("P", 100))
    (confirmed, removed) = simulate(
      only: [],
      () => tasks.all(
        () => send("desk", confirm("P", ["A"])) + receive("desk"),
        () => send("feed", remove(["A"])),
      ),
    )
    expect (confirmed == ["P settled A", "ok"] and removed == ["already_settled"])
      or (confirmed == ["P #1 withdrawn", "P no_match", "not_found"] and removed == ["ok"])
  })
}
