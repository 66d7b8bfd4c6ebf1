// No accountant can see or change another's books.
import random
import server/scenarios
import ../main { sign_in, with_book, with_server }
import ./requests { a_b_and_c, add, billed, cancel, confirm, history, remove, search, undo }
import ./wire { exchange, send }

with scenarios

test "another accountant can't remove or settle my invoices, or tell which are settled" {
  with_book(["ann"], a_b_and_c, () => {
    _ = send("ann", search("P", 100)) + send("ann", search("Q", 200))
    expect send("ann", confirm("P", ["A"])) == ["P settled A", "ok"]

    sign_in("bo", "bo")
    expect send("bo", remove(["A", "B"])) == ["ok"]
    expect send("bo", cancel("Q")) == ["not_found"]
    expect send("bo", confirm("P", ["A"])) == ["not_found"]
    expect send("bo", search("P", 200)) == ["ok", "P no_match"]
    for id in ["A", "B"] { expect send("bo", confirm("P", [id])) == ["not_found"] }

    _ = send("bo", add([billed("A", 150), billed("B", 50)])) + send("bo", search("Q", 200))
    expect send("bo", confirm("Q", ["A", "B"])).has("Q settled A+B")
    expect send("ann", confirm("Q", ["B"])) == ["Q settled B", "ok"]
  })
}

test "another accountant's ids don't change how my reference is read" {
  with_server(() => {
    for accountant in ["ann", "bo"] { sign_in(accountant, accountant) }
    later = [billed("1041", 100, "2027-03-01")]
    expect send("bo", add(later)) == ["ok"]
    expect send("bo", search("P", 100, "1041-1")) == ["ok", "P #1 1041", "P unique"]

    expect send("ann", add([billed("1041-1", 5)])) == ["ok"]
    expect send("bo", search("Q", 100, "1041-1")) == ["ok", "Q #1 1041", "Q unique"]
    expect send("bo", add([billed("1041-1", 5)])).has("Q #1 withdrawn")
  })
}

// Each of these changes what a reference says about another.
const overlapping_ids: List<Text> = ["1041", "1041-1", "41", "CN-41"]

// A few requests, whose ids and amounts are so few that they often meet.
fn random_requests(edit rng: random.Rng) -> List<Text> {
  id = overlapping_ids[rng.below(4)]
  payment = ["P", "Q", "R"][rng.below(3)]
  cents = [100, 100, 100, 200][rng.below(4)]
  adding = add([billed(id, cents, ["2027-01-04", "2027-03-01"][rng.below(2)])])
  opening = search(payment, cents, overlapping_ids[rng.below(4)])
  match rng.below(9) {
    0 => [adding]
    1 => [opening]
    2 => [remove([id])]
    3 => [cancel(payment)]
    4 => [confirm(payment, [id])]
    5 => [undo(payment, 1 + rng.below(2))]
    6 => [history()]
    else => [adding, opening, confirm(payment, [id])]
  }
}

test "an accountant is sent the same bytes as on an empty server, whatever others do" (seed: u32) {
  with_server(() => {
    var rng = random.new(seed)
    for accountant in ["ann", "anna", "bo"] { sign_in(accountant, accountant) }
    requests = List.filled_by(12, _ => random_requests(edit rng)).join([])
    when_alone = requests.map(request => exchange("bo", "{request}\n"))
    for i, request in requests {
      _ = send("anna", random_requests(edit rng).join("\n"))
      expect exchange("ann", "{request}\n") == when_alone[i]
    }
  })
}
