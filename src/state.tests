import random
import ./samples { credit_note, day, invoice, payment_of }

fn book_of(client: Id) -> Book { Book { accountant: "ann", client } }

test "each quota can be reached but not passed" {
  quotas = Quotas { open_per_client: 2, documents_per_accountant: 4 }
  var state = State {}
  state.add(book_of("acme"), [invoice("A", 1), invoice("B", 1), invoice("A", 1)], quotas)
  client: Id = each("acme", "third")
  if client == "third" {
    state.add(book_of("other"), [invoice("A", 1), invoice("B", 1)], quotas)
  }

  expect state.add(Book { accountant: "bo", client }, [invoice("C", 1)], quotas) succeeds
  expect state.add(book_of(client), [invoice("C", 1)], quotas) fails Refusal {
    code: :over_quota,
    ..,
  }
}

test "an accountant's clients are limited, even empty ones" {
  quotas = Quotas { clients_per_accountant: 1 }
  var state = State {}
  state.add(book_of("acme"), [], quotas)
  expect state.add(book_of("other"), [], quotas) fails Refusal { code: :over_quota, .. }
}

test "another accountant's books don't count toward a quota" {
  quotas = Quotas { open_per_client: 1, documents_per_accountant: 1, clients_per_accountant: 1 }
  var state = State {}
  for accountant in ["anna", "an", "ann"] {
    expect state.add(Book { accountant, client: "acme" }, [invoice("A", 1)], quotas) succeeds
  }
}

// Payment P has settled A less credit note N and a fee. B and C are open.
fn partly_settled() -> State {
  var state = State {}
  state.add(book_of("acme"), [
    invoice("A", 100),
    invoice("B", 200),
    invoice("C", 300),
    credit_note("N", 30),
  ])
  state.settle(book_of("acme"), payment_of(65), 1, ["N", "A"], 5)
  state
}

test "settled documents are no longer open, even if they're sent again, and leave room for more" {
  var state = partly_settled()
  state.add(book_of("acme"), [invoice("A", 100), invoice("D", 1)], Quotas { open_per_client: 3 })
  expect state.open_documents(book_of("acme")).map(it => it.id) == ["B", "C", "D"]
  expect state.settlement(book_of("acme"), "P")?.combination.fee == 5
}

fn why_refused(payment: Id, cents: documents.Cents, ids: [Id], fee: Fee) -> refusal.Code? {
  var state = partly_settled()
  state.settle(book_of("acme"), payment_of(cents, id: payment), 1, ids, fee) catch e {
    return e.code
  }

  none
}

test why_refused {
  "Q", 500, ["B", "C"], 0 => none
  "Q", 499, ["B", "C"], 1 => none
  "Q", 499, ["B", "C"], 0 => :does_not_add_up
  "Q", 500, ["B", "C"], 1 => :does_not_add_up
  "Q", 501, ["B", "C"], 0 => :does_not_add_up
  "Q", 400, ["B", "B"], 0 => :does_not_add_up
  "Q", 400, [], 0         => :does_not_add_up
  "Q", 200, ["B", "Z"], 0 => :not_found
  "Q", 300, ["B", "A"], 0 => :already_settled
  "Q", 170, ["B", "N"], 0 => :already_settled
  "P", 200, ["B"], 0      => :already_settled
}

test "an undo frees its own documents, and repeating it leaves a later confirmation alone" {
  var state = partly_settled()
  book = book_of("acme")
  state.settle(book, payment_of(200, id: "Q"), 1, ["B"], 0)
  state.undo(book, "P", 1, "wrong")
  expect state.open_documents(book) == [invoice("A", 100), invoice("C", 300), credit_note("N", 30)]
  expect state.settlement(book, "P") is none and state.settlement(book, "Q") is not none

  state.settle(book, payment_of(100), 2, ["A"], 0)
  revision = state.revision(book)
  state.undo(book, "P", 1, "again", Quotas { open_per_client: 0, undone_per_accountant: 0 })
  expect state.open_documents(book).map(it => it.id) == ["C", "N"]
  expect state.last_number(book, "P") == 2 and state.settlement(book, "P")?.combination.paid == 100
  expect state.revision(book) == revision and state.undoing_count("ann") == 1
  expect state.undoing("ann", 1)?.reason == "wrong"
}

test "a search can't be confirmed once it has been ended, even if that was undone" {
  var state = partly_settled()
  state.undo(book_of("acme"), "P", 1, "why")
  expect state.settle(book_of("acme"), payment_of(100), 1, ["A"], 0) fails Refusal {
    code: :not_found,
    ..,
  }
}

test "only a confirmation that was made can be undone" {
  var state = partly_settled()
  expect state.undo(book_of("acme"), "P", 2, "why") fails Refusal { code: :not_found, .. }
  expect state.undo(book_of("acme"), "Q", 1, "why") fails Refusal { code: :not_found, .. }
  expect state.undo(book_of("other"), "P", 1, "why") fails Refusal { code: :not_found, .. }
}

// Bo has undone one document. Ann has undone one twice for another client, and now undoes two more,
// which leaves four open.
fn why_undo_refused(open_per_client: Size, undone_per_accountant: Size) -> refusal.Code? {
  var state = partly_settled()
  for book in [Book { accountant: "bo", client: "acme" }, book_of("other"), book_of("other")] {
    state.add(book, [invoice("A", 1)])
    number = state.last_number(book, "P") + 1
    state.settle(book, payment_of(1), number, ["A"], 0)
    state.undo(book, "P", number, "why")
  }

  quotas = Quotas { open_per_client, undone_per_accountant }
  state.undo(book_of("acme"), "P", 1, "why", quotas) catch e { return e.code }
  none
}

test why_undo_refused {
  4, 4 => none
  3, 4 => :over_quota
  4, 3 => :over_quota
}

fn is_allowed(make_edit: fn(edit State, Book) fails Refusal) -> Bool {
  before = partly_settled()
  var after = copy before, tx = saved_state.fake_tx("", Moment.epoch())
  make_edit(edit after, book_of("acme"))
  saved_state.run_rules(before, after, edit tx)
  tx.broken_rule is none
}

test "the store's rules refuse what only a bug could do" {
  expect is_allowed((state, book) => state.settle(book, payment_of(200, id: "Q"), 1, ["B"], 0))
  expect not is_allowed((state, book) => state.entries.remove(book.key("B")))
  expect not is_allowed((state, book) => state.revisions.put(book.name(), 1))
  expect not is_allowed((state, book) => state.confirmations.remove(book.confirmation_key("P", 1)))
  expect not is_allowed((state, book) => {
    state.entries.put(book.key("A"), Entry { document: invoice("A", 100) })
    state.mark_changed(book)
  })

  expect not is_allowed((state, book) => {
    taken = state.settlement(book, "P") else panic("P is settled")
    state.confirmations.insert(book.confirmation_key("Q", 1), taken)
  })
}

test "the store's rules refuse an undo that frees too little or too much, or rewrites the record" {
  bug = each(0..=5)
  was_allowed = is_allowed((state, book) => {
    state.undo(book, "P", 1, "why")
    key = book.confirmation_key("P", 1)
    match bug {
      0 => {}
      1 => _ = state.entries.update(book.key("N"), entry => { entry.settled_by = "P" })
      2 => state.entries.put(book.key("A"), Entry { document: invoice("A", 99) })
      3 => _ = state.confirmations.update(key, it => { it.undone_by = none })
      4 => _ = state.confirmations.update(key, it => { it.paid_on = day(1) })
      else => state.confirmations.remove(key)
    }
  })

  expect was_allowed == (bug == 0)
}

test "the history is in order of date, the bytes of the payment's id, and number" (seed: u32) {
  ids: List<Id> = ["P", "P\u{0}", "P1", "P10", "P2", "p", "é", "\u{ff21}", "\u{1f4b6}"]
  var rng = random.new(seed), state = State {}, made = List<(time.Date, List<u8>, Int)>()
  for _ in 0..rng.below(60) {
    book = book_of(["acme", "acme", "acm", "acme1"][rng.below(4)])
    id = ids[rng.below(1 + rng.below(ids.size))]
    date = day([-30_000, -1, 0, 0, 0, 1, 2_000_000][rng.below(7)])
    number = state.last_number(book, id) + 1
    state.add(book, [invoice("A", 1)])
    state.settle(book, Payment { id, date, cents: 1 }, number, ["A"], 0)
    state.undo(book, id, number, "why")
    if book.client == "acme" { made.push((date, copy id.bytes, number)) }
  }

  from = rng.choice([-30_000, 0, 1][..rng.below(4)]).map(it => day(it))
  to = rng.choice([0, 1, 2_000_000][..rng.below(4)]).map(it => day(it))
  var listed = List<(time.Date, List<u8>, Int)>()
  state.walk_history(book_of("acme"), from, to, it => {
    listed.push((it.confirmation.paid_on, copy it.name.payment_id.bytes, it.name.confirmation))
  })

  expect listed
    == made.filter(((date, _, _)) => (from else date) <= date <= (to else date)).sorted()
}
