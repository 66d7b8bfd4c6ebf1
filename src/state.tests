import ./samples { credit_note, invoice, payment_of }

fn book_of(client: Id) -> Book { Book { accountant: "ann", client } }

test "each quota can be reached but not passed" {
  quotas = Quotas { open_per_client: 2, documents_per_accountant: 4 }
  var state = State {}
  state.add(book_of("acme"), [invoice("A", 1), invoice("B", 1), invoice("A", 1)], quotas)
  client: Id = each("acme", "third")
  if client == "third" {
    state.add(book_of("other"), [invoice("A", 1), invoice("B", 1)], quotas)
  }

  expect state.add(Book { accountant: "bo", client }, [invoice("C", 1)], quotas) succeeds
  expect state.add(book_of(client), [invoice("C", 1)], quotas) fails Refusal {
    code: :over_quota,
    ..,
  }
}

test "an accountant's clients are limited, even empty ones" {
  quotas = Quotas { clients_per_accountant: 1 }
  var state = State {}
  state.add(book_of("acme"), [], quotas)
  expect state.add(book_of("other"), [], quotas) fails Refusal { code: :over_quota, .. }
}

test "another accountant's books don't count toward a quota" {
  quotas = Quotas { open_per_client: 1, documents_per_accountant: 1, clients_per_accountant: 1 }
  var state = State {}
  for accountant in ["anna", "an", "ann"] {
    expect state.add(Book { accountant, client: "acme" }, [invoice("A", 1)], quotas) succeeds
  }
}

// Payment P has settled A less credit note N and a fee. B and C are open.
fn partly_settled() -> State {
  var state = State {}
  state.add(book_of("acme"), [
    invoice("A", 100),
    invoice("B", 200),
    invoice("C", 300),
    credit_note("N", 30),
  ])
  state.settle(book_of("acme"), payment_of(65), ["N", "A"], 5)
  state
}

test "settled documents are no longer open, even if they're sent again, and leave room for more" {
  var state = partly_settled()
  state.add(book_of("acme"), [invoice("A", 100), invoice("D", 1)], Quotas { open_per_client: 3 })
  expect state.open_documents(book_of("acme")).map(it => it.id) == ["B", "C", "D"]
  expect state.settlement(book_of("acme"), "P")?.combination.fee == 5
}

fn why_refused(payment: Id, cents: documents.Cents, ids: [Id], fee: Fee) -> refusal.Code? {
  var state = partly_settled()
  state.settle(book_of("acme"), payment_of(cents, id: payment), ids, fee) catch e { return e.code }
  none
}

test why_refused {
  "Q", 500, ["B", "C"], 0 => none
  "Q", 499, ["B", "C"], 1 => none
  "Q", 499, ["B", "C"], 0 => :does_not_add_up
  "Q", 500, ["B", "C"], 1 => :does_not_add_up
  "Q", 501, ["B", "C"], 0 => :does_not_add_up
  "Q", 400, ["B", "B"], 0 => :does_not_add_up
  "Q", 400, [], 0         => :does_not_add_up
  "Q", 200, ["B", "Z"], 0 => :not_found
  "Q", 300, ["B", "A"], 0 => :already_settled
  "Q", 170, ["B", "N"], 0 => :already_settled
  "P", 200, ["B"], 0      => :already_settled
}

fn is_allowed(make_edit: fn(edit State, Book) fails Refusal) -> Bool {
  before = partly_settled()
  var after = copy before, tx = saved_state.fake_tx("", Moment.epoch())
  make_edit(edit after, book_of("acme"))
  saved_state.run_rules(before, after, edit tx)
  tx.broken_rule is none
}

test "the store's rules refuse what only a bug could do" {
  expect is_allowed((state, book) => state.settle(book, payment_of(200, id: "Q"), ["B"], 0))
  expect not is_allowed((state, book) => state.entries.remove(book.key("B")))
  expect not is_allowed((state, book) => state.revisions.put(book.name(), 1))
  expect not is_allowed((state, book) => state.confirmations.remove(book.confirmation_key("P", 1)))
  expect not is_allowed((state, book) => {
    state.entries.put(book.key("A"), Entry { document: invoice("A", 100) })
    state.mark_changed(book)
  })

  expect not is_allowed((state, book) => {
    taken = state.settlement(book, "P") else panic("P is settled")
    state.confirmations.insert(book.confirmation_key("Q", 1), taken)
  })
}
