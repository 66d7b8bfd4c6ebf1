import ./samples { invoice }

fn book_of(client: Id) -> Book { Book { accountant: "ann", client } }

test "each quota can be reached but not passed" {
  quotas = Quotas { open_per_client: 2, documents_per_accountant: 4 }
  var state = State {}
  state.add(book_of("acme"), [invoice("A", 1), invoice("B", 1), invoice("A", 1)], quotas)
  client: Id = each("acme", "third")
  if client == "third" {
    state.add(book_of("other"), [invoice("A", 1), invoice("B", 1)], quotas)
  }

  expect state.add(Book { accountant: "bo", client }, [invoice("C", 1)], quotas) succeeds
  expect state.add(book_of(client), [invoice("C", 1)], quotas) fails Refusal {
    code: :over_quota,
    ..,
  }
}

test "an accountant's clients are limited, even empty ones" {
  quotas = Quotas { clients_per_accountant: 1 }
  var state = State {}
  state.add(book_of("acme"), [], quotas)
  expect state.add(book_of("other"), [], quotas) fails Refusal { code: :over_quota, .. }
}
