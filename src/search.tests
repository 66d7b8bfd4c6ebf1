import ./samples { invoice, payment_of }

const plenty = 1_000_000

fn describe(events: [Event]) -> List<Text> {
  events.map(event => match event {
    :suggested(it) => "{it.number}: {it.combination.ids().join(" ")}"
    :status(status) => "{status.name}"
  })
}

fn Search.run(edit self, documents: [Document]) -> List<Text> {
  var events = List<Event>()
  while @status() is :searching { events.append(@advance(documents, 3)) }
  describe(events)
}

fn three_invoices() -> List<Document> { [invoice("A", 100), invoice("B", 200), invoice("C", 300)] }

fn outcome(cents: documents.Cents, max_suggestions: SuggestionLimit, max_steps: Int) -> List<Text> {
  var search = Search(payment_of(cents), max_suggestions, max_steps)
  search.run(three_invoices())
}

test "a finished search says how many matches there are" {
  expect outcome(50, 9, plenty) == ["no_match"]
  expect outcome(200, 9, plenty) == ["1: B", "unique"]
  expect outcome(300, 9, plenty) == ["1: C", "2: A B", "ambiguous"]
}

test "a lone suggestion isn't called unique if the search stopped at a limit" {
  expect outcome(300, 1, plenty) == ["1: C", "too_many"]
  expect outcome(200, 1, plenty) == ["1: B", "unique"]

  var hurried = Search(payment_of(200, "B"), 9, max_steps: 3)
  expect hurried.run(three_invoices()) == ["1: B", "gave_up"]
}
