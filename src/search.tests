import random
import ./documents { Payment }
import ./model
import ./samples { credit_note, invoice, issued, payment_of }
import ./screen { Screen }

const plenty = 1_000_000

fn describe(events: [Event]) -> List<Text> {
  events.map(event => match event {
    :suggested(it) => "{it.number}: {it.combination.ids().join(" ")}"
    :withdrawn(number, reason) => "{number} {reason.name}"
    :status(status) => "{status.name}"
  })
}

fn Search.run(edit self, documents: [Document]) -> List<Text> {
  var events = List<Event>()
  while @status() is :searching { events.append(@advance(documents, 3)) }
  describe(events)
}

fn three_invoices() -> List<Document> { [invoice("A", 100), invoice("B", 200), invoice("C", 300)] }

fn search_of_three(payment: Payment, max_suggestions: SuggestionLimit, max_steps: Int) -> Search {
  Search(Clues(payment, issued(three_invoices())), max_suggestions, max_steps)
}

// `open` is what the client has after the changes.
fn Search.tell(edit self, changes: Changes, open: [Document]) -> List<Text> {
  describe(@adjust(changes, open, :read_again(issued(open))))
}

fn outcome(cents: documents.Cents, max_suggestions: SuggestionLimit, max_steps: Int) -> List<Text> {
  var search = search_of_three(payment_of(cents), max_suggestions, max_steps)
  search.run(three_invoices())
}

test "a finished search says how many matches there are" {
  expect outcome(50, 9, plenty) == ["no_match"]
  expect outcome(200, 9, plenty) == ["1: B", "unique"]
  expect outcome(300, 9, plenty) == ["1: C", "2: A B", "ambiguous"]
}

test "a lone suggestion isn't called unique if the search stopped at a limit" {
  expect outcome(300, 1, plenty) == ["1: C", "too_many"]
  expect outcome(200, 1, plenty) == ["1: B", "unique"]

  var hurried = search_of_three(payment_of(200, "B"), 9, max_steps: 3)
  expect hurried.run(three_invoices()) == ["1: B", "gave_up"]
}

test "a finished search becomes unique when its other match is taken" {
  var search = search_of_three(payment_of(300), 9, plenty)
  _ = search.run(three_invoices())
  expect search.tell(Changes { removed: [invoice("A", 100)] }, three_invoices()[1..])
    == ["2 document_gone", "unique"]
  expect search.tell(Changes { removed: [invoice("C", 300)] }, [invoice("B", 200)])
    == ["1 document_gone", "no_match"]
}

test "a new invoice takes back a verdict, unless it couldn't be part of the payment" {
  var search = search_of_three(payment_of(200), 9, plenty)
  _ = search.run(three_invoices())
  open = three_invoices() + [invoice("L", 200, on: 101), invoice("D", 200)]
  expect search.tell(Changes { added: [open[3]] }, open[..4]).is_empty()
  expect search.tell(Changes { added: [open[4]] }, open) == ["searching"]
  expect search.run(open) == ["2: D", "ambiguous"]
}

test "a full search makes room for the invoice that its reference names" {
  var search = search_of_three(payment_of(300, "D"), 2, plenty)
  _ = search.run(three_invoices())
  open = three_invoices() + [invoice("D", 300)]
  _ = search.tell(Changes { added: [open[3]] }, open)
  expect search.run(open) == ["2 outranked", "3: D", "too_many"]
}

test "a later credit note is plausible only while the reference could mean it" {
  later = credit_note("CN-7", 100, on: 101)
  quoted = invoice("INV-7", 50, customer: "Initech")
  open = three_invoices() + [later]
  payment = Payment { ..payment_of(500, "INV-7"), customer: "Globex" }
  var search = Search(Clues(payment, issued(open)), 9, plenty)
  expect search.run(open) == ["1: A B C CN-7", "2: B C", "ambiguous"]
  expect search.tell(Changes { added: [quoted] }, open + [quoted]) == ["1 outranked", "unique"]
  expect search.tell(Changes { removed: [quoted] }, open) == ["searching"]
  expect search.run(open) == ["3: A B C CN-7", "ambiguous"]
}

// ## A limit on doubt

fn limited_search(
  documents: [Document],
  payment: Payment,
  max_doubt: DoubtLimit?,
  max_suggestions: SuggestionLimit = 9,
  max_steps: Int = plenty,
) -> Search {
  Search(Clues(payment, issued(documents)), max_suggestions, max_steps, max_doubt: max_doubt)
}

test "a search that leaves a match out says so, and isn't unique or without a match" {
  (max_doubt, heard) = each((2, "too_doubtful"), (3, "1: C, 2: A B, ambiguous"))
  var search = limited_search(three_invoices(), payment_of(300), max_doubt)
  expect search.run(three_invoices()).join(", ") == heard

  var quoting = limited_search(three_invoices(), payment_of(300, "C"), 0, each(1, 9))
  expect quoting.run(three_invoices()) == ["1: C", "too_doubtful"]
}

test "a search becomes unique when the match that it left out is taken" {
  var search = limited_search(three_invoices(), payment_of(300, "C"), 0)
  _ = search.run(three_invoices())
  open = three_invoices()[1..]
  expect search.tell(Changes { removed: [invoice("A", 100)] }, open) == ["searching"]
  expect search.run(open) == ["unique"]
}

test "a suggestion whose doubt has risen over the limit gives way only to a match within it" {
  (added, heard) = each(
    (invoice("D", 7), "unique"),
    (invoice("D", 207), "unique"),
    (invoice("D", 100), "1 outranked, 2: A D, too_doubtful"),
    (invoice("D", 200), "1 outranked, 2: D, too_doubtful"),
  )
  var search = limited_search(three_invoices(), payment_of(200, "D"), 3, max_suggestions: 1)
  expect search.run(three_invoices()) == ["1: B", "unique"]
  open = three_invoices() + [added]
  _ = search.tell(Changes { added: [added] }, open)
  expect search.run(open).join(", ") == heard
}

test "a search with no limit suggests a match whose doubt is over the highest limit" {
  open = List.filled_by(402, i => invoice("I{1_000 + i}", if i == 200 { 9_000 } else { 1 }))
  var unlimited = limited_search(open, payment_of(401), none)
  var limited = limited_search(open, payment_of(401), 1_000)
  expect unlimited.suggestions(open).map(it => it.doubt) == [1_203]
  expect limited.run(open) == ["too_doubtful"]
}

fn Search.suggestions(edit self, documents: [Document]) -> List<Suggestion> {
  _ = @run(documents)
  @standing.sorted_by(it => it.number)
}

test "a new search sends just those suggestions within its limit that it would without one" (
  seed: u32,
) {
  var rng = random.new(seed)
  open = model.random_documents(edit rng)
  payment = model.random_payment(edit rng)
  max_suggestions = 1 + rng.below(8)
  max_steps = 20 + rng.below(2_000)
  var unlimited = limited_search(open, payment, none, max_suggestions, max_steps)
  all = unlimited.suggestions(open)
  for max_doubt in 0..25 {
    var limited = limited_search(open, payment, max_doubt, max_suggestions, max_steps)
    within = all.filter(it => it.doubt <= max_doubt)
    expect limited.suggestions(open) == within
    if within != all {
      expect limited.status() is :too_doubtful
    } else if unlimited.status() is not :too_many {
      expect limited.status() == unlimited.status()
    }
  }
}

// ## Following the books

fn Screen.check(self, open: [Document], payment: Payment) {
  matches = model.all_matches(open, payment).map(it => model.ids_of(it))
  expect @shown.all((_, ids) => matches.has(ids))
  expect Set.of(@shown.values()).size == @shown.size
  expect match @status {
    :no_match => matches.size == 0
    :unique => matches.size == 1 and @shown.size == 1
    :ambiguous => matches.size > 1 and @shown.size == matches.size
    :too_many | :too_doubtful => matches.size > @shown.size
    :searching | :gave_up => true
  }
}

fn add_replace_or_remove(edit open: List<Document>, edit rng: random.Rng) -> Changes {
  document = model.random_document(edit rng, rng.below(9))
  var changes = Changes { removed: open.filter(it => it.id == document.id) }
  if rng.below(2) == 0 { changes.added.push(document) }
  open = open.filter(it => it.id != document.id) + changes.added
  changes
}

test "as documents come and go, the screen is never wrong" (seed: u32) {
  var rng = random.new(seed), screen = Screen {}
  var open = model.random_documents(edit rng)
  payment = model.random_payment(edit rng)
  var search = Search(Clues(payment, issued(open)), 1 + rng.below(5), 20 + rng.below(2_000))
  for _ in 0..8 {
    for _ in 0..rng.below(80) { screen.show(search.advance(open, 1 + rng.below(30))) }
    screen.check(open, payment)

    changes = add_replace_or_remove(edit open, edit rng)
    screen.show(search.adjust(changes, open, :read_again(issued(open))))
    screen.check(open, payment)
  }
}

// Checks a search that has stopped against the doubts that a new one with no limit gives.
fn Screen.check_limit(self, open: [Document], payment: Payment, max_doubt: Int, room: Int) {
  var unlimited = limited_search(open, payment, none, max_suggestions: 1_000)
  left_out = unlimited.suggestions(open).filter(it => not @shown.values().has(it.combination.ids()))
  expect @status == match left_out.first() {
    some(best) => if best.doubt <= max_doubt { Status.too_many } else { Status.too_doubtful }
    none => unlimited.status()
  }

  expect if @status is :too_many { @shown.size == room } else { @shown.size <= room }
}

test "as documents come and go, a search shows what's within its limit, and says if there's more" (
  seed: u32,
) {
  var rng = random.new(seed), screen = Screen {}
  var open = model.random_documents(edit rng)
  payment = model.random_payment(edit rng)
  max_doubt = rng.below(14)
  room = 1 + rng.below(5)
  var search = limited_search(open, payment, max_doubt, room)
  for _ in 0..12 {
    // A change may come while it's still searching.
    for _ in 0..[rng.below(20), plenty][rng.below(2)] {
      if search.status() is not :searching { break }
      events = search.advance(open, 1 + rng.below(30))
      expect events.all(event => event is not :suggested(it) or it.doubt <= max_doubt)

      // It gives a suggestion up only to put another in its place.
      if events.first() is some(:withdrawn(_, _)) {
        expect events is [_, :suggested(_)] and screen.shown.size == room
      }

      screen.show(events)
    }

    screen.check(open, payment)
    if screen.status is not :searching { screen.check_limit(open, payment, max_doubt, room) }
    changes = add_replace_or_remove(edit open, edit rng)
    screen.show(search.adjust(changes, open, :read_again(issued(open))))
  }
}
