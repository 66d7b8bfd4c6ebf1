// What quoting ids does to a payment's suggestions, in random books whose ids have much in common.
import random
import ./desk { Desk }
import ./documents { Document, Id, Payment }
import ./model
import ./reference { Reference }
import ./samples { invoice, issued, payment_of }
import ./state { Book, State }

// Y is a year, B a branch, month or customer, and # a serial number.
const styles: List<Text> = [
  "Y-#", "#/Y", "20Y-B-#", "INV/Y-27/#", "700B-0#", "#-700B", "B.Y.#", "INV-#", "INV-20Y-#",
]

// A credit note may have an invoice's number, and one part may be another's start or end.
fn random_id(edit rng: random.Rng, style: Str) -> Id {
  numbered = style
    .replace("Y", ["26", "27"][rng.below(2)])
    .replace("B", ["11", "12"][rng.below(2)])
    .replace("#", "{[12, 26, 41, 104, 1012, 1026, 1041, 1042, 2027][rng.below(9)]}")
  if rng.below(4) == 0 { "CN-{numbered}" } else { numbered }
}

// The ids stay in order, since that decides which documents of one date are consecutive.
fn renumbered(edit rng: random.Rng, documents: [Document]) -> List<Document> {
  style = styles[rng.below(styles.size)]
  var ids = Set<Id>()
  while ids.size < documents.size { ids.add(random_id(edit rng, style)) }
  listed = ids.keys().sorted()
  List.filled_by(documents.size, i => Document { ..documents[i], id: listed[i] })
}

// Some places in a list, in any order.
fn random_places(edit rng: random.Rng, size: Size) -> List<Int> {
  var places = List.filled_by(size, i => Int(i))
  rng.shuffle(edit places)
  copy places.first_items(rng.below(5))
}

fn quote(documents: [Document], places: [Int]) -> Text {
  places.map(at => documents[at].id).join(" ")
}

// Returns each suggestion's doubt and its documents' places, once the invoices at `settled` are.
fn suggestions(documents: [Document], settled: [Int], payment: Payment) -> List<(Int, List<Int>)> {
  var state = State(), desk = Desk("ann"), found = List<(Int, List<Int>)>()
  book = desk.book("acme")
  state.add(book, documents)
  for document in settled.map(at => documents[at]).filter(it => it.kind is :invoice) {
    state.settle(book, payment_of(document.cents, id: document.id), [document.id], 0)
  }

  desk.open(state, "acme", payment, 1_000)
  while desk.has_work() {
    for notice in desk.work() {
      :progress(_, :suggested(it)) = notice else continue
      places = it.combination.ids().filter_map(id => documents.find_where(other => other.id == id))
      found.push((it.doubt, places.map(at => Int(at)).sorted()))
    }
  }

  found
}

test "how a client numbers its documents makes no difference to a payer who quotes them" (
  seed: u32,
) {
  var rng = random.new(seed)
  plain = model.random_documents(edit rng)
  documents = renumbered(edit rng, plain)
  for _ in 0..5 {
    quoted = random_places(edit rng, plain.size)
    settled = random_places(edit rng, plain.size)
    var payment = model.random_payment(edit rng)
    payment.reference = quote(plain, quoted)
    expected = suggestions(plain, settled, payment)
    payment.reference = quote(documents, quoted)
    expect suggestions(documents, settled, payment) == expected
  }
}

test "an exact payment for the documents that it quotes gets them first" (seed: u32) {
  var rng = random.new(seed)
  documents = renumbered(edit rng, model.random_documents(edit rng))
  for _ in 0..5 {
    quoted =
      random_places(edit rng, documents.size).filter(at => documents[at].customer == "Globex")
    cents = quoted.sum(at => documents[at].signed_cents())
    if cents <= 0 { continue }
    expect suggestions(documents, [], payment_of(cents, quote(documents, quoted))).first()
      == some((0, quoted.sorted()))
  }
}

test "a document that's dated after the payment isn't suggested for quoting others" (seed: u32) {
  var rng = random.new(seed)
  documents = renumbered(edit rng, model.random_documents(edit rng))
  for _ in 0..5 {
    quoted = random_places(edit rng, documents.size)
    payment = Payment { ..model.random_payment(edit rng), reference: quote(documents, quoted) }
    for (_, places) in suggestions(documents, random_places(edit rng, documents.size), payment) {
      expect places.all(at => documents[at].date <= payment.date or quoted.has(at))
    }
  }
}

test "as documents are added and removed, a search ends with the matches that a new one has" (
  seed: u32,
) {
  var rng = random.new(seed), state = State(), desk = Desk("ann"), shown = Map<Int, List<Id>>()
  book = desk.book("acme")
  documents = renumbered(edit rng, model.random_documents(edit rng))
  if documents.is_empty() { return }
  reference = quote(documents, random_places(edit rng, documents.size))
  payment = Payment { ..model.random_payment(edit rng), reference }
  desk.open(state, "acme", payment, 1_000)
  for _ in 0..12 {
    document = documents[rng.below(documents.size)]
    if rng.below(3) == 0 { state.remove(book, [document.id]) } else { state.add(book, [document]) }
    var notices = desk.catch_up(state)
    for _ in 0..rng.below(40) { notices.append(desk.work()) }
    for notice in notices {
      if notice is :progress(_, :suggested(it)) { shown[it.number] = it.combination.ids() }
      if notice is :progress(_, :withdrawn(number, _)) { _ = shown.swap_remove(number) }
    }

    if desk.has_work() { continue }
    open = state.open_documents(book)
    expect shown.values().sorted()
      == suggestions(open, [], payment).map(((_, places)) => places.map(at => open[at].id)).sorted()
  }
}

test "looking up a reference's ids finds all that it spells, and only in that book" (seed: u32) {
  var rng = random.new(seed), state = State()
  book = Book { accountant: "ann", client: "acme" }
  ids = Set.of(List.filled_by(30, _ => random_text(edit rng, 4))).keys()
  documents = ids.map(id => invoice(id, 100))
  state.add(book, documents[..ids.size / 2])
  state.add(Book { ..book, client: "acme1" }, documents)
  state.add(Book { ..book, accountant: "bo" }, documents)
  for _ in 0..10 {
    text = random_text(edit rng, 12)
    expect Reference(text, state.quotable(book, text))
      == Reference(text, issued(documents[..ids.size / 2]))
  }
}

test "an id that's typed as it's printed mentions just its own document" (seed: u32) {
  var rng = random.new(seed)
  numbers: List<Text> = ["1", "01", "2", "11", "12", "012", "112"]
  ids = Set.of(List.filled_by(20, _ => {
    List.filled_by(1 + rng.below(3), _ => numbers[rng.below(numbers.size)]).join("-")
  }))

  prefix = ["", "INV-"][rng.below(2)]
  documents = ids.keys().map(id => invoice("{prefix}{id}", 100))
  for quoted in documents {
    reference = Reference(quoted.id, issued(documents))
    expect documents.filter(it => reference.mention(it) is not :absent).map(it => it.id)
      == [quoted.id]
  }
}

fn random_text(edit rng: random.Rng, max_size: Int) -> Text {
  List
    .filled_by(1 + rng.below(max_size), _ => ["0", "1", "2", "a", "A", "-"][rng.below(6)])
    .join("")
}
