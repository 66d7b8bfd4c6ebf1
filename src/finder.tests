import random
import ./documents { Kind, max_cents }
import ./model
import ./samples { credit_note, day, invoice, issued, payment_of }

fn find(documents: [Document], payment: Payment, count: Int) -> List<Match> {
  var finder = Finder(Clues(payment, issued(documents)), documents), found = List<Match>()
  while found.size < count and not finder.is_exhausted() {
    var steps = 7
    if finder.next(edit steps) is some(next) { found.push(next) }
  }

  found
}

fn first_matches(documents: [Document], payment: Payment, count: Int = 10) -> List<Text> {
  find(documents, payment, count).map(found => found.combination.ids().join(" "))
}

// The table in README.md.
fn model_doubt(chosen: [Document], documents: [Document], payment: Payment) -> Int {
  left_out = documents.count(it => {
    model.is_mentioned(it, payment)
      and it.customer == (payment.customer else it.customer)
      and not chosen.has(it)
  })

  unmentioned = chosen.filter(it => not model.is_mentioned(it, payment))
  var put_in = doubt_by_age(unmentioned)
  if is_run(chosen, documents, payment) { put_in = min(put_in, 3) }
  4 * left_out + put_in + if model.fee_for(chosen, payment) > 0 { 4 } else { 0 }
}

fn doubt_by_age(documents: [Document]) -> Int {
  documents.sum(it => if it.date >= day(10) { 2 } else { 3 })
}

fn is_run(chosen: [Document], documents: [Document], payment: Payment) -> Bool {
  owed = documents
    .filter(it => it.customer == chosen[0].customer)
    .filter(it => it.date <= payment.date or model.is_mentioned(it, payment))
    .sorted_by(it => it.date)
  start = owed.find_where(it => chosen.has(it)) else panic("a match has a document")
  closest = List
    .filled_by(owed.size - start, i => copy owed[start..start + i + 1])
    .filter(run => model.fee_for(run, payment) >= 0)
    .sorted_by(run => model.fee_for(run, payment))
  closest.first() is some(run) and model.ids_of(run) == model.ids_of(chosen)
}

test "it finds just what brute force does, in order of doubt" (seed: u32) {
  var rng = random.new(seed)
  documents = model.random_documents(edit rng)
  for _ in 0..5 {
    payment = model.random_payment(edit rng)
    found = find(documents, payment, 1_000)
    expected = model.all_matches(documents, payment)
      .map(chosen => (model_doubt(chosen, documents, payment), model.ids_of(chosen)))
    expect found.map(it => it.doubt).is_sorted()
    expect found.map(it => (it.doubt, it.combination.ids())).sorted() == expected.sorted()
  }
}

// What each subset of the documents comes to.
fn subset_totals(documents: [Document]) -> List<Int> {
  var totals: List<Int> = [0]
  for it in documents {
    totals.append(
      totals.map(total => total + if it.kind is :invoice { it.cents } else { -it.cents })
    )
  }

  totals
}

// Pairs the subsets of each half, which reaches books that are too large for brute force.
fn count_matches(documents: [Document], payment: Payment) -> Int {
  half = documents.size / 2
  others = subset_totals(documents[half..]).sorted()
  subset_totals(documents[..half]).sum(total => {
    others.partition_point(other => total + other <= payment.cents + payment.max_fee)
      - others.partition_point(other => total + other < payment.cents)
  })
}

test "it misses nothing in a larger book, with odd cents, round prices or the largest amounts" (
  seed: u32,
) {
  var rng = random.new(seed)
  (unit, most) = [(1, 900_000), (2_500, 400), (1, max_cents), (max_cents / 500, 500)][rng.below(4)]
  documents = List.filled_by(14 + rng.below(5), i => {
    document = invoice("D{10 + i}", unit * (1 + rng.below(most)), on: rng.below(100))
    Document { ..document, kind: if rng.below(5) == 0 { :credit_note } else { :invoice } }
  })

  max_fee = [0, 2_500][rng.below(2)]
  owed = documents.filter(_ => rng.below(3) == 0).sum(it => it.signed_cents())
  reference = documents.filter(_ => rng.below(6) == 0).map(it => it.id).join(" ")
  cents = (owed - rng.below(max_fee + 1)).clamp(1, max_cents)
  payment = Payment { ..payment_of(cents, reference), max_fee }

  found = find(documents, payment, 100_000)
  expect found.map(it => it.doubt).is_sorted() and found.all(it => it.combination.fee <= max_fee)
  expect Set.of(found.map(it => it.combination.ids())).size == found.size
  expect found.size == count_matches(documents, payment)
}

test "among a thousand invoices, it finds every one and every pair that matches" {
  var rng = random.new(each(1, 2, 3)), expected = List<Text>()
  documents = List.filled_by(1_000, i => {
    invoice("D{1_000 + i}", 100_000 + rng.below(200_000), rng.below(100), "C{i % 3}")
  })

  // Any three come to more than this.
  payment = Payment { ..payment_of(290_000), max_fee: 300 }
  for i, a in documents {
    if 0 <= a.cents - payment.cents <= 300 { expected.push(a.id) }
    for b in documents[i + 1..] {
      if 0 <= a.cents + b.cents - payment.cents <= 300 and a.customer == b.customer {
        expected.push("{a.id} {b.id}")
      }
    }
  }

  expect expected.size > 20
  expect first_matches(documents, payment, 1_000).sorted() == expected.sorted()
}

test "what the reference mentions comes first, then one invoice, and old ones after recent ones" {
  documents = [
    invoice("INV-1001", 900, on: 0),
    invoice("INV-1041", 200, on: 60),
    invoice("INV-1042", 900, on: 70),
    invoice("INV-1043", 750, on: 80),
    credit_note("CN-7", 50, on: 90),
  ]
  expect first_matches(documents, payment_of(900, "inv 1041/43"))
    == ["CN-7 INV-1041 INV-1043", "INV-1042", "INV-1001"]
  expect first_matches(documents, payment_of(900))
    == ["INV-1042", "INV-1001", "CN-7 INV-1041 INV-1043"]
}

test "of recent invoices for the same amount, the oldest comes first" {
  documents = [invoice("A", 99, on: 90), invoice("B", 99, on: 30), invoice("C", 99, on: 60)]
  expect first_matches(documents, payment_of(99)) == ["B", "C", "A"]
}

test "an invoice that's dated after the payment needs more than a fragment" {
  documents = [invoice("INV-1041", 99, on: 2_000_000)]
  expect first_matches(documents, payment_of(99, "41")).is_empty()
  expect first_matches(documents, payment_of(99, "1041")) == ["INV-1041"]
}

test "a statement of forty invoices and a credit note is found among a hundred" {
  var rng = random.new(1), documents = List<Document>()
  for on in 0..100 {
    documents.push(invoice("I{on}", 10_000 + rng.below(900_000), on))
  }

  documents.insert(70, credit_note("C", 4_321, on: 69))
  statement = documents[30..71]
  fee = each(0, 15)
  payment = Payment { ..payment_of(statement.sum(it => it.signed_cents()) - fee), max_fee: 20 }
  expect first_matches(documents, payment, 1) == [model.ids_of(statement).join(" ")]
}

test "one old invoice comes before a run of two" {
  documents = [invoice("A", 100), invoice("B", 200), invoice("C", 300)]
  expect first_matches(documents, payment_of(300)) == ["C", "A B"]
}

// ## Words that fit many documents

test "a date in the reference doesn't hide the invoice, though every id has one of its numbers" {
  var rng = random.new(1)
  documents = List.filled_by(60, i => invoice("26-{1_000 + i}", 5_000 + rng.below(900_000), 20 + i))
    + [invoice("26-1060", 765_432, on: 80), credit_note("CN-7", 150_000, on: 81)]
  reference = each("1060 paid 28.12.26", "1060 paid 28 12 26", "payment 26 Dec")
  payment = Payment { ..payment_of(765_432, reference), max_fee: 1_500 }
  expect first_matches(documents, payment, 1) == ["26-1060"]
}

// A style of numbering, and what a payer might add that fits every id in it.
const shared_parts: List<(Text, Text)> = [
  ("26-#", "paid 28.12.26"),
  ("26-#", "paid 28 12 26"),
  ("#/26", "26 Dec"),
  ("70012-#", "customer 70012"),
  ("2026-12-#", "01/12/2026"),
  ("2026-12-#", "01 12 2026"),
  ("INV-9926-#", "week 26"),
  ("202612-#", "Dec 2026"),
]

// These end in no day or month, which would be a fragment of just one id.
const first_serial = 5_050

test "a word that fits every id doesn't push back the obvious match" (seed: u32) {
  var rng = random.new(seed)
  (style, extra) = shared_parts[rng.below(shared_parts.size)]
  documents = List.filled_by(12 + rng.below(30), i => {
    id: Id = style.replace("#", "{first_serial + i}")
    kind = if i % 10 == 9 { Kind.credit_note } else { Kind.invoice }
    Document { ..invoice(id, 1_000 * (1 + rng.below(90)), rng.below(100)), kind }
  })

  paid = documents.filter(it => it.kind is :invoice and rng.below(4) == 0)
  if paid.is_empty() { return }
  numbers = paid.map(it => "{first_serial + (documents.find(it) else panic("it's one of them"))}")

  // The payer may forget one of the numbers, and the bank may take a fee.
  reference = numbers[rng.below(2)..].join(" and ")
  cents = paid.sum(it => it.cents) - [0, 150][rng.below(2)]
  plain = Payment { ..payment_of(cents, reference), max_fee: 200 }
  wordy = Payment { ..plain, reference: "{reference} thanks {extra}" }
  expect find(documents, wordy, 1)[0].doubt <= find(documents, plain, 1)[0].doubt
  if reference == numbers.join(" and ") and cents % 1_000 == 0 {
    expect first_matches(documents, wordy, 1) == [model.ids_of(paid).join(" ")]
  }
}

// Two contracts' installments, all for one amount, in turn.
fn installments(other_customer: Id) -> List<Document> {
  List.filled_by(5, i => invoice("1040-{i + 1}", 100, 20 + 2 * i, other_customer))
    + List.filled_by(5, i => invoice("1041-{i + 1}", 100, 21 + 2 * i))
}

test "a number that fits many documents may still mean all of them, or one of them" {
  documents = installments(each("Globex", "Initech"))
  expect first_matches(documents, payment_of(500, "contract 1041"), 1)
    == ["1041-1 1041-2 1041-3 1041-4 1041-5"]
  expect first_matches(documents, payment_of(100, "contract 1041"), 1) == ["1041-1"]
}

// README.md's rules, for a reference whose only number is the 77 that some of the ids begin with.
fn model_doubt_of_77(chosen: [Document], documents: [Document], payment: Payment) -> Int {
  fitted = documents.filter(it => it.id.starts_with("77"))
  is_common = fitted.size > 3
  most_put_in = if is_run(chosen, documents, payment) { 3 } else { Int.max_value() }
  left_out = fitted.count(it => {
    not chosen.has(it) and (it.customer == chosen[0].customer or not is_common)
  })

  others = doubt_by_age(chosen.filter(it => not fitted.has(it)))
  if_all_are_meant = 3 * left_out + min(others, most_put_in)
  if not is_common { return if_all_are_meant }
  picked = chosen.filter(it => fitted.has(it))
  own = if 2 * fitted.size > documents.size { doubt_by_age(picked) } else { Int(picked.size) }
  min(if_all_are_meant, min(others + own, most_put_in))
}

test "with a word that may be common, it finds what brute force does, in order of doubt" (
  seed: u32,
) {
  var rng = random.new(seed)
  documents = List.filled_by(6 + rng.below(5), i => {
    id: Id = "{[77, 88][rng.below(2)]}-{100 + i}"
    Document { ..model.random_document(edit rng, i), id, date: day(rng.below(30)) }
  })

  payment = payment_of(1 + rng.below(30), "order 77")
  found = find(documents, payment, 1_000)
  expected = model.all_matches(documents, payment)
    .map(chosen => (model_doubt_of_77(chosen, documents, payment), model.ids_of(chosen)))
  expect found.map(it => it.doubt).is_sorted()
  expect found.map(it => (it.doubt, it.combination.ids())).sorted() == expected.sorted()
}
