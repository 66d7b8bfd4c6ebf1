// What quoting ids does to a payment's suggestions, in random books whose ids have much in common.
import random
import ./desk { Desk }
import ./documents { Document, Id, Payment }
import ./model
import ./reference { Mention, Reference }
import ./samples { day, invoice, issued, payment_of }
import ./screen { Screen }
import ./state { Book, State }

// Y is a year, B a branch, month or customer, and # a serial number.
const styles: List<Text> = [
  "Y-#", "#/Y", "20Y-B-#", "INV/Y-27/#", "700B-0#", "#-700B", "B.Y.#", "INV-#", "INV-20Y-#",
]

// A credit note may have an invoice's number, one part may be another's start or end, and a
// document may have been split.
fn random_id(edit rng: random.Rng, style: Str) -> Id {
  numbered = style
    .replace("Y", ["26", "27"][rng.below(2)])
    .replace("B", ["11", "12"][rng.below(2)])
    .replace("#", "{[12, 26, 41, 104, 1012, 1026, 1041, 1042, 2027][rng.below(9)]}")
  ["", "", "", "CN-"][rng.below(4)] + numbered + ["", "", "", "-A", "-B"][rng.below(5)]
}

// The ids stay in order, since that decides which documents of one date are consecutive.
fn renumbered(edit rng: random.Rng, documents: [Document]) -> List<Document> {
  style = styles[rng.below(styles.size)]
  var ids = Set<Id>()
  while ids.size < documents.size { ids.add(random_id(edit rng, style)) }
  listed = ids.keys().sorted()
  List.filled_by(documents.size, i => Document { ..documents[i], id: listed[i] })
}

// Some places in a list, in any order.
fn random_places(edit rng: random.Rng, size: Size) -> List<Int> {
  var places = List.filled_by(size, i => Int(i))
  rng.shuffle(edit places)
  copy places.first_items(rng.below(5))
}

fn quote(documents: [Document], places: [Int]) -> Text {
  places.map(at => documents[at].id).join(" ")
}

// Returns each suggestion's doubt and its documents' places, once the invoices at `settled` are.
fn suggestions(documents: [Document], settled: [Int], payment: Payment) -> List<(Int, List<Int>)> {
  var state = State(), desk = Desk("ann"), found = List<(Int, List<Int>)>()
  book = desk.book("acme")
  state.add(book, documents)
  for document in settled.map(at => documents[at]).filter(it => it.kind is :invoice) {
    state.settle(book, payment_of(document.cents, id: document.id), 1, [document.id], 0)
  }

  desk.open(state, "acme", payment, 1_000)
  while desk.has_work() {
    for notice in desk.work(state) {
      :progress(_, :suggested(it)) = notice else continue
      places = it.combination.ids().filter_map(id => documents.find_where(other => other.id == id))
      found.push((it.doubt, places.map(at => Int(at)).sorted()))
    }
  }

  found
}

test "how a client numbers its documents makes no difference to a payer who quotes them" (
  seed: u32,
) {
  var rng = random.new(seed)
  plain = model.random_documents(edit rng)
  documents = renumbered(edit rng, plain)
  for _ in 0..5 {
    quoted = random_places(edit rng, plain.size)
    settled = random_places(edit rng, plain.size)
    var payment = model.random_payment(edit rng)
    payment.reference = quote(plain, quoted)
    expected = suggestions(plain, settled, payment)
    payment.reference = quote(documents, quoted)
    expect suggestions(documents, settled, payment) == expected
  }
}

test "an exact payment for the documents that it quotes gets them first" (seed: u32) {
  var rng = random.new(seed)
  documents = renumbered(edit rng, model.random_documents(edit rng))
  for _ in 0..5 {
    quoted =
      random_places(edit rng, documents.size).filter(at => documents[at].customer == "Globex")
    cents = quoted.sum(at => documents[at].signed_cents())
    if cents <= 0 { continue }
    expect suggestions(documents, [], payment_of(cents, quote(documents, quoted))).first()
      == some((0, quoted.sorted()))
  }
}

test "a document that's dated after the payment isn't suggested for quoting others" (seed: u32) {
  var rng = random.new(seed)
  documents = renumbered(edit rng, model.random_documents(edit rng))
  for _ in 0..5 {
    quoted = random_places(edit rng, documents.size)
    payment = Payment { ..model.random_payment(edit rng), reference: quote(documents, quoted) }
    for (_, places) in suggestions(documents, random_places(edit rng, documents.size), payment) {
      expect places.all(at => documents[at].date <= payment.date or quoted.has(at))
    }
  }
}

test "as documents are added and removed, a search ends with the matches that a new one has" (
  seed: u32,
) {
  var rng = random.new(seed), state = State(), desk = Desk("ann"), screen = Screen {}
  book = desk.book("acme")
  documents = renumbered(edit rng, model.random_documents(edit rng))
  if documents.is_empty() { return }
  reference = random_forms(edit rng, documents, random_places(edit rng, documents.size)).join(" ")
  payment = Payment { ..model.random_payment(edit rng), reference }
  desk.open(state, "acme", payment, 1_000)
  for _ in 0..12 {
    document = documents[rng.below(documents.size)]
    if rng.below(3) == 0 { state.remove(book, [document.id]) } else { state.add(book, [document]) }
    screen.show_progress(desk.catch_up(state))
    for _ in 0..rng.below(40) { screen.show_progress(desk.work(state)) }
    if desk.has_work() { continue }
    open = state.open_documents(book)
    expect screen.shown.values().sorted()
      == suggestions(open, [], payment).map(((_, places)) => places.map(at => open[at].id)).sorted()
  }
}

test "looking up a reference's ids finds all that it spells, and only in that book" (seed: u32) {
  var rng = random.new(seed), state = State()
  book = Book { accountant: "ann", client: "acme" }
  ids = Set.of(List.filled_by(30, _ => random_text(edit rng, 4))).keys()
  documents = ids.map(id => invoice(id, 100))
  state.add(book, documents[..ids.size / 2])
  state.add(Book { ..book, client: "acme1" }, documents)
  state.add(Book { ..book, accountant: "bo" }, documents)
  for _ in 0..10 {
    text = random_text(edit rng, 12)
    expect Reference(text, day(100), state.quotable(book, text))
      == Reference(text, day(100), issued(documents[..ids.size / 2]))
  }
}

test "an id that's typed as it's printed mentions just its own document" (seed: u32) {
  var rng = random.new(seed)
  numbers: List<Text> = ["1", "01", "2", "11", "12", "012", "112"]
  ids = Set.of(List.filled_by(20, _ => {
    List.filled_by(1 + rng.below(3), _ => numbers[rng.below(numbers.size)]).join("-")
  }))

  prefix = ["", "INV-"][rng.below(2)]
  documents = ids.keys().map(id => invoice("{prefix}{id}", 100))
  for quoted in documents {
    reference = Reference(quoted.id, day(100), issued(documents))
    expect documents.filter(it => reference.mention(it) is not :absent).map(it => it.id)
      == [quoted.id]
  }
}

fn random_text(edit rng: random.Rng, max_size: Int) -> Text {
  List
    .filled_by(1 + rng.below(max_size), _ => ["0", "1", "2", "a", "A", "-"][rng.below(6)])
    .join("")
}

// ## Short forms

// README.md's rule, for an id that has a mark between each word and the next.
fn model_short_forms(id: Str) -> List<Text> {
  first_digit = id.bytes.find_where(byte => byte.is_digit()) else return []
  has_last_letter = id.bytes is [.., digit, '-', letter] and digit.is_digit() and letter.is_letter()
  end = if has_last_letter { id.size - 2 } else { id.size }
  forms: List<Text> = [id[first_digit..], id[..end], id[first_digit..end]]
  forms.filter(form => form != id and form.to_int() is none)
}

// The places of the documents that a payer may mean by typing just that.
fn model_meant(documents: [Document], form: Str) -> List<Int> {
  if documents.find_where(it => it.id == form) is some(at) { return [at] }
  List
    .filled_by(documents.size, at => Int(at))
    .filter(at => model_short_forms(documents[at].id).has(form))
}

// For each of those documents, its id or one of its short forms.
fn random_forms(edit rng: random.Rng, documents: [Document], places: [Int]) -> List<Text> {
  places.map(at => {
    var forms = model_short_forms(documents[at].id)
    forms.push(documents[at].id)
    copy forms[rng.below(forms.size)]
  })
}

test "a short form is the number of just those documents that have it, unless it's an id" (
  seed: u32,
) {
  var rng = random.new(seed)
  documents = renumbered(edit rng, model.random_documents(edit rng))
  for _ in 0..20 {
    forms = random_forms(edit rng, documents, random_places(edit rng, documents.size))
    reference = Reference(forms.join(" "), day(100), issued(documents))
    meant = forms.flat_map(form => model_meant(documents, form))
    for at, it in documents {
      expected: Mention = if forms.has(it.id) {
        :whole_id
      } else if meant.has(at) {
        :number
      } else {
        :absent
      }

      expect reference.mention(it) == expected
    }
  }
}

test "an exact payment gets its documents first, however it shortens their ids" (seed: u32) {
  var rng = random.new(seed)
  documents = renumbered(edit rng, model.random_documents(edit rng))
  for _ in 0..5 {
    quoted =
      random_places(edit rng, documents.size).filter(at => documents[at].customer == "Globex")
    forms = random_forms(edit rng, documents, quoted)
    cents = quoted.sum(at => documents[at].signed_cents())
    each_fits_one = forms.flat_map(form => model_meant(documents, form)) == quoted
    if cents <= 0 or not each_fits_one { continue }
    expect suggestions(documents, [], payment_of(cents, forms.join(" "))).first()
      == some((0, quoted.sorted()))
  }
}

test "a later document isn't suggested for the short forms of others, open or settled" (seed: u32) {
  var rng = random.new(seed)
  documents = renumbered(edit rng, model.random_documents(edit rng))
  for _ in 0..5 {
    forms = random_forms(edit rng, documents, random_places(edit rng, documents.size))
    meant = forms.flat_map(form => model_meant(documents, form))
    payment = Payment { ..model.random_payment(edit rng), reference: forms.join(" ") }
    for (_, places) in suggestions(documents, random_places(edit rng, documents.size), payment) {
      expect places.all(at => documents[at].date <= payment.date or meant.has(at))
    }
  }
}

// ## Dates

// A word of a reference, and what's typed before it.
data Typed { gap: Text, word: Text }

// Each way to write each day that's at most 366 from the sample payment's, with spaces for marks.
fn spellings_of_near_days() -> Set<Text> {
  var spellings = Set<Text>()
  for date in day(100 - 366).through(day(100 + 366)) {
    for d in ["{date.day}", date.day.zero_pad(2)] {
      for m in ["{date.month}", date.month.zero_pad(2)] {
        spellings.add("{date.year} {m} {d}")
        for y in [date.year, date.year - 2000] { spellings.extend(["{d} {m} {y}", "{m} {d} {y}"]) }
      }
    }
  }

  spellings
}

const near_days: Set<Text> = spellings_of_near_days()

fn model_has_date_at(typed: [Typed], at: Int) -> Bool {
  [first, second, third, ..] = typed[at..] else return false
  mark = second.gap
  follows_number = at > 0 and first.gap == mark and typed[at - 1].word.to_int() is not none
  has_fourth =
    typed.get(at + 3) is some(next) and next.gap == mark and next.word.to_int() is not none
  mark is "." | "-" | "/"
    and third.gap == mark
    and not (follows_number or has_fourth)
    and near_days.has("{first.word} {second.word} {third.word}")
}

// Whether each word is part of an id or a short form, if the longest wins, from the left.
fn model_taken(words: [Text], ids: [Id]) -> List<Bool> {
  forms = ids.flat_map(id => model_short_forms(id) + ["{id}"])
  var taken = List<Bool>()
  while taken.size < words.size {
    rest = words[taken.size..].map(word => "{word[word.skip(0, "0")..]}-").join("")
    longest = forms.filter(it => rest.starts_with("{it}-")).map(it => it.split('-').count()).max()
    taken.grow_by(longest else 1, longest is not none)
  }

  taken
}

// README.md's rule. It returns the words without marks, and with "date" for each number of a date.
fn model_without_dates(typed: [Typed], ids: [Id]) -> Text {
  var words = typed.map(it => it.word)
  var dates = List.filled_by(typed.size, at => Int(at)).filter(at => model_has_date_at(typed, at))
  loop {
    taken = model_taken(words, ids)
    first = dates.find_where(at => taken[at..at + 3].has(false)) else return words.join(" ")
    start = dates.remove(first)
    for at in start..start + 3 { words[at] = "date" }
  }
}

// None of these is two of the others run together, which `model_taken` doesn't know about.
const id_parts: List<Text> = ["4", "11", "12", "27", "2027", "1012", "inv", "a"]
const days_or_months: List<Text> = ["4", "04", "004", "9", "10", "11", "12", "27", "31"]
const years: List<Text> = ["26", "27", "27", "28", "027", "2026", "2027", "2028"]

// Dates, things that are nearly dates, and parts of ids, with all sorts of gaps.
fn random_typing(edit rng: random.Rng) -> List<Typed> {
  gaps: List<Text> = [".", "-", "/", ".", "-", "/", " ", ". ", "--", ":"]
  var typed = List<Typed>()
  for _ in 0..1 + rng.below(4) {
    gap = gaps[rng.below(gaps.size)]
    if rng.below(3) == 0 {
      typed.push(Typed { gap, word: id_parts[rng.below(id_parts.size)] })
      continue
    }

    var numbers = List.filled_by(2, _ => days_or_months[rng.below(days_or_months.size)])
    numbers.insert([0, 1, 2, 2, 2][rng.below(5)], years[rng.below(years.size)])
    mark = gaps[rng.below(gaps.size)]
    typed.push(Typed { gap, word: numbers[0] })
    typed.push(Typed { gap: mark, word: numbers[1] })
    typed.push(Typed { gap: if rng.below(8) == 0 { gap } else { mark }, word: numbers[2] })
  }

  typed
}

// Its words are often ones that the reference has in a row.
fn random_id_like(edit rng: random.Rng, typed: [Typed]) -> Id {
  typed[rng.below(typed.size)..].first_items(1 + rng.below(4))
    .map(it => if id_parts.has(it.word) { it.word } else { id_parts[rng.below(id_parts.size)] })
    .join("-")
}

test "a date is read as a word that fits no document, unless ids take it, and nothing else is" (
  seed: u32,
) {
  var rng = random.new(seed)
  for _ in 0..20 {
    typed = random_typing(edit rng)
    ids = Set.of(List.filled_by(6, _ => random_id_like(edit rng, typed))).keys()
    documents = ids.map(id => invoice(id, 1 + rng.below(2), on: [50, 101][rng.below(2)]))
    settled = random_places(edit rng, documents.size).first_items(1)
    reference = typed.map(it => it.gap + it.word).join("")
    expect suggestions(documents, settled, payment_of(2, reference))
      == suggestions(documents, settled, payment_of(2, model_without_dates(typed, ids)))
  }
}
