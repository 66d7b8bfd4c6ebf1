// The saved books of every client, and the rules that each change to them has to follow.
import time
import server/saved_state
import server/store
import ./combination { Combination, line_for }
import ./documents { ConfirmationNumber, Document, Fee, Id, Payment, UndoReason }
import ./lookup { full_id, lookup_keys, lookup_pieces }
import ./reference { Issued }
import ./refusal { Refusal }

// One client's documents. Two accountants may use the same name for a client, and share nothing.
pub data Book { accountant: Text, client: Id }

type RowKey = (Text, Id, Id)
type ConfirmationKey = (Text, Id, Id, Int)  // a book, a payment's id and a number
type SpellingKey = (Text, Id, Text, Text)   // a book and a LookupKey

fn Book.name(self) -> (Text, Id) { (@accountant, @client) }
fn Book.key(self, id: Id) -> RowKey { (@accountant, @client, id) }

fn Book.confirmation_key(self, payment: Id, number: Int) -> ConfirmationKey {
  (@accountant, @client, payment, number)
}

pub data Quotas {
  open_per_client: Size = 10_000,
  documents_per_accountant: Size = 1_000_000,
  clients_per_accountant: Size = 10_000,
  undone_per_accountant: Size = 1_000_000,  // the documents of her undone confirmations
}

data Entry { document: Document, settled_by: Id? = none }

fn Entry.check_open(self) {
  if @settled_by is some(payment) {
    fail Refusal(:already_settled, "{@document.id} was settled by payment {payment}")
  }
}

data EntryIndexes { open_in: store.Index<(Text, Id)>, spelling: store.Index<SpellingKey> }

EntryIndexes is store.Indexes<RowKey, Entry> {
  fn add_keys(edit self, key: RowKey, entry: Entry) {
    claim every it: (Text, Id) {
      @open_in.has(it)
        == ((old @open_in).has(it) or (entry.settled_by is none and it == (key.0, key.1)))
    }

    if entry.settled_by is none { @open_in.add((key.0, key.1)) }
    for it in lookup_keys(key.2) { @spelling.add((key.0, key.1, it.spelling, it.form)) }
  }
}

// A confirmed combination, which is kept for good. `undone_by` is a place in the accountant's
// undoings.
pub data Confirmation { paid_on: time.Date, combination: Combination, undone_by: Int? = none }

pub fn Confirmation.stands(self) -> Bool { @undone_by is none }

// Two connections may give one id to different payments.
pub fn Confirmation.is_for(self, payment: Payment) -> Bool {
  @combination.paid == payment.cents and @paid_on == payment.date
}

data ConfirmationIndexes { by_date: store.Index<(Text, Id, time.Date)>, undone: store.Index<Text> }

ConfirmationIndexes is store.Indexes<ConfirmationKey, Confirmation> {
  fn add_keys(edit self, key: ConfirmationKey, confirmation: Confirmation) {
    @by_date.add((key.0, key.1, confirmation.paid_on))
    if not confirmation.stands() {
      @undone.add_amount(key.0, confirmation.combination.documents.size)
    }
  }
}

pub data ConfirmationName { client: Id, payment_id: Id, confirmation: ConfirmationNumber }

pub data Undoing { name: ConfirmationName, reason: UndoReason }

// A confirmation as the history lists it. Only an undone one has a reason.
pub data Record { name: ConfirmationName, confirmation: Confirmation, reason: UndoReason? }

pub type State {
  entries: store.Table<RowKey, Entry, store.InMemory, EntryIndexes> = store.Table(),
  confirmations: store.Table<ConfirmationKey, Confirmation, store.InMemory, ConfirmationIndexes> =
    store.Table(),

  // Each accountant's, in order from 1, so that a connection can read just those that are new.
  undoings: store.Table<(Text, Int), Undoing> = store.Table(),

  // Counts the changes to each book, which is how running searches notice them.
  revisions: store.Table<(Text, Id), Int> = store.Table(),

  // The confirmation that was made or undone at a revision of a book. Only open searches need it.
  settlings: store.Table<(Text, Id, Int), ConfirmationKey, store.Unsaved> = store.Table(),
}

pub fn State.new() -> State { State {} }

pub State is store.Tables {
  confirmations as store.named("settlements").key_version(2, by: as_first_confirmation)
}

// Before confirmations were numbered, a payment could have only one.
fn as_first_confirmation(key: RowKey) -> ConfirmationKey? { (key.0, key.1, key.2, 1) }

pub const database = saved_state.Database<State>.new()

pub State is saved_state.Stored {
  // This runs after every change, and nothing is saved if a rule is broken.
  fn rules(before: State, after: State, edit tx: saved_state.Tx) {
    record_is_kept = tx.keeps_rule(
      "a confirmation is never removed or changed, except to undo it once",
      after.confirmations.all_changes(before.confirmations, (_, was, now) => {
        earlier = was else return true
        earlier.stands() and now is some(it) and Confirmation { ..it, undone_by: none } == earlier
      }) and after.undoings.all_old_rows(before.undoings, _ => false),
    )
    proved require record_is_kept

    only_undoing_frees = after.entries.all_changes(before.entries, (key, was, now) => {
      entry = was else return true
      payment = entry.settled_by else return true
      book = Book { accountant: key.0, client: key.1 }
      now == some(Entry { ..entry, settled_by: none }) and not after.is_settled(book, payment)
    })

    tx.guard_rule("a settled document changes only when an undo frees it", only_undoing_frees)

    // With the two rules above, this keeps a document from being in two settlements.
    owns_its_documents = after.confirmations.all_changes(
      before.confirmations,
      ((accountant, client, payment, _), _, now) => {
        now is some(confirmation) and confirmation.combination.documents.all(line => {
          after.entries.get((accountant, client, line.id)) is some(entry)
            and entry.settled_by == if confirmation.stands() { some(payment) } else { none }
        })
      },
    )
    tx.guard_rule(
      "a confirmation takes all its documents, and an undo frees them",
      owns_its_documents,
    )
    if not tx.skips_proof {
      proved require if before.is_valid() { only_undoing_frees }
      proved require if before.is_valid() { owns_its_documents }
      proved require if before.is_valid() { after.is_valid() }
    }

    // So a book that's still at the revision that a search has seen hasn't changed since.
    is_noticed = tx.keeps_rule(
      "a book's revision goes up whenever the book changes",
      after.entries.all_changes(
        before.entries,
        (key, _, _) => after.is_newer(before, (key.0, key.1)),
      )
        and after.confirmations.all_changes(
          before.confirmations,
          (key, _, _) => after.is_newer(before, (key.0, key.1)),
        )
        and after.revisions.all_changes(
          before.revisions,
          (name, _, _) => after.is_newer(before, name),
        ),
    )
    proved require is_noticed
    if not tx.skips_proof {
      proved require after.follows(before)
    }
  }
}

fn State.is_newer(self, before: State, name: (Text, Id)) -> Bool {
  book = Book { accountant: name.0, client: name.1 }
  @revision(book) > before.revision(book)
}

// Whether the record has only grown, and each book is either as it was, or at a higher revision.
pub spec fn State.follows(self, before: State) -> Bool {
  @keeps_record(before) and every book: Book {
    @revision(book) > before.revision(book)
      or (@revision(book) == before.revision(book) and @has_same_rows(book, before))
  }
}

// **Every confirmation stays as it was made, and so does its undoing.**
spec fn State.keeps_record(self, before: State) -> Bool {
  (every key: ConfirmationKey {
    if before.confirmations.row(key) is some(was) {
      @confirmations.row(key) is some(now)
        and now.paid_on == was.paid_on
        and now.combination == was.combination
        and (was.stands() or now.undone_by == was.undone_by)
    }
  })
    and every key: (Text, Int) {
      before.undoings.row(key) is none or @undoings.row(key) == before.undoings.row(key)
    }
}

spec fn State.has_same_rows(self, book: Book, other: State) -> Bool {
  every id: Id {
    @entries.row(book.key(id)) == other.entries.row(book.key(id)) and every number: Int {
      @confirmation(book, id, number) == other.confirmation(book, id, number)
    }
  }
}

pub proof fn follows_through_changes(first: State, second: State, third: State) {
  require second.follows(first), third.follows(second)
  claim third.follows(first)
}

// This is true of a new server, and `rules` proves that every change keeps it true.
pub spec fn State.is_valid(self) -> Bool {
  @files_documents_by_id()
    and @marks_settled_documents()
    and @marks_no_others()
    and @numbers_confirmations()
    and @numbers_undoings()
    and @lists_undoings()
}

spec fn State.files_documents_by_id(self) -> Bool {
  every key: RowKey {
    if @entries.row(key) is some(entry) { entry.document.id == key.2 }
  }
}

spec fn State.marks_settled_documents(self) -> Bool {
  every key: ConfirmationKey {
    if @confirmations.row(key) is some(settlement) and settlement.stands() {
      every line in settlement.combination.documents {
        @entries.row((key.0, key.1, line.id)) is some(entry) and entry.settled_by == some(key.2)
      }
    }
  }
}

spec fn State.marks_no_others(self) -> Bool {
  every key: RowKey {
    if @entries.row(key) is some(entry) and entry.settled_by is some(payment) {
      @has_settled(Book { accountant: key.0, client: key.1 }, payment, key.2)
    }
  }
}

spec fn State.times_confirmed(self, key: RowKey) -> Int { @confirmations.count_in(:under(key)) }

// A payment's confirmations are numbered from 1 with no gap, and only the last may stand.
spec fn State.numbers_confirmations(self) -> Bool {
  every key: ConfirmationKey {
    last = @times_confirmed((key.0, key.1, key.2))
    match @confirmations.row(key) {
      some(it) => 1 <= key.3 <= last and (key.3 == last or not it.stands())
      none => not (1 <= key.3 <= last)
    }
  }
}

pub spec fn State.times_undone(self, accountant: Text) -> Int {
  @undoings.count_in(:under(accountant))
}

spec fn State.numbers_undoings(self) -> Bool {
  every key: (Text, Int) {
    (@undoings.row(key) is not none) == (1 <= key.1 <= @times_undone(key.0))
  }
}

// An accountant's undoings and her undone confirmations name each other.
spec fn State.lists_undoings(self) -> Bool {
  (every key: (Text, Int) {
    if @undoings.row(key) is some(it) { @named(key.0, it.name)?.undone_by == some(key.1) }
  })
    and every key: ConfirmationKey {
      if @confirmations.row(key) is some(undone) and undone.undone_by is some(place) {
        @undoings.row((key.0, place)) is some(it)
          and (key.0, it.name.client, it.name.payment_id, it.name.confirmation) == key
      }
    }
}

pub spec fn State.named(self, accountant: Text, name: ConfirmationName) -> Confirmation? {
  if accountant.size > Size.max_items() { return none }
  @confirmations.row((accountant, name.client, name.payment_id, name.confirmation))
}

pub proof fn new_state_is_valid() { claim State().is_valid() }

// Whether it's among the accountant's first `count` undoings.
pub spec fn State.has_undone(self, accountant: Text, name: ConfirmationName, count: Int) -> Bool {
  @named(accountant, name)?.undone_by is some(place) and place <= count
}

// Whether a payment's confirmations before that one have all been made and undone.
pub spec fn State.has_reached(self, book: Book, payment: Id, number: ConfirmationNumber) -> Bool {
  number == 1 or (@confirmation(book, payment, number - 1) is some(it) and not it.stands())
}

pub proof fn earlier_undoings_stay(before: State, after: State, accountant: Text, count: Size) {
  require before.is_valid(), after.is_valid(), after.follows(before)
  require count <= before.times_undone(accountant)
  claim count <= after.times_undone(accountant)
  claim every name: ConfirmationName {
    after.has_undone(accountant, name, count) == before.has_undone(accountant, name, count)
  }

  if count >= 1 { prove before.undoings.row((accountant, count)) is not none }
}

pub spec fn State.has_settled(self, book: Book, payment: Id, document: Id) -> Bool {
  any number: Int { @stands_with(book, payment, number, document) }
}

spec fn State.stands_with(self, book: Book, payment: Id, number: Int, document: Id) -> Bool {
  @confirmations.row(book.confirmation_key(payment, number)) is some(it)
    and it.stands()
    and any line in it.combination.documents { line.id == document }
}

// **No document is in two standing confirmations.**
pub proof fn settled_once(
  state: State,
  book: Book,
  document: Id,
  first: (Id, Int),
  second: (Id, Int),
) {
  require state.is_valid()
  require state.stands_with(book, first.0, first.1, document)
  require state.stands_with(book, second.0, second.1, document)
  claim first == second
}

// **The standing confirmations have exactly the settled documents.**
pub proof fn accounts_for_what_is_settled(state: State, book: Book, document: Id, payment: Id) {
  require state.is_valid()
  claim (state.entries.row(book.key(document))?.settled_by == some(payment))
    == state.has_settled(book, payment, document)
}

// ## Reading

pub fn State.revision(self, book: Book) -> Int { @revisions.get(book.name()) else 0 }

pub spec fn State.is_open(self, book: Book, document: Document) -> Bool {
  @entries.row(book.key(document.id)) is some(entry)
    and entry.document == document
    and entry.settled_by is none
}

pub fn State.open_documents(self, book: Book) -> List<Document> {
  claim if @is_valid() {
    every document: Document { result.has(document) == @is_open(book, document) }
  }

  @entries.all_with_key(it => it.open_in, book.name()).values().map(entry => entry.document)
}

// The documents, open or settled, whose ids a reference may spell, and one for each short form that
// it may spell.
pub fn State.quotable(self, book: Book, reference: Str) -> List<Issued> {
  claim if @is_valid() {
    every it in result { @has_issued(book, it) }
  }

  pieces = lookup_pieces(reference)
  var spellings = Set<Text>()
  spellings.add("")  // An id such as "0" has no pieces.
  for start in 0..pieces.size {
    var spelling = ""
    for piece in pieces[start..] {
      spelling.add(piece)
      if not spellings.has(spelling) and not @has_id_starting(book, spelling) { break }
      spellings.add(spelling)
    }
  }

  spellings.keys().flat_map(spelling => @spelled(book, spelling)).map(id => @issued(book, id))
}

spec fn State.has_issued(self, book: Book, issued: Issued) -> Bool {
  @entries.row(book.key(issued.id)) is some(entry)
    and issued.is_settled == (entry.settled_by is not none)
}

fn State.issued(self, book: Book, id: Id) -> Issued {
  claim @has_issued(book, result)

  entry = @entries.get(book.key(id)) else panic("the index lists only the book's own ids")
  Issued { id, is_settled: entry.settled_by is not none }
}

// The ids that have that spelling in full, and one id for each short form that has it.
fn State.spelled(self, book: Book, spelling: Text) -> List<Id> {
  var key: SpellingKey = (book.accountant, book.client, spelling, full_id)
  var ids = @entries.all_with_key(it => it.spelling, key).keys().map(it => it.2)

  // The short forms come after `full_id`. Every customer may have an id like GLOBEX-2026-12, so
  // skip the others that share one.
  loop {
    var rows = @entries.all_by(it => it.spelling).under((key.0, key.1, key.2)).after(key)
    row = rows.next() else return ids
    ids.push(row.key().2)
    key = row.walk_key()
  }
}

fn State.has_id_starting(self, book: Book, spelling: Str) -> Bool {
  var rows =
    @entries.all_by(it => it.spelling).with_prefix((book.accountant, book.client, spelling))
  rows.next() is not none
}

pub fn State.is_document_settled(self, book: Book, id: Id) -> Bool {
  @entries.read(book.key(id), entry => entry.settled_by is not none) == some(true)
}

// The ids that have been settled or freed since that revision.
pub fn State.settled_or_freed_since(self, book: Book, revision: Int) -> List<Id> {
  keys =
    @settlings.all().under(book.name()).after((book.accountant, book.client, revision)).values()
  keys.flat_map(key => {
    @confirmations.read(key, it => it.combination.ids()) else panic("a confirmation is kept")
  })
}

// How many times a payment's id has been confirmed.
pub fn State.last_number(self, book: Book, payment: Id) -> Size {
  @confirmations.count_under(book.key(payment))
}

pub fn State.confirmation(self, book: Book, payment: Id, number: Int) -> Confirmation? {
  @confirmations.get(book.confirmation_key(payment, number))
}

// A payment's standing confirmation, which can only be its last.
pub fn State.settlement(self, book: Book, payment: Id) -> Confirmation? {
  if not @is_settled(book, payment) { return none }
  @confirmation(book, payment, @last_number(book, payment))
}

fn State.is_settled(self, book: Book, payment: Id) -> Bool {
  key = book.confirmation_key(payment, @last_number(book, payment))
  @confirmations.read(key, it => it.stands()) == some(true)
}

pub fn State.undoing_count(self, accountant: Text) -> Size { @undoings.count_under(accountant) }

pub fn State.undoing(self, accountant: Text, place: Int) -> Undoing? {
  @undoings.get((accountant, place))
}

// Visits the confirmations of payments with those dates, by date, then by payment, then by number.
pub fn State.walk_history<E>(
  self,
  book: Book,
  from: time.Date?,
  to: time.Date?,
  visit: fn(Record) fails E,
) {
  var rows = @confirmations.all_by(it => it.by_date).under(book.name())
  if from is some(first) { rows = rows.from((book.accountant, book.client, first)) }
  if to is some(last) { rows = rows.through((book.accountant, book.client, last)) }
  for row in take rows {
    (_, client, payment_id, number) = row.key()
    confirmation = row.value()
    undoing = if confirmation.undone_by is some(place) {
      @undoing(book.accountant, place)
    } else {
      none
    }

    name = ConfirmationName { client, payment_id, confirmation: number }
    visit(Record { name, confirmation, reason: undoing?.reason })
  }
}

pub fn State.check_unsettled(self, book: Book, payment: Id) {
  if @is_settled(book, payment) {
    fail Refusal(:already_settled, "payment {payment} is already settled")
  }
}

fn State.open_document(self, book: Book, id: Id) -> Document {
  entry = @entries.get(book.key(id)) else fail Refusal(:not_found, "there's no document {id}")
  entry.check_open()
  entry.document
}

// ## Changing
//
// A change runs on a draft of the State, so one that fails needn't undo its edits.

spec fn State.keeps_settled_entries(self, before: State) -> Bool {
  every key: RowKey {
    if before.entries.row(key) is some(entry) and entry.settled_by is not none {
      @entries.row(key) == some(entry)
    }
  }
}

// **A change to one book leaves every other as it was.**
spec fn State.differs_only_in(self, book: Book, before: State) -> Bool {
  (every key: RowKey {
    if key.0 != book.accountant or key.1 != book.client {
      @entries.row(key) == before.entries.row(key)
    }
  })
    and (every key: ConfirmationKey {
      if key.0 != book.accountant or key.1 != book.client {
        @confirmations.row(key) == before.confirmations.row(key)
      }
    })
    and (every key: (Text, Int) {
      key.0 == book.accountant or @undoings.row(key) == before.undoings.row(key)
    })
    and @revisions.differs_only_at(before.revisions, book.name())
}

fn State.mark_changed(edit self, book: Book) { @revisions.put(book.name(), @revision(book) + 1) }

fn State.note_settling(edit self, book: Book, key: ConfirmationKey) {
  @settlings.put((book.accountant, book.client, @revision(book)), key)
}

fn State.check_open_quota(self, book: Book, quotas: Quotas) {
  if @entries.count_by(it => it.open_in, book.name()) > quotas.open_per_client {
    fail Refusal(:over_quota, "a client may have {quotas.open_per_client} open documents")
  }
}

spec fn State.has_document(self, book: Book, document: Document) -> Bool {
  @entries.row(book.key(document.id)) is some(entry) and entry.document == document
}

// Adds the documents that are new. Sending one again does nothing, so a retry is safe.
pub fn State.add(edit self, book: Book, documents: [Document], quotas: Quotas = Quotas {}) {
  claim @differs_only_in(book, old self)
  claim if succeeds {
    every it in documents { @has_document(book, it) }
  }

  @mark_changed(book)
  for at, document in documents {
    invariant every it in documents[..at] { @has_document(book, it) }
    invariant @keeps_settled_entries(old self) and @differs_only_in(book, old self)

    key = book.key(document.id)
    if @entries.get(key) is some(known) {
      if known.document != document {
        fail Refusal(:conflict, "{document.id} was already added with other details")
      }
    } else {
      @entries.insert(key, Entry { document })
    }
  }

  @check_open_quota(book, quotas)
  if @entries.count_under(book.accountant) > quotas.documents_per_accountant {
    fail Refusal(:over_quota, "an accountant may have {quotas.documents_per_accountant} documents")
  }

  if @revisions.count_under(book.accountant) > quotas.clients_per_accountant {
    fail Refusal(:over_quota, "an accountant may have {quotas.clients_per_accountant} clients")
  }
}

// Removes open documents. One that isn't there is skipped, so a retry is safe.
pub fn State.remove(edit self, book: Book, ids: [Id]) {
  claim @differs_only_in(book, old self)

  for id in ids {
    invariant @revision(book) > (old self).revision(book) or identical(self, old self)
    invariant @keeps_settled_entries(old self) and @differs_only_in(book, old self)

    entry = @entries.get(book.key(id)) else continue
    entry.check_open()
    @entries.remove(book.key(id))
    @mark_changed(book)
  }
}

// The store runs changes one after another, so of two that want the same document, the second
// fails. `number` is the one that was next when the payment's search was opened.
pub fn State.settle(
  edit self,
  book: Book,
  payment: Payment,
  number: ConfirmationNumber,
  ids: [Id],
  fee: Fee,
) {
  claim @differs_only_in(book, old self)
  claim if succeeds and (old self).is_valid() { @is_valid() }

  // **Nothing is settled twice.** The payment and each of the documents were open.
  claim if succeeds { (old self).settlement(book, payment.id) is none }
  claim if succeeds {
    every id in ids {
      (old @entries).row(book.key(id)) is some(entry) and entry.settled_by is none
    }
  }

  // Now none of them is, and what's saved has the amount, the date and the fee that were confirmed.
  claim if succeeds {
    every id in ids {
      @entries.row(book.key(id)) is some(entry) and entry.settled_by == some(payment.id)
    }
  }

  claim if succeeds {
    @settlement(book, payment.id) is some(saved)
      and @last_number(book, payment.id) == number
      and saved.combination.paid == payment.cents
      and saved.paid_on == payment.date
      and saved.combination.fee == fee
  }

  claim if succeeds and (old self).is_valid() {
    @confirmation(book, payment.id, number) is some(saved)
      and every line in saved.combination.documents {
        (old @entries).row(book.key(line.id)) is some(entry) and line == line_for(entry.document)
      }
  }

  // It takes no document that wasn't confirmed.
  claim every id: Id {
    ids.has(id) or @entries.row(book.key(id)) == (old @entries).row(book.key(id))
  }

  @check_unsettled(book, payment.id)
  if number != @last_number(book, payment.id) + 1 {
    fail Refusal(:not_found, "another confirmation has ended the search for {payment.id}")
  }

  lines = ids.map(id => line_for(@open_document(book, id)))
  combination = Combination.of(lines, payment.cents) else fail Refusal(
    :does_not_add_up,
    "a document is listed twice, or they come to less than the payment",
  )
  if combination.fee != fee {
    fail Refusal(:does_not_add_up, "the fee would have to be {combination.fee} cents")
  }

  for id in ids {
    invariant @keeps_settled_entries(old self) and @differs_only_in(book, old self)

    _ = @entries.update(book.key(id), entry => { entry.settled_by = payment.id })
  }

  key = book.confirmation_key(payment.id, number)
  @confirmations.insert(key, Confirmation { paid_on: payment.date, combination })
  @mark_changed(book)
  @note_settling(book, key)

  // The numbers have no gap, and none of the payment's earlier confirmations stands.
  prove every it: RowKey {
    @times_confirmed(it)
      == (old self).times_confirmed(it) + if it == book.key(payment.id) { 1 } else { 0 }
  }

  prove @times_confirmed(book.key(payment.id)) == number
  prove if (old self).is_valid() {
    every earlier: Int {
      (old @confirmations).row(book.confirmation_key(payment.id, earlier)) is not some(it)
        or not it.stands()
    }
  }

  // Each settled document is in this confirmation, or in the one that had it before.
  prove if (old self).is_valid() {
    every id in ids { @stands_with(book, payment.id, number, id) }
  }

  prove if (old self).is_valid() {
    every id in ids { @has_settled(book, payment.id, id) }
  }

  prove every it: ConfirmationKey {
    if (old @confirmations).row(it) is some(was) { @confirmations.row(it) == some(was) }
  }

  prove every it: (Book, Id, Id) {
    if (old self).has_settled(it.0, it.1, it.2) { @has_settled(it.0, it.1, it.2) }
  }

  prove every it: RowKey {
    if (old self).is_valid() and @entries.row(it)?.settled_by is some(by_payment) {
      @has_settled(Book { accountant: it.0, client: it.1 }, by_payment, it.2)
    }
  } by {
    if it == book.key(it.2) and ids.has(it.2) {
      prove @has_settled(book, payment.id, it.2)
    } else if @entries.row(it)?.settled_by is some(earlier) {
      prove @entries.row(it) == (old @entries).row(it)
      prove (old self).has_settled(Book { accountant: it.0, client: it.1 }, earlier, it.2)
    }
  }
}

// Frees a confirmation's payment and documents. Undoing it again does nothing, so a retry is safe.
pub fn State.undo(
  edit self,
  book: Book,
  payment: Id,
  number: ConfirmationNumber,
  reason: UndoReason,
  quotas: Quotas = Quotas {},
) {
  spec named = (old self).confirmation(book, payment, number)
  claim @differs_only_in(book, old self)
  claim if succeeds and (old self).is_valid() { @is_valid() }
  claim (fails Refusal { code: :not_found, .. }) == (named is none)
  claim if named is some(it) and not it.stands() { succeeds and identical(self, old self) }

  // **It touches no other confirmation,** and this one is undone for that reason.
  claim @confirmations.differs_only_at(old @confirmations, book.confirmation_key(payment, number))
  claim if succeeds and named is some(was) and was.stands() {
    @confirmation(book, payment, number) is some(now)
      and now.undone_by is some(place)
      and @undoing(book.accountant, place)?.reason == some(reason)
  }

  // **It frees exactly that confirmation's payment and documents.**
  claim if succeeds and (old self).is_valid() and named is some(was) and was.stands() {
    @settlement(book, payment) is none
  }

  claim every id: Id {
    if not (old self).stands_with(book, payment, number, id) {
      @entries.row(book.key(id)) == (old @entries).row(book.key(id))
    } else if succeeds and (old @entries).row(book.key(id)) is some(entry) {
      @is_freed(book, id, entry)
    } else {
      true
    }
  }

  key = book.confirmation_key(payment, number)
  confirmation = @confirmations.get(key)
    else fail Refusal(:not_found, "payment {payment} has no confirmation {number}")
  if not confirmation.stands() { return }

  for at, line in confirmation.combination.documents {
    // Without this, the proof needs the longer search.
    invariant every it in confirmation.combination.documents[..at] {
      if (old @entries).row(book.key(it.id)) is some(entry) { @is_freed(book, it.id, entry) }
    }

    _ = @entries.update(book.key(line.id), entry => { entry.settled_by = none })
  }

  place = @undoing_count(book.accountant) + 1
  name = ConfirmationName { client: book.client, payment_id: payment, confirmation: number }
  @undoings.insert((book.accountant, place), Undoing { name, reason })
  @confirmations.put(key, Confirmation { ..confirmation, undone_by: place })
  @mark_changed(book)
  @note_settling(book, key)

  // The books are still valid, which is quicker to prove a part at a time.
  prove every it: RowKey { @times_confirmed(it) == (old self).times_confirmed(it) }
  prove if (old self).is_valid() { @numbers_confirmations() and @numbers_undoings() }
  prove if (old self).is_valid() { @lists_undoings() }
  prove if (old self).is_valid() { @marks_settled_documents() }
  prove if (old self).is_valid() { @marks_no_others() }

  @check_open_quota(book, quotas)
  if @confirmations.sum_by(it => it.undone, book.accountant) > quotas.undone_per_accountant {
    fail Refusal(
      :over_quota,
      "an accountant's undone confirmations may have {quotas.undone_per_accountant} documents",
    )
  }
}

spec fn State.is_freed(self, book: Book, id: Id, was: Entry) -> Bool {
  @entries.row(book.key(id)) == some(Entry { document: was.document })
}
