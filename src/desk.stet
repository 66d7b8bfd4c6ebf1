// All the searches of one connection, which take turns. Nothing here waits or is shared: a desk
// learns what other connections have done by comparing its copy of a book with the saved one.
import ./clues { Clues }
import ./combination { Combination, line_for }
import ./documents { Document, Id, Payment, has_distinct_ids }
import ./finder { is_match, is_owed }
import ./refusal { Refusal }
import ./search { Changes, Event, Search, SuggestionLimit, owed_among_more, what_is_right }
import ./state { Book, State }

pub data Limits {
  searches: Size = 1_000,
  steps_per_turn: Int = 100_000,
  steps_per_search: Int = 200_000_000,

  // A running search has its own copy of its candidates. Once a desk's hold this many, the others
  // take a first look, and then wait for room if they need more than an equal share of it.
  candidates: Size = 500_000,
}

pub data SearchName { client: Id, payment_id: Id }

// A search is closed once its payment is settled, by this connection or another.
pub type Notice = progress(SearchName, Event) | settled(SearchName, Combination)

// A client that has searches open, and its open documents as those searches know them.
type Folder { revision: Int, documents: List<Document>, searches: Map<Id, Search> = Map() }

pub type Desk { pub readonly accountant: Text, limits: Limits, folders: Map<Id, Folder> = Map() }

pub fn Desk.new(accountant: Str, limits: Limits = Limits {}) -> Desk {
  claim every state: State {
    if state.is_valid() { result.tracks(state) }
  }

  Desk { accountant, limits }
}

pub fn Desk.book(self, client: Id) -> Book { Book { accountant: @accountant, client } }

// ## What a desk knows

spec fn Folder.is_sound(self) -> Bool {
  has_distinct_ids(@documents)
    and every _, search in @searches { search.is_right_about(@documents) }
}

spec fn Folder.mirrors(self, state: State, book: Book) -> Bool {
  (every it: Document { @documents.has(it) == state.is_open(book, it) })
    and every payment_id, _ in @searches { state.settlement(book, payment_id) is none }
}

spec fn Folder.tracks(self, state: State, book: Book) -> Bool {
  @is_sound()
    and (@revision < state.revision(book)
      or (@revision == state.revision(book) and @mirrors(state, book)))
}

// Whether each search is right about its folder's documents, and each folder either mirrors its
// book or can tell that it's behind. A new desk does, and every method and change keeps it so.
pub spec fn Desk.tracks(self, state: State) -> Bool {
  state.is_valid() and every client, folder in @folders { folder.tracks(state, @book(client)) }
}

pub proof fn no_change_is_missed(desk: Desk, before: State, after: State) {
  require desk.tracks(before), after.is_valid(), after.follows(before)
  claim desk.tracks(after)
}

spec fn Desk.search(self, name: SearchName) -> Search? {
  folder = @folders.get(name.client) else return none
  folder.searches.get(name.payment_id)
}

spec fn Desk.has_status_of(self, notice: Notice) -> Bool {
  if notice is :progress(name, :status(status)) {
    @search(name) is some(it) and it.status() == status
  }
}

// Whether its documents are all open, with those amounts, and none is in a settlement.
spec fn is_available(combination: Combination, state: State, book: Book) -> Bool {
  every line in combination.documents {
    (any it: Document { state.is_open(book, it) and line == line_for(it) })
      and every payment: Id { not state.has_settled(book, payment, line.id) }
  }
}

proof fn owed_is_available(
  combination: Combination,
  clues: Clues,
  documents: [Document],
  state: State,
  book: Book,
) {
  require state.is_valid(), every it in documents { state.is_open(book, it) }
  require is_owed(combination, clues, documents)
  claim is_available(combination, state, book)
}

// **Once a desk has caught up, no suggestion that stands uses a settled or removed document.**
pub proof fn shows_nothing_settled(desk: Desk, state: State, name: SearchName) {
  require desk.tracks(state), not desk.is_behind(state)
  claim if desk.search(name) is some(search) {
    every it in search.standing { is_available(it.combination, state, desk.book(name.client)) }
  }

  if desk.folders.get(name.client) is some(folder) and desk.search(name) is some(search) {
    what_is_right(search, folder.documents)
    prove every it in search.standing {
      is_available(it.combination, state, desk.book(name.client))
    } by {
      owed_is_available(
        it.combination,
        search.clues,
        folder.documents,
        state,
        desk.book(name.client),
      )
    }
  }
}

// **And a search that has finished shows every match that the open documents have.**
pub proof fn shows_every_match(
  desk: Desk,
  state: State,
  name: SearchName,
  documents: [Document],
  combination: Combination,
) {
  require desk.tracks(state), not desk.is_behind(state)
  require every it in documents { state.is_open(desk.book(name.client), it) }
  claim if desk.search(name) is some(search) and is_match(combination, search.clues, documents) {
    match search.status() {
      :unique => search.standing.size == 1 and search.standing[0].combination == combination
      :ambiguous => search.shows(combination)
      :no_match => false
      :searching | :too_many | :gave_up => true
    }
  }

  if desk.folders.get(name.client) is some(folder)
      and desk.search(name) is some(search)
      and is_match(combination, search.clues, documents) {
    what_is_right(search, folder.documents)
    owed_among_more(combination, search.clues, documents, folder.documents)
  }
}

// ## Opening and closing searches

// For a payment that's already settled, this opens nothing, and returns a notice of how it was.
pub fn Desk.open(
  edit self,
  state: State,
  client: Id,
  payment: Payment,
  max_suggestions: SuggestionLimit,
) -> ignorable List<Notice> {
  claim if (old self).tracks(state) { @tracks(state) }

  if @folders.get(client) is some(folder) and folder.searches.has(payment.id) {
    fail Refusal(:conflict, "a search for {payment.id} is already open")
  }

  book = @book(client)
  if state.settlement(book, payment.id) is some(settlement) {
    if settlement.combination.paid != payment.cents or settlement.paid_on != payment.date {
      fail Refusal(:conflict, "{payment.id} was settled with another amount or date")
    }

    name = SearchName { client, payment_id: payment.id }
    return [:settled(name, settlement.combination)]
  }

  if @sum_over_searches(_ => 1) >= @limits.searches {
    fail Refusal(:over_quota, "a connection may have {@limits.searches} searches")
  }

  edit folder = @folders.get_or_insert_by(client, () => {
    Folder { revision: state.revision(book), documents: state.open_documents(book) }
  })

  clues = Clues(payment, state.quotable(book, payment.reference))
  folder.searches[payment.id] = Search(clues, max_suggestions, @limits.steps_per_search)
  []
}

pub fn Desk.close(edit self, name: SearchName) {
  claim every state: State {
    if (old self).tracks(state) { @tracks(state) }
  }

  edit folder = @folders.get(name.client) else fail no_search(name)
  _ = folder.searches.swap_remove(name.payment_id) else fail no_search(name)
  if folder.searches.is_empty() { @folders.swap_remove(name.client) }
}

pub fn Desk.payment(self, name: SearchName) -> Payment {
  folder = @folders.get(name.client) else fail no_search(name)
  search = folder.searches.get(name.payment_id) else fail no_search(name)
  search.clues.payment
}

fn no_search(name: SearchName) -> Refusal {
  Refusal(:not_found, "this connection has no search for {name.payment_id}")
}

fn Desk.sum_over_searches(self, amount: fn(Search) -> Int) -> Int {
  var total = 0
  for _, folder in @folders {
    for _, search in folder.searches { total += amount(search) }
  }

  total
}

// ## Taking turns

pub fn Desk.has_work(self) -> Bool { @whose_turn() is not none }

fn Desk.has_room(self) -> Bool {
  @sum_over_searches(search => search.candidates_held()) < @limits.candidates
}

fn needs_room(search: Search, limits: Limits) -> Bool {
  is_small =
    search.steps_taken > 0 and search.candidate_count * limits.searches <= limits.candidates
  not search.is_running() and not is_small
}

// The lowest goes next. That's the search that has done the least, so every payment gets its
// obvious matches before any gets its obscure ones. Work is counted in whole turns, since a change
// can send all the searches back to the start at once, and then the new and the easy ones have to
// go first.
fn Desk.place_in_line(self, search: Search) -> (Int, Int, Int) {
  (search.steps_taken / @limits.steps_per_turn, search.earlier_work, search.steps_taken)
}

fn Desk.whose_turn(self) -> SearchName? {
  has_room = @has_room()
  var chosen: SearchName? = none, first_place = (Int.max_value(), 0, 0)
  for client, folder in @folders {
    for payment_id, search in folder.searches {
      if search.status() is not :searching { continue }
      can_work = has_room or not needs_room(search, @limits) or search.steps_taken == 0
      if can_work and @place_in_line(search) < first_place {
        chosen = SearchName { client, payment_id }
        first_place = @place_in_line(search)
      }
    }
  }

  chosen
}

// Gives one search a turn.
pub fn Desk.work(edit self) -> List<Notice> {
  claim every state: State {
    if (old self).tracks(state) { @tracks(state) }
  }

  // **A desk that has caught up suggests nothing that's settled or removed.**
  claim every state: State {
    every notice in result {
      if (old self).tracks(state)
          and not (old self).is_behind(state)
          and notice is :progress(name, :suggested(it)) {
        is_available(it.combination, state, @book(name.client))
      }
    }
  }

  claim every notice in result { @has_status_of(notice) }

  name = @whose_turn() else return []
  has_room = @has_room()
  edit folder = @folders.get(name.client) else panic("the turn went to an open search")
  edit search = folder.searches.get(name.payment_id) else panic("the turn went to an open search")
  events = if has_room or not needs_room(search, @limits) {
    search.advance(folder.documents, @limits.steps_per_turn)
  } else {
    search.take_first_look(folder.documents, @limits.steps_per_turn)
  }

  prove every state: State {
    every event in events {
      if (old self).tracks(state) and not (old self).is_behind(state) and event is :suggested(it) {
        is_available(it.combination, state, (old self).book(name.client))
      }
    }
  } by {
    if event is :suggested(it) {
      owed_is_available(
        it.combination,
        search.clues,
        folder.documents,
        state,
        (old self).book(name.client),
      )
    }
  }

  events.map(event => Notice.progress(name, event))
}

// ## Keeping up with the books

pub fn Desk.is_behind(self, state: State) -> Bool {
  @folders.any((client, folder) => folder.revision != state.revision(@book(client)))
}

// Whether the notices report the search's end, or else each suggestion that it has lost and any new
// status.
spec fn is_reported(name: SearchName, before: Search, after: Search?, notices: [Notice]) -> Bool {
  has_ended(name, notices) or (after is some(now) and has_news(name, before, now, notices))
}

spec fn has_ended(name: SearchName, notices: [Notice]) -> Bool {
  any notice in notices { notice is :settled(it, _) and it == name }
}

spec fn has_news(name: SearchName, before: Search, after: Search, notices: [Notice]) -> Bool {
  (after.status() == before.status() or notices.has(:progress(name, :status(after.status()))))
    and every it in before.standing {
      after.standing.has(it)
        or notices.has(:progress(name, :withdrawn(it.number, :document_gone)))
        or notices.has(:progress(name, :withdrawn(it.number, :outranked)))
    }
}

pub fn Desk.catch_up(edit self, state: State) -> List<Notice> {
  claim not @is_behind(state)
  claim if (old self).tracks(state) { @tracks(state) }

  // **The accountant is told of all that a change takes away.**
  claim every name: SearchName {
    if (old self).search(name) is some(was) { is_reported(name, was, @search(name), result) }
  }

  var notices = List<Notice>()
  for client, edit folder in @folders {
    invariant every name: SearchName {
      if (old self).search(name) is some(was) and not _rest.has(name.client) {
        is_reported(name, was, @search(name), notices)
      }
    }

    invariant every id, it in @folders { _rest.has(id) or it.revision == state.revision(@book(id)) }
    invariant if (old self).tracks(state) { @tracks(state) }

    notices.append(folder.catch_up(state, Book { accountant: @accountant, client }))
  }

  @folders.retain((_, folder) => not folder.searches.is_empty())
  notices
}

fn Folder.catch_up(edit self, state: State, book: Book) -> List<Notice> {
  claim @revision == state.revision(book)
  claim if state.is_valid() and (old self).tracks(state, book) { @tracks(state, book) }
  claim every name: SearchName {
    if name.client == book.client and (old @searches).get(name.payment_id) is some(was) {
      is_reported(name, was, @searches.get(name.payment_id), result)
    }
  }

  if @revision == state.revision(book) { return [] }
  @revision = state.revision(book)
  before = replace(edit @documents, state.open_documents(book))
  changes = Changes { removed: without(before, @documents), added: without(@documents, before) }
  prove if state.is_valid() and (old self).is_sound() { changes.explain(before, @documents) }

  var notices = List<Notice>(), settled = Set<Id>()
  for payment_id, edit search in @searches {
    invariant every id, _ in @searches {
      _rest.has(id) or settled.has(id) or state.settlement(book, id) is none
    }

    invariant if state.is_valid() and (old self).is_sound() {
      every id, it in @searches {
        if _rest.has(id) {
          it.is_right_about(before)
        } else {
          settled.has(id) or it.is_right_about(@documents)
        }
      }
    }

    invariant every id, it in @searches {
      if _rest.has(id) { identical((old @searches).get(id), some(it)) }
    }

    invariant every id in settled {
      has_ended(SearchName { client: book.client, payment_id: id }, notices)
    }

    invariant every it: SearchName {
      if it.client == book.client
          and not _rest.has(it.payment_id)
          and (old @searches).get(it.payment_id) is some(was) {
        is_reported(it, was, @searches.get(it.payment_id), notices)
      }
    }

    name = SearchName { client: book.client, payment_id }
    if state.settlement(book, payment_id) is some(settlement) {
      notices.push(:settled(name, settlement.combination))
      settled.add(payment_id)
    } else {
      issued = state.quotable(book, search.clues.payment.reference)
      spec unadjusted = search
      spec earlier = notices
      events = search.adjust(changes, @documents, issued)
      notices.append(events.map(event => Notice.progress(name, event)))
      prove every event in events { notices.has(:progress(name, event)) }
      prove every notice in earlier { notices.has(notice) }
      prove has_news(name, unadjusted, search, notices)
    }
  }

  @searches.retain((payment_id, _) => not settled.has(payment_id))
  notices
}

fn without(documents: [Document], others: [Document]) -> List<Document> {
  claim every it: Document { result.has(it) == (documents.has(it) and not others.has(it)) }

  excluded = Set.of(others)
  documents.filter(document => not excluded.has(document))
}
