// All the searches of one connection, which take turns. Nothing here waits or is shared: a desk
// learns what other connections have done by comparing its copy of a book with the saved one.
part catching_up, desk_rules

import ./clues { Clues }
import ./combination { Combination, line_for }
import ./documents { ConfirmationNumber, Document, Id, Payment, has_distinct_ids }
import ./finder { is_match, is_owed }
import ./forms { Forms }
import ./refusal { Refusal }
import ./search {
  Changes, DoubtLimit, Event, Search, SuggestionLimit, owed_among_more, what_is_right,
}
import ./state { Book, Confirmation, ConfirmationName, State, Undoing, earlier_undoings_stay }

pub data Limits {
  searches: Size = 1_000,
  steps_per_turn: Int = 100_000,
  steps_per_search: Int = 200_000_000,

  // A running search has its own copy of its candidates. Once a desk's hold this many, the others
  // take a first look, and then wait for room if they need more than an equal share of it.
  candidates: Size = 500_000,
}

// A running search gives up its room once it has done this many times as much as one that's
// waiting. With less, hard searches would keep throwing each other's work away.
const max_lead = 16

pub data SearchName { client: Id, payment_id: Id }

// A search is closed once its payment's id is confirmed, by this connection or another.
pub type Notice =
  | progress(SearchName, Event)
  | settled(ConfirmationName, Combination)
  | conflict(SearchName)  // The id was settled with another amount or date.
  | undone(Undoing)

// A client that has searches open, and its open documents as those searches know them.
type Folder { revision: Int, documents: List<Document>, searches: Map<Id, Search> = Map() }

// Turns are given by each of two orders in turn. `place_in_line` explains them.
type Order = easiest_first | least_served_first

pub type Desk {
  pub readonly accountant: Text,
  limits: Limits,
  folders: Map<Id, Folder> = Map(),
  told: Set<ConfirmationName> = Set(),  // reported as settled, and not yet as undone
  undoings_seen: Size = 0,
  order: Order = :easiest_first,  // for the next turn
}

pub fn Desk.new(accountant: Str, limits: Limits = Limits {}) -> Desk {
  claim every state: State {
    if state.is_valid() { result.tracks(state) }
  }

  Desk { accountant, limits }
}

pub fn Desk.book(self, client: Id) -> Book { Book { accountant: @accountant, client } }

// ## Opening and closing searches

// For a payment that's already settled, this opens nothing, and returns a notice of how it was.
pub fn Desk.open(
  edit self,
  state: State,
  client: Id,
  payment: Payment,
  max_suggestions: SuggestionLimit,
  max_doubt: DoubtLimit? = none,
) -> ignorable List<Notice> {
  claim before State.last_number(_, book, _) { book.accountant == old @accountant }
  claim if (old self).tracks(state) { @tracks(state) }
  claim if succeeds and @search(SearchName { client, payment_id: payment.id }) is some(opened) {
    opened.max_doubt == max_doubt
  }

  claim every name: ConfirmationName {
    @told.has(name) == ((old @told).has(name) or (succeeds and has_settled(name, result)))
  }

  claim if succeeds {
    every notice in result {
      notice is :settled(name, _) and not is_undone(name, state, @accountant)
    }
  }

  claim if succeeds {
    every notice in result {
      is_as_saved(notice, payment, state.last_number(@book(client), payment.id), state, @accountant)
    }
  }

  if @folders.get(client) is some(folder) and folder.searches.has(payment.id) {
    fail Refusal(:conflict, "a search for {payment.id} is already open")
  }

  book = @book(client)
  last_number = state.last_number(book, payment.id)
  if state.settlement(book, payment.id) is some(settlement) {
    if not settlement.is_for(payment) {
      fail Refusal(:conflict, "{payment.id} was settled with another amount or date")
    }

    name = ConfirmationName { client, payment_id: payment.id, confirmation: last_number }
    @told.add(name)
    return [:settled(name, settlement.combination)]
  }

  if @sum_over_searches(_ => 1) >= @limits.searches {
    fail Refusal(:over_quota, "a connection may have {@limits.searches} searches")
  }

  edit folder = @folders.get_or_insert_by(client, () => {
    Folder { revision: state.revision(book), documents: state.open_documents(book) }
  })

  clues = Clues(payment, state.quotable(book, payment.reference))
  folder.searches[payment.id] =
    Search(clues, max_suggestions, @limits.steps_per_search, last_number + 1, max_doubt)
  []
}

pub fn Desk.close(edit self, name: SearchName) {
  claim identical(@told, old @told)
  claim every state: State {
    if (old self).tracks(state) { @tracks(state) }
  }

  _ = @take_search(name) else fail no_search(name)
}

fn Desk.take_search(edit self, name: SearchName) -> Search? {
  claim every it: SearchName {
    if it == name { @search(it) is none } else { identical(@search(it), (old self).search(it)) }
  }

  claim every it: ConfirmationName {
    @awaits(it)
      == ((old self).awaits(it) and (it.client != name.client or it.payment_id != name.payment_id))
  }

  claim every state: State {
    if (old self).tracks_books(state) { @tracks_books(state) }
  }

  edit folder = @folders.get(name.client) else return none
  search = folder.searches.swap_remove(name.payment_id) else return none
  if folder.searches.is_empty() { @folders.swap_remove(name.client) }
  search
}

fn Desk.search(self, name: SearchName) -> read Search? {
  folder = @folders.get(name.client) else return none
  folder.searches.get(name.payment_id)
}

// A search's payment, and the number that confirming it has to get.
pub fn Desk.payment(self, name: SearchName) -> (Payment, ConfirmationNumber) {
  search = @search(name) else fail no_search(name)
  (search.clues.payment, search.ends_with)
}

fn no_search(name: SearchName) -> Refusal {
  Refusal(:not_found, "this connection has no search for {name.payment_id}")
}

fn Desk.sum_over_searches(self, amount: fn(Search) -> Int) -> Int {
  var total = 0
  for _, folder in @folders {
    for _, search in folder.searches { total += amount(search) }
  }

  total
}

// ## Taking turns

pub fn Desk.has_work(self) -> Bool { @whose_turn() is not none }

fn Desk.has_room(self) -> Bool {
  @sum_over_searches(search => search.candidates_held()) < @limits.candidates
}

fn is_small(search: Search, limits: Limits) -> Bool {
  search.steps_taken > 0 and search.candidate_count * limits.searches <= limits.candidates
}

fn needs_room(search: Search, limits: Limits) -> Bool {
  not search.is_running() and not is_small(search, limits)
}

data Occupant { name: SearchName, steps_taken: Int }

// Of the running searches that needed room, the one that has done the most.
fn Desk.longest_occupant(self) -> Occupant? {
  var longest: Occupant? = none
  for client, folder in @folders {
    for payment_id, search in folder.searches {
      if not search.is_running() or is_small(search, @limits) { continue }
      if search.steps_taken > (longest?.steps_taken else 0) {
        longest = Occupant {
          name: SearchName { client, payment_id },
          steps_taken: search.steps_taken,
        }
      }
    }
  }

  longest
}

fn Desk.make_room(edit self) {
  claim every state: State {
    if (old self).tracks(state) { @tracks(state) }
  }

  Occupant { name, .. } = @longest_occupant() else panic("a running search is far ahead")
  edit folder = @folders.get(name.client) else panic("a running search is open")
  edit search = folder.searches.get(name.payment_id) else panic("a running search is open")
  search.put_aside()
}

// The lowest goes next. That's the search that has done the least, so every payment gets its
// obvious matches before any gets its obscure ones. Work is counted in whole turns, since a change
// can send all the searches back to the start at once, and then the new and the easy ones have to
// go first.
//
// By that order alone, those that changes keep sending back would take every turn. So the other one
// puts them last, and counts the work that they've lost.
fn Desk.place_in_line(self, search: Search) -> (Int, Int, Int) {
  match @order {
    :easiest_first =>
      (search.steps_taken / @limits.steps_per_turn, search.earlier_work, search.steps_taken)
    :least_served_first =>
      (if search.is_set_back { 1 } else { 0 }, search.wasted_work + search.steps_taken, 0)
  }
}

fn Desk.whose_turn(self) -> SearchName? {
  has_room = @has_room()
  most_steps = if has_room { 0 } else { @longest_occupant()?.steps_taken else 0 }
  var chosen: SearchName? = none, first_place = (Int.max_value(), 0, 0)
  for client, folder in @folders {
    for payment_id, search in folder.searches {
      if search.status() is not :searching { continue }
      can_work =
        has_room or not needs_room(search, @limits) or search.steps_taken <= most_steps / max_lead
      if can_work and @place_in_line(search) < first_place {
        chosen = SearchName { client, payment_id }
        first_place = @place_in_line(search)
      }
    }
  }

  chosen
}

// Gives one search a turn, or makes room for it. The desk may be behind `state`, since the books
// can change faster than it catches up.
pub fn Desk.work(edit self, state: State) -> List<Notice> {
  claim identical(@told, old @told)
  claim every it: State {
    if (old self).tracks(it) { @tracks(it) }
  }

  // **A desk suggests nothing that's settled or removed,** however far behind it is.
  claim every notice in result {
    if (old self).tracks(state) and notice is :progress(name, :suggested(it)) {
      is_available(it.combination, state, @book(name.client))
    }
  }

  claim every notice in result { @has_status_of(notice) and notice is :progress(_, _) }

  // **No suggestion is over its own search's limit on doubt.**
  claim every notice in result {
    if notice is :progress(name, event) and (old self).search(name) is some(it) {
      event.is_within(it.max_doubt)
    }
  }

  // A search that's closed says nothing more.
  claim every notice in result { (old self).search(name_in(notice)) is not none }

  name = @whose_turn() else return []
  has_room = @has_room()
  book = @book(name.client)
  edit folder = @folders.get(name.client) else panic("the turn went to an open search")
  edit search = folder.searches.get(name.payment_id) else panic("the turn went to an open search")
  if state.confirmation(book, name.payment_id, search.ends_with) is not none { return [] }
  barred = if folder.revision == state.revision(book) {
    Set<Id>()
  } else {
    implausible_ids(folder.documents, search.clues.payment, state, book)
  }

  events = if has_room or not needs_room(search, @limits) {
    search.advance(folder.documents, @limits.steps_per_turn, barred)
  } else if search.steps_taken == 0 {
    search.take_first_look(folder.documents, @limits.steps_per_turn, barred)
  } else {
    @make_room()
    return []
  }

  prove every event in events {
    if (old self).tracks(state) and event is :suggested(it) {
      is_available(it.combination, state, book)
    }
  } by {
    if event is :suggested(it) {
      owed_is_available(it.combination, search.clues, folder.documents, state, book)
    }
  }

  @order = if @order is :easiest_first { :least_served_first } else { :easiest_first }
  events.map(event => Notice.progress(name, event))
}

// The ids of those documents that a new search for the payment wouldn't use.
fn implausible_ids(documents: [Document], payment: Payment, state: State, book: Book) -> Set<Id> {
  claim if state.is_valid() {
    every it in documents { result.has(it.id) or state.is_open(book, it) }
  }

  clues = Clues(payment, state.quotable(book, payment.reference))
  plausible = state.open_documents(book).filter(it => clues.allow(it))
  Set.of(without(documents, plausible).map(it => it.id))
}
