// All the searches of one connection, which take turns. Nothing here waits or is shared: a desk
// learns what other connections have done by comparing its copy of a book with the saved one.
part catching_up, desk_rules, turns

import ./clues { Clues }
import ./combination { Combination, line_for }
import ./documents { ConfirmationNumber, Document, Id, Payment, has_distinct_ids }
import ./effort { Effort }
import ./finder { is_match, is_owed }
import ./refusal { Refusal }
import ./rereading { Rereading }
import ./search {
  Changes, DoubtLimit, Event, Search, SuggestionLimit, owed_among_more, what_is_right,
}
import ./state { Book, Confirmation, ConfirmationName, State, Undoing, earlier_undoings_stay }

pub data Limits {
  searches: Size = 1_000,
  steps_per_turn: Int = 100_000,
  steps_per_search: Int = 200_000_000,

  // A running search has its own copy of its candidates. Once a desk's hold this many, the others
  // take a first look, and then wait for room if they need more than an equal share of it.
  candidates: Size = 500_000,
}

pub data SearchName { client: Id, payment_id: Id }

// A search is closed once its payment's id is confirmed, by this connection or another.
pub type Notice =
  | progress(SearchName, Event)
  | settled(ConfirmationName, Combination)
  | conflict(SearchName)  // The id was settled with another amount or date.
  | undone(Undoing)

// A client that has searches open, and its open documents as those searches know them.
type Folder { revision: Int, documents: List<Document>, searches: Map<Id, Search> = Map() }

pub type Desk {
  pub readonly accountant: Text,
  limits: Limits,
  folders: Map<Id, Folder> = Map(),
  told: Set<ConfirmationName> = Set(),  // reported as settled, and not yet as undone
  undoings_seen: Size = 0,
  order: Order = :easiest_first,  // for the next turn
}

pub fn Desk.new(accountant: Str, limits: Limits = Limits {}) -> Desk {
  claim every state: State {
    if state.is_valid() { result.tracks(state) }
  }

  Desk { accountant, limits }
}

pub fn Desk.book(self, client: Id) -> Book { Book { accountant: @accountant, client } }

// ## Opening and closing searches

// For a payment that's already settled, this opens nothing, and returns a notice of how it was.
pub fn Desk.open(
  edit self,
  state: State,
  client: Id,
  payment: Payment,
  max_suggestions: SuggestionLimit,
  max_doubt: DoubtLimit? = none,
) -> ignorable List<Notice> {
  claim before State.last_number(_, book, _) { book.accountant == old @accountant }
  claim if (old self).tracks(state) { @tracks(state) }
  claim if succeeds and @search(SearchName { client, payment_id: payment.id }) is some(opened) {
    opened.max_doubt == max_doubt
  }

  claim every name: ConfirmationName {
    @told.has(name) == ((old @told).has(name) or (succeeds and has_settled(name, result)))
  }

  claim if succeeds {
    every notice in result {
      notice is :settled(name, _) and not is_undone(name, state, @accountant)
    }
  }

  claim if succeeds {
    every notice in result {
      is_as_saved(notice, payment, state.last_number(@book(client), payment.id), state, @accountant)
    }
  }

  if @folders.get(client) is some(folder) and folder.searches.has(payment.id) {
    fail Refusal(:conflict, "a search for {payment.id} is already open")
  }

  book = @book(client)
  last_number = state.last_number(book, payment.id)
  if state.settlement(book, payment.id) is some(settlement) {
    if not settlement.is_for(payment) {
      fail Refusal(:conflict, "{payment.id} was settled with another amount or date")
    }

    name = ConfirmationName { client, payment_id: payment.id, confirmation: last_number }
    @told.add(name)
    return [:settled(name, settlement.combination)]
  }

  if @sum_over_searches(_ => 1) >= @limits.searches {
    fail Refusal(:over_quota, "a connection may have {@limits.searches} searches")
  }

  edit folder = @folders.get_or_insert_by(client, () => {
    Folder { revision: state.revision(book), documents: state.open_documents(book) }
  })

  clues = Clues(payment, state.quotable(book, payment.reference))
  folder.searches[payment.id] =
    Search(clues, max_suggestions, @limits.steps_per_search, last_number + 1, max_doubt)
  []
}

pub fn Desk.close(edit self, name: SearchName) {
  claim identical(@told, old @told)
  claim every state: State {
    if (old self).tracks(state) { @tracks(state) }
  }

  _ = @take_search(name) else fail no_search(name)
}

fn Desk.take_search(edit self, name: SearchName) -> Search? {
  claim every it: SearchName {
    if it == name { @search(it) is none } else { identical(@search(it), (old self).search(it)) }
  }

  claim every it: ConfirmationName {
    @awaits(it)
      == ((old self).awaits(it) and (it.client != name.client or it.payment_id != name.payment_id))
  }

  claim every state: State {
    if (old self).tracks_books(state) { @tracks_books(state) }
  }

  edit folder = @folders.get(name.client) else return none
  search = folder.searches.swap_remove(name.payment_id) else return none
  if folder.searches.is_empty() { @folders.swap_remove(name.client) }
  search
}

fn Desk.search(self, name: SearchName) -> read Search? {
  folder = @folders.get(name.client) else return none
  folder.searches.get(name.payment_id)
}

// A search's payment, and the number that confirming it has to get.
pub fn Desk.payment(self, name: SearchName) -> (Payment, ConfirmationNumber) {
  search = @search(name) else fail no_search(name)
  (search.clues.payment, search.ends_with)
}

fn no_search(name: SearchName) -> Refusal {
  Refusal(:not_found, "this connection has no search for {name.payment_id}")
}

fn Desk.sum_over_searches(self, amount: fn(Search) -> Int) -> Int {
  var total = 0
  for _, folder in @folders {
    for _, search in folder.searches { total += amount(search) }
  }

  total
}
