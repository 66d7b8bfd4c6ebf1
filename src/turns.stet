// Which of a desk's searches works next, and which have room to run.
part of desk

// A running search gives up its room once it has done this many times as much as one that's
// waiting. With less, hard searches would keep throwing each other's work away.
const max_lead = 16

// Turns are given by each of two orders in turn. `place_in_line` explains them.
type Order = easiest_first | least_served_first

pub fn Desk.has_work(self) -> Bool { @whose_turn() is not none }

fn Desk.has_room(self) -> Bool {
  @sum_over_searches(search => search.candidates_held()) < @limits.candidates
}

fn is_small(search: Search, limits: Limits) -> Bool {
  search.steps_taken > 0 and search.candidate_count * limits.searches <= limits.candidates
}

fn needs_room(search: Search, limits: Limits) -> Bool {
  not search.is_running() and not is_small(search, limits)
}

data Occupant { name: SearchName, steps_taken: Int }

// Of the running searches that needed room, the one that has done the most.
fn Desk.longest_occupant(self) -> Occupant? {
  var longest: Occupant? = none
  for client, folder in @folders {
    for payment_id, search in folder.searches {
      if not search.is_running() or is_small(search, @limits) { continue }
      if search.steps_taken > (longest?.steps_taken else 0) {
        longest = Occupant {
          name: SearchName { client, payment_id },
          steps_taken: search.steps_taken,
        }
      }
    }
  }

  longest
}

fn Desk.make_room(edit self) {
  claim every state: State {
    if (old self).tracks(state) { @tracks(state) }
  }

  Occupant { name, .. } = @longest_occupant() else panic("a running search is far ahead")
  edit folder = @folders.get(name.client) else panic("a running search is open")
  edit search = folder.searches.get(name.payment_id) else panic("a running search is open")
  search.put_aside()
}

// The lowest goes next. That's the search that has done the least, so every payment gets its
// obvious matches before any gets its obscure ones. Work is counted in whole turns, since a change
// can send all the searches back to the start at once, and then the new and the easy ones have to
// go first.
//
// By that order alone, those that changes keep sending back would take every turn. So the other one
// puts them last, and counts the work that they've lost.
fn Desk.place_in_line(self, search: Search) -> (Int, Int, Int) {
  match @order {
    :easiest_first =>
      (search.steps_taken / @limits.steps_per_turn, search.earlier_work, search.steps_taken)
    :least_served_first =>
      (if search.is_set_back { 1 } else { 0 }, search.wasted_work + search.steps_taken, 0)
  }
}

fn Desk.whose_turn(self) -> SearchName? {
  has_room = @has_room()
  most_steps = if has_room { 0 } else { @longest_occupant()?.steps_taken else 0 }
  var chosen: SearchName? = none, first_place = (Int.max_value(), 0, 0)
  for client, folder in @folders {
    for payment_id, search in folder.searches {
      if search.status() is not :searching { continue }
      can_work =
        has_room or not needs_room(search, @limits) or search.steps_taken <= most_steps / max_lead
      if can_work and @place_in_line(search) < first_place {
        chosen = SearchName { client, payment_id }
        first_place = @place_in_line(search)
      }
    }
  }

  chosen
}

// Gives one search a turn, or makes room for it. The desk may be behind `state`, since the books
// can change faster than it catches up.
pub fn Desk.work(edit self, state: State) -> List<Notice> {
  claim identical(@told, old @told)
  claim every it: State {
    if (old self).tracks(it) { @tracks(it) }
  }

  // **A desk suggests nothing that's settled or removed,** however far behind it is.
  claim every notice in result {
    if (old self).tracks(state) and notice is :progress(name, :suggested(it)) {
      is_available(it.combination, state, @book(name.client))
    }
  }

  claim every notice in result { @has_status_of(notice) and notice is :progress(_, _) }

  // **No suggestion is over its own search's limit on doubt.**
  claim every notice in result {
    if notice is :progress(name, event) and (old self).search(name) is some(it) {
      event.is_within(it.max_doubt)
    }
  }

  // A search that's closed says nothing more.
  claim every notice in result { (old self).search(name_in(notice)) is not none }

  name = @whose_turn() else return []
  has_room = @has_room()
  book = @book(name.client)
  edit folder = @folders.get(name.client) else panic("the turn went to an open search")
  edit search = folder.searches.get(name.payment_id) else panic("the turn went to an open search")
  if state.confirmation(book, name.payment_id, search.ends_with) is not none { return [] }
  barred = if folder.revision == state.revision(book) {
    Set<Id>()
  } else {
    implausible_ids(folder.documents, search.clues.payment, state, book)
  }

  events = if has_room or not needs_room(search, @limits) {
    search.advance(folder.documents, @limits.steps_per_turn, barred)
  } else if search.steps_taken == 0 {
    search.take_first_look(folder.documents, @limits.steps_per_turn, barred)
  } else {
    @make_room()
    return []
  }

  prove every event in events {
    if (old self).tracks(state) and event is :suggested(it) {
      is_available(it.combination, state, book)
    }
  } by {
    if event is :suggested(it) {
      owed_is_available(it.combination, search.clues, folder.documents, state, book)
    }
  }

  @order = if @order is :easiest_first { :least_served_first } else { :easiest_first }
  events.map(event => Notice.progress(name, event))
}

// The ids of those documents that a new search for the payment wouldn't use.
fn implausible_ids(documents: [Document], payment: Payment, state: State, book: Book) -> Set<Id> {
  claim if state.is_valid() {
    every it in documents { result.has(it.id) or state.is_open(book, it) }
  }

  clues = Clues(payment, state.quotable(book, payment.reference))
  plausible = state.open_documents(book).filter(it => clues.allow(it))
  Set.of(without(documents, plausible).map(it => it.id))
}
