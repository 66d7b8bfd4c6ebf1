// Which of a desk's searches works next, and which have room to run.
part of desk

// ## Room to run

// A running search gives up its room once it has done this many times as much as one that's
// waiting. With less, hard searches would keep throwing each other's work away.
const max_lead = 16

fn Desk.has_room(self) -> Bool {
  @sum_over_searches(search => search.candidates_held()) < @limits.candidates
}

fn is_small(search: Search, limits: Limits) -> Bool {
  search.effort.has_begun_attempt()
    and search.effort.candidate_count * limits.searches <= limits.candidates
}

fn needs_room(search: Search, limits: Limits) -> Bool {
  not search.is_running() and not is_small(search, limits)
}

data Occupant { name: SearchName, steps: Int }

// Of the running searches that needed room, the one that has done the most.
fn Desk.longest_occupant(self) -> Occupant? {
  var longest: Occupant? = none
  for client, folder in @folders {
    for payment_id, search in folder.searches {
      if not search.is_running() or is_small(search, @limits) { continue }
      if search.effort.attempt_steps > (longest?.steps else 0) {
        longest = Occupant {
          name: SearchName { client, payment_id },
          steps: search.effort.attempt_steps,
        }
      }
    }
  }

  longest
}

fn Desk.make_room(edit self) {
  claim every state: State {
    if (old self).tracks(state) { @tracks(state) }
  }

  Occupant { name, .. } = @longest_occupant() else panic("a running search is far ahead")
  edit folder = @folders.get(name.client) else panic("a running search is open")
  edit search = folder.searches.get(name.payment_id) else panic("a running search is open")
  search.put_aside()
}

// ## Whose turn it is

// The two orders take every other turn. effort.stet explains them.
type Order = easiest_first | least_served_first

pub fn Desk.has_work(self) -> Bool { @whose_turn() is not none }

fn Desk.whose_turn(self) -> SearchName? {
  match @order {
    :easiest_first => @first_in_line(effort => effort.difficulty(@limits.steps_per_turn))
    :least_served_first => @first_in_line(effort => effort.service())
  }
}

// Of the searches that can work now, the one with the lowest place.
fn Desk.first_in_line<Place: Ordered + Copy>(self, place_of: fn(Effort) -> Place) -> SearchName? {
  has_room = @has_room()
  most_steps = if has_room { 0 } else { @longest_occupant()?.steps else 0 }
  var chosen: SearchName? = none, first_place: Place? = none
  for client, folder in @folders {
    for payment_id, search in folder.searches {
      if search.status() is not :searching { continue }
      can_work = has_room
        or not needs_room(search, @limits)
        or search.effort.attempt_steps <= most_steps / max_lead
      if not can_work { continue }

      place = place_of(search.effort)
      if first_place is not some(lowest) or place < lowest {
        chosen = SearchName { client, payment_id }
        first_place = place
      }
    }
  }

  chosen
}

// Gives one search a turn, or makes room for it. The desk may be behind `state`, since the books
// can change faster than it catches up.
pub fn Desk.work(edit self, state: State) -> List<Notice> {
  claim identical(@told, old @told)
  claim every it: State {
    if (old self).tracks(it) { @tracks(it) }
  }

  // **A desk suggests nothing that's settled or removed,** however far behind it is.
  claim every notice in result {
    if (old self).tracks(state) and notice is :progress(name, :suggested(it)) {
      is_available(it.combination, state, @book(name.client))
    }
  }

  claim every notice in result { @has_status_of(notice) and notice is :progress(_, _) }

  // **No suggestion is over its own search's limit on doubt.**
  claim every notice in result {
    if notice is :progress(name, event) and (old self).search(name) is some(it) {
      event.is_within(it.max_doubt)
    }
  }

  // A search that's closed says nothing more.
  claim every notice in result { (old self).search(name_in(notice)) is not none }

  name = @whose_turn() else return []
  has_room = @has_room()
  book = @book(name.client)
  edit folder = @folders.get(name.client) else panic("the turn went to an open search")
  edit search = folder.searches.get(name.payment_id) else panic("the turn went to an open search")
  if state.confirmation(book, name.payment_id, search.ends_with) is not none { return [] }
  barred = if folder.revision == state.revision(book) {
    Set<Id>()
  } else {
    implausible_ids(folder.documents, search.clues.payment, state, book)
  }

  events = if has_room or not needs_room(search, @limits) {
    search.advance(folder.documents, @limits.steps_per_turn, barred)
  } else if not search.effort.has_begun_attempt() {
    search.take_first_look(folder.documents, @limits.steps_per_turn, barred)
  } else {
    @make_room()
    return []
  }

  prove every event in events {
    if (old self).tracks(state) and event is :suggested(it) {
      is_available(it.combination, state, book)
    }
  } by {
    if event is :suggested(it) {
      owed_is_available(it.combination, search.clues, folder.documents, state, book)
    }
  }

  @order = if @order is :easiest_first { :least_served_first } else { :easiest_first }
  events.map(event => Notice.progress(name, event))
}

// The ids of those documents that a new search for the payment wouldn't use.
fn implausible_ids(documents: [Document], payment: Payment, state: State, book: Book) -> Set<Id> {
  claim if state.is_valid() {
    every it in documents { result.has(it.id) or state.is_open(book, it) }
  }

  clues = Clues(payment, state.quotable(book, payment.reference))
  plausible = state.open_documents(book).filter(it => clues.allow(it))
  Set.of(without(documents, plausible).map(it => it.id))
}
