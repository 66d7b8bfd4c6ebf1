// The terms that a Desk's claims use, and what follows from those claims. None of this runs.
part of desk

// ## What a desk knows

spec fn Folder.is_sound(self) -> Bool {
  has_distinct_ids(@documents)
    and every _, search in @searches { search.is_right_about(@documents) }
}

spec fn Folder.mirrors(self, state: State, book: Book) -> Bool {
  (every it: Document { @documents.has(it) == state.is_open(book, it) })
    and every payment_id, search in @searches {
      state.confirmation(book, payment_id, search.ends_with) is none
    }
}

spec fn Folder.tracks(self, state: State, book: Book) -> Bool {
  @is_sound()
    and (every payment_id, search in @searches {
      state.has_reached(book, payment_id, search.ends_with)
    })
    and (@revision < state.revision(book)
      or (@revision == state.revision(book) and @mirrors(state, book)))
}

spec fn Desk.tracks_books(self, state: State) -> Bool {
  state.is_valid() and every client, folder in @folders { folder.tracks(state, @book(client)) }
}

// Whether the desk has reported that confirmation as settled, or has a search that it would end.
spec fn Desk.watches(self, name: ConfirmationName) -> Bool { @told.has(name) or @awaits(name) }

spec fn Desk.awaits(self, name: ConfirmationName) -> Bool {
  @folders.get(name.client) is some(folder)
    and folder.searches.get(name.payment_id) is some(search)
    and search.ends_with == name.confirmation
}

spec fn Desk.tracks_undoings(self, state: State) -> Bool {
  @undoings_seen <= state.times_undone(@accountant) and every name: ConfirmationName {
    if @watches(name) { not state.has_undone(@accountant, name, @undoings_seen) }
  }
}

// Whether each search is right about its folder's documents, each folder either mirrors its book or
// can tell that it's behind, and no undoing that concerns the desk has been passed over. A new desk
// does, and every method and change keeps it so.
pub spec fn Desk.tracks(self, state: State) -> Bool {
  @tracks_books(state) and @tracks_undoings(state)
}

pub proof fn no_change_is_missed(desk: Desk, before: State, after: State) {
  require desk.tracks(before), after.is_valid(), after.follows(before)
  claim desk.tracks(after)

  earlier_undoings_stay(before, after, desk.accountant, desk.undoings_seen)
}

// **A desk can tell that it's behind as soon as a settlement that it reported is undone.**
pub proof fn no_undoing_is_missed(desk: Desk, state: State, name: ConfirmationName) {
  require desk.tracks(state), desk.told.has(name), is_undone(name, state, desk.accountant)
  claim desk.is_behind(state)
}

spec fn is_undone(name: ConfirmationName, state: State, accountant: Text) -> Bool {
  state.named(accountant, name) is some(it) and not it.stands()
}

// ## What it shows

spec fn Desk.has_status_of(self, notice: Notice) -> Bool {
  if notice is :progress(name, :status(status)) {
    @search(name) is some(it) and it.status() == status
  }
}

// Whether its documents are all open, with those amounts, and none is in a settlement.
spec fn is_available(combination: Combination, state: State, book: Book) -> Bool {
  every line in combination.documents {
    (any it: Document { state.is_open(book, it) and line == line_for(it) })
      and every payment: Id { not state.has_settled(book, payment, line.id) }
  }
}

proof fn owed_is_available(
  combination: Combination,
  clues: Clues,
  documents: [Document],
  state: State,
  book: Book,
) {
  require state.is_valid()
  require every it in documents {
    state.is_open(book, it) or every line in combination.documents { line.id != it.id }
  }

  require is_owed(combination, clues, documents)
  claim is_available(combination, state, book)
}

// **Once a desk has caught up, no suggestion that stands uses a settled or removed document.**
pub proof fn shows_nothing_settled(desk: Desk, state: State, name: SearchName) {
  require desk.tracks(state), not desk.is_behind(state)
  claim if desk.search(name) is some(search) {
    every it in search.standing { is_available(it.combination, state, desk.book(name.client)) }
  }

  if desk.folders.get(name.client) is some(folder) and desk.search(name) is some(search) {
    prove every it in search.standing {
      is_available(it.combination, state, desk.book(name.client))
    } by {
      owed_is_available(
        it.combination,
        search.clues,
        folder.documents,
        state,
        desk.book(name.client),
      )
    }
  }
}

// **Nor does it have a search for a payment id that's settled,** whatever the amount and date.
pub proof fn closes_settled_searches(desk: Desk, state: State, name: SearchName) {
  require desk.tracks(state), not desk.is_behind(state)
  require state.settlement(desk.book(name.client), name.payment_id) is not none
  claim desk.search(name) is none
}

// **And a search that has finished shows every match that the open documents have.**
pub proof fn shows_every_match(
  desk: Desk,
  state: State,
  name: SearchName,
  documents: [Document],
  combination: Combination,
) {
  require desk.tracks(state), not desk.is_behind(state)
  require every it in documents { state.is_open(desk.book(name.client), it) }
  claim if desk.search(name) is some(search) and is_match(combination, search.clues, documents) {
    match search.status() {
      :unique => search.standing.size == 1 and search.standing[0].combination == combination
      :ambiguous => search.shows(combination)
      :no_match => false
      :searching | :too_many | :too_doubtful | :gave_up => true
    }
  }

  if desk.folders.get(name.client) is some(folder)
      and desk.search(name) is some(search)
      and is_match(combination, search.clues, documents) {
    what_is_right(search, folder.documents)
    owed_among_more(combination, search.clues, documents, folder.documents)
  }
}

// ## What it reports

// Whether the notices report the search's end, or else each suggestion that it has lost and any new
// status.
spec fn is_reported(name: SearchName, before: Search, after: Search?, notices: [Notice]) -> Bool {
  has_ended(name, notices) or (after is some(now) and has_news(name, before, now, notices))
}

spec fn name_in(notice: Notice) -> SearchName {
  match notice {
    :progress(name, _) | :conflict(name) => name
    :settled(it, _) => SearchName { client: it.client, payment_id: it.payment_id }
    :undone(it) => SearchName { client: it.name.client, payment_id: it.name.payment_id }
  }
}

// **A payment is only reported as settled if it was confirmed, with its own amount and date, and by
// those documents.** If its id was confirmed with others, all that's reported is the conflict.
// `payment` is the one that the notice's search was opened for, and `number` is what ends it.
spec fn is_as_saved(
  notice: Notice,
  payment: Payment,
  number: Int,
  state: State,
  accountant: Text,
) -> Bool {
  name = name_in(notice)
  book = Book { accountant, client: name.client }
  saved = state.confirmation(book, name.payment_id, number) else return notice is :progress(_, _)
  if saved.combination.paid == payment.cents and saved.paid_on == payment.date {
    notice is :settled(it, combination)
      and it.confirmation == number
      and combination == saved.combination
  } else {
    notice == :conflict(name)
  }
}

spec fn has_settled(name: ConfirmationName, notices: [Notice]) -> Bool {
  any notice in notices { notice is :settled(it, _) and it == name }
}

spec fn has_undone(name: ConfirmationName, notices: [Notice]) -> Bool {
  any notice in notices { notice is :undone(it) and it.name == name }
}

// Whether each notice is true. `desk` is as it was before it gave them.
spec fn are_as_saved(notices: [Notice], desk: Desk, state: State) -> Bool {
  every notice in notices {
    if notice is :undone(undoing) {
      any place: Int { state.undoing(desk.accountant, place) == some(undoing) }
    } else {
      desk.search(name_in(notice)) is some(was)
        and is_as_saved(notice, was.clues.payment, was.ends_with, state, desk.accountant)
    }
  }
}

// Whether the only searches that have changed are those that the notices end.
spec fn Desk.has_only_ended(self, notices: [Notice], before: Desk) -> Bool {
  every name: SearchName {
    identical(@search(name), before.search(name))
      or (@search(name) is none and has_ended(name, notices))
  }
}

spec fn has_ended(name: SearchName, notices: [Notice]) -> Bool {
  any notice in notices {
    notice is :settled(_, _) | :conflict(_) and name_in(notice) == name
  }
}

proof fn what_both_say(first: [Notice], second: [Notice]) {
  claim every it: Notice {
    (first + second).has(it) == (first.has(it) or second.has(it))
  }

  claim every it: SearchName {
    has_ended(it, first + second) == (has_ended(it, first) or has_ended(it, second))
  }

  claim every it: ConfirmationName {
    has_settled(it, first + second) == (has_settled(it, first) or has_settled(it, second))
      and has_undone(it, first + second) == (has_undone(it, first) or has_undone(it, second))
  }
}

spec fn has_news(name: SearchName, before: Search, after: Search, notices: [Notice]) -> Bool {
  (after.status() == before.status() or notices.has(:progress(name, :status(after.status()))))
    and every it in before.standing {
      after.standing.has(it)
        or notices.has(:progress(name, :withdrawn(it.number, :document_gone)))
        or notices.has(:progress(name, :withdrawn(it.number, :outranked)))
    }
}
