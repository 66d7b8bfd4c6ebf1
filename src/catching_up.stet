// How a desk learns what has changed in the saved books, and what it then tells its searches.
part of desk

pub fn Desk.is_behind(self, state: State) -> Bool {
  state.undoing(@accountant, @undoings_seen + 1) is not none
    or @folders.any((client, folder) => folder.revision != state.revision(@book(client)))
}

pub data Canceled {}

pub fn no_pause() {}

// This can take seconds, so it calls `pause` before each undoing and search, to let other
// connections run. If that fails, the desk is left partway, and has to be dropped.
pub fn Desk.catch_up(
  edit self,
  state: State,
  pause: fn() fails Canceled = no_pause,
) -> List<Notice> {
  claim if succeeds { not @is_behind(state) }
  claim if succeeds and (old self).tracks(state) { @tracks(state) }

  claim if succeeds { are_as_saved(result, old self, state) }

  // **Each settlement that has been reported, now or earlier, is reported as undone if it is,** and
  // is otherwise still remembered. No other is.
  claim every name: ConfirmationName {
    if succeeds and (old self).tracks(state) {
      was_told = (old @told).has(name) or has_settled(name, result)
      has_undone(name, result) == (was_told and is_undone(name, state, @accountant))
        and @told.has(name) == (was_told and not is_undone(name, state, @accountant))
    }
  }

  // **A search ends once its payment is confirmed,** whatever has happened since.
  claim every name: SearchName {
    if succeeds
        and (old self).tracks(state)
        and (old self).search(name) is some(was)
        and state.confirmation(@book(name.client), name.payment_id, was.ends_with) is not none {
      has_ended(name, result) and @search(name) is none
    }
  }

  // **The accountant is told of all that a change takes away.**
  claim every name: SearchName {
    if succeeds and (old self).search(name) is some(was) {
      is_reported(name, was, @search(name), result)
    }
  }

  // What was undone goes first, since its payment and documents may be in use again.
  undone = @follow_undoings(state, pause)
  spec between = self
  others = @follow_books(state, pause)

  // All that's newly settled still stands, since the desk has heard of every undoing.
  prove every name: ConfirmationName {
    if has_settled(name, others) { between.awaits(name) }
  }

  prove every name: ConfirmationName { not has_undone(name, others) }
  prove if (old self).tracks(state) {
    every name: ConfirmationName {
      if between.watches(name) { not is_undone(name, state, @accountant) }
    }
  }

  @remember(others)
  proof what_both_say(undone, others)
  prove every name: SearchName {
    if (old self).tracks(state) and @search(name) is some(now) {
      state.confirmation(@book(name.client), name.payment_id, now.ends_with) is none
    }
  }

  undone + others
}

fn Desk.remember(edit self, notices: [Notice]) {
  claim every name: ConfirmationName {
    @told.has(name) == ((old @told).has(name) or has_settled(name, notices))
  }

  for notice in notices {
    if notice is :settled(name, _) { @told.add(name) }
  }
}

// ## Following undoings

// These are reported in the order that they happened. The work doesn't depend on how many
// settlements the desk has been told of.
fn Desk.follow_undoings(edit self, state: State, pause: fn() fails Canceled) -> List<Notice> {
  claim before State.undoing_count(_, accountant) { accountant == old @accountant }
  claim if succeeds { state.undoing(@accountant, @undoings_seen + 1) is none }
  claim if succeeds {
    are_as_saved(result, old self, state) and @has_only_ended(result, old self)
  }

  claim if succeeds and (old self).tracks(state) { @tracks(state) }
  claim every name: ConfirmationName {
    if succeeds and (old self).tracks(state) {
      was_told = (old @told).has(name) or has_settled(name, result)
      is_seen = state.has_undone(@accountant, name, @undoings_seen)
      has_undone(name, result) == (was_told and is_seen)
        and @told.has(name) == (was_told and not is_seen)
    }
  }

  if @folders.is_empty() and @told.is_empty() { @undoings_seen = state.undoing_count(@accountant) }

  var notices = List<Notice>()
  while state.undoing(@accountant, @undoings_seen + 1) is some(undoing) {
    invariant if (old self).tracks(state) { @tracks(state) }
    invariant every name: ConfirmationName {
      if (old self).tracks(state) {
        was_told = (old @told).has(name) or has_settled(name, notices)
        is_seen = state.has_undone(@accountant, name, @undoings_seen)
        has_undone(name, notices) == (was_told and is_seen)
          and @told.has(name) == (was_told and not is_seen)
      }
    }

    pause()
    news = @hear_of(undoing, state)
    proof what_both_say(notices, news)
    notices.append(news)
    prove if state.is_valid() {
      every name: ConfirmationName {
        state.has_undone(@accountant, name, @undoings_seen + 1)
          == (state.has_undone(@accountant, name, @undoings_seen) or name == undoing.name)
      }
    }

    @undoings_seen += 1
  }

  notices
}

fn Desk.hear_of(edit self, undoing: Undoing, state: State) -> List<Notice> {
  claim @has_only_ended(result, old self)
  claim if (old self).tracks_books(state) { @tracks_books(state) }
  claim if state.undoing(@accountant, @undoings_seen + 1) == some(undoing) {
    are_as_saved(result, old self, state)
  }

  claim every it: ConfirmationName {
    @awaits(it) == ((old self).awaits(it) and it != undoing.name)
  }

  claim every it: ConfirmationName {
    @told.has(it) == ((old @told).has(it) and it != undoing.name)
  }

  claim every it: ConfirmationName {
    if has_settled(it, result) { it == undoing.name }
  }

  claim every it: ConfirmationName {
    has_undone(it, result)
      == (it == undoing.name and ((old @told).has(it) or has_settled(it, result)))
  }

  ConfirmationName { client, payment_id, confirmation: number } = undoing.name
  name = SearchName { client, payment_id }
  var notices = List<Notice>()

  // If the desk missed the confirmation itself, that still ends the search.
  if @search(name) is some(search) and search.ends_with == number {
    confirmation =
      state.confirmation(@book(client), payment_id, number) else panic("what was undone is kept")
    notices.push(ending_of(name, search, confirmation))
    _ = @take_search(name)
    @remember(notices)
  }

  if @told.swap_remove(undoing.name) { notices.push(:undone(undoing)) }
  notices
}

fn ending_of(name: SearchName, search: Search, confirmation: Confirmation) -> Notice {
  if not confirmation.is_for(search.clues.payment) { return :conflict(name) }
  SearchName { client, payment_id } = name
  :settled(
    ConfirmationName { client, payment_id, confirmation: search.ends_with },
    confirmation.combination,
  )
}

// ## Following the books

fn Desk.follow_books(edit self, state: State, pause: fn() fails Canceled) -> List<Notice> {
  claim if succeeds {
    every client, folder in @folders { folder.revision == state.revision(@book(client)) }
  }

  claim if succeeds and (old self).tracks_books(state) { @tracks_books(state) }
  claim if succeeds {
    are_as_saved(result, old self, state) and every notice in result { notice is not :undone(_) }
  }

  claim every name: SearchName {
    if succeeds and @search(name) is some(now) {
      (old self).search(name)?.ends_with == some(now.ends_with)
    }
  }

  claim every name: SearchName {
    if succeeds and (old self).search(name) is some(was) {
      is_reported(name, was, @search(name), result)
    }
  }

  var notices = List<Notice>()
  for client, edit folder in @folders {
    invariant every name: SearchName {
      if (old self).search(name) is some(was) and not _rest.has(name.client) {
        is_reported(name, was, @search(name), notices)
      }
    }

    invariant every id, it in @folders { _rest.has(id) or it.revision == state.revision(@book(id)) }
    invariant if (old self).tracks_books(state) { @tracks_books(state) }
    invariant every name: SearchName {
      if @search(name) is some(now) { (old self).search(name)?.ends_with == some(now.ends_with) }
    }

    notices.append(folder.catch_up(state, Book { accountant: @accountant, client }, pause))
  }

  @folders.retain((_, folder) => not folder.searches.is_empty())
  notices
}

// Ends each search whose payment has been confirmed, and has the others adjust to the changes.
fn Folder.catch_up(
  edit self,
  state: State,
  book: Book,
  pause: fn() fails Canceled,
) -> List<Notice> {
  claim @revision == state.revision(book)
  claim every id, it in @searches { (old @searches).get(id)?.ends_with == some(it.ends_with) }
  claim if succeeds {
    every notice in result {
      notice is not :undone(_)
        and name_in(notice).client == book.client
        and (old @searches).get(name_in(notice).payment_id) is some(was)
        and is_as_saved(notice, was.clues.payment, was.ends_with, state, book.accountant)
    }
  }

  claim if succeeds and state.is_valid() and (old self).tracks(state, book) { @tracks(state, book) }
  claim every name: SearchName {
    if succeeds
        and name.client == book.client
        and (old @searches).get(name.payment_id) is some(was) {
      is_reported(name, was, @searches.get(name.payment_id), result)
    }
  }

  if @revision == state.revision(book) { return [] }
  last_seen = replace(edit @revision, state.revision(book))
  before = replace(edit @documents, state.open_documents(book))
  changes = changes_between(before, @documents, state, book)
  rereading = Rereading(changes, state.settled_or_freed_since(book, last_seen))
  prove if state.is_valid() and (old self).is_sound() { changes.explain(before, @documents) }

  var notices = List<Notice>(), ended = Set<Id>()
  for payment_id, edit search in @searches {
    invariant every id, it in @searches { (old @searches).get(id)?.ends_with == some(it.ends_with) }
    invariant every id, it in @searches {
      _rest.has(id) or ended.has(id) or state.confirmation(book, id, it.ends_with) is none
    }

    invariant if state.is_valid() and (old self).is_sound() {
      every id, it in @searches {
        if _rest.has(id) {
          it.is_right_about(before)
        } else {
          ended.has(id) or it.is_right_about(@documents)
        }
      }
    }

    invariant every id, it in @searches {
      if _rest.has(id) { identical((old @searches).get(id), some(it)) }
    }

    invariant every id in ended {
      has_ended(SearchName { client: book.client, payment_id: id }, notices)
    }

    invariant every it: SearchName {
      if it.client == book.client
          and not _rest.has(it.payment_id)
          and (old @searches).get(it.payment_id) is some(was) {
        is_reported(it, was, @searches.get(it.payment_id), notices)
      }
    }

    pause()
    name = SearchName { client: book.client, payment_id }
    if state.confirmation(book, payment_id, search.ends_with) is some(confirmation) {
      notices.push(ending_of(name, search, confirmation))
      ended.add(payment_id)
    } else {
      update = rereading.update_for(search.clues.payment.reference, state, book)
      spec unadjusted = search
      spec earlier = notices
      events = search.adjust(changes, @documents, update)
      notices.append(events.map(event => Notice.progress(name, event)))
      prove every event in events { notices.has(:progress(name, event)) }
      prove every notice in earlier { notices.has(notice) }
      prove has_news(name, unadjusted, search, notices)
    }
  }

  @searches.retain((payment_id, _) => not ended.has(payment_id))
  notices
}

// `after` is the book's open documents in `state`.
fn changes_between(before: [Document], after: [Document], state: State, book: Book) -> Changes {
  claim if has_distinct_ids(before) and has_distinct_ids(after) { result.explain(before, after) }

  removed = without(before, after)
  Changes {
    settled: Set.of(removed.map(it => it.id).filter(id => state.is_document_settled(book, id))),
    removed,
    added: without(after, before),
  }
}

fn without(documents: [Document], others: [Document]) -> List<Document> {
  claim every it: Document { result.has(it) == (documents.has(it) and not others.has(it)) }

  excluded = Set.of(others)
  documents.filter(document => not excluded.has(document))
}
