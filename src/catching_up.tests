import random
import ./model
import ./samples { invoice, payment_of }
import ./screen { Screen }

test "a search that's opened while the desk is behind catches up with the rest" {
  var state = state_with([invoice("A", 5)]), desk = Desk("ann")
  desk.open(state, "acme", payment_of(5, id: "first"), 20)
  state.add(acme, [invoice("B", 7)])
  desk.open(state, "acme", payment_of(7, id: "second"), 20)
  expect desk.is_behind(state)
  _ = desk.catch_up(state)
  expect not desk.is_behind(state)
  expect desk.run(state, 20).sorted() == ["first unique", "second unique"]
}

// Each of these changes what a reference says about another.
const overlapping_ids: List<Id> = [
  "0", "42", "042", "1042", "26-42", "26-042", "INV-26-42", "26-42-A", "RE-26-42-B", "10-4-27",
]

test "however many changes a desk has missed, its references then mean what a new search's do" (
  seed: u32,
) {
  var rng = random.new(seed), state = State(), desk = Desk("ann")
  payments = List.filled_by(4, i => {
    quoted = List.filled_by(1 + rng.below(3), _ => overlapping_ids[rng.below(overlapping_ids.size)])
    payment_of(5, quoted.join(["", " ", "/"][rng.below(3)]), "P{i}")
  })

  for payment in payments { desk.open(state, "acme", payment, 20) }
  for _ in 0..20 {
    // So a document may be added and settled, or freed and removed, without being seen open.
    for _ in 0..1 + rng.below(2) {
      id = overlapping_ids[rng.below(overlapping_ids.size)]
      for _ in 0..1 + rng.below(3) { add_remove_settle_or_free(edit state, edit rng, id) }
    }

    _ = desk.catch_up(state)
    for payment in payments {
      expect desk.search(SearchName { client: "acme", payment_id: payment.id }) is some(search)
        and search.clues == Clues(payment, state.quotable(acme, payment.reference))
    }
  }
}

test "a desk that's behind gives turns, but none to a search whose payment is settled" {
  var state = state_with([invoice("A", 5), invoice("B", 7), invoice("C", 7)]), desk = Desk("ann")
  desk.open(state, "acme", payment_of(5), 20)
  state.add(acme, [invoice("D", 9)])
  expect desk.run(state, 20) == ["P unique"]

  desk.open(state, "acme", payment_of(7, id: "Q"), 20)
  state.settle(acme, payment_of(7, id: "Q"), 1, ["C"], 0)
  expect desk.work(state).is_empty() and desk.news(state) == ["Q settled 1"]
}

test "a desk that's behind offers no later invoice once the parts of a split are there" {
  var state = state_with([invoice("7001-1050", 5, on: 101)])
  var desk = Desk("ann", Limits { candidates: each(0, 9) })
  desk.open(state, "acme", payment_of(5, "7001-1043"), 20)
  state.add(acme, [invoice("7001-1043-A", 5)])
  expect desk.work(state).is_empty()
  _ = desk.catch_up(state)
  expect desk.work(state).first() is some(:progress(_, :suggested(it)))
    and it.number == 1
    and it.combination.ids() == ["7001-1043-A"]
}

test "however seldom a desk catches up, it suggests only open documents, and loses no match" (
  seed: u32,
) {
  var rng = random.new(seed), state = State(), desk = Desk("ann"), screen = Screen {}
  desk.open(state, "acme", payment_of(10), 20)
  for step in 0..300 {
    if step < 200 and rng.below(3) == 0 {
      add_remove_settle_or_free(edit state, edit rng, overlapping_ids[rng.below(6)])
    }

    open = state.open_documents(acme)
    notices = if step % 10 == 0 { desk.catch_up(state) } else { desk.work(state) }
    screen.show_progress(notices)
    for notice in notices {
      if notice is :progress(_, :suggested(it)) {
        expect it.combination.ids().all(id => open.has(invoice(id, 5)))
      }
    }
  }

  matches = model.all_matches(state.open_documents(acme), payment_of(10))
  expect screen.shown.values().sorted() == matches.map(it => model.ids_of(it)).sorted()
}

// ## Undoing

// Catches up, and returns a few words for each settlement, conflict and undoing.
fn Desk.news(edit self, state: State) -> List<Text> {
  @catch_up(state).filter_map(notice => match notice {
    :settled(it, _) => some("{it.payment_id} settled {it.confirmation}")
    :undone(it) => some("{it.name.payment_id} undone {it.name.confirmation}")
    :conflict(it) => some("{it.payment_id} conflict")
    :progress(_, _) => none
  })
}

fn confirm_and_undo(edit state: State, payment: Payment, number: ConfirmationNumber) {
  state.settle(acme, payment, number, ["A"], 5 - payment.cents)
  state.undo(acme, payment.id, number, "why")
}

test "a desk that was told of a settlement, however often, is told once of its undoing" {
  var state = state_with([invoice("A", 5)]), told = Desk("ann"), other = Desk("ann")
  state.settle(acme, payment_of(5), 1, ["A"], 0)
  for _ in 0..2 { told.open(state, "acme", payment_of(5), 20) }
  other.open(state, "acme", payment_of(5, id: "Q"), 20)
  expect not told.is_behind(state)

  state.undo(acme, "P", 1, "why")
  expect told.is_behind(state) and told.news(state) == ["P undone 1"]
  confirm_and_undo(edit state, payment_of(5), 2)
  expect told.news(state).is_empty() and other.news(state).is_empty()
}

test "a search is ended by the first confirmation after it was opened, whatever has followed" {
  (first, second, news) =
    each((5, 4, ["P settled 2", "P undone 2"][..]), (4, 5, ["P conflict"][..]))
  var state = state_with([invoice("A", 5)]), desk = Desk("ann")
  confirm_and_undo(edit state, payment_of(5), 1)
  desk.open(state, "acme", payment_of(5), 20)
  confirm_and_undo(edit state, payment_of(first), 2)
  state.settle(acme, payment_of(second), 3, ["A"], 5 - second)
  expect desk.news(state).join(", ") == news.join(", ")
  expect desk.folders.is_empty()
}

test "a document that has gone from payment to payment is reported in that order" {
  var state = state_with([invoice("A", 5)]), desk = Desk("ann")
  ids: List<Id> = ["P", "Q", "R"]
  for id in ids { desk.open(state, "acme", payment_of(5, id: id), 20) }
  confirm_and_undo(edit state, payment_of(5, id: "R"), 1)
  confirm_and_undo(edit state, payment_of(5, id: "Q"), 1)
  state.settle(acme, payment_of(5), 1, ["A"], 0)
  expect desk.news(state)
    == ["R settled 1", "R undone 1", "Q settled 1", "Q undone 1", "P settled 1"]
}

test "a new desk skips the undoings from before it" {
  var state = state_with([invoice("A", 5)]), desk = Desk("ann")
  confirm_and_undo(edit state, payment_of(5), 1)
  expect desk.catch_up(state, () => fail Canceled {}) succeeds
  expect not desk.is_behind(state)
}
