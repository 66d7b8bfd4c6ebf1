// What turns.tests and catching_up.tests share.
import random
import ./samples { invoice, payment_of }

const acme = Book { accountant: "ann", client: "acme" }

fn state_with(documents: [Document]) -> State {
  var state = State()
  state.add(acme, documents)
  state
}

// Works for some turns, and returns each change of status.
fn Desk.run(edit self, state: State, turns: Int) -> List<Text> {
  var statuses = List<Text>()
  for _ in 0..turns {
    for notice in @work(state) {
      if notice is :progress(name, :status(status)) {
        statuses.push("{name.payment_id} {status.name}")
      }
    }
  }

  statuses
}

// Does one of those that it can to the document, which is paid by a payment with its own id.
fn add_remove_settle_or_free(edit state: State, edit rng: random.Rng, id: Id) {
  number = state.last_number(acme, id)
  if state.settlement(acme, id) is not none {
    state.undo(acme, id, number, "why")
  } else if not state.open_documents(acme).has(invoice(id, 5)) {
    state.add(acme, [invoice(id, 5)])
  } else if rng.below(2) == 0 {
    state.remove(acme, [id])
  } else {
    state.settle(acme, payment_of(5, id: id), number + 1, [id], 0)
  }
}
