import random
import ./samples { invoice, payment_of }

// No subset of these makes the hard payment, but the finder can't tell without trying them.
fn hard_book() -> State {
  state_with(List.filled_by(40, i => invoice("I{i}", 1_000 * i + 1)))
}

fn desk_with_hard_then_easy(state: State, limits: Limits) -> Desk {
  var desk = Desk("ann", Limits { ..limits, steps_per_turn: 100, steps_per_search: 10_000 })
  desk.open(state, "acme", payment_of(400_500, id: "hard"), 20)
  desk.open(state, "acme", payment_of(1_002, id: "easy"), 20)
  desk
}

test "a hard search doesn't hold up an easy one, and gives up in the end" {
  state = hard_book()
  var desk = desk_with_hard_then_easy(state, Limits {})
  expect desk.run(state, 80) == ["easy unique"]
  expect desk.run(state, 200) == ["hard gave_up"]
  expect not desk.has_work()
}

test "a search that has no room gives its obvious match at once, and goes on later" {
  state = hard_book()
  var desk = desk_with_hard_then_easy(state, Limits { candidates: 40 })
  desk.open(state, "acme", payment_of(117_004, "I39 I38 I37 I3", id: "long"), 1_000)
  expect desk.run(state, 2) == ["easy unique"]
  expect desk.work(state).first() is some(:progress(_, :suggested(first)))
    and first.combination.ids() == ["I3", "I37", "I38", "I39"]
  expect desk.sum_over_searches(search => search.candidates_held()) == 40
  expect desk.run(state, 1_000) == ["long gave_up", "hard gave_up"]
}

// Ten invoices of one customer, and a payment that takes a few hundred steps to rule out.
fn add_medium(edit state: State) -> Payment {
  few = List.filled_by(10, i => invoice("F{i}", 1_000 * i + 1, customer: "Few"))
  state.add(acme, few)
  Payment { ..payment_of(9_500, id: "medium"), customer: "Few" }
}

test "a search with few candidates doesn't wait for room, however many turns it needs" {
  var state = hard_book()
  var desk = Desk("ann", Limits { searches: 4, steps_per_turn: 10, candidates: 40 })
  medium = add_medium(edit state)
  desk.open(state, "acme", payment_of(400_500, id: "hard"), 20)
  desk.open(state, "acme", medium, 20)
  expect desk.run(state, 10).is_empty()
  expect desk.run(state, 500) == ["medium no_match"]
}

test "a search that needs room doesn't wait for a hard one to end" {
  var state = hard_book(), desk = Desk("ann", Limits { steps_per_turn: 100, candidates: 40 })
  medium = add_medium(edit state)
  desk.open(state, "acme", payment_of(400_500, id: "hard"), 20)
  expect desk.run(state, 1_000).is_empty()
  desk.open(state, "acme", medium, 20)
  expect desk.run(state, 50) == ["medium no_match"]
}

test "however little room there is, an easier search ends first, and the hard ones end too" (
  seed: u32,
) {
  var rng = random.new(seed), state = hard_book()
  limits = Limits { steps_per_turn: 100, steps_per_search: 30_000, candidates: 1 + rng.below(200) }
  var desk = Desk("ann", limits), ended = List<Text>()
  medium = add_medium(edit state)
  hard = List.filled_by(1 + rng.below(5), i => payment_of(400_500, id: "hard {i}"))
  var payments = copy hard
  payments.insert(rng.below(hard.size + 1), medium)
  for payment in payments {
    desk.open(state, "acme", payment, 20)
    ended.append(desk.run(state, rng.below(30)))
  }

  // That's enough turns for each to do its work twice. The last to begin may overfill the desk.
  for _ in 0..600 * payments.size {
    ended.append(desk.run(state, 1))
    expect desk.sum_over_searches(search => search.candidates_held()) < limits.candidates + 50
  }

  expect ended[0] == "medium no_match"
  expect ended[1..].sorted() == hard.map(it => "{it.id} gave_up")
}

// Opens twenty hard searches and then `last`, and lets each work for some turns.
fn desk_behind_hard_ones(state: State, last: Payment, candidates: Size) -> Desk {
  var desk = Desk("ann", Limits { steps_per_turn: 100, candidates })
  for i in 0..20 {
    desk.open(state, "acme", payment_of(400_500, id: "hard {i}"), 20)
  }

  desk.open(state, "acme", last, 20)
  _ = desk.run(state, 100)
  desk
}

test "an easy search, old or new, ends before the hard ones that a change has sent back" {
  var state = hard_book()
  var desk = desk_behind_hard_ones(state, payment_of(7, id: "old"), candidates: each(80, 10_000))
  state.settle(acme, payment_of(39_001), 1, ["I39"], 0)
  state.add(acme, [invoice("N", 7)])
  _ = desk.catch_up(state)
  desk.open(state, "acme", payment_of(1_002, id: "new"), 20)
  expect desk.run(state, 4) == ["new unique", "old unique"]
}

test "a hard search gets the next turn when the invoice that it quotes arrives" {
  var state = hard_book()
  var desk = desk_behind_hard_ones(state, payment_of(400_500, "N-77"), candidates: 10_000)
  _ = desk.run(state, each(0..21))
  state.add(acme, [invoice("N-77", 400_500)])
  _ = desk.catch_up(state)
  expect desk.work(state) is [:progress(_, :suggested(first))]
    and first.combination.ids() == ["N-77"]
}

test "a search with few candidates begins again before one that has many to gather" {
  var state = hard_book(), desk = Desk("ann")
  state.add(acme, List.filled_by(4, i => invoice("F{i}", 2 + i, customer: "Few")))
  desk.open(state, "acme", payment_of(9_000_000, id: "many"), 20)
  desk.open(state, "acme", Payment { ..payment_of(7, id: "few"), customer: "Few" }, 20)
  expect desk.run(state, 20) == ["many no_match", "few ambiguous"]
  state.add(acme, [invoice("N", 50, customer: "Few")])
  _ = desk.catch_up(state)
  expect desk.run(state, 20) == ["few ambiguous", "many no_match"]
}

test "however often changes send searches back, each one keeps getting turns" (seed: u32) {
  var rng = random.new(seed), state = hard_book()
  var desk = Desk("ann", Limits { steps_per_turn: 100, candidates: 100 + rng.below(1_000) })
  medium = add_medium(edit state)
  hard = List.filled_by(1 + rng.below(8), i => payment_of(400_500 + i, id: "hard {i}"))
  for payment in hard { desk.open(state, "acme", payment, 20) }
  _ = desk.run(state, rng.below(30))
  desk.open(state, "acme", medium, 20)

  // Each hard one now has an obvious match, and every change sends them all back.
  state.add(acme, hard.map(it => invoice(it.id, it.cents, on: 100)))
  var answered = Set<Id>()
  turns_per_change = 1 + rng.below(8)
  for _ in 0..200 {
    add_remove_settle_or_free(edit state, edit rng, "N")
    var notices = desk.catch_up(state)
    for _ in 0..turns_per_change { notices.append(desk.work(state)) }
    for notice in notices {
      if notice is :progress(name, :suggested(_) | :status(:no_match)) {
        answered.add(name.payment_id)
      }
    }

    if answered.size > hard.size { break }
  }

  expect answered.keys().sorted() == hard.map(it => it.id) + [medium.id]
}

test "closing a search makes room for another" {
  state = hard_book()
  var desk = desk_with_hard_then_easy(state, Limits { searches: 2 })
  expect desk.open(state, "other", payment_of(5), 20) fails Refusal { code: :over_quota, .. }
  desk.close(SearchName { client: "acme", payment_id: "hard" })
  desk.open(state, "other", payment_of(5), 20)
  expect desk.run(state, 300).sorted() == ["P no_match", "easy unique"]
}
