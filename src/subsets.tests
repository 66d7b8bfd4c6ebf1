import random

// Tries every subset, and returns the (cost, indexes) of each that's in range.
fn by_brute_force(items: [Item], low: Int, high: Int) -> List<(Int, List<Size>)> {
  var found = List<(Int, List<Size>)>()
  for mask in 0..(1 << items.size) {
    var indexes = List<Size>()
    for index in 0..items.size {
      if (mask >> index) & 1 == 1 { indexes.push(index) }
    }

    if low <= indexes.sum(index => items[index].amount) <= high {
      found.push((indexes.sum(index => items[index].cost), indexes))
    }
  }

  found
}

fn by_walking(items: [Item], low: Int, high: Int, steps_per_turn: Int) -> List<(Int, List<Size>)> {
  var walk = Walk(Frozen.of(Items(items)), low, high), found = List<(Int, List<Size>)>()
  loop {
    cost = walk.cost
    var steps = steps_per_turn
    match walk.advance(edit steps) {
      :found(indexes) => found.push((cost, indexes.sorted()))
      :paused => {}
      :done => return found
    }
  }
}

test "a walk finds each subset in range once, cheapest first, however it's paused" (seed: u32) {
  var rng = random.new(seed)
  for _ in 0..10 {
    unit = 1 + rng.below(4)
    var items = List<Item>()
    for _ in 0..rng.below(10) {
      items.push(Item { amount: unit * (rng.below(25) - 8), cost: 1 + rng.below(4) })
    }

    low = rng.below(60 * unit) - 15 * unit
    high = low + rng.below(3)
    found = by_walking(items, low, high, 1 + rng.below(20))
    expect found.map(((cost, _)) => cost).is_sorted()
    expect found.sorted() == by_brute_force(items, low, high).sorted()
  }
}

test "a sum that many items can't make is ruled out without trying their subsets" {
  items = List.filled_by(500, i => Item { amount: 100 * (i + 1), cost: 2 })
  sum = each(-100, 5_000_050, 100_000_000)
  expect by_walking(items, sum, sum + 20, 100).is_empty()
}
