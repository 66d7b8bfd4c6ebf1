// Why a walk misses no subset. It follows one subset, `wanted`, and shows that no move gets past it
// without finding it or asking for another pass.
part of subsets

// ## A Reach never rules out what the items can make

// What some items come to.
spec data Totals { count: Int, amount: Int, cost: Int }

spec fn Totals.plus(self, item: Item) -> Totals {
  Totals { count: @count + 1, amount: @amount + item.amount, cost: @cost + item.cost }
}

spec fn is_multiple(number: Int, divisor: Int) -> Bool {
  if divisor == 0 { number == 0 } else { divisor > 0 and number % divisor == 0 }
}

spec fn Reach.covers(self, totals: Totals) -> Bool {
  totals.count >= 0
    and (totals.count > 0 or totals.cost == 0)
    and @least_amount <= 0 <= @greatest_amount
    and @least_sum <= totals.amount <= @greatest_sum
    and totals.count * @least_amount <= totals.amount <= totals.count * @greatest_amount
    and totals.count * @least_cost <= totals.cost <= @total_cost
    and is_multiple(totals.amount, @divisor)
}

spec fn Reach.extends(self, rest: Reach, item: Item) -> Bool {
  every totals: Totals {
    if rest.covers(totals) { @covers(totals) and @covers(totals.plus(item)) }
  }
}

spec fn reach_from(slots: [Slot], at: Int) -> Reach {
  if 0 <= at < slots.size { slots[at].reach } else { Reach {} }
}

spec fn has_reaches(slots: [Slot], start: Int) -> Bool {
  every at in 0..slots.size {
    if at >= start {
      slots[at].reach.extends(reach_from(slots, at + 1), slots[at].item)
    }
  }
}

spec fn ends_descending(slots: [Slot]) -> Bool {
  every j in 0..slots.size {
    every i in 0..j {
      if slots[i].item.amount >= 0 { 0 <= slots[j].item.amount <= slots[i].item.amount }
    }
  }
}

// What the wanted items from slot `at` on come to.
spec fn totals_from(slots: [Slot], wanted: Subset, at: Int) -> Totals {
  decreases slots.size - at
  claim result.cost >= 0 and (result.cost > 0 or result.amount == 0)

  if at < 0 or at >= slots.size { return Totals { count: 0, amount: 0, cost: 0 } }
  rest = totals_from(slots, wanted, at + 1)
  if wanted.has(slots[at].index) { rest.plus(slots[at].item) } else { rest }
}

proof fn reach_covers(slots: [Slot], wanted: Subset, at: Int) {
  require has_reaches(slots, 0), at >= 0
  decreases slots.size - at
  claim reach_from(slots, at).covers(totals_from(slots, wanted, at))

  if at < slots.size { reach_covers(slots, wanted, at + 1) }
}

spec fn Slot.share_of(self, wanted: Subset) -> Int {
  if wanted.has(@index) { @item.amount } else { 0 }
}

proof fn amount_is_sum(slots: [Slot], wanted: Subset, at: Int) {
  require 0 <= at <= slots.size
  decreases slots.size - at
  claim totals_from(slots, wanted, at).amount == slots[at..].sum(slot => slot.share_of(wanted))

  if at < slots.size { amount_is_sum(slots, wanted, at + 1) }
}

// ## Where the wanted subset is, as seen from a walk

spec fn amount_of(slots: [Slot], chosen: [Size]) -> Int {
  chosen.sum(at => if at < slots.size { slots[at].item.amount } else { 0 })
}

spec fn cost_of(slots: [Slot], chosen: [Size]) -> Int {
  chosen.sum(at => if at < slots.size { Int(slots[at].item.cost) } else { 0 })
}

// Whether `chosen` is just the wanted slots before `next`.
spec fn agrees(slots: [Slot], wanted: Subset, chosen: [Size], next: Int) -> Bool {
  decreases next

  if next <= 0 or next > slots.size { return next == 0 and chosen.size == 0 }
  if not wanted.has(slots[next - 1].index) { return agrees(slots, wanted, chosen, next - 1) }
  chosen.size > 0
    and chosen[chosen.size - 1] == next - 1
    and agrees(slots, wanted, chosen[..chosen.size - 1], next - 1)
}

// Whether choosing more, from `next` on, leads to it.
spec fn is_below(slots: [Slot], wanted: Subset, chosen: [Size], next: Int) -> Bool {
  agrees(slots, wanted, chosen, next) and totals_from(slots, wanted, next).cost > 0
}

// Whether going back, once or several times, leads to it.
spec fn is_beside(slots: [Slot], wanted: Subset, chosen: [Size]) -> Bool {
  if chosen.size == 0 { return false }
  earlier = chosen[..chosen.size - 1]
  is_below(slots, wanted, earlier, chosen[chosen.size - 1] + 1) or is_beside(slots, wanted, earlier)
}

proof fn totals_split(slots: [Slot], wanted: Subset, chosen: [Size], next: Int) {
  require agrees(slots, wanted, chosen, next)
  decreases next
  claim totals_from(slots, wanted, 0).amount
    == amount_of(slots, chosen) + totals_from(slots, wanted, next).amount
  claim totals_from(slots, wanted, 0).cost
    == cost_of(slots, chosen) + totals_from(slots, wanted, next).cost

  if next > 0 {
    if wanted.has(slots[next - 1].index) {
      totals_split(slots, wanted, chosen[..chosen.size - 1], next - 1)
    } else {
      totals_split(slots, wanted, chosen, next - 1)
    }
  }
}

proof fn chosen_are_wanted(slots: [Slot], wanted: Subset, chosen: [Size], next: Int) {
  require agrees(slots, wanted, chosen, next)
  decreases next
  claim every at in chosen { at < slots.size and wanted.has(slots[at].index) }
  claim every at in 0..slots.size {
    if at < next and wanted.has(slots[at].index) {
      any it in chosen { it == at }
    }
  }

  if next > 0 {
    if wanted.has(slots[next - 1].index) {
      chosen_are_wanted(slots, wanted, chosen[..chosen.size - 1], next - 1)
    } else {
      chosen_are_wanted(slots, wanted, chosen, next - 1)
    }
  }
}

proof fn none_is_left(slots: [Slot], wanted: Subset, next: Int) {
  require next >= 0, totals_from(slots, wanted, next).cost == 0
  decreases slots.size - next
  claim every at in next..slots.size { not wanted.has(slots[at].index) }

  if next < slots.size { none_is_left(slots, wanted, next + 1) }
}

proof fn rest_is_not_negative(slots: [Slot], wanted: Subset, next: Int) {
  require next >= 0, every at in next..slots.size { slots[at].item.amount >= 0 }
  decreases slots.size - next
  claim totals_from(slots, wanted, next).amount >= 0

  if next < slots.size { rest_is_not_negative(slots, wanted, next + 1) }
}

proof fn too_large_to_be_wanted(
  slots: [Slot],
  wanted: Subset,
  chosen: [Size],
  next: Int,
  end: Int,
) {
  require 0 <= next <= end <= slots.size, is_below(slots, wanted, chosen, next)
  require every at in next..slots.size { slots[at].item.amount >= 0 }
  require every at in next..end {
    slots[at].item.amount > totals_from(slots, wanted, next).amount
  }

  decreases end - next
  claim is_below(slots, wanted, chosen, end)

  if next < end {
    rest_is_not_negative(slots, wanted, next + 1)
    too_large_to_be_wanted(slots, wanted, chosen, next + 1, end)
  }
}

spec fn Walk.cost_of(self, wanted: Subset) -> Int { totals_from(@items.slots, wanted, 0).cost }

// Whether it's in range, and isn't for an earlier pass.
spec fn Walk.owes(self, wanted: Subset) -> Bool {
  @low <= totals_from(@items.slots, wanted, 0).amount - amount_of(@items.slots, @chosen) <= @high
    and @cost_of(wanted) >= @cost
}

spec fn Walk.is_before(self, wanted: Subset) -> Bool {
  is_below(@items.slots, wanted, @chosen, @next) or is_beside(@items.slots, wanted, @chosen)
}

spec fn Walk.is_at(self, wanted: Subset) -> Bool {
  agrees(@items.slots, wanted, @chosen, @next)
    and totals_from(@items.slots, wanted, @next).cost == 0
}

spec fn Walk.has_put_off(self, wanted: Subset) -> Bool {
  @needs_another_pass and @cost_of(wanted) > @cost
}

proof fn rest_is_in_reach(walk: Walk) {
  claim every wanted: Subset {
    if walk.owes(wanted) and is_below(walk.items.slots, wanted, walk.chosen, walk.next) {
      rest = totals_from(walk.items.slots, wanted, walk.next)
      reach_from(walk.items.slots, walk.next).covers(rest)
        and walk.low <= rest.amount <= walk.high
        and rest.cost - walk.budget == walk.cost_of(wanted) - walk.cost
    }
  } by {
    reach_covers(walk.items.slots, wanted, walk.next)
    totals_split(walk.items.slots, wanted, walk.chosen, walk.next)
  }
}
