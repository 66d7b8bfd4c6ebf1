// Lists the subsets of some items whose amounts add up to within a range, cheapest first.
//
// It makes one depth-first pass for each total cost, so it needs no memory beyond the current path,
// and can pause after any step.
part proofs/subsets

pub type Cost = Int where it >= 1

// An amount may be negative.
pub data Item { amount: Int, cost: Cost }

// Some of the items, by their places in the caller's list.
pub spec data Subset { is_in: List<Bool> }

pub spec fn Subset.has(self, index: Int) -> Bool { 0 <= index < @is_in.size and @is_in[index] }

pub spec fn Subset.is_just(self, indexes: [Size]) -> Bool {
  every index: Size { indexes.has(index) == @has(index) }
}

// What can be made from the items from some position on.
data Reach {
  least_sum: Int = 0,
  greatest_sum: Int = 0,
  least_amount: Int = 0,     // 0 if none is negative
  greatest_amount: Int = 0,  // 0 if none is positive
  divisor: Int = 0,          // Every sum is a multiple of this, which matters with round prices.
  least_cost: Cost = Int.max_value(),
  total_cost: Int = 0,
}

fn Reach.including(self, item: Item) -> Reach {
  claim result.extends(self, item)

  divisor = @divisor.gcd(item.amount)
  prove every totals: Totals {
    if @covers(totals) {
      is_multiple(totals.amount, divisor) and is_multiple(totals.amount + item.amount, divisor)
    }
  }

  Reach {
    least_sum: @least_sum + min(item.amount, 0),
    greatest_sum: @greatest_sum + max(item.amount, 0),
    least_amount: min(@least_amount, item.amount),
    greatest_amount: max(@greatest_amount, item.amount),
    divisor,
    least_cost: min(@least_cost, item.cost),
    total_cost: @total_cost + item.cost,
  }
}

fn Reach.may_make(self, low: Int, high: Int) -> Bool {
  claim every totals: Totals {
    if @covers(totals) and low <= totals.amount <= high { result }
  }

  @least_sum <= high
    and low <= @greatest_sum
    and (@divisor <= 1 or high - high.floor_mod(@divisor) >= low)
}

fn Reach.may_afford(self, low: Int, high: Int, budget: Int) -> Bool {
  claim every totals: Totals {
    if @covers(totals) and low <= totals.amount <= high and 0 < totals.cost <= budget { result }
  }

  picks = budget / @least_cost
  picks > 0 and picks * @least_amount <= high and low <= picks * @greatest_amount
}

// `index` is the item's place in the caller's list, and `reach` covers this slot and the later
// ones.
data Slot { index: Size, item: Item, reach: Reach }

// Items in the order that prunes best: the negative ones, and then the rest from largest to
// smallest.
pub type Items { slots: List<Slot> }
  claim has_reaches(@slots, 0)
  claim ends_descending(@slots)

pub spec fn Items.has_all(self, wanted: Subset) -> Bool {
  every index: Size {
    if wanted.has(index) {
      any slot in @slots { slot.index == index }
    }
  }
}

pub spec fn Items.amount_of(self, wanted: Subset) -> Int { totals_from(@slots, wanted, 0).amount }

pub fn Items.new(items: [Item]) -> Items {
  claim every wanted: Subset {
    if wanted.is_in.size == items.size { result.has_all(wanted) }
  }

  claim every wanted: Subset {
    result.amount_of(wanted) == range_list(0, items.size)
      .sum(index => if wanted.has(index) { items[index].amount } else { 0 })
  } by {
    amount_is_sum(result.slots, wanted, 0)
  }

  var slots =
    List.filled_by(items.size, index => Slot { index, item: items[index], reach: Reach {} })
  spec listed = slots
  slots.sort_by(slot => (slot.item.amount >= 0, -slot.item.amount.abs()))
  spec sorted = slots

  var reach = Reach {}
  for at in reverse 0..slots.size {
    invariant reach == reach_from(slots, at) and has_reaches(slots, at)

    reach = reach.including(slots[at].item)
    slots[at].reach = reach
  }

  prove every wanted: Subset {
    slots.sum(slot => slot.share_of(wanted))
      == range_list(0, items.size)
        .sum(index => if wanted.has(index) { items[index].amount } else { 0 })
  } by {
    prove slots.sum(slot => slot.share_of(wanted)) == sorted.sum(slot => slot.share_of(wanted))
    permutation_sum(sorted, listed, slot => slot.share_of(wanted))
  }

  Items { slots }
}

pub type Walk {
  items: Frozen<Items>,
  low: Int,  // The range, less the amounts of the chosen items.
  high: Int,
  pub readonly cost: Int = 0,  // What each subset in this pass costs.
  budget: Int = 0,             // `cost`, less the costs of the chosen items.
  chosen: List<Size> = [],
  next: Size = 0,
  needs_another_pass: Bool = false,  // This pass has left out something only for its cost.
}
  claim @budget + cost_of(@items.slots, @chosen) == @cost
  claim @cost > 0 or (@cost == 0 and @chosen.size == 0)

// Whether the walk has yet to find that subset. The claims on `new` and `advance` say all that a
// caller needs.
pub spec fn Walk.will_find(self, wanted: Subset) -> Bool {
  opaque

  @items.has_all(wanted)
    and @owes(wanted)
    and (@cost == 0 or @is_before(wanted) or @has_put_off(wanted))
}

pub fn Walk.new(items: Frozen<Items>, low: Int, high: Int) -> Walk {
  claim every wanted: Subset {
    if items.has_all(wanted) and low <= items.amount_of(wanted) <= high { result.will_find(wanted) }
  }

  Walk { items, low, high }
}

pub type Progress = found(indexes: List<Size>) | paused | done

// Goes on until it finds a subset, ends a pass or has used up `steps`. A subset that it finds costs
// what `cost` was before the call.
pub fn Walk.advance(edit self, edit steps: Int) -> Progress {
  claim @cost >= old @cost

  // **It's never done until it has found every subset in range.**
  claim every wanted: Subset {
    if (old self).will_find(wanted) {
      (result is :found(indexes) and wanted.is_just(indexes))
        or (result is not :done and @will_find(wanted))
    }
  }

  if @cost == 0 {
    prove every wanted: Subset {
      if @will_find(wanted) and @cost_of(wanted) == 0 { wanted.is_just([]) }
    } by {
      none_is_left(@items.slots, wanted, 0)
    }

    @begin_next_pass()
    return if @is_in_range() { :found([]) } else { :paused }
  }

  while steps > 0 {
    invariant @cost > 0
    invariant every wanted: Subset {
      if (old self).will_find(wanted) { @will_find(wanted) }
    }

    steps -= 1
    match @next_move() {
      :skip(count) => @next += count
      :choose => {
        @choose()
        if @budget == 0 and @is_in_range() { return :found(@chosen_indexes()) }
      }
      :go_back => {
        if @go_back() { continue }
        if not @needs_another_pass { return :done }
        @begin_next_pass()
        return :paused
      }
    }
  }

  :paused
}

type Move = choose | skip(Size) | go_back

fn Walk.next_move(edit self) -> Move {
  claim identical(self, Walk { ..old self, needs_another_pass: @needs_another_pass })
  claim if result is :choose {
    @items.slots.get(@next) is some(slot) and slot.item.cost <= @budget
  }

  claim @needs_another_pass or not old @needs_another_pass
  claim every wanted: Subset {
    if @owes(wanted) and is_below(@items.slots, wanted, @chosen, @next) {
      @has_put_off(wanted) or match result {
        :choose => true
        :skip(count) => is_below(@items.slots, wanted, @chosen, @next + count)
        :go_back => false
      }
    }
  }

  proof rest_is_in_reach(self)
  Slot { item, reach, .. } = @items.slots.get(@next) else return :go_back

  // If all the rest can't use up the budget, then earlier passes have been through them.
  if reach.total_cost < @budget or not reach.may_make(@low, @high) { return :go_back }

  // Once past the negative items, nothing can make up for one that's too large.
  if item.amount >= 0 and item.amount > @high {
    count = @items.slots[@next..].partition_point(slot => slot.item.amount > @high)
    prove every wanted: Subset {
      if @owes(wanted) and is_below(@items.slots, wanted, @chosen, @next) {
        is_below(@items.slots, wanted, @chosen, @next + count)
      }
    } by {
      too_large_to_be_wanted(@items.slots, wanted, @chosen, @next, @next + count)
    }

    return :skip(count)
  }

  if not reach.may_afford(@low, @high, @budget) {
    @needs_another_pass = true
    return :go_back
  }

  if item.cost > @budget {
    @needs_another_pass = true
    return :skip(1)
  }

  :choose
}

fn Walk.is_in_range(self) -> Bool { @low <= 0 <= @high }

fn Walk.chosen_indexes(self) -> List<Size> {
  claim every wanted: Subset {
    if @items.has_all(wanted) and @is_at(wanted) { wanted.is_just(result) }
  } by {
    chosen_are_wanted(@items.slots, wanted, @chosen, @next)
    none_is_left(@items.slots, wanted, @next)
  }

  @chosen.map(at => @items.slots[at].index)
}

fn Walk.choose(edit self) {
  proved require @cost > 0
  proved require @items.slots.get(@next) is some(slot) and slot.item.cost <= @budget
  claim @cost == old @cost
  claim every wanted: Subset {
    if (old self).will_find(wanted) {
      @will_find(wanted)
        or (@items.has_all(wanted) and @is_at(wanted) and @budget == 0 and @low <= 0 <= @high)
    }
  } by {
    if @is_at(wanted) { totals_split(@items.slots, wanted, @chosen, @next) }
  }

  item = @items.slots[@next].item
  @low -= item.amount
  @high -= item.amount
  @budget -= item.cost
  @chosen.push(@next)
  @next += 1
}

// Puts back the item that was chosen last, and moves past it. Returns false if there's none.
fn Walk.go_back(edit self) -> Bool {
  last = @chosen.pop() else return false
  item = @items.slots[last].item
  @low += item.amount
  @high += item.amount
  @budget += item.cost
  @next = last + 1
  true
}

fn Walk.begin_next_pass(edit self) {
  proved require @chosen.size == 0

  @cost += 1
  @budget = @cost
  @next = 0
  @needs_another_pass = false
}
