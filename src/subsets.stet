// Lists the subsets of some items whose amounts add up to within a range, cheapest first.
//
// It makes one depth-first pass for each total cost, so it needs no memory beyond the current path,
// and can pause after any step.

pub type Cost = Int where it >= 1

// An amount may be negative.
pub data Item { amount: Int, cost: Cost }

// What can be made from the items from some position on.
data Reach {
  least_sum: Int = 0,
  greatest_sum: Int = 0,
  least_amount: Int = 0,     // 0 if none is negative
  greatest_amount: Int = 0,  // 0 if none is positive
  divisor: Int = 0,          // Every sum is a multiple of this, which matters with round prices.
  least_cost: Cost = Int.max_value(),
  total_cost: Int = 0,
}

fn Reach.including(self, item: Item) -> Reach {
  Reach {
    least_sum: @least_sum + min(item.amount, 0),
    greatest_sum: @greatest_sum + max(item.amount, 0),
    least_amount: min(@least_amount, item.amount),
    greatest_amount: max(@greatest_amount, item.amount),
    divisor: @divisor.gcd(item.amount),
    least_cost: min(@least_cost, item.cost),
    total_cost: @total_cost + item.cost,
  }
}

fn Reach.may_make(self, low: Int, high: Int) -> Bool {
  @least_sum <= high
    and low <= @greatest_sum
    and (@divisor <= 1 or high - high.floor_mod(@divisor) >= low)
}

fn Reach.may_afford(self, low: Int, high: Int, budget: Int) -> Bool {
  picks = budget / @least_cost
  picks > 0 and picks * @least_amount <= high and low <= picks * @greatest_amount
}

// `index` is the item's place in the caller's list, and `reach` covers this slot and the later
// ones.
data Slot { index: Size, item: Item, reach: Reach }

// Items in the order that prunes best: the negative ones, and then the rest from largest to
// smallest.
pub type Items { slots: List<Slot> }

pub fn Items.new(items: [Item]) -> Items {
  var slots =
    List.filled_by(items.size, index => Slot { index, item: items[index], reach: Reach {} })
  slots.sort_by(slot => (slot.item.amount >= 0, -slot.item.amount.abs()))

  var reach = Reach {}
  for at in reverse 0..slots.size {
    reach = reach.including(slots[at].item)
    slots[at].reach = reach
  }

  Items { slots }
}

pub type Walk {
  items: Frozen<Items>,
  low: Int,  // The range, less the amounts of the chosen items.
  high: Int,
  pub readonly cost: Int = 0,  // What each subset in this pass costs.
  budget: Int = 0,             // `cost`, less the costs of the chosen items.
  chosen: List<Size> = [],
  next: Size = 0,
  needs_another_pass: Bool = false,  // This pass has left out something only for its cost.
}

pub fn Walk.new(items: Frozen<Items>, low: Int, high: Int) -> Walk { Walk { items, low, high } }

pub type Progress = found(indexes: List<Size>) | paused | done

// Goes on until it finds a subset, ends a pass or has used up `steps`. A subset that it finds costs
// what `cost` was before the call.
pub fn Walk.advance(edit self, edit steps: Int) -> Progress {
  if @cost == 0 {
    @begin_next_pass()
    return if @is_in_range() { :found([]) } else { :paused }
  }

  while steps > 0 {
    steps -= 1
    match @next_move() {
      :skip(count) => @next += count
      :choose => {
        @choose()
        if @budget == 0 and @is_in_range() {
          return :found(@chosen.map(at => @items.slots[at].index))
        }
      }
      :go_back => {
        if @go_back() { continue }
        if not @needs_another_pass { return :done }
        @begin_next_pass()
        return :paused
      }
    }
  }

  :paused
}

type Move = choose | skip(Size) | go_back

fn Walk.next_move(edit self) -> Move {
  Slot { item, reach, .. } = @items.slots.get(@next) else return :go_back

  // If all the rest can't use up the budget, then earlier passes have been through them.
  if reach.total_cost < @budget or not reach.may_make(@low, @high) { return :go_back }

  // Once past the negative items, nothing can make up for one that's too large.
  if item.amount >= 0 and item.amount > @high {
    return :skip(@items.slots[@next..].partition_point(slot => slot.item.amount > @high))
  }

  if not reach.may_afford(@low, @high, @budget) {
    @needs_another_pass = true
    return :go_back
  }

  if item.cost > @budget {
    @needs_another_pass = true
    return :skip(1)
  }

  :choose
}

fn Walk.is_in_range(self) -> Bool { @low <= 0 <= @high }

fn Walk.choose(edit self) {
  item = @items.slots[@next].item
  @low -= item.amount
  @high -= item.amount
  @budget -= item.cost
  @chosen.push(@next)
  @next += 1
}

// Puts back the item that was chosen last, and moves past it. Returns false if there's none.
fn Walk.go_back(edit self) -> Bool {
  last = @chosen.pop() else return false
  item = @items.slots[last].item
  @low += item.amount
  @high += item.amount
  @budget += item.cost
  @next = last + 1
  true
}

fn Walk.begin_next_pass(edit self) {
  @cost += 1
  @budget = @cost
  @next = 0
  @needs_another_pass = false
}
