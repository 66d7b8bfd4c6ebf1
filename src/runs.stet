// Finds runs of consecutive documents that match a payment, as when a customer pays a whole
// statement. A walk through the subsets would take far too long to reach a long one.
import sorted { SortedMap }

// The documents `start..end`, which come to `fee` more than the payment.
pub data Run { start: Size, end: Size, fee: Int }

// From each start, returns the run with the lowest fee, or the shortest of those that tie.
pub fn matching(amounts: [Int], paid: Int, max_fee: Int) -> List<Run> {
  var runs = List<Run>(), total_before = amounts.sum()

  // The nearest end for each running total that's reached after `start`.
  var ends = SortedMap<Int, Size>.new()
  for start, amount in reverse amounts {
    _ = ends.put(total_before, start + 1)
    total_before -= amount
    var enough = ends.iter().at_least(total_before + paid)
    closest = enough.next() else continue
    fee = closest.key - total_before - paid
    if fee <= max_fee { runs.push(Run { start, end: closest.value, fee }) }
  }

  runs.reversed()
}

expect matching([5, 7, 4, -4, 5], 12, 0)
  == [Run { start: 0, end: 2, fee: 0 }, Run { start: 1, end: 5, fee: 0 }]

expect matching([9, 9, -5], 12, 6) == [Run { start: 0, end: 3, fee: 1 }]
expect matching([], 12, 6).is_empty()
