// Why the finder misses no match. Each match is a set of departures from what one customer's
// documents are expected to be, and that set is in the range of one of the customer's walks.
part of finder

spec fn has_lines(candidates: [Candidate], wanted: Combination) -> Bool {
  every line in wanted.documents {
    any it in candidates { it.line == line }
  }
}

// Taking a line's first candidate saves having to know that no two have the same id.
spec fn is_picked(candidates: [Candidate], wanted: Combination, at: Int) -> Bool {
  0 <= at < candidates.size
    and wanted.documents.has(candidates[at].line)
    and every i in 0..at { candidates[i].line != candidates[at].line }
}

spec fn departures_to(wanted: Combination, candidates: [Candidate]) -> Subset {
  opaque

  claim result.is_in.size == candidates.size
  claim every at in 0..candidates.size {
    result.has(at) == (candidates[at].expected.is_included != is_picked(candidates, wanted, at))
  }

  Subset {
    is_in: range_list(0, candidates.size)
      .map(at => candidates[at].expected.is_included != is_picked(candidates, wanted, at)),
  }
}

// What the departures leave of the candidates before `end`.
spec fn lines_before(end: Int, departures: Subset, candidates: [Candidate]) -> [Line] {
  if end <= 0 or end > candidates.size { return [] }
  earlier = lines_before(end - 1, departures, candidates)
  last = candidates[end - 1]
  if last.expected.is_included != departures.has(end - 1) { earlier + [last.line] } else { earlier }
}

proof fn picks_once(end: Int, wanted: Combination, candidates: [Candidate], line: Line) {
  require 0 <= end <= candidates.size
  claim lines_before(end, departures_to(wanted, candidates), candidates).count_of(line)
    == if wanted.documents.has(line) and (any i in 0..end { candidates[i].line == line }) {
      1
    } else {
      0
    }

  if end > 0 { picks_once(end - 1, wanted, candidates, line) }
}

proof fn departures_make(wanted: Combination, candidates: [Candidate]) {
  require has_lines(candidates, wanted)
  claim is_permutation(
    wanted.documents,
    lines_before(candidates.size, departures_to(wanted, candidates), candidates),
  )

  lines = lines_before(candidates.size, departures_to(wanted, candidates), candidates)
  prove every line in wanted.documents + lines {
    wanted.documents.count_of(line) == lines.count_of(line)
  } by {
    picks_once(candidates.size, wanted, candidates, line)
    lists_once(wanted, line)
  }
}

proof fn departures_add_up(end: Int, departures: Subset, candidates: [Candidate], items: [Item]) {
  require 0 <= end <= candidates.size, items.size == candidates.size
  require every at in 0..items.size { items[at] == candidates[at].departure() }
  claim lines_before(end, departures, candidates).sum(line => line.cents)
    == candidates[..end].sum(it => if it.expected.is_included { it.line.cents } else { 0 })
      + range_list(0, end).sum(at => if departures.has(at) { items[at].amount } else { 0 })

  if end > 0 { departures_add_up(end - 1, departures, candidates, items) }
}

spec fn Lead.walks_to(self, wanted: Combination, candidates: [Candidate]) -> Bool {
  has_lines(candidates, wanted)
    and @source is :walk(walk)
    and walk.will_find(departures_to(wanted, candidates))
}

spec fn Lead.leads_to(self, wanted: Combination, customers: [List<Candidate>]) -> Bool {
  @customer < customers.size and @walks_to(wanted, customers[@customer])
}

spec fn Finder.has_lead_to(self, wanted: Combination) -> Bool {
  any lead in @leads.items() { lead.leads_to(wanted, @customers) }
}

spec fn is_for(payment: Payment, wanted: Combination) -> Bool {
  wanted.paid == payment.cents and wanted.fee <= payment.max_fee
}

spec fn has_all_of(customer: Id, documents: [Document], candidates: [Candidate]) -> Bool {
  every document in documents {
    if document.customer == customer {
      any it in candidates { it.line == line_for(document) }
    }
  }
}

proof fn one_customer_has_lines(
  customer: Id,
  wanted: Combination,
  documents: [Document],
  customers: [List<Candidate>],
) {
  require every line in wanted.documents {
    any it in documents { line == line_for(it) and it.customer == customer }
  }

  require every it in documents {
    any candidates in customers { has_all_of(it.customer, documents, candidates) }
  }

  claim any candidates in customers { has_lines(candidates, wanted) }
}

// ## It gives only what one customer owes

spec fn has_only(customer: Id, documents: [Document], candidates: [Candidate]) -> Bool {
  every it in candidates {
    any document in documents {
      it.line == line_for(document) and document.customer == customer
    }
  }
}

proof fn candidates_are_owed(
  wanted: Combination,
  candidates: [Candidate],
  clues: Clues,
  plausible: [Document],
  documents: [Document],
) {
  require has_lines(candidates, wanted),
    any customer: Id { has_only(customer, plausible, candidates) }
  require every it in plausible { documents.has(it) and clues.accept(it) }
  claim is_owed(wanted, clues, documents)
}
