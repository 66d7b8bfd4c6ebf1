// Finds every plausible combination for one payment, in order of doubt, a little work at a time.
//
// A combination has documents of just one customer. For each customer the finder starts from the
// documents that the reference mentions, and walks through the ways to depart from that: leaving
// one of them out, or putting another in. It also tries runs of consecutive documents. If the
// reference can be read in two ways for a customer, it does all that for each.
part proofs/finder

import ./clues { Clues, Expectation, Readings, Survey, fee_doubt, run_doubt }
import ./combination { Combination, Line, line_for, lists_once, same_lines_are_equal }
import ./documents { Cents, Document, Id, Payment }
import ./runs { Run }
import ./subsets { Item, Items, Subset, Walk }

// A plausible combination, as README.md defines it.
pub spec fn is_match(combination: Combination, clues: Clues, documents: [Document]) -> Bool {
  combination.paid == clues.payment.cents
    and combination.fee <= clues.payment.max_fee
    and is_owed(combination, clues, documents)
}

// Whether it's made of those documents, and they're all plausible and of one customer.
pub spec fn is_owed(combination: Combination, clues: Clues, documents: [Document]) -> Bool {
  opaque

  any customer: Id { is_owed_by(customer, combination, clues, documents) }
}

pub spec fn is_owed_by(
  customer: Id,
  combination: Combination,
  clues: Clues,
  documents: [Document],
) -> Bool {
  every line in combination.documents {
    any it in documents {
      line == line_for(it) and it.customer == customer and clues.accept(it)
    }
  }
}

data Candidate {
  line: Line,
  expected: Expectation,
  doubt_elsewhere: Int,  // what it adds to the combinations of other customers
}

fn Candidate.departure(self) -> Item {
  Item {
    amount: if @expected.is_included { -@line.cents } else { @line.cents },
    cost: @expected.doubt,
  }
}

// Somewhere left to look. Whatever it gives next will have this doubt.
data Lead { doubt: Int, customer: Size, source: Source }
type Source = walk(Walk) | run(Run)

fn comes_first(a: Lead, b: Lead) -> Bool { a.rank() < b.rank() }

// In a tie, runs go first, since they're already found: shorter ones, and then older ones.
fn Lead.rank(self) -> (Int, Int, Int, Int, Int) {
  match @source {
    :run(run) => (@doubt, 0, run.end - run.start, @customer, run.start)
    :walk(_) => (@doubt, 1, 0, @customer, 0)
  }
}

pub type Finder {
  pub readonly paid: Cents,
  pub readonly candidate_count: Size,
  customers: List<List<Candidate>>,  // Each customer's candidates by each reading, oldest first.
  leads: Heap<Lead>,
  given: Set<Combination> = Set(),  // Several leads may find a match, and it's given once.
}
  claim is_heap(@leads.items(), comes_first)

// Whether all that it has yet to give has at least that doubt.
pub spec fn Finder.has_passed(self, doubt: Int) -> Bool {
  every lead in @leads.items() { lead.doubt >= doubt }
}

// Whether it has given that combination, or will before it's exhausted.
pub spec fn Finder.covers(self, wanted: Combination) -> Bool {
  opaque

  wanted.paid == @paid and (@has_given(wanted) or @has_lead_to(wanted))
}

pub spec fn Finder.may_give(self, combination: Combination) -> Bool {
  any candidates in @customers { has_lines(candidates, combination) }
}

pub fn Finder.new(clues: Clues, documents: [Document]) -> Finder {
  claim result.paid == clues.payment.cents
  claim every it: Combination { not result.has_given(it) }

  // **It misses no match.**
  claim every it: Combination {
    if is_match(it, clues, documents) { result.covers(it) }
  }

  claim every it: Combination {
    if result.may_give(it) { is_owed(it, clues, documents) }
  }

  var plausible = documents.filter(document => clues.allow(document))
  plausible.sort_by(document => document.date)
  prove every it in documents {
    if clues.accept(it) { plausible.has(it) }
  }

  survey = clues.survey(plausible)
  customers = by_customer(plausible, clues, survey)
  prove every wanted: Combination {
    every customer: Id {
      if is_owed_by(customer, wanted, clues, documents) {
        any candidates in customers { has_lines(candidates, wanted) }
      }
    }
  } by {
    one_customer_has_lines(customer, wanted, plausible, customers)
  }

  prove every it in plausible { documents.has(it) and clues.accept(it) }
  prove every wanted: Combination {
    every candidates in customers {
      if has_lines(candidates, wanted) { is_owed(wanted, clues, documents) }
    }
  } by {
    candidates_are_owed(wanted, candidates, clues, plausible, documents)
  }

  // To choose one customer is to leave out whatever the reference mentions of the others'.
  all_mentioned = plausible.sum(it => clues.readings(it, survey).narrow.doubt_if_left_out())
  var leads = List<Lead>()
  for customer, candidates in customers {
    invariant every wanted: Combination {
      every done in 0..customer {
        if is_for(clues.payment, wanted) and has_lines(customers[done], wanted) {
          any lead in leads { lead.leads_to(wanted, customers) }
        }
      }
    }

    doubt = all_mentioned - candidates.sum(it => it.doubt_elsewhere)
    leads.append(walk_leads(customer, candidates, clues.payment, doubt))
    leads.append(run_leads(customer, candidates, clues.payment, doubt))
  }

  Finder {
    paid: clues.payment.cents,
    candidate_count: plausible.size,
    customers,
    leads: Heap.of(leads, comes_first),
  }
}

fn by_customer(documents: [Document], clues: Clues, survey: Survey) -> List<List<Candidate>> {
  claim every document in documents {
    any candidates in result { has_all_of(document.customer, documents, candidates) }
  }

  claim every candidates in result {
    any customer: Id { has_only(customer, documents, candidates) }
  }

  var customers = List<List<Candidate>>()
  groups = documents.group_by(document => document.customer)
  for customer, owed in groups {
    narrow = candidates_for(owed, clues, survey, it => it.narrow)
    broad = candidates_for(owed, clues, survey, it => it.broad)
    prove has_all_of(customer, documents, narrow)
    prove has_only(customer, documents, narrow) and has_only(customer, documents, broad)
    if broad != narrow { customers.push(broad) }
    customers.push(narrow)
  }

  customers
}

fn candidates_for(
  documents: [Document],
  clues: Clues,
  survey: Survey,
  choose: fn(Readings) -> Expectation,
) -> List<Candidate> {
  documents.map(document => {
    readings = clues.readings(document, survey)
    Candidate {
      line: line_for(document),
      expected: choose(readings),
      doubt_elsewhere: readings.narrow.doubt_if_left_out(),
    }
  })
}

// One walk for the combinations with no fee, and one for those with a fee.
fn walk_leads(customer: Size, candidates: [Candidate], payment: Payment, doubt: Int) -> List<Lead> {
  claim every wanted: Combination {
    if is_for(payment, wanted) and has_lines(candidates, wanted) {
      any lead in result {
        lead.customer == customer and lead.walks_to(wanted, candidates)
      }
    }
  } by {
    // Its fee says which of the two walks has it in range.
    prove result[if wanted.fee == 0 { 0 } else { 1 }].walks_to(wanted, candidates)
  }

  departures = candidates.map(it => it.departure())
  items = Frozen.of(Items(departures))
  missing =
    payment.cents - candidates.sum(it => if it.expected.is_included { it.line.cents } else { 0 })
  prove every wanted: Combination {
    if is_for(payment, wanted) and has_lines(candidates, wanted) {
      items.amount_of(departures_to(wanted, candidates)) == missing + wanted.fee
    }
  } by {
    departures_make(wanted, candidates)
    departures_add_up(candidates.size, departures_to(wanted, candidates), candidates, departures)
  }

  var leads: List<Lead> = [Lead { doubt, customer, source: :walk(Walk(items, missing, missing)) }]
  if payment.max_fee > 0 {
    walk = Walk(items, missing + 1, missing + payment.max_fee)
    leads.push(Lead { doubt: doubt + fee_doubt, customer, source: :walk(walk) })
  }

  leads
}

fn run_leads(customer: Size, candidates: [Candidate], payment: Payment, doubt: Int) -> List<Lead> {
  mentioned = running_totals(candidates.map(it => it.expected.doubt_if_left_out()))
  unmentioned = running_totals(candidates.map(it => it.expected.doubt_if_put_in()))
  runs.matching(candidates.map(it => Int(it.line.cents)), payment.cents, payment.max_fee)
    .map(run => {
      left_out = mentioned[candidates.size] - (mentioned[run.end] - mentioned[run.start])
      put_in = min(unmentioned[run.end] - unmentioned[run.start], run_doubt)
      own = left_out + put_in + if run.fee > 0 { fee_doubt } else { 0 }
      Lead { doubt: doubt + own, customer, source: :run(run) }
    })
}

// Item i of the result is the sum of `values[..i]`.
fn running_totals(values: [Int]) -> List<Int> {
  var totals: List<Int> = [0]
  for i, value in values { totals.push(totals[i] + value) }
  totals
}

pub data Match { combination: Combination, doubt: Int }

// Whether `next` has given every match that there is.
pub fn Finder.is_exhausted(self) -> Bool {
  claim every it: Combination {
    if result and @covers(it) { @has_given(it) }
  }

  @leads.is_empty()
}

pub fn Finder.has_given(self, combination: Combination) -> Bool { @given.has(combination) }

// Returns the next match, or none if it runs out of `steps` or is exhausted.
pub fn Finder.next(edit self, edit steps: Int) -> Match? {
  claim @paid == old @paid
  claim if result is some(found) {
    found.combination.paid == @paid and @may_give(found.combination)
  }

  // **Matches come in order of doubt.**
  claim if result is some(found) { @has_passed(found.doubt) }
  claim every least: Int {
    if (old self).has_passed(least) {
      @has_passed(least) and if result is some(found) { found.doubt >= least }
    }
  }

  claim every it: Combination { @may_give(it) == (old self).may_give(it) }
  claim every it: Combination {
    if (old self).covers(it) { @covers(it) }
  }

  claim every it: Combination {
    @has_given(it)
      == ((old self).has_given(it) or (result is some(found) and found.combination == it))
  }

  while steps > 0 {
    invariant every it: Combination {
      if (old self).covers(it) { @covers(it) }
    }

    steps -= 1
    lead = try @leads.pop(comes_first)
    doubt = lead.doubt
    lines = @follow(lead, edit steps) else continue
    steps -= lines.size
    spec unsorted = lines
    combination = Combination.of(lines, @paid) else panic("a lead's documents cover the payment")
    prove every it: Combination {
      if it.paid == @paid and is_permutation(it.documents, unsorted) { it == combination }
    } by {
      same_lines_are_equal(it, combination, unsorted)
    }

    if @has_given(combination) { continue }
    @given.add(combination)
    return Match { combination, doubt }
  }

  none
}

// Returns the documents that the lead gives next, if any, and keeps the lead if it may give more.
fn Finder.follow(edit self, take lead: Lead, edit steps: Int) -> List<Line>? {
  claim if result is some(lines) {
    any candidates in @customers {
      every line in lines {
        any it in candidates { it.line == line }
      }
    }
  }

  claim every it: Combination {
    if (old self).has_lead_to(it) { @has_lead_to(it) }
  }

  claim every it: Combination {
    if (old lead).leads_to(it, @customers) {
      @has_lead_to(it) or (result is some(lines) and is_permutation(it.documents, lines))
    }
  } by {
    departures_make(it, @customers[(old lead).customer])
  }

  claim every least: Int {
    if (old self).has_passed(least) and (old lead).doubt >= least { @has_passed(least) }
  }

  Lead { doubt, customer, source } = take lead
  match take source {
    :run(run) => @customers[customer][run.start..run.end].map(it => it.line)
    :walk(paused) => {
      doubt_at_start = doubt - paused.cost
      var walk = paused
      progress = walk.advance(edit steps)
      if progress is not :done {
        @leads.push(
          Lead { doubt: doubt_at_start + walk.cost, customer, source: :walk(walk) },
          comes_first,
        )
      }

      :found(departures) = progress else return none
      lines_after(departures, @customers[customer])
    }
  }
}

fn lines_after(departures: [Size], candidates: [Candidate]) -> List<Line> {
  claim every line in result {
    any it in candidates { it.line == line }
  }

  claim every wanted: Subset {
    if wanted.is_just(departures) { result == lines_before(candidates.size, wanted, candidates) }
  }

  departed = Set.of(departures)
  var lines = List<Line>()
  for index, candidate in candidates {
    invariant every wanted: Subset {
      if wanted.is_just(departures) { lines == lines_before(index, wanted, candidates) }
    }

    if candidate.expected.is_included != departed.has(index) { lines.push(candidate.line) }
  }

  lines
}
