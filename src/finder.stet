// Finds every plausible combination for one payment, in order of doubt, a little work at a time.
//
// A combination has documents of just one customer. For each customer the finder starts from the
// documents that the reference mentions, and walks through the ways to depart from that: leaving
// one of them out, or putting another in. It also tries runs of consecutive documents.
import ./clues { Clues, Expectation, fee_doubt, run_doubt }
import ./combination { Combination, Line, line_for }
import ./documents { Cents, Document, Payment }
import ./runs { Run }
import ./subsets { Item, Items, Walk }

data Candidate { line: Line, expected: Expectation }

fn Candidate.departure(self) -> Item {
  Item {
    amount: if @expected.is_included { -@line.cents } else { @line.cents },
    cost: @expected.doubt,
  }
}

fn Candidate.doubt_if_left_out(self) -> Int {
  if @expected.is_included { @expected.doubt } else { 0 }
}

fn Candidate.doubt_if_put_in(self) -> Int {
  if @expected.is_included { 0 } else { @expected.doubt }
}

// Somewhere left to look. Whatever it gives next will have this doubt.
data Lead { doubt: Int, customer: Size, source: Source }
type Source = walk(Walk) | run(Run)

fn comes_first(a: Lead, b: Lead) -> Bool { a.rank() < b.rank() }

// In a tie, runs go first, since they're already found: shorter ones, and then older ones.
fn Lead.rank(self) -> (Int, Int, Int, Int, Int) {
  match @source {
    :run(run) => (@doubt, 0, run.end - run.start, @customer, run.start)
    :walk(_) => (@doubt, 1, 0, @customer, 0)
  }
}

pub type Finder {
  pub readonly paid: Cents,
  pub readonly candidate_count: Size,
  customers: List<List<Candidate>>,  // Each customer's candidates, oldest first.
  leads: Heap<Lead>,
  given: List<Combination> = [],  // A run is found by a walk too, and mustn't be given twice.
}

pub fn Finder.new(clues: Clues, documents: [Document]) -> Finder {
  claim result.paid == clues.payment.cents

  var plausible = documents.filter(document => clues.allow(document))
  plausible.sort_by(document => document.date)

  var customers = List<List<Candidate>>()
  for _, owed in plausible.group_by(document => document.customer) {
    customers.push(owed.map(document => Candidate {
      line: line_for(document),
      expected: clues.expectation(document),
    }))
  }

  // To choose one customer is to leave out whatever the reference mentions of the others'.
  mentioned = customers.map(candidates => candidates.sum(it => it.doubt_if_left_out()))
  all_mentioned = mentioned.sum()
  var leads = List<Lead>()
  for customer, candidates in customers {
    doubt = all_mentioned - mentioned[customer]
    leads.append(walk_leads(customer, candidates, clues.payment, doubt))
    leads.append(run_leads(customer, candidates, clues.payment, all_mentioned))
  }

  Finder {
    paid: clues.payment.cents,
    candidate_count: plausible.size,
    customers,
    leads: Heap.of(leads, comes_first),
  }
}

// One walk for the combinations with no fee, and one for those with a fee.
fn walk_leads(customer: Size, candidates: [Candidate], payment: Payment, doubt: Int) -> List<Lead> {
  items = Frozen.of(Items(candidates.map(it => it.departure())))
  missing =
    payment.cents - candidates.sum(it => if it.expected.is_included { it.line.cents } else { 0 })
  var leads: List<Lead> = [Lead { doubt, customer, source: :walk(Walk(items, missing, missing)) }]
  if payment.max_fee > 0 {
    walk = Walk(items, missing + 1, missing + payment.max_fee)
    leads.push(Lead { doubt: doubt + fee_doubt, customer, source: :walk(walk) })
  }

  leads
}

fn run_leads(
  customer: Size,
  candidates: [Candidate],
  payment: Payment,
  all_mentioned: Int,
) -> List<Lead> {
  mentioned = running_totals(candidates.map(it => it.doubt_if_left_out()))
  unmentioned = running_totals(candidates.map(it => it.doubt_if_put_in()))
  runs.matching(candidates.map(it => Int(it.line.cents)), payment.cents, payment.max_fee)
    .map(run => {
      left_out = all_mentioned - (mentioned[run.end] - mentioned[run.start])
      put_in = min(unmentioned[run.end] - unmentioned[run.start], run_doubt)
      doubt = left_out + put_in + if run.fee > 0 { fee_doubt } else { 0 }
      Lead { doubt, customer, source: :run(run) }
    })
}

// Item i of the result is the sum of `values[..i]`.
fn running_totals(values: [Int]) -> List<Int> {
  var totals: List<Int> = [0]
  for i, value in values { totals.push(totals[i] + value) }
  totals
}

pub data Match { combination: Combination, doubt: Int }

// Whether `next` has given every match that there is.
pub fn Finder.is_exhausted(self) -> Bool { @leads.is_empty() }

pub fn Finder.has_given(self, combination: Combination) -> Bool { @given.has(combination) }

// Returns the next match, or none if it runs out of `steps` or is exhausted.
pub fn Finder.next(edit self, edit steps: Int) -> Match? {
  claim @paid == old @paid
  claim if result is some(found) { found.combination.paid == @paid }

  while steps > 0 {
    steps -= 1
    lead = try @leads.pop(comes_first)
    doubt = lead.doubt
    lines = @follow(lead, edit steps) else continue
    steps -= lines.size
    combination = Combination.of(lines, @paid) else panic("a lead's documents cover the payment")
    if @has_given(combination) { continue }
    @given.push(combination)
    return Match { combination, doubt }
  }

  none
}

// Returns the documents that the lead gives next, if any, and keeps the lead if it may give more.
fn Finder.follow(edit self, take lead: Lead, edit steps: Int) -> List<Line>? {
  Lead { doubt, customer, source } = take lead
  match take source {
    :run(run) => @customers[customer][run.start..run.end].map(it => it.line)
    :walk(paused) => {
      doubt_at_start = doubt - paused.cost
      var walk = paused
      progress = walk.advance(edit steps)
      if progress is not :done {
        @leads.push(
          Lead { doubt: doubt_at_start + walk.cost, customer, source: :walk(walk) },
          comes_first,
        )
      }

      :found(departures) = progress else return none
      lines_after(departures, @customers[customer])
    }
  }
}

fn lines_after(departures: [Size], candidates: [Candidate]) -> List<Line> {
  departed = Set.of(departures)
  var lines = List<Line>()
  for index, candidate in candidates {
    if candidate.expected.is_included != departed.has(index) { lines.push(candidate.line) }
  }

  lines
}
