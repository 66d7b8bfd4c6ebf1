// Finds every plausible combination for one payment, in order of doubt, a little work at a time.
//
// A combination has documents of just one customer. For each customer the finder starts from the
// documents that the reference mentions, and walks through the ways to depart from that: leaving
// one of them out, or putting another in.
import ./clues { Clues, Expectation, fee_doubt }
import ./combination { Combination, Line, line_for }
import ./documents { Cents, Document, Payment }
import ./subsets { Item, Items, Walk }

data Candidate { line: Line, expected: Expectation }

fn Candidate.departure(self) -> Item {
  Item {
    amount: if @expected.is_included { -@line.cents } else { @line.cents },
    cost: @expected.doubt,
  }
}

fn Candidate.doubt_if_left_out(self) -> Int {
  if @expected.is_included { @expected.doubt } else { 0 }
}

// Somewhere left to look. Whatever it gives next will have this doubt.
data Lead { doubt: Int, customer: Size, walk: Walk }

fn comes_first(a: Lead, b: Lead) -> Bool { (a.doubt, a.customer) < (b.doubt, b.customer) }

pub type Finder {
  paid: Cents,
  customers: List<List<Candidate>>,  // Each customer's candidates, oldest first.
  leads: Heap<Lead>,
}

pub fn Finder.new(clues: Clues, documents: [Document]) -> Finder {
  var plausible = documents.filter(document => clues.allow(document))
  plausible.sort_by(document => document.date)

  var customers = List<List<Candidate>>()
  for _, owed in plausible.group_by(document => document.customer) {
    customers.push(owed.map(document => Candidate {
      line: line_for(document),
      expected: clues.expectation(document),
    }))
  }

  // To choose one customer is to leave out whatever the reference mentions of the others'.
  mentioned = customers.map(candidates => candidates.sum(it => it.doubt_if_left_out()))
  all_mentioned = mentioned.sum()
  var leads = List<Lead>()
  for customer, candidates in customers {
    leads.append(walks(customer, candidates, clues.payment, all_mentioned - mentioned[customer]))
  }

  Finder { paid: clues.payment.cents, customers, leads: Heap.of(leads, comes_first) }
}

// One walk for the combinations with no fee, and one for those with a fee.
fn walks(customer: Size, candidates: [Candidate], payment: Payment, doubt: Int) -> List<Lead> {
  items = Frozen.of(Items(candidates.map(it => it.departure())))
  missing =
    payment.cents - candidates.sum(it => if it.expected.is_included { it.line.cents } else { 0 })
  var leads: List<Lead> = [Lead { doubt, customer, walk: Walk(items, missing, missing) }]
  if payment.max_fee > 0 {
    walk = Walk(items, missing + 1, missing + payment.max_fee)
    leads.push(Lead { doubt: doubt + fee_doubt, customer, walk })
  }

  leads
}

pub data Match { combination: Combination, doubt: Int }

// Whether `next` has given every match that there is.
pub fn Finder.is_exhausted(self) -> Bool { @leads.is_empty() }

// Returns the next match, or none if it runs out of `steps` or is exhausted.
pub fn Finder.next(edit self, edit steps: Int) -> Match? {
  while steps > 0 {
    steps -= 1
    var lead = try @leads.pop(comes_first)
    Lead { doubt, customer, .. } = lead
    cost_before = lead.walk.cost
    progress = lead.walk.advance(edit steps)
    lead.doubt += lead.walk.cost - cost_before
    if progress is not :done { @leads.push(lead, comes_first) }

    :found(departures) = progress else continue
    lines = lines_after(departures, @customers[customer])
    combination = Combination.of(lines, @paid) else panic("a lead's documents cover the payment")
    return Match { combination, doubt }
  }

  none
}

fn lines_after(departures: [Size], candidates: [Candidate]) -> List<Line> {
  departed = Set.of(departures)
  var lines = List<Line>()
  for index, candidate in candidates {
    if candidate.expected.is_included != departed.has(index) { lines.push(candidate.line) }
  }

  lines
}
