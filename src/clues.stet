// What a payment says about the documents behind it: which are plausible, and how obvious.
//
// A combination's *doubt* adds up all that it leaves unexplained, so the lowest is the most
// obvious. Exactly the documents in the reference, with no fee, have a doubt of 0.
import time
import ./documents { Document, Id, Payment }
import ./reference { Hint, Issued, Mention, Reference, clearest, settled_ids }
import ./subsets { Cost }

// A fee lets many more sums match by chance, so it counts for as much as two more invoices.
pub const fee_doubt = 4

// The most that a run of consecutive documents adds for those that the reference doesn't mention.
pub const run_doubt = 3

const recent_days = 90

// A word that fits more documents than this is *common*. It may be a year or a customer's number.
const most_per_word = 3

// Whether a document is expected in the combination, and the doubt that's added by going against
// that.
pub data Expectation { is_included: Bool, doubt: Cost }

pub fn Expectation.doubt_if_left_out(self) -> Int {
  if @is_included { @doubt } else { 0 }
}

pub fn Expectation.doubt_if_put_in(self) -> Int {
  if @is_included { 0 } else { @doubt }
}

// What's expected of a document if common words mean none of those that they fit, or all of them.
pub data Readings { narrow: Expectation, broad: Expectation }

pub type Clues { pub readonly payment: Payment, reference: Reference, possible_ends: Set<Text> }

pub fn Clues.new(payment: Payment, issued: [Issued]) -> Clues {
  reference = Reference(payment.reference, payment.date, issued)
  Clues { payment, possible_ends: reference.possible_ends(settled_ids(issued)), reference }
}

// Returns the clues once those documents are settled too, or none if that makes no difference.
pub fn Clues.after_settling(self, ids: Set<Id>) -> Clues? {
  claim if result is some(after) {
    after.payment == @payment and every it: Document { after.verdict(it) == @verdict(it) }
  }

  ends = @reference.possible_ends(ids)
  if @possible_ends.has_all(ends) { return none }
  Clues { ..self, possible_ends: @possible_ends.union(ends) }
}

// A document that's dated after the payment is plausible only if the payer already knew its number.
// The end of a number isn't enough, so `possible_ends` can't matter here.
pub fn Clues.allow(self, document: Document) -> Bool {
  spec is_payers = (@payment.customer else document.customer) == document.customer
  claim if document.date <= @payment.date { result == is_payers } else { is_payers or not result }

  // **Quoting other ids lets in no later document,** whatever parts they share.
  claim if document.date > @payment.date and @reference.quotes_only_others(document.id) {
    not result
  }

  if @payment.customer is some(payer) and payer != document.customer { return false }
  document.date <= @payment.date or @reference.mention(document) is :whole_id | :number
}

// `allow` for claims. A proof can't tell that reading a reference always returns, and this has a
// value even if it doesn't.
pub spec fn Clues.accept(self, document: Document) -> Bool { @verdict(document) == some(true) }

fn Clues.verdict(self, document: Document) -> Bool? { @allow(document) }

// What the reference says about all the plausible documents, which shows its common words.
pub type Survey {
  document_count: Size,
  hints: Map<Id, List<Hint>> = Map(),
  documents_per_word: Map<Text, Int> = Map(),
}

pub fn Clues.survey(self, plausible: [Document]) -> Survey {
  var survey = Survey { document_count: plausible.size }
  for document in plausible {
    hints = @reference.hints(document, @possible_ends)
    for hint in hints { survey.documents_per_word.increment(hint.word) }
    if not hints.is_empty() { survey.hints[document.id] = hints }
  }

  survey
}

fn Survey.is_common(self, hint: Hint) -> Bool { @documents_per_word[hint.word] > most_per_word }

fn Survey.fits_most(self, hint: Hint) -> Bool {
  @documents_per_word[hint.word] > @document_count / 2
}

pub fn Clues.readings(self, document: Document, survey: Survey) -> Readings {
  if @reference.quotes(document.id) {
    quoted = @expectation(document, :whole_id)
    return Readings { narrow: quoted, broad: quoted }
  }

  hints = survey.hints.get(document.id) else []
  pointed = hints.filter(hint => not survey.is_common(hint))
  narrow = if pointed.is_empty() and hints.any(hint => not survey.fits_most(hint)) {
    Expectation { is_included: false, doubt: 1 }
  } else {
    @expectation(document, clearest(pointed))
  }

  Readings { narrow, broad: @expectation(document, clearest(hints)) }
}

fn Clues.expectation(self, document: Document, mention: Mention) -> Expectation {
  match mention {
    :whole_id => Expectation { is_included: true, doubt: 4 }
    :number => Expectation { is_included: true, doubt: 3 }
    :fragment => Expectation { is_included: true, doubt: 1 }
    :absent => {
      is_recent = time.days_between(document.date, @payment.date) <= recent_days
      Expectation { is_included: false, doubt: if is_recent { 2 } else { 3 } }
    }
  }
}
