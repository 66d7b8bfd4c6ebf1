// Documents that together explain a payment. Suggestions and settlements are both Combinations, and
// only this module can make one, so none can fail to add up.
part proofs/combination

import bytes { Bytes }
import json { Json }
import ./documents { Cents, Document, Id, SignedCents }

// A credit note's cents are negative.
pub data Line { id: Id, cents: SignedCents }

pub fn line_for(document: Document) -> Line {
  claim result.id == document.id
  claim result.cents == if document.kind is :invoice { document.cents } else { -document.cents }

  Line { id: document.id, cents: document.signed_cents() }
}

pub type Combination {
  pub readonly documents: List<Line>,
  pub readonly fee: Int,
  pub readonly paid: Cents,
}
  // **It adds up** to the cent, and a fee never makes up for money that no invoice asked for.
  claim @documents.sum(line => line.cents) - @fee == @paid
  claim @fee >= 0

  // No document is counted twice. Keeping them in order also lets `==` compare two combinations.
  claim every i in 1..@documents.size { @documents[i - 1].id < @documents[i].id }

pub Combination is Json, Bytes

// The fee is what the payment falls short by. Returns none if the documents come to less than the
// payment, or if one is listed twice.
pub fn Combination.of(take lines: List<Line>, paid: Cents) -> Combination? {
  claim if result is some(made) {
    made.paid == paid and is_permutation(made.documents, old lines)
  }

  lines.sort_by(line => line.id)
  for i in 1..lines.size {
    if lines[i - 1].id >= lines[i].id { return none }
  }

  total = lines.sum(line => line.cents)
  if total < paid { return none }
  Combination { documents: lines, fee: total - paid, paid }
}

pub fn Combination.ids(self) -> List<Id> { @documents.map(line => line.id) }

pub fn Combination.uses(self, id: Id) -> Bool { @documents.any(line => line.id == id) }

pub fn Combination.uses_any(self, ids: Set<Id>) -> Bool { @documents.any(line => ids.has(line.id)) }
