// Small random books, and a brute-force model of what matches in them, written from README.md.
import random
import ./documents { Document, Id, Payment }
import ./samples { credit_note, invoice, payment_of }

// The ids are D10, D11 and so on, none of which is a fragment of another.
pub fn random_document(edit rng: random.Rng, number: Int) -> Document {
  id: Id = "D{10 + number}"
  on = [0, 9, 10, 50, 50, 100, 101][rng.below(7)]
  customer: Id = if rng.below(4) == 0 { "Initech" } else { "Globex" }
  if rng.below(4) == 0 {
    credit_note(id, 1 + rng.below(8), on, customer)
  } else {
    invoice(id, 1 + rng.below(15), on, customer)
  }
}

pub fn random_documents(edit rng: random.Rng) -> List<Document> {
  var documents = List<Document>()
  for number in 0..rng.below(10) { documents.push(random_document(edit rng, number)) }
  documents
}

pub fn random_payment(edit rng: random.Rng, id: Id = "P") -> Payment {
  var reference = ""
  for _ in 0..rng.below(4) { reference.add("D{10 + rng.below(10)} ") }
  var payment = payment_of(1 + rng.below(30), reference, id)
  payment.max_fee = rng.below(3)
  if rng.below(2) == 0 { payment.customer = "Globex" }
  payment
}

pub fn is_mentioned(document: Document, payment: Payment) -> Bool {
  payment.reference.contains(document.id)
}

pub fn fee_for(documents: [Document], payment: Payment) -> Int {
  documents.sum(it => if it.kind is :invoice { it.cents } else { -it.cents }) - payment.cents
}

pub fn ids_of(documents: [Document]) -> List<Id> { documents.map(it => it.id).sorted() }

pub fn all_matches(documents: [Document], payment: Payment) -> List<List<Document>> {
  var subsets: List<List<Document>> = [[]]
  for document in documents {
    if document.date > payment.date and not is_mentioned(document, payment) { continue }
    subsets.append(subsets.map(subset => subset + [document]))
  }

  subsets.filter(subset => {
    0 <= fee_for(subset, payment) <= payment.max_fee
      and subset.all(it => it.customer == (payment.customer else subset[0].customer))
  })
}
