// Invoices, credit notes and payments. Each range is part of its type, so it's checked once, where
// a value is read from a request or from the disk.
import time

// Small enough that a client's open documents add up in an Int, and that JavaScript reads it
// exactly.
pub const max_cents = 10_000_000_000_000

pub type Cents = Int where 1 <= it <= max_cents

// The id of a client, a customer, a document or a payment. Ids are compared byte for byte.
pub type Id = Text where 1 <= it.size <= 64

pub type Kind = invoice | credit_note

// What a client has issued to one of its customers. `id` is the number that's printed on it.
pub data Document { id: Id, kind: Kind = :invoice, customer: Id, date: time.Date, cents: Cents }

pub spec fn has_distinct_ids(documents: [Document]) -> Bool {
  every a in documents {
    every b in documents { a.id != b.id or a == b }
  }
}

// What a document adds to a payment.
pub type SignedCents = Int where -max_cents <= it <= max_cents

pub fn Document.signed_cents(self) -> SignedCents {
  match @kind {
    :invoice => @cents
    :credit_note => -@cents
  }
}

pub type Fee = Int where 0 <= it <= max_cents
pub type ReferenceText = Text where it.size <= 1_000

pub data Payment {
  id: Id,
  date: time.Date,
  cents: Cents,
  reference: ReferenceText = "",
  customer: Id? = none,  // who paid, if that's known
  max_fee: Fee = 0,      // the most that a bank or the payer may have taken off
}

// A payment id's confirmations are numbered from 1, and no number is used again.
pub type ConfirmationNumber = Int where it >= 1

pub type UndoReason = Text where 1 <= it.size <= 200
