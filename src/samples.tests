// Sample values that the tests share.
import time
import ./documents { Cents, Document, Id, Payment, ReferenceText }
import ./reference { Issued }

pub fn day(number: Int) -> time.Date {
  time.Date { year: 2027, month: 1, day: 1 }.plus_days(number) else panic("that's a date")
}

pub fn invoice(id: Id, cents: Cents, on: Int = 0, customer: Id = "Globex") -> Document {
  Document { id, customer, date: day(on), cents }
}

pub fn credit_note(id: Id, cents: Cents, on: Int = 0, customer: Id = "Globex") -> Document {
  Document { ..invoice(id, cents, on, customer), kind: :credit_note }
}

pub fn issued(documents: [Document]) -> List<Issued> { documents.map(it => Issued { id: it.id }) }

pub fn payment_of(cents: Cents, reference: ReferenceText = "", id: Id = "P") -> Payment {
  Payment { id, date: day(100), cents, reference }
}
