# Notes

## Open questions
- **Can a confirmation be undone?** The spec doesn't say, and it forbids settling an invoice twice, so a confirmation is final.
- **Can an invoice be paid in part?** Here it can't. An invoice or a credit note is used whole, by one payment.
- **How large can a fee be?** Each search says, and the default is no fee. If any shortfall could be a fee, nearly every combination would match.
- **Are there several currencies?** Each client is taken to have one. Give a client a second name for a second currency.

## What must always hold
1. Every suggestion adds up to my payment to the cent, with any fee shown separately.
2. No invoice, credit note or payment is settled twice, even when confirmations race.
3. A match is called unique only after its search has finished and found no other.
4. Once I confirm a combination, every suggestion that used its invoices is withdrawn, and they're never suggested again.
5. The obvious combinations come first, and a hard search doesn't hold up my others.
6. A confirmation that the server accepted is never lost, and one that it refused changes nothing.
7. No other accountant can see or settle my clients' invoices.
