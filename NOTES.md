# Notes

## Open questions
None.

## What must always hold
These are in the accountant's words. A confirmation *stands* until it's undone, and *settled* means by one that stands.

1. Every suggestion adds up to my payment to the cent, with any fee shown separately.
2. A document is always used whole. No invoice, credit note or payment is in two standing confirmations, even when confirmations race.
3. A match is called unique only after its search has finished and found no other, even over its `max_doubt`.
4. Once I confirm a combination, every suggestion that used its invoices is withdrawn, and they're never suggested while that confirmation stands.
5. A hard search doesn't hold up my others, and a statement's worth of confirmations takes seconds. However often the books change, my searches keep getting turns, and a steady trickle of changes never keeps an easy one from its answer.
6. A confirmation or an undo that the server accepted is never lost, and one that it refused changes nothing. Every accepted confirmation stays in the history as it was made, and its number is never used again. The standing ones account for exactly the settled documents.
7. No other accountant can see or settle my clients' invoices, or list or undo my confirmations.
8. The obvious combinations come first. When a reference is just the ids or short forms of some of a customer's open documents, each fitting only one, and they add up to the payment exactly, that match is the very first, within the limit that README.md gives.
9. A document that's dated after the payment is never suggested just because its id shares a part with one of my client's ids or short forms that was quoted. If the client never added the quoted id, or has removed it, this holds only where its form gives it away, as README.md says.
10. Unless my client's ids and short forms take all three of its numbers, a date in a reference gives the same matches and doubts as a word that fits no document.
11. A search that's open when its payment's id is confirmed always ends, however soon the undo follows, and suggests nothing more. I'm told that a payment is settled only if the settlement has my payment's amount and date. Otherwise I'm told of the conflict.
12. Only `undo` can change a settlement. It frees exactly the payment and documents of the confirmation that it names, and never touches another, even when it's repeated or races with other requests.
13. A connection that was told of a settlement is told of its undoing, once, and before any later `suggestion` or `settled` with that payment or any of those documents. No other connection is.
14. A history shows one moment, and holds up no other connection. Confirming and searching get no slower as it grows.
15. No suggestion is sent with a doubt over its search's `max_doubt`. Within that limit, a new search sends every suggestion that it would have sent on the same books without it, in the same order.

## Other rules
- Whatever a request withdraws, settles or undoes on its own connection is sent before its reply. Other connections hear just afterward, so one may briefly show a suggestion that can no longer be confirmed.
- If another connection changes a book during a long catching up, the next doubts and statuses may not allow for that change yet. The next catching up does. A suggestion's documents are always open and plausible when it's made.
- Of two identical confirmations, the second gets `already_settled`. If the first has been undone by then, the second gets `not_found`, since the first ended its search.
- A search is ended by the first confirmation of its payment's id after it was opened. It's told nothing of later ones.
- An undo that's repeated is `ok` even if there'd be no room for it now. A document counts toward the million once for each undone confirmation that has it.
- While a connection is sent a history, its later requests wait. Its other messages may come between the last `record` and the `ok`.
- Adding a document again with the same details does nothing, even if it's settled. With other details it's a `conflict`. Removing one that isn't there does nothing.
- A client's invoices and credit notes share one set of ids. Ids are compared byte for byte, but a reference is read without regard to case, punctuation, leading zeros or the script of its digits.
- A document's own year doesn't count as one of its numbers, unless its id has no other. The same goes for a number that it shares with a quoted id or short form, such as the 26 of `26-1025/26`.
- If the client has an open document 42, then `1041/42` quotes that, and not 1042. Once it's settled, the 42 may be the end of 1042 again.
- A date's digits may be of any script, and its marks may be full-width.
- Dates are taken out from the left, and the ids are read again after each. So an id that runs from one date into another takes neither's numbers, and two dates that share a number (`1/2/27.01.27`) are both dates unless ids take all five.
- A search that begins again keeps the suggestions that are still good, with the doubt that they were sent with. So a later suggestion may then have a lower doubt than an earlier one.
- A match that's over `max_doubt` takes no suggestion's place, and never makes a search `too_many`. A suggestion whose doubt has risen over the limit doesn't count as left out while it stands.
- A `max_doubt` of `null` is a `bad_request`.
