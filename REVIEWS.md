# Reviews

## 2027-01-08, at e14a574

Two bugs, both in README.md's way of splitting an invoice for a part payment. I found none in the sums, settling, undoing, the history or `max_doubt`.

Below, payments are dated 2027-01-05 and documents are Globex's, unless it says otherwise.

### Bugs

**1. Splitting a quoted invoice offers the payment a later invoice that it never quoted.**
- Input: add 7001-1043 (2026-12-20, 500.00) and 7001-1050 (2027-01-20, 200.00). Search for 200.00 with the reference `7001-1043`, which is rightly `no_match`. Then follow "Part payments": remove 7001-1043, and add 7001-1043-A (200.00) and 7001-1043-B (300.00), both dated 2026-12-20.
- Right answer: 7001-1043-A alone, and `unique`, as with the ids INV-1043 and INV-1050. Rule 9 in NOTES.md forbids 7001-1050, which is dated after the payment and only shares a part with the quoted id. That rule's exception is for an id that the client never added, and this one was added.
- What it did: after the `remove`, it suggested 7001-1050 with doubt 0 and said `unique`. After the `add`, that one still stood, 7001-1043-A followed with doubt 6, and it said `ambiguous`. A new search also gets both, each with doubt 6.
- Ids like INV-1043 aren't safe either. Once that's split, `INV-1043` lets in another customer's INV-2027-1043 (2027-01-20, 200.00).

**2. After a split, a reference that quotes the invoice may mention neither part, or put another invoice first.**
- Input: add the invoice with the id 2026-12-07 (2026-12-20, 500.00), and another customer's 2026-11-03 (2026-11-20, 200.00). Split the first into 2026-12-07-A (200.00) and 2026-12-07-B (300.00). Search for 200.00 with the reference `2026-12-07`.
- Right answer: 2026-12-07-A first. README.md allows such an id, and says of a split invoice that "a reference that quotes it mentions both".
- What it did: it suggested 2026-11-03 first, and then 2026-12-07-A, both with doubt 2, just as it does with no reference.
- Likewise, with 7001-1043 split, `7001-1043` gives 7001-1041 (2026-11-20, 200.00) before 7001-1043-A, both with doubt 6. With the ids INV-1041 and INV-1043, the part comes first with doubt 3, and the other has 8.

### For the owner to decide

README.md or NOTES.md gives most of these as deliberate, but each could hurt. I saw them all.
- **A spelled-out date can hide the true match from a first pass.** With 26-1043 (2026-12-20) and another customer's 27-1050 (2027-01-20), each 200.00, `paid 5 Jan 27` gives 27-1050 doubt 0 and 26-1043 doubt 5. A `max_doubt` of 3 shows only the later invoice, and says `too_doubtful`.
- **So can a list that looks like a date.** `10/11/27` for exactly INV-1010, INV-1011 and INV-1027, with INV-1020 open too, gets no suggestion with a `max_doubt` of 5.
- **A confirmation's fee has no bound.** A payment of 1.00 with no `max_fee` settled an invoice of 1.00 and another customer's later one of 9,000.00, with a fee of 9,000.00.
- **A tie can be `outranked`,** though README.md says that it takes a better match. P1 has the ticket's INV-1041 and INV-1042, with doubt 2 and a `max_suggestions` of 2. Adding INV-1040 (2026-11-20, 300.00), also with doubt 2, withdraws INV-1042. A full search may also withdraw a suggestion and at once send it again under a new number.
- **A rise in doubt can cost a suggestion its place in a full search,** though the ticket says that none is withdrawn just for that. With INV-1041 and INV-1002, each recent and 300.00, the reference `41`, a `max_doubt` of 3 and a `max_suggestions` of 1, INV-1041 is suggested. Adding INV-1141, INV-1241 and INV-1341, each 990.00, makes no new match, but INV-1002 then outranks it.

### What I tried, on the built server
- About 8,000 random conversations of two connections that add, remove, search, confirm, undo and cancel, against a brute-force model written from README.md. The doubts, order, numbering, statuses and standing suggestions all agreed, with and without `max_doubt`.
- Twelve connections racing to confirm and undo, with five kills and restarts and 10,000 confirmations. Nothing that was reported was lost, no document was settled twice, and no `undone` came twice.
- A second server on a link to the same data, and a journal that was cut short. It refused to start on either.
- A stranger, another accountant's history, a half-closed connection, broken JSON, 16 odd values of `max_doubt`, the years 0000 and 9999, and the history's order with NULs and other scripts in ids.
- 1,000 searches with a fee and a `max_doubt` of 7, over 10,000 invoices with no payer given. They took 5 s, and 6 s to end again after one confirmation. Confirming all the rest took 18 s.

### What's called proved
In a scratch copy, I made a search skip announcing its second suggestion, drop an outranked one silently, and say `too_doubtful` in place of `gave_up` if it had a `max_doubt`. All 194 claims were still proved. So the proofs cover what a search holds, and not that it announces all of it, or that `too_doubtful` means that all within the limit was sent. The program itself did none of those things.
