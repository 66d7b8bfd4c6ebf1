# Reviews

## 2027-01-08, at e14a574

Two bugs, both in README.md's way of splitting an invoice for a part payment. I found none in the sums, settling, undoing, the history or `max_doubt`.

Below, payments are dated 2027-01-05 and documents are Globex's, unless it says otherwise.

### Bugs

**1. Splitting a quoted invoice offers the payment a later invoice that it never quoted.**
- Input: add 7001-1043 (2026-12-20, 500.00) and 7001-1050 (2027-01-20, 200.00). Search for 200.00 with the reference `7001-1043`, which is rightly `no_match`. Then follow "Part payments": remove 7001-1043, and add 7001-1043-A (200.00) and 7001-1043-B (300.00), both dated 2026-12-20.
- Right answer: 7001-1043-A alone, and `unique`, as with the ids INV-1043 and INV-1050. Rule 9 in NOTES.md forbids 7001-1050, which is dated after the payment and only shares a part with the quoted id. That rule's exception is for an id that the client never added, and this one was added.
- What it did: after the `remove`, it suggested 7001-1050 with doubt 0 and said `unique`. After the `add`, that one still stood, 7001-1043-A followed with doubt 6, and it said `ambiguous`. A new search also gets both, each with doubt 6.
- Ids like INV-1043 aren't safe either. Once that's split, `INV-1043` lets in another customer's INV-2027-1043 (2027-01-20, 200.00).

**2. After a split, a reference that quotes the invoice may mention neither part, or put another invoice first.**
- Input: add the invoice with the id 2026-12-07 (2026-12-20, 500.00), and another customer's 2026-11-03 (2026-11-20, 200.00). Split the first into 2026-12-07-A (200.00) and 2026-12-07-B (300.00). Search for 200.00 with the reference `2026-12-07`.
- Right answer: 2026-12-07-A first. README.md allows such an id, and says of a split invoice that "a reference that quotes it mentions both".
- What it did: it suggested 2026-11-03 first, and then 2026-12-07-A, both with doubt 2, just as it does with no reference.
- Likewise, with 7001-1043 split, `7001-1043` gives 7001-1041 (2026-11-20, 200.00) before 7001-1043-A, both with doubt 6. With the ids INV-1041 and INV-1043, the part comes first with doubt 3, and the other has 8.

### For the owner to decide

README.md or NOTES.md gives most of these as deliberate, but each could hurt. I saw them all.
- **A spelled-out date can hide the true match from a first pass.** With 26-1043 (2026-12-20) and another customer's 27-1050 (2027-01-20), each 200.00, `paid 5 Jan 27` gives 27-1050 doubt 0 and 26-1043 doubt 5. A `max_doubt` of 3 shows only the later invoice, and says `too_doubtful`.
- **So can a list that looks like a date.** `10/11/27` for exactly INV-1010, INV-1011 and INV-1027, with INV-1020 open too, gets no suggestion with a `max_doubt` of 5.
- **A confirmation's fee has no bound.** A payment of 1.00 with no `max_fee` settled an invoice of 1.00 and another customer's later one of 9,000.00, with a fee of 9,000.00.
- **A tie can be `outranked`,** though README.md says that it takes a better match. P1 has the ticket's INV-1041 and INV-1042, with doubt 2 and a `max_suggestions` of 2. Adding INV-1040 (2026-11-20, 300.00), also with doubt 2, withdraws INV-1042. A full search may also withdraw a suggestion and at once send it again under a new number.
- **A rise in doubt can cost a suggestion its place in a full search,** though the ticket says that none is withdrawn just for that. With INV-1041 and INV-1002, each recent and 300.00, the reference `41`, a `max_doubt` of 3 and a `max_suggestions` of 1, INV-1041 is suggested. Adding INV-1141, INV-1241 and INV-1341, each 990.00, makes no new match, but INV-1002 then outranks it.

### What I tried, on the built server
- About 8,000 random conversations of two connections that add, remove, search, confirm, undo and cancel, against a brute-force model written from README.md. The doubts, order, numbering, statuses and standing suggestions all agreed, with and without `max_doubt`.
- Twelve connections racing to confirm and undo, with five kills and restarts and 10,000 confirmations. Nothing that was reported was lost, no document was settled twice, and no `undone` came twice.
- A second server on a link to the same data, and a journal that was cut short. It refused to start on either.
- A stranger, another accountant's history, a half-closed connection, broken JSON, 16 odd values of `max_doubt`, the years 0000 and 9999, and the history's order with NULs and other scripts in ids.
- 1,000 searches with a fee and a `max_doubt` of 7, over 10,000 invoices with no payer given. They took 5 s, and 6 s to end again after one confirmation. Confirming all the rest took 18 s.

### What's called proved
In a scratch copy, I made a search skip announcing its second suggestion, drop an outranked one silently, and say `too_doubtful` in place of `gave_up` if it had a `max_doubt`. All 194 claims were still proved. So the proofs cover what a search holds, and not that it announces all of it, or that `too_doubtful` means that all within the limit was sent. The program itself did none of those things.

## 2027-01-08, at df7b238

A second look at the same code, where the review above didn't go. Three more bugs: one in reading references, and two in how long searches and confirmations wait. I found no lost data, wrong sum or panic.

Payments are dated 2027-01-05, and documents are Globex's and dated 2026-12-20, unless it says otherwise.

### Bugs

**1. An id that's quoted without its `INV-` points to other invoices, even later ones.**
- Input: INV-2026-0003 (200.00) is settled, and another customer's INV-2027-0003 (2027-01-20, 200.00) is open. Search for 200.00 with the reference `Invoice 2026-0003`, as when an invoice is paid twice.
- Right answer: `no_match`, as with `INV-2026-0003`. Rule 9 in NOTES.md forbids a later document that only shares a part with the quoted id. README.md has an unknown id read as numbers, but that limit is for ids that the client never added, and this one was added.
- What it did: it suggested INV-2027-0003 with doubt 0, and said `unique`. Likewise, `Invoice 26-1043` for an open INV-26-1043 lets in a later INV-27-1043.
- The quoted invoice can also lose first place. With INV-26-41 (100.00), INV-26-42 (200.00) and INV-26-43 (300.00), 300.00 with `Invoice 26-43` gives the first two together with doubt 3, and then INV-26-43 with doubt 6. INV-7001-1041 to INV-7001-1043 do the same. Without `INV-` in the ids, the quoted one is first with doubt 0.
- With INV-2026-0003 (2026-01-10) and INV-2027-0003 (2027-01-02) both open for 200.00, `Invoice 2027-0003` puts INV-2026-0003 first.

**2. While one connection keeps changing a book, a busy connection's searches get no turn at all.**
- Input: a client has the invoices 1 to 4500, nine to a customer, for 50.00 to 9,000.00. One connection has 500 searches open, one for each customer's nine, with the payer given. Each reference is a remittance advice of about 530 bytes, with nine parts like `4492 of 20.12.2026 net 4,295.20 VAT 859.04 total 5,154.24`. All are `unique`. A second connection then adds an invoice for a new customer every 0.2 s, for two minutes. Meanwhile the first searches for a payment of another client, which has one invoice, quoted exactly.
- Right answer: that suggestion within a few seconds. Catching up with a change takes 0.7 s here, and README.md says that new searches then go first (see also rule 5).
- What it did: it sent `ok` after 2 s, and then no suggestion for 120 s, until the adding stopped. With no adding, it's immediate.
- It was the same with 999 such searches and an invoice every 0.5 s, and with 600 searches whose references are just nine UUID ids. It didn't happen with 999 such searches and ids like INV-4492.

**3. Confirming a statement takes minutes, though every search has already finished.**
- Input: the 500 searches of bug 2, with no second connection adding. Send the 500 confirmations without waiting. No two share a customer, so none changes another's suggestion.
- Right answer: seconds. Opening and finishing all 500 searches took 0.7 s. README.md warns of a slow catching up only when thousands of later-dated documents arrive at once.
- What it did: it took 215 s. With 999 searches, which finished in 2.3 s, it had confirmed 687 when I stopped it after 15 minutes. With 999 and ids like INV-4492 it took 112 s.

### For the owner to decide

The rules in README.md and NOTES.md allow these, or say nothing of them, but each could hurt. I saw them all.
- **Last year's number offers this year's invoice.** If 2026-003 was never added, `2026-003` gives another customer's later 2027-003 with doubt 0. By README.md's words, its form gives that id away. It's only NOTES.md's line on a document's own year that takes the protection from this common numbering.
- **An amount or an order number is read as an invoice's number.** With INV-1001 to INV-2000 open, each for its own customer, an exact payment with `INV-1041 PO 1766 EUR 1250.00` gets nothing under a `max_doubt` of 3. With INV-1041 and another customer's later INV-1250, each 1,250.00, `EUR 1250.00` shows only the later one under that limit, with doubt 0.
- **A client that numbers from 1 loses the rule on dates,** since its long-settled ids take all three numbers. With 1 to 100 settled and 101 to 130 open, each for its own customer, `paid 08.01.27` on 2027-01-08 gives 127 doubt 2, and 115, for the same amount, doubt 5.
- **A range quotes only its two ends.** With INV-1041 to INV-1045 for 1.00 to 5.00, 10.00 with `INV-1041 to INV-1044` gives INV-1041, INV-1044 and INV-1045 first.
- **One day's invoices are consecutive by the bytes of their ids.** With INV-996 to INV-1003 on one day, paying the first six has doubt 12. With INV-1996 to INV-2003, it has 3.
- **A mistyped payer or client is a plain `no_match`,** as with the payer `GLOBEX` and a reference that quotes Globex's invoice exactly.
- **Two limits aren't in README.md.** A customer's name may have only 64 bytes, which refuses `Общество с ограниченной ответственностью Ромашка`. And a line that takes over 30 s to arrive drops the connection, as 10,000 invoices did at 20 KB/s.

### What I tried, on the built server
- Data written by a22a1e6 and 152ff5d, with two accountants and 1,800 confirmations, opened by today's release after seven kills in its first 0.3 s. Every confirmation was there, and those that I undid were freed.
- Writes that fail and then work again, and a data folder that's removed or replaced while in use. Every `ok` and `unavailable` was true, and no change was accepted once the folder had gone.
- A million documents, 990,000 of them settled. The quota held, the server used about 150 MB, and it restarted in 2.5 s.
- 150 searches over 10,000 invoices, too many to have room at once, with ten confirmations among them. Each that was still open ended with the same suggestions and status as a new search alone.
- A connection over its 1 GiB, which was dropped alone, and one that was idle for 130 s and still heard of a new invoice.
- Searches that give up on 10,000 documents, which took up to 4.5 s, against README.md's "a second or two".
- About 35 odd requests, such as amounts with a point, repeated and misplaced fields, bad UTF-8, deep nesting, and ids that grow when they're normalized.

As the issue asked, I didn't check what README.md calls proved.
