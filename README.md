# Which Invoices Were Paid

A business often gets one lump payment for several invoices, sometimes less a credit note or a bank's fee. Its accountant then has to work out which invoices were paid. This server does that search for her.

Her software connects over TCP, adds each client's invoices and credit notes, and opens a search for each payment. The server suggests the combinations that add up to the payment, with the obvious ones first, going by the amounts, the dates and the reference that the payer typed. When she confirms one, its invoices are taken out of every other search, on any connection. A confirmation can be undone, and stays on record either way.

The next two sections are all that you need to try it and to know what to trust. After them come [the protocol](#the-protocol), [how matches are ranked](#whats-plausible-and-whats-obvious), [the limits](#limits) and [the files](#the-files), and then the fine points of [references](#fine-points-of-references) and [waits](#fine-points-of-waits).

## Running it

Build the server and start it. It's ready when it prints `listening on 127.0.0.1:7400`, and Ctrl-C stops it.

```bash
stet build
TOKENS=ann:0123456789abcdef tmp/main --listen 127.0.0.1:7400 --data data
```

Then paste this into another bash. It signs in as the accountant Ann, and adds two invoices and a credit note that her client Acme sent to its customer Globex. It searches for two payments, and confirms the first. Amounts are in cents.

```bash
exec 3<> /dev/tcp/127.0.0.1/7400
say() { echo "$1" >&3; timeout 0.5 cat <&3; }
say '{"type":"hello","token":"0123456789abcdef"}'
say '{"type":"add","client":"acme","documents":[{"id":"INV-1041","customer":"Globex","date":"2027-01-04","cents":70000},{"id":"INV-1042","customer":"Globex","date":"2027-01-11","cents":50000},{"id":"CN-7","kind":"credit_note","customer":"Globex","date":"2027-01-12","cents":20000}]}'
say '{"type":"search","client":"acme","payment":{"id":"P1","date":"2027-02-01","cents":98500,"reference":"inv 1041/42","max_fee":2500}}'
say '{"type":"search","client":"acme","payment":{"id":"P2","date":"2027-02-02","cents":70000}}'
say '{"type":"confirm","client":"acme","payment_id":"P1","documents":["INV-1041","INV-1042","CN-7"],"fee":1500}'
```

With a new data folder, it prints:

```json
{"type":"ok"}
{"type":"ok"}
{"type":"ok"}
{"type":"suggestion","client":"acme","payment_id":"P1","number":1,"doubt":6,"documents":[{"id":"CN-7","cents":-20000},{"id":"INV-1041","cents":70000},{"id":"INV-1042","cents":50000}],"fee":1500,"paid":98500}
{"type":"status","client":"acme","payment_id":"P1","status":"unique"}
{"type":"ok"}
{"type":"suggestion","client":"acme","payment_id":"P2","number":1,"doubt":2,"documents":[{"id":"INV-1041","cents":70000}],"fee":0,"paid":70000}
{"type":"status","client":"acme","payment_id":"P2","status":"unique"}
{"type":"settled","client":"acme","payment_id":"P1","confirmation":1,"documents":[{"id":"CN-7","cents":-20000},{"id":"INV-1041","cents":70000},{"id":"INV-1042","cents":50000}],"fee":1500,"paid":98500}
{"type":"withdrawn","client":"acme","payment_id":"P2","number":1,"reason":"document_gone"}
{"type":"status","client":"acme","payment_id":"P2","status":"no_match"}
{"type":"ok"}
```

P1's 985.00 can only be both invoices, less the credit note and a fee of 15.00. P2's 700.00 fits INV-1041 alone. Confirming P1 settles that invoice, so P2's suggestion is withdrawn.

For real use, list each accountant in `TOKENS`, with commas between them, and give her a token of at least 16 random bytes. There's no TLS, so use a tunnel or a proxy to reach the server from another machine.

Documents and confirmations are saved in the data folder, under the accountant's name. Searches last as long as their connection. Data from before confirmations were numbered still opens, but that older release can't open it afterward, so take a backup first.

## What's proved, and what's only tested

In short, it's proved that every suggestion adds up to the cent, that no invoice is settled twice, and that a match is called unique only when its search has finished and found no other. How obvious a match is, how a reference is read and how long anything takes are only tested. These commands check it all:

    stet prove --thorough
    stet test --thorough --scripts

The exact rules below use a few terms:
- A *document* is an invoice or a credit note, and a client's *book* has all its documents and confirmations.
- A confirmation *stands* until it's undone. A document is *settled* if it's in one that stands, and is otherwise *open*.
- A document is *plausible* for a payment unless the payer or the dates rule it out. A match's *doubt* is lower the more obvious it is.
- A connection *catches up* by telling its searches how the books have changed.

### Proved

These hold for searches:
- Every suggestion that a search makes adds up to its payment, to the cent, with a fee that isn't negative and no document listed twice. Its documents are plausible, and of one customer.
- A search says `unique` only if it has finished with exactly one suggestion standing, and not by reaching a limit. A finished search has every plausible combination of the documents that were open when its connection last caught up, so there's no other match among them.
- A search makes no suggestion that's over its `max_doubt`. Each time it begins, it finds matches in order of doubt. If it finds one over the limit that it isn't already showing, it stops as `too_doubtful`. A search with no limit never does.
- If all of a reference's words are read as ids or short forms of the client's open or settled documents, a document that's dated after the payment is plausible only if it has one of them.

These hold for the books:
- A confirmation succeeds only if its payment and all its documents are unsettled, and leaves them all settled and the others as they were. It's saved with the payment's next number, its amount and date, and those documents' amounts.
- An `add` that succeeds leaves all its documents in the book.
- No request removes or alters a confirmation, except that it may be undone once. A settled document changes only by being freed, when its payment's confirmation is undone. The standing confirmations have exactly the settled documents, and no document or payment is in two.
- An undo that succeeds frees the payment and documents of the confirmation that it names, with that reason, and touches no other. If that one is already undone, it succeeds and changes nothing. It's `not_found` just when that one was never made.

These hold for connections:
- A connection catches up with the books before it opens a search or works on one. Then no suggestion that stands has a document that was settled or removed by the time that began. No suggestion is made with a document that's settled or removed in the latest books, however far behind the connection is.
- Catching up keeps exactly the suggestions whose documents are all still open and plausible. It reports each of the others as withdrawn, for the right reason, and each new status, or else that the search has ended.
- A payment is only reported as settled if a confirmation with its amount and date is saved under its id, and with that one's number and documents. If the amount or the date differs, catching up reports just the conflict. Either way the search is closed, even if the confirmation has been undone by then, and suggests nothing more.
- If a settlement that a connection reported is undone, catching up reports that, with the saved reason. It reports no other undoing.
- A connection's requests change only the books of the accountant who signed in on it. Its searches are given only her documents, and its references are read against only her ids.

### Where those proofs stop

- They rely on Stet's store to run changes one at a time, to keep its indexes right, and to show a connection the saved books in order. They cover the books that requests can make from an empty server. The rules on settlements are also checked before each change is saved, and so is that searches can notice the change.
- Each step is proved alone: opening a search, working on it, closing it, catching up and anyone's change. That the connection joins those steps up, hands them a request's fields as they were sent, wakes when a book changes, and sends all that they report is only tested.
- `unique` and "every plausible combination" are proved of the suggestions that a search holds. That it reports each new one, and the withdrawal of one whose place is needed, is only tested.
- The claims on whose books are used name each function that reads or changes them today. A new one has to be added to them.
- Whether a document that's dated after the payment is plausible depends on how the reference is read and what an id's short forms are, which is only tested.

### Only tested

- Each combination's doubt is the one in the table below, no suggestion's fee is over `max_fee`, and every search ends. The matches are compared with brute force on small books, and with a count on larger ones, up to the largest amounts.
- A new search with `max_doubt` sends just what it would have sent within that limit without it, in the same order. A search gets its request's limit and keeps it. As the books change, it suggests what comes within the limit, and says whether there's more.
- A `too_doubtful` search has sent all that's within its limit, and a `too_doubtful` or `too_many` one really has another match.
- Each connection shows just the open matches as several confirm, undo, add and remove at once.
- An `undone` isn't sent twice, and comes before a later `settled` with its payment or documents.
- A `history` lists the confirmations that fit its filters, in order, and shows one moment.
- No reply or refusal depends on another accountant's books. Random conversations have to get the same bytes as on an empty server. How long a reply takes isn't hidden.
- A good confirmation or undo is accepted, and survives crashes, power failures and full disks. The quotas hold, and older data opens.
- A quoted match comes first, and quoting one id mentions no other. Random books in nine styles of numbering have to give the same answers as with plain ids. The same books are quoted by short forms, which have to mention just the documents that a model says have them.
- A date mentions no document. Random references with dates and near misses have to give the same matches and doubts as with a plain word for each date.
- A year or a customer's number that fits every id doesn't push back the obvious match.
- An easy search isn't held up by hard ones, also just after a change or when they fill the memory. The runs at the limits hold up no other connection for 3 s.
- A statement's confirmations take seconds, and searches keep getting turns however often the books change.
- After any changes, an open search reads its reference as a new one would.
- A long history doesn't slow confirming or searching.
- The rest of reading references, the JSON and signing in work as this page says.

## The protocol

Each line is one JSON object, and amounts are whole cents. Every request but `hello` names a `client`. Requests may be sent without waiting, and each gets one `ok` or `error`, in order. An error has a `code` and a `message` (src/refusal.stet lists the codes), and changes nothing.

| Request | Fields | What it does |
|-|-|-|
| `hello` | `token` | It signs in. The connection is closed if it begins in any other way. |
| `add` | `documents`, each with `id`, `customer`, `date`, `cents` and optionally `"kind":"credit_note"` | It adds invoices and credit notes. Use the printed number as the id, since that's what payers quote. |
| `remove` | `documents`, a list of ids | It removes open documents. To correct one, remove it and add it again. |
| `search` | `payment`, with `id`, `date`, `cents` and optionally `reference`, `customer` and `max_fee` (0). Optionally `max_suggestions` (20) and `max_doubt` (no limit) | It opens a search. If the payment is already settled, it sends `settled` instead. If its id was settled with another amount or date, that's an error with the code `conflict`. |
| `cancel` | `payment_id` | It closes a search. |
| `confirm` | `payment_id`, `documents` as a list of ids, and optionally `fee` (0) | It settles an open search's payment. Any of the client's open documents will do if they add up, whatever their customers and dates, so a payment can be matched by hand. |
| `undo` | `payment_id`, `confirmation`, and a `reason` of 1 to 200 bytes | It undoes that confirmation, so that its documents are open again and its payment's id may be used with any amount or date. It needs no search. If it's already undone, nothing changes, and if it was never made, that's `not_found`. |
| `history` | Optionally `from`, `to` and `document` | It sends a `record` for each confirmation, standing or undone, and then `ok`. |

These may arrive at any time. Each has a `client` and `payment_id`.

| Message | Fields | Meaning |
|-|-|-|
| `suggestion` | `number`, `doubt`, `documents`, `fee`, `paid` | The documents' cents, less the fee, are what was paid. A credit note's are negative. |
| `withdrawn` | `number`, `reason` | One of its documents was settled or removed (`document_gone`), or another match needed its place in a full search (`outranked`). It's also `outranked` if it has a document that's dated after the payment, and the reference turns out to mean another. |
| `status` | `status` | The search's status has changed. |
| `settled` | `confirmation`, `documents`, `fee`, `paid` | The payment is settled, with this search's amount and date. Its search is closed, and all its suggestions are void. A payment id's confirmations are numbered from 1, and no number is used again. |
| `conflict` | | The payment's id was settled with another amount or date, so this payment isn't settled. It arrives when `settled` would have. The search is closed and all its suggestions are void, with no `withdrawn` or `status`. |
| `undone` | `confirmation`, `reason` | That confirmation was undone. It's sent once to each connection that was sent `settled` for it, before any later `suggestion` or `settled` with that payment or those documents. It opens no search. |

A confirmation *stands* until it's undone, and *settled* means by one that stands. A search that's open when its payment's id is confirmed always ends, however soon that's undone. It gets `settled` and then `undone`, or else `conflict`.

A search begins as `searching`. Once it has tried every plausible combination it's `unique`, `ambiguous` or `no_match`. If it stops sooner it's `too_many` (there are more than `max_suggestions`), `too_doubtful` (there's another, but it's over `max_doubt`) or `gave_up` (after a second or two of work). It stays open either way, and its status follows the books: a confirmation can make it `unique`, and a new invoice can send it back to `searching`.

If a connection drops before a reply, the change may or may not have been saved. It's safe to repeat `add`, `remove` and `undo`. After a `confirm`, open the search again to see whether the payment was settled. If that's still being saved, `settled` follows when it is.

### Only the likely matches

    {"type":"search","client":"acme","payment":{"id":"P1","date":"2027-01-05","cents":30000,"max_fee":1000},"max_doubt":5}

With `max_doubt`, a whole number from 0 to 1,000, a search sends only the suggestions whose doubt is at most that. They're numbered with no gaps, and `max_suggestions` still caps how many stand. A match is suggested when a change to the books brings it within the limit, and a suggestion isn't withdrawn when its doubt rises, unless the search is full and a match within the limit needs its place. You can still confirm any documents that add up.

If the search has sent all that's within the limit and finds another match over it, it's `too_doubtful`, whether it has sent none, one or several. So `unique`, `ambiguous` and `no_match` still mean that nothing was left out. To tell which it is, the search looks past the limit, and may end as `gave_up` as any other may.

The limit belongs to that one search, and isn't saved. To see the rest, `cancel` and search again.

### The history

    {"type":"history","client":"acme","from":"2027-01-01","to":"2027-01-31","document":"INV-1041"}
    {"type":"record","client":"acme","payment_id":"P1","confirmation":1,"date":"2027-01-05","documents":[{"id":"INV-1041","cents":30000}],"fee":0,"paid":30000,"state":"undone","reason":"bounced"}
    {"type":"ok"}

A record's `state` is `standing` or `undone`, and only an undone one has a `reason`. Its `date` is the payment's, and its documents are as they were confirmed, even if one has since been removed or corrected.

A record has to fit all the filters that are given. `from` and `to` bound the payment's date, inclusively, and `from` after `to` is a `bad_request`. `document` keeps those that used that id. The order is by date, then by the bytes of the payment's id, then by number. The list shows one moment, however long it takes to send.

### Part payments

A document is always used whole. If 200.00 arrives for INV-1043, which is for 500.00, split the invoice:

    {"type":"remove","client":"acme","documents":["INV-1043"]}
    {"type":"add","client":"acme","documents":[{"id":"INV-1043-A","customer":"Globex","date":"2026-12-20","cents":20000},{"id":"INV-1043-B","customer":"Globex","date":"2026-12-20","cents":30000}]}

The payment's search then suggests INV-1043-A, and INV-1043-B stays open for the rest. The invoice's id is a short form of both (see "Reading a reference"), so a reference that quotes it mentions both. If the invoice is settled, `undo` that first. Don't confirm between the `remove` and the `add` (see "Unknown and removed ids").

## What's plausible, and what's obvious

A plausible combination has open documents of one customer, who is the payer if that's known, and a fee from 0 to `max_fee`. Each search sets that, and the default is no fee. None is dated after the payment, unless the reference has its id, a short form of that, or its number. Combinations are sent in order of `doubt`, which adds up these:

| For | Doubt |
|-|-|
| Each document that's left out, though the reference has its id (`inv 1041`) | 4 |
| The same, if the reference has its number (`1041`) or a short form of its id | 3 |
| The same, if the reference has the number's end or start (`41`, `104`) | 1 |
| Each document that's put in without being mentioned | 2, or 3 if it's over 90 days old |
| The same, if a common word fits it (see "Common words") | 1 |
| A fee | 4 |

A run of documents that are consecutive by date, such as a month's statement, gets at most 3 for all that it puts in. That goes for the run from each document that comes closest to the payment. One day's documents are consecutive by the bytes of their ids, so INV-1000 comes before INV-999.

## Limits

An amount may be up to 10^13 cents. An id or a customer's name may have 64 bytes, which is only 32 Cyrillic letters, and a reference may have 1,000. A line may have 1 MiB (1 KiB for `hello`), and one that takes over 30 s to arrive drops the connection.

A client may have 10,000 open documents, and an accountant 10,000 clients and a million documents, counting settled ones. Her undone confirmations may have a million documents between them. An `undo` that would pass that, or leave too many open, is `over_quota`. A connection may have 1,000 searches of up to 1,000 suggestions, and is dropped if they take over 1 GiB or it stops reading for a minute.

A payment's `customer` is compared byte for byte. So a mistyped payer, such as `GLOBEX` for Globex, is a plain `no_match`, even if the reference quotes an invoice. A reference can mislead too (see "Where a reference misleads").

`max_fee` bounds only the fees that are suggested. A confirmation may have any fee that makes it add up.

A search is *full* when it shows `max_suggestions`. If a change then makes it begin again, a suggestion may be `outranked` by a match that only ties with it, or once its own doubt has risen.

Only each connection's share of the server is limited, and not an accountant's, since whoever runs it chooses who gets a token. With many connections she can fill the memory, and connections are then dropped. With 10,000 contrived ids of 30 numbers each, one turn of hers can hold everyone up for seconds.

A history has no limit on its length. With a `document`, it still reads every confirmation between its dates. The connection's own searches wait while it's sent, and the server keeps the books as they were until it has all been read.

Each client has one currency. Give a client a second name for a second currency.

## The files

SPEC.md is the owner's brief. NOTES.md has the rules that must always hold, and the small ones that this page leaves out. package.stet limits what the program may access. `stet accept` records the saved types in saved/, and `stet prove` keeps slow proofs in proofs/.

These are the modules in src/, from the outside in:
- **main** starts the server, **talk** runs each connection, **protocol** has the messages, and **refusal** has the errors' codes.
- **desk** holds one connection's searches, and has three more parts. **turns** chooses which search works next. **catching_up** follows the undoings and the changes to the books. **desk_rules** says what all that guarantees.
- **rereading** decides which references have to be read again after a change.
- **state** has the saved books, and the rules for changing them.
- **search** keeps one payment's suggestions and status. **effort** counts its work, which gives it its place in line.
- **finder** produces a payment's matches in order, from **subsets** and **runs**. **clues** says which documents are plausible, and supplies the doubts.
- **reference** finds the documents that a reference mentions. It uses **words** to split the text, **forms** to spell ids and short forms, and **dates** to take the dates out. **lookup** makes the keys by which **state** finds the ids that a reference may spell.
- **combination** and **documents** have the types that they all share.
- **proofs/** has the longer proofs, each under its module's name.

The tests are in three places:
- Each module's own are beside it, in a .tests file. **quoting.tests** spans several modules. They share the values in **samples.tests**, the brute force in **model.tests** and the accountant's view in **screen.tests**.
- **main.tests** and **scenes/**, in src/, run the whole server on a simulated network, disk and clock. main.tests has their set-up, scenes/requests.tests builds their requests, and scenes/wire.tests sends those and reads the replies.
- The scripts in test/ run the built server. **load.py** and **doubt.py** take it to its limits, **statement.py** times a bank statement, **record.py** makes a long history, **upgrade.py** opens the old data in test/saved/, and **restart.sh** kills and restarts it. The Python scripts share **harness.py**.

## Fine points of references

### Reading a reference

A reference is read from the left, and at each place **the longest of the client's ids wins**, whether its document is open or settled. Those words then mention no other document. So `26-1043` says nothing of 26-1041 or 27-1043, `1041-1` nothing of 1041, and `1041` nothing of 1041-1. If the client has INV-1041, then `INV-1041` says nothing of CN-1041, INV-2025-1041 or INV-10410. Numbers and their ends and starts are looked for in the words that are left, such as the `44` of `26-1042/44`. A settled document's id that's a bare number may still be such an end.

An id's **short forms** are the id without the letters before its first number, without a single last letter that follows a number, or without both. So INV-26-43-A has `26-43-A`, `INV-26-43` and `26-43`.
- They're read as ids are, open or settled, also in the rule on dates. The longest wins, and those words mention no other document. Where a full id takes the same words, only it counts.
- A short form counts as one word, which is the number of each document that has that form. So leaving one out costs 3, and the word may be common.
- A number on its own, such as `1043` or `2643`, is never a short form.

If a reference is just the ids or short forms of some of a customer's open documents, each fitting only one, and they add up to the payment exactly, that match comes first. The limit is where they can be read in another way, which goes for short forms too:
- An id and what follows it may spell a longer one. If the client has 1041-1 or INV-1041-1, then `1041 1` is that, and not 1041 and 1.
- Ids with the very same letters and numbers, such as A-1 and a1, are quoted together. Those that differ in leading zeros or in how their digits are split, such as 1041, 01041 and 104-1, are told apart only if one is typed exactly.
- An id with no letter or digit can't be quoted.

### Common words

A word is *common* if it fits more than three plausible documents, as the 26 of `paid 28 Dec 26` fits 26-1041 and all the rest. It may mean all of a customer's documents that it fits, or none of them, and a combination gets the lower of those two doubts. It doesn't count against other customers. If it fits over half of the plausible documents, putting one in has the usual doubt of 2 or 3.

### Unknown and removed ids

An id that the client hasn't added, or has removed, can only be told by its form. `26-1099` doesn't mention 26-1041, since they differ in just one number, which has the same length in both and at least three digits. That isn't tried on ids whose numbers are all of one length, such as 7001-1041, where it would hide a list of numbers. Nor does the form give an id away where its only other number is its year, so `2026-003` mentions a 2027-003 that's dated in 2027. Any other unknown id, unless it looks like a date, is read as numbers, and mentions the documents that have them.

A removed id counts as one that was never added. So between a split's `remove` and its `add`, a search that quotes it may offer a later invoice that only shares one of its numbers. That's withdrawn once the parts are there, so don't confirm in between. An id that's just a number, such as 1043, is no short form of its parts, and goes on mentioning every document with that number.

### Dates in a reference

**A date mentions no document.** It's read as a word that fits none, so it quotes no id, is nobody's number, end or start, and lets in no later document. The words on its two sides don't join to spell an id.
- A date is three numbers joined twice by the same mark, which is `.`, `-` or `/`, with no spaces, and with no fourth number joined on by that mark at either end.
- They have to make a real day, at most 366 days before or after the payment's date, as day, month, year (`08.01.27`), as month, day, year (`12/30/26`), or as a four-digit year, month, day (`2027-01-08`). A day or a month has one or two digits. A year has four, or two that mean 20 and those two.
- If reading the client's ids and short forms takes all three numbers, they aren't a date. So `2026-12-16` quotes a document with that id, or else mentions 2026-12-16-A.

Anything else is read as numbers, including `08 01 27` and `8 Jan 27`. The limit is that a list that looks just like a date is taken for one. On a payment in January 2027, `10/11/27` says nothing of INV-1010, INV-1011 or INV-1027.

### Where a reference misleads

- An amount or an order number is read as a number like any other. So `EUR 1250.00` or `PO 1250` mentions INV-1250, even if that's dated after the payment.
- A range quotes only its ends, so `INV-1041 to INV-1044` says nothing of INV-1042 or INV-1043.
- A client that numbers its documents from 1 can lose the rule on dates. If it has 1, 8 and 27, even settled ones, then `08.01.27` is those three ids, and its 27 may also be the end of 127.

## Fine points of waits

All searches share one core. On a connection, the one that has done the least goes next. When a change sends them back to the start, new searches go first, and then those that were easiest. So that repeated changes shut none out, every second turn goes to a search that its book's last change didn't send back, or else to the one that has done the least since it was opened. A search that needs more than its first turn (about a millisecond, after gathering its documents) shares the time with the hard ones. If it also has over 500 plausible documents, and the running ones have 500,000 between them, it waits for room until one of those has done 16 times as much work. That one is then put aside, and begins again later.

A connection catches up with the changes so far, and then its searches get their turns, even if the books have changed again. These waits remain:
- Catching up usually takes milliseconds, for each connection that has searches for that client. With 10,000 open documents and 1,000 searches, confirming them all takes about 6 s.
- A reference is read again if it spells an id that was added, removed or freed, or if over 100 were at once. With 500 long remittance advices, that takes up to a second.
- Catching up takes seconds if a connection has 1,000 searches and thousands of later-dated documents arrive at once, or half a minute with the longest references. It can take twice that if they're already there, and a change gives every reference a new meaning. Other connections carry on meanwhile.
- If such slow changes keep coming, a new search waits for the connection to catch up about four times before its first turn.
- Each new plausible document sends a search back to the start, and with no payer given that's any customer's. It keeps its suggestions and still gets turns, but it's `searching` until it gets to the end between two such changes.
