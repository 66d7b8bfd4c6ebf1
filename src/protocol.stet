// What goes over the wire: one JSON object on each line, whose "type" says what it is.
import format { Flat }
import json { Json }
import time
import ./combination { Combination }
import ./desk { Notice, SearchName }
import ./documents { Document, Fee, Id, Payment, UndoReason }
import ./refusal { Refusal }
import ./search { DoubtLimit, Reason, Status, SuggestionLimit }
import ./state { ConfirmationName, Record }

pub type Request =
  | hello(Hello)
  | add(Add)
  | remove(Remove)
  | search(OpenSearch)
  | cancel(SearchName)
  | confirm(Confirm)
  | undo(Undo)
  | history(History)

pub data Hello { token: Text }
pub data Add { client: Id, documents: List<Document> }
pub data Remove { client: Id, documents: List<Id> }
pub data Confirm { client: Id, payment_id: Id, documents: List<Id>, fee: Fee = 0 }
pub data Undo { name: Flat<ConfirmationName>, reason: UndoReason }

pub data OpenSearch {
  client: Id,
  payment: Payment,
  max_suggestions: SuggestionLimit = 20,
  max_doubt: DoubtLimit? = none,
}

pub OpenSearch is Json { null_is_none = false }

pub data History {
  client: Id,
  from: time.Date? = none,
  to: time.Date? = none,
  document: Id? = none,
}
  where from is not some(first) or to is not some(last) or first <= last,
    "can't have `from` after `to`"

pub Request is Json { tag = :member("type") }

// Each request gets one `ok` or `error`, in order, and a history's records come before its `ok`.
// The others may come at any time.
pub type Message =
  | ok
  | error(Refusal)
  | record(Recorded)
  | suggestion(Suggested)
  | withdrawn(Withdrawn)
  | status(NewStatus)
  | settled(Settled)
  | conflict(SearchName)
  | undone(Undo)

pub type Standing = standing | undone

pub data Recorded {
  name: Flat<ConfirmationName>,
  date: time.Date,
  combination: Flat<Combination>,
  state: Standing,
  reason: UndoReason?,
}

pub data Suggested {
  name: Flat<SearchName>,
  number: Int,
  doubt: Int,
  combination: Flat<Combination>,
}

pub data Withdrawn { name: Flat<SearchName>, number: Int, reason: Reason }
pub data NewStatus { name: Flat<SearchName>, status: Status }

pub data Settled { name: Flat<ConfirmationName>, combination: Flat<Combination> }

pub Message is Json { tag = :member("type") }

pub fn message_for(notice: Notice) -> Message {
  match notice {
    :progress(name, :suggested(it)) => :suggestion(Suggested {
      name: Flat(name),
      number: it.number,
      doubt: it.doubt,
      combination: Flat(it.combination),
    })
    :progress(name, :withdrawn(number, reason)) =>
      :withdrawn(Withdrawn { name: Flat(name), number, reason })
    :progress(name, :status(status)) => :status(NewStatus { name: Flat(name), status })
    :settled(name, combination) =>
      :settled(Settled { name: Flat(name), combination: Flat(combination) })
    :conflict(name) => :conflict(name)
    :undone(it) => :undone(Undo { name: Flat(it.name), reason: it.reason })
  }
}

pub fn record_message(record: Record) -> Message {
  :record(Recorded {
    name: Flat(record.name),
    date: record.confirmation.paid_on,
    combination: Flat(record.confirmation.combination),
    state: if record.confirmation.stands() { :standing } else { :undone },
    reason: record.reason,
  })
}

pub fn parse(line: [u8]) -> Request {
  json.decode_strict<Request>(line) catch e { fail Refusal(:bad_request, "{e}") }
}

pub fn encode(messages: [Message]) -> Text {
  messages.map(message => "{json.encode(message)}\n").join("")
}
