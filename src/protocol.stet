// What goes over the wire: one JSON object on each line, whose "type" says what it is.
import format { Flat }
import json { Json }
import ./combination { Combination }
import ./desk { Notice, SearchName }
import ./documents { Document, Id, Payment }
import ./refusal { Refusal }
import ./search { Reason, Status, SuggestionLimit }

pub type Request = hello(Hello) | add(Add) | search(OpenSearch) | cancel(SearchName)

pub data Hello { token: Text }
pub data Add { client: Id, documents: List<Document> }
pub data OpenSearch { client: Id, payment: Payment, max_suggestions: SuggestionLimit = 20 }

pub Request is Json { tag = :member("type") }

// Each request gets one `ok` or `error`, in order. The others are about searches, and may come at
// any time.
pub type Message =
  | ok
  | error(Refusal)
  | suggestion(Suggested)
  | withdrawn(Withdrawn)
  | status(NewStatus)

pub data Suggested {
  name: Flat<SearchName>,
  number: Int,
  doubt: Int,
  combination: Flat<Combination>,
}

pub data Withdrawn { name: Flat<SearchName>, number: Int, reason: Reason }
pub data NewStatus { name: Flat<SearchName>, status: Status }

pub Message is Json { tag = :member("type") }

pub fn message_for(notice: Notice) -> Message {
  name = Flat(notice.name)
  match notice.event {
    :suggested(it) => :suggestion(Suggested {
      name,
      number: it.number,
      doubt: it.doubt,
      combination: Flat(it.combination),
    })
    :withdrawn(number, reason) => :withdrawn(Withdrawn { name, number, reason })
    :status(status) => :status(NewStatus { name, status })
  }
}

pub fn parse(line: [u8]) -> Request {
  json.decode_strict<Request>(line) catch e { fail Refusal(:bad_request, "{e}") }
}

pub fn encode(messages: [Message]) -> Text {
  messages.map(message => "{json.encode(message)}\n").join("")
}
