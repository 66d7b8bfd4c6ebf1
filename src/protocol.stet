// What goes over the wire: one JSON object on each line, whose "type" says what it is.
import json { Json }
import ./documents { Document, Id }
import ./refusal { Refusal }

pub type Request = hello(Hello) | add(Add)

pub data Hello { token: Text }
pub data Add { client: Id, documents: List<Document> }

pub Request is Json { tag = :member("type") }

// Each request gets one `ok` or `error`, in order.
pub type Message = ok | error(Refusal)

pub Message is Json { tag = :member("type") }

pub fn parse(line: [u8]) -> Request {
  json.decode_strict<Request>(line) catch e { fail Refusal(:bad_request, "{e}") }
}

pub fn encode(messages: [Message]) -> Text {
  messages.map(message => "{json.encode(message)}\n").join("")
}
