// The requests that the scenes send, written from README.md and not with the server's own types.
import json

pub fn hello(token: Str) -> Text {
  json.object().put("type", "hello").put("token", token).finish()
}

pub fn request_of(kind: Str, client: Str = "acme") -> json.Writer {
  json.object().put("type", kind).put("client", client)
}

// A document as it's sent. Unlike a Document, it can have values that the server refuses.
pub data Billed is json.Json {
  id: Text,
  kind: Text? = none,
  customer: Text,
  date: Text,
  cents: Int,
}

pub fn billed(
  id: Str,
  cents: Int = 20_000,
  date: Str = "2026-12-20",
  customer: Str = "Globex",
) -> Billed {
  Billed { id, customer, date, cents }
}

pub fn add(documents: [Billed], client: Str = "acme") -> Text {
  request_of("add", client).put("documents", documents).finish()
}

data Paid is json.Json {
  id: Text,
  date: Text,
  cents: Int,
  reference: Text,
  customer: Text?,
  max_fee: Int?,
}

// A field that's none is left out.
pub fn search(
  id: Str,
  cents: Int,
  reference: Str = "",
  date: Str = "2027-01-05",
  customer: Text? = none,
  max_fee: Int? = none,
  max_suggestions: Int? = none,
  max_doubt: Int? = none,
  client: Str = "acme",
) -> Text {
  payment = Paid { id, date, cents, reference, customer, max_fee }
  var request = request_of("search", client).put("payment", payment)
  if max_suggestions is some(limit) { request = request.put("max_suggestions", limit) }
  if max_doubt is some(limit) { request = request.put("max_doubt", limit) }
  request.finish()
}

pub fn confirm(id: Str, documents: List<Text>, fee: Int? = none, client: Str = "acme") -> Text {
  var request = request_of("confirm", client).put("payment_id", id).put("documents", documents)
  if fee is some(cents) { request = request.put("fee", cents) }
  request.finish()
}

pub fn remove(ids: List<Text>) -> Text { request_of("remove").put("documents", ids).finish() }

pub fn cancel(id: Str) -> Text { request_of("cancel").put("payment_id", id).finish() }

pub fn undo(id: Str, number: Int, reason: Str = "bounced") -> Text {
  request_of("undo")
    .put("payment_id", id)
    .put("confirmation", number)
    .put("reason", reason)
    .finish()
}

pub fn history(filters: [(Str, Str)] = [], client: Str = "acme") -> Text {
  var request = request_of("history", client)
  for (name, value) in filters { request = request.put(name, value) }
  request.finish()
}

// ## Books that several scenes use

pub const a_b_and_c: List<Billed> = [billed("A", 100), billed("B", 200), billed("C", 300)]

pub const globex: List<Billed> = [
  billed("INV-1041", 30_000, "2026-12-01"),
  billed("INV-1042", 30_000, "2026-12-15"),
  billed("INV-1043", 50_000, "2026-12-20"),
  Billed { ..billed("CN-7", 5_000, "2026-12-21"), kind: "credit_note" },
]
