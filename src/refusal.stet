// Why a request was refused. A refused request changes nothing.

pub type Code =
  | bad_request      // The line isn't a request, or one of its values is out of range.
  | unauthorized     // The first request wasn't `hello` with a good token.
  | not_found        // There's no such search, document or confirmation.
  | conflict         // The id is already in use for something different.
  | already_settled  // The payment, or one of the documents, has been settled.
  | does_not_add_up  // The documents less the fee aren't the payment, or one is listed twice.
  | over_quota       // There's no room for more.
  | unavailable      // The change couldn't be saved, and may be tried again.

pub data Refusal { code: Code, message: Text }

pub fn Refusal.new(code: Code, message: Str) -> Refusal { Refusal { code, message } }
