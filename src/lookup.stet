// The keys of the index that finds which of a client's ids a reference may spell.
import ./forms { short_forms }
import ./words { words_of }

// The words of a text, without any zeros. However a reference spells an id, those words' pieces
// join to make the same text as the id's do, so that's what an id is looked up by.
pub fn lookup_pieces(text: Str) -> List<Text> { pieces_of(words_of(text)) }

fn pieces_of(words: [Text]) -> List<Text> {
  words.map(word => word.replace("0", "")).filter(piece => not piece.is_empty())
}

// One way to quote an id. `spelling` is its pieces, joined. `form` is `full_id`, or else a short
// form's words.
pub data LookupKey { spelling: Text, form: Text }

// No short form is empty, so the index has a spelling's full ids before its short forms.
// `State.spelled` relies on that order.
pub const full_id = ""

pub fn lookup_keys(id: Str) -> List<LookupKey> {
  parts = words_of(id)
  var keys: List<LookupKey> = [LookupKey { spelling: pieces_of(parts).join(""), form: full_id }]
  for form in short_forms(parts) {
    keys.push(LookupKey { spelling: pieces_of(form).join(""), form: form.join(" ") })
  }

  keys
}
