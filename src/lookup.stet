// The keys of the index that finds which of a client's ids a reference may spell.
import ./forms { short_forms }
import ./words { words_of }

// The words of a text, without any zeros. However a reference spells an id, those words' pieces
// join to make the same text as the id's do, so that's what an id is looked up by.
pub fn lookup_pieces(text: Str) -> List<Text> { pieces_of(words_of(text)) }

fn pieces_of(words: [Text]) -> List<Text> {
  words.map(word => word.replace("0", "")).filter(piece => not piece.is_empty())
}

// One way to quote an id. `spelling` is its pieces, joined, and `short_form` is "" for the full id.
pub data LookupKey { spelling: Text, short_form: Text = "" }

pub fn lookup_keys(id: Str) -> List<LookupKey> {
  parts = words_of(id)
  var keys: List<LookupKey> = [LookupKey { spelling: pieces_of(parts).join("") }]
  for form in short_forms(parts) {
    keys.push(LookupKey { spelling: pieces_of(form).join(""), short_form: form.join(" ") })
  }

  keys
}
