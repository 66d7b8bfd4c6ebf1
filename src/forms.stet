// The ways to quote an id, which are in full or by a short form, and the words that spell them.
import ./documents { Id }
import ./words { is_number, is_same_word, words_of }

pub fn from_first_number(parts: [Text]) -> [Text] {
  parts[(parts.find_where(part => is_number(part)) else parts.size)..]
}

// An id without the letters before its first number, without a single last letter that follows a
// number, or without both. A number on its own isn't one.
pub fn short_forms(parts: [Text]) -> List<List<Text>> {
  start = parts.find_where(part => is_number(part)) else return []
  has_last_letter = parts is [.., number, last]
    and is_number(number)
    and not is_number(last)
    and last.char_count() == 1
  end = if has_last_letter { parts.size - 1 } else { parts.size }
  var forms = List<List<Text>>()
  for form in [parts[start..], parts[..end], parts[start..end]] {
    if 1 < form.size < parts.size { forms.push_unique(copy form) }
  }

  forms
}

// How many words it takes to spell all the parts of an id, or 0 if `words` doesn't begin with them.
// A word may run several parts together.
fn words_that_spell(words: [Text], parts: [Text]) -> Size {
  if parts.is_empty() { return 0 }
  var matched = 0
  for i, word in words {
    var rest: Str = word
    while not is_same_word(rest, parts[matched]) {
      rest = rest.strip_prefix(parts[matched]) else return 0
      matched += 1
      if matched == parts.size { return 0 }
    }

    matched += 1
    if matched == parts.size { return i + 1 }
  }

  0
}

// The words of some ids, and of their short forms.
pub data Forms { full: List<List<Text>>, short: List<List<Text>> }

pub fn Forms.new(ids: [Id]) -> Forms {
  full = ids.map(id => words_of(id))
  Forms { short: Set.of(full.flat_map(parts => short_forms(parts))).keys(), full }
}

// Whether the text spells one of them anywhere. If not, it means the same with or without those
// ids.
pub fn Forms.any_in(self, text: Str) -> Bool {
  if @full.is_empty() { return false }
  words = words_of(text)
  for at in 0..words.size {
    if @longest_quote(words[at..]) > 0 { return true }
  }

  false
}

// How many of the first words the longest id or short form takes. One word is a number on its own,
// which is no short form even if it runs one's parts together.
pub fn Forms.longest_quote(self, words: [Text]) -> Size {
  full = @full.map(parts => words_that_spell(words, parts)).max() else 0
  short = @short.map(parts => words_that_spell(words, parts)).max() else 0
  if short > 1 { max(full, short) } else { full }
}

// The places of the ids or short forms that take just those words. "1041" may be 104-1 without its
// hyphen, but not if the client has 1041 itself.
pub fn best_fits(typed: [Text], forms: [List<Text>]) -> List<Size> {
  is_exact = forms.any(parts => parts == typed)
  var places = List<Size>()
  for i, parts in forms {
    fits = if is_exact { parts == typed } else { words_that_spell(typed, parts) == typed.size }
    if fits { places.push(i) }
  }

  places
}
