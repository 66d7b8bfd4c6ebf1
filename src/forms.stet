// The ways to quote an id, which are in full or by a short form, and the words that spell them.
import ./documents { Id }
import ./words { is_number, is_same_word, words_of }

pub fn from_first_number(parts: [Text]) -> [Text] {
  parts[(parts.find_where(part => is_number(part)) else parts.size)..]
}

// Only a single letter that follows a number is dropped.
fn without_last_letter(parts: [Text]) -> [Text] {
  has_last_letter = parts is [.., number, last]
    and is_number(number)
    and not is_number(last)
    and last.char_count() == 1
  if has_last_letter { parts[..parts.size - 1] } else { parts }
}

// An id without the letters before its first number, without its last letter, or without both. A
// number on its own isn't one.
pub fn short_forms(parts: [Text]) -> List<List<Text>> {
  from_number = from_first_number(parts)
  var forms = List<List<Text>>()
  for form in [from_number, without_last_letter(parts), without_last_letter(from_number)] {
    if 1 < form.size < parts.size { forms.push_unique(copy form) }
  }

  forms
}

// How many words it takes to spell all the parts of an id, or 0 if `words` doesn't begin with them.
// A word may run several parts together.
fn words_that_spell(words: [Text], parts: [Text]) -> Size {
  if parts.is_empty() { return 0 }
  var matched = 0
  for i, word in words {
    var rest: Str = word
    while not is_same_word(rest, parts[matched]) {
      rest = rest.strip_prefix(parts[matched]) else return 0
      matched += 1
      if matched == parts.size { return 0 }
    }

    matched += 1
    if matched == parts.size { return i + 1 }
  }

  0
}

pub data FullId { id: Id, parts: List<Text> }

// Some ids, and their short forms. A short form may belong to many ids, and is listed once.
pub type Forms { full: List<FullId>, short: List<List<Text>> }

pub fn Forms.new(take ids: List<Id>) -> Forms {
  var full = List<FullId>()
  for id in take ids { full.push(FullId { parts: words_of(id), id }) }
  Forms { short: Set.of(full.flat_map(it => short_forms(it.parts))).keys(), full }
}

// Whether the text spells one of them anywhere. If not, it means the same with or without those
// ids.
pub fn Forms.any_in(self, text: Str) -> Bool {
  if @full.is_empty() { return false }
  words = words_of(text)
  for at in 0..words.size {
    if @longest_quote(words[at..]) > 0 { return true }
  }

  false
}

// How many of the first words the longest id or short form takes. One word is a number on its own,
// which is no short form even if it runs one's parts together.
pub fn Forms.longest_quote(self, words: [Text]) -> Size {
  full = @full.map(it => words_that_spell(words, it.parts)).max() else 0
  short = @short.map(parts => words_that_spell(words, parts)).max() else 0
  if short > 1 { max(full, short) } else { full }
}

pub fn Forms.ids_typed_as(self, typed: [Text]) -> List<FullId> {
  best_fits(typed, @full, it => it.parts)
}

pub fn Forms.short_forms_typed_as(self, typed: [Text]) -> List<List<Text>> {
  best_fits(typed, @short, parts => parts)
}

// Those that take just the typed words. "1041" may be 104-1 without its hyphen, but not if the
// client has 1041 itself.
fn best_fits<T: Copy>(typed: [Text], forms: [T], parts_of: fn(T) -> [Text]) -> List<T> {
  exact = forms.filter(form => parts_of(form) == typed)
  if not exact.is_empty() { return exact }
  forms.filter(form => words_that_spell(typed, parts_of(form)) == typed.size)
}
