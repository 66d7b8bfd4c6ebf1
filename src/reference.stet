// Finds documents in what a payer typed, such as "inv 2027/1041, 42 less cn7".
import time
import ./dates { blank, words_without_dates }
import ./documents { Document, Id }
import ./forms { Forms, from_first_number, short_forms }
import ./words { is_number, is_same_word, without_zeros, words_of }

// How clearly a reference mentions a document. The examples are for INV-2027-01041.
pub type Mention =
  | whole_id  // "inv 2027/1041" or "INV202701041"
  | number    // "1041", or the short form "2027-1041"
  | fragment  // "41", as in a list, or "104", as when a bank cuts the reference short
  | absent

// A word of a reference that's one of a document's numbers, or else a fragment of one.
pub data Hint { word: Text, is_whole: Bool }

pub fn clearest(hints: [Hint]) -> Mention {
  if hints.is_empty() {
    :absent
  } else if hints.any(it => it.is_whole) {
    :number
  } else {
    :fragment
  }
}

// One of the client's documents, which a reference may quote even if it's settled.
pub data Issued { id: Id, is_settled: Bool = false }

pub fn settled_ids(issued: [Issued]) -> Set<Id> {
  Set.of(issued.filter(it => it.is_settled).map(it => it.id))
}

pub type Reference {
  quoted: Set<Id> = Set(),
  shortened: Map<List<Text>, List<Text>> = Map(),  // each quoted short form, and how it was typed
  quoted_parts: Set<Text> = Set(),  // without leading zeros
  unquoted: List<List<Text>> = [],  // the stretches of words between quoted ids and dates
  quoted_in_one_word: Set<(Id, Text)> = Set(),
}

// Reads from the left, and at each place takes the id or short form that covers the most words.
// Those words then mention no other document. `issued` has to include each of the client's ids that
// the text spells, and one id for each short form that it spells.
pub fn Reference.new(text: Str, paid_on: time.Date, issued: [Issued]) -> Reference {
  forms = Forms(issued.map(it => it.id))
  words = words_without_dates(text, paid_on, forms)
  var reference = Reference {}, at = 0, stretch = List<Text>()
  while at < words.size {
    longest = forms.longest_quote(words[at..])
    if longest == 0 and words[at] != blank {
      stretch.push(words[at])
      at += 1
      continue
    }

    if not stretch.is_empty() { reference.unquoted.push(replace(edit stretch, [])) }
    if words[at] == blank {
      at += 1
      continue
    }

    reference.add_quote(words[at..at + longest], forms)
    at += longest
  }

  if not stretch.is_empty() { reference.unquoted.push(stretch) }
  reference
}

// Where a full id and a short form take the same words, only the id counts.
fn Reference.add_quote(edit self, typed: [Text], forms: Forms) {
  ids = forms.ids_typed_as(typed)
  for it in ids {
    @quoted.add(it.id)
    @add_quoted_parts(it.parts)
    if typed is [word] { @quoted_in_one_word.add((it.id, word)) }
  }

  if not ids.is_empty() { return }
  for form in forms.short_forms_typed_as(typed) {
    @shortened.get_or_insert(form, []).push_unique(typed.join(" "))
    @add_quoted_parts(form)
  }
}

fn Reference.add_quoted_parts(edit self, parts: [Text]) {
  for part in parts { @quoted_parts.add(without_zeros(part)) }
}

// Whether all its words were read as ids, short forms or dates, and none as that id or one of its
// short forms.
pub spec fn Reference.quotes_only_others(self, id: Id) -> Bool {
  @unquoted.is_empty() and not @quoted.has(id) and @shortenings(id).is_empty()
}

// A settled document's id that's a bare number may be the 42 in "1041/42" instead. That's all that
// settling does to a reference, so it needn't be read again.
pub fn Reference.possible_ends(self, settled: Set<Id>) -> Set<Text> {
  var ends = Set<Text>()
  for (id, word) in @quoted_in_one_word {
    if settled.has(id) { ends.add(word) }
  }

  ends
}

// This leaves out `possible_ends`. They could only make `:absent` a `:fragment`, which lets in no
// later document. So settling one document never changes whether another is plausible.
pub fn Reference.mention(self, document: Document) -> Mention {
  claim if @quotes_only_others(document.id) { result is :fragment | :absent }

  if @quotes(document.id) { :whole_id } else { clearest(@hints(document, possible_ends: Set())) }
}

pub fn Reference.quotes(self, id: Id) -> Bool { @quoted.has(id) }

// Each way that one of that id's short forms was typed.
fn Reference.shortenings(self, id: Id) -> List<Text> {
  if @shortened.is_empty() { return [] }
  short_forms(words_of(id)).flat_map(form => copy @shortened.get(form) else [])
}

// The words that fit a document, other than those of a quoted id or a date. Each is listed once,
// and a short form is one word.
pub fn Reference.hints(self, document: Document, possible_ends: Set<Text>) -> List<Hint> {
  claim if @quotes_only_others(document.id) {
    every it in result { not it.is_whole }
  }

  var hints = @shortenings(document.id).map(word => Hint { word, is_whole: true })
  if @unquoted.is_empty() and possible_ends.is_empty() { return hints }

  // A year in an id is shared by all of that year's documents, so it points to none of them.
  parts = words_of(document.id)
  var numbers = parts.filter(part => is_number(part))
  if numbers.size > 1 and numbers.find("{document.date.year}") is some(at) { numbers.remove(at) }

  // If the id's numbers are all of one length, what looks like a similar id may be a list of
  // numbers.
  has_form = numbers.any(number => number.size != numbers[0].size)
  words = @words_outside_similar_ids(if has_form { from_first_number(parts) } else { [] })

  // A part of a quoted id points to no other where it comes up again, as 26 does in "26-1025/26".
  if numbers.any(number => not @is_quoted_part(number)) {
    numbers.retain(number => not @is_quoted_part(number))
  }

  for word in words {
    is_whole = numbers.any(number => is_same_word(word, number))
    if is_whole or numbers.any(number => is_fragment(word, number)) {
      hints.push_unique(Hint { word, is_whole })
    }
  }

  for word in possible_ends {
    if numbers.any(number => word != number and is_end(word, number)) {
      hints.push_unique(Hint { word, is_whole: false })
    }
  }

  hints
}

// A payer may quote a document that the client hasn't added. To 26-1041, "26-1099" is such an id,
// and not a mention of its 26.
fn Reference.words_outside_similar_ids(self, parts: [Text]) -> List<Str> {
  claim if @unquoted.is_empty() { result.is_empty() }

  var words = List<Str>()
  for stretch in @unquoted {
    var at = 0
    while at < stretch.size {
      if begins_with_similar_id(stretch[at..], parts) {
        at += parts.size
      } else {
        words.push(stretch[at])
        at += 1
      }
    }
  }

  words
}

fn Reference.is_quoted_part(self, number: Str) -> Bool { @quoted_parts.has(without_zeros(number)) }

fn is_end(word: Str, number: Str) -> Bool { word.size >= 2 and number.ends_with(word) }

fn is_fragment(word: Str, number: Str) -> Bool {
  is_end(word, number)
    or (without_zeros(word).size >= 3 and without_zeros(number).starts_with(without_zeros(word)))
}

// Whether `words` begins with `parts`, but for one number that has other digits. It needs three,
// since with two it may be the end of a shortened list, as "1042/44" is to 1042/26.
fn begins_with_similar_id(words: [Text], parts: [Text]) -> Bool {
  if words.size < parts.size { return false }
  var has_differed = false
  for i, part in parts {
    word = words[i]
    if word == part { continue }
    is_another_number =
      word.size == part.size and part.size >= 3 and is_number(word) and is_number(part)
    if has_differed or not is_another_number { return false }
    has_differed = true
  }

  has_differed
}
