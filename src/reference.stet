// Finds documents in what a payer typed, such as "inv 2027/1041, 42 less cn7".
import time
import unicode
import ./documents { Document, Id }

// How clearly a reference mentions a document. The examples are for INV-2027-01041.
pub type Mention =
  | whole_id  // "inv 2027/1041" or "INV202701041"
  | number    // "1041", or the short form "2027-1041"
  | fragment  // "41", as in a list, or "104", as when a bank cuts the reference short
  | absent

// A word of a reference that's one of a document's numbers, or else a fragment of one.
pub data Hint { word: Text, is_whole: Bool }

pub fn clearest(hints: [Hint]) -> Mention {
  if hints.is_empty() {
    :absent
  } else if hints.any(it => it.is_whole) {
    :number
  } else {
    :fragment
  }
}

// One of the client's documents, which a reference may quote even if it's settled.
pub data Issued { id: Id, is_settled: Bool = false }

pub fn settled_ids(issued: [Issued]) -> Set<Id> {
  Set.of(issued.filter(it => it.is_settled).map(it => it.id))
}

pub type Reference {
  quoted: Set<Id> = Set(),
  shortened: Map<List<Text>, List<Text>> = Map(),  // each quoted short form, and how it was typed
  quoted_parts: Set<Text> = Set(),  // without leading zeros
  unquoted: List<List<Text>> = [],  // the stretches of words between quoted ids and dates
  quoted_in_one_word: Set<(Id, Text)> = Set(),
}

// Reads from the left, and at each place takes the id or short form that covers the most words.
// Those words then mention no other document. `issued` has to include each of the client's ids that
// the text spells, and one id for each short form that it spells.
pub fn Reference.new(text: Str, paid_on: time.Date, issued: [Issued]) -> Reference {
  forms = Forms(issued.map(it => it.id))
  words = words_without_dates(text, paid_on, forms)
  var reference = Reference {}, at = 0, stretch = List<Text>()
  while at < words.size {
    longest = forms.longest_quote(words[at..])
    if longest == 0 and words[at] != blank {
      stretch.push(words[at])
      at += 1
      continue
    }

    if not stretch.is_empty() { reference.unquoted.push(replace(edit stretch, [])) }
    if words[at] == blank {
      at += 1
      continue
    }

    typed = words[at..at + longest]
    full = best_fits(typed, forms.full)
    for i in full {
      reference.quoted.add(issued[i].id)
      reference.add_quoted_parts(forms.full[i])
      if longest == 1 { reference.quoted_in_one_word.add((issued[i].id, words[at])) }
    }

    if full.is_empty() {
      for i in best_fits(typed, forms.short) {
        reference.shortened.get_or_insert(forms.short[i], []).push_unique(typed.join(" "))
        reference.add_quoted_parts(forms.short[i])
      }
    }

    at += longest
  }

  if not stretch.is_empty() { reference.unquoted.push(stretch) }
  reference
}

fn Reference.add_quoted_parts(edit self, parts: [Text]) {
  for part in parts { @quoted_parts.add(without_zeros(part)) }
}

// Whether all its words were read as ids, short forms or dates, and none as that id or one of its
// short forms.
pub spec fn Reference.quotes_only_others(self, id: Id) -> Bool {
  @unquoted.is_empty() and not @quoted.has(id) and @shortenings(id).is_empty()
}

// A settled document's id that's a bare number may be the 42 in "1041/42" instead. That's all that
// settling does to a reference, so it needn't be read again.
pub fn Reference.possible_ends(self, settled: Set<Id>) -> Set<Text> {
  var ends = Set<Text>()
  for (id, word) in @quoted_in_one_word {
    if settled.has(id) { ends.add(word) }
  }

  ends
}

pub fn Reference.mention(self, document: Document, possible_ends: Set<Text> = Set()) -> Mention {
  claim if @quotes_only_others(document.id) { result is :fragment | :absent }

  if @quotes(document.id) { :whole_id } else { clearest(@hints(document, possible_ends)) }
}

pub fn Reference.quotes(self, id: Id) -> Bool { @quoted.has(id) }

// Each way that one of that id's short forms was typed.
fn Reference.shortenings(self, id: Id) -> List<Text> {
  if @shortened.is_empty() { return [] }
  short_forms(words_of(id)).flat_map(form => copy @shortened.get(form) else [])
}

// The words that fit a document, other than those of a quoted id or a date. Each is listed once,
// and a short form is one word.
pub fn Reference.hints(self, document: Document, possible_ends: Set<Text>) -> List<Hint> {
  claim if @quotes_only_others(document.id) {
    every it in result { not it.is_whole }
  }

  var hints = @shortenings(document.id).map(word => Hint { word, is_whole: true })
  if @unquoted.is_empty() and possible_ends.is_empty() { return hints }

  // A year in an id is shared by all of that year's documents, so it points to none of them.
  parts = words_of(document.id)
  var numbers = parts.filter(part => is_number(part))
  if numbers.size > 1 and numbers.find("{document.date.year}") is some(at) { numbers.remove(at) }

  // If the id's numbers are all of one length, what looks like a similar id may be a list of
  // numbers.
  has_form = numbers.any(number => number.size != numbers[0].size)
  words = @words_outside_similar_ids(if has_form { from_first_number(parts) } else { [] })

  // A part of a quoted id points to no other where it comes up again, as 26 does in "26-1025/26".
  if numbers.any(number => not @is_quoted_part(number)) {
    numbers.retain(number => not @is_quoted_part(number))
  }

  for word in words {
    is_whole = numbers.any(number => is_same_word(word, number))
    if is_whole or numbers.any(number => is_fragment(word, number)) {
      hints.push_unique(Hint { word, is_whole })
    }
  }

  for word in possible_ends {
    if numbers.any(number => word != number and is_end(word, number)) {
      hints.push_unique(Hint { word, is_whole: false })
    }
  }

  hints
}

// A payer may quote a document that the client hasn't added. To 26-1041, "26-1099" is such an id,
// and not a mention of its 26.
fn Reference.words_outside_similar_ids(self, parts: [Text]) -> List<Str> {
  claim if @unquoted.is_empty() { result.is_empty() }

  var words = List<Str>()
  for stretch in @unquoted {
    var at = 0
    while at < stretch.size {
      if begins_with_similar_id(stretch[at..], parts) {
        at += parts.size
      } else {
        words.push(stretch[at])
        at += 1
      }
    }
  }

  words
}

fn Reference.is_quoted_part(self, number: Str) -> Bool { @quoted_parts.has(without_zeros(number)) }

// The words of a text, without any zeros. However a reference spells an id, those words' pieces
// join to make the same text as the id's do, so that's what an id is looked up by.
pub fn lookup_pieces(text: Str) -> List<Text> { pieces_of(words_of(text)) }

fn pieces_of(words: [Text]) -> List<Text> {
  words.map(word => word.replace("0", "")).filter(piece => not piece.is_empty())
}

// One way to quote an id. `spelling` is its pieces, joined, and `short_form` is "" for the full id.
pub data LookupKey { spelling: Text, short_form: Text = "" }

pub fn lookup_keys(id: Str) -> List<LookupKey> {
  parts = words_of(id)
  var keys: List<LookupKey> = [LookupKey { spelling: pieces_of(parts).join("") }]
  for form in short_forms(parts) {
    keys.push(LookupKey { spelling: pieces_of(form).join(""), short_form: form.join(" ") })
  }

  keys
}

// Splits text into runs of letters and runs of digits, without case, and drops everything else.
// Digits of any script become ASCII ones.
fn words_of(text: Str) -> List<Text> {
  var spaced = "", was_digit = false
  for char in unicode.fold_full(unicode.nfkc(text)).chars {
    digit = unicode.digit_value(char)
    if (digit is not none) != was_digit { spaced.push(' ') }
    was_digit = digit is not none
    if digit is some(value) {
      spaced.add_int(value)
    } else {
      spaced.push_char(if unicode.is_letter(char) { char } else { ' ' })
    }
  }

  spaced.words().map(word => copy word)
}

fn is_number(word: Str) -> Bool { word.bytes.all(byte => byte.is_digit()) }

fn without_zeros(word: Str) -> Str { word[word.skip(0, "0")..] }

fn is_same_word(a: Str, b: Str) -> Bool { without_zeros(a) == without_zeros(b) }

fn is_end(word: Str, number: Str) -> Bool { word.size >= 2 and number.ends_with(word) }

fn is_fragment(word: Str, number: Str) -> Bool {
  is_end(word, number)
    or (without_zeros(word).size >= 3 and without_zeros(number).starts_with(without_zeros(word)))
}

fn from_first_number(parts: [Text]) -> [Text] {
  parts[(parts.find_where(part => is_number(part)) else parts.size)..]
}

// An id without the letters before its first number, without a single last letter that follows a
// number, or without both. A number on its own isn't one.
fn short_forms(parts: [Text]) -> List<List<Text>> {
  start = parts.find_where(part => is_number(part)) else return []
  has_last_letter = parts is [.., number, last]
    and is_number(number)
    and not is_number(last)
    and last.char_count() == 1
  end = if has_last_letter { parts.size - 1 } else { parts.size }
  var forms = List<List<Text>>()
  for form in [parts[start..], parts[..end], parts[start..end]] {
    if 1 < form.size < parts.size { forms.push_unique(copy form) }
  }

  forms
}

// Whether `words` begins with `parts`, but for one number that has other digits. It needs three,
// since with two it may be the end of a shortened list, as "1042/44" is to 1042/26.
fn begins_with_similar_id(words: [Text], parts: [Text]) -> Bool {
  if words.size < parts.size { return false }
  var has_differed = false
  for i, part in parts {
    word = words[i]
    if word == part { continue }
    is_another_number =
      word.size == part.size and part.size >= 3 and is_number(word) and is_number(part)
    if has_differed or not is_another_number { return false }
    has_differed = true
  }

  has_differed
}

// How many words it takes to spell all the parts of an id, or 0 if `words` doesn't begin with them.
// A word may run several parts together.
fn words_that_spell(words: [Text], parts: [Text]) -> Size {
  if parts.is_empty() { return 0 }
  var matched = 0
  for i, word in words {
    var rest: Str = word
    while not is_same_word(rest, parts[matched]) {
      rest = rest.strip_prefix(parts[matched]) else return 0
      matched += 1
      if matched == parts.size { return 0 }
    }

    matched += 1
    if matched == parts.size { return i + 1 }
  }

  0
}

// The words of some ids, and of their short forms.
pub type Forms { full: List<List<Text>>, short: List<List<Text>> }

pub fn Forms.new(ids: [Id]) -> Forms {
  full = ids.map(id => words_of(id))
  Forms { short: Set.of(full.flat_map(parts => short_forms(parts))).keys(), full }
}

// Whether the text spells one of them anywhere. If not, it means the same with or without those
// ids.
pub fn Forms.any_in(self, text: Str) -> Bool {
  if @full.is_empty() { return false }
  words = words_of(text)
  for at in 0..words.size {
    if @longest_quote(words[at..]) > 0 { return true }
  }

  false
}

// How many of the first words the longest id or short form takes. One word is a number on its own,
// which is no short form even if it runs one's parts together.
fn Forms.longest_quote(self, words: [Text]) -> Size {
  full = @full.map(parts => words_that_spell(words, parts)).max() else 0
  short = @short.map(parts => words_that_spell(words, parts)).max() else 0
  if short > 1 { max(full, short) } else { full }
}

// The places of the ids or short forms that take just those words. "1041" may be 104-1 without its
// hyphen, but not if the client has 1041 itself.
fn best_fits(typed: [Text], forms: [List<Text>]) -> List<Size> {
  is_exact = forms.any(parts => parts == typed)
  var places = List<Size>()
  for i, parts in forms {
    fits = if is_exact { parts == typed } else { words_that_spell(typed, parts) == typed.size }
    if fits { places.push(i) }
  }

  places
}

// ## Dates

const max_days_from_payment = 366

// No text has this among its words, so no id is spelled with it, or across it.
const blank = "-"

// The text's words, with a blank for each number of a date, unless reading the ids and short forms
// takes all three.
fn words_without_dates(text: Str, paid_on: time.Date, forms: Forms) -> List<Text> {
  var words = words_of(text)
  var dates = date_starts(text, words, paid_on)
  var at = 0, steps = List<Int>()  // where each id or other word before `at` begins
  while at < words.size and not dates.is_empty() {
    longest = forms.longest_quote(words[at..])
    if longest == 0 and dates.find_where(start => start <= at < start + 3) is some(found) {
      start = dates.remove(found)
      for edit word in words[start..start + 3] { word = blank }

      // An id may have run into the date, and then its other words have to be read again.
      while at > start { at = steps.pop() else panic("the first step began at 0") }
    } else {
      steps.push(at)
      at += max(longest, 1)
    }
  }

  words
}

// The places in the text's words where one mark joins just three numbers, which make a day near the
// payment.
fn date_starts(text: Str, words: [Text], paid_on: time.Date) -> List<Int> {
  places = List.filled_by(words.size, at => Int(at)).filter(at => is_number(words[at]))
  gaps = gaps_between_numbers(text)
  var starts = List<Int>()
  for i, mark in gaps {
    is_three = mark is "." | "-" | "/"
      and gaps.get(i + 1) == some(mark)
      and gaps.get(i - 1) != some(mark)
      and gaps.get(i + 2) != some(mark)
    at = places[i]
    if is_three and is_near_day(words[at], words[at + 1], words[at + 2], paid_on) {
      starts.push(at)
    }
  }

  starts
}

// What's typed between each number that `words_of` finds and the next.
fn gaps_between_numbers(text: Str) -> List<Text> {
  var gaps = List<Text>(), gap = "", has_number = false
  for char in unicode.nfkc(text).chars {
    if unicode.digit_value(char) is not none {
      if not gap.is_empty() { gaps.push(replace(edit gap, "")) }
      has_number = true
    } else if has_number {
      gap.push_char(char)
    }
  }

  gaps
}

fn is_near_day(first: Str, second: Str, third: Str, paid_on: time.Date) -> Bool {
  days = [
    date_of(year: third, month: second, day: first),
    date_of(year: third, month: first, day: second),
    if first.size == 4 { date_of(year: first, month: second, day: third) } else { none },
  ]
  days.any(it => it is some(day) and time.days_between(day, paid_on).abs() <= max_days_from_payment)
}

fn date_of(year: Str, month: Str, day: Str) -> time.Date? {
  if year.size is not 2 | 4 or month.size > 2 or day.size > 2 { return none }
  century = if year.size == 2 { 2000 } else { 0 }
  time.Date.of(century + try year.to_int(), try month.to_int(), try day.to_int())
}
