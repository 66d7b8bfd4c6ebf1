// Finds documents in what a payer typed, such as "inv 2027/1041, 42 less cn7".
import unicode
import ./documents { Document }

// How clearly a reference mentions a document. The examples are for INV-2027-01041.
pub type Mention =
  | whole_id  // "inv 2027/1041" or "INV202701041"
  | number    // "1041"
  | fragment  // "41", as in a list, or "104", as when a bank cuts the reference short
  | absent

pub type Reference { words: List<Text> }

pub fn Reference.new(text: Str) -> Reference { Reference { words: words_of(text) } }

pub fn Reference.mention(self, document: Document) -> Mention {
  if @words.is_empty() { return :absent }
  parts = words_of(document.id)
  if parts.is_empty() { return :absent }
  for start in 0..@words.size {
    if spells(@words[start..], parts) { return :whole_id }
  }

  // A year in an id is shared by all of that year's documents, so it points to none of them.
  var numbers = parts.filter(part => is_number(part))
  if numbers.size > 1 and numbers.find("{document.date.year}") is some(at) { numbers.remove(at) }

  if numbers.any(number => @words.any(word => is_same_word(word, number))) { return :number }
  if numbers.any(number => @words.any(word => is_fragment(word, number))) { return :fragment }
  :absent
}

// Splits text into runs of letters and runs of digits, without case, and drops everything else.
fn words_of(text: Str) -> List<Text> {
  var spaced = "", was_digit = false
  for char in unicode.fold_full(unicode.nfkc(text)).chars {
    if char.is_digit() != was_digit { spaced.push(' ') }
    was_digit = char.is_digit()
    spaced.push_char(if char.is_digit() or unicode.is_letter(char) { char } else { ' ' })
  }

  spaced.words().map(word => copy word)
}

fn is_number(word: Str) -> Bool { word.bytes.all(byte => byte.is_digit()) }

fn without_zeros(word: Str) -> Str { word[word.skip(0, "0")..] }

fn is_same_word(a: Str, b: Str) -> Bool { without_zeros(a) == without_zeros(b) }

fn is_fragment(word: Str, number: Str) -> Bool {
  (word.size >= 2 and number.ends_with(word))
    or (without_zeros(word).size >= 3 and without_zeros(number).starts_with(without_zeros(word)))
}

// Whether `words` begins with all the parts of an id. A word may run several parts together.
fn spells(words: [Text], parts: [Text]) -> Bool {
  var matched = 0
  for word in words {
    var rest: Str = word
    while not is_same_word(rest, parts[matched]) {
      rest = rest.strip_prefix(parts[matched]) else return false
      matched += 1
      if matched == parts.size { return false }
    }

    matched += 1
    if matched == parts.size { return true }
  }

  false
}
