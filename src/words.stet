// The words that ids and references are compared by.
import unicode

// Splits text into runs of letters and runs of digits, without case, and drops everything else.
// Digits of any script become ASCII ones.
pub fn words_of(text: Str) -> List<Text> {
  var spaced = "", was_digit = false
  for char in unicode.fold_full(unicode.nfkc(text)).chars {
    digit = unicode.digit_value(char)
    if (digit is not none) != was_digit { spaced.push(' ') }
    was_digit = digit is not none
    if digit is some(value) {
      spaced.add_int(value)
    } else {
      spaced.push_char(if unicode.is_letter(char) { char } else { ' ' })
    }
  }

  spaced.words().map(word => copy word)
}

pub fn is_number(word: Str) -> Bool { word.bytes.all(byte => byte.is_digit()) }

pub fn without_zeros(word: Str) -> Str { word[word.skip(0, "0")..] }

pub fn is_same_word(a: Str, b: Str) -> Bool { without_zeros(a) == without_zeros(b) }
