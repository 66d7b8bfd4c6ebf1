// Takes the dates out of a reference, so that their numbers mention no document.
import time
import unicode
import ./forms { Forms }
import ./words { is_number, words_of }

const max_days_from_payment = 366

// No text has this among its words, so no id is spelled with it, or across it.
pub const blank = "-"

// The text's words, with a blank for each number of a date, unless reading the ids and short forms
// takes all three.
pub fn words_without_dates(text: Str, paid_on: time.Date, forms: Forms) -> List<Text> {
  var words = words_of(text)
  var dates = date_starts(text, words, paid_on)
  var at = 0, steps = List<Int>()  // where each id or other word before `at` begins
  while at < words.size and not dates.is_empty() {
    longest = forms.longest_quote(words[at..])
    if longest == 0 and dates.find_where(start => start <= at < start + 3) is some(found) {
      start = dates.remove(found)
      for edit word in words[start..start + 3] { word = blank }

      // An id may have run into the date, and then its other words have to be read again.
      while at > start { at = steps.pop() else panic("the first step began at 0") }
    } else {
      steps.push(at)
      at += max(longest, 1)
    }
  }

  words
}

// The places in the text's words where one mark joins just three numbers, which make a day near the
// payment.
fn date_starts(text: Str, words: [Text], paid_on: time.Date) -> List<Int> {
  places = List.filled_by(words.size, at => Int(at)).filter(at => is_number(words[at]))
  gaps = gaps_between_numbers(text)
  var starts = List<Int>()
  for i, mark in gaps {
    is_three = mark is "." | "-" | "/"
      and gaps.get(i + 1) == some(mark)
      and gaps.get(i - 1) != some(mark)
      and gaps.get(i + 2) != some(mark)
    at = places[i]
    if is_three and is_near_day(words[at], words[at + 1], words[at + 2], paid_on) {
      starts.push(at)
    }
  }

  starts
}

// What's typed between each number that `words_of` finds and the next.
fn gaps_between_numbers(text: Str) -> List<Text> {
  var gaps = List<Text>(), gap = "", has_number = false
  for char in unicode.nfkc(text).chars {
    if unicode.digit_value(char) is not none {
      if not gap.is_empty() { gaps.push(replace(edit gap, "")) }
      has_number = true
    } else if has_number {
      gap.push_char(char)
    }
  }

  gaps
}

fn is_near_day(first: Str, second: Str, third: Str, paid_on: time.Date) -> Bool {
  days = [
    date_of(year: third, month: second, day: first),
    date_of(year: third, month: first, day: second),
    if first.size == 4 { date_of(year: first, month: second, day: third) } else { none },
  ]
  days.any(it => it is some(day) and time.days_between(day, paid_on).abs() <= max_days_from_payment)
}

fn date_of(year: Str, month: Str, day: Str) -> time.Date? {
  if year.size is not 2 | 4 or month.size > 2 or day.size > 2 { return none }
  century = if year.size == 2 { 2000 } else { 0 }
  time.Date.of(century + try year.to_int(), try month.to_int(), try day.to_int())
}
