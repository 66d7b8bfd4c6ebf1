import ./documents { Id }
import ./samples { day }

// The words that are left of a reference on 2027-01-08.
fn left_of(text: Str, ids: List<Id>) -> Text {
  words_without_dates(text, day(7), Forms(ids)).join(" ")
}

test "a date is a real day, in one of three orders, at most 366 days from the payment" {
  date = each(
    "7.1.26",
    "01-07-2026",
    "2026/1/7",
    "2028-01-09",
    "13/1/27",
    "1/13/27",
    "٠٨.٠١.٢٧",
    "８．１．２７",
  )
  expect left_of(date, []) == "- - -"
}

test "anything else keeps its numbers" {
  text = each(
    "2026-01-06",
    "2028-01-10",
    "29.02.27",
    "13.13.27",
    "0.1.27",
    "27-01-08",
    "2027-13-01",
    "008.01.27",
    "8.001.27",
    "8.1.027",
    "8.1.0027",
    "2027-01-008",
    "99999999999999999999.1.27",
    "8.1-27",
    "8. 1. 27",
    "8..1..27",
    "8,1,27",
    "8.1.27.5",
    "A5.8.1.27",
    "8 Jan 27",
    "8.Jan.27",
    "",
  )
  expect left_of(text, []) == words_of(text).join(" ")
}

test left_of {
  "paid08.01.27x", []                            => "paid - - - x"
  "a.8.1.27.b", []                               => "a - - - b"
  "1005/8.1.27-12", []                           => "1005 - - - 12"
  "8.1.27. 5", []                                => "- - - 5"
  "1.12.26-31.12.26", []                         => "- - - - - -"
  "1/2/27.01.27", []                             => "- - - - -"
  "5/12/26", ["5", "12", "26"]                   => "5 12 26"
  "5/12/26", ["5", "12"]                         => "- - -"
  "inv 2026-12-16", ["INV-2026-12-16"]           => "inv 2026 12 16"
  "inv 2026-12-16", ["INV-2026"]                 => "inv - - -"
  "8.1.27 1046", ["27-1046"]                     => "- - - 1046"
  "8.1.27 2026-12-16", ["27-2026", "2026-12-16"] => "- - - 2026 12 16"
  "5/12/26 8.1.27", ["5", "12", "26-8"]          => "- - - - - -"
}

test "a date is found whatever is around it" (before: Text, after: Text) {
  expect left_of("{before} 08.01.27 {after}", []).contains("- - -")
}

test "the gaps are between the same numbers that the words have, whatever the script" {
  for code in 0..0x20000 {
    char = Char.of(u32(code)) else continue
    text = "1{char}1"
    expect gaps_between_numbers(text).size + 1 == words_of(text).count(word => is_number(word))
  }
}
