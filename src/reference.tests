import ./documents { Id }
import ./samples { day, invoice }

// `other` is another of the client's documents, which may be a number's end if it's settled.
fn mention_beside(id: Id, other: Issued, text: Str) -> Mention {
  reference = Reference(text, day(7), [Issued { id }, other])
  without_ends = reference.mention(invoice(id, 100))
  if without_ends is :whole_id { return :whole_id }

  ends = reference.possible_ends(settled_ids([other]))
  with_ends = clearest(reference.hints(invoice(id, 100), ends))
  expect with_ends == without_ends or (without_ends is :absent and with_ends is :fragment)
  with_ends
}

fn mention_of(id: Id, text: Str) -> Mention {
  Reference(text, day(7), [Issued { id }]).mention(invoice(id, 100))
}

fn open(id: Id) -> Issued { Issued { id } }
fn settled(id: Id) -> Issued { Issued { id, is_settled: true } }

test mention_of {
  "INV-2027-01041", "paying INV-2027-01041, thanks" => :whole_id
  "INV-2027-01041", "inv 2027/1041"                 => :whole_id
  "INV-2027-01041", "INV202701041INV202701042"      => :whole_id
  "INV-2027-01041", "invoices 1040 and 1041"        => :number
  "INV-2027-01041", "INV-2027-01040/41"             => :fragment
  "INV-2027-01041", "INV-2027-0104"                 => :fragment
  "INV-2027-01041", "INV-2027-010410"               => :absent
  "INV-2027-01041", "invoices for 2027"             => :absent
  "INV-2027-01041", "1 INV"                         => :absent
  "INV-2027-01041", ""                              => :absent
  "INV-2027", "no. 2027"                            => :number
  "CN-7", "INV-7"                                   => :number
  "12", "1, 2"                                      => :absent
  "RÉF-7", "réf ７"                                 => :whole_id
  "---", "--- 1"                                    => :absent
}

test mention_beside {
  "26-1041", open("26-1043"), "26-1043"       => :absent
  "26-1041", settled("26-1043"), "26-1043"    => :absent
  "26-1026", settled("26-1043"), "26-1043"    => :absent
  "26-1041", open("26-1043"), "26-1043, 1041" => :number
  "CN-7", open("INV-7"), "INV-7"              => :absent
  "CN-7", open("INV-7"), "7"                  => :number
  "INV-1041", open("INV-104"), "INV-104"      => :absent
}

test "a part of a quoted id mentions no other where it comes up again" {
  expect mention_beside("26-1046", open("26-1025"), "26-1025/26") == :absent
  expect mention_beside("26-1026", open("26-1025"), "26-1025/26") == :fragment
  expect mention_beside("70012-041", settled("70012-043"), "customer 70012, 70012-043") == :absent
  expect mention_beside("CN-1041", open("INV-1041"), "INV-1041 less credit 1041") == :number
}

test "an id that the client doesn't have mentions none of those that are similar" {
  (id, text) = each(
    ("26-1041", "26-1099"),
    ("2026-12-1041", "2026-12-1099"),
    ("INV/26-27/1041", "26-27/1099"),
    ("1041/26", "1099/26"),
    ("70012-041", "70012-099"),
    ("70012-041", "70013-041"),
  )
  expect mention_of(id, text) == :absent
}

test "a number alone or in a list isn't mistaken for a similar id" {
  (id, text) = each(
    ("INV/26-27/1041", "26-27/1041"),
    ("26-1041", "26-1099/1041"),
    ("1041/26", "1041/44"),
    ("70012-041", "040 041"),
    ("INV-2026-1041", "inv 1040 1041"),
    ("INV-2027-41", "INV-2026-41"),
    ("1041-7001", "1041 1042"),
  )
  expect mention_of(id, text) == :number
}

test "a reference that can be read in two ways quotes the longest id, from the left" {
  expect mention_beside("1041-1", open("1041"), "1041-1") == :whole_id
  expect mention_beside("1041", open("1041-1"), "1041-1") == :absent
  expect mention_beside("1041", open("1041-1"), "1041 1") == :absent
  expect mention_beside("1041", open("1041-1"), "1041-1 1041") == :whole_id
  expect mention_beside("1041-1", open("1041"), "1041") == :absent
  expect mention_beside("1042/26", open("26-1042"), "26-1042 26-1042") == :absent
}

test "ids that differ only in zeros are quoted together, unless one is typed exactly" {
  expect mention_beside("A-01", open("a1"), "a001") == :whole_id
  expect mention_beside("A-01", open("a1"), "a1") == :absent
}

test "the end of a shortened list is an open document's id, but not just a settled one's" {
  expect mention_beside("1042", open("42"), "1041/42") == :absent
  expect mention_beside("1042", settled("42"), "1041/42") == :fragment
  expect mention_beside("1041-A", settled("1041"), "1041") == :absent
  expect mention_beside("1041", settled("104"), "104") == :absent
}

test "an id with a number is found whole, whatever is around it" (
  before: Text,
  after: Text,
  number: u16,
) {
  expect mention_of("A-{number}", "{before} a{number} {after}") == :whole_id
}

// ## Short forms

test "a short form is read as an id is, but never from a number on its own" {
  expect mention_beside("INV-26-41", open("INV-26-43"), "026/043") == :absent
  expect mention_beside("INV-26-41", settled("INV-26-43"), "26-43/26") == :absent
  expect mention_beside("INV-26-043", open("RE-26-43"), "26-0043") == :number
  expect mention_beside("INV-26-043", open("RE-26-43"), "26-43") == :absent
  expect mention_beside("26-43", open("INV-26-43-A"), "26-43-A") == :absent
  expect mention_beside("INV-26-43", open("26-043"), "26-43") == :absent
  expect mention_of("INV-26-12-43", "2612-43") == :number
  expect mention_of("INV-26-43", "2643") == :absent
}

// ## Dates

test "the words on the two sides of a date don't join to spell an id" {
  expect mention_of("INV-1041", "inv 08.01.27 1041") == :number
}
