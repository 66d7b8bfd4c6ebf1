import ./documents { Id }
import ./samples { invoice }

fn mention_of(id: Id, text: Str) -> Mention { Reference(text).mention(invoice(id, 100)) }

test mention_of {
  "INV-2027-01041", "paying INV-2027-01041, thanks" => :whole_id
  "INV-2027-01041", "inv 2027/1041"                 => :whole_id
  "INV-2027-01041", "INV202701041INV202701042"      => :whole_id
  "INV-2027-01041", "invoices 1040 and 1041"        => :number
  "INV-2027-01041", "INV-2027-01040/41"             => :fragment
  "INV-2027-01041", "INV-2027-0104"                 => :fragment
  "INV-2027-01041", "INV-2027-010410"               => :absent
  "INV-2027-01041", "invoices for 2027"             => :absent
  "INV-2027-01041", "1 INV"                         => :absent
  "INV-2027-01041", ""                              => :absent
  "INV-2027", "no. 2027"                            => :number
  "CN-7", "INV-7"                                   => :number
  "12", "1, 2"                                      => :absent
  "RÉF-7", "réf ７"                                 => :whole_id
  "---", "--- 1"                                    => :absent
}

test "an id with a number is found whole, whatever is around it" (
  before: Text,
  after: Text,
  number: u16,
) {
  expect mention_of("A-{number}", "{before} a{number} {after}") == :whole_id
}
