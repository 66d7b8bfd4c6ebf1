// What the ids, dates and short forms in a reference do to a payment's suggestions.
import server/scenarios { close, power_loss, start }
import ../main { sign_in, with_book }
import ./requests { Billed, add, billed, cancel, confirm, remove, search }
import ./wire { send, send_for_doubts }

with scenarios

// ## Quoting ids

// Invoices for 100.00 to 500.00. Their ids are `style` with 41 to 45 in place of the #.
fn numbered_as(style: Str) -> List<Billed> {
  List.filled_by(5, i => billed(style.replace("#", "{41 + i}"), 10_000 * (i + 1), "2026-12-01"))
}

fn add_later_invoice(id: Str) {
  expect send("desk", add([billed(id, 30_000, "2027-01-20")])) == ["ok"]
}

test "the invoice that's quoted comes first, however the client numbers them" {
  style = each("26-10#", "2026-12-10#", "INV/26-27/10#", "10#/26", "70012-0#", "INV-10#")
  ids = List.filled_by(3, i => style.replace("#", "{41 + i}"))
  with_book(["desk"], numbered_as(style), () => {
    expect send_for_doubts("desk", search("P", 30_000, ids[2]))
      == ["ok", "P #1 {ids[2]} (0)", "P #2 {ids[0]}+{ids[1]} (7)", "P ambiguous"]
  })
}

test "several quoted invoices come first, with a fee or as a shortened list" {
  (cents, reference, max_fee, doubts) = each(
    (60_000, "26-1042 26-1044", 0, [0, 7, 12]),
    (58_500, "26-1042 26-1044", 2_500, [4, 11, 16]),
    (60_000, "26-1042/44", 0, [0, 4, 9]),
  )
  with_book(["desk"], numbered_as("26-10#"), () => {
    expect send_for_doubts("desk", search("P", cents, reference, max_fee: max_fee)) == [
      "ok",
      "P #1 26-1042+26-1044 ({doubts[0]})",
      "P #2 26-1041+26-1042+26-1043 ({doubts[1]})",
      "P #3 26-1041+26-1045 ({doubts[2]})",
      "P ambiguous",
    ]
  })
}

test "an invoice's number alone is recognized" {
  with_book(["desk"], numbered_as("26-10#"), () => {
    expect send_for_doubts("desk", search("P", 30_000, "1043"))
      == ["ok", "P #1 26-1043 (0)", "P #2 26-1041+26-1042 (6)", "P ambiguous"]
  })
}

test "an invoice that's dated after the payment is suggested only if it's the one that's quoted" {
  with_book(["desk"], numbered_as("26-10#"), () => {
    add_later_invoice("26-1046")
    expect send_for_doubts("desk", search("P", 30_000, "26-1043"))
      == ["ok", "P #1 26-1043 (0)", "P #2 26-1041+26-1042 (7)", "P ambiguous"]
    expect send_for_doubts("desk", search("Q", 30_000, "26-1046"))
      == ["ok", "Q #1 26-1046 (0)", "Q #2 26-1043 (6)", "Q #3 26-1041+26-1042 (7)", "Q ambiguous"]
  })
}

test "an id that's quoted as it's printed doesn't also quote one with the same digits" {
  with_book(["desk"], numbered_as("10#"), () => {
    add_later_invoice(each("104-3", "01043"))
    expect send_for_doubts("desk", search("P", 30_000, "1043"))
      == ["ok", "P #1 1043 (0)", "P #2 1041+1042 (7)", "P ambiguous"]
  })
}

test "digits in another script tell ids apart, and may be quoted in either" {
  invoices = [billed("INV-١٠٤١", 10_000), billed("INV-١٠٤٢", 20_000), billed("INV-١٠٤٣", 30_000)]
  with_book(["desk"], invoices, () => {
    add_later_invoice("INV-١٠٤٤")
    expect send_for_doubts("desk", search("P", 30_000, each("INV-١٠٤٣", "INV-1043", "INV-१०४३")))
      == ["ok", "P #1 INV-١٠٤٣ (0)", "P #2 INV-١٠٤١+INV-١٠٤٢ (7)", "P ambiguous"]
  })
}

test "quoting an invoice that's settled mentions no other, also after a restart" {
  with_book(["desk"], numbered_as("26-10#"), () => {
    add_later_invoice(each("26-1046", "27-1043"))
    for id in ["P", "Q"] {
      expect send("desk", search(id, 30_000, "26-1043"))[0] == "ok"
    }

    expect send("desk", confirm("P", ["26-1043"]))
      == ["P settled 26-1043", "Q #1 withdrawn", "Q unique", "ok"]
    expect send_for_doubts("desk", search("R", 30_000, "26-1043"))
      == ["ok", "R #1 26-1041+26-1042 (3)", "R unique"]

    power_loss()
    start([])
    close("desk")
    sign_in("desk")
    expect send_for_doubts("desk", search("R", 30_000, "26-1043"))
      == ["ok", "R #1 26-1041+26-1042 (3)", "R unique"]
  })
}

test "a search that's opened before its invoice is added suggests no later one meanwhile" {
  with_book(["desk"], numbered_as("26-10#"), () => {
    add_later_invoice("26-1046")
    expect send_for_doubts("desk", search("P", 30_000, "26-1047"))
      == ["ok", "P #1 26-1043 (2)", "P #2 26-1041+26-1042 (3)", "P ambiguous"]
    expect send("desk", add([billed("26-1047", 30_000, "2027-01-05")]))
      == ["P searching", "ok", "P #3 26-1047", "P ambiguous"]
  })
}

// ## Dates in references

const ids_by_year: List<Billed> = [billed("26-1041"), billed("27-1046", date: "2027-01-20")]

const ids_like_dates: List<Billed> = [
  billed("INV-1005", date: "2026-12-01"),
  billed("INV-1012", date: "2026-12-15"),
  billed("INV-2027", date: "2027-01-20"),
]

test "a date lets in no later invoice, and points to no earlier one" {
  reference = each("paid", "paid 08.01.27", "paid 08.01.27.", "8/1/27", "12/30/26")
  with_book(["desk"], ids_by_year, () => {
    expect send_for_doubts("desk", search("P", 20_000, reference, date: "2027-01-08"))
      == ["ok", "P #1 26-1041 (2)", "P unique"]
  })
}

test "a number beside a date still counts, and so do numbers that make no date" {
  reference = each("1046 paid 08.01.27", "08 01 27", "31.02.27", "1/08/01/27")
  with_book(["desk"], ids_by_year, () => {
    expect send_for_doubts("desk", search("P", 20_000, reference, date: "2027-01-08"))
      == ["ok", "P #1 27-1046 (0)", "P #2 26-1041 (5)", "P ambiguous"]
  })
}

test "a date is nobody's number or end" {
  reference = each("1005 paid 30.12.2026", "1005 2027-01-08", "1005 12.01.2026")
  with_book(["desk"], ids_like_dates, () => {
    expect send_for_doubts("desk", search("P", 20_000, reference, date: "2027-01-08"))
      == ["ok", "P #1 INV-1005 (0)", "P #2 INV-1012 (5)", "P ambiguous"]
  })
}

test "a day that's too long ago is read as numbers" {
  with_book(["desk"], ids_like_dates, () => {
    expect send_for_doubts("desk", search("P", 20_000, "1005 12.12.2025", date: "2027-01-08"))
      == ["ok", "P #1 INV-1005 (1)", "P #2 INV-1012 (3)", "P ambiguous"]
  })
}

test "two numbers are a list, and not a date" {
  with_book(["desk"], ids_like_dates, () => {
    expect send_for_doubts("desk", search("P", 40_000, "1005/12", date: "2027-01-08"))
      == ["ok", "P #1 INV-1005+INV-1012 (0)", "P unique"]
  })
}

test "a date quotes no id, though two of its numbers are ids" {
  invoices = [
    billed("5", date: "2026-12-05"),
    billed("12", date: "2026-12-12"),
    billed("30", date: "2026-12-30"),
  ]
  with_book(["desk"], invoices, () => {
    expect send_for_doubts("desk", search("P", 20_000, "5 paid 30.12.2026", date: "2027-01-08"))
      == ["ok", "P #1 5 (0)", "P #2 12 (6)", "P #3 30 (6)", "P ambiguous"]
  })
}

test "an id that looks like a date is still quoted" {
  invoices = [billed("2026-12-15", date: "2026-12-15"), billed("2026-12-16", date: "2026-12-16")]
  with_book(["desk"], invoices, () => {
    expect send_for_doubts("desk", search("P", 20_000, "2026-12-16", date: "2027-01-08"))
      == ["ok", "P #1 2026-12-16 (0)", "P #2 2026-12-15 (6)", "P ambiguous"]
  })
}

// ## Short forms

test "an id that's quoted without its letters comes first, also in a shortened list" {
  start = each("26-", "7001-10")
  ids = List.filled_by(3, i => "INV-{start}{41 + i}")
  pair = "{ids[0]}+{ids[1]}"
  shortened_list = "{start}41/{start.cut('-').1 else ""}42"
  with_book(["desk"], List.filled_by(3, i => billed(ids[i], 10_000 * (i + 1))), () => {
    expect send_for_doubts("desk", search("P", 30_000, "Invoice {start}43"))
      == ["ok", "P #1 {ids[2]} (0)", "P #2 {pair} (6)", "P ambiguous"]
    expect send_for_doubts("desk", search("Q", 30_000, ids[2]))
      == ["ok", "Q #1 {ids[2]} (0)", "Q #2 {pair} (7)", "Q ambiguous"]
    expect send_for_doubts("desk", search("R", 30_000, shortened_list))
      == ["ok", "R #1 {pair} (0)", "R #2 {ids[2]} (8)", "R ambiguous"]
  })
}

test "a settled invoice's short form lets in no later invoice" {
  with_book(
    ["desk"],
    [billed("INV-2026-0003"), billed("INV-2027-0003", date: "2027-01-20")],
    () => {
      expect send("desk", search("first", 20_000, "INV-2026-0003"))[0] == "ok"
      expect send("desk", confirm("first", ["INV-2026-0003"])).has("ok")
      expect send_for_doubts("desk", search("P", 20_000, "Invoice 2026-0003"))
        == ["ok", "P no_match"]
      expect send_for_doubts("desk", search("Q", 20_000, "Invoice 2027-0003"))
        == ["ok", "Q #1 INV-2027-0003 (0)", "Q unique"]
    },
  )
}

test "a short form's year tells it from last year's invoice" {
  with_book(
    ["desk"],
    [billed("INV-2026-0003"), billed("INV-2027-0003", date: "2027-01-02")],
    () => {
      expect send_for_doubts("desk", search("P", 20_000, "Invoice 2027-0003"))
        == ["ok", "P #1 INV-2027-0003 (0)", "P #2 INV-2026-0003 (5)", "P ambiguous"]
    },
  )
}

test "a short form is the number of each document that has it, and a lone number isn't one" {
  with_book(["desk"], [billed("INV-26-43"), billed("RE-26-43"), billed("INV-2643")], () => {
    expect send_for_doubts("desk", search("P", 20_000, "26-43"))
      == ["ok", "P #1 INV-26-43 (3)", "P #2 RE-26-43 (3)", "P #3 INV-2643 (8)", "P ambiguous"]
    expect send_for_doubts("desk", search("Q", 20_000, "2643"))
      == ["ok", "Q #1 INV-2643 (0)", "Q #2 INV-26-43 (5)", "Q #3 RE-26-43 (5)", "Q ambiguous"]
  })
}

test "a full id wins over a short form that takes the same words" {
  with_book(["desk"], [billed("INV-26-43"), billed("26-43")], () => {
    expect send_for_doubts("desk", search("P", 20_000, "26-43"))
      == ["ok", "P #1 26-43 (0)", "P #2 INV-26-43 (6)", "P ambiguous"]
  })
}

test "a short form that four documents have is a common word" {
  listed = ["A", "B", "C"].map(letter => billed("INV-26-43-{letter}", 30_000))
  with_book(["desk"], listed + [billed("INV-26-43-D")], () => {
    expect send_for_doubts("desk", search("P", 20_000, "26-43"))
      == ["ok", "P #1 INV-26-43-D (2)", "P unique"]
    expect send_for_doubts("desk", search("Q", 110_000, "26-43"))
      == ["ok", "Q #1 INV-26-43-A+INV-26-43-B+INV-26-43-C+INV-26-43-D (0)", "Q unique"]
  })
}

test "once a quoted invoice is split, its payment gets just its part" {
  (id, other) = each(("7001-1043", "7001-1050"), ("INV-1043", "INV-2027-1043"))
  with_book(["desk"], [billed(id, 50_000), billed(other, date: "2027-01-20")], () => {
    expect send_for_doubts("desk", search("P", 20_000, id)) == ["ok", "P no_match"]
    expect send("desk", remove([id])) == ["P searching", "ok", "P #1 {other}", "P unique"]
    expect send_for_doubts("desk", add([billed("{id}-A"), billed("{id}-B", 30_000)]))
      == ["P #1 withdrawn", "P searching", "ok", "P #2 {id}-A (3)", "P unique"]
    expect send_for_doubts("desk", search("Q", 20_000, id)) == ["ok", "Q #1 {id}-A (3)", "Q unique"]
  })
}

test "each part of a split invoice comes before an older invoice" {
  (id, older, reference) = each(
    ("7001-1043", "7001-1041", "7001-1043"),
    ("2026-12-07", "2026-11-03", "2026-12-07"),
    ("INV-26-43", "INV-26-41", "26-43"),
    ("INV-1043", "INV-1041", "INV-1043"),
  )
  listed = [billed("{id}-A"), billed("{id}-B", 30_000), billed(older, date: "2026-11-20")]
  with_book(["desk"], listed, () => {
    expect send_for_doubts("desk", search("P", 20_000, reference))
      == ["ok", "P #1 {id}-A (3)", "P #2 {older} (8)", "P ambiguous"]
    expect send("desk", confirm("P", ["{id}-A"])).has("ok")
    expect send_for_doubts("desk", search("Q", 30_000, reference))
      == ["ok", "Q #1 {id}-B (0)", "Q unique"]
  })
}

// ## Where README.md says that a reference misleads

test "an unknown id's form doesn't give it away if its only other number is its year" {
  with_book(["desk"], [billed("2027-003", date: "2027-01-20")], () => {
    expect send_for_doubts("desk", search("P", 20_000, "2026-003"))
      == ["ok", "P #1 2027-003 (0)", "P unique"]
  })
}

test "an amount is read as a number" {
  invoices = [billed("INV-1041", 125_000), billed("INV-1250", 125_000, "2027-01-20")]
  with_book(["desk"], invoices, () => {
    expect send_for_doubts("desk", search("P", 125_000, "EUR 1250.00"))
      == ["ok", "P #1 INV-1250 (0)", "P #2 INV-1041 (5)", "P ambiguous"]
  })
}

test "a split id that's just a number mentions every document with that number" {
  invoices = [
    billed("1043-A"),
    billed("1043-B", 30_000),
    billed("INV-2027-1043", date: "2027-01-20"),
  ]
  with_book(["desk"], invoices, () => {
    expect send_for_doubts("desk", search("P", 20_000, "1043"))
      == ["ok", "P #1 1043-A (6)", "P #2 INV-2027-1043 (6)", "P ambiguous"]
  })
}

test "a range quotes only its ends" {
  with_book(["desk"], List.filled_by(5, i => billed("INV-{1041 + i}", 100 * (i + 1))), () => {
    expect send_for_doubts("desk", search("P", 1_000, "INV-1041 to INV-1044")) == [
      "ok",
      "P #1 INV-1041+INV-1044+INV-1045 (2)",
      "P #2 INV-1041+INV-1042+INV-1043+INV-1044 (3)",
      "P #3 INV-1042+INV-1043+INV-1045 (14)",
      "P ambiguous",
    ]
  })
}

test "a date is read as ids once settled ones take all its numbers" {
  with_book(["desk"], [billed("115"), billed("127")], () => {
    opening = search("P", 20_000, "paid 08.01.27", date: "2027-01-08")
    expect send_for_doubts("desk", opening) == ["ok", "P #1 115 (2)", "P #2 127 (2)", "P ambiguous"]
    expect send("desk", cancel("P")) == ["ok"]
    for id in ["1", "8", "27"] {
      _ = send("desk", add([billed(id)])) + send("desk", search(id, 20_000))
      expect send("desk", confirm(id, [id])) == ["{id} settled {id}", "ok"]
    }

    expect send_for_doubts("desk", opening) == ["ok", "P #1 127 (0)", "P #2 115 (3)", "P ambiguous"]
  })
}
