// Searches that have a limit on doubt.
import server/scenarios
import ../main { with_book }
import ./requests { Billed, add, billed, cancel, confirm, remove, request_of, search, undo }
import ./wire { exchange, receive, receive_for_doubts, send, send_for_doubts }

with scenarios

const likely_and_unlikely: List<Billed> = [
  billed("INV-900", 30_000, "2026-08-03"),
  billed("INV-1041", 30_000, "2026-12-01"),
  billed("INV-1042", 30_000, "2026-12-15"),
  billed("INV-1043", 31_000, "2026-12-20"),
]

const p1_suggestions: List<Text> = [
  "P1 #1 INV-1041 (2)", "P1 #2 INV-1042 (2)", "P1 #3 INV-900 (3)", "P1 #4 INV-1043 (6)",
]

fn first_of_p1(count: Size, status: Str) -> List<Text> {
  var heard: List<Text> = ["ok"]
  heard.extend(p1_suggestions[..count])
  heard + ["P1 {status}"]
}

test "a max_doubt that leaves nothing out changes no message" {
  with_book(["X", "Y"], likely_and_unlikely, () => {
    expect send_for_doubts("X", search("P1", 30_000, max_fee: 1_000)) == first_of_p1(4, "ambiguous")
    expect send("X", cancel("P1")) == ["ok"]
    expect exchange("X", search("P1", 30_000, max_fee: 1_000, max_doubt: each(6, 1_000)) + "\n")
      == exchange("Y", search("P1", 30_000, max_fee: 1_000) + "\n")
  })
}

test "a search sends only what's within its max_doubt, and the limit ends with it" {
  (max_doubt, count) = each((5, 3), (3, 3), (2, 2), (1, 0))
  with_book(["X", "Y"], likely_and_unlikely, () => {
    expect send_for_doubts("X", search("P1", 30_000, max_fee: 1_000, max_doubt: max_doubt))
      == first_of_p1(count, "too_doubtful")
    expect send("X", cancel("P1")) == ["ok"]
    expect send_for_doubts("X", search("P1", 30_000, max_fee: 1_000)) == first_of_p1(4, "ambiguous")
  })
}

test "a search is too_many only if it has too many within its max_doubt" {
  (max_doubt, status) = each((3, "too_many"), (2, "too_doubtful"))
  with_book(["X", "Y"], likely_and_unlikely, () => {
    request = search("P1", 30_000, max_fee: 1_000, max_suggestions: 2, max_doubt: max_doubt)
    expect send_for_doubts("X", request) == first_of_p1(2, status)
  })
}

test "a new invoice is suggested only if it's within the max_doubt" {
  listed = [billed("INV-901", 30_000, "2026-08-10"), billed("INV-1044", 30_000, "2026-12-28")]
  with_book(["X", "Y"], likely_and_unlikely, () => {
    _ = send("X", search("P1", 30_000, max_fee: 1_000, max_doubt: 2))
    expect send("Y", add(listed)) == ["ok"]
    expect receive_for_doubts("X") == ["P1 searching", "P1 #3 INV-1044 (2)", "P1 too_doubtful"]
  })
}

// X quotes INV-1043, which is all that keeps INV-900 over its limit.
fn with_quoting_search(scene: fn()) {
  with_book(["X", "Y"], likely_and_unlikely, () => {
    expect send_for_doubts("X", search("P1", 30_000, "INV-1043", max_fee: 1_000, max_doubt: 6))
      == ["ok", "P1 #1 INV-1043 (4)", "P1 #2 INV-1041 (6)", "P1 #3 INV-1042 (6)", "P1 too_doubtful"]
    scene()
  })
}

test "a confirmation brings a match within the max_doubt, and it stays when that's undone" {
  with_quoting_search(() => {
    _ = send("Y", search("P2", 31_000))
    expect send("Y", confirm("P2", ["INV-1043"])) == ["P2 settled INV-1043", "ok"]
    expect receive_for_doubts("X")
      == ["P1 #1 withdrawn", "P1 searching", "P1 #4 INV-900 (3)", "P1 ambiguous"]
    expect send("Y", undo("P2", 1)) == ["P2 undone: bounced", "ok"]
    expect receive_for_doubts("X") == ["P1 searching", "P1 #5 INV-1043 (4)", "P1 ambiguous"]
  })
}

test "a removal brings a match within the max_doubt" {
  with_quoting_search(() => {
    expect send("Y", remove(["INV-1043"])) == ["ok"]
    expect receive_for_doubts("X")
      == ["P1 #1 withdrawn", "P1 searching", "P1 #4 INV-900 (3)", "P1 ambiguous"]
  })
}

test "a search with a max_doubt is unique or no_match if there's nothing to leave out" {
  with_book(["X", "Y"], likely_and_unlikely, () => {
    expect send_for_doubts("X", search("P2", 31_000, "INV-1043", max_doubt: 0))
      == ["ok", "P2 #1 INV-1043 (0)", "P2 unique"]
    expect send("X", search("P3", 100, max_doubt: 0)) == ["ok", "P3 no_match"]
  })
}

test "a max_doubt limits neither another connection's search nor what may be confirmed" {
  with_book(["X", "Y"], likely_and_unlikely, () => {
    expect send_for_doubts("X", search("P1", 30_000, max_fee: 1_000, max_doubt: 2))
      == first_of_p1(2, "too_doubtful")
    expect send_for_doubts("Y", search("P1", 30_000, max_fee: 1_000)) == first_of_p1(4, "ambiguous")
    expect send("X", confirm("P1", ["INV-1043"], fee: 1_000)) == ["P1 settled INV-1043", "ok"]
    expect receive("Y") == ["P1 settled INV-1043"]
  })
}

test "a max_doubt that isn't a whole number from 0 to 1,000 opens no search" {
  payment = `{"id":"P1","date":"2027-01-05","cents":30000,"customer":null,"max_fee":1000}`
  request = request_of("search").raw("payment", payment)
  with_book(["X", "Y"], likely_and_unlikely, () => {
    for value in ["-1", "1001", "2.5", `"2"`, "null", "true", "[2]", "1{"0".repeat(30)}"] {
      expect send("X", request.raw("max_doubt", value).finish()) == ["bad_request"]
      expect send("X", cancel("P1")) == ["not_found"]
    }

    // The rest of the request is good, since a payment's customer may be null.
    expect send_for_doubts("X", request.finish()) == first_of_p1(4, "ambiguous")
  })
}
