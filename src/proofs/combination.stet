// Why a Combination is fixed by which documents it has.
part of combination

spec fn is_in_order(lines: [Line]) -> Bool {
  every i in 1..lines.size { lines[i - 1].id < lines[i].id }
}

proof fn last_is_greatest(lines: [Line]) {
  require is_in_order(lines)
  claim every i in 0..lines.size - 1 { lines[i].id < lines[lines.size - 1].id }

  if lines.size > 1 { last_is_greatest(lines[..lines.size - 1]) }
}

proof fn has_no_repeats(lines: [Line], line: Line) {
  require is_in_order(lines)
  claim lines.count_of(line) == if lines.has(line) { 1 } else { 0 }

  if lines.size > 0 { has_no_repeats(lines[..lines.size - 1], line) }
}

proof fn has_one_order(a: [Line], b: [Line]) {
  require is_in_order(a), is_in_order(b)
  require every line in a { b.has(line) }, every line in b { a.has(line) }
  claim a == b

  last_is_greatest(a)
  if b.size > 0 { has_one_order(a[..a.size - 1], b[..b.size - 1]) }
}

pub proof fn lists_once(combination: Combination, line: Line) {
  claim combination.documents.count_of(line) == if combination.documents.has(line) { 1 } else { 0 }

  has_no_repeats(combination.documents, line)
}

pub proof fn same_lines_are_equal(a: Combination, b: Combination, lines: [Line]) {
  require a.paid == b.paid, is_permutation(a.documents, lines), is_permutation(b.documents, lines)
  claim a == b

  has_one_order(a.documents, b.documents)
}
