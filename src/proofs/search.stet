// Why a search needn't begin again after a change that makes no document plausible.
part of search

spec fn gains_nothing(
  changes: Changes,
  before: Clues,
  after: Clues,
  documents: [Document],
) -> Bool {
  (every it in changes.added { not after.allow(it) })
    and every it in documents { before.allow(it) or not after.allow(it) }
}

proof fn match_is_not_new(
  wanted: Combination,
  changes: Changes,
  before: Clues,
  after: Clues,
  earlier: [Document],
  documents: [Document],
) {
  require changes.explain(earlier, documents), gains_nothing(changes, before, after, documents)
  require before.payment == after.payment, is_match(wanted, after, documents)
  claim is_match(wanted, before, earlier)
  claim every it: Suggestion {
    if it.combination == wanted {
      not uses_one_of(it, changes.removed) and not is_ruled_out(it, before, after, documents)
    }
  }

  prove every customer: Id {
    if is_owed_by(customer, wanted, after, documents) {
      is_owed_by(customer, wanted, before, earlier)
    }
  }
}

proof fn still_misses_nothing(
  before: Search,
  after: Search,
  changes: Changes,
  earlier: [Document],
  documents: [Document],
) {
  require changes.explain(earlier, documents),
    gains_nothing(changes, before.clues, after.clues, documents)
  require before.misses_nothing(earlier), before.clues.payment == after.clues.payment
  require identical(before.phase, after.phase)
  require every it in before.standing {
    after.standing.has(it)
      or uses_one_of(it, changes.removed)
      or is_ruled_out(it, before.clues, after.clues, documents)
  }

  claim after.misses_nothing(documents)

  prove every it: Combination {
    if is_match(it, after.clues, documents) {
      is_match(it, before.clues, earlier) and if before.shows(it) { after.shows(it) }
    }
  } by {
    match_is_not_new(it, changes, before.clues, after.clues, earlier, documents)
  }
}
