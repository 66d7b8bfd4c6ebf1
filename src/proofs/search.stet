// Why a search is still right about the documents once it has adjusted to a change.
part of search

// ## A change that makes no document plausible makes no new match

spec fn gains_nothing(
  changes: Changes,
  before: Clues,
  after: Clues,
  documents: [Document],
) -> Bool {
  (every it in changes.added { not after.accept(it) })
    and every it in documents { before.accept(it) or not after.accept(it) }
}

proof fn match_is_not_new(
  wanted: Combination,
  changes: Changes,
  before: Clues,
  after: Clues,
  earlier: [Document],
  documents: [Document],
) {
  require changes.explain(earlier, documents), gains_nothing(changes, before, after, documents)
  require before.payment == after.payment, is_match(wanted, after, documents)
  claim is_match(wanted, before, earlier)
  claim every it: Suggestion {
    if it.combination == wanted {
      not uses_one_of(it, changes.removed) and not is_ruled_out(it, before, after, documents)
    }
  }

  prove every customer: Id {
    if is_owed_by(customer, wanted, after, documents) {
      is_owed_by(customer, wanted, before, earlier)
    }
  }
}

proof fn still_misses_nothing(
  before: Search,
  after: Search,
  changes: Changes,
  earlier: [Document],
  documents: [Document],
) {
  require changes.explain(earlier, documents),
    gains_nothing(changes, before.clues, after.clues, documents)
  require before.misses_nothing(earlier), before.clues.payment == after.clues.payment
  require identical(before.phase, after.phase)
  require every it in before.standing {
    after.standing.has(it)
      or uses_one_of(it, changes.removed)
      or is_ruled_out(it, before.clues, after.clues, documents)
  }

  claim after.misses_nothing(documents)

  prove every it: Combination {
    if is_match(it, after.clues, documents) {
      is_match(it, before.clues, earlier) and if before.shows(it) { after.shows(it) }
    }
  } by {
    match_is_not_new(it, changes, before.clues, after.clues, earlier, documents)
  }
}

// ## What stays is still open and plausible

proof fn is_still_owed(
  kept: Suggestion,
  changes: Changes,
  before: Clues,
  after: Clues,
  earlier: [Document],
  documents: [Document],
) {
  require changes.explain(earlier, documents), is_owed(kept.combination, before, earlier)
  require not uses_one_of(kept, changes.removed), not is_ruled_out(kept, before, after, documents)
  claim is_owed(kept.combination, after, documents)
}

pub proof fn owed_among_more(
  wanted: Combination,
  clues: Clues,
  earlier: [Document],
  documents: [Document],
) {
  require is_owed(wanted, clues, earlier),
    every it in earlier { documents.has(it) or not clues.accept(it) }
  claim is_owed(wanted, clues, documents)
}

proof fn still_uses_only(
  before: Search,
  after: Search,
  changes: Changes,
  earlier: [Document],
  documents: [Document],
) {
  require changes.explain(earlier, documents), before.uses_only(earlier)
  require every it in after.standing {
    before.standing.has(it)
      and not uses_one_of(it, changes.removed)
      and not is_ruled_out(it, before.clues, after.clues, documents)
  }

  require if after.phase is :running(_) {
    identical(before.phase, after.phase)
      and identical(before.clues, after.clues)
      and every it in changes.removed { not after.clues.accept(it) }
  }

  claim after.uses_only(documents)

  prove every it in after.standing { is_owed(it.combination, after.clues, documents) } by {
    is_still_owed(it, changes, before.clues, after.clues, earlier, documents)
  }

  if after.phase is :running(finder) {
    prove every it: Combination {
      if finder.may_give(it) { is_owed(it, after.clues, documents) }
    }
  }
}
