// The search for one payment: the suggestions that stand, and what may be said about them.
part proofs/search

import ./clues { Clues }
import ./combination { Combination }
import ./documents { ConfirmationNumber, Document, Id, has_distinct_ids }
import ./effort { Effort }
import ./finder { Finder, Match, is_match, is_owed, is_owed_by }
import ./reference { Issued }

pub type SuggestionLimit = Int where 1 <= it <= 1_000
pub type DoubtLimit = Int where 0 <= it <= 1_000

pub type Status =
  | searching
  | unique        // It has finished, and there's one match.
  | ambiguous     // It has finished, and there are several.
  | no_match      // It has finished, and there's none.
  | too_many      // It has stopped, because there are more matches than it may suggest.
  | too_doubtful  // It has stopped, because there's another match, but it's over `max_doubt`.
  | gave_up       // It has stopped at its limit on work, so there may be more.

// Suggestions are numbered from 1 in each search, and a number isn't used again.
pub data Suggestion { number: Int, doubt: Int, combination: Combination }

// What the accountant has to be told.
pub type Event = suggested(Suggestion) | withdrawn(number: Int, reason: Reason) | status(Status)

pub type Reason =
  | document_gone  // One of its documents is no longer open.
  | outranked      // Another match needed its place, or the reference now means another document.

// How a client's open documents have changed. One whose details changed is in both lists.
pub data Changes {
  removed: List<Document> = [],
  added: List<Document> = [],
  settled: Set<Id> = Set(),  // those of `removed` that are now settled
}

// Whether these are the changes between two lists of a book's open documents.
pub spec fn Changes.explain(self, before: [Document], after: [Document]) -> Bool {
  has_distinct_ids(before)
    and has_distinct_ids(after)
    and (every it in @removed { before.has(it) and not after.has(it) })
    and (every it in before { after.has(it) or @removed.has(it) })
    and every it in after { before.has(it) or @added.has(it) }
}

// What a search does with its reference when the book has changed.
pub type ReferenceUpdate =
  | read_again(List<Issued>)  // with the ids that it may now spell
  | keep_as_read              // No id that it spells has come or gone, though one may be settled.

type Phase = waiting | running(Finder) | finished | too_many | too_doubtful | gave_up

pub type Search {
  pub readonly clues: Clues,
  pub readonly ends_with: ConfirmationNumber,  // its payment's next one when it was opened
  max_suggestions: SuggestionLimit,
  pub readonly max_doubt: DoubtLimit?,
  max_steps: Int,
  phase: Phase = :waiting,
  pub readonly effort: Effort = Effort(),
  pub readonly standing: List<Suggestion> = [],  // in order of doubt
  last_number: Int = 0,
}
  // **Every suggestion is for this payment's amount,** which a Combination always adds up to.
  claim every it in @standing { it.combination.paid == @clues.payment.cents }
  claim if @phase is :running(finder) { finder.paid == @clues.payment.cents }

  // A search with no limit never stops for doubt.
  claim if @phase is :too_doubtful { @max_doubt is not none }

pub fn Search.new(
  take clues: Clues,
  max_suggestions: SuggestionLimit,
  max_steps: Int,
  ends_with: ConfirmationNumber = 1,
  max_doubt: DoubtLimit? = none,
) -> Search {
  claim every documents: List<Document> { result.is_right_about(documents) }
  claim result.max_doubt == max_doubt

  Search { clues, ends_with, max_suggestions, max_doubt, max_steps }
}

pub fn Search.status(self) -> Status {
  claim (result is :unique) == (@phase is :finished and @standing.size == 1)

  match @phase {
    :waiting | :running(_) => :searching
    :too_many => :too_many
    :too_doubtful => :too_doubtful
    :gave_up => :gave_up
    :finished => match @standing.size {
      0 => :no_match
      1 => :unique
      else => :ambiguous
    }
  }
}

pub fn Search.is_running(self) -> Bool { @phase is :running(_) }

pub fn Search.candidates_held(self) -> Size {
  if @is_running() { @effort.candidate_count } else { 0 }
}

pub spec fn Search.shows(self, combination: Combination) -> Bool {
  any it in @standing { it.combination == combination }
}

// Whether it shows each match among those documents, or is yet to, unless it has stopped at a
// limit.
pub spec fn Search.misses_nothing(self, documents: [Document]) -> Bool {
  match @phase {
    :finished => every it: Combination {
      if is_match(it, @clues, documents) { @shows(it) }
    }
    :running(finder) => every it: Combination {
      if is_match(it, @clues, documents) {
        finder.covers(it) and if finder.has_given(it) { @shows(it) }
      }
    }
    :waiting | :too_many | :too_doubtful | :gave_up => true
  }
}

// Whether all that it shows, and may yet show, is made of the plausible ones of those documents.
pub spec fn Search.uses_only(self, documents: [Document]) -> Bool {
  (every it in @standing { is_owed(it.combination, @clues, documents) })
    and if @phase is :running(finder) {
      every it: Combination {
        if finder.may_give(it) { is_owed(it, @clues, documents) }
      }
    }
}

pub spec fn Search.is_right_about(self, documents: [Document]) -> Bool {
  opaque

  @uses_only(documents) and @misses_nothing(documents)
}

pub proof fn what_is_right(search: Search, documents: [Document]) {
  require search.is_right_about(documents)
  claim every it in search.standing { is_owed(it.combination, search.clues, documents) }
  claim if search.status() is :unique | :ambiguous | :no_match {
    every it: Combination {
      if is_match(it, search.clues, documents) { search.shows(it) }
    }
  }
}

pub spec fn Event.uses_only(self, clues: Clues, documents: [Document]) -> Bool {
  if self is :suggested(it) { is_owed(it.combination, clues, documents) }
}

pub spec fn Event.avoids(self, ids: Set<Id>) -> Bool {
  if self is :suggested(it) {
    every line in it.combination.documents { not ids.has(line.id) }
  }
}

pub spec fn Event.is_within(self, max_doubt: DoubtLimit?) -> Bool {
  if self is :suggested(it) and max_doubt is some(limit) { it.doubt <= limit }
}

pub spec fn Search.is_true(self, event: Event) -> Bool {
  match event {
    :suggested(it) =>
      it.combination.documents.sum(line => line.cents) - it.combination.fee == @clues.payment.cents
    :status(:unique) => @phase is :finished and @standing.size == 1
    :status(status) => status == @status()
    :withdrawn(_, _) => true
  }
}

// Works until it finds a match or has taken about `steps`. `documents` are the client's open ones.
// If the match uses a `barred` one, the search is put aside instead.
pub fn Search.advance(
  edit self,
  documents: [Document],
  steps: Int,
  barred: Set<Id> = Set(),
) -> List<Event> {
  claim every event in result { event.avoids(barred) }
  claim every event in result { @is_true(event) and event is not :status(:searching) }

  // **No suggestion is over the limit on doubt.**
  claim every event in result { event.is_within(old @max_doubt) }

  // **A search finishes only when there's nowhere left to look,** and never at a limit.
  claim if @phase is :finished and old @phase is not :finished { Finder.is_exhausted returned true }
  claim if (old self).is_right_about(documents) {
    @is_right_about(documents) and every event in result { event.uses_only(@clues, documents) }
  }

  if @phase is :waiting { @phase = :running(Finder(@clues, documents)) }
  :running(finder) = edit @phase else return []

  var steps_left = steps
  next = finder.next(edit steps_left)
  is_exhausted = finder.is_exhausted()
  @effort.add_steps(steps - steps_left, finder.candidate_count)
  if next is some(found) {
    if not found.combination.uses_any(barred) { return @suggest(found) }
    @put_aside()
    return []
  }

  if is_exhausted { return @stop(:finished) }
  if @effort.finder_steps >= @max_steps { return @stop(:gave_up) }
  []
}

// Finds the matches that take no more than `steps`, and then puts the search aside.
pub fn Search.take_first_look(
  edit self,
  documents: [Document],
  steps: Int,
  barred: Set<Id>,
) -> List<Event> {
  claim every event in result { event.avoids(barred) }
  claim every event in result { @is_true(event) and event.is_within(old @max_doubt) }
  claim if (old self).is_right_about(documents) {
    @is_right_about(documents) and every event in result { event.uses_only(@clues, documents) }
  }

  var events = List<Event>()
  while @status() is :searching and @effort.attempt_steps < steps {
    invariant every event in events { @is_true(event) and event is not :status(:searching) }

    events.append(@advance(documents, steps - @effort.attempt_steps, barred))
    if not @is_running() { break }
  }

  @put_aside()
  events
}

// Frees the finder's memory. The search keeps its suggestions and its place in line, but has to do
// its work again.
pub fn Search.put_aside(edit self) {
  claim every documents: List<Document> {
    if (old self).is_right_about(documents) { @is_right_about(documents) }
  }

  if not @is_running() { return }
  @phase = :waiting
  @effort.drop_finder()
}

fn Search.suggest(edit self, found: Match) -> List<Event> {
  proved require found.combination.paid == @clues.payment.cents
  claim @phase is :too_many | :too_doubtful
    or (identical(@phase, old @phase) and @shows(found.combination))
  claim every it in @standing {
    (old @standing).has(it) or it.combination == found.combination
  }

  // **The limit stops it just at a match that's over it and isn't shown,** which displaces nothing.
  claim if old @phase is :running(_) {
    (@phase is :too_doubtful)
      == (@max_doubt is some(limit)
        and found.doubt > limit
        and not (old self).shows(found.combination))
  }

  claim if @max_doubt is some(limit) and found.doubt > limit { @standing == old @standing }

  claim if old @phase is :running(finder) {
    every it: Combination {
      if finder.has_given(it) and (old self).shows(it) { @shows(it) }
    }
  }

  if @standing.any(it => it.combination == found.combination) { return [] }

  // Matches come in order of doubt, so the rest are over the limit too. The search can't stop until
  // it has found one, since it's `unique` or `no_match` if there's none.
  if @max_doubt is some(limit) and found.doubt > limit { return @stop(:too_doubtful) }

  var events = List<Event>()
  if @standing.size >= @max_suggestions {
    outranked = @last_leftover() else return @stop(:too_many)
    events.push(:withdrawn(@standing.remove(outranked).number, :outranked))
  }

  @last_number += 1
  suggestion = Suggestion {
    number: @last_number,
    doubt: found.doubt,
    combination: found.combination,
  }

  @standing.insert(@standing.partition_point(it => it.doubt <= found.doubt), suggestion)
  events.push(:suggested(suggestion))
  events
}

// The last suggestion that's left from before the search began again, and hasn't been found since.
fn Search.last_leftover(self) -> Int? {
  :running(finder) = @phase else return none
  @standing.find_last_where(it => not finder.has_given(it.combination))
}

fn Search.stop(edit self, take phase: Phase) -> List<Event> {
  proved require phase is not :running(_), phase is not :too_doubtful or @max_doubt is not none

  @phase = phase
  [:status(@status())]
}

// Updates the clues, withdraws the suggestions that use a document that has gone or is no longer
// plausible, and begins again if the changes could lead to others. `documents` are those that are
// open after the changes.
pub fn Search.adjust(
  edit self,
  changes: Changes,
  documents: [Document],
  update: ReferenceUpdate,
) -> List<Event> {
  claim every event in result { @is_true(event) }

  // **Exactly those suggestions stay whose documents are all still open and plausible.**
  claim every it in @standing { (old @standing).has(it) }
  claim every it in old @standing {
    @standing.has(it)
      == (not uses_one_of(it, changes.removed)
        and not is_ruled_out(it, old @clues, @clues, documents))
  }

  // The others are withdrawn, each for its own reason, and nothing else is.
  claim every it in old @standing {
    @standing.has(it) or result.has(:withdrawn(it.number, reason_for(it, changes)))
  }

  claim every event in result {
    event is :status(_) or any it in old @standing {
      not @standing.has(it) and event == :withdrawn(it.number, reason_for(it, changes))
    }
  }

  claim @status() == (old self).status() or result.has(:status(@status()))
  claim if update is :read_again(ids) { @clues == Clues(old @clues.payment, ids) }
  claim if update is :keep_as_read {
    @clues == ((old @clues).after_settling(changes.settled) else old @clues)
  }

  // No change finishes a search, and a new document that could matter means that it isn't finished.
  claim if @phase is :finished {
    old @phase is :finished and every document in changes.added { not @clues.allow(document) }
  }

  // Nor is it finished if the reference has come to mean a document that it had ruled out.
  claim if @phase is :finished {
    every document in documents { (old @clues).allow(document) or not @clues.allow(document) }
  }

  // **Nothing that has gone, or isn't plausible, can be suggested later, and no match is lost.**
  claim every earlier: List<Document> {
    if changes.explain(earlier, documents) and (old self).is_right_about(earlier) {
      @is_right_about(documents)
    }
  } by {
    still_uses_only(old self, self, changes, earlier, documents)
    if @phase is not :waiting {
      still_misses_nothing(old self, self, changes, earlier, documents)
    }
  }

  status_before = @status()
  var events = @withdraw(changes.removed, :document_gone)
  var has_gained = false, has_new_meaning = false
  match update {
    :read_again(ids) => {
      clues = Clues(@clues.payment, ids)
      has_new_meaning = clues != @clues
      if has_new_meaning {
        events.append(@withdraw(allowed_only_by(@clues, clues, documents), :outranked))
        has_gained = not allowed_only_by(clues, @clues, documents).is_empty()
        @clues = clues
      }
    }
    :keep_as_read => if @clues.after_settling(changes.settled) is some(clues) {
      has_new_meaning = true
      @clues = clues
    }
  }

  // Taking documents away or changing their doubts makes no new match, so a finished search still
  // shows them all. One that has left some out begins again, since they may now be within its
  // limit.
  has_gained = has_gained or changes.added.any(document => @clues.allow(document))
  is_outdated = has_new_meaning or changes.removed.any(document => @clues.allow(document))
  if has_gained or (is_outdated and @phase is not :finished) {
    @phase = :waiting

    // A hard search may be an easy one now, if an invoice that it quotes has arrived.
    @effort.end_attempt(counts_as_new: has_gained and has_new_meaning)
  } else {
    @effort.keep_attempt()
  }

  if @status() != status_before { events.push(:status(@status())) }
  events
}

fn allowed_only_by(clues: Clues, other: Clues, documents: [Document]) -> List<Document> {
  claim every it in result {
    documents.has(it) and clues.accept(it) and not other.accept(it)
  }

  claim every it in documents {
    if clues.accept(it) and not other.accept(it) { result.has(it) }
  }

  claim every it: Suggestion {
    uses_one_of(it, result) == is_ruled_out(it, clues, other, documents)
  }

  documents.filter(document => clues.allow(document) and not other.allow(document))
}

fn Search.withdraw(edit self, documents: [Document], reason: Reason) -> List<Event> {
  claim every event in result {
    any it in old @standing {
      uses_one_of(it, documents) and event == :withdrawn(it.number, reason)
    }
  }

  claim every it in @standing { (old @standing).has(it) and not uses_one_of(it, documents) }
  claim every it in old @standing {
    if uses_one_of(it, documents) {
      result.has(:withdrawn(it.number, reason))
    } else {
      @standing.has(it)
    }
  }

  ids = Set.of(documents.map(document => document.id))
  events = @standing
    .filter(it => it.combination.uses_any(ids))
    .map(it => Event.withdrawn(it.number, reason))
  @standing.retain(it => not it.combination.uses_any(ids))
  events
}

spec fn uses_one_of(suggestion: Suggestion, documents: [Document]) -> Bool {
  any line in suggestion.combination.documents {
    any document in documents { document.id == line.id }
  }
}

// Whether it uses a document that was plausible, and no longer is.
spec fn is_ruled_out(
  suggestion: Suggestion,
  before: Clues,
  after: Clues,
  documents: [Document],
) -> Bool {
  any line in suggestion.combination.documents {
    any it in documents {
      it.id == line.id and before.accept(it) and not after.accept(it)
    }
  }
}

spec fn reason_for(suggestion: Suggestion, changes: Changes) -> Reason {
  if uses_one_of(suggestion, changes.removed) { :document_gone } else { :outranked }
}
