// The search for one payment: the suggestions that stand, and what may be said about them.
import ./clues { Clues }
import ./combination { Combination }
import ./documents { Document, Payment }
import ./finder { Finder, Match }

pub type SuggestionLimit = Int where 1 <= it <= 1_000

pub type Status =
  | searching
  | unique     // It has finished, and there's one match.
  | ambiguous  // It has finished, and there are several.
  | no_match   // It has finished, and there's none.
  | too_many   // It has stopped, because there are more matches than it may suggest.
  | gave_up    // It has stopped at its limit on work, so there may be more.

// Suggestions are numbered from 1 in each search, and a number isn't used again.
pub data Suggestion { number: Int, doubt: Int, combination: Combination }

// What the accountant has to be told.
pub type Event = suggested(Suggestion) | status(Status)

type Phase = waiting | running(Finder) | finished | too_many | gave_up

pub type Search {
  pub readonly clues: Clues,
  max_suggestions: SuggestionLimit,
  max_steps: Int,
  phase: Phase = :waiting,
  pub readonly steps_taken: Int = 0,
  pub readonly standing: List<Suggestion> = [],
  last_number: Int = 0,
}

pub fn Search.new(payment: Payment, max_suggestions: SuggestionLimit, max_steps: Int) -> Search {
  Search { clues: Clues(payment), max_suggestions, max_steps }
}

pub fn Search.status(self) -> Status {
  match @phase {
    :waiting | :running(_) => :searching
    :too_many => :too_many
    :gave_up => :gave_up
    :finished => match @standing.size {
      0 => :no_match
      1 => :unique
      else => :ambiguous
    }
  }
}

// Works until it finds a match or has taken about `steps`. `documents` are the client's open ones.
pub fn Search.advance(edit self, documents: [Document], steps: Int) -> List<Event> {
  if @phase is :waiting { @phase = :running(Finder(@clues, documents)) }
  :running(finder) = edit @phase else return []

  var steps_left = steps
  next = finder.next(edit steps_left)
  is_exhausted = finder.is_exhausted()
  @steps_taken += steps - steps_left
  if next is some(found) { return @suggest(found) }
  if is_exhausted { return @stop(:finished) }
  if @steps_taken >= @max_steps { return @stop(:gave_up) }
  []
}

fn Search.suggest(edit self, found: Match) -> List<Event> {
  if @standing.size >= @max_suggestions { return @stop(:too_many) }

  @last_number += 1
  suggestion = Suggestion {
    number: @last_number,
    doubt: found.doubt,
    combination: found.combination,
  }

  @standing.push(suggestion)
  [:suggested(suggestion)]
}

fn Search.stop(edit self, take phase: Phase) -> List<Event> {
  @phase = phase
  [:status(@status())]
}
