// How much work a search has done, counted in the finder's steps, and where that puts it in line.
//
// An *attempt* lasts until a change to the book sends the search back to the start. It may take
// several finders, since a search that's put aside loses its finder but keeps its place in line.

// Gathering a candidate takes about as long as this many steps.
const steps_per_candidate = 30

// These include the work of gathering candidates.
data PastAttempts { longest: Int = 0, total: Int = 0 }

pub type Effort {
  pub readonly attempt_steps: Int = 0,
  pub readonly finder_steps: Int = 0,      // the part of those that the present finder took
  pub readonly candidate_count: Size = 0,  // when they were last gathered
  past_attempts: PastAttempts = PastAttempts {},
  is_set_back: Bool = false,  // by the latest change to the book
}

pub fn Effort.new() -> Effort { Effort {} }

pub fn Effort.has_begun_attempt(self) -> Bool { @attempt_steps > 0 }

pub fn Effort.add_steps(edit self, steps: Int, candidate_count: Size) {
  @attempt_steps += steps
  @finder_steps += steps
  @candidate_count = candidate_count
}

pub fn Effort.drop_finder(edit self) { @finder_steps = 0 }

// The book has changed, but the search carries on.
pub fn Effort.keep_attempt(edit self) { @is_set_back = false }

// The book has changed, and the search is sent back. If it `counts_as_new`, it isn't taken to be as
// hard as it was.
pub fn Effort.end_attempt(edit self, counts_as_new: Bool) {
  gathering = if @has_begun_attempt() { steps_per_candidate * @candidate_count } else { 0 }
  work = @attempt_steps + gathering
  @past_attempts.longest = if counts_as_new { 0 } else { max(@past_attempts.longest, work) }
  @past_attempts.total += work
  @is_set_back = not counts_as_new
  @attempt_steps = 0
  @drop_finder()
}

// ## The two orders
//
// In each, the lowest goes next, and the fields are compared from the first.

// The easiest search goes first, so every payment gets its obvious matches before any gets its
// obscure ones. Work is first counted in whole turns, since a change can send all the searches back
// at once, and then the new ones and those that were easy have to go first.
pub data Difficulty is Ordered { whole_turns: Int, longest_past_attempt: Int, attempt_steps: Int }

pub fn Effort.difficulty(self, steps_per_turn: Int) -> Difficulty {
  Difficulty {
    whole_turns: @attempt_steps / steps_per_turn,
    longest_past_attempt: @past_attempts.longest,
    attempt_steps: @attempt_steps,
  }
}

// By difficulty alone, the searches that changes keep sending back would take every turn. So this
// order puts them last, and counts the work that they've lost.
pub data Service is Ordered { is_set_back: Bool, steps_since_opened: Int }

pub fn Effort.service(self) -> Service {
  Service { is_set_back: @is_set_back, steps_since_opened: @past_attempts.total + @attempt_steps }
}
