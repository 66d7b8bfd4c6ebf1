// Which references have to be read again after a book has changed. Reading one is slow, and only
// matters if it spells an id that has come into the book or gone from it.
import ./documents { Id }
import ./forms { Forms }
import ./search { Changes, ReferenceUpdate }
import ./state { Book, State }

// Looking for this many ids in a reference can take as long as reading it again.
const max_ids_to_look_for = 100

pub type Rereading = every_reference | those_that_spell(Forms)

// The open documents don't show all the ids that have come or gone, since one may have been added
// and then settled, or freed and then removed.
pub fn Rereading.new(changes: Changes, take settled_or_freed: List<Id>) -> Rereading {
  changed = settled_or_freed + changes.removed.map(it => it.id) + changes.added.map(it => it.id)
  new_or_gone = Set.of(changed).difference(changes.settled)
  if new_or_gone.size > max_ids_to_look_for { return :every_reference }
  :those_that_spell(Forms(new_or_gone.keys()))
}

fn Rereading.includes(self, reference: Str) -> Bool {
  match self {
    :every_reference => true
    :those_that_spell(forms) => forms.any_in(reference)
  }
}

pub fn Rereading.update_for(self, reference: Str, state: State, book: Book) -> ReferenceUpdate {
  if @includes(reference) { :read_again(state.quotable(book, reference)) } else { :keep_as_read }
}
