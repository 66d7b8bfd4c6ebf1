// The saved books of every client, and the rules that each change to them has to follow.
import server/saved_state
import server/store
import ./documents { Document, Id }
import ./refusal { Refusal }

// One client's documents. Two accountants may use the same name for a client, and share nothing.
pub data Book { accountant: Text, client: Id }

type RowKey = (Text, Id, Id)

fn Book.name(self) -> (Text, Id) { (@accountant, @client) }
fn Book.key(self, id: Id) -> RowKey { (@accountant, @client, id) }

pub data Quotas {
  open_per_client: Size = 10_000,
  documents_per_accountant: Size = 1_000_000,
  clients_per_accountant: Size = 10_000,
}

data Entry { document: Document }

pub type State {
  entries: store.Table<RowKey, Entry> = store.Table(),

  // Counts the changes to each book, which is how running searches notice them.
  revisions: store.Table<(Text, Id), Int> = store.Table(),
}

pub fn State.new() -> State { State {} }

pub State is store.Tables

pub const database = saved_state.Database<State>.new()

pub State is saved_state.Stored {
  // This runs after every change, and nothing is saved if a rule is broken.
  fn rules(before: State, after: State, edit tx: saved_state.Tx) {
    is_noticed = after.entries.all_changes(before.entries, ((accountant, client, _), _, _) => {
      book = Book { accountant, client }
      after.revision(book) > before.revision(book)
    })

    tx.guard_rule("a book's revision goes up when its documents change", is_noticed)
  }
}

// ## Reading

pub fn State.revision(self, book: Book) -> Int { @revisions.get(book.name()) else 0 }

pub fn State.open_documents(self, book: Book) -> List<Document> {
  @entries.all().under(book.name()).map(row => row.value().document)
}

// ## Changing
//
// A change runs on a draft of the State, so one that fails needn't undo its edits.

fn State.mark_changed(edit self, book: Book) { @revisions.put(book.name(), @revision(book) + 1) }

// Adds the documents that are new. Sending one again does nothing, so a retry is safe.
pub fn State.add(edit self, book: Book, documents: [Document], quotas: Quotas = Quotas {}) {
  @mark_changed(book)
  for document in documents {
    key = book.key(document.id)
    if @entries.get(key) is some(known) {
      if known.document != document {
        fail Refusal(:conflict, "{document.id} was already added with other details")
      }
    } else {
      @entries.insert(key, Entry { document })
    }
  }

  if @entries.count_under(book.name()) > quotas.open_per_client {
    fail Refusal(:over_quota, "a client may have {quotas.open_per_client} open documents")
  }

  if @entries.count_under(book.accountant) > quotas.documents_per_accountant {
    fail Refusal(:over_quota, "an accountant may have {quotas.documents_per_accountant} documents")
  }

  if @revisions.count_under(book.accountant) > quotas.clients_per_accountant {
    fail Refusal(:over_quota, "an accountant may have {quotas.clients_per_accountant} clients")
  }
}
