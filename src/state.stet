// The saved books of every client, and the rules that each change to them has to follow.
import server/saved_state
import server/store
import ./documents { Document, Id }
import ./refusal { Refusal }

// One client's documents. Two accountants may use the same name for a client, and share nothing.
pub data Book { accountant: Text, client: Id }

type RowKey = (Text, Id, Id)

fn Book.key(self, id: Id) -> RowKey { (@accountant, @client, id) }

pub data Quotas { open_per_client: Size = 10_000, documents_per_accountant: Size = 1_000_000 }

data Entry { document: Document }

pub type State { entries: store.Table<RowKey, Entry> = store.Table() }

pub State is store.Tables

pub const database = saved_state.Database<State>.new()

pub State is saved_state.Stored {
  fn rules(_before: State, _after: State, edit _tx: saved_state.Tx) {}
}

// Adds the documents that are new. Sending one again does nothing, so a retry is safe.
pub fn State.add(edit self, book: Book, documents: [Document], quotas: Quotas = Quotas {}) {
  for document in documents {
    key = book.key(document.id)
    if @entries.get(key) is some(known) {
      if known.document != document {
        fail Refusal(:conflict, "{document.id} was already added with other details")
      }
    } else {
      @entries.insert(key, Entry { document })
    }
  }

  if @entries.count_under((book.accountant, book.client)) > quotas.open_per_client {
    fail Refusal(:over_quota, "a client may have {quotas.open_per_client} open documents")
  }

  if @entries.count_under(book.accountant) > quotas.documents_per_accountant {
    fail Refusal(:over_quota, "an accountant may have {quotas.documents_per_accountant} documents")
  }
}
