// The saved books of every client, and the rules that each change to them has to follow.
import server/saved_state
import server/store
import ./documents { Document, Id }
import ./refusal { Refusal }

pub data Quotas { open_per_client: Size = 10_000 }

data Entry { document: Document }

pub type State { entries: store.Table<(Id, Id), Entry> = store.Table() }

pub State is store.Tables

pub const database = saved_state.Database<State>.new()

pub State is saved_state.Stored {
  fn rules(_before: State, _after: State, edit _tx: saved_state.Tx) {}
}

// Adds the documents that are new. Sending one again does nothing, so a retry is safe.
pub fn State.add(edit self, client: Id, documents: [Document], quotas: Quotas = Quotas {}) {
  for document in documents {
    key = (client, document.id)
    if @entries.get(key) is some(known) {
      if known.document != document {
        fail Refusal(:conflict, "{document.id} was already added with other details")
      }
    } else {
      @entries.insert(key, Entry { document })
    }
  }

  if @entries.count_under(client) > quotas.open_per_client {
    fail Refusal(:over_quota, "a client may have {quotas.open_per_client} open documents")
  }
}
