// Handles one connection. A change gets its reply only once it's on disk.
import error
import net
import tasks
import server/auth_throttle
import server/config
import server/listener
import server/rules
import server/saved_state
import ./desk { Canceled, Desk, Notice, SearchName }
import ./protocol { History, Message, Request }
import ./refusal { Refusal }
import ./state { Book, State, database }

const max_hello_size = 1 << 10
const max_line_size = 1 << 20
const max_unread_requests = 4 << 20  // in bytes, for a client that sends many before it reads

// Catching up lets other connections run once it has taken this long. That's long enough that a
// stream of small changes doesn't keep a desk behind.
const max_catch_up_without_pause = 250ms

// The most time that the searches get after one catching up. No other connection runs meanwhile.
const max_time_for_turns = 250ms

const documents_per_batch = 500  // of a history, which takes about a millisecond

pub const options: listener.Options = listener.Options {
  request_read_timeout: 30s,
  shutdown_timeout: 4s,
  files_per_connection: 0,
  memory_per_connection: 8 << 20,
  limits: tasks.Limits { cpu: :per_slice(10s), memory: 1 << 30 },
}

pub fn handle_connection(edit connection: listener.Connection, tokens: config.Tokens) {
  // **A connection reads and changes only the books of the accountant who signed in on it.**
  claim before carry_out(_, desk, _, _) { is_signed_in(desk.accountant) }
  claim before State.open_documents(_, book) { is_signed_in(book.accountant) }
  claim before State.quotable(_, book, _) { is_signed_in(book.accountant) }
  claim before State.is_document_settled(_, book, _) { is_signed_in(book.accountant) }
  claim before State.settled_or_freed_since(_, book, _) { is_signed_in(book.accountant) }
  claim before State.settlement(_, book, _) { is_signed_in(book.accountant) }
  claim before State.confirmation(_, book, _, _) { is_signed_in(book.accountant) }
  claim before State.undoing(_, accountant, _) { is_signed_in(accountant) }

  // **Each turn is held to the latest books.**
  claim before Desk.work(_, given) {
    last saved_state.Database<State>.state returned state and identical(state.value, given)
  }

  connection.mark_idle()
  first_line = connection.read_line(max_hello_size)
  accountant = sign_in(connection.socket, first_line, tokens) catch refusal {
    return connection.send(protocol.encode([:error(refusal)]))
  }

  connection.send(protocol.encode([:ok]))
  connection.idle_timeout = forever  // She may think for hours. TCP keepalive drops a dead peer.
  var desk = Desk(accountant)
  loop {
    notices = catch_up_and_work(edit desk)
    send(edit connection, notices.map(notice => protocol.message_for(notice)))

    line = next_line(edit connection, desk) else continue
    replies = respond(edit connection, edit desk, line)
    send(edit connection, replies)
  }
}

spec fn is_signed_in(accountant: Text) -> Bool { last sign_in returned name and name == accountant }

// The searches get a turn, and more for as long as catching up took, so that changes can't take all
// of the connection's time.
fn catch_up_and_work(edit desk: Desk) -> List<Notice> {
  claim before Desk.work(_, _) { Desk.catch_up returned _ }

  start = Clock.monotonic()
  var notices = catch_up(edit desk, database.state())
  now = Clock.monotonic()
  deadline = now + min(now - start, max_time_for_turns)

  // Nothing waits from here on, so a search never suggests what's known to have gone.
  state = database.state()
  loop {
    notices.append(desk.work(state))
    if Clock.monotonic() >= deadline or not desk.has_work() { return notices }
  }
}

// If this takes long, other connections run meanwhile, so the desk may be behind again afterward.
fn catch_up(edit desk: Desk, state: State) -> List<Notice> {
  start = Clock.monotonic()
  desk.catch_up(state, () => {
    if Clock.monotonic() - start > max_catch_up_without_pause and not tasks.yield_now() {
      fail Canceled {}
    }
  }) catch _ {
    fail listener.EndReason.aborted
  }
}

fn send(edit connection: listener.Connection, messages: [Message]) {
  if messages.is_empty() { return }
  connection.send_while_reading(protocol.encode(messages), max_unread_requests)
}

// Waits for a request, but returns none as soon as the desk has something to do.
fn next_line(edit connection: listener.Connection, desk: Desk) -> List<u8>? {
  connection.mark_idle()
  if not tasks.yield_now() { fail listener.EndReason.draining }
  has_work = desk.has_work()
  news = database.watch(state => has_work or desk.is_behind(state)) catch _ {
    fail listener.EndReason.aborted
  }

  connection.read_line_or(max_line_size, news.key, () => news.is_due())
}

// Returns the accountant's name.
fn sign_in(socket: net.Conn, line: [u8], tokens: config.Tokens) -> Text {
  :hello(hello) = protocol.parse(line) else fail Refusal(:unauthorized, "send hello first")
  match auth_throttle.verify_token_text(socket, hello.token, tokens) {
    :valid(accountant) => accountant
    :invalid => fail Refusal(:unauthorized, "the token is wrong")
    :try_later => fail Refusal(:unavailable, "the token can't be checked now")
  }
}

// The reply comes last, so whoever has read it has also read what the request did to the searches.
fn respond(edit connection: listener.Connection, edit desk: Desk, line: [u8]) -> List<Message> {
  var notices = List<Notice>()
  reply = reply_to(edit connection, edit desk, line, edit notices)
  notices.append(catch_up(edit desk, database.state()))
  notices.map(notice => protocol.message_for(notice)) + [reply]
}

fn reply_to(
  edit connection: listener.Connection,
  edit desk: Desk,
  line: [u8],
  edit notices: List<Notice>,
) -> Message {
  carry_out(edit connection, edit desk, protocol.parse(line), edit notices) catch e {
    match e {
      Refusal(refusal) => return :error(refusal)
      listener.EndReason(reason) => fail reason
      error.Error(failure) => {
        Log.line("can't save a change: {failure}")

        // If it may have been saved, then neither reply would be true.
        if not failure.had_no_effect() { fail listener.EndReason.aborted }
        return :error(Refusal(:unavailable, "nothing was saved, so try again later"))
      }
    }
  }

  :ok
}

fn carry_out(
  edit connection: listener.Connection,
  edit desk: Desk,
  request: Request,
  edit notices: List<Notice>,
) {
  claim before State.add(_, book, _, _) { book.accountant == old desk.accountant }
  claim before State.remove(_, book, _) { book.accountant == old desk.accountant }
  claim before State.settle(_, book, _, _, _, _) { book.accountant == old desk.accountant }
  claim before State.check_unsettled(_, book, _) { book.accountant == old desk.accountant }
  claim before State.undo(_, book, _, _, _, _) { book.accountant == old desk.accountant }
  claim before State.walk_history(_, book, _, _, _) { book.accountant == old desk.accountant }

  // A search may be answered with `settled`, which has to come after any earlier `undone`.
  claim before Desk.open(opener, state, _, _, _, _) { not opener.is_behind(state) }

  match request {
    :hello(_) => fail Refusal(:bad_request, "this connection is already signed in")
    :add(it) => {
      book = desk.book(it.client)
      database.change(rules.no_caller(), (state, _) => state.add(book, it.documents))
    }
    :remove(it) => {
      book = desk.book(it.client)
      database.change(rules.no_caller(), (state, _) => state.remove(book, it.documents))
    }
    :search(it) => {
      state = database.state()
      notices.append(catch_up(edit desk, state))
      notices.append(desk.open(state, it.client, it.payment, it.max_suggestions, it.max_doubt))
    }
    :cancel(name) => desk.close(name)
    :confirm(it) => {
      // Settling a payment closes its search, so say that and not that there's no search.
      book = desk.book(it.client)
      database.state().check_unsettled(book, it.payment_id)
      (payment, number) = desk.payment(SearchName { client: it.client, payment_id: it.payment_id })
      database.change(
        rules.no_caller(),
        (state, _) => state.settle(book, payment, number, it.documents, it.fee),
      )
    }
    :undo(it) => {
      name = it.name.value
      book = desk.book(name.client)
      database.change(
        rules.no_caller(),
        (state, _) => state.undo(book, name.payment_id, name.confirmation, it.reason),
      )
    }
    :history(it) => send_history(edit connection, desk.book(it.client), it)
  }
}

// A history may be a gigabyte long, so it's sent in batches, and other connections run between
// them. Their changes don't show, since all the batches are read from one State.
fn send_history(edit connection: listener.Connection, book: Book, request: History) {
  state = database.state()
  var batch = List<Message>(), documents_read = 0
  state.walk_history(book, request.from, request.to, record => {
    combination = record.confirmation.combination
    documents_read += combination.documents.size
    if request.document is not some(id) or combination.uses(id) {
      batch.push(protocol.record_message(record))
    }

    if documents_read >= documents_per_batch {
      send(edit connection, batch)
      batch.clear()
      documents_read = 0
      if not tasks.yield_now() { fail listener.EndReason.aborted }
    }
  })

  send(edit connection, batch)
}

pub fn send_goodbye(socket: net.Conn, reason: listener.EndReason) {
  refusal = match reason {
    :full => Refusal(:unavailable, "the server is full")
    :too_long => Refusal(:bad_request, "the line is too long")
    :draining | :idle | :stopped(_) | :closed | :aborted => return
  }

  _ = Net.write(socket, protocol.encode([:error(refusal)]))
}
