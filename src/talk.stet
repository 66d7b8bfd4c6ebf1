// Handles one connection. A change gets its reply only once it's on disk.
import error
import net
import tasks
import server/auth_throttle
import server/config
import server/listener
import server/rules
import ./protocol { Message, Request }
import ./refusal { Refusal }
import ./state { Book, database }

const max_hello_size = 1 << 10
const max_line_size = 1 << 20

pub const options: listener.Options = listener.Options {
  request_read_timeout: 30s,
  shutdown_timeout: 4s,
  files_per_connection: 0,
}

pub fn handle_connection(edit connection: listener.Connection, tokens: config.Tokens) {
  connection.mark_idle()
  first_line = connection.read_line(max_hello_size)
  accountant = sign_in(connection.socket, first_line, tokens) catch refusal {
    return connection.send(protocol.encode([:error(refusal)]))
  }

  connection.send(protocol.encode([:ok]))
  loop {
    connection.mark_idle()
    line = connection.read_line(max_line_size)
    connection.send(protocol.encode([reply_to(accountant, line)]))
  }
}

// Returns the accountant's name.
fn sign_in(socket: net.Conn, line: [u8], tokens: config.Tokens) -> Text {
  :hello(hello) = protocol.parse(line) else fail Refusal(:unauthorized, "send hello first")
  match auth_throttle.verify_token_text(socket, hello.token, tokens) {
    :valid(accountant) => accountant
    :invalid => fail Refusal(:unauthorized, "the token is wrong")
    :try_later => fail Refusal(:unavailable, "the token can't be checked now")
  }
}

fn reply_to(accountant: Str, line: [u8]) -> Message {
  carry_out(accountant, protocol.parse(line)) catch e {
    match e {
      Refusal(refusal) => return :error(refusal)
      error.Error(failure) => {
        Log.line("can't save a change: {failure}")

        // If it may have been saved, then neither reply would be true.
        if not failure.had_no_effect() { fail listener.EndReason.aborted }
        return :error(Refusal(:unavailable, "nothing was saved, so try again later"))
      }
    }
  }

  :ok
}

fn carry_out(accountant: Str, request: Request) {
  match request {
    :hello(_) => fail Refusal(:bad_request, "this connection is already signed in")
    :add(add) => {
      book = Book { accountant, client: add.client }
      database.change(rules.no_caller(), (state, _) => state.add(book, add.documents))
    }
  }
}

pub fn send_goodbye(socket: net.Conn, reason: listener.EndReason) {
  refusal = match reason {
    :full => Refusal(:unavailable, "the server is full")
    :too_long => Refusal(:bad_request, "the line is too long")
    :draining | :idle | :stopped(_) | :closed | :aborted => return
  }

  _ = Net.write(socket, protocol.encode([:error(refusal)]))
}
