// Handles one connection. A change gets its reply only once it's on disk.
import error
import net
import tasks
import server/listener
import server/rules
import ./protocol { Message, Request }
import ./refusal { Refusal }
import ./state { database }

const max_line_size = 1 << 20

pub const options: listener.Options = listener.Options {
  request_read_timeout: 30s,
  shutdown_timeout: 4s,
  files_per_connection: 0,
}

pub fn handle_connection(edit connection: listener.Connection) {
  loop {
    connection.mark_idle()
    line = connection.read_line(max_line_size)
    connection.send(protocol.encode([reply_to(line)]))
  }
}

fn reply_to(line: [u8]) -> Message {
  carry_out(protocol.parse(line)) catch e {
    match e {
      Refusal(refusal) => return :error(refusal)
      error.Error(failure) => {
        Log.line("can't save a change: {failure}")

        // If it may have been saved, then neither reply would be true.
        if not failure.had_no_effect() { fail listener.EndReason.aborted }
        return :error(Refusal(:unavailable, "nothing was saved, so try again later"))
      }
    }
  }

  :ok
}

fn carry_out(request: Request) {
  match request {
    :add(add) =>
      database.change(rules.no_caller(), (state, _) => state.add(add.client, add.documents))
  }
}

pub fn send_goodbye(socket: net.Conn, reason: listener.EndReason) {
  refusal = match reason {
    :full => Refusal(:unavailable, "the server is full")
    :too_long => Refusal(:bad_request, "the line is too long")
    :draining | :idle | :stopped(_) | :closed | :aborted => return
  }

  _ = Net.write(socket, protocol.encode([:error(refusal)]))
}
