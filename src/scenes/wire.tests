// How the scenes talk to the server, and the few words that they use for each of its messages.
import json
import server/scenarios { write_bytes }

// Sends text on the named connection, which stays open, and returns what arrives.
pub fn exchange(connection: Str, text: Str) -> Text {
  write_bytes(connection, text, 5s).bytes().utf8_lossy()
}

// Sends a request, and returns a few words for each message that arrives.
pub fn send(connection: Str, request: Str) -> List<Text> {
  exchange(connection, "{request}\n").lines().map(line => summary(line))
}

pub fn receive(connection: Str) -> List<Text> {
  exchange(connection, "").lines().map(line => summary(line))
}

// These two also give each suggestion's doubt, as in "P #1 A+B (3)".
pub fn send_for_doubts(connection: Str, request: Str) -> List<Text> {
  exchange(connection, "{request}\n").lines().map(line => summary_with_doubt(line))
}

pub fn receive_for_doubts(connection: Str) -> List<Text> {
  exchange(connection, "").lines().map(line => summary_with_doubt(line))
}

pub fn summary_with_doubt(line: Str) -> Text {
  summary(line) + (json.parse(line).at("doubt").opt_int().map(it => " ({it})") else "")
}

pub fn summary(line: Str) -> Text {
  message = json.parse(line)
  payment = message.at("payment_id").opt_text() else ""
  match message.at("type").text() {
    "error" => message.at("code").text()
    "suggestion" => "{payment} #{message.at("number").int()} {combination_in(message.root())}"
    "withdrawn" => "{payment} #{message.at("number").int()} withdrawn"
    "settled" => "{numbered(message.root())} settled {combination_in(message.root())}"
    "undone" => "{numbered(message.root())} undone: {message.at("reason").text()}"
    "record" => {
      reason = message.at("reason").opt_text().map(it => ": {it}") else ""
      "{numbered(message.root())} {combination_in(message.root())} {message.at("state").text()}{reason}"
    }
    "conflict" => "{payment} conflict"
    "status" => "{payment} {message.at("status").text()}"
    else => message.at("type").text()
  }
}

// A payment P's first confirmation is "P", and its second is "P/2".
pub fn numbered(message: json.Node) -> Text {
  number = message.at("confirmation").int()
  message.at("payment_id").text() + if number == 1 { "" } else { "/{number}" }
}

fn combination_in(message: json.Node) -> Text {
  lines = message.at("documents").items()
  total = lines.map(line => line.at("cents").int()).sum()
  expect total - message.at("fee").int() == message.at("paid").int()
  lines.map(line => line.at("id").text()).join("+")
}
