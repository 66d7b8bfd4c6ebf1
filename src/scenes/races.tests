// Several connections make random requests at once, and what each is told is checked against a
// model.
import json
import random
import tasks
import server/scenarios
import ../documents { Cents, Document, Id }
import ../main { with_book }
import ../model
import ../samples { invoice, payment_of }
import ./requests { Billed, add, billed, confirm, history, remove, search, undo }
import ./wire { exchange, numbered }

with scenarios

// What a connection shows of one search.
data Shown { suggestions: Map<Int, List<Text>> = Map(), status: Text = "searching" }

// What a connection knows from its messages alone.
data Screen {
  searches: Map<Text, Shown> = Map(),
  settled: Map<Text, List<Text>> = Map(),
  told: List<Text> = [],    // each confirmation that it was sent `settled` for, as in "P/2"
  undone: List<Text> = [],  // and each that it was sent `undone` for
}

// Sends requests and takes in what arrives. Returns whether each one was accepted.
fn Screen.send(edit self, connection: Str, requests: [Text]) -> List<Bool> {
  var replies = List<Bool>()
  for line in exchange(connection, requests.map(it => "{it}\n").join("")).lines() {
    message = json.parse(line)
    kind = message.at("type").text()
    if kind is "ok" | "error" {
      replies.push(kind == "ok")
      expect @searches.all((_, shown) => shown.suggestions.all((_, ids) => @may_show(ids)))
    } else {
      @show(message.root())
    }
  }

  expect replies.size == requests.size
  replies
}

fn Screen.may_show(self, ids: [Text]) -> Bool {
  @settled.all((_, taken) => not ids.any(id => taken.has(id)))
}

fn Screen.show(edit self, message: json.Node) {
  payment = message.at("payment_id").text()
  if message.at("type").text() == "undone" {
    expect @told.has(numbered(message)) and not @undone.has(numbered(message))
    expect @settled.swap_remove(payment) is not none
    return @undone.push(numbered(message))
  }

  edit shown = @searches.get_or_insert(payment, Shown {})
  match message.at("type").text() {
    "suggestion" => {
      shown.suggestions[message.at("number").int()] = ids_in(message)
      expect @may_show(ids_in(message)) and not @settled.has(payment)
    }
    "withdrawn" => expect shown.suggestions.swap_remove(message.at("number").int()) is not none
    "status" => shown.status = message.at("status").text()
    else => {
      expect not @undone.has(numbered(message))
      if not @told.has(numbered(message)) {
        expect @may_show(ids_in(message)) and not @settled.has(payment)
        @told.push(numbered(message))
      }

      @settled[payment] = ids_in(message)
      @searches.swap_remove(payment)
    }
  }
}

fn ids_in(message: json.Node) -> List<Text> {
  message.at("documents").items().map(line => line.at("id").text())
}

// The books, going by the requests that were accepted.
data Ledger { open: List<Document> = [], settled: Map<Text, List<Text>> = Map() }

fn as_billed(document: Document) -> Billed { billed(document.id, document.cents) }

type Step =
  | add(Document)
  | remove(Text)
  | search(Text)
  | confirm(Text, List<Text>)
  | undo(Text, Int)

fn Step.request(self) -> Text {
  match self {
    :add(document) => add([as_billed(document)])
    :remove(id) => remove([id])
    :search(payment) => search(payment, payments[payment])
    :confirm(payment, ids) => confirm(payment, ids)
    :undo(payment, number) => undo(payment, number)
  }
}

fn Ledger.accept(edit self, step: Step) {
  match step {
    :add(document) => @open.push(document)
    :remove(id) => {
      expect not @settled.any((_, ids) => ids.has(id))
      @open.retain(it => it.id != id)
    }
    :search(_) => {}
    :confirm(payment, ids) => {
      expect not @settled.has(payment) and ids.all(id => @open.any(it => it.id == id))
      @settled[payment] = ids
      @open.retain(it => not ids.has(it.id))
    }
    :undo(_, _) => panic("a test that undoes takes its ledger from the history")
  }
}

const payments: Map<Text, Cents> = Map.of_pairs([("P", 2), ("Q", 3), ("R", 3), ("S", 4), ("T", 5)])

fn Ledger.matches(self, payment: Str) -> List<List<Text>> {
  model.all_matches(@open, payment_of(payments[payment]))
    .map(chosen => model.ids_of(chosen).map(id => "{id}"))
    .sorted()
}

fn Ledger.random_change(self, edit rng: random.Rng, payment: Str, new_id: Id) -> Step {
  choice = rng.below(5)
  if choice < 3 and rng.choice(@matches(payment)) is some(ids) { return :confirm(payment, ids) }
  if choice == 3 and rng.choice(@open) is some(document) { return :remove(document.id) }
  :add(invoice(new_id, 1 + rng.below(3)))
}

fn Screen.check(self, ledger: Ledger) {
  for payment, ids in @settled { expect ledger.settled.get(payment) == some(ids) }
  for payment, shown in @searches {
    expect not ledger.settled.has(payment)
    matches = ledger.matches(payment)
    listed = shown.suggestions.values().sorted()
    expect listed == matches.filter(it => listed.has(it)) and listed.size == min(matches.size, 20)
    expect shown.status == match matches.size {
      0 => "no_match"
      1 => "unique"
      2..=20 => "ambiguous"
      else => "too_many"
    }
  }
}

const devices: List<Text> = ["desk", "laptop", "phone"]

// Each device's connection sends its own steps, all at the same time. Returns those that were
// accepted.
fn take_at_once(edit screens: List<Screen>, steps: [List<Step>]) -> List<Step> {
  outcomes = simulate(only: [], () => tasks.map_index(devices.size, i => {
    var screen = copy screens[i]
    replies = screen.send(devices[i], steps[i].map(it => it.request()))
    (screen, replies)
  }))

  var accepted = List<Step>()
  for i, (screen, replies) in outcomes {
    screens[i] = screen
    for at, step in steps[i] {
      if replies[at] { accepted.push(step) }
    }
  }

  accepted
}

test "as connections confirm, add and remove at once, each shows just the open matches" (
  seed: u32,
) {
  var rng = random.new(seed), screens = devices.map(_ => Screen {})
  var ledger = Ledger { open: List.filled_by(6, i => invoice("I{i}", 1 + rng.below(3))) }
  with_book(devices, ledger.open.map(it => as_billed(it)), () => {
    for round in 0..5 {
      // Each change is right behind a search, which is then still running when the change comes.
      var steps = List<List<Step>>(), changes = List<Step>()
      for connection in devices {
        payment = payments.keys()[rng.below(payments.size)]
        other = payments.keys()[rng.below(payments.size)]
        change = ledger.random_change(edit rng, payment, "{connection}{round}")
        steps.push([:search(payment), :search(other), change])
        changes.push(change)
      }

      for step in take_at_once(edit screens, steps) { ledger.accept(step) }
      for i, edit screen in screens {
        _ = screen.send(devices[i], [])
        screen.check(ledger)

        // A confirmation is refused only if another change got there first.
        if changes[i] is :confirm(payment, ids) {
          expect ledger.settled.has(payment) or not ledger.matches(payment).has(ids)
        }
      }
    }
  })
}

data Listed { payment: Text, name: Text, ids: List<Text>, stands: Bool }

fn listed_history() -> List<Listed> {
  lines = exchange("auditor", history() + "\n").lines()
  lines[..lines.size - 1].map(line => {
    message = json.parse(line)
    Listed {
      payment: message.at("payment_id").text(),
      name: numbered(message.root()),
      ids: ids_in(message.root()),
      stands: message.at("state").text() == "standing",
    }
  })
}

// Also checks that no payment or document is in two standing confirmations.
fn ledger_from(record: [Listed], documents: [Document]) -> Ledger {
  var ledger = Ledger { open: copy documents }
  for it in record.filter(it => it.stands) { ledger.accept(:confirm(it.payment, it.ids)) }
  ledger
}

// An undo may name an old confirmation, or one that's being made just then.
fn random_steps(edit rng: random.Rng, record: [Listed], documents: [Document]) -> List<Step> {
  payment = payments.keys()[rng.below(3)]
  last = record.count(it => it.payment == payment)
  var steps: List<Step> = [:search(payments.keys()[rng.below(payments.size)])]
  if rng.below(2) == 0 { steps.push(:undo(payment, max(1, last - rng.below(2)))) }
  if rng.below(4) > 0 { steps.push(:search(payment)) }
  if rng.choice(Ledger { open: copy documents }.matches(payment)) is some(ids) {
    steps.push(:confirm(payment, ids))
  }

  if rng.below(2) == 0 { steps.push(:undo(payment, last + 1)) }
  steps
}

test "as connections confirm and undo at once, the history and each connection keep up" (
  seed: u32,
) {
  var rng = random.new(seed), screens = devices.map(_ => Screen {})
  documents = List.filled_by(4, i => invoice("I{i}", 1 + rng.below(3)))
  with_book(devices + ["auditor"], documents.map(it => as_billed(it)), () => {
    var record = List<Listed>(), undone = Set<Text>(), confirmed = List<(Text, List<Text>)>()
    for _ in 0..5 {
      steps = devices.map(_ => random_steps(edit rng, record, documents))
      for step in take_at_once(edit screens, steps) {
        if step is :confirm(payment, ids) { confirmed.push((payment, ids)) }
        if step is :undo(payment, n) {
          undone.add(if n == 1 { payment } else { "{payment}/{n}" })
        }
      }

      // The history has just what was accepted, and nothing in it has been renumbered.
      earlier = replace(edit record, listed_history())
      expect record.map(it => (it.payment, it.ids)).sorted() == confirmed.sorted()
      expect Set.of(record.filter(it => not it.stands).map(it => it.name)) == undone
      expect earlier.all(was => record.any(it => it.name == was.name and it.ids == was.ids))

      ledger = ledger_from(record, documents)
      for i, edit screen in screens {
        _ = screen.send(devices[i], [])
        screen.check(ledger)
        expect screen.undone.sorted() == screen.told.filter(it => undone.has(it)).sorted()
      }

      // Whoever made a confirmation was told of it.
      expect record.all(it => screens.any(screen => screen.told.has(it.name)))
    }
  })
}
