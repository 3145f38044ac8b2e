// A slow, plain version of R1 to R17, written from the spec's words. It shares no code with the
// program, and takes only well-formed lines.

data Entry {
  state: Text = "absent",
  sequence: Int = 0,
  peer: Text = "",
  decisions: Map<Int, (Text, Text)> = Map(),  // The message's type, and who made the offer.
  timer: Int = 0,
}

data Flight { id: Int, from: Text, to: Text, kind: Text, container: Text, sequence: Int }

pub type Model {
  entries: Map<(Text, Text), Entry> = Map(),  // By container and node.
  added: List<Text> = [],
  down: List<Text> = [],
  cut: List<(Text, Text)> = [],
  flights: List<Flight> = [],
  sent_count: Int = 0,
}

pub fn Model.new() -> Model { Model {} }

fn Entry.is_waiting(self) -> Bool { @state == "frozen" or @state == "recalling" }
fn Flight.line(self) -> Text { "{@id} {@from} {@to} {@kind} {@container} {@sequence}\n" }
fn number(field: Str) -> Int { field.to_int() else panic("the line is well formed") }

fn Model.entry(self, n: Text, c: Text) -> Entry { @entries.get((c, n)) else Entry {} }

fn Model.view(self, word: Str, n: Text, c: Text) -> Text {
  entry = @entry(n, c)
  peer = if entry.is_waiting() or entry.state == "pending" { " {entry.peer}" } else { "" }
  "{word} {n} {c} {entry.state} {entry.sequence}{peer}\n"
}

fn Model.store(edit self, word: Str, n: Text, c: Text, take entry: Entry) -> Text {
  @entries[(c, n)] = entry
  @view(word, n, c)
}

fn Model.send(edit self, from: Text, to: Text, kind: Text, container: Text, sequence: Int) -> Text {
  @sent_count += 1
  flight = Flight { id: @sent_count, from, to, kind, container, sequence }
  @flights.push(flight)
  "send {flight.line()}"
}

pub fn Model.answer(edit self, line: Str) -> Text {
  fields: List<Text> = line.words().map(word => copy word)
  needs_up = ["add", "move", "offer", "accept", "refuse", "cancel", "show", "tick", "crash"]
  if needs_up.has(fields[0]) and @down.has(fields[1]) { return "no down\n" }

  match fields[..] {
    ["add", n, c] => {
      if @added.has(c) { return "no exists\n" }
      @added.push(c)
      @store("added", n, c, Entry { state: "held" })
    }
    ["move", n, c] => {
      state = @entry(n, c).state
      if state == "held" { @view("movable", n, c) } else { "no {state}\n" }
    }
    ["offer", n, c, m] => @offer(n, c, m)
    ["accept", n, c, seq] => @decide(n, c, number(seq), "ACCEPTED", "held")
    ["refuse", n, c, seq] => @decide(n, c, number(seq), "REFUSED", "absent")
    ["cancel", n, c, seq] => {
      entry = @entry(n, c)
      if not entry.is_waiting() or entry.sequence != number(seq) { return "no no-offer\n" }
      view = @store("cancelling", n, c, Entry { ..entry, state: "recalling", timer: 0 })
      view + @send(n, entry.peer, "CANCEL", c, entry.sequence)
    }
    ["show", n, c] => @view("state", n, c)
    ["deliver" | "copy" | "drop", id] => @carry(fields[0], number(id))
    ["tick", n] => "ticked {n}\n" + @advance_timers(n, 1)
    ["crash", n] => {
      @down.push(n)
      "crashed {n}\n"
    }
    ["restart", n] => {
      if not @down.has(n) { return "no up\n" }
      @down.retain(name => name != n)
      "restarted {n}\n" + @advance_timers(n, 3)
    }
    ["split" | "heal", n, m] if n == m => "no self\n"
    ["split", n, m] => {
      @cut.append([(n, m), (m, n)])
      "split {n} {m}\n"
    }
    ["heal", n, m] => {
      @cut.retain(link => link != (n, m) and link != (m, n))
      "healed {n} {m}\n"
    }
    ["net"] => "net {@flights.size}\n" + @flights.map(flight => "flight {flight.line()}").join("")
    ["audit", c] => @audit(c)
    else => panic("the line is well formed")
  }
}

fn Model.offer(edit self, n: Text, c: Text, m: Text) -> Text {
  entry = @entry(n, c)
  if m == n { return "no self\n" }
  if entry.state != "held" { return "no {entry.state}\n" }
  if entry.sequence == 999999999999999 { return "no exhausted\n" }

  sequence = entry.sequence + 1
  view = @store("offered", n, c, Entry { ..entry, state: "frozen", sequence, peer: m, timer: 0 })
  view + @send(n, m, "OFFER", c, sequence)
}

fn Model.decide(edit self, n: Text, c: Text, sequence: Int, kind: Text, state: Text) -> Text {
  var entry = @entry(n, c)
  if entry.decisions.get(sequence) is some((stored, offerer)) {
    if stored != kind { return "no decided\n" }
    return @view("repeated", n, c) + @send(n, offerer, kind, c, sequence)
  }

  if entry.state != "pending" or entry.sequence != sequence { return "no no-offer\n" }

  entry.decisions[sequence] = (kind, entry.peer)
  view = @store(kind.lower_ascii(), n, c, Entry { ..entry, state })
  view + @send(n, entry.peer, kind, c, sequence)
}

fn Model.carry(edit self, word: Str, id: Int) -> Text {
  at = @flights.find_where(flight => flight.id == id) else return "no no-message\n"
  message = copy @flights[at]
  if word != "drop" and @cut.has((message.from, message.to)) { return "no split\n" }
  if word != "drop" and @down.has(message.to) { return "no down\n" }
  if word != "copy" { _ = @flights.remove(at) }
  if word == "drop" { "dropped {id}\n" } else { @receive(message) }
}

fn Model.receive(edit self, message: Flight) -> Text {
  Flight { from, to: n, kind, container: c, sequence, .. } = message
  var entry = @entry(n, c)
  if (kind == "OFFER" or kind == "CANCEL") and entry.decisions.get(sequence) is some((stored, _)) {
    return @view("replayed", n, c) + @send(n, from, stored, c, sequence)
  }

  fresh = sequence > entry.sequence and (entry.state == "absent" or entry.is_waiting())
  matches = sequence == entry.sequence and from == entry.peer
  if kind == "OFFER" and fresh {
    @store("received", n, c, Entry { ..entry, state: "pending", sequence, peer: from })
  } else if kind == "CANCEL" and (fresh or (matches and entry.state == "pending")) {
    entry.decisions[sequence] = ("REFUSED", from)
    view = @store("withdrawn", n, c, Entry { ..entry, state: "absent", sequence })
    view + @send(n, from, "REFUSED", c, sequence)
  } else if kind == "ACCEPTED" and matches and entry.is_waiting() {
    @store("released", n, c, Entry { ..entry, state: "absent" })
  } else if kind == "REFUSED" and matches and entry.is_waiting() {
    @store("returned", n, c, Entry { ..entry, state: "held" })
  } else {
    @view("ignored", n, c)
  }
}

fn Model.advance_timers(edit self, n: Text, ticks: Int) -> Text {
  var lines = ""
  for c in @added.sorted() {
    var entry = @entry(n, c)
    if not entry.is_waiting() { continue }
    entry.timer += ticks
    if entry.timer >= 3 {
      entry.timer = 0
      kind: Text = if entry.state == "frozen" { "OFFER" } else { "CANCEL" }
      lines += @send(n, entry.peer, kind, c, entry.sequence)
    }

    @entries[(c, n)] = entry
  }

  lines
}

// Every responsible node gets a line, so that a second one would show.
fn Model.audit(self, c: Text) -> Text {
  if not @added.has(c) { return "no no-container\n" }

  var lines = ""
  for (container, n), entry in @entries {
    if container != c { continue }
    is_taken = @entry(entry.peer, c).decisions.get(entry.sequence) is some(("ACCEPTED", _))
    if entry.state == "held" or (entry.is_waiting() and not is_taken) {
      lines += "responsible {c} {n}\n"
    }
  }

  lines
}
