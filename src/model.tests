// A slow, plain version of R1 to R27, written from the spec's words. It shares no code with the
// program, and takes only well-formed lines.

data Entry {
  state: Text = "absent",
  sequence: Int = 0,
  peer: Text = "",
  decisions: Map<Int, (Text, Text)> = Map(),  // The message's type, and who made the offer.
  timer: Int = 0,
}

data Shipment {
  sender: Text,
  name: Text,
  receiver: Text,
  offers: List<(Text, Int)>,
  timer: Int = 0,
}

// What it's about is kept as it's printed: `C SEQ`, or `load L C SEQ C SEQ...`.
data Flight { id: Int, from: Text, to: Text, kind: Text, about: Text }

pub type Model {
  entries: Map<(Text, Text), Entry> = Map(),  // By container and node.
  added: List<Text> = [],
  away: List<Text> = [],
  down: List<Text> = [],
  cut: List<(Text, Text)> = [],
  flights: List<Flight> = [],
  sent_count: Int = 0,
  loads: List<Shipment> = [],
}

pub fn Model.new() -> Model { Model {} }

fn Entry.is_waiting(self) -> Bool { @state == "frozen" or @state == "recalling" }
fn Flight.line(self) -> Text { "{@id} {@from} {@to} {@kind} {@about}\n" }
fn number(field: Str) -> Int { field.to_int() else panic("the line is well formed") }

fn Model.entry(self, n: Text, c: Text) -> Entry { @entries.get((c, n)) else Entry {} }

fn Model.view(self, word: Str, n: Text, c: Text) -> Text {
  entry = @entry(n, c)
  peer = if entry.is_waiting() or entry.state == "pending" { " {entry.peer}" } else { "" }
  "{word} {n} {c} {entry.state} {entry.sequence}{peer}\n"
}

fn Model.store(edit self, word: Str, n: Text, c: Text, take entry: Entry) -> Text {
  @entries[(c, n)] = entry
  @view(word, n, c)
}

fn Model.send(edit self, from: Text, to: Text, kind: Text, container: Text, sequence: Int) -> Text {
  @post(from, to, kind, "{container} {sequence}")
}

fn Model.post(edit self, from: Text, to: Text, kind: Text, about: Text) -> Text {
  @sent_count += 1
  flight = Flight { id: @sent_count, from, to, kind, about }
  @flights.push(flight)
  "send {flight.line()}"
}

pub fn Model.answer(edit self, line: Str) -> Text {
  fields: List<Text> = line.words().map(word => copy word)
  needs_up: List<Text> = [
    "add", "depart", "move", "offer", "accept", "refuse", "cancel", "show", "tick", "crash",
  ] + ["offer-load", "accept-load", "refuse-load", "cancel-load", "loads"]
  if needs_up.has(fields[0]) and @down.has(fields[1]) { return "no down\n" }

  match fields[..] {
    ["add", n, c] => {
      if @added.has(c) and not @away.has(c) { return "no exists\n" }
      _ = @added.push_unique(c)
      @away.retain(container => container != c)

      // It goes on from the highest number that any node has seen for it.
      seen =
        @entries.map(((container, _), entry) => if container == c { entry.sequence } else { 0 })
      @store("added", n, c, Entry { ..@entry(n, c), state: "held", sequence: seen.max() else 0 })
    }
    ["depart", n, c] => {
      entry = @entry(n, c)
      if entry.state != "held" { return "no {entry.state}\n" }
      @away.push(c)
      @store("departed", n, c, Entry { ..entry, state: "absent" })
    }
    ["move", n, c] => {
      state = @entry(n, c).state
      if state == "held" { @view("movable", n, c) } else { "no {state}\n" }
    }
    ["offer", n, c, m] => @offer(n, c, m)
    ["accept", n, c, seq] => @decide(n, c, number(seq), "ACCEPTED", "held")
    ["refuse", n, c, seq] => @decide(n, c, number(seq), "REFUSED", "absent")
    ["cancel", n, c, seq] => {
      entry = @entry(n, c)
      if not entry.is_waiting() or entry.sequence != number(seq) { return "no no-offer\n" }
      if @in_load(c, entry.sequence) is some(refusal) { return refusal }
      view = @store("cancelling", n, c, Entry { ..entry, state: "recalling", timer: 0 })
      view + @send(n, entry.peer, "CANCEL", c, entry.sequence)
    }
    ["offer-load", n, l, m, ..] => @offer_load(n, l, m, fields[4..])
    ["accept-load", n, s, l] => @decide_load(n, s, l, "ACCEPTED", "held")
    ["refuse-load", n, s, l] => @decide_load(n, s, l, "REFUSED", "absent")
    ["cancel-load", n, l] => @cancel_load(n, l)
    ["loads", n] => @list_loads(n)
    ["show", n, c] => @view("state", n, c)
    ["deliver" | "copy" | "drop", id] => @carry(fields[0], number(id))
    ["tick", n] => "ticked {n}\n" + @advance_timers(n, 1)
    ["crash", n] => {
      @down.push(n)
      "crashed {n}\n"
    }
    ["restart", n] => {
      if not @down.has(n) { return "no up\n" }
      @down.retain(name => name != n)
      "restarted {n}\n" + @advance_timers(n, 3)
    }
    ["split" | "heal", n, m] if n == m => "no self\n"
    ["split", n, m] => {
      @cut.append([(n, m), (m, n)])
      "split {n} {m}\n"
    }
    ["heal", n, m] => {
      @cut.retain(link => link != (n, m) and link != (m, n))
      "healed {n} {m}\n"
    }
    ["net"] => "net {@flights.size}\n" + @flights.map(flight => "flight {flight.line()}").join("")
    ["audit", c] => @audit(c)
    else => panic("the line is well formed")
  }
}

fn Model.offer(edit self, n: Text, c: Text, m: Text) -> Text {
  entry = @entry(n, c)
  if m == n { return "no self\n" }
  if entry.state != "held" { return "no {entry.state}\n" }
  if entry.sequence == 999999999999999 { return "no exhausted\n" }

  sequence = entry.sequence + 1
  view = @store("offered", n, c, Entry { ..entry, state: "frozen", sequence, peer: m, timer: 0 })
  view + @send(n, m, "OFFER", c, sequence)
}

fn Model.decide(edit self, n: Text, c: Text, sequence: Int, kind: Text, state: Text) -> Text {
  var entry = @entry(n, c)
  if entry.decisions.get(sequence) is some((stored, offerer)) {
    if stored != kind { return "no decided\n" }
    if @in_load(c, sequence) is some(refusal) { return refusal }
    return @view("repeated", n, c) + @send(n, offerer, kind, c, sequence)
  }

  if entry.state != "pending" or entry.sequence != sequence { return "no no-offer\n" }
  if @in_load(c, sequence) is some(refusal) { return refusal }

  entry.decisions[sequence] = (kind, entry.peer)
  view = @store(kind.lower_ascii(), n, c, Entry { ..entry, state })
  view + @send(n, entry.peer, kind, c, sequence)
}

fn Model.carry(edit self, word: Str, id: Int) -> Text {
  at = @flights.find_where(flight => flight.id == id) else return "no no-message\n"
  message = copy @flights[at]
  if word != "drop" and @cut.has((message.from, message.to)) { return "no split\n" }
  if word != "drop" and @down.has(message.to) { return "no down\n" }
  if word != "copy" { _ = @flights.remove(at) }
  if word == "drop" { "dropped {id}\n" } else { @receive(message) }
}

fn Model.receive(edit self, message: Flight) -> Text {
  var fields = message.about.words().list(), lines = "", replies = List<Text>()
  if fields[0] == "load" {
    sender = if ["OFFER", "CANCEL"].has(message.kind) { message.from } else { message.to }
    lines = "load {sender} {fields[1]} {fields.size / 2 - 1}\n"
    fields.remove_range(0, 2)
  }

  for pair in fields.chunks(2) {
    (view, reply) = @receive_one(message, pair[0], number(pair[1]))
    lines += view
    if reply is some(kind) { _ = replies.push_unique(kind) }
  }

  // If they ever differed, a second line would show it.
  for kind in replies {
    lines += @post(message.to, message.from, kind, message.about)
  }

  lines
}

// Returns the line to print, and the type of the reply.
fn Model.receive_one(edit self, message: Flight, c: Text, sequence: Int) -> (Text, Text?) {
  Flight { from, to: n, kind, .. } = message
  var entry = @entry(n, c)
  if (kind == "OFFER" or kind == "CANCEL") and entry.decisions.get(sequence) is some((stored, _)) {
    return (@view("replayed", n, c), stored)
  }

  fresh = sequence > entry.sequence and (entry.state == "absent" or entry.is_waiting())
  matches = sequence == entry.sequence and from == entry.peer
  if kind == "OFFER" and fresh {
    (@store("received", n, c, Entry { ..entry, state: "pending", sequence, peer: from }), none)
  } else if kind == "CANCEL" and (fresh or (matches and entry.state == "pending")) {
    entry.decisions[sequence] = ("REFUSED", from)
    (@store("withdrawn", n, c, Entry { ..entry, state: "absent", sequence }), "REFUSED")
  } else if kind == "ACCEPTED" and matches and entry.is_waiting() {
    (@store("released", n, c, Entry { ..entry, state: "absent" }), none)
  } else if kind == "REFUSED" and matches and entry.is_waiting() {
    (@store("returned", n, c, Entry { ..entry, state: "held" }), none)
  } else {
    (@view("ignored", n, c), none)
  }
}

fn Model.advance_timers(edit self, n: Text, ticks: Int) -> Text {
  var lines = ""
  for c in @added.sorted() {
    var entry = @entry(n, c)
    if not entry.is_waiting() or @in_load(c, entry.sequence) is not none { continue }
    entry.timer += ticks
    if entry.timer >= 3 {
      entry.timer = 0
      kind: Text = if entry.state == "frozen" { "OFFER" } else { "CANCEL" }
      lines += @send(n, entry.peer, kind, c, entry.sequence)
    }

    @entries[(c, n)] = entry
  }

  for at in 0..@loads.size {
    load = copy @loads[at]
    open = @open_containers(n, load)
    if load.sender != n or open.is_empty() { continue }
    @loads[at].timer += ticks
    if @loads[at].timer >= 3 {
      @loads[at].timer = 0
      kind: Text = if @entry(n, open[0]).state == "frozen" { "OFFER" } else { "CANCEL" }
      lines += @post(n, load.receiver, kind, load.about())
    }
  }

  lines
}

// Every responsible node gets a line, so that a second one would show.
fn Model.audit(self, c: Text) -> Text {
  if not @added.has(c) { return "no no-container\n" }
  if @away.has(c) { return "no departed\n" }

  var lines = ""
  for (container, n), entry in @entries {
    if container != c { continue }
    is_taken = @entry(entry.peer, c).decisions.get(entry.sequence) is some(("ACCEPTED", _))
    if entry.state == "held" or (entry.is_waiting() and not is_taken) {
      lines += "responsible {c} {n}\n"
    }
  }

  lines
}

fn Shipment.heading(self) -> Text { "load {@sender} {@name} {@offers.size}\n" }

fn Shipment.about(self) -> Text {
  "load {@name}" + @offers.map(((c, sequence)) => " {c} {sequence}").join("")
}

fn Model.find_load(self, s: Text, l: Text) -> Int? {
  @loads.find_where(load => load.sender == s and load.name == l)
}

fn Model.in_load(self, c: Text, sequence: Int) -> Text? {
  load = try @loads.first_where(load => load.offers.has((c, sequence)))
  "no in-load {load.sender} {load.name}\n"
}

// Those whose records at N are waiting or pending on the load.
fn Model.open_containers(self, n: Text, load: Shipment) -> List<Text> {
  load.offers
    .filter(((c, sequence)) => {
      entry = @entry(n, c)
      entry.sequence == sequence and (entry.is_waiting() or entry.state == "pending")
    })
    .map(offer => offer.0)
}

fn Model.offer_load(edit self, n: Text, l: Text, m: Text, typed: [Text]) -> Text {
  if m == n { return "no self\n" }
  if @find_load(n, l) is not none { return "no exists\n" }
  for at, c in typed {
    entry = @entry(n, c)
    if typed[..at].has(c) { return "no duplicate {c}\n" }
    if entry.state != "held" { return "no {entry.state} {c}\n" }
    if entry.sequence == 999999999999999 { return "no exhausted {c}\n" }
  }

  offers = typed.sorted().map(c => (c, @entry(n, c).sequence + 1))
  load = Shipment { sender: n, name: l, receiver: m, offers }
  @loads.push(load)
  @loads.sort_by(each_load => (each_load.sender, each_load.name))

  var lines = load.heading()
  for (c, sequence) in load.offers {
    lines += @store("offered", n, c, Entry { ..@entry(n, c), state: "frozen", sequence, peer: m })
  }

  lines + @post(n, m, "OFFER", load.about())
}

fn Model.decide_load(edit self, n: Text, s: Text, l: Text, kind: Text, state: Text) -> Text {
  at = @find_load(s, l) else return "no no-offer\n"
  load = copy @loads[at]
  stored = load.offers.filter_map(((c, sequence)) => copy @entry(n, c).decisions.get(sequence)?.0)
  if stored.any(earlier => earlier != kind) { return "no decided\n" }
  if stored.is_empty() and (load.receiver != n or @open_containers(n, load).is_empty()) {
    return "no no-offer\n"
  }

  var lines = load.heading()
  for (c, sequence) in load.offers {
    var entry = @entry(n, c)
    if stored.is_empty() {
      entry.decisions[sequence] = (kind, s)
      lines += @store(kind.lower_ascii(), n, c, Entry { ..entry, state })
    } else {
      lines += @view("repeated", n, c)
    }
  }

  lines + @post(n, s, kind, load.about())
}

fn Model.cancel_load(edit self, n: Text, l: Text) -> Text {
  at = @find_load(n, l) else return "no no-offer\n"
  load = copy @loads[at]
  waiting = @open_containers(n, load)
  if waiting.is_empty() { return "no no-offer\n" }

  @loads[at].timer = 0
  var lines = load.heading()
  for (c, _) in load.offers {
    if waiting.has(c) {
      lines += @store("cancelling", n, c, Entry { ..@entry(n, c), state: "recalling" })
    } else {
      lines += @view("ignored", n, c)
    }
  }

  lines + @post(n, load.receiver, "CANCEL", load.about())
}

fn Model.list_loads(self, n: Text) -> Text {
  lines = @loads.filter_map(load => {
    open = @open_containers(n, load)
    state = @entry(n, try open.first()).state
    "open {load.sender} {load.name} {load.receiver} {state} {open.join(" ")}\n"
  })

  "loads {n} {lines.size}\n" + lines.join("")
}
