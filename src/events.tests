fn parse(line: [u8]) -> Event? { parse_line(line, Set.of(["ramp", "shed"])) }

const samples: List<(Text, Event)> = [
  ("add ramp C1", :at_node("ramp", :add("C1"))),
  ("depart ramp C1", :at_node("ramp", :depart("C1"))),
  ("move ramp C1", :at_node("ramp", :move("C1"))),
  ("offer ramp C1 shed", :at_node("ramp", :offer("C1", "shed"))),
  ("accept ramp C1 7", :at_node("ramp", :decide("C1", 7, :accept))),
  ("refuse ramp C1 7", :at_node("ramp", :decide("C1", 7, :refuse))),
  ("cancel ramp C1 7", :at_node("ramp", :cancel("C1", 7))),
  ("accept-load ramp shed T1", :at_node("ramp", :decide_load(("shed", "T1"), :accept))),
  ("refuse-load ramp shed T1", :at_node("ramp", :decide_load(("shed", "T1"), :refuse))),
  ("cancel-load ramp T1", :at_node("ramp", :cancel_load("T1"))),
  ("loads ramp", :at_node("ramp", :list_loads)),
  ("show ramp C1", :at_node("ramp", :show("C1"))),
  ("tick ramp", :at_node("ramp", :tick)),
  ("crash ramp", :at_node("ramp", :crash)),
  ("restart ramp", :restart("ramp")),
  ("deliver 7", :deliver(7)),
  ("copy 7", :deliver_copy(7)),
  ("drop 7", :drop(7)),
  ("split shed ramp", :split("shed", "ramp")),
  ("heal shed ramp", :heal("shed", "ramp")),
  ("net", :net),
  ("audit C1", :audit("C1")),
]

test "each event is read, whatever blanks surround its fields" {
  for (line, event) in samples {
    expect parse(line) == event
    expect parse("\t {line.replace(" ", " \t ")} \t") == event
  }
}

test "each event needs exactly its fields, each in its form" {
  for (line, _) in samples {
    expect parse("{line} 1") fails Fault.malformed
    fields = line.words().list()
    for at in 1..fields.size {
      expect parse(fields[..at].join(" ")) fails Fault.missing

      var damaged = copy fields
      damaged[at] = "?"
      expect parse(damaged.join(" ")) fails Fault.malformed
    }
  }
}

test "each node that an event names has to be known" {
  name = each("ramp", "shed")
  for (line, _) in samples {
    if line.contains(name) {
      expect parse(line.replace(name, "dock")) fails Fault.unknown_node
    }
  }
}

test "a load has 1 to 100 containers, and each field has its form" {
  expect parse("offer-load ramp T1 shed C2 C1")
    == :at_node("ramp", :offer_load("T1", "shed", ["C2", "C1"]))
  expect parse("offer-load ramp T1 shed" + " C".repeat(100))
      is some(:at_node(_, :offer_load(_, _, containers)))
    and containers.size == 100
  expect parse("offer-load dock T1 shed" + " C".repeat(each(101, 102, 500))) fails Fault.malformed
  expect parse("offer-load" + " ?".repeat(each(0..4))) fails Fault.missing
  expect parse(
    "offer-load {each("? T1 dock C", "dock t1 shed C", "dock T1 ? C", "dock T1 shed C ?")}"
  ) fails Fault.malformed
  expect parse("offer-load {each("dock T1 shed", "ramp T1 dock")} C") fails Fault.unknown_node
}

test "faults are found in the spec's order" {
  expect parse("Add") fails Fault.malformed
  expect parse("offer ? ?") fails Fault.missing
  expect parse("offer dock C1 Shed") fails Fault.malformed
  expect parse("accept dock C1 0") fails Fault.malformed
}

test "blank lines and comments are skipped" {
  expect parse(each("", " \t", "#", " \t#net", "# add ? ?")) is none
  expect parse(['#', 0xff]) is none
}

test "only spaces and tabs are blanks, and a comment can't follow an event" {
  expect parse(each("net\r", "\r", "tick\u{b}ramp", "net\u{c}", "net # all")) fails Fault.malformed
  expect parse([0xff]) fails Fault.malformed
}

test "any bytes are an event, a skipped line or a fault" (line: List<u8>) {
  _ = parse(line) catch Fault(_) { none }
}
