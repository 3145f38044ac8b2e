// Each event gets the answer that its rule gives: in short examples, and in random histories.
import random
import ./model { Model }

test "a down node says so before any other check" {
  var cluster = Cluster(node_names)
  _ = cluster.play("add ramp C1\ncrash ramp")
  event = each(
    "add ramp C1",
    "depart ramp C1",
    "move ramp C2",
    "offer ramp C1 ramp",
    "accept ramp C1 1",
    "refuse ramp C1 1",
    "cancel ramp C1 1",
    "offer-load ramp T1 ramp C1",
    "accept-load ramp shed T1",
    "refuse-load ramp shed T1",
    "cancel-load ramp T1",
    "loads ramp",
    "show ramp C1",
    "tick ramp",
    "crash ramp",
  )
  expect cluster.play(event) == "no down\n"
}

test "a refused add doesn't register the container" {
  var cluster = Cluster(node_names)
  expect cluster.play("crash ramp\nadd ramp C1\naudit C1") == "no no-container\n"
  expect cluster.play("add shed C1") == "added shed C1 held 0\n"
  expect cluster.play("add cold C1") == "no exists\n"
}

test "a cut link comes before a down receiver, and the sender may be down" {
  var cluster = Cluster(node_names)
  _ = cluster.play("add ramp C1\noffer ramp C1 shed\ncrash ramp\ncrash shed\nsplit ramp shed")
  event = each("deliver 1", "copy 1")
  expect cluster.play(event) == "no split\n"
  expect cluster.play("heal shed ramp\n{event}") == "no down\n"
  expect cluster.play("restart shed\n{event}") == "received shed C1 pending 1 ramp\n"
}

test "a copy stays in flight, and a delivered message doesn't" {
  var cluster = Cluster(node_names)
  expect cluster.play("add ramp C1\noffer ramp C1 shed\ncopy 1\nnet")
    == "net 1\nflight 1 ramp shed OFFER C1 1\n"
  expect cluster.play("deliver 1\nnet") == "net 0\n"
}

test "responsibility passes when acceptance is stored, even at a node that's then down" {
  var cluster = Cluster(node_names)
  expect cluster.play("add ramp C1\noffer ramp C1 shed\ndeliver 1\naudit C1")
    == "responsible C1 ramp\n"
  expect cluster.play("accept shed C1 1\ncrash shed\naudit C1") == "responsible C1 shed\n"
}

test "a load is offered and delivered whole, in ASCII order" {
  var cluster = Cluster(node_names)
  expect cluster.play("add ramp C2\nadd ramp C10\noffer-load ramp T1 shed C2 C10") == """
    load ramp T1 2
    offered ramp C10 frozen 1 shed
    offered ramp C2 frozen 1 shed
    send 1 ramp shed OFFER load T1 C10 1 C2 1

    """
  expect cluster.play("deliver 1")
    == "load ramp T1 2\nreceived shed C10 pending 1 ramp\nreceived shed C2 pending 1 ramp\n"
}

test "a refused load freezes nothing, and doesn't use up its name" {
  var cluster = Cluster(node_names)
  _ = cluster.play("add ramp C1\nadd ramp C2\noffer ramp C2 shed")
  (containers_typed, reason) =
    each(("C1 C9 C2", "absent C9"), ("C1 C2 C1", "frozen C2"), ("C1 C1 C2", "duplicate C1"))
  expect cluster.play("offer-load ramp T1 shed {containers_typed}") == "no {reason}\n"
  expect cluster.play("offer-load ramp T1 shed C1").starts_with("load ramp T1 1\n")
  expect cluster.play("offer-load ramp T1 shed C9") == "no exists\n"
  expect cluster.play("offer-load ramp T1 ramp C9") == "no self\n"
}

// Ramp has offered C1 and C2 to shed as its load T1, in message 1.
fn cluster_with_load() -> Cluster {
  var cluster = Cluster(node_names)
  _ = cluster.play("add ramp C1\nadd ramp C2\noffer-load ramp T1 shed C1 C2")
  cluster
}

test "a load is decided in one message, which can be repeated but not reversed" {
  var cluster = cluster_with_load()
  (event, opposite, kind, ending) = each(
    ("accept-load", "refuse-load", "ACCEPTED", "released ramp C2 absent 1\n"),
    ("refuse-load", "accept-load", "REFUSED", "returned ramp C2 held 1\n"),
  )
  message = "shed ramp {kind} load T1 C1 1 C2 1\n"
  expect cluster.play("{event} shed ramp T1") == "no no-offer\n"
  expect cluster.play("copy 1\n{event} shed ramp T1").ends_with("send 2 {message}")
  expect cluster.play("{event} shed ramp T1").ends_with("send 3 {message}")
  expect cluster.play("deliver 1").ends_with("send 4 {message}")
  expect cluster.play("{opposite} shed ramp T1") == "no decided\n"
  expect cluster.play("deliver 2").ends_with(ending)
  expect cluster.play("{event} {each("ramp ramp", "ramp shed", "cold ramp")} T1") == "no no-offer\n"
}

test "a withdrawn load counts as refused, whether or not its OFFER had arrived" {
  var cluster = cluster_with_load()
  _ = cluster.play(each("copy 1", "net"))
  expect cluster.play("cancel-load ramp T1\ndeliver 2") == """
    load ramp T1 2
    withdrawn shed C1 absent 1
    withdrawn shed C2 absent 1
    send 3 shed ramp REFUSED load T1 C1 1 C2 1

    """
  expect cluster.play("deliver 1\naccept-load shed ramp T1") == "no decided\n"
  expect cluster.play("refuse-load shed ramp T1").contains("repeated shed C1 absent 1\n")
  expect cluster.play("deliver 3\ncancel-load ramp T1") == "no no-offer\n"
}

test "one container of a load can't be decided or cancelled alone, and other refusals come first" {
  var cluster = cluster_with_load()
  in_load = "no in-load ramp T1\n"
  expect cluster.play("accept shed C1 1") == "no no-offer\n"
  expect cluster.play("deliver 1\n{each("accept shed", "refuse shed", "cancel ramp")} C2 1")
    == in_load
  expect cluster.play("cancel ramp C2 2") == "no no-offer\n"
  expect cluster.play("accept-load shed ramp T1\naccept shed C1 1") == in_load
  expect cluster.play("refuse shed C1 1") == "no decided\n"

  // Its later offers are its own.
  expect cluster.play("offer shed C1 ramp\ndeliver 3\ncancel ramp C1 1") == "no no-offer\n"
  expect cluster.play("accept ramp C1 2\noffer ramp C1 shed\ncancel ramp C1 3")
    .starts_with("cancelling")
  expect cluster.play("accept shed C1 1") == in_load
}

test "open loads are listed by sender and then name, with just the containers that are open" {
  var cluster = cluster_with_load()
  _ = cluster.play("add shed A\nadd cold B\noffer-load shed S ramp A\noffer-load cold U shed B")
  expect cluster.play("deliver 1\ndeliver 3\nloads shed") == """
    loads shed 3
    open cold U shed pending B
    open ramp T1 shed pending C1 C2
    open shed S ramp frozen A

    """
  _ = cluster.play("accept-load shed ramp T1\noffer shed C1 ramp\ndeliver 5\ncancel-load ramp T1")
  expect cluster.play("loads ramp") == "loads ramp 1\nopen ramp T1 shed recalling C2\n"
  expect cluster.play("cancel-load cold U\ndeliver 7\nloads shed")
    == "loads shed 1\nopen shed S ramp frozen A\n"
}

test "a container that has departed is nobody's, even after a crash" {
  var cluster = Cluster(node_names)
  expect cluster.play("add ramp C1\ndepart shed C1") == "no absent\n"
  expect cluster.play("depart ramp C1") == "departed ramp C1 absent 0\n"
  expect cluster.play("crash ramp\nrestart ramp\naudit C1") == "no departed\n"
  expect cluster.play(each("move ramp C1", "offer ramp C1 shed", "depart ramp C1")) == "no absent\n"
}

test "one container of a load departs by itself, and the load's sender still hears the outcome" {
  var cluster = cluster_with_load()
  _ = cluster.play("copy 1\naccept-load shed ramp T1\ndrop 2\ndepart shed C1")
  expect cluster.play("audit C1") == "no departed\n"
  expect cluster.play("audit C2") == "responsible C2 shed\n"
  expect cluster.play("{each("deliver 1", "accept-load shed ramp T1")}\ndeliver 3")
    == "load ramp T1 2\nreleased ramp C1 absent 1\nreleased ramp C2 absent 1\n"
  expect cluster.play("move shed C1") == "no absent\n"
}

// Shed accepted C1 from ramp, and it has flown. Ramp is still frozen, and the OFFER and the
// ACCEPTED are still in flight as messages 1 and 2.
fn cluster_with_departure() -> Cluster {
  var cluster = Cluster(node_names)
  _ = cluster.play("add ramp C1\noffer ramp C1 shed\ncopy 1\naccept shed C1 1\ndepart shed C1")
  cluster
}

test "a container lands at any node, at the sequence that it left at" {
  var cluster = cluster_with_departure()
  name = each(node_names)
  expect cluster.play("add {name} C1") == "added {name} C1 held 1\n"
  expect cluster.play("add {each(node_names)} C1") == "no exists\n"
  expect cluster.play("audit C1") == "responsible C1 {name}\n"
  expect cluster.play("refuse shed C1 1") == "no decided\n"
}

test "an acceptance from before the flight doesn't answer an offer after it" {
  var cluster = cluster_with_departure()
  expect cluster.play("add ramp C1\noffer ramp C1 shed\ndeliver 2")
    == "ignored ramp C1 frozen 2 shed\n"
  expect cluster.play("deliver 1").starts_with("replayed shed C1 absent 1\n")
  expect cluster.play("deliver 3") == "received shed C1 pending 2 ramp\n"
  expect cluster.play("audit C1") == "responsible C1 ramp\n"
}

test "a refusal from before the flight doesn't give the container a second holder" {
  var cluster = Cluster(node_names)
  _ = cluster.play("add ramp C1\noffer ramp C1 shed\ndeliver 1\nrefuse shed C1 1\ncopy 2")
  expect cluster.play("depart ramp C1\ncopy 2") == "ignored ramp C1 absent 1\n"
  expect cluster.play("add ramp C1\noffer ramp C1 shed\ndeliver 3\naccept shed C1 2\ndeliver 2")
    == "ignored ramp C1 frozen 2 shed\n"
  expect cluster.play("audit C1") == "responsible C1 shed\n"
}

test "a landing ends the wait of the node that it lands at, and of no other" {
  var cluster = cluster_with_departure()
  _ = cluster.play(each("net", "cancel ramp C1 1"))
  resend = each("tick ramp\ntick ramp\ntick ramp", "crash ramp\nrestart ramp")
  expect cluster.play("add cold C1\n{resend}").contains("send")
  expect cluster.play("depart cold C1\nadd ramp C1") == "added ramp C1 held 1\n"
  expect not cluster.play(resend).contains("send")
  expect cluster.play("deliver 2") == "ignored ramp C1 held 1\n"
}

test "a container that lands at its load's sender stops waiting, and the rest still wait" {
  var cluster = cluster_with_load()
  _ = cluster.play("deliver 1\naccept-load shed ramp T1\ndepart shed C1\nadd ramp C1")
  expect cluster.play("loads ramp") == "loads ramp 1\nopen ramp T1 shed frozen C2\n"
  expect cluster.play("crash ramp\nrestart ramp")
    == "restarted ramp\nsend 3 ramp shed OFFER load T1 C1 1 C2 1\n"

  (ending, answer) = each(
    ("deliver 2", "load ramp T1 2\nignored ramp C1 held 1\nreleased ramp C2 absent 1\n"),
    ("depart shed C2\nadd ramp C2", "added ramp C2 held 1\n"),
  )
  expect cluster.play(ending) == answer
  expect cluster.play("loads ramp") == "loads ramp 0\n"
  expect cluster.play("crash ramp\nrestart ramp") == "restarted ramp\n"
}

test "every answer matches a plain model of the spec" (seed: u64) {
  var rng = random.new(seed), cluster = Cluster(node_names), plain = Model()
  mix = each(mixes)
  for _ in 0..history_size {
    event = cluster.random_event(edit rng, mix)
    expect cluster.play(event) == plain.answer(event)
  }
}
