#!/usr/bin/env python3
"""Runs the built program, $PROGRAM, on large inputs, and compares all of its output.

Each case is large enough that work which grows with the square of the input would time out.
"""
import itertools
import os
import subprocess
import time

COUNT = 200_000
NODES = [f"node-{n:011}" for n in range(64)]
A, B = NODES[0], NODES[-1]
FULL_LOAD = [f"{n:016}" for n in range(100)]


def many_handovers():
    """One container goes back and forth, and its first decision is still there at the end."""
    yield f"add {A} C", f"added {A} C held 0"
    for seq in range(1, COUNT + 1):
        giver, taker = (A, B) if seq % 2 else (B, A)
        offer, reply = 2 * seq - 1, 2 * seq
        yield f"offer {giver} C {taker}", (
            f"offered {giver} C frozen {seq} {taker}\nsend {offer} {giver} {taker} OFFER C {seq}")
        yield f"deliver {offer}", f"received {taker} C pending {seq} {giver}"
        yield "audit C", f"responsible C {giver}"
        yield f"accept {taker} C {seq}", (
            f"accepted {taker} C held {seq}\nsend {reply} {taker} {giver} ACCEPTED C {seq}")
        yield f"deliver {reply}", f"released {giver} C absent {seq}"
    yield f"accept {B} C 1", (
        f"repeated {B} C absent {COUNT}\nsend {2 * COUNT + 1} {B} {A} ACCEPTED C 1")


def many_waits():
    """Many containers wait at once. They're offered in the reverse of their resends' order."""
    containers = [f"{n:016}" for n in range(COUNT)]
    flights = []

    def send(container):
        flights.append(f"{len(flights) + 1} {A} {B} OFFER {container} 1")
        return f"\nsend {flights[-1]}"

    for c in reversed(containers):
        yield f"add {A} {c}", f"added {A} {c} held 0"
        yield f"offer {A} {c} {B}", f"offered {A} {c} frozen 1 {B}" + send(c)
    yield f"tick {A}\ntick {A}\ntick {A}", (
        "\n".join([f"ticked {A}"] * 3) + "".join(map(send, containers)))
    yield f"crash {A}\nrestart {A}", f"crashed {A}\nrestarted {A}" + "".join(map(send, containers))
    yield "net", f"net {len(flights)}" + "".join(f"\nflight {line}" for line in flights)
    for message in range(1, len(flights) + 1):
        yield f"drop {message}", f"dropped {message}"
    for _ in range(COUNT):
        yield "net", "net 0"


def many_idle_records():
    """Ticks and restarts don't pay for records that aren't waiting."""
    for n in range(COUNT):
        yield f"add {A} C{n}", f"added {A} C{n} held 0"
        yield f"tick {A}\ncrash {A}\nrestart {A}", f"ticked {A}\ncrashed {A}\nrestarted {A}"


def load_name(seq):
    return f"{seq:016}"


def load_step(sender, name, word, node, containers, state):
    return f"load {sender} {name} {len(containers)}" + "".join(
        f"\n{word} {node} {c} {state}" for c in containers)


def add_all(containers):
    for c in containers:
        yield f"add {A} {c}", f"added {A} {c} held 0"


def offer_and_accept_load(giver, taker, containers, seq):
    """Takes the run's load number `seq` as far as its ACCEPTED, which is left in flight as 2 * seq."""
    offer, reply, name = 2 * seq - 1, 2 * seq, load_name(seq)
    about = f"load {name} " + " ".join(f"{c} {seq}" for c in containers)
    yield f"offer-load {giver} {name} {taker} {' '.join(reversed(containers))}", (
        load_step(giver, name, "offered", giver, containers, f"frozen {seq} {taker}")
        + f"\nsend {offer} {giver} {taker} OFFER {about}")
    yield f"deliver {offer}", (
        load_step(giver, name, "received", taker, containers, f"pending {seq} {giver}"))
    yield f"loads {taker}", (
        f"loads {taker} 1\nopen {giver} {name} {taker} pending {' '.join(containers)}")
    yield f"accept-load {taker} {giver} {name}", (
        load_step(giver, name, "accepted", taker, containers, f"held {seq}")
        + f"\nsend {reply} {taker} {giver} ACCEPTED {about}")


def hand_over_loads(containers, count):
    """Loads go back and forth, and no event pays for the ones that are finished."""
    yield from add_all(containers)
    for seq in range(1, count + 1):
        giver, taker = (A, B) if seq % 2 else (B, A)
        yield from offer_and_accept_load(giver, taker, containers, seq)
        yield f"deliver {2 * seq}", (
            load_step(giver, load_name(seq), "released", giver, containers, f"absent {seq}"))
        yield f"tick {giver}\ncrash {giver}\nrestart {giver}\nloads {giver}", (
            f"ticked {giver}\ncrashed {giver}\nrestarted {giver}\nloads {giver} 0")
    yield f"accept {B} {containers[0]} 1", f"no in-load {A} {load_name(1)}"


def many_finished_loads():
    return hand_over_loads(["C"], COUNT // 2)


def many_full_loads():
    return hand_over_loads(FULL_LOAD, COUNT // 100)


def many_open_loads():
    """Many loads wait at once. They're offered in the reverse of their resends' order."""
    names = [f"{n:016}" for n in range(COUNT // 2)]
    ids = itertools.count(1)

    def send(name):
        return f"\nsend {next(ids)} {A} {B} OFFER load {name} {name} 1"

    for name in reversed(names):
        yield f"add {A} {name}", f"added {A} {name} held 0"
        yield f"offer-load {A} {name} {B} {name}", (
            load_step(A, name, "offered", A, [name], f"frozen 1 {B}") + send(name))
    for message, name in enumerate(reversed(names), 1):
        yield f"deliver {message}", load_step(A, name, "received", B, [name], f"pending 1 {A}")
    yield f"tick {A}\ntick {A}\ntick {A}", "\n".join([f"ticked {A}"] * 3) + "".join(map(send, names))
    yield f"crash {A}\nrestart {A}", f"crashed {A}\nrestarted {A}" + "".join(map(send, names))
    for node, state in (A, "frozen"), (B, "pending"):
        yield f"loads {node}", f"loads {node} {len(names)}" + "".join(
            f"\nopen {A} {name} {B} {state} {name}" for name in names)


def many_flights():
    """One container lands at each node in turn, and then many are away at once."""
    for n in range(COUNT):
        node = NODES[n % len(NODES)]
        yield f"add {node} C\ndepart {node} C", f"added {node} C held 0\ndeparted {node} C absent 0"
    for n in range(COUNT):
        yield f"add {A} C{n}\ndepart {A} C{n}", f"added {A} C{n} held 0\ndeparted {A} C{n} absent 0"
    for n in range(COUNT):
        yield f"audit C{n}\nadd {B} C{n}", f"no departed\nadded {B} C{n} held 0"


def many_loads_that_fly_home():
    """Each full load's ACCEPTED is lost, and its containers land at the sender, which still waits."""
    yield from add_all(FULL_LOAD)
    for seq in range(1, COUNT // 100 + 1):
        yield from offer_and_accept_load(A, B, FULL_LOAD, seq)
        yield f"drop {2 * seq}", f"dropped {2 * seq}"
        for c in FULL_LOAD:
            yield f"depart {B} {c}", f"departed {B} {c} absent {seq}"
            yield f"add {A} {c}", f"added {A} {c} held {seq}"
        yield f"crash {A}\nrestart {A}\nloads {A}", f"crashed {A}\nrestarted {A}\nloads {A} 0"


def long_lines():
    size = 20_000_000
    yield "#" + " x" * size + "\n" + " " * size + "tick" + "\t" * size + A, f"ticked {A}"


for case in [many_handovers, many_waits, many_idle_records, many_finished_loads, many_full_loads,
             many_open_loads, many_flights, many_loads_that_fly_home, long_lines]:
    events, answers = ("\n".join(lines) + "\n" for lines in zip(*case()))
    start = time.monotonic()
    run = subprocess.run(
        [os.environ["PROGRAM"], *NODES], input=events, capture_output=True, text=True, timeout=60)
    print(f"{case.__name__}: {time.monotonic() - start:.2f} s")
    assert (run.returncode, run.stderr) == (0, ""), (run.returncode, run.stderr)
    assert run.stdout == answers, f"{case.__name__}: wrong output"
