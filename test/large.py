#!/usr/bin/env python3
"""Runs the built program, $PROGRAM, on large inputs, and compares all of its output.

Each case is large enough that work which grows with the square of the input would time out.
"""
import os
import subprocess
import time

COUNT = 200_000
NODES = [f"node-{n:011}" for n in range(64)]
A, B = NODES[0], NODES[-1]


def many_handovers():
    """One container goes back and forth, and its first decision is still there at the end."""
    yield f"add {A} C", f"added {A} C held 0"
    for seq in range(1, COUNT + 1):
        giver, taker = (A, B) if seq % 2 else (B, A)
        offer, reply = 2 * seq - 1, 2 * seq
        yield f"offer {giver} C {taker}", (
            f"offered {giver} C frozen {seq} {taker}\nsend {offer} {giver} {taker} OFFER C {seq}")
        yield f"deliver {offer}", f"received {taker} C pending {seq} {giver}"
        yield "audit C", f"responsible C {giver}"
        yield f"accept {taker} C {seq}", (
            f"accepted {taker} C held {seq}\nsend {reply} {taker} {giver} ACCEPTED C {seq}")
        yield f"deliver {reply}", f"released {giver} C absent {seq}"
    yield f"accept {B} C 1", (
        f"repeated {B} C absent {COUNT}\nsend {2 * COUNT + 1} {B} {A} ACCEPTED C 1")


def many_waits():
    """Many containers wait at once. They're offered in the reverse of their resends' order."""
    containers = [f"{n:016}" for n in range(COUNT)]
    flights = []

    def send(container):
        flights.append(f"{len(flights) + 1} {A} {B} OFFER {container} 1")
        return f"\nsend {flights[-1]}"

    for c in reversed(containers):
        yield f"add {A} {c}", f"added {A} {c} held 0"
        yield f"offer {A} {c} {B}", f"offered {A} {c} frozen 1 {B}" + send(c)
    yield f"tick {A}\ntick {A}\ntick {A}", (
        "\n".join([f"ticked {A}"] * 3) + "".join(map(send, containers)))
    yield f"crash {A}\nrestart {A}", f"crashed {A}\nrestarted {A}" + "".join(map(send, containers))
    yield "net", f"net {len(flights)}" + "".join(f"\nflight {line}" for line in flights)
    for message in range(1, len(flights) + 1):
        yield f"drop {message}", f"dropped {message}"
    for _ in range(COUNT):
        yield "net", "net 0"


def many_idle_records():
    """Ticks and restarts don't pay for records that aren't waiting."""
    for n in range(COUNT):
        yield f"add {A} C{n}", f"added {A} C{n} held 0"
        yield f"tick {A}\ncrash {A}\nrestart {A}", f"ticked {A}\ncrashed {A}\nrestarted {A}"


def long_lines():
    size = 20_000_000
    yield "#" + " x" * size + "\n" + " " * size + "tick" + "\t" * size + A, f"ticked {A}"


for case in [many_handovers, many_waits, many_idle_records, long_lines]:
    events, answers = ("\n".join(lines) + "\n" for lines in zip(*case()))
    start = time.monotonic()
    run = subprocess.run(
        [os.environ["PROGRAM"], *NODES], input=events, capture_output=True, text=True, timeout=60)
    print(f"{case.__name__}: {time.monotonic() - start:.2f} s")
    assert (run.returncode, run.stderr) == (0, ""), (run.returncode, run.stderr)
    assert run.stdout == answers, f"{case.__name__}: wrong output"
