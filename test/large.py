#!/usr/bin/env python3
"""Runs the built program, $PROGRAM, on many reports, readers and pins, a long chain and text."""
import os

from scout import commit, run

SEAL_SIZE = 16


def many_reports(count):
    def revision(number):
        return commit({f"p{i}": f"revision {number} of {i}" for i in range(count)})

    run("many", revision(1))
    size = os.path.getsize("many/reports.log")
    reads = [f"read old p{i}" for i in range(count)]
    answers = run("many", ["begin old", *revision(2), *revision(3), "vacuum", *reads])
    assert answers[-count - 2] == f"vacuum removed {count:,} versions"
    assert answers[-count - 1:-1] == [f"old read p{i}: revision 1 of {i}" for i in range(count)]

    answers = run("many", ["vacuum", "begin new", "list new"])
    assert answers[2] == "new sees: " + " ".join(sorted(f"p{i}" for i in range(count)))
    assert os.path.getsize("many/reports.log") == size - SEAL_SIZE  # Two seals have become one.


def long_chain(length):
    steps = []
    for i in range(length):
        steps += commit({"okafor": i})
        if i % 2 == 1:
            steps.append(f"begin r{i}")
    readers = range(1, length, 2)
    answers = run("chain", [*steps, "vacuum", *(f"read r{i} okafor" for i in readers)])
    assert answers[len(steps)] == f"vacuum removed {length // 2:,} versions"
    assert answers[len(steps) + 1:][:len(readers)] == [f"r{i} read okafor: {i}" for i in readers]


def large_restore(count):
    names = sorted(f"p{i}" for i in range(count))
    run("restored", [*commit({name: f"on {name}" for name in names}), "pin deadline"])
    run("restored", [*commit({name: "a mistake" for name in names}), "vacuum"])

    one_by_one = [f"restore bo deadline {name}" for name in names[:count // 2]]
    answers = run("restored", [
        "begin bo", "compare bo deadline", *one_by_one, "restore bo deadline",
        "unpin deadline", "vacuum", "compare bo 2", "commit bo",
    ])
    changed = ", ".join(f"{name} changed" for name in names)
    assert answers == [
        "bo began",
        f"bo differs from commit 1: {changed}",
        *["bo restored 1 report from commit 1"] * len(one_by_one),
        f"bo restored {count - len(one_by_one):,} reports from commit 1",
        "unpinned deadline",
        f"vacuum removed {count:,} versions",
        f"bo differs from commit 2: {changed}",
        "bo committed",
    ]
    answers = run("restored", ["begin cy", *(f"read cy {name}" for name in names)])
    assert answers[1:-1] == [f"cy read {name}: on {name}" for name in names]


def many_pins(length):
    steps = []
    for i in range(1, length + 1):
        steps += commit({"okafor": i})
        if i % 2 == 0:
            steps.append(f"pin p{i}")
    assert run("pins", [*steps, "vacuum"])[-1] == f"vacuum removed {length // 2:,} versions"

    pinned = range(2, length + 1, 2)
    steps = [step for i in pinned for step in (f"begin r {i}", "read r okafor", "abandon r")]
    assert run("pins", steps)[1::3] == [f"r read okafor: {i}" for i in pinned]


def many_spared(count, length):
    """Beside many reports that don't change, one gets a long chain, and half of that is spared."""
    steps = commit({f"p{i}": "unchanged" for i in range(count)})
    for i in range(2, length + 1):
        steps += commit({"okafor": i})
    spared = range(length // 2 + 1, length + 1)
    assert run("spared", [*steps, "vacuum keep " + "9" * 1_000_000])[-1].endswith(" 0 versions")
    answers = run("spared", [f"vacuum keep {len(spared)}"])
    assert answers == [f"vacuum removed {spared[0] - 2:,} versions"]

    steps = [step for i in spared for step in (f"begin r {i}", "read r okafor", "abandon r")]
    assert run("spared", steps)[1::3] == [f"r read okafor: {i}" for i in spared]


def long_text(size):
    text = "quick " * (size // 6) + "feet"
    run("long", commit({"okafor": "draft"}) + commit({"okafor": text}))
    assert run("long", ["vacuum", "begin bo", "read bo okafor"])[2] == f"bo read okafor: {text}"


many_reports(200_000)
long_chain(2_000)
large_restore(100_000)
many_pins(2_000)
many_spared(100_000, 2_000)
long_text(20_000_000)
