#!/usr/bin/env python3
"""Runs the built program, $PROGRAM, on many reports, a long chain, many readers and a long text."""
import os
import subprocess

PROGRAM = os.environ["PROGRAM"]
SEAL_SIZE = 16


def run(store, steps):
    script = "".join(f"{step}\n" for step in steps)
    return subprocess.check_output([PROGRAM, store], input=script, text=True).splitlines()


def commit(reports):
    return ["begin ann", *(f"write ann {name} {text}" for name, text in reports), "commit ann"]


def many_reports(count):
    def revision(number):
        return commit((f"p{i}", f"revision {number} of {i}") for i in range(count))

    run("many", revision(1))
    size = os.path.getsize("many/reports.log")
    reads = [f"read old p{i}" for i in range(count)]
    answers = run("many", ["begin old", *revision(2), *revision(3), "vacuum", *reads])
    assert answers[-count - 2] == f"vacuum removed {count:,} versions"
    assert answers[-count - 1:-1] == [f"old read p{i}: revision 1 of {i}" for i in range(count)]

    answers = run("many", ["vacuum", "begin new", "list new"])
    assert answers[2] == "new sees: " + " ".join(sorted(f"p{i}" for i in range(count)))
    assert os.path.getsize("many/reports.log") == size - SEAL_SIZE  # Two seals have become one.


def long_chain(length):
    steps = []
    for i in range(length):
        steps += commit([("okafor", i)])
        if i % 2 == 1:
            steps.append(f"begin r{i}")
    readers = range(1, length, 2)
    answers = run("chain", [*steps, "vacuum", *(f"read r{i} okafor" for i in readers)])
    assert answers[len(steps)] == f"vacuum removed {length // 2:,} versions"
    assert answers[len(steps) + 1:][:len(readers)] == [f"r{i} read okafor: {i}" for i in readers]


def long_text(size):
    text = "quick " * (size // 6) + "feet"
    run("long", commit([("okafor", "draft")]) + commit([("okafor", text)]))
    assert run("long", ["vacuum", "begin bo", "read bo okafor"])[2] == f"bo read okafor: {text}"


many_reports(200_000)
long_chain(2_000)
long_text(20_000_000)
