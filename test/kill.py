#!/usr/bin/env python3
"""Kills the built program, $PROGRAM, at random moments as it recovers, commits, pins and vacuums."""
import os
import random
import time

from scout import attempt, commit, run, start

PROSPECTS = ["ito", "okafor", "silva"]
KILLS = 100
BUFFER_SIZE = 1 << 20
LARGE_COMMIT_KILLS = 5
PINNING_KILLS = 50
SPARING_KILLS = 50


def reports_of(revision):
    """Each revision deletes another of the reports, and writes the rest."""
    deleted = PROSPECTS[revision % len(PROSPECTS)]
    return {name: f"{revision} {name} " + "x" * 3000 for name in PROSPECTS if name != deleted}


def small_commits(first_revision):
    """ann commits each revision, dee loses a conflict with it, and bo never commits."""
    steps = ["begin bo", "write bo uncommitted Never saved"]
    for revision in range(first_revision, first_revision + 200):
        steps += ["begin dee", "write dee lost Never saved", "write dee okafor Never saved"]
        reports = reports_of(revision)
        steps += [*commit({name: reports.get(name) for name in PROSPECTS}), "commit dee"]
        if revision % 3 == 0:
            steps.append("vacuum")
    return steps


def answers_before_kill(store, steps, answers_first):
    """Kills a run soon after it has given that many answers, and returns all that it gave."""
    with start(store, steps) as running:
        answers = [running.stdout.readline() for _ in range(answers_first)]
        time.sleep(random.uniform(0, 0.006))
        running.kill()
        answers += running.stdout.readlines()
    assert running.returncode in (0, -9), running.returncode
    return answers


def run_and_kill(steps, answers_first):
    """Returns the number of commits that were acknowledged before the kill."""
    answers = answers_before_kill("club", steps, answers_first)
    assert "dee committed\n" not in answers
    return answers.count("ann committed\n")


def saved_revision():
    """Returns the revision that the store holds, which has to be whole."""
    lines = run("club", ["begin cy", "list cy", *(f"read cy {name}" for name in PROSPECTS)])
    assert os.listdir("club") == ["reports.log"]
    if lines[1] == "cy sees no reports":
        return 0
    reads = [line for line in lines if line.startswith("cy read ")]
    revision = int(reads[0].split()[3])
    reports = reports_of(revision)
    assert lines[1] == "cy sees: " + " ".join(reports), lines[1]
    assert reads == [f"cy read {name}: {text}" for name, text in reports.items()]
    return revision


def kill_small_commits():
    revision = 0
    for _ in range(KILLS):
        acknowledged = revision + run_and_kill(small_commits(revision + 1), random.randrange(70))
        run_and_kill(["vacuum"], 0)  # This one is aimed at the recovery.
        revision = saved_revision()
        assert acknowledged <= revision <= acknowledged + 1, (acknowledged, revision)

    print(f"{revision} commits survived {2 * KILLS} kills")


def pinning_work(last):
    """Each revision is pinned, and the one before it is then unpinned and vacuumed away.

    Returns the steps, and the pins at first and after each change to them.
    """
    steps, states = [], [{"deadline": 1, f"r{last}": last}]
    for revision in range(last + 1, last + 200):
        new, old = f"r{revision}", f"r{revision - 1}"
        steps += [*commit({"okafor": revision}), f"pin {new}"]
        states.append({**states[-1], new: revision})
        steps += [f"unpin {old}", "vacuum"]
        states.append({"deadline": 1, new: revision})
    return steps, states


def kill_pinning():
    run("pinned", [*commit({"okafor": 1}), "pin deadline"])
    for _ in range(PINNING_KILLS):
        last = int(run("pinned", ["begin cy", "read cy okafor"])[1].split()[-1])
        run("pinned", [f"pin r{last}"])
        steps, states = pinning_work(last)
        answers = answers_before_kill("pinned", steps, random.randrange(40))

        # One more change may have been saved than was answered.
        done = sum(answer.startswith(("pinned", "unpinned")) for answer in answers)
        listed = run("pinned", ["pins"])[0].removeprefix("pins: ").split(", ")
        pins = {pin.split()[0]: int(pin.split()[-1]) for pin in listed}
        assert pins in states[done:done + 2], (pins, last, done)

        for name, revision in pins.items():
            read = run("pinned", ["vacuum", f"begin old {name}", "read old okafor"])[2]
            assert read == f"old read okafor: {revision}", (name, read)
        run("pinned", [f"unpin {name}" for name in pins if name != "deadline"])

    print(f"the pins survived {PINNING_KILLS} kills")


def sparing_work(chain, revisions):
    """Each revision is followed by a vacuum that spares three commits.

    Returns the steps, and okafor's chain at first and after each commit and each vacuum.
    """
    steps, states = [], [chain]
    for revision in revisions:
        steps += commit({"okafor": revision})
        states.append(states[-1] + [revision])
        steps.append("vacuum keep 3")
        states.append(states[-1][-3:])
    return steps, states


def kill_sparing():
    def read_at(number):
        return attempt("spared", [f"begin old {number}", "read old okafor"])

    chain = [1, 2, 3]
    steps, _ = sparing_work([], chain)
    run("spared", steps)
    for _ in range(SPARING_KILLS):
        last = chain[-1]
        steps, states = sparing_work(chain, range(last + 1, last + 200))
        answers = answers_before_kill("spared", steps, random.randrange(4, 40))

        # One more commit or vacuum may have been saved than was answered.
        done = sum(answer.startswith(("ann committed", "vacuum")) for answer in answers)
        listed = run("spared", ["versions okafor"])[0].split(", ")
        chain = [int(version.split()[-1]) for version in listed]
        assert chain in states[done:done + 2], (chain, last, done)

        assert "out of reach" in read_at(chain[0] - 1).stderr, chain
        for number in chain:
            assert f"old read okafor: {number}\n" in read_at(number).stdout, (chain, number)
        run("spared", ["vacuum keep 3"])
        chain = chain[-3:]

    print(f"the spared commits survived {SPARING_KILLS} kills")


def kill_large_commits():
    """Kills a 60 MB commit once some of its buffers have reached the file."""
    names = [f"p{i:03}" for i in range(600)]
    steps = commit({"okafor": None, **{name: "x" * 100_000 for name in names}})

    log = "large/reports.log"
    undone = 0
    for _ in range(LARGE_COMMIT_KILLS):
        run("large", commit({"okafor": "Quick"}))
        size_at_kill = random.randrange(2, 30) * BUFFER_SIZE
        with open("answers", "w") as answers:
            with start("large", steps, stdout=answers) as running:
                while running.poll() is None and os.path.getsize(log) < size_at_kill:
                    pass
                running.kill()
        assert running.returncode in (0, -9), running.returncode

        listed = run("large", ["begin cy", "list cy"])[1]
        with open("answers") as answers:
            if listed == "cy sees: okafor" and "ann committed\n" not in answers:
                undone += 1
            else:
                assert listed == "cy sees: " + " ".join(names), listed[:200]
        os.remove(log)

    print(f"{undone} of {LARGE_COMMIT_KILLS} large commits were cut off, and left no trace")


kill_small_commits()
kill_pinning()
kill_sparing()
kill_large_commits()
