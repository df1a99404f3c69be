#!/usr/bin/env python3
"""Kills the built program, $PROGRAM, at random moments as it recovers, commits, pins and vacuums."""
import os
import random
import subprocess
import time

PROGRAM = os.environ["PROGRAM"]
PROSPECTS = ["ito", "okafor", "silva"]
KILLS = 100
BUFFER_SIZE = 1 << 20
LARGE_COMMIT_KILLS = 5
PINNING_KILLS = 50
SPARING_KILLS = 50


def reports_of(revision):
    """Each revision deletes another of the reports, and writes the rest."""
    deleted = PROSPECTS[revision % len(PROSPECTS)]
    return {name: f"{revision} {name} " + "x" * 3000 for name in PROSPECTS if name != deleted}


def write_script(first_revision):
    with open("script", "w") as script:
        script.write("begin bo\nwrite bo uncommitted Never saved\n")
        for revision in range(first_revision, first_revision + 200):
            script.write("begin dee\nwrite dee lost Never saved\nwrite dee okafor Never saved\n")
            script.write("begin ann\n")
            reports = reports_of(revision)
            for name in PROSPECTS:
                if name in reports:
                    script.write(f"write ann {name} {reports[name]}\n")
                else:
                    script.write(f"delete ann {name}\n")
            script.write("commit ann\ncommit dee\n")
            if revision % 3 == 0:
                script.write("vacuum\n")


def answers_before_kill(store, answers_first):
    """Kills a run soon after it has given that many answers, and returns all that it gave."""
    with subprocess.Popen([PROGRAM, store, "script"], stdout=subprocess.PIPE, text=True) as run:
        answers = [run.stdout.readline() for _ in range(answers_first)]
        time.sleep(random.uniform(0, 0.006))
        run.kill()
        answers += run.stdout.readlines()
    assert run.returncode in (0, -9), run.returncode
    return answers


def run_and_kill(answers_first):
    """Returns the number of commits that were acknowledged before the kill."""
    answers = answers_before_kill("club", answers_first)
    assert "dee committed\n" not in answers
    return answers.count("ann committed\n")


def answers_to(store, script):
    return subprocess.check_output([PROGRAM, store], input=script, text=True).splitlines()


def saved_revision():
    """Returns the revision that the store holds, which has to be whole."""
    script = "begin cy\nlist cy\n" + "".join(f"read cy {name}\n" for name in PROSPECTS)
    lines = answers_to("club", script)
    assert os.listdir("club") == ["reports.log"]
    if lines[1] == "cy sees no reports":
        return 0
    reads = [line for line in lines if line.startswith("cy read ")]
    revision = int(reads[0].split()[3])
    reports = reports_of(revision)
    assert lines[1] == "cy sees: " + " ".join(reports), lines[1]
    assert reads == [f"cy read {name}: {text}" for name, text in reports.items()]
    return revision


def kill_small_commits():
    revision = 0
    for _ in range(KILLS):
        write_script(revision + 1)
        acknowledged = revision + run_and_kill(random.randrange(70))
        with open("script", "w") as script:
            script.write("vacuum\n")
        run_and_kill(0)  # This one is aimed at the recovery.
        revision = saved_revision()
        assert acknowledged <= revision <= acknowledged + 1, (acknowledged, revision)

    print(f"{revision} commits survived {2 * KILLS} kills")


def kill_pinning():
    """Each revision is pinned, and the one before it is then unpinned and vacuumed away."""
    def commit(revision):
        return f"begin ann\nwrite ann okafor {revision}\ncommit ann\n"

    answers_to("pinned", commit(1) + "pin deadline\n")
    for _ in range(PINNING_KILLS):
        last = int(answers_to("pinned", "begin cy\nread cy okafor\n")[1].split()[-1])
        answers_to("pinned", f"pin r{last}\n")
        with open("script", "w") as script:
            for revision in range(last + 1, last + 200):
                script.write(f"{commit(revision)}pin r{revision}\nunpin r{revision - 1}\nvacuum\n")
        answers = answers_before_kill("pinned", random.randrange(40))

        # The pins after each change to them. One more may have been saved than was answered.
        states = [[last + i // 2, last + (i + 1) // 2] for i in range(400)]
        done = sum(answer.startswith(("pinned", "unpinned")) for answer in answers)
        listed = answers_to("pinned", "pins\n")[0].removeprefix("pins: ").split(", ")
        pins = {pin.split()[0]: int(pin.split()[-1]) for pin in listed}
        expected = [{"deadline": 1, **{f"r{n}": n for n in state}} for state in states]
        assert pins in expected[done:done + 2], (pins, last, done)

        for name, revision in pins.items():
            read = answers_to("pinned", f"vacuum\nbegin old {name}\nread old okafor\n")[2]
            assert read == f"old read okafor: {revision}", (name, read)
        answers_to("pinned", "".join(f"unpin {name}\n" for name in pins if name != "deadline"))

    print(f"the pins survived {PINNING_KILLS} kills")


def kill_sparing():
    """Each revision is followed by a vacuum that spares three commits."""
    def write_revisions(revisions):
        with open("script", "w") as script:
            for revision in revisions:
                script.write(f"begin ann\nwrite ann okafor {revision}\ncommit ann\nvacuum keep 3\n")

    def read_at(commit):
        script = f"begin old {commit}\nread old okafor\n"
        return subprocess.run([PROGRAM, "spared"], input=script, text=True, capture_output=True)

    last = 3
    write_revisions(range(1, last + 1))
    subprocess.check_output([PROGRAM, "spared", "script"])
    for _ in range(SPARING_KILLS):
        write_revisions(range(last + 1, last + 200))
        answers = answers_before_kill("spared", random.randrange(4, 40))

        # The chain after each commit and vacuum. One more may have been saved than was answered.
        states = [list(range(last - 2 + i // 2, last + 1 + (i + 1) // 2)) for i in range(400)]
        done = sum(answer.startswith(("ann committed", "vacuum")) for answer in answers)
        listed = answers_to("spared", "versions okafor\n")[0].split(", ")
        chain = [int(version.split()[-1]) for version in listed]
        assert chain in states[done:done + 2], (chain, last, done)

        assert "out of reach" in read_at(chain[0] - 1).stderr, chain
        for commit in chain:
            assert f"old read okafor: {commit}\n" in read_at(commit).stdout, (chain, commit)
        answers_to("spared", "vacuum keep 3\n")
        last = chain[-1]

    print(f"the spared commits survived {SPARING_KILLS} kills")


def kill_large_commits():
    """Kills a 60 MB commit once some of its buffers have reached the file."""
    names = [f"p{i:03}" for i in range(600)]
    with open("script", "w") as script:
        script.write("begin ann\ndelete ann okafor\n")
        script.writelines(f"write ann {name} {'x' * 100_000}\n" for name in names)
        script.write("commit ann\n")

    undone = 0
    for _ in range(LARGE_COMMIT_KILLS):
        answers_to("large", "begin bo\nwrite bo okafor Quick\ncommit bo\n")
        size_at_kill = random.randrange(2, 30) * BUFFER_SIZE
        with open("answers", "w") as answers:
            with subprocess.Popen([PROGRAM, "large", "script"], stdout=answers) as run:
                while run.poll() is None and os.path.getsize("large/reports.log") < size_at_kill:
                    pass
                run.kill()
        assert run.returncode in (0, -9), run.returncode

        listed = answers_to("large", "begin cy\nlist cy\n")[1]
        with open("answers") as answers:
            if listed == "cy sees: okafor" and "ann committed\n" not in answers:
                undone += 1
            else:
                assert listed == "cy sees: " + " ".join(names), listed[:200]
        os.remove("large/reports.log")

    print(f"{undone} of {LARGE_COMMIT_KILLS} large commits were cut off, and left no trace")


kill_small_commits()
kill_pinning()
kill_sparing()
kill_large_commits()
