#!/usr/bin/env python3
"""Kills the built program, $PROGRAM, at random moments as it recovers, commits and vacuums."""
import os
import random
import subprocess
import time

PROGRAM = os.environ["PROGRAM"]
PROSPECTS = ["ito", "okafor", "silva"]
KILLS = 100


def text_of(revision):
    return f"{revision} " + "x" * 3000


def write_script(first_revision):
    with open("script", "w") as script:
        script.write("begin bo\nwrite bo uncommitted Never saved\n")
        for revision in range(first_revision, first_revision + 200):
            script.write("begin ann\n")
            for prospect in PROSPECTS:
                script.write(f"write ann {prospect} {text_of(revision)}\n")
            script.write("commit ann\n")
            if revision % 3 == 0:
                script.write("vacuum\n")


def run_and_kill(answers_first):
    """Kills a run soon after it has given that many answers. Returns the commits acknowledged."""
    with subprocess.Popen([PROGRAM, "club", "script"], stdout=subprocess.PIPE, text=True) as run:
        answers = [run.stdout.readline() for _ in range(answers_first)]
        time.sleep(random.uniform(0, 0.006))
        run.kill()
        answers += run.stdout.readlines()
    assert run.returncode in (0, -9), run.returncode
    return answers.count("ann committed\n")


def saved_revision():
    """Returns the revision that the store holds, which has to be whole."""
    script = "begin cy\nlist cy\n" + "".join(f"read cy {name}\n" for name in PROSPECTS)
    lines = subprocess.check_output([PROGRAM, "club"], input=script, text=True).splitlines()
    assert os.listdir("club") == ["reports.log"]
    if lines[1] == "cy sees no reports":
        return 0
    assert lines[1] == "cy sees: " + " ".join(PROSPECTS), lines[1]
    revision = int(lines[2].split()[3])
    assert lines[2:5] == [f"cy read {name}: {text_of(revision)}" for name in PROSPECTS]
    return revision


revision = 0
for _ in range(KILLS):
    write_script(revision + 1)
    acknowledged = revision + run_and_kill(random.randrange(40))
    with open("script", "w") as script:
        script.write("vacuum\n")
    run_and_kill(0)  # This one is aimed at the recovery.
    revision = saved_revision()
    assert acknowledged <= revision <= acknowledged + 1, (acknowledged, revision)

print(f"{revision} commits survived {2 * KILLS} kills")
