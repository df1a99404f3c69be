#!/usr/bin/env python3
"""Copies files over the log with the real cp, while the built program, $PROGRAM, has it open."""
import os
import signal
import subprocess

PROGRAM = os.environ["PROGRAM"]


def run(store, script):
    return subprocess.check_output([PROGRAM, store], input=script, text=True)


def commit(name, text):
    return f"begin a\nwrite a {name} {text}\ncommit a\n"


def backup_during_large_commit(count):
    log = "large/reports.log"
    run("large", commit("okafor", "Grade 9"))
    subprocess.check_call(["cp", log, "backup"])
    with open("script", "w") as script:
        script.writelines(["begin t\n", *(f"write t r{i} Quick feet\n" for i in range(count))])
        script.write("commit t\n")

    with open("answers", "w") as answers:
        with subprocess.Popen([PROGRAM, "large", "script"], stdout=answers) as running:
            while running.poll() is None and os.path.getsize(log) == os.path.getsize("backup"):
                pass
            running.send_signal(signal.SIGSTOP)  # So the commit can't end while cp starts.
            subprocess.call(["cp", "backup", log])
            running.send_signal(signal.SIGCONT)

    with open("answers") as answers:
        assert "t committed\n" not in answers, "the lost commit was acknowledged"
    assert running.returncode == 2, running.returncode


backup_during_large_commit(1_000_000)
