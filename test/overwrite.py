#!/usr/bin/env python3
"""Copies files over the log with the real cp, while the built program, $PROGRAM, has it open."""
import os
import signal
import subprocess

from scout import commit, run, script_of, start

MARK_END = 36


def backup_during_large_commit(store, count):
    """Returns False if this script was held up for so long that it missed the commit."""
    log = f"{store}/reports.log"
    run(store, commit({"okafor": "Grade 9"}))
    subprocess.check_call(["cp", log, "backup"])
    steps = commit({f"r{i}": "Quick feet" for i in range(count)})

    with open("answers", "w") as answers:
        with start(store, steps, stdout=answers) as running:
            while running.poll() is None and os.path.getsize(log) == os.path.getsize("backup"):
                pass
            running.send_signal(signal.SIGSTOP)  # So the commit can't end while cp starts.
            has_mark_moved = subprocess.call(["cmp", "-s", "-n", str(MARK_END), "backup", log]) != 0
            subprocess.call(["cp", "backup", log])
            running.send_signal(signal.SIGCONT)

    if has_mark_moved:
        return False
    with open("answers") as answers:
        assert "ann committed\n" not in answers, "the lost commit was acknowledged"
    assert running.returncode == 2, running.returncode
    return True


def other_log_during_transaction(name, cp, ending):
    ours, other = f"{name}-ours", f"{name}-other"
    run(ours, commit({"okafor": "Grade 9"}) + ending)
    run(other, commit({"okafor": "Grade 2"}) + ending)

    with start(ours) as running:
        print("begin t\nread t okafor", file=running.stdin, flush=True)
        assert running.stdout.readline() == "t began\n"
        assert running.stdout.readline() == "t read okafor: Grade 9\n"
        subprocess.check_call(["touch", "-r", f"{ours}/reports.log", f"{other}/reports.log"])
        subprocess.check_call([*cp, f"{other}/reports.log", f"{ours}/reports.log"])
        later_steps = ["read t okafor", "write t silva New", "commit t"]
        answers, _ = running.communicate(script_of(later_steps))

    assert (running.returncode, answers) == (2, ""), (running.returncode, answers)
    subprocess.check_call(["diff", "-r", ours, other])


assert any(backup_during_large_commit(f"large{attempt}", 1_000_000) for attempt in range(5))
other_log_during_transaction("plain", ["cp"], [])
other_log_during_transaction("same-time", ["cp", "-p"], [])
other_log_during_transaction("same-ending", ["cp"], commit({"ito": "Brave " * 10_000}))
