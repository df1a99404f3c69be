"""How the scripts in this folder run the built program, $PROGRAM, and write its steps."""
import os
import subprocess

PROGRAM = os.environ["PROGRAM"]


def commit(reports):
    """Returns the steps by which ann commits each report's text, or deletes it if that's None."""
    changes = [
        f"delete ann {name}" if text is None else f"write ann {name} {text}"
        for name, text in reports.items()
    ]
    return ["begin ann", *changes, "commit ann"]


def script_of(steps):
    return "".join(f"{step}\n" for step in steps)


def attempt(store, steps):
    """Runs the steps, and returns the finished process, whatever its exit code."""
    return subprocess.run([PROGRAM, store], input=script_of(steps), text=True, capture_output=True)


def run(store, steps):
    """Runs the steps, which have to succeed, and returns their answers."""
    finished = attempt(store, steps)
    assert finished.returncode == 0, (finished.returncode, finished.stderr)
    return finished.stdout.splitlines()


def start(store, steps=None, stdout=subprocess.PIPE):
    """Starts a run, and returns its process. With no steps, it waits for them on its stdin."""
    command = [PROGRAM, store]
    if steps is not None:
        with open("script", "w") as script:
            script.write(script_of(steps))
        command.append("script")
    return subprocess.Popen(command, stdin=subprocess.PIPE, stdout=stdout, text=True)
