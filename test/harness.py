"""What the scripts in this folder share."""
import os
import re
import shlex
import signal
import subprocess
import time

PROGRAM = os.path.abspath(os.environ["PROGRAM"])
runs = []


def case(function):
    """Runs the function at once, in a new folder that has an empty stage/."""
    print(function.__name__, flush=True)
    os.makedirs(f"{function.__name__}/stage")
    os.chdir(function.__name__)
    try:
        function()
    except BaseException:
        for run in runs:
            print(run.log()[-3000:])
        raise
    finally:
        while runs:
            process = runs.pop().process
            process.kill()
            process.wait()
        os.chdir("..")


class Run:
    """The built program, watching stage/."""

    def __init__(self, options, *command, launcher=(PROGRAM,), stderr=None):
        with open("log", "w") as log:
            words = [*launcher, "--folder", "stage", *options.split(), *command]
            self.process = subprocess.Popen(words, stdin=subprocess.DEVNULL, stderr=stderr or log)
        runs.append(self)

    def wait(self):
        return self.process.wait(timeout=50)

    def cancel(self):
        self.process.terminate()
        assert self.wait() == -signal.SIGTERM

    def log(self):
        with open("log") as log:
            return log.read()

    def reported(self, label):
        return float(re.search(f"^backpause: {label}: ([0-9.]+) ", self.log(), re.M)[1])


def check(options, *command, files={}, exit_code, output="", logs):
    """Stages files of these sizes, and runs the built program to its end."""
    for name, size in files.items():
        os.makedirs(os.path.dirname(f"stage/{name}"), exist_ok=True)
        stage(name, size)
    words = [PROGRAM, "--folder", "stage", "--interval", "20ms", *shlex.split(options), *command]
    run = subprocess.run(words, stdin=subprocess.DEVNULL, capture_output=True, text=True, timeout=20)
    assert (run.returncode, run.stdout) == (exit_code, output) and logs in run.stderr, run


def wait_until(condition):
    deadline = time.monotonic() + 20
    while not condition():
        assert time.monotonic() < deadline, "timed out"
        time.sleep(0.01)


def stage(name, size):
    """Creates or resizes a file in one step, so that no scan sees any size in between."""
    with open(f"stage/{name}", "ab") as file:
        file.truncate(size)


def write(path, text):
    with open(path, "w") as file:
        file.write(text)


def read_pid(name):
    path = f"{name}.pid"
    wait_until(lambda: os.path.exists(path) and os.path.getsize(path) > 0)
    with open(path) as file:
        return int(file.read())


def process_state(pid):
    try:
        with open(f"/proc/{pid}/stat") as file:
            return file.read().rsplit(")", 1)[1].split()[0]
    except (FileNotFoundError, ProcessLookupError):
        return None
