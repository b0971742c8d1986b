"""What the scripts in this folder share."""
import itertools
import os
import re
import shlex
import signal
import subprocess
import time

PROGRAM = os.path.abspath(os.environ["PROGRAM"])
MARKS = "--high 1000 --low 500"
runs = []


def case(function):
    """Runs the function at once, in a new folder that has an empty stage/."""
    print(function.__name__, flush=True)
    os.makedirs(f"{function.__name__}/stage")
    os.chdir(function.__name__)
    try:
        function()
    except BaseException:
        for run in runs:
            print(run.log()[-3000:])
        raise
    finally:
        while runs:
            process = runs.pop().process
            process.kill()
            process.wait()
        os.chdir("..")


def arguments(options, command):
    """The options are split as a shell would split them, and only the folder is added."""
    return ["--folder", "stage", *shlex.split(options), *command]


class Run:
    """The built program, watching stage/."""

    def __init__(self, options, *command, launcher=(PROGRAM,), stderr=None):
        with open("log", "w") as log:
            words = [*launcher, *arguments(options, command)]
            self.process = subprocess.Popen(words, stdin=subprocess.DEVNULL, stderr=stderr or log)
        runs.append(self)

    def wait(self):
        return self.process.wait(timeout=50)

    def cancel(self):
        self.process.terminate()
        assert self.wait() == -signal.SIGTERM

    def log(self):
        with open("log") as log:
            return log.read()

    def reported(self, label):
        return float(re.search(f"^backpause: {label}: ([0-9.]+) ", self.log(), re.M)[1])


def idle(prelude=""):
    """A converter that does nothing after its prelude, in one process, whose id is in idle.pid."""
    return ("sh", "-c", f"{prelude}echo $$ > idle.pid; exec sleep 100")


def start_idle(options, prelude="", **settings):
    """Returns the run and the converter's process id, once that has started."""
    return Run(options, *idle(prelude), **settings), read_pid("idle")


def check(options, *command, files={}, input="", exit_code, output="", logs):
    """Stages files of these sizes, and runs the built program to its end."""
    for name, size in files.items():
        make_folders([os.path.dirname(f"stage/{name}")])
        stage(name, size)
    words = [PROGRAM, *arguments(options, command)]
    run = subprocess.run(words, input=input, capture_output=True, text=True, timeout=20)
    assert (run.returncode, run.stdout) == (exit_code, output) and logs in run.stderr, run


def wait_until(condition):
    deadline = time.monotonic() + 20
    while not condition():
        assert time.monotonic() < deadline, "timed out"
        time.sleep(0.01)


def stage(name, size):
    """Creates or resizes a file in one step, so that no scan sees any size in between."""
    with open(f"stage/{name}", "ab") as file:
        file.truncate(size)


def make_folders(paths):
    for path in paths:
        os.makedirs(path, exist_ok=True)


def stage_many(name, count, size):
    """Stages files in one folder. Each has its number in place of the {} in the name."""
    make_folders([os.path.dirname(f"stage/{name}")])
    for number in range(count):
        stage(name.format(number), size)


def stage_movers(size):
    """Stages two files and a folder that has a third, and returns their paths for a storm."""
    make_folders(["stage/set"])
    for name in ("one", "two", "set/three"):
        stage(name, size)
    return ["stage/one", "stage/two", "stage/set"]


def storm(paths, target, gaps=(0, 0.0002), seconds=2, relinked=None):
    """Keeps renaming the paths in turn, and returns where they end up.

    target(number) is the new path for each move. The storm lasts for `seconds` with each of the gaps
    between moves. The one that starts at `relinked` is moved by linking it and removing its old name.
    """
    current, numbers = list(paths), itertools.count()
    for gap in gaps:
        deadline = time.monotonic() + seconds
        while time.monotonic() < deadline:
            number = next(numbers)
            mover, new_path = number % len(paths), target(number)
            if paths[mover] == relinked:
                os.link(current[mover], new_path)
                os.remove(current[mover])
            else:
                os.rename(current[mover], new_path)
            current[mover] = new_path
            if gap:
                time.sleep(gap)
    return current


def write(path, text):
    with open(path, "w") as file:
        file.write(text)


def read_pid(name):
    path = f"{name}.pid"
    wait_until(lambda: os.path.exists(path) and os.path.getsize(path) > 0)
    with open(path) as file:
        return int(file.read())


def process_state(pid):
    try:
        with open(f"/proc/{pid}/stat") as file:
            return file.read().rsplit(")", 1)[1].split()[0]
    except (FileNotFoundError, ProcessLookupError):
        return None
