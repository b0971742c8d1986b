#!/usr/bin/env python3
"""Checks that a pause only delays real programs, even those that watch for a child's stop."""
import itertools
import os
import random
import shlex
import subprocess
import sys

sys.dont_write_bytecode = True
sys.path.insert(0, os.path.dirname(os.path.abspath(__file__)))
from harness import MARKS, Run, case, check, stage, wait_until, write


@case
def a_script_with_job_control_doesnt_take_a_pause_for_the_end_of_its_step():
    write("job.sh", """
        set -m
        printf 0123456789 > stage/first.fits
        sh -c 'for i in $(seq 100); do printf x; sleep 0.01; done' > stage/a.part
        echo "step ended with $?"
        mv stage/a.part stage/a.fits
        stat -c 'published %s' stage/a.fits""")
    script = "for w in 1 2 3 4 5 6; do timeout 2 sh -c 'while :; do :; done' & done; timeout 9 bash job.sh; wait"
    check(f"{MARKS} --interval 5ms --lookahead 1h", "sh", "-c", script,
          exit_code=0, output="step ended with 0\npublished 100\n", logs="paused: ")


@case
def a_converter_under_script_carries_on_after_a_pause():
    command = "printf 0123456789 > stage/a.fits; sleep 1; seq 100000; echo finished > result"
    check(f"{MARKS} --interval 50ms --lookahead 1h --window 200ms",
          "sh", "-c", f"script -qec '{command}' /dev/null > /dev/null; cat result",
          exit_code=0, output="finished\n", logs="paused: backlog 10 B")


WATCHER = """if True:
    import os, sys, threading
    child = os.spawnlp(os.P_NOWAIT, "sh", "sh", "-c", sys.argv[1])
    threading.Thread(target=lambda: os._exit(os.waitpid(child, os.WUNTRACED)[1] != 0)).start()"""

# Each runs the shell command that follows it, and fails if that fails or if it takes a stop for the end.
PARENTS = [
    ["sh", "-c", 'sh -c "$0"; exit $?'],
    ["bash", "-c", 'set -m; sh -c "$0"; exit $?'],
    ["timeout", "100", "sh", "-c"],
    ["setsid", "--wait", "sh", "-c"],
    [sys.executable, "-c", WATCHER],
    ["sh", "-c", 'SHELL=/bin/sh exec script -qec "$0" /dev/null'],
]


@case
def any_chain_of_parents_ends_as_it_would_with_no_pauses():
    draw = random.Random(1)
    chains = [[*pair, draw.choice(PARENTS)] for pair in itertools.product(PARENTS, repeat=2)]

    # Sharing one core with a busy loop makes them slow to act on a signal, and spares the other scripts.
    on_one_core = ["taskset", "--cpu-list", str(max(os.sched_getaffinity(0)))]
    busy = subprocess.Popen([*on_one_core, "timeout", "200", "sh", "-c", "while :; do :; done"])
    try:
        for number, chain in enumerate(chains):
            # The output makes it wait for `script`, which misses an exit that's right after a resume.
            command = f"touch {number}.started; until [ -e {number}.finish ]; do sleep 0.01; done; seq 30000"
            for parent in chain:
                command = shlex.join([*parent, command])
            print("parents:", *map(PARENTS.index, chain), flush=True)
            options = f"{MARKS} --interval 1ms --lookahead 0s --window 1ms"
            run = Run(options, *on_one_core, "sh", "-c", f"{command} > /dev/null")
            wait_until(lambda: os.path.exists(f"{number}.started"))
            for _ in range(4):
                for size, state in ((1001, "paused"), (0, "running")):
                    stage("a", size)
                    wait_until(lambda: run.log().rsplit("backpause: ", 1)[1].startswith(state))

            write(f"{number}.finish", "")
            assert run.wait() == 0
    finally:
        busy.terminate()
        busy.wait()


@case
def a_parent_that_stops_itself_long_after_the_pause_is_continued_too():
    parent = """if True:
        import os, signal, time
        signal.pthread_sigmask(signal.SIG_BLOCK, [signal.SIGCHLD])
        child = os.spawnlp(os.P_NOWAIT, "sh", "sh", "-c", "printf 0123456789 > stage/a.fits; exec sleep 100")
        assert signal.sigwaitinfo([signal.SIGCHLD]).si_code == os.CLD_STOPPED
        time.sleep(1.5)
        for _ in range(2):
            os.kill(os.getpid(), signal.SIGSTOP)
        os.kill(child, signal.SIGKILL)"""
    check(f"{MARKS} --interval 20ms --lookahead 1h --window 1ms", sys.executable, "-c", parent,
          exit_code=0, logs="in 1 pause")
