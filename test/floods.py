#!/usr/bin/env python3
"""Runs the built program while files in the folder are written faster than inotify can report."""
import contextlib
import os
import subprocess
import sys
import time

sys.dont_write_bytecode = True
sys.path.insert(0, os.path.dirname(os.path.abspath(__file__)))
from harness import (
    MARKS, Run, case, check, make_folders, read_pid, stage, stage_many, stage_movers, start_idle, storm, wait_until,
    write,
)

LOGS = f"{MARKS} --interval 1ms --ignore *.log"


@contextlib.contextmanager
def flood(folder):
    """Has four other processes append to logs in the folder, as fast as they can."""
    loop = "while :; do echo a line; done >> $0"
    logs = [f"{folder}/{number}.log" for number in range(4)]
    writers = [subprocess.Popen(["timeout", "100", "sh", "-c", loop, log]) for log in logs]
    try:
        wait_until(lambda: all(map(os.path.exists, logs)))
        yield
    finally:
        for writer in writers:
            writer.terminate()
            writer.wait()


def write_until(condition, files):
    """Writes to two files in turn, so that each write takes a place in inotify's queue."""
    deadline = time.monotonic() + 30
    while not condition():
        assert time.monotonic() < deadline, "timed out"
        for file in files * 1000:
            os.pwrite(file.fileno(), b"x", 0)  # On Linux, this appends if the file was opened to.


@case
def a_scan_is_complete_while_logs_are_written():
    write("job.sh", """
        cd stage
        seq -f %g.fits 20000 | xargs touch
        for w in 1 2 3 4; do timeout 6 sh -c 'while :; do echo a line; done' >> $w.log & done
        sleep 1
        head -c 2048 /dev/zero > a.part
        sleep 1.5
        echo not paused""")
    check(f"{MARKS} --interval 20ms --ignore *.log --unfinished *.part --give-up 0s", "sh", "job.sh",
          exit_code=124, logs="stuck: unfinished 2.0 KiB, low mark 500 B")


@case
def a_run_starts_and_its_pause_ends_while_logs_are_written():
    stage_many("{}.fits", 20_000, 0)
    stage("old", 2000)
    with flood("stage"):
        run = Run(LOGS, "true")
        wait_until(lambda: "paused" in run.log())
        os.remove("stage/old")
        assert run.wait() == 0 and run.reported("drained") == 2000


@case
def a_pause_ends_while_logs_are_written_and_another_folder_is_never_left_alone():
    stage_many("data/{}.fits", 20_000, 0)
    stage("data/old", 2000)
    run = Run(LOGS, "true")
    wait_until(lambda: "paused" in run.log())
    with flood("stage"):
        os.remove("stage/data/old")
        for number in range(20_000):
            os.rename(f"stage/data/{number}.fits", "stage/data/claimed")
            os.remove("stage/data/claimed")
            time.sleep(0.001)
            if "running" in run.log():
                break
        else:
            assert False, "the pause didn't end"

    assert run.wait() == 0 and run.reported("drained") == 2000


@case
def renames_during_a_flood_are_neither_production_nor_drainage():
    folders = ["stage", "stage/a", "stage/m/deep", "stage/z"]
    make_folders(folders)
    stage_many("m/{}", 3000, 0)
    movers = stage_movers(100)
    run, _ = start_idle(LOGS)
    with flood("stage"):
        storm(movers, lambda number: f"{folders[number % 4]}/moved-{number}", gaps=(0, 0.002, 0.03), seconds=1)

    run.cancel()
    assert run.reported("produced") == 0 and run.reported("drained") == 0


@case
def a_large_busy_folder_is_still_seen_to_drain():
    stage_many("{}", 50_000, 10)

    # It floods the folder as `write_until` does.
    converter = """if True:
        import os
        files = [os.open(f"stage/busy-{n}", os.O_WRONLY | os.O_CREAT) for n in range(2)]
        with open("busy.pid", "w") as file:
            file.write(str(os.getpid()))
        while True:
            for file in files:
                os.pwrite(file, b"x", 0)"""
    run = Run("--high 1P --low 1T --interval 1ms --verbose", sys.executable, "-c", converter)
    read_pid("busy")

    # The folder is never left alone, and the drainage has to show while that's so.
    for number in range(50_000):
        os.rename(f"stage/{number}", "stage/claimed")
        os.remove("stage/claimed")
        time.sleep(0.001)
        if number >= 1000 and "draining 0 B/s" not in run.log().splitlines()[-1]:
            break
    else:
        assert False, "no drainage was seen"

    run.cancel()
    assert run.reported("produced") == 2 and run.reported("drained") == 10 * (number + 1)


@case
def a_pause_ends_while_another_program_keeps_writing_in_a_large_folder():
    stage_many("{}", 100_000, 0)
    stage("old", 2000)
    run = Run(f"{MARKS} --interval 1ms --verbose", "true")
    wait_until(lambda: "paused" in run.log())

    with open("stage/a", "wb") as one, open("stage/b", "wb") as other:
        lines = run.log().count("\n")
        write_until(lambda: run.log().count("\n") > lines, [one, other])
        os.remove("stage/old")
        write_until(lambda: "running" in run.log(), [one, other])

    assert run.wait() == 0


@case
def a_pause_ends_while_logs_keep_growing():
    stage_many("{}.log", 20_000, 1 << 30)
    stage("old", 2000)
    run = Run(LOGS, "true")
    wait_until(lambda: "paused" in run.log())

    with open("stage/0.log", "ab") as one, open("stage/1.log", "ab") as other:
        os.remove("stage/old")
        write_until(lambda: "running" in run.log(), [one, other])

    assert run.wait() == 0 and run.reported("peak backlog") == 2000
    assert run.reported("produced") == 0 and run.reported("drained") == 2000
