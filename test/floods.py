#!/usr/bin/env python3
"""Runs the built program while files in the folder are written faster than inotify can report."""
import contextlib
import os
import subprocess
import sys
import time

sys.dont_write_bytecode = True
sys.path.insert(0, os.path.dirname(os.path.abspath(__file__)))
from harness import (
    MARKS, Run, case, check, make_folders, stage, stage_many, stage_movers, start_idle, storm, wait_until, write,
)

LOGS = f"{MARKS} --interval 1ms --ignore *.log"


@contextlib.contextmanager
def flood(folder):
    loop = "while :; do echo a line; done >> $0"
    logs = [f"{folder}/{number}.log" for number in range(4)]
    writers = [subprocess.Popen(["timeout", "100", "sh", "-c", loop, log]) for log in logs]
    try:
        wait_until(lambda: all(map(os.path.exists, logs)))
        yield
    finally:
        for writer in writers:
            writer.terminate()
            writer.wait()


@case
def a_scan_is_complete_while_logs_are_written():
    write("job.sh", """
        cd stage
        seq -f %g.fits 20000 | xargs touch
        for w in 1 2 3 4; do timeout 6 sh -c 'while :; do echo a line; done' >> $w.log & done
        sleep 1
        head -c 2048 /dev/zero > a.part
        sleep 1.5
        echo not paused""")
    check(f"{MARKS} --interval 20ms --ignore *.log --unfinished *.part --give-up 0s", "sh", "job.sh",
          exit_code=124, logs="stuck: unfinished 2.0 KiB, low mark 500 B")


@case
def a_run_starts_and_its_pause_ends_while_logs_are_written():
    stage_many("{}.fits", 20_000, 0)
    stage("old", 2000)
    with flood("stage"):
        run = Run(LOGS, "true")
        wait_until(lambda: "paused" in run.log())
        os.remove("stage/old")
        assert run.wait() == 0 and run.reported("drained") == 2000


@case
def a_pause_ends_while_logs_are_written_and_another_folder_is_never_left_alone():
    stage_many("data/{}.fits", 20_000, 0)
    stage("data/old", 2000)
    run = Run(LOGS, "true")
    wait_until(lambda: "paused" in run.log())
    with flood("stage"):
        os.remove("stage/data/old")
        for number in range(20_000):
            os.rename(f"stage/data/{number}.fits", "stage/data/claimed")
            os.remove("stage/data/claimed")
            time.sleep(0.001)
            if "running" in run.log():
                break
        else:
            assert False, "the pause didn't end"

    assert run.wait() == 0 and run.reported("drained") == 2000


@case
def renames_during_a_flood_are_neither_production_nor_drainage():
    folders = ["stage", "stage/a", "stage/m/deep", "stage/z"]
    make_folders(folders)
    stage_many("m/{}", 3000, 0)
    movers = stage_movers(100)
    run, _ = start_idle(LOGS)
    with flood("stage"):
        storm(movers, lambda number: f"{folders[number % 4]}/moved-{number}", gaps=(0, 0.002, 0.03), seconds=1)

    run.cancel()
    assert run.reported("produced") == 0 and run.reported("drained") == 0
