#!/usr/bin/env python3
"""Runs the built program on a real folder, while other processes fill, rename and drain it."""
import fcntl
import itertools
import os
import signal
import sys
import time

sys.dont_write_bytecode = True
sys.path.insert(0, os.path.dirname(os.path.abspath(__file__)))
from harness import (
    MARKS, Run, case, check, idle, make_folders, stage, stage_many, stage_movers, start_idle, storm, wait_until, write,
)

KIB = 1024
NO_LIMIT = "--high 1P --low 1T --interval 1ms --verbose"


def wait_for_fresh_scan(run):
    lines = run.log().count("\n")
    wait_until(lambda: run.log().count("\n") >= lines + 2)


@case
def a_slow_carrier_keeps_the_folder_under_the_high_mark():
    converter = """if True:
        import os, time
        for number in range(60):
            with open(f"stage/{number:02}.part", "wb", buffering=0) as file:
                for _ in range(4):
                    file.write(bytes(16 * 1024))
                    time.sleep(0.01)
            os.rename(f"stage/{number:02}.part", f"stage/{number:02}.fits")"""
    run = Run("--high 2M --low 256K --interval 20ms --lookahead 1s", sys.executable, "-c", converter)

    # The carrier only works while the converter is paused, and empties the folder slowly.
    carried = 0
    while run.process.poll() is None:
        ready = sorted(name for name in os.listdir("stage") if name.endswith(".fits"))
        if ready and run.log().rsplit("backpause: ", 1)[-1].startswith("paused"):
            os.rename(f"stage/{ready[0]}", "stage/claimed")
            carried += os.path.getsize("stage/claimed")
            os.remove("stage/claimed")
        time.sleep(0.03)

    assert run.wait() == 0
    assert run.reported("largest overshoot") == 0 and run.reported("time lost") > 0.5
    assert run.reported("produced") == 60 * 64 * KIB and run.reported("drained") == carried


@case
def a_storm_of_renames_is_neither_production_nor_drainage():
    folders = ["stage/a", "stage/m/deep", "stage/z"]
    make_folders(folders)
    stage_many("m/{}", 300, 1)
    movers = stage_movers(1000)
    run, _ = start_idle(NO_LIMIT)
    storm(movers, lambda number: f"{folders[number // 3 % 3]}/moved-{number}", relinked="stage/two")
    run.cancel()
    assert run.reported("produced") == 0 and run.reported("drained") == 0
    assert run.reported("peak backlog") == 3300 and run.reported("time lost") == 0


@case
def a_new_file_in_an_old_inode_is_production():
    stage("old", 5000)
    run, _ = start_idle(NO_LIMIT)
    time.sleep(0.05)
    os.remove("stage/old")
    stage("new", 3000)
    wait_for_fresh_scan(run)
    run.cancel()
    assert run.reported("produced") == 3000 and run.reported("drained") == 5000


@case
def a_second_name_adds_nothing_and_links_are_not_followed():
    os.mkdir("outside")
    write("outside/c.fits", "abcdefg")
    script = ("ln stage/a.fits stage/b.fits; ln -s ../outside stage/folder; ln -s ../outside/c.fits stage/c.fits; "
              "sleep 0.2; echo done")
    check(f"{MARKS} --interval 20ms", "sh", "-c", script,
          files={"a.fits": 10}, exit_code=0, output="done\n", logs="peak backlog: 10 bytes (10 B)")


@case
def a_file_that_is_replaced_or_moved_out_is_drainage():
    script = "mv stage/a.fits stage/night/b.fits; sleep 0.2; mv stage/c.fits sent.fits; sleep 0.2; echo done"
    check(f"{MARKS} --interval 20ms", "sh", "-c", script, files={"a.fits": 10, "night/b.fits": 3, "c.fits": 4},
          exit_code=0, output="done\n", logs="drained: 7 bytes (7 B)")


@case
def staged_files_are_left_as_they_were():
    def snapshot():
        stats = {entry.name: entry.stat(follow_symlinks=False) for entry in os.scandir("stage")}
        return {name: (s.st_size, s.st_atime_ns, s.st_mtime_ns, s.st_ctime_ns) for name, s in stats.items()}

    stage("a", 700)
    stage(os.fsdecode(b"\xff\n"), 30)
    os.mkfifo("stage/pipe")
    os.symlink("/", "stage/link")
    before = snapshot()
    run, _ = start_idle(NO_LIMIT)
    wait_for_fresh_scan(run)
    run.cancel()
    assert snapshot() == before and run.reported("peak backlog") == 730


@case
def a_pause_ends_in_a_tree_with_more_folders_than_inotify_can_queue():
    def limit(name):
        with open(f"/proc/sys/fs/inotify/{name}") as file:
            return int(file.read())

    count = limit("max_queued_events") + 100
    if count > min(50_000, limit("max_user_watches") // 2):
        print("skipped, since this machine's inotify limits don't allow it")
        return

    for number in range(count):
        os.makedirs(f"stage/{number // 100}/{number}")
    stage("old", 2000)
    run = Run(f"{MARKS} --interval 1ms", "true")
    wait_until(lambda: "paused" in run.log())
    os.remove("stage/old")
    wait_until(lambda: "running" in run.log())
    assert run.wait() == 0 and run.reported("drained") == 2000


@case
def a_scan_doesnt_wait_for_a_file_that_another_program_holds():
    signal.signal(signal.SIGIO, lambda *_: None)
    holds = [
        (fcntl.flock, fcntl.LOCK_EX),
        (fcntl.lockf, fcntl.LOCK_EX),
        (fcntl.fcntl, fcntl.F_SETLEASE, fcntl.F_WRLCK),
    ]

    for (hold, *arguments), comes_midway in itertools.product(holds, (False, True)):
        with open("held", "w+b") as file:
            file.truncate(2000)
            hold(file, *arguments)
            if not comes_midway:
                os.rename("held", "stage/held")
            run = Run(f"{MARKS} --interval 1ms", *idle())
            if comes_midway:
                wait_until(lambda: "running" in run.log())
                os.rename("held", "stage/held")
            wait_until(lambda: "paused: backlog 1.9 KiB" in run.log())
            run.cancel()
        os.remove("stage/held")
