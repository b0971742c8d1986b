#!/usr/bin/env python3
"""Runs the built program on real folders that have unfinished files in them."""
import os
import signal
import sys
import time

sys.dont_write_bytecode = True
sys.path.insert(0, os.path.dirname(os.path.abspath(__file__)))
from harness import (
    MARKS, Run, case, check, make_folders, process_state, stage, stage_many, stage_movers, storm, wait_until,
)

MIB = 1 << 20


@case
def a_leftover_is_given_up_on():
    check("--high 10 --low 5 --interval 20ms --unfinished *.part --give-up 200ms", "echo", "ran",
          files={"old.part": 12}, exit_code=124, logs="stuck: unfinished 12 B, low mark 5 B")


@case
def whole_names_match_at_any_depth():
    files = {"night/obs1.tmp/table/f0": 2, "night/obs1.tmp/f1.part": 1, ".b.part": 2, "c.PART": 3, "d.part.fits": 3}
    check("--high 10 --low 5 --interval 20ms --unfinished *.part --unfinished obs?.tmp --give-up 0s", "echo", "ran",
          files=files, exit_code=124, logs="peak unfinished: 5 bytes (5 B)")


@case
def a_pause_comes_while_the_piece_is_small():
    check(f"{MARKS} --interval 20ms --lookahead 0s --unfinished *.part --piece-size 1000 --give-up 0s",
          "sh", "-c", "printf 0123456789 > stage/a.part; sleep 0.5; echo done",
          exit_code=0, output="done\n", logs="paused: backlog 10 B, projected 1010 B")


@case
def a_renamed_leftover_adds_nothing():
    check(f"{MARKS} --interval 20ms --lookahead 0s -v --unfinished *.part --piece-size 1000",
          "sh", "-c", "mv stage/old.part stage/older.part; printf 0123456789 > stage/b.fits; sleep 0.5; echo done",
          files={"old.part": 10}, exit_code=0, output="done\n", logs="running: backlog 20 B, projected 30 B")


@case
def a_new_piece_in_a_leftovers_inode_isnt_a_leftover():
    check(f"{MARKS} --interval 20ms --lookahead 0s --window 1ms -v --unfinished *.part --piece-size 300",
          "sh", "-c", "sleep 0.1; rm stage/a.part; printf 01234 > stage/a.part; sleep 0.5",
          files={"a.part": 10}, exit_code=0, logs="running: backlog 5 B, projected 300 B")


@case
def there_is_no_lookahead_once_a_pause_couldnt_end():
    check("--high 1000 --low 200 --interval 20ms --lookahead 1h -v --unfinished *.part --piece-size 300 --give-up 0s",
          "sh", "-c", "head -c 200 /dev/zero > stage/a.part; sleep 0.5; echo done",
          exit_code=0, output="done\n", logs="running: backlog 200 B, projected 500 B")


@case
def giving_up_lets_the_converter_clean_up():
    script = "trap 'echo stopped; exit 3' TERM; head -c 600 /dev/zero > stage/a.part; while :; do sleep 0.05; done"
    check("--high 1000 --low 100 --interval 20ms --unfinished *.part --give-up 200ms", "sh", "-c", script,
          exit_code=124, output="stopped\n", logs="gave up")


@case
def giving_up_kills_a_converter_that_outlasts_its_grace_period():
    script = "trap 'echo asked' TERM; head -c 2000 /dev/zero > stage/a.part; while :; do sleep 0.05; done"
    check(f"{MARKS} --interval 20ms --unfinished *.part --give-up 0s --grace 1s", "sh", "-c", script,
          exit_code=124, output="asked\n", logs="gave up")


@case
def a_file_with_a_finished_name_is_finished():
    script = ("head -c 50 /dev/zero > stage/b.fits; sleep 0.2; ln stage/b.fits stage/b.part; sleep 0.2; "
              "mv stage/a.part stage/a.fits; echo done")
    check("--high 1M --low 500K --interval 20ms --unfinished *.part", "sh", "-c", script,
          files={"a.part": 10}, exit_code=0, output="done\n", logs="peak unfinished: 10 bytes (10 B)")


@case
def giving_up_needs_a_pattern():
    check(f"{MARKS} --interval 20ms --give-up 1m", "echo", "ran", exit_code=125, logs="--unfinished")


@case
def ctrl_z_starts_the_wait_to_give_up_over():
    stage("old.part", 2000)
    run = Run(f"{MARKS} --interval 20ms --unfinished *.part --give-up 2s", "true")
    wait_until(lambda: "stuck" in run.log())
    run.process.send_signal(signal.SIGTSTP)
    wait_until(lambda: process_state(run.process.pid) == "T")
    time.sleep(1)
    continued = time.monotonic()
    run.process.send_signal(signal.SIGCONT)
    assert run.wait() == 124 and time.monotonic() - continued >= 2


@case
def a_storm_of_renames_never_makes_a_finished_file_look_stuck():
    folders = ["stage/a", "stage/m/deep", "stage/z"]
    make_folders(folders)
    stage_many("m/{}.part", 300, 1)
    movers = stage_movers(1000)
    for name in ("one", "two", "set/three"):
        os.link(f"stage/{name}", f"stage/m/{os.path.basename(name)}.part")
    run = Run("--high 1000 --low 301 --interval 1ms --unfinished *.part --give-up 0s", "true")
    wait_until(lambda: "paused" in run.log())
    storm(movers, lambda number: f"{folders[number // 3 % 3]}/moved-{number}")
    run.cancel()
    assert "stuck" not in run.log()


@case
def files_larger_than_the_low_mark_get_finished_without_an_overshoot():
    # It writes sparse files of 160M at 95M a second, and doesn't hurry after a pause.
    converter = """if True:
        import os, time
        for number in range(6):
            with open(f"stage/{number}.part", "wb") as file:
                for step in range(1, 33):
                    time.sleep(5 / 95)
                    file.truncate(step * 5 << 20)
            os.rename(f"stage/{number}.part", f"stage/{number}.fits")"""
    run = Run("--high 400M --low 100M --unfinished *.part --piece-size 160M --give-up 0s",
              sys.executable, "-c", converter)

    # The carrier copies a finished file at 50M a second, and then removes it.
    while run.process.poll() is None:
        ready = sorted(name for name in os.listdir("stage") if name.endswith(".fits"))
        time.sleep(160 / 50 if ready else 0.02)
        if ready:
            os.remove(f"stage/{ready[0]}")

    assert run.wait() == 0 and run.reported("produced") == 6 * 160 * MIB
    assert run.reported("largest overshoot") == 0 and run.reported("time lost") > 1
