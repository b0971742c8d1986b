#!/usr/bin/env python3
"""Runs the built program on real folders that have ignored files in them."""
import os
import sys

sys.dont_write_bytecode = True
sys.path.insert(0, os.path.dirname(os.path.abspath(__file__)))
from harness import (
    MARKS, Run, case, check, make_folders, stage, stage_many, stage_movers, start_idle, storm, wait_until,
)

LOGS = f"{MARKS} --interval 20ms --lookahead 0s --ignore *.log"


@case
def a_log_over_the_high_mark_doesnt_delay_the_start():
    check("--high 10 --low 5 --interval 20ms --ignore *.log", "echo", "ran",
          files={"run.log": 12}, exit_code=0, output="ran\n", logs="peak backlog: 0 bytes (0 B)")


@case
def whole_names_match_at_any_depth_but_not_the_staging_folders():
    files = {"night/notes/old/a.fits": 5, ".b.log": 2, "c.LOG": 3, "d.log.fits": 4}
    check("--high 10 --low 5 --interval 20ms --ignore *.log --ignore notes --ignore stage", "echo", "ran",
          files=files, exit_code=0, output="ran\n", logs="final backlog: 7 bytes (7 B)")


@case
def writing_a_log_isnt_production():
    script = "head -c 5000 /dev/zero > stage/run.log; sleep 0.2; printf 0123456789 > stage/a.fits; sleep 0.2; echo done"
    check(LOGS, "sh", "-c", script, exit_code=0, output="done\n", logs="produced: 10 bytes (10 B)")


@case
def truncating_or_deleting_a_log_isnt_drainage():
    check(LOGS, "sh", "-c", ": > stage/run.log; sleep 0.2; rm stage/old.log stage/a.fits; sleep 0.2; echo done",
          files={"run.log": 5, "old.log": 10, "a.fits": 3}, exit_code=0, output="done\n", logs="drained: 3 bytes (3 B)")


@case
def a_file_with_another_name_counts_in_full():
    check(LOGS, "sh", "-c", "ln stage/a.fits stage/a.log; sleep 0.2; echo done",
          files={"a.fits": 10, "b.log": 3}, exit_code=0, output="done\n", logs="final backlog: 10 bytes (10 B)")


@case
def ignoring_wins_over_being_unfinished():
    files = {"set.part/table": 6, "set.part/write.log": 3, "notes/x.part": 4, "b.fits": 5}
    check("--high 10 --low 5 --interval 20ms --ignore *.log --ignore notes --unfinished *.part --give-up 0s",
          "echo", "ran", files=files, exit_code=124, logs="stuck: unfinished 6 B, low mark 5 B")


@case
def a_folder_of_ignored_files_isnt_a_piece():
    script = ("mkdir stage/set.part; printf 0123456789 > stage/set.part/write.log; sleep 0.2; "
              "printf abcde > stage/b.fits; sleep 0.5; echo done")
    check(f"{LOGS} -v --unfinished *.part --piece-size 900", "sh", "-c", script,
          exit_code=0, output="done\n", logs="running: backlog 5 B, projected 10 B")


@case
def a_pattern_with_a_slash_is_refused():
    check(f"{MARKS} --interval 20ms --lookahead 0s --ignore logs/*", "echo", "ran",
          exit_code=125, logs="--ignore has to be a shell pattern")


@case
def a_new_file_in_a_logs_inode_is_production():
    check(LOGS, "sh", "-c", "sleep 0.1; rm stage/a.log; printf 01234 > stage/a.fits; sleep 0.2",
          files={"a.log": 10}, exit_code=0, logs="produced: 5 bytes (5 B)")


@case
def a_path_that_is_too_long_to_watch_below_an_ignored_folder_is_passed_over():
    script = ("p=stage/notes; for i in $(seq 25); do p=$p/$(printf %0200d 0); done; "
              "mkdir -p $p; sleep 0.5; rm -r stage/notes; echo done")
    check(f"{LOGS} --ignore notes", "sh", "-c", script, exit_code=0, output="done\n", logs="in 0 pauses")


@case
def a_move_into_an_ignored_folder_that_can_be_read_isnt_drainage():
    script = "mv stage/a.fits stage/notes/old/; sleep 0.2; rm stage/b.fits; sleep 0.2; echo done"
    check(f"{LOGS} --ignore notes", "sh", "-c", script, files={"a.fits": 10, "b.fits": 3, "notes/old/.keep": 0},
          exit_code=0, output="done\n", logs="drained: 3 bytes (3 B)")


@case
def a_storm_of_renames_to_and_from_ignored_names_is_neither_production_nor_drainage():
    def target(number):
        return f"{folders[number % 4]}/{number}.{'log' if number % 5 < 2 else 'fits'}"

    folders = ["stage/a", "stage/m/notes", "stage/notes", "stage/z"]
    make_folders(folders)
    stage_many("m/{}", 300, 1)
    movers = stage_movers(1000)
    run, _ = start_idle("--high 1P --low 1T --interval 1ms -v --ignore *.log --ignore notes")
    paths = storm(movers, target, relinked="stage/two")
    run.cancel()
    counted = [path for path in paths if "notes" not in path and not path.endswith(".log")]
    assert run.reported("produced") == 0 and run.reported("drained") == 0
    assert run.reported("final backlog") == 300 + 1000 * len(counted)


@case
def a_file_whose_one_counted_name_keeps_moving_never_leaves_the_backlog():
    folders = ["stage/a", "stage/m/deep", "stage/z"]
    make_folders(folders)
    stage_many("m/{}.log", 300, 1)
    os.link("stage/m/150.log", "stage/moving")
    stage("moving", 900)
    run = Run("--high 800 --low 500 --interval 1ms -v --ignore *.log", "true")
    wait_until(lambda: "paused" in run.log())
    storm(["stage/moving"], lambda number: f"{folders[number % 3]}/moved-{number}")
    run.cancel()
    assert all("paused: backlog 900 B" in line for line in run.log().splitlines() if "filling" in line)
