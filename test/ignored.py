#!/usr/bin/env python3
"""Runs the built program on real folders that have ignored files in them."""
import os
import sys

sys.dont_write_bytecode = True
sys.path.insert(0, os.path.dirname(os.path.abspath(__file__)))
from harness import case, check

LOGS = "--high 1000 --low 500 --lookahead 0s --ignore *.log"


@case
def a_log_over_the_high_mark_doesnt_delay_the_start():
    check("--high 10 --low 5 --ignore *.log", "echo", "ran",
          files={"run.log": 12}, exit_code=0, output="ran\n", logs="peak backlog: 0 bytes (0 B)")


@case
def whole_names_match_at_any_depth_but_not_the_staging_folders():
    files = {"night/notes/old/a.fits": 5, ".b.log": 2, "c.LOG": 3, "d.log.fits": 4}
    check("--high 10 --low 5 --ignore *.log --ignore notes --ignore stage", "echo", "ran",
          files=files, exit_code=0, output="ran\n", logs="final backlog: 7 bytes (7 B)")


@case
def writing_a_log_isnt_production():
    script = "head -c 5000 /dev/zero > stage/run.log; sleep 0.2; printf 0123456789 > stage/a.fits; sleep 0.2; echo done"
    check(LOGS, "sh", "-c", script, exit_code=0, output="done\n", logs="produced: 10 bytes (10 B)")


@case
def truncating_or_deleting_a_log_isnt_drainage():
    check(LOGS, "sh", "-c", ": > stage/run.log; sleep 0.2; rm stage/old.log stage/a.fits; sleep 0.2; echo done",
          files={"run.log": 5, "old.log": 10, "a.fits": 3}, exit_code=0, output="done\n", logs="drained: 3 bytes (3 B)")


@case
def a_file_with_another_name_counts_in_full():
    check(LOGS, "sh", "-c", "ln stage/a.fits stage/a.log; sleep 0.2; echo done",
          files={"a.fits": 10, "b.log": 3}, exit_code=0, output="done\n", logs="final backlog: 10 bytes (10 B)")


@case
def ignoring_wins_over_being_unfinished():
    files = {"set.part/table": 6, "set.part/write.log": 3, "notes/x.part": 4, "b.fits": 5}
    check("--high 10 --low 5 --ignore *.log --ignore notes --unfinished *.part --give-up 0s", "echo", "ran",
          files=files, exit_code=124, logs="stuck: unfinished 6 B, low mark 5 B")


@case
def a_folder_of_ignored_files_isnt_a_piece():
    script = ("mkdir stage/set.part; printf 0123456789 > stage/set.part/write.log; sleep 0.2; "
              "printf abcde > stage/b.fits; sleep 0.5; echo done")
    check(f"{LOGS} -v --unfinished *.part --piece-size 900", "sh", "-c", script,
          exit_code=0, output="done\n", logs="running: backlog 5 B, projected 10 B")


@case
def a_pattern_with_a_slash_is_refused():
    check("--high 1000 --low 500 --lookahead 0s --ignore logs/*", "echo", "ran",
          exit_code=125, logs="--ignore has to be a shell pattern")
