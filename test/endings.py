#!/usr/bin/env python3
"""Runs the built program to its end, and checks what passes through it and how it exits."""
import os
import sys

sys.dont_write_bytecode = True
sys.path.insert(0, os.path.dirname(os.path.abspath(__file__)))
from harness import MARKS, case, check


@case
def the_converter_gets_its_input_and_arguments_and_gives_its_exit_code():
    check(MARKS, "sh", "-c", 'cat; printf "%s\\n" "$@"; exit 7', "sh", "--high", "-v", "two words",
          input="from outside\n", exit_code=7, output="from outside\n--high\n-v\ntwo words\n", logs="in 0 pauses")


@case
def a_missing_converter_is_reported_without_waiting_for_room():
    check(MARKS, "no-such-converter",
          files={"old.fits": 1001}, exit_code=127, logs="can't run no-such-converter: no such file or folder")


@case
def an_overshoot_that_comes_with_the_last_write_is_reported():
    check(f"{MARKS} --interval 1h", "sh", "-c", "head -c 1300 /dev/zero > stage/last.fits; echo done",
          exit_code=0, output="done\n", logs="largest overshoot: 300 bytes (300 B)")


@case
def the_converters_exit_code_is_kept_if_the_last_scan_fails():
    check(f"{MARKS} --interval 1h", "sh", "-c", "mv stage away; exit 3",
          files={"a.fits": 10}, exit_code=3, logs="can't scan, so the report is as of an earlier scan")


@case
def a_writer_that_outlives_the_command_is_in_the_output_and_the_report():
    check(f"{MARKS} --interval 20ms", "sh", "-c", "(sleep 0.5; printf 12345 > stage/late.fits; echo late) & exit 3",
          exit_code=3, output="late\n", logs="produced: 5 bytes (5 B)")
