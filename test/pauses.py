#!/usr/bin/env python3
"""Checks that a pause only delays real programs, even those that watch for a child's stop."""
import os
import sys

sys.dont_write_bytecode = True
sys.path.insert(0, os.path.dirname(os.path.abspath(__file__)))
from harness import case, check, write

MARKS = "--high 1000 --low 500"


@case
def a_script_with_job_control_doesnt_take_a_pause_for_the_end_of_its_step():
    write("job.sh", """
        set -m
        printf 0123456789 > stage/first.fits
        sh -c 'for i in $(seq 100); do printf x; sleep 0.01; done' > stage/a.part
        echo "step ended with $?"
        mv stage/a.part stage/a.fits
        stat -c 'published %s' stage/a.fits""")
    script = "for w in 1 2 3 4 5 6; do timeout 2 sh -c 'while :; do :; done' & done; timeout 9 bash job.sh; wait"
    check(f"{MARKS} --interval 5ms --lookahead 1h", "sh", "-c", script,
          exit_code=0, output="step ended with 0\npublished 100\n", logs="paused: ")
