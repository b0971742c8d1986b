#!/usr/bin/env python3
"""Runs the built program while files in the folder are written faster than inotify can report."""
import os
import sys

sys.dont_write_bytecode = True
sys.path.insert(0, os.path.dirname(os.path.abspath(__file__)))
from harness import case, check, write


@case
def a_scan_is_complete_while_logs_are_written():
    write("job.sh", """
        cd stage
        seq -f %g.fits 20000 | xargs touch
        for w in 1 2 3 4; do timeout 6 sh -c 'while :; do echo a line; done' >> $w.log & done
        sleep 1
        head -c 2048 /dev/zero > a.part
        sleep 1.5
        echo not paused""")
    check("--high 1000 --low 500 --ignore *.log --unfinished *.part --give-up 0s", "sh", "job.sh",
          exit_code=124, logs="stuck: unfinished 2.0 KiB, low mark 500 B")
