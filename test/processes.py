#!/usr/bin/env python3
"""Runs the built program on real processes, and checks which of them it stops."""
import fcntl
import os
import re
import resource
import select
import signal
import subprocess
import sys
import time

sys.dont_write_bytecode = True
sys.path.insert(0, os.path.dirname(os.path.abspath(__file__)))
from harness import MARKS, PROGRAM, Run, case, check, process_state, read_pid, stage, start_idle, wait_until

OPTIONS = f"{MARKS} --interval 20ms --lookahead 0s"


def are_stopped(pids):
    return all(process_state(pid) == "T" for pid in pids)


def are_running(pids):
    return all(process_state(pid) in ("R", "S") for pid in pids)


def are_gone(pids):
    return all(process_state(pid) in (None, "Z") for pid in pids)


def start_family():
    """Starts a shell with a child in its group, and an orphan in a session of its own."""
    script = """
        echo $$ > shell.pid
        (setsid sh -c 'echo $$ > stray.pid; exec sleep 100' &)
        sleep 100 & echo $! > member.pid
        wait"""
    run = Run(OPTIONS, "sh", "-c", script)
    return run, [read_pid(name) for name in ("shell", "member", "stray")]


@case
def every_descendant_is_paused_and_resumed():
    run, family = start_family()
    stage("a", 2000)
    wait_until(lambda: are_stopped(family))

    # Neither usage between the marks nor someone else's SIGCONT ends the pause.
    stage("a", 500)
    for pid in family:
        os.kill(pid, signal.SIGCONT)
    time.sleep(0.3)
    wait_until(lambda: are_stopped(family))

    stage("a", 499)
    wait_until(lambda: are_running(family))
    run.cancel()
    assert are_gone(family)


@case
def a_paused_converter_gets_to_clean_up():
    work = "trap 'echo > {0}.done; exit' TERM; sleep 100 & echo $$ > {0}.pid; wait"
    run = Run(OPTIONS, "sh", "-c", 'setsid sh -c "$0" & ' + work.format("shell"), work.format("stray"))
    family = [read_pid("shell"), read_pid("stray")]
    stage("a", 2000)
    wait_until(lambda: are_stopped(family))
    run.cancel()
    assert os.path.exists("shell.done") and os.path.exists("stray.done")


@case
def a_stray_that_ignores_a_cancel_is_killed():
    script = "setsid sh -c 'trap \"\" TERM; echo $$ > stray.pid; exec sleep 100' & wait"
    run = Run(f"{OPTIONS} --grace 200ms", "sh", "-c", script)
    stray = read_pid("stray")
    run.cancel()
    assert are_gone([stray])


@case
def killing_the_wrapper_leaves_nothing_paused():
    run, family = start_family()
    stage("a", 2000)
    wait_until(lambda: are_stopped(family))
    run.process.kill()
    wait_until(lambda: are_gone(family))


@case
def ctrl_z_stops_the_converter_too():
    run, family = start_family()
    run.process.send_signal(signal.SIGTSTP)
    wait_until(lambda: are_stopped(family + [run.process.pid]))
    run.process.send_signal(signal.SIGCONT)
    wait_until(lambda: are_running(family))
    run.cancel()


@case
def a_carrier_that_the_wrapper_inherited_is_left_alone():
    carrier = "sh -c 'sleep 100 & echo $! > carrier.pid; wait' & exec \"$@\""
    run, shell = start_idle(OPTIONS, launcher=["sh", "-c", carrier, "sh", PROGRAM])
    carrier_pid = read_pid("carrier")
    try:
        stage("a", 2000)
        wait_until(lambda: "paused" in run.log() and are_stopped([shell]))
        assert are_running([carrier_pid])
        run.cancel()
    finally:
        os.kill(carrier_pid, signal.SIGKILL)


@case
def the_run_waits_for_a_writer_that_outlives_the_command():
    run = Run(OPTIONS, "sh", "-c", "(sleep 0.5; printf 12345 > stage/late) & exit 3")
    assert run.wait() == 3 and run.reported("produced") == 5


@case
def a_killed_converter_gives_a_shells_exit_code():
    assert Run(OPTIONS, "sh", "-c", "kill -KILL $$").wait() == 137


@case
def a_log_that_nobody_reads_doesnt_stop_the_watching():
    reader, writer = os.pipe()
    options = f"{MARKS} --interval 1ms --lookahead 0s --window 1ms --verbose"
    run, shell = start_idle(options, stderr=writer)
    wait_until(lambda: not select.select([], [writer], [], 0)[1])
    os.close(writer)

    # The pipe's last page fills up too.
    time.sleep(0.5)
    stage("a", 2000)
    wait_until(lambda: are_stopped([shell]))
    time.sleep(0.3)
    os.remove("stage/a")
    wait_until(lambda: are_running([shell]))

    run.process.terminate()
    with open(reader) as pipe:
        log = pipe.read()
    assert run.wait() == -signal.SIGTERM
    assert all(line.count("backpause: ") == 1 for line in log.splitlines())
    assert "backpause: paused: backlog 1.9 KiB" in log
    assert float(re.search(r"time lost: ([0-9.]+) s .* in 1 pause\n", log)[1]) >= 0.25


@case
def a_line_that_had_to_wait_is_sent_once_there_is_room():
    reader, writer = os.pipe()
    filler = os.write(writer, bytes(fcntl.fcntl(writer, fcntl.F_GETPIPE_SZ)))
    run, _ = start_idle(OPTIONS, stderr=writer)
    assert os.read(reader, filler) == bytes(filler)
    wait_until(lambda: select.select([reader], [], [], 0)[0])
    assert os.read(reader, filler).startswith(b"backpause: running: ")
    run.cancel()


@case
def writers_that_outlive_the_command_are_paused_too():
    script = """
        setsid sh -c 'echo $$ > stray.pid; exec sleep 100' &
        sleep 100 & echo $! > member.pid
        echo $$ > shell.pid"""
    run = Run(OPTIONS, "sh", "-c", script)
    shell, *family = [read_pid(name) for name in ("shell", "member", "stray")]
    wait_until(lambda: are_gone([shell]))
    stage("a", 2000)
    wait_until(lambda: are_stopped(family))
    os.remove("stage/a")
    wait_until(lambda: are_running(family))
    run.cancel()
    assert are_gone(family)


@case
def a_wrapper_that_fails_leaves_nothing_paused():
    run, family = start_family()
    stage("a", 2000)
    wait_until(lambda: are_stopped(family))

    # With no more files to be opened, it can't look for strays in /proc.
    resource.prlimit(run.process.pid, resource.RLIMIT_NOFILE, (3, 3))
    assert run.wait() == 125 and "can't signal" in run.log()
    wait_until(lambda: are_gone(family))


FIND_WRAPPER = "wrapper=$(cut -d ' ' -f 4 /proc/$PPID/stat); "


@case
def a_warning_goes_to_the_first_process_alone():
    script = "trap 'echo warned' USR1; kill -USR1 $wrapper; sleep 1; echo \"sleep ended with $?\""
    check(f"{MARKS} --interval 20ms", "sh", "-c", FIND_WRAPPER + script,
          exit_code=0, output="warned\nsleep ended with 0\n", logs="in 0 pauses")


@case
def there_is_a_report_if_a_warning_kills_the_converter():
    script = "printf abc > stage/a.fits; kill -USR2 $wrapper; exec sleep 5"
    check(f"{MARKS} --interval 20ms", "sh", "-c", FIND_WRAPPER + script,
          exit_code=140, logs="final backlog: 3 bytes (3 B)")


@case
def the_converter_is_still_watched_after_a_warning():
    script = ("trap '' ALRM XCPU; kill -ALRM $wrapper; kill -XCPU $wrapper; "
              "head -c 2000 /dev/zero > stage/a.part; sleep 3; echo not paused")
    check(f"{MARKS} --interval 20ms --unfinished *.part --give-up 300ms", "sh", "-c", FIND_WRAPPER + script,
          exit_code=124, logs="gave up")


@case
def a_paused_converter_acts_on_a_warning_once_it_is_resumed():
    run, shell = start_idle(OPTIONS)
    stage("a", 2000)
    wait_until(lambda: are_stopped([shell]))
    run.process.send_signal(signal.SIGXCPU)
    time.sleep(0.3)
    assert are_stopped([shell])
    os.remove("stage/a")
    assert run.wait() == 128 + signal.SIGXCPU


@case
def a_warning_is_dropped_once_the_first_process_has_ended():
    run = Run(OPTIONS, "sh", "-c", "sleep 100 & echo $! > member.pid; echo $$ > shell.pid")
    shell, member = read_pid("shell"), read_pid("member")
    wait_until(lambda: are_gone([shell]))
    run.process.send_signal(signal.SIGUSR1)
    time.sleep(0.3)
    assert are_running([member, run.process.pid])
    run.cancel()


@case
def a_stream_of_warnings_doesnt_hold_up_a_pause():
    run, shell = start_idle(OPTIONS, prelude="trap '' USR1; ")
    sender = subprocess.Popen(["timeout", "30", "sh", "-c", f"while kill -USR1 {run.process.pid}; do :; done"])
    try:
        time.sleep(0.1)
        stage("a", 2000)
        wait_until(lambda: are_stopped([shell]))
    finally:
        sender.terminate()
        sender.wait()
    run.cancel()
