# Reviews

## 2027-01-07, after `--ignore` (5250092)

Two bugs were found, by running the built program on ext4 with 4 cores.

### 1. Busy ignored logs keep a pause from ending, and make the next one late

    mkdir stage; (cd stage; seq -f %g.fits 0 19999 | xargs touch); truncate -s 2000 stage/old
    backpause --folder stage --high 1000 --low 500 -v --ignore '*.log' echo ran &
    sleep 1
    for w in 1 2 3 4; do timeout 62 sh -c "while :; do echo a line; done >> stage/$w.log" & done
    sleep 2; rm stage/old

**Right:** the pause ends at the next scan, since the backlog is 0. By rule 8 of NOTES.md, however
large an ignored file grows, it never keeps a pause from ending. Nothing here is being renamed.

**Seen,** in three runs of three: it was still paused 60 s later, and only resumed once the logs were
quiet. Every scan was incomplete, and took about 6 s, or up to 16. The log said `still paused, and
nothing has drained for 60s: backlog 1.9 KiB (scan incomplete)`. With the same four writers outside
the folder, the pause ended within 0.5 s.

In the same folder, without `old`:
- If the logs were busy from the start, the converter hadn't started after 45 s, and nothing had
  been logged.
- A converter that ran those four loops itself, and wrote a 1 MiB file every 0.1 s, passed
  `--high 50M --low 10M` by 30, 18 and 0 MiB in three runs. With its logs outside the folder, it
  peaked at 28 to 31 MiB, well under the mark.
- Small writes to files that aren't ignored slow a scan too. Under `--high 2G --low 1G`, four
  `dd bs=512` writing 556 MiB/s in all weren't paused for over 5 s, and overshot by 966 MiB.

It takes many small writes. With the 20,000 files in 20 subfolders, 660,000 lines a second kept the
pause going, and 320,000 didn't. In an empty folder, three tight loops of `write` in C were enough.

### 2. A new file isn't counted as production after a short-lived ignored file

    mkdir stage
    backpause --folder stage --high 1G --low 1M --interval 20ms --ignore '*.lock' python3 -c '
    import os, time
    for i in range(2000):
        for _ in range(50): open("stage/job.lock", "w").close(); os.remove("stage/job.lock")
        time.sleep(0.002); open(f"stage/{i}.fits", "w").write("x" * 1000)'

**Right:** `produced: 2000000 bytes`. That much was written under names that aren't ignored, nothing
was renamed or linked, and this disk keeps birth times. It's the answer without `--ignore`.

**Seen:** 1965000, 1958000 and 1961000, beside `final backlog: 2000000` and `drained: 0`, with no
warning. Whole files are missing from the total. At the default interval it was 1997000.

A case with no race: hold a write lease on a 10-byte `stage/a.log`, and start the wrapper with
`--ignore '*.log'`. After a scan, close and remove the log, and at once make a 100 MiB `b.fits`,
which gets its inode. The report had `produced: 0` and `final backlog: 104857600`.

### For the owner to decide
README.md or NOTES.md names each of these gaps. Each was seen, and could hurt a user.
- **A scan can kill the converter.** One that took a write lease on a staged file, even an ignored
  one, died of SIGIO, and the run ended with 157.
- **Output that's written under an ignored name is never foreseen.** With `--high 30M --ignore
  '*.tmp'`, a 100 MiB `a.tmp` renamed to `a.fits` gave an overshoot of 70 MiB, and `produced: 0`.
  Likewise, a file that's moved to an ignored `sent/` and later removed gives `drained: 0`.
- **An ignored folder can still stop the converter.** A path of 5,000 bytes below `notes` held it
  until the run was canceled. Three loops of renames in `notes` kept a pause going for the 20 s that
  they ran. Either goes against the point of ignoring it.
- **Killing stet-exec during a pause** left a process that had called `setsid` stopped for good.
- **SIGSTOP to the wrapper** left the converter running, to 30 MiB against a high mark of 10.
- **One wrapper inside another:** when the outer one resumes, a converter that the inner one has
  paused runs briefly, though its backlog is still over the low mark.
- **Several writers can get a run stuck.** Three pieces of 10 MiB with `--low 20M --piece-size 50M`
  were given up on.

### Tried, with nothing wrong
- 1,500 random trees against a model that uses libc's `fnmatch`, for the backlog and the unfinished
  bytes. They had hard links, symbolic links, FIFOs, and names with newlines, backslashes, invalid
  UTF-8 or 255 bytes, under mixes of `--ignore` and `--unfinished`.
- Empty and dashed patterns, very long times, `nohup`, and one log file shared with the converter.
- A staging folder that's a link and is pointed elsewhere, or that's moved away, during a run.
- Files that leave during a scan, and lock files that come and go in an ignored folder in a pause.
- 50 patterns on 200,000 files, which took 5.3 s against 3.6 s with none.

Not tried: a network disk, one with no birth times, a terminal, and files or processes of another
user.

## 2027-01-07, a second look at the same code (486b0d9)

Three more bugs were found, by running the built program on ext4 with 4 cores. This review looked
mostly at what a pause does to the converter, at terminals, and at slow scans.

### 1. A pause makes a script with job control skip ahead, and publish a file that's cut short

    cat > job.sh <<'END'
    set -m
    sh -c 'for i in $(seq 400); do head -c 1000 /dev/zero; sleep 0.01; done' > stage/a.part
    echo "step ended with $?"; mv stage/a.part stage/a.fits; stat -c 'published %s' stage/a.fits
    END
    mkdir stage
    for w in $(seq 6); do timeout 40 sh -c 'while :; do :; done' & done  # a busy machine
    (sleep .3; for i in $(seq 10); do truncate -s 20M stage/x; sleep .5; rm stage/x; sleep .5; done) &
    backpause --folder stage --high 10M --low 5M bash job.sh </dev/null  # with no terminal

**Right:** `step ended with 0` and `published 400000`. A pause should only delay the converter. That's
the answer under the same load without the wrapper, and with the wrapper but without `set -m`.

**Seen,** in four runs of five: `step ended with 147`, and `published 31000`, or up to 46000. The
script took the pause for the end of its step, and gave the file its finished name while it was still
being written, so a carrier could have taken a tenth of it. The wrapper gave no warning, and exited
with 0. With `timeout 100 bash job.sh` as the converter it was five runs of five.

On an idle machine, ten runs were right. But it happened there too, within 100 pauses at
`--interval 10ms`, to such a script under `sh -c 'timeout …'`.

### 2. A converter under `script` is left stopped after a pause

    mkdir stage; (sleep 1; rm stage/a) &
    backpause --folder stage --high 10M --low 5M \
      script -qec 'truncate -s 6M stage/a; sleep 2; seq 100000; touch finished' /dev/null </dev/null

`script` (util-linux 2.38.1) is a common way to log a program, or to give it a terminal.

**Right:** the run ends in a few seconds, and `finished` is made. By rule 5, the converter is resumed
once usage is below the low mark.

**Seen,** in every run: the log's last line was `running: backlog 0 B`, but `script` was stopped (`T`
in `ps`), and the work never finished. It stayed so until the run was canceled, after 70 s in the
longest try, with no warning. That run's report had `time lost: 0.76 s of 72.00 s`, against rule 6.
A command that prints nothing does finish its work, but the run still never ends.

### 3. A steady converter overshoots when scans are slow

Stage a million empty files in 1,000 subfolders, and run eight `while :; do :; done` loops, so that a
scan takes about 11 s. Then:

    backpause --folder stage --high 290M --low 20M -v python3 -c '
    import os, time
    f = open("stage/out.fits", "w")
    while True: time.sleep(0.1); f.truncate(os.fstat(f.fileno()).st_size + (1 << 20))'

**Right:** no overshoot. The rate is even and has been measured, and the marks are over twice as far
apart as one scan's writes. README.md says that a steady converter stays under the high mark, and
that the lookahead reaches *beyond* the next scan. Rule 4 asks for room for the writes still to come.

**Seen:** overshoots of 31 and 34 MiB in two runs of four, and of 25 MiB in one of six runs with high
marks from 300M to 400M. In the worst, one scan gave `projected 289.9 MiB`, and the file had 324 MiB
when the next one paused it. On an idle machine, with scans of 4 to 5 s, 15 runs had no overshoot.

### For the owner to decide
The docs name each of these, at least in part. Each was seen, and could hurt a user.
- **A converter that touches the terminal hangs,** while the log says `running` and the report has no
  time lost. It happened with a password prompt (Python's `getpass`, where the password was echoed),
  with `stty`, with `bash -m`, and with a plain `echo` after `stty tostop`. NOTES.md only says that
  the converter gets no input.
- **A failed scan can hold the converter for good, with nothing left to drain.** It happened when the
  carrier removed the emptied staging folder, which the converter would have made again; when 210,000
  empty folders used up inotify's watches; and when the converter made a folder that it would have
  made readable a second later. The reason is logged once. The warning after a minute never comes,
  and `--give-up` doesn't apply.
- **One large arrival halves the converter's speed for a whole window.** A 20 MiB file that stayed
  for 1 s under `--high 10M` gave 119 pauses and 31 s lost, nearly all at `backlog 0 B`.
- **Files that the wrapper can't open can be missing from the totals.** Ten write-only files of 1 MB,
  each made just after the last was removed, gave `produced: 1000000` and `drained: 0`, with no
  warning, on a disk that keeps birth times.

### Tried, with nothing wrong
- In a real terminal, during a pause: Ctrl-C, also into `tee`; Ctrl-Z and then `fg`, `bg`, `kill` or
  a hangup; `kill -9` of the job; and closing the terminal, with and without `disown`.
- About 370,000 renames and exchanges of whole folders with odd names, some leaving a link behind, on
  ext4 and tmpfs, with and without patterns. None counted as production or drainage.
- Arguments that look like options or aren't UTF-8. The converter's signal state, limits, descriptors
  and environment, which only loses its `STET_` variables.
- Closed streams, a log on a full disk, an ignored SIGCHLD, and a converter under `strace` or `flock`.
- 50 s of scans at `--interval 1ms` over pieces that come and go, with no growth in memory.

Not tried: a network disk, one with no birth times, and processes of another user. Unreadable files
and folders were tried as root with no capabilities.
