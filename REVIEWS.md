# Reviews

## 2027-01-07, after `--ignore` (5250092)

Two bugs were found, by running the built program on ext4 with 4 cores.

### 1. Busy ignored logs keep a pause from ending, and make the next one late

    mkdir stage; (cd stage; seq -f %g.fits 0 19999 | xargs touch); truncate -s 2000 stage/old
    backpause --folder stage --high 1000 --low 500 -v --ignore '*.log' echo ran &
    sleep 1
    for w in 1 2 3 4; do timeout 62 sh -c "while :; do echo a line; done >> stage/$w.log" & done
    sleep 2; rm stage/old

**Right:** the pause ends at the next scan, since the backlog is 0. By rule 8 of NOTES.md, however
large an ignored file grows, it never keeps a pause from ending. Nothing here is being renamed.

**Seen,** in three runs of three: it was still paused 60 s later, and only resumed once the logs were
quiet. Every scan was incomplete, and took about 6 s, or up to 16. The log said `still paused, and
nothing has drained for 60s: backlog 1.9 KiB (scan incomplete)`. With the same four writers outside
the folder, the pause ended within 0.5 s.

In the same folder, without `old`:
- If the logs were busy from the start, the converter hadn't started after 45 s, and nothing had
  been logged.
- A converter that ran those four loops itself, and wrote a 1 MiB file every 0.1 s, passed
  `--high 50M --low 10M` by 30, 18 and 0 MiB in three runs. With its logs outside the folder, it
  peaked at 28 to 31 MiB, well under the mark.
- Small writes to files that aren't ignored slow a scan too. Under `--high 2G --low 1G`, four
  `dd bs=512` writing 556 MiB/s in all weren't paused for over 5 s, and overshot by 966 MiB.

It takes many small writes. With the 20,000 files in 20 subfolders, 660,000 lines a second kept the
pause going, and 320,000 didn't. In an empty folder, three tight loops of `write` in C were enough.

### 2. A new file isn't counted as production after a short-lived ignored file

    mkdir stage
    backpause --folder stage --high 1G --low 1M --interval 20ms --ignore '*.lock' python3 -c '
    import os, time
    for i in range(2000):
        for _ in range(50): open("stage/job.lock", "w").close(); os.remove("stage/job.lock")
        time.sleep(0.002); open(f"stage/{i}.fits", "w").write("x" * 1000)'

**Right:** `produced: 2000000 bytes`. That much was written under names that aren't ignored, nothing
was renamed or linked, and this disk keeps birth times. It's the answer without `--ignore`.

**Seen:** 1965000, 1958000 and 1961000, beside `final backlog: 2000000` and `drained: 0`, with no
warning. Whole files are missing from the total. At the default interval it was 1997000.

A case with no race: hold a write lease on a 10-byte `stage/a.log`, and start the wrapper with
`--ignore '*.log'`. After a scan, close and remove the log, and at once make a 100 MiB `b.fits`,
which gets its inode. The report had `produced: 0` and `final backlog: 104857600`.

### For the owner to decide
README.md or NOTES.md names each of these gaps. Each was seen, and could hurt a user.
- **A scan can kill the converter.** One that took a write lease on a staged file, even an ignored
  one, died of SIGIO, and the run ended with 157.
- **Output that's written under an ignored name is never foreseen.** With `--high 30M --ignore
  '*.tmp'`, a 100 MiB `a.tmp` renamed to `a.fits` gave an overshoot of 70 MiB, and `produced: 0`.
  Likewise, a file that's moved to an ignored `sent/` and later removed gives `drained: 0`.
- **An ignored folder can still stop the converter.** A path of 5,000 bytes below `notes` held it
  until the run was canceled. Three loops of renames in `notes` kept a pause going for the 20 s that
  they ran. Either goes against the point of ignoring it.
- **Killing stet-exec during a pause** left a process that had called `setsid` stopped for good.
- **SIGSTOP to the wrapper** left the converter running, to 30 MiB against a high mark of 10.
- **One wrapper inside another:** when the outer one resumes, a converter that the inner one has
  paused runs briefly, though its backlog is still over the low mark.
- **Several writers can get a run stuck.** Three pieces of 10 MiB with `--low 20M --piece-size 50M`
  were given up on.

### Tried, with nothing wrong
- 1,500 random trees against a model that uses libc's `fnmatch`, for the backlog and the unfinished
  bytes. They had hard links, symbolic links, FIFOs, and names with newlines, backslashes, invalid
  UTF-8 or 255 bytes, under mixes of `--ignore` and `--unfinished`.
- Empty and dashed patterns, very long times, `nohup`, and one log file shared with the converter.
- A staging folder that's a link and is pointed elsewhere, or that's moved away, during a run.
- Files that leave during a scan, and lock files that come and go in an ignored folder in a pause.
- 50 patterns on 200,000 files, which took 5.3 s against 3.6 s with none.

Not tried: a network disk, one with no birth times, a terminal, and files or processes of another
user.
