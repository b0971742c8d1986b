# Notes

## Rules that must always hold
1. A file that's renamed within what can be scanned is never counted as new production or as
   drainage, even if that finishes a piece or changes whether the file is ignored, and even during a
   flood of writes.
2. The converter is paused as soon as the projected backlog would pass the high mark, and the
   projection leaves room for writes still to come.
3. A pause for backlog ends once usage, with the unfinished bytes, is below the low mark, or the run
   is canceled, and at no other time. Giving up is a cancel.
4. A pause only delays the converter: its scripts don't skip ahead, and nothing that the pause
   stopped is left stopped once it ends.
5. The converter is never left behind, paused or running, when the wrapper ends.
6. The wrapper never deletes or alters staged files.
7. The report gives the time that the converter lost and the largest overshoot that any scan saw.
8. The wrapper never gives up on a pause that the carrier could end by taking finished files,
   however slow it is.
9. Every file that isn't ignored counts in the backlog in full. However large an ignored file is or
   grows, and however often it's written, it never causes a pause or keeps one from ending.

Rules 1 and 3 come before rule 9: a scan that can't tell a removal from a rename is incomplete, even
if ignored files are the cause. README.md gives that limit and the others.

## Other rules

### What counts
- A file counts by its length, and not by the blocks that it takes up. Links below the folder aren't
  followed, but other disks mounted there are counted.
- Unless it's ignored there, a file that's moved into the folder is production, and one that's moved
  out, shrinks or is replaced by a rename is drainage.
- Adding or removing a hard link that changes whether a file is ignored is in neither total, and nor
  is a change of size between the two scans on either side of such a link or rename. So the report's
  totals needn't add up to the change in the backlog.
- A file that a scan sees under any name that isn't ignored counts in that scan, at the size that it
  had under that name. If the name is also outside every piece, the file is finished in that scan,
  even if it's renamed into a piece meanwhile, and adds nothing to a piece that it's linked into.

### Scans
- A scan fails if the folder, or a subfolder that isn't ignored, can't be read, apart from a
  lost+found at the top, or can't be watched: inotify has too few watches, its path is over about
  4,000 bytes, or it has just been replaced by a link that leads outside. Until the first complete
  scan, that ends the run with 125. A converter that later failures have held goes on once a scan
  works, which needn't be below the low mark.
- An ignored name that can't even be looked at, such as a dead mount, is passed over, as an ignored
  folder that can't be read is. Nothing is logged for either.

### Pauses
- If the first complete scan finds the folder over the high mark, that's a pause: the converter
  doesn't start until the low mark, and it counts toward the time lost and the overshoot.
- Time for which Ctrl-Z or failed scans hold the converter counts as lost, and as a pause.
- A pause waits up to 1 s in all for parents to stop. Then rule 2 comes before rule 4, and their
  children are stopped anyway. A resume waits as long for parents like `script` to stop themselves,
  and there are no scans meanwhile. A shell with job control can see one that does so later.
- A resume may send SIGCONT twice to some of the converter's processes.
- A converter that someone else continues during a pause is stopped again at the next scan.

### Pieces and giving up
- A file with names in several pieces counts in just one of them, the last that the scan came to. A
  piece that's left with no files isn't one.
- `--piece-size` is at least one byte, as the marks are. An empty file is a piece, and lacks it all.
- What arrives while the converter waits to start is a leftover too. A file that a scan has seen to
  grow since the start, or to come back into the folder, is never a leftover again, even if it was
  ignored at the time.
- The wait to give up runs from the end of the first scan that finds the run stuck, and the wrapper
  only gives up right after such a scan. A cancel, a Ctrl-Z or the converter's end during that scan
  comes first. A Ctrl-Z that SIGCONT has overtaken doesn't start the wait over.
- A pattern with an unclosed `[` is refused, though a shell would match the `[` itself. Write `\[`.

### Signals and the end of a run
- Signals are read between scans. Of those that come together, a cancel wins, and then SIGCONT. If
  the converter has ended by then, the run ends with its exit code.
- A warning is passed on even in a cancel's grace period. Like SIGCONT, it brings the next scan
  forward. Repeats that come together are merged.
- A canceled converter isn't paused again, but the scans go on, and count toward the report.
- The run lasts until every process that the converter started has ended, even a daemon.
- If the wrapper can't signal the converter, it kills it, reports, and exits with 125. If the
  wrapper is killed, the converter is too, and there's no report.

### Streams and the log
- The converter shares the wrapper's streams, but gets no input if that would be a terminal.
- After a minute's pause with nothing drained, the log says so, once for each such stall.
- The wrapper doesn't wait for the reader of its log until the converter has ended. Up to 1 MiB of
  lines are kept meanwhile, and any more are dropped and counted. The report waits for the reader,
  but is lost if it's still unread 5 s after a signal to cancel.
