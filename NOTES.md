# Notes

## Open questions
- **What if a large folder is flooded with writes while names in it keep changing too?** Then
  nothing can tell a removal from a rename, so rules 1 and 2 come before rule 8: scans are
  incomplete until one or the other lets up. README.md has the figures. Closing this gap needs a
  watch that leaves writes out, which Stet's runtime doesn't offer.
- **Should the wrapper end a run in which `script` has missed its command's exit?** That's a fault
  in `script` which any stop can bring on (see README.md), and no signal mends it. Ending the run
  would lose the command's exit code, so for now it goes on until it's canceled.

## Rules that must always hold
1. A file that's renamed within what can be scanned is never counted as new production or as
   drainage, even if that finishes a piece or changes whether the file is ignored, and even during a
   flood of writes.
2. Once paused for backlog, the converter stays paused until usage, with the unfinished bytes, is
   below the low mark or the run is canceled. Giving up is a cancel.
3. The wrapper never deletes or alters staged files.
4. The converter is paused as soon as the projected backlog would pass the high mark, and the
   projection leaves room for writes still to come.
5. The converter is resumed once usage is below the low mark, and is never left behind, paused or
   running, when the wrapper ends.
6. The report gives the time that the converter lost and the largest overshoot that any scan saw.
7. The wrapper never gives up on a pause that the carrier could end by taking finished files,
   however slow it is.
8. However large an ignored file is or grows, and however often it's written, it never causes a
   pause or keeps one from ending. The open question on floods has the one exception.
9. Every file that isn't ignored counts in the backlog in full.
10. A pause only delays the converter: its scripts don't skip ahead, and nothing that the pause
    stopped is left stopped once it ends.

## Other rules
- A file that's moved into the folder is production, and one that's moved out is drainage, unless
  it's ignored there.
- Adding or removing a hard link that changes whether a file is ignored is in neither total, as
  such a rename is, and nor is a change of size between the same two scans. So the report's totals
  needn't add up to the change in the backlog.
- A file counts by its length, and not by the blocks that it takes up. One with several hard links
  counts once. Links below the folder aren't followed, but other disks mounted there are counted.
- A file that shrinks, or is replaced by a rename, is drainage, unless it's ignored. A file that
  comes and goes between two scans is in neither total.
- On a disk that keeps no birth times, a new file that gets the inode of one removed since the last
  scan can't be told from a rename. The backlog is still right, but both totals and rates are low.
- The converter isn't started until a scan is complete. If the folder is then over the high mark,
  that's a pause: it lasts until the low mark, and counts toward the time lost and the overshoot.
- A scan fails if the folder, or a subfolder that isn't ignored, can't be read, apart from a
  lost+found at the top, or can't be watched: inotify has too few watches, its path is over about
  4,000 bytes, or it has just been replaced by a link that leads outside. Until the first complete
  scan, that ends the run with 125. Later it *holds* the converter until a scan works, which needn't
  be below the low mark.
- An ignored name that can't even be looked at, such as a dead mount, is passed over too, and
  nothing is logged for either. Endless renames in an ignored folder can leave a scan incomplete.
- Ctrl-Z holds the converter too. Time that it's held counts as lost, and as a pause.
- Signals are read between scans. Of those that come together, a cancel wins, and then SIGCONT. If
  the converter has ended by then, the run ends with its exit code.
- A warning is passed on even in a cancel's grace period. Like SIGCONT, it brings the next scan
  forward. Repeats that come together are merged.
- SIGSTOP, SIGTTIN and SIGTTOU stop only the wrapper, and the converter runs on unwatched. In a
  terminal's background, start it after `trap '' TTIN TTOU`.
- A canceled converter isn't paused again, but the scans go on, and count toward the report.
- A pause waits up to 1 s in all for parents to stop. Then rule 4 comes before rule 10, and their
  children are stopped anyway. A resume waits as long for parents like `script` to stop themselves,
  and there are no scans meanwhile. A shell with job control can see one that does so later.
- A resume continues every process of the converter, even one that was stopped before the pause.
  Some get SIGCONT twice.
- A converter that someone else continues during a pause is stopped again at the next scan.
- The run lasts until every process that the converter started has ended, even a daemon.
- If the wrapper can't signal the converter, it kills it, reports, and exits with 125. If the
  wrapper is killed, the converter is too, and there's no report. But if its helper process,
  stet-exec, is killed, the converter's descendants can be left behind, even paused.
- A process that has become another user's, as under sudo, can't be paused, and is passed over.
- The converter shares the wrapper's streams, but gets no input if that would be a terminal.
- After a minute's pause with nothing drained there's one warning, and another for each new stall.
- A pattern with an unclosed `[` is refused, though a shell would match the `[` itself. Write `\[`.
- A file that a scan sees under any name that isn't ignored counts in that scan, at the size that it
  had under that name. Only a complete scan can show that a file in the backlog has become ignored.
- A file that a scan sees under any name that's outside every piece, and isn't ignored, is finished
  in that scan, even if it's renamed into a piece meanwhile. A finished file adds nothing to a piece
  that it's linked into.
- A file with names in several pieces counts in just one of them, the last that the scan came to. A
  piece that's left with no files isn't one.
- `--piece-size` is at least one byte, as the marks are. An empty file is a piece, and lacks it all.
- What arrives while the converter waits to start is a leftover too. A file that a scan has seen to
  grow since the start, or to come back into the folder, is never a leftover again, even if it was
  ignored at the time.
- The wait to give up runs from the end of the first scan that finds the run stuck, and the wrapper
  only gives up right after such a scan. A cancel, a Ctrl-Z or the converter's end during that scan
  comes first. A Ctrl-Z that SIGCONT has overtaken doesn't start the wait over.
- The wrapper doesn't wait for the reader of its log until the converter has ended. Up to 1 MiB of
  lines are kept meanwhile, and any more are dropped and counted. The report waits for the reader,
  but is lost if it's still unread 5 s after a signal to cancel.
