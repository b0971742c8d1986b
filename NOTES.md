# Notes

## Open questions
- **What if the converter's own unfinished files are over the low mark?** The carrier won't take
  them and the converter can't finish them. The spec says that it stays paused, so it does, and a
  warning says that nothing is draining. Set the low mark above the most that's ever unfinished.
- **Is a move across the folder's edge a rename?** It's taken not to be, since it changes the
  backlog. A file that's moved in is production, and one that's moved out is drainage.
- **Should a file that leaves during a scan count in that scan?** It does if the scan saw it, so the
  backlog can read high by all that the carrier takes meanwhile. That can pause early, and report
  an overshoot that never was. Leaving such files out means keeping every file's name, and any slip
  there would count a rename as drainage.
- **May a scan open staged files?** It opens each changed one, and reads nothing, to get its birth
  time. That breaks another program's write lease, and the SIGIO kills a holder that doesn't handle
  it. Without birth times, a new file in a reused inode would pass for a rename on every disk.

## Rules that must always hold
1. A renamed file is never counted as new production or as drainage.
2. Once paused for backlog, the converter stays paused until usage is below the low mark or the run
   is canceled.
3. The wrapper never deletes or alters staged files.
4. The converter is paused as soon as the projected backlog would pass the high mark, and the
   projection leaves room for writes still to come.
5. The converter is resumed once usage is below the low mark, and is never left behind, paused or
   running, when the wrapper ends.
6. The report gives the time that the converter lost and the largest overshoot that any scan saw.

## Other rules
- A file counts by its length, and not by the blocks that it takes up. One with several hard links
  counts once. Links below the folder aren't followed, but other disks mounted there are counted.
- A file that shrinks, or is replaced by a rename, is drainage. A file that comes and goes between
  two scans is in neither total.
- On a disk that keeps no birth times, a new file that gets the inode of one removed since the last
  scan can't be told from a rename. The backlog is still right, but both totals and rates are low.
- The converter isn't started until a scan is complete. If the folder is then over the high mark,
  that's a pause: it lasts until the low mark, and counts toward the time lost and the overshoot.
- A scan fails if the folder or a subfolder can't be read, apart from a lost+found at the top, or
  can't be watched: inotify has too few watches, its path is over about 4,000 bytes, or it has just
  been replaced by a link that leads outside. Until the first complete scan, that ends the run with
  125. Later it *holds* the converter until a scan works, which needn't be below the low mark.
- Ctrl-Z holds the converter too. Time that it's held counts as lost, and as a pause.
- Signals are read between scans. Of those that come together, a cancel wins, and then SIGCONT. If
  the converter has ended by then, the run ends with its exit code.
- SIGSTOP, SIGTTIN and SIGTTOU stop only the wrapper, and the converter runs on unwatched. In a
  terminal's background, start it after `trap '' TTIN TTOU`.
- A canceled converter isn't paused again, but the scans go on, and count toward the report.
- A converter that someone else continues during a pause is stopped again at the next scan.
- The run lasts until every process that the converter started has ended, even a daemon.
- If the wrapper can't signal the converter, it kills it, reports, and exits with 125. If the
  wrapper is killed, the converter is too, and there's no report. But if its helper process,
  stet-exec, is killed, the converter's descendants can be left behind, even paused.
- A process that has become another user's, as under sudo, can't be paused, and is passed over.
- The converter shares the wrapper's streams, but gets no input if that would be a terminal.
- After a minute's pause with nothing drained there's one warning, and another for each new stall.
- The wrapper doesn't wait for the reader of its log until the converter has ended. Up to 1 MiB of
  lines are kept meanwhile, and any more are dropped and counted. The report waits for the reader,
  but is lost if it's still unread 5 s after a signal to cancel.
