# Notes

## Open questions
- **What if the converter's own unfinished files are over the low mark?** The carrier won't take
  them and the converter can't finish them. The spec says that it stays paused, so it does, and a
  warning says that nothing is draining. Set the low mark above the most that's ever unfinished.
- **Is a move across the folder's edge a rename?** It's taken not to be, since it changes the
  backlog. A file that's moved in is production, and one that's moved out is drainage.

## Rules that must always hold
1. A renamed file is never counted as new production or as drainage.
2. Once paused for backlog, the converter stays paused until usage is below the low mark or the run
   is canceled.
3. The wrapper never deletes or alters staged files.
4. The converter is paused as soon as the projected backlog would pass the high mark, and the
   projection leaves room for writes still to come.
5. The converter is resumed once usage is below the low mark, and is never left behind, paused or
   running, when the wrapper ends.
6. The report gives the time that the converter lost and the largest overshoot that any scan saw.
