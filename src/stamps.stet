// A folder's change time moves whenever a name in it comes or goes, but not when one of its files
// is written. So it can show that a listing still holds, where inotify is flooded with writes.
import system
import unix

pub type Stamp { device: Int, inode: Int, changed: system.FileTime }

pub Stamp is Equal

pub fn Stamp.of(folder: unix.Metadata) -> Stamp {
  Stamp { device: folder.device, inode: folder.inode, changed: folder.changed }
}

// The clock that stamps files may only tick every 10 ms, and some disks round it to two seconds.
const fine_tick = 20ms
const coarse_tick = 2.02s

// Whether a change from `now` on would give another stamp. One in the same tick wouldn't.
pub fn Stamp.is_settled(self, now: Moment) -> Bool {
  tick = if @changed.subsecond_nanos == 0 { coarse_tick } else { fine_tick }

  // It's in the future if the clock has been set back.
  not (now - tick <= @changed.moment() <= now + tick)
}
