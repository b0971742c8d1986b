// Reads the machine's table of processes from /proc.
import io

// With its `start_time`, a pid names one process even after the number has been reused.
pub data Entry { pid: Int, parent: Int, group: Int, start_time: Int }

pub fn list() -> List<Entry> {
  var entries = List<Entry>()
  for name in io.list_names("/proc") {
    pid = name.parse_digits(10) else continue
    stat = io.read("/proc/{pid}/stat") catch e {
      // It has exited, which can be ESRCH midway through the read, or it's hidden from this user.
      if e.reason is :missing | :other | :denied { continue }
      fail e
    }

    if parse_stat(pid, stat) is some(entry) { entries.push(entry) }
  }

  entries
}

// Returns none for a process that's being torn down, whose line may be empty.
fn parse_stat(pid: Int, stat: [u8]) -> Entry? {
  // The program's name comes first, in parentheses, and may have any characters in it.
  (_, after_name) = stat.cut_last(')')
  fields = (try after_name).words().list()
  Entry {
    pid,
    parent: try fields.get(1)?.to_int(),
    group: try fields.get(2)?.to_int(),
    start_time: try fields.get(19)?.to_int(),
  }
}

// Returns the processes below `root`, with each parent ahead of its children.
pub fn descendants(entries: [Entry], root: Int) -> List<Entry> {
  var children = entries.group_by(entry => entry.parent)

  // The table isn't read at one instant, so a reused pid could make a loop. Taking each family out
  // of the map ends it.
  var found = children.swap_remove(root) else [], next = 0
  while next < found.size {
    found.append(children.swap_remove(found[next].pid) else [])
    next += 1
  }

  found
}
