// Reads the machine's table of processes from /proc.
import io
import system
import unix

// With its `start_time`, a pid names one process even after the number has been reused.
pub data Entry {
  pid: Int,
  parent: Int,
  group: Int,
  start_time: Int,
  activity: Activity,
  // It blocks SIGCHLD and has no handler, so it may read of a child's stop after that has ended.
  reads_sigchld: Bool = false,
}

// A blocked process is in a wait that a signal doesn't interrupt, or is held by a debugger.
pub type Activity = running | asleep | blocked | stopped | ended

table activity_of(letter: u8) -> Activity {
  'R'        => :running
  'S'        => :asleep
  'T'        => :stopped
  'Z' or 'X' => :ended
  else       => :blocked
}

pub fn list() -> List<Entry> { entries_in("/proc") }

// Returns the same process as it is now, or none if it's gone.
pub fn Entry.refreshed(self) -> Entry? {
  entry = try read_entry("/proc", @pid)
  if entry.start_time == @start_time { entry } else { none }
}

// Whether a process that's been sent SIGSTOP is past running any more of its own code. A blocked
// thread stops as soon as it's released.
pub fn has_halted(pid: Int) -> Bool {
  threads = entries_in("/proc/{pid}/task") catch e {
    if is_out_of_sight(e.reason) { [] } else { fail e }
  }

  not threads.any(thread => thread.activity is :running | :asleep)
}

fn entries_in(folder: Path) -> List<Entry> {
  var entries = List<Entry>()
  for name in io.list_names(folder) {
    pid = name.parse_digits(10) else continue
    if read_entry(folder, pid) is some(entry) { entries.push(entry) }
  }

  entries
}

fn read_entry(folder: Path, pid: Int) -> Entry? {
  stat = io.read("{folder}/{pid}/stat") catch e {
    if is_out_of_sight(e.reason) { return none }
    fail e
  }

  parse_stat(pid, stat)
}

// It has exited, which can be ESRCH midway through a read, or it's hidden from this user.
fn is_out_of_sight(reason: system.FsError) -> Bool { reason is :missing | :other | :denied }

// The fields of a stat file that are used here, numbered as in proc(5).
table StatField   | number: Size {
  state           | 3
  parent          | 4
  group           | 5
  start_time      | 22
  blocked_signals | 32  // a mask
  caught_signals  | 34  // a mask of those that have a handler
}

// `fields` are the ones after the program's name, and so begin with the state.
fn StatField.within(self, fields: [[u8]]) -> [u8]? { fields.get(@number - StatField.state.number) }

// Returns none for a process that's being torn down, whose line may be empty.
fn parse_stat(pid: Int, stat: [u8]) -> Entry? {
  // The program's name comes first, in parentheses, and may have any characters in it.
  (_, after_name) = stat.cut_last(')')
  fields = (try after_name).words().list()
  Entry {
    pid,
    parent: try StatField.parent.within(fields)?.to_int(),
    group: try StatField.group.within(fields)?.to_int(),
    start_time: try StatField.start_time.within(fields)?.to_int(),
    activity: activity_of(try StatField.state.within(fields)?.first()),
    reads_sigchld: has_sigchld(StatField.blocked_signals.within(fields))
      and not has_sigchld(StatField.caught_signals.within(fields)),
  }
}

fn has_sigchld(mask: [u8]?) -> Bool {
  mask?.to_int() is some(bits) and (bits >> (unix.SignalKind.chld.number - 1)) & 1 == 1
}

// Returns the processes below `root`, with each parent ahead of its children.
pub fn descendants(entries: [Entry], root: Int) -> List<Entry> {
  var children = entries.group_by(entry => entry.parent)

  // The table isn't read at one instant, so a reused pid could make a loop. Taking each family out
  // of the map ends it.
  var found = children.swap_remove(root) else [], next = 0
  while next < found.size {
    found.append(children.swap_remove(found[next].pid) else [])
    next += 1
  }

  found
}
