// Learns from inotify which names appear in the folders that a scan has already listed.
import io
import system
import tasks
import unix

// Its paths are relative to `top`, which is "".
pub type Arrivals {
  top: Path,
  watcher: unix.Watcher,
  folders: Map<Int, Text> = Map(),  // by the id of their watch
  paths: Set<Text> = Set(),
  pub readonly has_missed_some: Bool = false,
}

pub data OutOfWatches {}

pub OutOfWatches is Shown {
  fn text(self) -> LogLine {
    "there are more folders than fs.inotify.max_user_watches allows"
  }
}

// A read with fewer changes than this had room for more, so it has emptied the system's queue.
// Waiting for an empty read wouldn't do, since a busy writer may never allow one.
const short_read = 15

// Writers that outrun the reads mustn't keep a scan from going on.
const max_reads_in_a_row = 16

pub fn Arrivals.open(top: Path) -> Arrivals {
  match Watch.open() {
    :ok(watcher) => Arrivals { top, watcher }
    :failed(reason) => fail io.error(top, reason)
  }
}

// Call this before the folder is listed, so that no name can arrive unseen between the two.
pub fn Arrivals.watch(edit self, folder: Str) {
  path = if folder == "" { @top } else { @top.inside(folder) else panic("it came from a listing") }
  match Watch.add(@watcher, path) {
    :ok(id) => @folders[id] = folder
    :failed(:full) => fail OutOfWatches {}
    :failed(reason) => {
      // The folder may still be there, since a rename above `top` also makes its path go missing.
      @has_missed_some = true
      fail io.error(path, reason)
    }
  }
}

// Reads from the system's queue, without waiting. Returns whether that has emptied it.
pub fn Arrivals.collect(edit self) -> ignorable Bool {
  // A read that finds changes returns them before it can be canceled. A time limit in place of this
  // race could run out before the read was tried, and a full queue would pass for an empty one.
  (answer, _) = tasks.race(() => Watch.read(@watcher), () => tasks.sleep(0s))
  match answer {
    :ok(changes) => {
      for change in changes { @note(change) }
      changes.size < short_read
    }
    :canceled | :timed_out => true
    :failed(reason) => fail io.error(@top, reason)
    :malformed => fail io.error(@top, :other)
  }
}

// Keeps the system's queue from overflowing, which every write in a watched folder adds to.
pub fn Arrivals.make_room(edit self) {
  for _ in 0..max_reads_in_a_row {
    if @collect() { return }
  }
}

fn Arrivals.note(edit self, change: unix.Change) {
  if change.kind is :events_lost { @has_missed_some = true }

  // A change that's left over from an earlier scan has an id that's no longer in use.
  folder = @folders.get(change.id) else return
  match change.kind {
    // Some programs rename a file by linking the new name and then removing the old one.
    :moved_here | :created => @paths.add(join(folder, system.decode_file_name(change.name)))
    :watch_ended => if folder == "" { @has_missed_some = true }
    :removed | :moved_away | :written | :closed_after_write | :metadata_changed => {}
    :events_lost | :unreadable => {}
  }
}

// Returns the paths that have been collected since the last call.
pub fn Arrivals.take_paths(edit self) -> Set<Text> { replace(edit @paths, Set()) }

// Stops watching, so that the converter's writes don't fill the queue between scans.
pub fn Arrivals.reset(edit self) {
  // The system has already removed the watch of a folder that's gone.
  for id, _ in @folders { _ = Watch.remove(@watcher, id) }
  @folders.clear()
  @paths.clear()

  // Each removal queues a change, and a large tree's overflow the queue. If that were left for the
  // next scan to find, no scan would be complete again. This ends, since nothing is being watched.
  while not @collect() {}
  @has_missed_some = false
}

pub fn join(folder: Str, name: Str) -> Text {
  if folder == "" { name } else { "{folder}/{name}" }
}
