// Learns from inotify which names appear in the folders that a scan has already listed.
import io
import system
import tasks
import unix

// Its paths are relative to `top`, which is "".
pub type Arrivals {
  top: Path,
  watcher: unix.Watcher,
  folders: Map<Int, Text> = Map(),  // by the id of their watch
  spare: Set<Int> = Set(),          // the ids of the ignored folders' watches
  paths: Set<Text> = Set(),
  pub readonly has_missed_some: Bool = false,  // a watch or a read has gone wrong
  pub readonly has_overflowed: Bool = false,   // the system has dropped changes
  started: MonotonicTime? = none,              // when `make_room` was allowed to begin
  time_reading: Duration = 0s,                 // since then
}

pub data OutOfWatches {}

pub OutOfWatches is Shown {
  fn text(self) -> LogLine {
    "there are more folders than fs.inotify.max_user_watches allows"
  }
}

// A read with fewer changes than this had room for more, so it has emptied the system's queue.
// Waiting for an empty read wouldn't do, since a busy writer may never allow one.
const short_read = 15

// Writers mustn't hold up a scan, so reading only gets this many times as long as its other work.
const max_reading_ratio = 2

pub fn Arrivals.open(top: Path) -> Arrivals {
  match Watch.open() {
    :ok(watcher) => Arrivals { top, watcher }
    :failed(reason) => fail io.error(top, reason)
  }
}

// Call this before the folder is listed, so that no name can arrive unseen between the two. If
// there are no more watches, a folder that isn't ignored takes one from a folder that is.
pub fn Arrivals.watch(edit self, folder: Str, is_ignored: Bool) {
  path = if folder == "" { @top } else { @top.inside(folder) else panic("it came from a listing") }
  loop {
    match Watch.add(@watcher, path) {
      :ok(id) => {
        @folders[id] = folder

        // It may have been watched before under another name.
        if is_ignored { @spare.add(id) } else { _ = @spare.swap_remove(id) }
        return
      }
      :failed(:full) => if is_ignored or not @give_up_spare() { fail OutOfWatches {} }
      :failed(reason) => {
        // The folder may still be there, since a rename above `top` also makes its path go missing.
        if has_vanished(reason) { @has_missed_some = true }
        fail io.error(path, reason)
      }
    }
  }
}

fn Arrivals.give_up_spare(edit self) -> Bool {
  if @spare.is_empty() { return false }
  id = @spare.key_at(0)
  _ = Watch.remove(@watcher, id)
  @spare.swap_remove(id)
}

// Whether a name that was just listed has since been removed, renamed or replaced.
pub fn has_vanished(reason: system.FsError) -> Bool { reason is :missing | :not_folder | :link }

// Reads from the system's queue, without waiting. Returns whether that has emptied it.
pub fn Arrivals.collect(edit self) -> ignorable Bool {
  // A read that finds changes returns them before it can be canceled. A time limit in place of this
  // race could run out before the read was tried, and a full queue would pass for an empty one.
  (answer, _) = tasks.race(() => Watch.read(@watcher), () => tasks.sleep(0s))

  // A failure isn't the fault of the folder that's being listed, which a scan may pass over.
  if answer is :failed(_) | :malformed { @has_missed_some = true }
  match answer {
    :ok(changes) => {
      for change in changes { @note(change) }
      changes.size < short_read
    }
    :canceled | :timed_out => true
    :failed(reason) => fail io.error(@top, reason)
    :malformed => fail io.error(@top, :other)
  }
}

// Until this is called, and after a `reset`, `make_room` does nothing.
pub fn Arrivals.start_making_room(edit self) {
  @started = Clock.monotonic()
  @time_reading = 0s
}

// Keeps the system's queue from overflowing, which every write in a watched folder adds to. Returns
// whether it has emptied the queue.
pub fn Arrivals.make_room(edit self) -> ignorable Bool {
  started = @started else return false
  while not @has_overflowed {
    now = Clock.monotonic()
    if @time_reading > (now - started - @time_reading) * max_reading_ratio { break }
    is_empty = @collect()
    @time_reading += Clock.monotonic() - now
    if is_empty { return true }
  }

  false
}

fn Arrivals.note(edit self, change: unix.Change) {
  if change.kind is :events_lost { @has_overflowed = true }

  // A change that's left over from an earlier scan has an id that's no longer in use.
  folder = @folders.get(change.id) else return
  match change.kind {
    // Some programs rename a file by linking the new name and then removing the old one.
    :moved_here | :created => @paths.add(join(folder, system.decode_file_name(change.name)))
    :watch_ended => if folder == "" { @has_missed_some = true }
    :removed | :moved_away | :written | :closed_after_write | :metadata_changed => {}
    :events_lost | :unreadable => {}
  }
}

pub fn Arrivals.has_paths(self) -> Bool { not @paths.is_empty() }

// Returns the paths that have been collected since the last call.
pub fn Arrivals.take_paths(edit self) -> Set<Text> { replace(edit @paths, Set()) }

// Stops watching, so that the converter's writes don't fill the queue between scans. Returns
// whether every path that had arrived by then had been taken.
pub fn Arrivals.reset(edit self) -> ignorable Bool {
  // The system has already removed the watch of a folder that's gone.
  for id, _ in @folders { _ = Watch.remove(@watcher, id) }

  // Each removal queues a change, and a large tree's overflow the queue. That mustn't be left for
  // the next scan to find. This ends, since nothing is being watched.
  while not @collect() {}
  is_caught_up = @paths.is_empty() and not @has_overflowed
  @folders.clear()
  @spare.clear()
  @paths.clear()
  @has_missed_some = false
  @has_overflowed = false
  @started = none
  is_caught_up
}

pub fn join(folder: Str, name: Str) -> Text {
  if folder == "" { name } else { "{folder}/{name}" }
}
