// Learns from inotify which names appear in the folders that a scan has already listed.
//
// It works in rounds. Each begins with `start_round`, adds its watches, and ends with `stop`.
import io
import system
import tasks
import unix

// Its paths are relative to `top`, which is "".
pub type Arrivals {
  top: Path,
  watcher: unix.Watcher,
  folders: Map<Int, Text> = Map(),  // by the id of their watch
  spare: Set<Int> = Set(),          // the ids of the ignored folders' watches
  paths: Set<Text> = Set(),         // the arrivals that haven't been taken
  is_queue_empty: Bool = false,     // as of the latest read
  has_overflowed: Bool = false,     // the system has dropped changes in this round
  has_gone_wrong: Bool = false,     // a watch or a read has, since the last stop
  reading: ReadingTime? = none,     // none in a round that doesn't make room
}

pub type Status =
  | waiting    // there are arrivals to take
  | caught_up  // every arrival has been taken
  | behind     // some may still be in the system's queue, or have been dropped from it
  | broken     // some may never have been reported

pub data OutOfWatches {}

pub OutOfWatches is Shown {
  fn text(self) -> LogLine {
    "there are more folders than fs.inotify.max_user_watches allows"
  }
}

// A read with fewer changes than this had room for more, so it has emptied the system's queue.
// Waiting for an empty read wouldn't do, since a busy writer may never allow one.
const short_read = 15

// How long a round has spent on making room.
data ReadingTime { round_started: MonotonicTime, spent: Duration = 0s }

// Writers mustn't hold up a scan, so reading only gets this many times as long as its other work.
const max_reading_ratio = 2

fn ReadingTime.is_used_up(self, now: MonotonicTime) -> Bool {
  @spent > (now - @round_started - @spent) * max_reading_ratio
}

pub fn Arrivals.open(top: Path) -> Arrivals {
  match Watch.open() {
    :ok(watcher) => Arrivals { top, watcher }
    :failed(reason) => fail io.error(top, reason)
  }
}

// Forgets the last round's arrivals. Unless `makes_room`, this round's `make_room` does nothing.
pub fn Arrivals.start_round(edit self, makes_room: Bool) {
  @paths.clear()
  @has_overflowed = false
  @reading = if makes_room { ReadingTime { round_started: Clock.monotonic() } } else { none }
}

// Call this before the folder is listed, so that no name can arrive unseen between the two. If
// there are no more watches, a folder that isn't ignored takes one from a folder that is.
pub fn Arrivals.watch(edit self, folder: Str, is_ignored: Bool) {
  path = if folder == "" { @top } else { @top.inside(folder) else panic("it came from a listing") }
  loop {
    match Watch.add(@watcher, path) {
      :ok(id) => {
        @folders[id] = folder

        // It may have been watched before under another name.
        if is_ignored { @spare.add(id) } else { _ = @spare.swap_remove(id) }
        return
      }
      :failed(:full) => if is_ignored or not @give_up_spare() { fail OutOfWatches {} }
      :failed(reason) => {
        // The folder may still be there, since a rename above `top` also makes its path go missing.
        if has_vanished(reason) { @has_gone_wrong = true }
        fail io.error(path, reason)
      }
    }
  }
}

fn Arrivals.give_up_spare(edit self) -> Bool {
  if @spare.is_empty() { return false }
  id = @spare.key_at(0)
  _ = Watch.remove(@watcher, id)
  @spare.swap_remove(id)
}

// Whether a name that was just listed has since been removed, renamed or replaced.
pub fn has_vanished(reason: system.FsError) -> Bool { reason is :missing | :not_folder | :link }

// How things stood at the latest read.
pub fn Arrivals.status(self) -> Status {
  if not @paths.is_empty() and not @has_overflowed { return :waiting }
  if @has_gone_wrong { return :broken }
  if @is_queue_empty and not @has_overflowed { :caught_up } else { :behind }
}

pub fn Arrivals.take_paths(edit self) -> Set<Text> { replace(edit @paths, Set()) }

// Brings the status up to date. It reads at least once, even if there's no time to make room.
pub fn Arrivals.collect(edit self) {
  @read_queue()
  if not @is_queue_empty { @make_room() }
}

// Keeps the system's queue from overflowing, which every write in a watched folder adds to.
pub fn Arrivals.make_room(edit self) {
  var reading = @reading else return
  while not @has_overflowed {
    now = Clock.monotonic()
    if reading.is_used_up(now) { break }
    @read_queue()
    reading.spent += Clock.monotonic() - now
    @reading = reading
    if @is_queue_empty { break }
  }
}

// Reads once, without waiting.
fn Arrivals.read_queue(edit self) {
  // A read that finds changes returns them before it can be canceled. A time limit in place of this
  // race could run out before the read was tried, and a full queue would pass for an empty one.
  (answer, _) = tasks.race(() => Watch.read(@watcher), () => tasks.sleep(0s))

  // A failure isn't the fault of the folder that's being listed, which a scan may pass over.
  if answer is :failed(_) | :malformed { @has_gone_wrong = true }
  match answer {
    :ok(changes) => {
      for change in changes { @note(change) }
      @is_queue_empty = changes.size < short_read
    }
    :canceled | :timed_out => @is_queue_empty = true
    :failed(reason) => fail io.error(@top, reason)
    :malformed => fail io.error(@top, :other)
  }
}

fn Arrivals.note(edit self, change: unix.Change) {
  if change.kind is :events_lost { @has_overflowed = true }

  // A change that's left over from an earlier scan has an id that's no longer in use.
  folder = @folders.get(change.id) else return
  match change.kind {
    // Some programs rename a file by linking the new name and then removing the old one.
    :moved_here | :created => @paths.add(join(folder, system.decode_file_name(change.name)))
    :watch_ended => if folder == "" { @has_gone_wrong = true }
    :removed | :moved_away | :written | :closed_after_write | :metadata_changed => {}
    :events_lost | :unreadable => {}
  }
}

// Stops watching, so that the converter's writes don't fill the queue between scans. The status is
// then about all that arrived up to the stop.
pub fn Arrivals.stop(edit self) {
  // The system has already removed the watch of a folder that's gone.
  for id, _ in @folders { _ = Watch.remove(@watcher, id) }

  // Each removal queues a change, and a large tree's overflow the queue. That mustn't be left for
  // the next scan to find. This ends, since nothing is being watched.
  @read_queue()
  while not @is_queue_empty { @read_queue() }
  @folders.clear()
  @spare.clear()

  // The staging folder's watch has just ended, which this time is no fault.
  @has_gone_wrong = false
}

pub fn join(folder: Str, name: Str) -> Text {
  if folder == "" { name } else { "{folder}/{name}" }
}
