// Finds every file below the staging folder, while other programs change it.
//
// A walk misses a file that's renamed from a place that it hasn't reached to one that it has
// passed. So a scan watches each folder that it lists, and afterward examines the names that have
// arrived, until there are no more. Only then is it complete.
//
// The watches report writes too, and a flood of those can crowd out the arrivals. The scan then
// goes over the tree again, and only lists and watches the folders whose stamps have changed.
//
// Whatever is ignored, and can't be read or watched, is passed over.
import file_details
import io
import system
import ./arrivals { Arrivals, Status, has_vanished, join }
import ./findings { Entry, Findings }
import ./ledger { Inode, Scan, Sighting, is_same_file }
import ./patterns { Pattern }
import ./stamps { Stamp }

// A scan follows arrivals for this long, or for as long as its walks took if that's longer.
const min_follow_time = 100ms

// The system's queue of changes is limited, so it's also read on the way through a large folder.
const names_between_reads = 500

pub type Scanner {
  top: Path,
  unfinished: List<Pattern>,
  ignored: List<Pattern>,
  arrivals: Arrivals,
}

pub fn Scanner.open(top: Path, unfinished: [Pattern] = [], ignored: [Pattern] = []) -> Scanner {
  Scanner { top, unfinished, ignored, arrivals: Arrivals.open(top) }
}

// `known` has what earlier scans saw, which saves opening the files that haven't changed.
pub fn Scanner.scan(edit self, known: Map<Inode, Sighting>) -> Scan {
  // Only a complete scan takes a file out of the backlog for being ignored.
  claim if succeeds and not result.is_complete and not @ignored.is_empty() {
    every inode, file in result.files {
      if file.is_ignored and known.get(inode) is some(earlier) and is_same_file(earlier, file) {
        earlier.is_ignored
      }
    }
  }

  top = io.Folder.open_to_read(@top)
  var search = Search { top, found: Findings.new(known, @unfinished, @ignored) }
  is_complete = search.run(edit @arrivals) catch e {
    @arrivals.stop()
    fail e
  }

  (take search.found).into_scan(is_complete)
}

// One scan in progress. Its paths are relative to `top`, which is "".
type Search {
  top: read io.Folder,
  found: Findings,
  listings: Map<Text, Listing> = Map(),   // by path, if the folder's stamp had settled
  unwatched: Map<Text, Listing> = Map(),  // the listings that are relied on, after a flood
}

data Listing { stamp: Stamp, subfolders: List<Text> }

// Returns whether the scan is complete. Unless it fails, it leaves nothing watched.
fn Search.run(edit self, edit watched: Arrivals) -> Bool {
  started = Clock.monotonic()
  watched.start_round(makes_room: true)

  // On a network disk, another machine's renames aren't reported. One can't fool both walks.
  for _ in 0..2 { @walk([""], edit watched) }

  now = Clock.monotonic()
  deadline = now + max(now - started, min_follow_time)
  loop {
    match @finish_round(edit watched, deadline) {
      :broken => return false

      // The stamps are looked at last, so that there's one moment at which every folder was as it's
      // been seen.
      :caught_up if @unwatched.all((path, listing) => listing.holds(@top, path)) => return true
      :caught_up | :waiting | :behind => if Clock.monotonic() >= deadline { return false }
    }

    // This walk doesn't stop to make room, since the longer it takes, the more can change.
    watched.start_round(makes_room: false)
    @listings.retain((path, listing) => listing.holds(@top, path))
    @unwatched = @listings
    @walk([""], edit watched)
  }
}

// Follows the arrivals and stops watching. Returns how far it got.
fn Search.finish_round(edit self, edit watched: Arrivals, deadline: MonotonicTime) -> Status {
  @follow_arrivals(edit watched, deadline)
  status = watched.status()
  watched.stop()

  // A flood may never let the queue empty until the watches are gone.
  if status is :behind { watched.status() } else { status }
}

fn Listing.holds(self, top: io.Folder, path: Str) -> Bool {
  // Listing it again finds out whether a failure matters.
  folder = file_details.metadata_in(top, path) catch _ { none }
  folder is some(metadata) and Stamp.of(metadata) == @stamp
}

// Examines arrivals until none are waiting, or the time is up.
fn Search.follow_arrivals(edit self, edit watched: Arrivals, deadline: MonotonicTime) {
  loop {
    watched.collect()
    if watched.status() is not :waiting or Clock.monotonic() >= deadline { return }
    for path in watched.take_paths() {
      kind = @found.examine_path(@top, path) catch e {
        if has_vanished(e.reason) { none } else { fail e }
      }

      if kind == :folder { @walk([path], edit watched) }
    }
  }
}

fn Search.walk(edit self, take pending: List<Text>, edit watched: Arrivals) {
  while pending.pop() is some(path) {
    subfolders = if @unwatched.get(path) is some(listing) {
      listing.subfolders
    } else if path == "" {
      @visit(@top, path, edit watched)
    } else {
      @visit(@top.subfolder(path), path, edit watched) catch e {
        if @found.is_ignored_path(path) or (e is io.Error(error) and can_skip(path, error.reason)) {
          continue
        }

        fail e
      }
    }

    pending.append(subfolders)
  }
}

fn can_skip(folder: Str, reason: system.FsError) -> Bool {
  // A staging folder that has a disk to itself has a lost+found, which only root may read.
  has_vanished(reason) or (folder == "lost+found" and reason is :denied)
}

// Examines what's directly in a folder, and returns the paths of its subfolders.
fn Search.visit(edit self, folder: io.Folder, path: Str, edit watched: Arrivals) -> List<Text> {
  stamp = Stamp.of(file_details.metadata_of(folder))
  is_settled = stamp.is_settled(Clock.now())
  is_ignored = @found.is_ignored_path(path)
  watched.watch(path, is_ignored)
  var subfolders = List<Text>()
  for index, name in list_names(folder, edit watched) {
    if index % names_between_reads == 0 { watched.make_room() }
    entry = Entry { parent: path, name, is_parent_ignored: is_ignored, start: folder, route: name }
    if @found.examine(entry) == :folder { subfolders.push(join(path, name)) }
  }

  if is_settled { @listings[path] = Listing { stamp, subfolders } }
  subfolders
}

// Lists in batches, since the queue could overflow in the time that a large folder takes.
fn list_names(folder: io.Folder, edit watched: Arrivals) -> List<Text> {
  var names = List<Text>()
  loop {
    batch = match FileInfo.read_names(folder.handle, start: names.is_empty()) {
      :ok(entries) => entries
      :failed(reason) => fail folder.error("", reason)
    }

    if batch.is_empty() { return names }
    for entry in batch {
      names.push(entry.text())
      if names.size % names_between_reads == 0 { watched.make_room() }
    }
  }
}
