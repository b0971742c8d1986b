// Finds every file below the staging folder, while other programs change it.
//
// A walk misses a file that's renamed from a place that it hasn't reached to one that it has
// passed. So a scan watches each folder that it lists, and afterward examines the names that have
// arrived, until there are no more. Only then is it complete.
//
// The watches report writes too, and a flood of those can crowd out the arrivals. The scan then
// goes over the tree again, and only lists and watches the folders whose stamps have changed.
//
// Whatever is ignored, and can't be read or watched, is passed over.
import file_details
import io
import system
import tasks
import unix
import ./arrivals { Arrivals, Status, has_vanished, join }
import ./ledger { Inode, Scan, Sighting, is_same_file }
import ./patterns { Pattern }
import ./stamps { Stamp }

// A scan follows arrivals for this long, or for as long as its walks took if that's longer.
const min_follow_time = 100ms

// The system's queue of changes is limited, so it's also read on the way through a large folder.
const names_between_reads = 500

pub type Scanner {
  top: Path,
  unfinished: List<Pattern>,
  ignored: List<Pattern>,
  arrivals: Arrivals,
}

pub fn Scanner.open(top: Path, unfinished: [Pattern] = [], ignored: [Pattern] = []) -> Scanner {
  Scanner { top, unfinished, ignored, arrivals: Arrivals.open(top) }
}

// `known` has what earlier scans saw, which saves opening the files that haven't changed.
pub fn Scanner.scan(edit self, known: Map<Inode, Sighting>) -> Scan {
  // Only a complete scan takes a file out of the backlog for being ignored.
  claim if succeeds and not result.is_complete and not @ignored.is_empty() {
    every inode, file in result.files {
      if file.is_ignored and known.get(inode) is some(earlier) and is_same_file(earlier, file) {
        earlier.is_ignored
      }
    }
  }

  top = io.Folder.open_to_read(@top)
  var search = Search { top, known, unfinished: @unfinished, ignored: @ignored }
  is_complete = search.run(edit @arrivals) catch e {
    @arrivals.stop()
    fail e
  }

  // An incomplete scan may have missed the one name that keeps a file in the backlog. Such a file
  // is left out, so that it stays as it was last seen.
  if not is_complete and not @ignored.is_empty() {
    search.files.retain((inode, file) => not (file.is_ignored and is_counted(known, inode, file)))
  }

  Scan { files: take search.files, is_complete, piece_of: take search.piece_of }
}

// One scan in progress. Its paths are relative to `top`, which is "".
type Search {
  top: read io.Folder,
  known: read Map<Inode, Sighting>,
  unfinished: [Pattern],
  ignored: [Pattern] = [],
  files: Map<Inode, Sighting> = Map(),
  piece_of: Map<Inode, Inode> = Map(),
  piece_of_folder: Map<Text, Inode> = Map(),  // by path, for each folder that is or is in a piece
  listings: Map<Text, Listing> = Map(),       // by path, if the folder's stamp had settled
  unwatched: Map<Text, Listing> = Map(),      // the listings that are relied on, after a flood
}

data Listing { stamp: Stamp, subfolders: List<Text> }

// Returns whether the scan is complete. Unless it fails, it leaves nothing watched.
fn Search.run(edit self, edit watched: Arrivals) -> Bool {
  started = Clock.monotonic()
  watched.start_round(makes_room: true)

  // On a network disk, another machine's renames aren't reported. One can't fool both walks.
  for _ in 0..2 { @walk([""], edit watched) }

  now = Clock.monotonic()
  deadline = now + max(now - started, min_follow_time)
  loop {
    match @finish_round(edit watched, deadline) {
      :broken => return false

      // The stamps are looked at last, so that there's one moment at which every folder was as it's
      // been seen.
      :caught_up if @unwatched.all((path, listing) => listing.holds(@top, path)) => return true
      :caught_up | :waiting | :behind => if Clock.monotonic() >= deadline { return false }
    }

    // This walk doesn't stop to make room, since the longer it takes, the more can change.
    watched.start_round(makes_room: false)
    @listings.retain((path, listing) => listing.holds(@top, path))
    @unwatched = @listings
    @walk([""], edit watched)
  }
}

// Follows the arrivals and stops watching. Returns how far it got.
fn Search.finish_round(edit self, edit watched: Arrivals, deadline: MonotonicTime) -> Status {
  @follow_arrivals(edit watched, deadline)
  status = watched.status()
  watched.stop()

  // A flood may never let the queue empty until the watches are gone.
  if status is :behind { watched.status() } else { status }
}

fn Listing.holds(self, top: io.Folder, path: Str) -> Bool {
  // Listing it again finds out whether a failure matters.
  folder = file_details.metadata_in(top, path) catch _ { none }
  folder is some(metadata) and Stamp.of(metadata) == @stamp
}

// Examines arrivals until none are waiting, or the time is up.
fn Search.follow_arrivals(edit self, edit watched: Arrivals, deadline: MonotonicTime) {
  loop {
    watched.collect()
    if watched.status() is not :waiting or Clock.monotonic() >= deadline { return }
    for path in watched.take_paths() {
      kind = @examine(@top, "", path) catch e {
        if has_vanished(e.reason) { none } else { fail e }
      }

      if kind == :folder { @walk([path], edit watched) }
    }
  }
}

fn Search.walk(edit self, take pending: List<Text>, edit watched: Arrivals) {
  while pending.pop() is some(path) {
    subfolders = if @unwatched.get(path) is some(listing) {
      listing.subfolders
    } else if path == "" {
      @visit(@top, path, edit watched)
    } else {
      @visit(@top.subfolder(path), path, edit watched) catch e {
        if @is_ignored(path) or (e is io.Error(error) and can_skip(path, error.reason)) { continue }
        fail e
      }
    }

    pending.append(subfolders)
  }
}

fn can_skip(folder: Str, reason: system.FsError) -> Bool {
  // A staging folder that has a disk to itself has a lost+found, which only root may read.
  has_vanished(reason) or (folder == "lost+found" and reason is :denied)
}

// Examines what's directly in a folder, and returns the paths of its subfolders.
fn Search.visit(edit self, folder: io.Folder, path: Str, edit watched: Arrivals) -> List<Text> {
  stamp = Stamp.of(file_details.metadata_of(folder))
  is_settled = stamp.is_settled(Clock.now())
  is_ignored = @is_ignored(path)
  watched.watch(path, is_ignored)
  var subfolders = List<Text>()
  for index, name in list_names(folder, edit watched) {
    if index % names_between_reads == 0 { watched.make_room() }
    if @examine(folder, path, name, is_ignored) == :folder { subfolders.push(join(path, name)) }
  }

  if is_settled { @listings[path] = Listing { stamp, subfolders } }
  subfolders
}

// Lists in batches, since the queue could overflow in the time that a large folder takes.
fn list_names(folder: io.Folder, edit watched: Arrivals) -> List<Text> {
  var names = List<Text>()
  loop {
    batch = match FileInfo.read_names(folder.handle, start: names.is_empty()) {
      :ok(entries) => entries
      :failed(reason) => fail folder.error("", reason)
    }

    if batch.is_empty() { return names }
    for entry in batch {
      names.push(entry.text())
      if names.size % names_between_reads == 0 { watched.make_room() }
    }
  }
}

// Records the entry if it's a regular file. Returns its kind, or none if it has vanished or is
// passed over. `path` is the folder's.
fn Search.examine(
  edit self,
  folder: io.Folder,
  path: Str,
  name: Str,
  is_folder_ignored: Bool = false,
) -> system.FileKind? {
  found = file_details.metadata_in(folder, name) catch e {
    if is_folder_ignored or @is_ignored(name) { none } else { fail e }
  }

  metadata = try found
  inode = Inode { device: metadata.device, number: metadata.inode }
  piece = if @unfinished.is_empty() { none } else { @piece_at(join(path, name), inode) }
  if metadata.kind is :folder and piece is some(id) { @piece_of_folder[join(path, name)] = id }
  if metadata.kind is not :file { return metadata.kind }

  earlier = @files.get(inode) else @known.get(inode)
  created = if earlier is some(file) and file.changed == metadata.changed {
    file.created
  } else {
    birth_time(folder, name, metadata)
  }

  is_ignored = is_folder_ignored or @is_ignored(name)
  sighting = Sighting { size: metadata.size, created, changed: metadata.changed, is_ignored }

  // Not even its size is updated, since it may have been renamed, and have grown only since then.
  if is_ignored and is_counted(@files, inode, sighting) { return :file }

  if piece is some(id) and not is_ignored and not @is_finished(inode, sighting) {
    @piece_of[inode] = id
  } else if not @piece_of.is_empty() {
    _ = @piece_of.swap_remove(inode)
  }

  @files[inode] = sighting
  :file
}

// Whether any of the names in a path matches. The staging folder's path has none.
fn Search.is_ignored(self, path: Str) -> Bool {
  path != "" and @ignored.any(pattern => path.split('/').any(name => pattern.matches(name)))
}

// Whether `files` has this very file, under a name that isn't ignored.
fn is_counted(files: Map<Inode, Sighting>, inode: Inode, file: Sighting) -> Bool {
  files.get(inode) is some(seen) and is_same_file(seen, file) and not seen.is_ignored
}

// Returns the outermost match on the way to an entry. Its folder has always been examined first.
fn Search.piece_at(self, path: Str, inode: Inode) -> Inode? {
  (parent, name) = match path.cut_last('/') {
    (before, some(after)) => (before, after)
    (_, none) => ("", path)
  }

  if @piece_of_folder.get(parent) is some(outer) { return outer }
  if @unfinished.any(pattern => pattern.matches(name)) { inode } else { none }
}

// Whether this scan has already counted this very file under a name that's outside every piece.
fn Search.is_finished(self, inode: Inode, file: Sighting) -> Bool {
  is_counted(@files, inode, file) and not @piece_of.has(inode)
}

// The system only tells this of an open file. One that can't be opened still counts, by its inode.
fn birth_time(folder: io.Folder, name: Str, expected: unix.Metadata) -> Int? {
  // With no limit, this would wait for another program's lease to end, while the converter ran on.
  file = tasks.limit_waits(0s, () => folder.open(name)) catch _ { return none }
  :ok(opened) = FileInfo.stat_of(file.handle) else return none
  :ok(identity) = FileInfo.id_of(file.handle) else return none
  if opened.is_same_file(expected) { identity.created } else { none }
}
