// Examines each name that a scan comes to, and keeps what it finds: the files, which of them are
// ignored, and which are in pieces. Its paths are relative to the staging folder, which is "".
import file_details
import io
import system
import tasks
import unix
import ./arrivals { join }
import ./ledger { Inode, Scan, Sighting, is_same_file }
import ./patterns { Pattern }

pub type Findings {
  known: read Map<Inode, Sighting>,  // what earlier scans saw
  unfinished: [Pattern],
  ignored: [Pattern],
  files: Map<Inode, Sighting> = Map(),
  piece_of: Map<Inode, Inode> = Map(),
  piece_of_folder: Map<Text, Inode> = Map(),  // by path, for each folder that is or is in a piece
}

pub fn Findings.new(
  known: Map<Inode, Sighting>,
  unfinished: [Pattern],
  ignored: [Pattern],
) -> Findings {
  Findings { known, unfinished, ignored }
}

// One name in a folder.
pub data Entry {
  parent: Str,  // the folder's path
  name: Str,
  is_parent_ignored: Bool,
  start: read io.Folder,  // an open folder, which is that one or one above it
  route: Str,             // from there to the entry
}

// Returns the entry's kind, or none if it has vanished or is passed over.
pub fn Findings.examine(edit self, entry: Entry) -> system.FileKind? {
  metadata = try @look_up(entry)
  inode = Inode { device: metadata.device, number: metadata.inode }
  piece = @piece_at(entry, inode)
  if metadata.kind is :file {
    created = @birth_time(entry, inode, metadata)
    is_ignored = @is_ignored(entry)
    file = Sighting { size: metadata.size, created, changed: metadata.changed, is_ignored }
    @record(inode, file, piece)
  } else if metadata.kind is :folder and piece is some(id) {
    @piece_of_folder[join(entry.parent, entry.name)] = id
  }

  metadata.kind
}

// The same, for an entry whose own folder isn't open.
pub fn Findings.examine_path(edit self, top: io.Folder, path: Str) -> system.FileKind? {
  (parent, name) = match path.cut_last('/') {
    (before, some(after)) => (before, after)
    (_, none) => ("", path)
  }

  is_parent_ignored = @is_ignored_path(parent)
  @examine(Entry { parent, name, is_parent_ignored, start: top, route: path })
}

fn Findings.look_up(self, entry: Entry) -> unix.Metadata? {
  file_details.metadata_in(entry.start, entry.route) catch e {
    if @is_ignored(entry) { none } else { fail e }
  }
}

// Notes one of a file's names. `piece` is the one that this name is in.
fn Findings.record(edit self, inode: Inode, file: Sighting, piece: Inode?) {
  // Not even its size is updated, since it may have been renamed, and have grown only since then.
  if file.is_ignored and is_counted(@files, inode, file) { return }

  if piece is some(id) and not file.is_ignored and not @is_finished(inode, file) {
    @piece_of[inode] = id
  } else if not @piece_of.is_empty() {
    _ = @piece_of.swap_remove(inode)
  }

  @files[inode] = file
}

pub fn Findings.into_scan(take self, is_complete: Bool) -> Scan {
  // An incomplete scan may have missed the one name that keeps a file in the backlog. Such a file
  // is left out, so that it stays as it was last seen.
  known = @known
  if not is_complete and not @ignored.is_empty() {
    @files.retain((inode, file) => not (file.is_ignored and is_counted(known, inode, file)))
  }

  Scan { files: take @files, is_complete, piece_of: take @piece_of }
}

// Whether any of the names in a path matches. The staging folder's path has none.
pub fn Findings.is_ignored_path(self, path: Str) -> Bool {
  path != "" and @ignored.any(pattern => path.split('/').any(name => pattern.matches(name)))
}

fn Findings.is_ignored(self, entry: Entry) -> Bool {
  entry.is_parent_ignored or @ignored.any(pattern => pattern.matches(entry.name))
}

// Whether `files` has this very file, under a name that isn't ignored.
fn is_counted(files: Map<Inode, Sighting>, inode: Inode, file: Sighting) -> Bool {
  files.get(inode) is some(seen) and is_same_file(seen, file) and not seen.is_ignored
}

// Returns the outermost match on the way to an entry. Its folder has always been examined first.
fn Findings.piece_at(self, entry: Entry, inode: Inode) -> Inode? {
  if @unfinished.is_empty() { return none }
  if @piece_of_folder.get(entry.parent) is some(outer) { return outer }
  if @unfinished.any(pattern => pattern.matches(entry.name)) { inode } else { none }
}

// Whether this scan has already counted this very file under a name that's outside every piece.
fn Findings.is_finished(self, inode: Inode, file: Sighting) -> Bool {
  is_counted(@files, inode, file) and not @piece_of.has(inode)
}

// A file is only opened for this if it has changed since it was last seen.
fn Findings.birth_time(self, entry: Entry, inode: Inode, metadata: unix.Metadata) -> Int? {
  earlier = @files.get(inode) else @known.get(inode)
  if earlier is some(file) and file.changed == metadata.changed { return file.created }
  read_birth_time(entry, metadata)
}

// The system only tells this of an open file. One that can't be opened still counts, by its inode.
fn read_birth_time(entry: Entry, expected: unix.Metadata) -> Int? {
  // With no limit, this would wait for another program's lease to end, while the converter ran on.
  file = tasks.limit_waits(0s, () => entry.start.open(entry.route)) catch _ { return none }
  :ok(opened) = FileInfo.stat_of(file.handle) else return none
  :ok(identity) = FileInfo.id_of(file.handle) else return none
  if opened.is_same_file(expected) { identity.created } else { none }
}
