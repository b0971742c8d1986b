// Finds every file below the staging folder, while other programs change it.
import file_details
import io
import system
import unix
import ./ledger { Inode, Scan, Sighting }

// `known` has what earlier scans saw, which saves opening the files that haven't changed.
pub fn scan(top: Path, known: Map<Inode, Sighting>) -> Scan {
  folder = io.Folder.open_to_read(top)
  var search = Search { top: folder, known }
  search.walk(search.visit(folder, ""))
  Scan { files: take search.files, is_complete: true }
}

// One scan in progress. Its paths are relative to `top`, which is "".
type Search {
  top: read io.Folder,
  known: read Map<Inode, Sighting>,
  files: Map<Inode, Sighting> = Map(),
}

fn Search.walk(edit self, take pending: List<Text>) {
  while pending.pop() is some(path) {
    subfolders = @visit(@top.subfolder(path), path) catch e {
      if not can_skip(path, e.reason) { fail e }
      continue
    }

    pending.append(subfolders)
  }
}

fn can_skip(folder: Str, reason: system.FsError) -> Bool {
  // A staging folder that has a disk to itself has a lost+found, which only root may read.
  has_vanished(reason) or (folder == "lost+found" and reason is :denied)
}

// Whether a name that was just listed has since been removed, renamed or replaced.
fn has_vanished(reason: system.FsError) -> Bool { reason is :missing | :not_folder | :link }

// Examines what's directly in a folder, and returns the paths of its subfolders.
fn Search.visit(edit self, folder: io.Folder, path: Str) -> List<Text> {
  var subfolders = List<Text>()
  for name in folder.list_names() {
    if @examine(folder, name) == :folder { subfolders.push(join(path, name)) }
  }

  subfolders
}

fn join(folder: Str, name: Str) -> Text {
  if folder == "" { name } else { "{folder}/{name}" }
}

// Records the entry if it's a regular file. Returns its kind, or none if it has vanished.
fn Search.examine(edit self, folder: io.Folder, name: Str) -> system.FileKind? {
  metadata = try file_details.metadata_in(folder, name)
  if metadata.kind is not :file { return metadata.kind }

  inode = Inode { device: metadata.device, number: metadata.inode }
  earlier = @files.get(inode) else @known.get(inode)
  created = if earlier is some(file) and file.changed == metadata.changed {
    file.created
  } else {
    birth_time(folder, name, metadata)
  }

  @files[inode] = Sighting { size: metadata.size, created, changed: metadata.changed }
  :file
}

// The system only tells this of an open file. One that can't be opened still counts, by its inode.
fn birth_time(folder: io.Folder, name: Str, expected: unix.Metadata) -> Int? {
  file = folder.open(name) catch _ { return none }
  :ok(opened) = FileInfo.stat_of(file.handle) else return none
  :ok(identity) = FileInfo.id_of(file.handle) else return none
  if opened.is_same_file(expected) { identity.created } else { none }
}
