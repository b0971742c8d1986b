// Works out what was produced and drained from one scan to the next. A file is known by its inode,
// and its name never gets this far, so a rename can only change whether it's ignored. Ignored files
// are kept track of too, or such a rename would pass for a new file or a removed one.
import system

// One sparse file can have a size near the largest Int, so totals are wider.
pub type ByteCount = i128 where it >= 0
pub type FileSize = Int where it >= 0

pub data Inode { device: Int, number: Int }

// What a scan saw of one file.
pub data Sighting {
  size: FileSize,
  // Its birth time, if the system tells. A new file often gets the inode of one just removed.
  created: Int? = none,
  changed: system.FileTime,
  is_ignored: Bool = false,  // under all of its names
}

// What the file adds to the backlog.
fn Sighting.counted_size(self) -> FileSize {
  claim result == if @is_ignored { 0 } else { @size }

  if @is_ignored { 0 } else { @size }
}

// A scan is complete if no file can have slipped past it by being renamed.
pub data Scan {
  files: Map<Inode, Sighting>,
  is_complete: Bool,
  // The piece that each unfinished file is in, which is the file itself or a folder above it.
  piece_of: Map<Inode, Inode> = Map(),
}

pub spec fn Scan.total_size(self) -> Int { @files.values().sum(file => file.counted_size()) }

pub data Flow { produced: ByteCount = 0, drained: ByteCount = 0 }

// The files that are in the folder, or may still be.
pub type Ledger { pub readonly files: Map<Inode, Sighting>, pub readonly backlog: ByteCount }
  claim @backlog == @files.values().sum(file => file.counted_size())

pub fn Ledger.new() -> Ledger { Ledger { files: Map(), backlog: 0 } }

pub fn is_same_file(earlier: Sighting, later: Sighting) -> Bool {
  claim result == not (earlier.created is some(a) and later.created is some(b) and a != b)

  earlier.created is none or later.created is none or earlier.created == later.created
}

// Whether `files` has this very file, with at least as many bytes.
pub spec fn covers(files: Map<Inode, Sighting>, inode: Inode, file: Sighting) -> Bool {
  files.get(inode) is some(other) and is_same_file(file, other) and other.size >= file.size
}

type Entries = [MapEntry<Inode, Sighting>]

// The bytes in `seen` that are new since `known`: all of a new file, and what an old one has grown
// by. A file that's ignored at either end has gained nothing.
spec fn bytes_gained(known: Map<Inode, Sighting>, seen: Entries) -> Int {
  seen.sum(entry => {
    if known.get(entry.key) is some(earlier) and is_same_file(earlier, entry.value) {
      is_ignored = earlier.is_ignored or entry.value.is_ignored
      if is_ignored { 0 } else { max(entry.value.size - earlier.size, 0) }
    } else {
      entry.value.counted_size()
    }
  })
}

// The bytes that the inodes in `seen` have lost: what a file has shrunk by, or all of one replaced.
// A file that's ignored at either end has lost nothing.
spec fn bytes_lost(known: Map<Inode, Sighting>, seen: Entries) -> Int {
  seen.sum(entry => match known.get(entry.key) {
    some(earlier) if is_same_file(earlier, entry.value) => {
      is_ignored = earlier.is_ignored or entry.value.is_ignored
      if is_ignored { 0 } else { max(earlier.size - entry.value.size, 0) }
    }
    some(earlier) => earlier.counted_size()
    none => 0
  })
}

// The bytes of the files in `seen` that are no longer ignored, less those of the ones that now are.
spec fn bytes_reclassified(known: Map<Inode, Sighting>, seen: Entries) -> Int {
  seen.sum(entry => {
    if known.get(entry.key) is some(earlier)
        and is_same_file(earlier, entry.value)
        and earlier.is_ignored != entry.value.is_ignored {
      entry.value.counted_size() - earlier.counted_size()
    } else {
      0
    }
  })
}

// The bytes in the `known` files that `scan` didn't see.
spec fn bytes_unseen(known: Entries, scan: Scan) -> Int {
  known.sum(entry => if scan.files.has(entry.key) { 0 } else { entry.value.counted_size() })
}

pub fn Ledger.record(edit self, scan: Scan) -> Flow {
  spec nothing_was_added = every inode, file in scan.files { covers(old @files, inode, file) }
  spec nothing_was_removed = every inode, file in old @files {
    covers(scan.files, inode, file) or (not scan.is_complete and not scan.files.has(inode))
  }

  spec only_ignored_files_grew = every inode, file in scan.files {
    file.is_ignored
      or (covers(old @files, inode, file) and (old @files).get(inode)?.is_ignored == false)
  }

  spec gained = bytes_gained(old @files, scan.files.entry_list())
  spec lost = bytes_lost(old @files, scan.files.entry_list())
  spec missing = bytes_unseen((old @files).entry_list(), scan)
  spec reclassified = bytes_reclassified(old @files, scan.files.entry_list())

  // Each file adds just its own growth to production, and its own loss to drainage, whatever the
  // other files did. A rename only alters `changed` and `is_ignored`, so it adds to neither.
  claim result.produced == gained
  claim result.drained == lost + if scan.is_complete { missing } else { 0 }

  // Those totals cover the next two claims. They stay because they give SPEC.md's rule on renames
  // without `bytes_gained` and `bytes_lost`, which follow the loop and could share its mistakes.
  //
  // Nothing counts as production unless a file is new or has grown.
  claim if nothing_was_added { result.produced == 0 }

  // Nothing counts as drainage unless a file has shrunk, has been replaced, or is missing from a
  // complete scan.
  claim if nothing_was_removed { result.drained == 0 }

  // However large the ignored files are or grow, they give no reason for a pause.
  claim if only_ignored_files_grew { result.produced == 0 and @backlog <= old @backlog }

  // Even after an incomplete scan, the backlog has all of each file that isn't ignored.
  claim every _, file in scan.files { file.is_ignored or @backlog >= file.size }

  // Every byte is accounted for.
  claim if scan.is_complete { @backlog == scan.total_size() }
  claim @backlog == old @backlog + result.produced - result.drained + reclassified
  claim every inode: Inode {
    @files.get(inode)
      == if scan.files.has(inode) or scan.is_complete {
        scan.files.get(inode)
      } else {
        (old @files).get(inode)
      }
  }

  var flow = Flow {}
  for inode, later in scan.files {
    invariant if nothing_was_added { flow.produced == 0 }
    invariant if only_ignored_files_grew { flow.produced == 0 and @backlog <= old @backlog }
    invariant if nothing_was_removed { flow.drained == 0 }
    invariant flow.produced + bytes_gained(old @files, _rest.entry_list()) == gained
    invariant flow.drained + bytes_lost(old @files, _rest.entry_list()) == lost
    invariant bytes_unseen(@files.entry_list(), scan) == missing
    invariant every key: Inode {
      @files.get(key)
        == if scan.files.has(key) and not _rest.has(key) {
          scan.files.get(key)
        } else {
          (old @files).get(key)
        }
    }

    earlier = @files.get(inode)
    earlier_size = earlier?.counted_size() else 0
    later_size = later.counted_size()
    if earlier is some(file) and is_same_file(file, later) {
      // Otherwise it may have been ignored when its size changed.
      if not file.is_ignored and not later.is_ignored {
        flow.produced += max(later_size - earlier_size, 0)
        flow.drained += max(earlier_size - later_size, 0)
      }
    } else {
      flow.produced += later_size
      flow.drained += earlier_size
    }

    @backlog += later_size - earlier_size
    @files[inode] = later
  }

  if scan.is_complete {
    spec merged = @files.entry_list()
    prove @backlog == merged.sum(entry => entry.value.counted_size())
    @files.retain((inode, _) => scan.files.has(inode))
    prove every key: Inode { @files.get(key) == scan.files.get(key) }
    prove @files == scan.files
    remaining = total_size(@files)
    prove remaining == @files.entry_list().sum(entry => entry.value.counted_size())
    prove remaining
      == merged.filter(entry => scan.files.has(entry.key)).sum(entry => entry.value.counted_size())
    proof seen_or_unseen(merged, scan)
    flow.drained += @backlog - remaining
    proof permutation_of_equal_maps(@files, scan.files)
    prove remaining == scan.total_size()
    @backlog = remaining
  }

  flow
}

proof fn seen_or_unseen(known: Entries, scan: Scan) {
  claim known.sum(entry => entry.value.counted_size())
    == known.filter(entry => scan.files.has(entry.key)).sum(entry => entry.value.counted_size())
      + bytes_unseen(known, scan)
}

fn total_size(files: Map<Inode, Sighting>) -> ByteCount {
  claim result == files.values().sum(file => file.counted_size())

  var total: ByteCount = 0
  for _, file in files { total += file.counted_size() }
  total
}
