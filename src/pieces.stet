// Keeps track of the unfinished files, which the carrier won't take. A piece is one such file, or a
// folder of them.
import ./ledger { ByteCount, Inode, Scan, Sighting, is_same_file }

pub type Pieces {
  piece_of: Map<Inode, Inode> = Map(),  // for each unfinished file
  // The files that are new or have grown since the converter started. Finished ones are here too,
  // since a rename can put them in a piece.
  grown: Set<Inode> = Set(),
}

pub fn Pieces.new() -> Pieces { Pieces {} }

pub fn Pieces.record(edit self, scan: Scan) {
  // A file is as this scan saw it, or as it was last seen if an incomplete scan missed it.
  claim if scan.is_complete { identical(@piece_of, scan.piece_of) }
  claim if not scan.is_complete {
    every inode: Inode {
      @piece_of.get(inode)
        == if scan.files.has(inode) or scan.piece_of.has(inode) {
          scan.piece_of.get(inode)
        } else {
          (old @piece_of).get(inode)
        }
    }
  }

  if scan.is_complete {
    @piece_of = scan.piece_of
  } else {
    @piece_of.retain((inode, _) => not scan.files.has(inode))
    for inode, piece in scan.piece_of { @piece_of[inode] = piece }
  }
}

// Call this for each scan since the converter started. `known` has what the earlier scans saw.
pub fn Pieces.note_growth(edit self, known: Map<Inode, Sighting>, scan: Scan) {
  claim every inode: Inode {
    @grown.has(inode)
      == if scan.files.get(inode) is some(file) {
        (old @grown).has(inode) or not ledger.covers(known, inode, file)
      } else {
        (old @grown).has(inode) and not scan.is_complete
      }
  }

  if scan.is_complete { @grown.retain(inode => scan.files.has(inode)) }
  for inode, file in scan.files {
    is_no_larger = known.get(inode) is some(earlier)
      and is_same_file(earlier, file)
      and file.size <= earlier.size
    if not is_no_larger { @grown.add(inode) }
  }
}

// The bytes in those of `files` that are in a piece.
pub spec fn bytes_in(piece_of: Map<Inode, Inode>, files: Map<Inode, Sighting>) -> Int {
  piece_of.entry_list().sum(entry => files.get(entry.key)?.size else 0)
}

// `files` is the ledger's, once it has recorded the same scans.
pub fn Pieces.unfinished_bytes(self, files: Map<Inode, Sighting>) -> ByteCount {
  claim result == bytes_in(@piece_of, files)

  var total: ByteCount = 0
  for inode, _ in @piece_of { total += size_of(inode, files) }
  total
}

spec fn size_of_piece(
  piece: Inode,
  members: [MapEntry<Inode, Inode>],
  files: Map<Inode, Sighting>,
) -> Int {
  members.sum(entry => if entry.value == piece { files.get(entry.key)?.size else 0 } else { 0 })
}

// Returns how much the pieces still have to grow, for each to reach `full_size`.
pub fn Pieces.lacking_bytes(self, files: Map<Inode, Sighting>, full_size: ByteCount) -> ByteCount {
  // There's room for any piece with a new or grown file to be finished, and leftovers add nothing.
  claim every inode, piece in @piece_of {
    if @grown.has(inode) {
      result >= full_size - size_of_piece(piece, @piece_of.entry_list(), files)
    }
  }

  spec are_all_leftovers = every inode, _ in @piece_of { not @grown.has(inode) }
  claim if are_all_leftovers { result == 0 }

  var sizes = Map<Inode, ByteCount>(), growing = Set<Inode>()
  for inode, piece in @piece_of {
    invariant every id: Inode {
      (sizes.get(id) else 0) + size_of_piece(id, _rest.entry_list(), files)
        == size_of_piece(id, @piece_of.entry_list(), files)
    }

    invariant every file, id in @piece_of {
      if @grown.has(file) and not _rest.has(file) { growing.has(id) and sizes.has(id) }
    }

    invariant if are_all_leftovers { growing.is_empty() }

    sizes.get_or_insert(piece, 0) += size_of(inode, files)
    if @grown.has(inode) { growing.add(piece) }
  }

  var total: ByteCount = 0
  for piece, size in sizes {
    invariant every id, bytes in sizes {
      if growing.has(id) and not _rest.has(id) { total >= full_size - bytes }
    }

    invariant if growing.is_empty() { total == 0 }

    if growing.has(piece) { total += max(full_size - size, 0) }
  }

  total
}

fn size_of(inode: Inode, files: Map<Inode, Sighting>) -> ByteCount {
  files.get(inode)?.size else panic("the ledger keeps every file that may still be there")
}
