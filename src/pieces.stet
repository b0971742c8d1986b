// Keeps track of the unfinished files, which the carrier won't take. A piece is one such file, or a
// folder of them.
import ./ledger { ByteCount, Inode, Scan, Sighting }

pub type Pieces { piece_of: Map<Inode, Inode> = Map() }  // for each unfinished file

pub fn Pieces.new() -> Pieces { Pieces {} }

pub fn Pieces.record(edit self, scan: Scan) {
  // A file is as this scan saw it, or as it was last seen if an incomplete scan missed it.
  claim if scan.is_complete { identical(@piece_of, scan.piece_of) }
  claim if not scan.is_complete {
    every inode: Inode {
      @piece_of.get(inode)
        == if scan.files.has(inode) or scan.piece_of.has(inode) {
          scan.piece_of.get(inode)
        } else {
          (old @piece_of).get(inode)
        }
    }
  }

  if scan.is_complete {
    @piece_of = scan.piece_of
  } else {
    @piece_of.retain((inode, _) => not scan.files.has(inode))
    for inode, piece in scan.piece_of { @piece_of[inode] = piece }
  }
}

// The bytes in those of `files` that are in a piece.
pub spec fn bytes_in(piece_of: Map<Inode, Inode>, files: Map<Inode, Sighting>) -> Int {
  piece_of.entry_list().sum(entry => files.get(entry.key)?.size else 0)
}

// `files` is the ledger's, once it has recorded the same scans.
pub fn Pieces.unfinished_bytes(self, files: Map<Inode, Sighting>) -> ByteCount {
  claim result == bytes_in(@piece_of, files)

  var total: ByteCount = 0
  for inode, _ in @piece_of { total += size_of(inode, files) }
  total
}

fn size_of(inode: Inode, files: Map<Inode, Sighting>) -> ByteCount {
  files.get(inode)?.size else panic("the ledger keeps every file that may still be there")
}
