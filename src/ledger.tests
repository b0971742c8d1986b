import system

// Each file is its inode's number, its size and its birth time.
fn scan_of(files: [(Int, FileSize, Int?)], is_complete: Bool = true, second: Size = 0) -> Scan {
  changed = system.FileTime.from_seconds(second)
  sightings = Map.of(files, ((number, size, created)) => {
    (Inode { device: 1, number }, Sighting { size, created, changed })
  })

  Scan { files: sightings, is_complete }
}

test "growth and new files are production, and shrinking and removal are drainage" {
  var ledger = Ledger.new()
  expect ledger.record(scan_of([(1, 100, 5), (2, 50, 6), (3, 9, 7)])) == Flow { produced: 159 }
  expect ledger.record(scan_of([(1, 130, 5), (2, 40, 6), (4, 1, 8)]))
    == Flow { produced: 31, drained: 19 }
  expect ledger.backlog == 171
}

test "a renamed file adds nothing, even while others are produced and drained" {
  var ledger = Ledger.new()
  _ = ledger.record(scan_of([(1, 100, 5), (2, 50, 6), (3, 7000, 7)]))
  files: List<(Int, FileSize, Int?)> = [(1, 130, 5), (2, 40, 6), (3, 7000, 7)]
  in_order = if each(true, false) { files } else { files.reversed() }
  expect ledger.record(scan_of(in_order, second: 1)) == Flow { produced: 30, drained: 10 }
}

test "a file that an incomplete scan missed isn't drained, or produced when it turns up" {
  var ledger = Ledger.new()
  _ = ledger.record(scan_of([(1, 100, 5)]))
  expect ledger.record(scan_of([], is_complete: false)) == Flow {} and ledger.backlog == 100
  expect ledger.record(scan_of([(1, 100, 5)])) == Flow {}
  expect ledger.record(scan_of([])) == Flow { drained: 100 } and ledger.backlog == 0
}

test "a new file that reuses an inode isn't taken for the old one" {
  var ledger = Ledger.new()
  _ = ledger.record(scan_of([(1, 100, 5)]))
  expect ledger.record(scan_of([(1, 100, 6)])) == Flow { produced: 100, drained: 100 }
}

test "a file stays the same one when its birth time becomes known, or unknown" {
  var ledger = Ledger.new()
  _ = ledger.record(scan_of([(1, 100, none)]))
  expect ledger.record(scan_of([(1, 100, 5)])) == Flow {}
  expect ledger.record(scan_of([(1, 100, none)])) == Flow {}
}

test "the largest files add up" {
  var ledger = Ledger.new()
  _ = ledger.record(scan_of([(1, Int.max_value(), 5), (2, Int.max_value(), 6)]))
  expect ledger.backlog == i128(Int.max_value()) * 2
}

// The same scan, with the files that have these inode numbers ignored.
fn Scan.ignoring(take self, numbers: [Int]) -> Scan {
  for number in numbers {
    edit file = @files.get(Inode { device: 1, number }) else panic("it isn't in the scan")
    file.is_ignored = true
  }

  self
}

test "an ignored file isn't in the backlog or the flow, whatever happens to it" {
  var ledger = Ledger.new()
  for size in [100, Int.max_value(), 7] {
    expect ledger.record(scan_of([(1, size, 5)]).ignoring([1])) == Flow {} and ledger.backlog == 0
  }

  expect ledger.record(scan_of([(2, 30, 6)])) == Flow { produced: 30 } and ledger.backlog == 30
}

test "a file that becomes ignored, or stops being, changes the backlog but isn't in the flow" {
  var ledger = Ledger.new()
  _ = ledger.record(scan_of([(1, 100, 5), (2, 100, 6)]).ignoring([1]))
  size: FileSize = each(100, 40, 900)
  expect ledger.record(scan_of([(1, size, 5), (2, size, 6)]).ignoring([2])) == Flow {}
  expect ledger.backlog == size
  expect ledger.record(scan_of([])) == Flow { drained: size }
}

test "an inode that passes between an ignored file and another isn't taken for a rename" {
  var ledger = Ledger.new()
  _ = ledger.record(scan_of([(1, 100, 5)]).ignoring([1]))
  expect ledger.record(scan_of([(1, 30, 6)])) == Flow { produced: 30 }
  expect ledger.record(scan_of([(1, 100, 7)]).ignoring([1])) == Flow { drained: 30 }
}
