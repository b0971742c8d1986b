import system { FakeDisk }

test "the table has each process, whatever its name"
    with Fs, Disk, FileInfo, FileControl = FakeDisk.new() {
  Fs.files["/proc/70/stat"] =
    "70 (a) S 1 (b) R 60 65 60 0 -1 4194304 85 0 0 0 0 0 0 0 20 0 1 0 9876 27\n".bytes
  Fs.files["/proc/71/stat"] = []
  Fs.files["/proc/72/gone"] = []
  Fs.files["/proc/meminfo"] = []
  expect list() == [Entry { pid: 70, parent: 60, group: 65, start_time: 9876, activity: :running }]
}

fn pids_below(root: Int, pids_and_parents: [(Int, Int)]) -> List<Int> {
  entries = pids_and_parents.map(((pid, parent)) => Entry {
    pid,
    parent,
    group: 1,
    start_time: 0,
    activity: :asleep,
  })

  descendants(entries, root).map(entry => entry.pid)
}

test "descendants come parents first, and leave out everyone else" {
  expect pids_below(10, [(3, 30), (10, 1), (11, 1), (12, 11), (20, 10), (30, 20)]) == [20, 30, 3]
  expect pids_below(10, []) == []
}

test "a loop in the table doesn't hang the search" {
  expect pids_below(10, [(20, 10), (10, 20)]) == [20, 10]
}
