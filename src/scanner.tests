import clock { FakeClock }
import file_details
import io
import sim
import system { Disks, FakeDisk }
import tasks
import unix { FakeWatch, FileIdentity }
import ./arrivals { OutOfWatches }

with Fs, Disk, Disks, FileInfo, FileControl = FakeDisk.new(), Watch = FakeWatch.new()

fn stage(path: Str, size: Size) { Fs.files["stage/{path}"] = List.filled(size, u8(0)) }

fn Scan.sizes(self) -> List<Int> { @files.map((_, file) => Int(file.size)).sorted() }

fn read_patterns(sources: [Str]) -> List<Pattern> {
  sources.map(source => Pattern.read(source) else panic("refused"))
}

fn open_scanner(top: Path = "stage", unfinished: [Str] = [], ignored: [Str] = []) -> Scanner {
  // A real read of changes that are already queued returns at once. By default a fake one is late.
  sim.set_max_delay(0ms)
  Scanner.open(top, read_patterns(unfinished), read_patterns(ignored))
}

fn scan_stage(
  known: Map<Inode, Sighting> = Map(),
  unfinished: [Str] = [],
  ignored: [Str] = [],
) -> Scan {
  var scanner = open_scanner("stage", unfinished, ignored)
  scanner.scan(known)
}

test "files count at any depth, whatever their names" {
  stage("a", 1)
  stage(".b.part", 2)
  stage("night 1/obs.ms/table.f0", 3)
  stage(system.decode_file_name([0xff, '\n']), 4)
  expect scan_stage().sizes() == [1, 2, 3, 4]
}

test "a file with two names counts once, and symbolic links and pipes don't count" {
  stage("a", 1)
  Fs.files["elsewhere/large"] = List.filled(99, u8(0))
  file_details.make_hard_link("stage/a", "stage/b")
  file_details.make_symlink("../elsewhere", "stage/folder-link")
  file_details.make_symlink("../elsewhere/large", "stage/file-link")
  file_details.make_pipe("stage/pipe", 0o600)
  expect scan_stage().sizes() == [1]
}

test "a file counts even if it can't be opened" {
  stage("private", 5)
  file_details.chmod("stage/private", 0)
  expect scan_stage().sizes() == [5]

  // A made-up birth time would have it pass for a new file once it can be opened.
  expect scan_stage().files.all((_, file) => file.created is none)
}

test "a folder that can't be read fails the scan, unless it's lost+found" {
  expect scan_stage() fails io.Error { reason: :missing, .. }
  stage("a", 1)
  stage("lost+found/x", 2)
  file_details.chmod("stage/lost+found", 0)
  expect scan_stage().sizes() == [1]

  folder = each("private", "night/lost+found")
  stage("{folder}/x", 3)
  file_details.chmod(system.any_path("stage/{folder}"), 0)
  expect scan_stage() fails io.Error { reason: :denied, .. }
}

test "a file's birth time is only read again once the file has changed" {
  stage("a", 1)
  FileInfo.id_of.answer_next(:ok(FileIdentity { mount: 1, created: 77 }))
  first = scan_stage()
  expect scan_stage(first.files).files.values().map(file => file.created) == [77]

  _ = tasks.sleep(1s)
  io.rename("stage/a", "stage/b")
  FileInfo.id_of.answer_next(:ok(FileIdentity { mount: 1, created: 78 }))
  expect scan_stage(first.files).files.values().map(file => file.created) == [78]
}

test "a birth time isn't taken from another file that has just got the name" {
  stage("a", 1)
  Fs.files["other"] = []
  other = file_details.metadata_of(io.open("other"))
  FileInfo.id_of.answer_next(:ok(FileIdentity { mount: 1, created: 77 }))

  // The look at its name finds one file, and opening it finds another.
  FileInfo.stat.answer_next(:ok(other))
  found = scan_stage().files.get(Inode { device: other.device, number: other.inode })
  expect found is some(file) and file.created is none
}

// Gives every file the same inode number, and a disk of its own.
data DiskPerFile {}

DiskPerFile is FileInfo {
  fn stat(self, at: system.At, follow: Bool) -> FileInfo.stat {
    match FileInfo.stat(at, follow) {
      :ok(file) if file.kind is :file => :ok(unix.Metadata { ..file, device: file.inode, inode: 1 })
      answer => answer
    }
  }

  forward stat_of, id_of, read_folder, read_names, open_parent, read_link_in, disk_space
  forward get_attribute, read_attributes, check_access, has_writer_in, real_path_of, take_cause
  forward forget_causes, are_new_files_private
}

test "files on two disks count apart, even with the same inode number" {
  stage("a", 1)
  stage("mounted/b", 2)
  with FileInfo = DiskPerFile {} { expect scan_stage().sizes() == [1, 2] }
}

type Meddling = wait | rename(from: Text, to: Text) | remove(Text)

// Stands for another program, which takes one step just before each look that a scan takes.
type Meddler { steps: List<Meddling> }

Meddler is FileInfo {
  fn stat(edit self, at: system.At, follow: Bool) -> FileInfo.stat {
    if not @steps.is_empty() {
      meddle(@steps.remove(0)) catch e { panic("{e}") }
    }

    FileInfo.stat(at, follow)
  }

  forward stat_of, id_of, read_folder, read_names, open_parent, read_link_in, disk_space
  forward get_attribute, read_attributes, check_access, has_writer_in, real_path_of, take_cause
  forward forget_causes, are_new_files_private
}

// A method of FileInfo can't wait, as `io.rename` does.
fn meddle(step: Meddling) {
  top = io.Folder.open_to_edit("stage")
  outcome = match step {
    :wait => return
    :rename(from, to) => top.with_parent(from, (source, old_name) => {
      top.with_parent(to, (target, new_name) => {
        FileControl.rename_new_in(source.handle, old_name, target.handle, new_name) is :done
      })
    })
    :remove(path) => top.with_parent(path, (folder, name) => {
      FileControl.remove_in(folder.handle, name) is :done
    })
  }

  expect outcome
}

fn scan_during(steps: List<Meddling>) -> Scan {
  with FileInfo = Meddler { steps } { scan_stage() }
}

// The last of the things that move is a folder with a file in it.
type Mover = Int where 0 <= it < 3

table Place | prefix: Str {
  first     | "a"
  last      | "z"
  in_early  | "early/"
  in_late   | "late/"
  in_deep   | "late/deep/"
}

// Stages files of 1, 2 and 3 bytes, and returns the steps that move them.
fn stage_movers(moves: [(Mover, Place)?]) -> List<Meddling> {
  for folder in ["early", "late/deep"] { io.make_folders(system.any_path("stage/{folder}")) }
  stage("0", 1)
  stage("1", 2)
  stage("2/inner", 3)
  var paths: List<Text> = ["0", "1", "2"], steps = List<Meddling>()
  for index, move in moves {
    if move is some((mover, place)) {
      target = "{place.prefix}{index}-moved"
      steps.push(:rename(replace(edit paths[mover], target), target))
    } else {
      steps.push(:wait)
    }
  }

  steps
}

test "no renames during a scan can hide a file" (moves: List<(Mover, Place)?>) {
  found = scan_during(stage_movers(moves))
  expect found.is_complete and found.sizes() == [1, 2, 3]
}

// What the system reports in place of the changes that its queue had no room for.
fn overflow() -> unix.Change { unix.Change { id: -1, kind: :events_lost } }

// Writers that never let the queue empty while anything is watched. Each read takes a millisecond.
type Flood {
  overflows_after: Int?,  // this many reads, and from then on no other change gets through
  watches: Set<Int> = Set(),
  reads: Int = 0,
  is_drained: Bool = true,
}

Flood is Watch {
  fn add(edit self, watcher: unix.Watcher, path: Path) -> Watch.add {
    answer = Watch.add(watcher, path)
    if answer is :ok(id) { @watches.add(id) }
    @is_drained = false
    answer
  }

  fn remove(edit self, watcher: unix.Watcher, id: Int) -> Watch.remove {
    _ = @watches.swap_remove(id)
    Watch.remove(watcher, id)
  }

  fn read(edit self, watcher: unix.Watcher) -> Watch.read {
    queued = if Watch.read(watcher) is :ok(changes) { changes } else { [] }
    if replace(edit @is_drained, @watches.is_empty()) { return :timed_out }
    @reads += 1
    Timer.block_core(1ms)
    kept = if @overflows_after is some(count) and @reads > count { [overflow()] } else { queued }
    id = @watches.keys().first() else return if kept.is_empty() { :timed_out } else { :ok(kept) }
    :ok(kept + List.filled(20, unix.Change { id, kind: :written, name: "a.log".bytes }))
  }

  forward open, add_tree, close
}

// A disk whose clock has coarse ticks, and on which each look at a name takes a millisecond.
type SlowDisk { tick: Duration where it > 0s }

fn SlowDisk.coarsen(self, file: unix.Metadata) -> unix.Metadata {
  unix.Metadata { ..file, changed: system.FileTime.of(file.changed.moment().round_down(@tick)) }
}

SlowDisk is FileInfo {
  fn stat(self, at: system.At, follow: Bool) -> FileInfo.stat {
    Timer.block_core(1ms)
    answer = FileInfo.stat(at, follow)
    if answer is :ok(file) { :ok(@coarsen(file)) } else { answer }
  }

  fn stat_of(self, handle: system.OpenFile) -> FileInfo.stat_of {
    answer = FileInfo.stat_of(handle)
    if answer is :ok(file) { :ok(@coarsen(file)) } else { answer }
  }

  forward id_of, read_folder, read_names, open_parent, read_link_in, disk_space
  forward get_attribute, read_attributes, check_access, has_writer_in, real_path_of, take_cause
  forward forget_causes, are_new_files_private
}

type ReadCount = Int where 0 <= it <= 30

test "no flood of writes lets a rename hide a file, or spoils or much delays a later scan" (
  moves: List<(Mover, Place)?>,
  overflows_after: ReadCount?,
) {
  steps = stage_movers(moves)
  _ = tasks.sleep(3s)
  with FileInfo = SlowDisk { tick: each(1us, 10ms, 2s) } {
    with Watch = Flood { overflows_after } {
      found = scan_during(steps)
      if found.is_complete { expect found.sizes() == [1, 2, 3] }
    }

    _ = tasks.sleep(3s)
    started = Clock.monotonic()
    _ = scan_stage()
    quiet_time = Clock.monotonic() - started
    with Watch = Flood { overflows_after } {
      found = scan_stage()
      expect found.is_complete and found.sizes() == [1, 2, 3]
    }

    expect Clock.monotonic() - started - quiet_time <= quiet_time * 5
  }
}

test "files and folders that vanish midway don't spoil a scan" {
  stage("a", 1)
  stage("b", 2)
  stage("c/d", 3)
  waits = List.filled(each(0..12), Meddling.wait)
  found = scan_during(waits + [:remove("b"), :remove("c/d"), :remove("c")])
  expect found.is_complete and found.sizes().has(1)
}

test "a scan gives up on a file that never stops being renamed, and says so"
    with Clock = FakeClock { step: 10 } {
  stage("0", 1)
  found = scan_during(List.filled_by(1000, i => Meddling.rename("{i}", "{i + 1}")))
  expect not found.is_complete
}

// A network disk, where inotify doesn't hear of another machine's changes.
data DeafWatch {}

DeafWatch is Watch {
  fn read(self, _watcher: unix.Watcher) -> Watch.read { :timed_out }
  forward open, add, add_tree, remove, close
}

test "one rename by another machine can't hide a file" with Watch = DeafWatch {} {
  stage("early/a", 1)
  stage("late/b", 2)
  step: Meddling =
    each(:rename("early/a", "late/c"), :rename("late/b", "early/c"), :rename("late", "x"))
  expect scan_during(List.filled(each(0..12), Meddling.wait) + [step]).sizes() == [1, 2]
}

test "while changes are lost, a scan is incomplete until the disk's clock has passed the last one"
    with Watch = Flood { overflows_after: 0 } {
  folder = each("", "night/", "night/deep/")
  stage("{folder}0", 1)

  // Only the folder with the rename in it has a stamp that hasn't settled.
  _ = tasks.sleep(4s)
  var scanner = open_scanner()
  with FileInfo = SlowDisk { tick: 2s } {
    meddle(:rename("{folder}0", "{folder}1"))
    expect not scanner.scan(Map()).is_complete
    _ = tasks.sleep(2s)
    expect scanner.scan(Map()).is_complete
  }
}

test "after changes were lost, a file can't hide in a folder that's no longer watched" {
  io.make_folders("stage/quiet")
  stage("busy/0", 1)
  _ = tasks.sleep(3s)
  count = each(0..20)
  steps = List.filled_by(count, i => Meddling.rename("busy/{i}", "busy/{i + 1}"))
  Watch.read.answer_next(:ok([overflow()]))
  found = scan_during(steps + [:rename("busy/{count}", "quiet/a")])
  expect found.is_complete and found.sizes() == [1]
}

// Has the next scan's watch on the staging folder report this change, after `busy_reads` reads that
// are full of writes.
fn report_next(kind: unix.ChangeKind, name: Str = "", busy_reads: Size = 0) {
  id = 7777  // The fake's own ids are small.
  Watch.add.answer_next(:ok(id))
  writes = List.filled(100, unix.Change { id, kind: :written, name: "a".bytes })
  for _ in 0..busy_reads { Watch.read.answer_next(:ok(writes)) }
  Watch.read.answer_next(:ok([unix.Change { id, kind, name: name.bytes }]))
}

test "a scan isn't complete until it has read the whole queue" {
  stage("a", 1)
  report_next(:watch_ended, busy_reads: 10)
  expect not scan_stage().is_complete
}

test "a scan is incomplete if the staging folder itself goes away" {
  stage("a", 1)
  report_next(:watch_ended)
  expect not scan_stage().is_complete
}

test "a name that has arrived but can't be examined fails the scan" {
  stage("lost+found/x", 1)
  file_details.chmod("stage/lost+found", 0)
  report_next(:moved_here, "lost+found/x")
  expect scan_stage() fails io.Error { reason: :denied, .. }
}

test "a scan fails if it can't follow renames, and leaves no watch behind" {
  stage("a", 1)
  var scanner = open_scanner()
  match each(0..3) {
    0 => Watch.add.answer_next(:failed(:other))
    1 => Watch.read.answer_next(:failed(:other))
    else => Watch.read.answer_next(:malformed)
  }

  expect scanner.scan(Map()) fails io.Error { reason: :other, .. }
  expect Watch.remove.calls.size == Watch.add.calls.count(call => call.result is some(:ok(_)))
}

test "running out of watches fails the scan, and gives them back" {
  stage("a/b", 1)
  Fs.max_watches = 1
  var scanner = open_scanner()
  expect scanner.scan(Map()) fails OutOfWatches {}
  io.remove_tree("stage/a")
  expect scanner.scan(Map()).is_complete
}

// The system queues a change for each watch that's removed. This queue has no room for them.
data CrampedWatch {}

CrampedWatch is Watch {
  fn remove(self, watcher: unix.Watcher, id: Int) -> Watch.remove {
    answer = Watch.remove(watcher, id)
    FakeWatch.new().emit(-1, :events_lost, false, 0, [])
    answer
  }

  forward open, add, add_tree, read, close
}

test "the changes that overflow the queue as a scan ends don't spoil the next one"
    with Watch = CrampedWatch {} {
  for number in 0..each(1, 200) { stage("{number}/a", 1) }
  var scanner = open_scanner()
  for _ in 0..3 { expect scanner.scan(Map()).is_complete }
}

// For each watch that's added, whether stage/parent has another name at that moment.
type RenamedParent { turns: List<Bool> }

RenamedParent is Watch {
  fn add(edit self, watcher: unix.Watcher, path: Path) -> Watch.add {
    is_away = not @turns.is_empty() and @turns.remove(0)
    if is_away {
      meddle(:rename("parent", "away")) catch e { panic("{e}") }
    }

    answer = Watch.add(watcher, path)
    if is_away {
      meddle(:rename("away", "parent")) catch e { panic("{e}") }
    }

    answer
  }

  forward open, add_tree, remove, read, close
}

test "a scan that lost a subfolder to renames above the staging folder isn't complete"
    with Watch = RenamedParent { turns: [false, true, false, true] } {
  stage("parent/top/night/a", 1)
  var scanner = open_scanner("stage/parent/top")
  expect not scanner.scan(Map()).is_complete
  next = scanner.scan(Map())
  expect next.is_complete and next.sizes() == [1]
}

test "a scan that passes for complete has every file, whenever its path led nowhere" {
  stage("parent/top/a", 1)
  stage("parent/top/night/b", 2)
  stage("parent/top/night/deep/c", 3)
  with Watch = RenamedParent { turns: List.filled_by(6, _ => each(false, true)) } {
    var scanner = open_scanner("stage/parent/top")
    found = scanner.scan(Map()) catch io.Error { reason: :missing, .. } { return }
    if found.is_complete { expect found.sizes() == [1, 2, 3] }
  }
}

fn scan_for_pieces() -> Scan { scan_stage(unfinished: ["*.part", "obs?.tmp"]) }

// The size of each piece.
fn Scan.piece_sizes(self) -> List<Int> {
  var sizes = Map<Inode, Int>()
  for inode, piece in @piece_of {
    sizes.get_or_insert(piece, 0) += (@files.get(inode) else panic("it wasn't seen")).size
  }

  sizes.values().sorted()
}

test "a piece is the outermost match, with all the files below it" {
  stage("a.part", 1)
  stage("night/obs1.tmp/table/f0", 2)
  stage("night/obs1.tmp/f1.part", 4)
  stage("night/obs1.tmp/obs2.tmp/f2", 8)
  stage("obs1.tmp/f0", 16)
  stage("night/done.fits", 32)
  stage("night/empty.part", 0)
  io.make_folders("stage/obs3.tmp/table")
  file_details.make_symlink("night", "stage/link.part")
  expect scan_for_pieces().piece_sizes() == [0, 1, 14, 16]
  expect scan_stage().piece_of.is_empty()
}

test "a file with several names counts once, and is finished if any is outside every piece" {
  io.make_folders("stage/obs1.tmp")
  stage("m.part", 5)
  file_details.make_hard_link("stage/m.part", each("stage/n.part", "stage/obs1.tmp/n"))
  expect scan_for_pieces().piece_sizes() == [5]
  file_details.make_hard_link("stage/m.part", each("stage/a.fits", "stage/z.fits"))
  expect scan_for_pieces().piece_sizes() == []
}

test "a piece that's renamed at any point in a scan is finished, or is still one piece" {
  stage("obs1.tmp/a", 1)
  stage("obs1.tmp/deep/b", 2)
  stage("c.part", 4)
  (from, to, sizes): (Text, Text, List<Int>) = each(
    ("c.part", "c.fits", [3]),
    ("c.part", "a.part", [3, 4]),
    ("c.part", "obs1.tmp/deep/c", [7]),
    ("obs1.tmp", "obs1.ms", [4]),
    ("obs1.tmp", "obs2.tmp", [3, 4]),
    ("obs1.tmp/deep", "deep", [1, 4]),
  )

  with FileInfo = Meddler { steps: List.filled(each(0..10), Meddling.wait) + [:rename(from, to)] } {
    found = scan_for_pieces()
    expect found.is_complete and found.piece_sizes() == sizes
  }
}

test "a new piece isn't finished by having the inode of a file that left during the scan" {
  stage("a.fits", 1)
  stage("b.part", 2)
  gone = file_details.metadata_of(io.open("stage/a.fits"))
  reused = unix.Metadata { ..gone, size: 2, changed: system.FileTime.from_seconds(5) }
  top = io.Folder.open_to_read("stage")
  (known, unfinished) = (Map<Inode, Sighting>(), read_patterns(["*.part"]))
  var found = Findings.new(known, unfinished, ignored: [])
  FileInfo.id_of.answer_next(:ok(FileIdentity { mount: 1, created: 77 }))
  _ = found.examine_path(top, "a.fits")
  FileInfo.stat.answer_next(:ok(reused))
  for _ in 0..2 { FileInfo.stat_of.answer_next(:ok(reused)) }  // Opening the file takes one.
  FileInfo.id_of.answer_next(:ok(FileIdentity { mount: 1, created: 78 }))
  _ = found.examine_path(top, "b.part")
  scan = found.into_scan(is_complete: true)
  expect scan.files.size == 1 and scan.piece_of.size == 1
}

fn scan_ignoring(sources: [Str] = ["*.log", "notes"], known: Map<Inode, Sighting> = Map()) -> Scan {
  scan_stage(known, unfinished: ["*.part"], ignored: sources)
}

fn Scan.counted_sizes(self) -> List<Int> {
  @files.values().filter(file => not file.is_ignored).map(file => Int(file.size)).sorted()
}

test "a name is ignored if it matches, or if a folder above it does" {
  stage("a.log", 1)
  stage("night/.b.log", 2)
  stage("night/notes/old/c.fits", 3)
  stage("d.LOG", 4)
  stage("e.log.fits", 5)
  stage("notes2/f", 6)
  expect scan_ignoring().counted_sizes() == [4, 5, 6] and scan_ignoring().files.size == 6
  expect scan_ignoring(["night*fits"]).counted_sizes() == [1, 2, 3, 4, 5, 6]
}

test "the staging folder's own name is never matched" {
  stage("a", 1)
  stage("night/stage/b", 2)
  expect scan_ignoring(["stage"]).counted_sizes() == [1]
}

test "a file is only ignored while all its names are" {
  io.make_folders("stage/notes")
  stage("m.log", 5)
  file_details.make_hard_link("stage/m.log", "stage/notes/m")
  expect scan_ignoring().counted_sizes() == []
  file_details.make_hard_link("stage/m.log", each("stage/a.fits", "stage/z.fits"))
  expect scan_ignoring().counted_sizes() == [5]
}

test "ignoring wins over being unfinished, whichever match is outermost" {
  stage("set.part/table", 1)
  stage("set.part/write.log", 2)
  stage("set.part/notes/a", 4)
  stage("notes/b.part", 8)
  stage("only-logs.part/c.log", 16)
  stage("both.part", 32)
  found = scan_ignoring(["*.log", "notes", "both*"])
  expect found.piece_sizes() == [1] and found.counted_sizes() == [1]
}

test "an ignored name neither finishes a file nor puts it in a piece" {
  io.make_folders("stage/notes/set.part")
  (name, pieces): (Text, List<Int>) = each(("m.part", [5]), ("m.fits", []))
  stage(name, 5)
  link: Path = each("stage/a.log", "stage/z.log", "stage/notes/set.part/m")
  file_details.make_hard_link("stage/{name}", link)
  expect scan_ignoring().piece_sizes() == pieces and scan_ignoring().counted_sizes() == [5]
}

test "a file that's renamed at any point in a scan is seen, and counts if its new name does" {
  stage("notes/a", 1)
  stage("night/b", 2)
  stage("c.log", 4)
  (from, to, sizes): (Text, Text, List<Int>) = each(
    ("c.log", "c.fits", [2, 4]),
    ("c.log", "night/c", [2, 4]),
    ("c.log", "notes/c", [2]),
    ("notes/a", "a", [1, 2]),
    ("notes", "night/old", [1, 2]),
    ("notes", "night/notes", [2]),
  )

  with FileInfo = Meddler { steps: List.filled(each(0..10), Meddling.wait) + [:rename(from, to)] } {
    found = scan_ignoring()
    expect found.is_complete and found.sizes() == [1, 2, 4] and found.counted_sizes() == sizes
  }
}

test "what a file grows by once it's been renamed to an ignored name isn't counted in that scan" {
  stage("a.fits", 1)
  top = io.Folder.open_to_read("stage")
  (known, ignored) = (Map<Inode, Sighting>(), read_patterns(["*.log"]))
  var found = Findings.new(known, unfinished: [], ignored)
  _ = found.examine_path(top, "a.fits")
  io.rename("stage/a.fits", "stage/a.log")
  io.open_to_write("stage/a.log").resize(5000)
  _ = found.examine_path(top, "a.log")
  scan = found.into_scan(is_complete: true)
  expect scan.files.values().map(file => (file.size, file.is_ignored)) == [(1, false)]
}

test "an incomplete scan doesn't show that a counted file has become ignored" {
  stage("a.fits", 1)
  stage("b.log", 2)
  stage("c.fits", 4)
  known = scan_ignoring().files
  io.rename("stage/a.fits", "stage/a.log")
  report_next(:watch_ended)
  expect scan_ignoring(known: known).sizes() == [2, 4]
  next = scan_ignoring(known: known)
  expect next.sizes() == [1, 2, 4] and next.counted_sizes() == [4]
}

test "a name that arrives in an ignored folder and can't be examined is passed over" {
  stage("notes/x", 1)
  file_details.chmod("stage/notes", 0)
  report_next(:moved_here, "notes/x")
  expect scan_ignoring().is_complete
}

test "a scan isn't complete if the queue couldn't be read while it was in an ignored folder" {
  stage("notes/x", 1)
  Watch.read.answer_next(:timed_out)
  Watch.read.answer_next(each(:failed(:other), :malformed))
  expect not scan_ignoring().is_complete
}

table Obstacle | mode: u16 {
  nothing      | 0o700
  unreadable   | 0
  unsearchable | 0o400
  unlistable   | 0o100
  unwatchable  | 0o700
}

data Subfolder {
  parent: u8,  // picks the staging folder or an earlier subfolder
  has_ignored_name: Bool,
  obstacle: Obstacle,
}

type Subfolders = List<Subfolder> where it.size <= 6
type WatchCount = Int where 1 <= it <= 7

data PickyWatch {}

PickyWatch is Watch {
  fn add(self, watcher: unix.Watcher, path: Path) -> Watch.add {
    if path.display().contains("unwatchable") {
      :failed(:invalid)
    } else {
      Watch.add(watcher, path)
    }
  }

  forward open, add_tree, remove, read, close
}

test "only the folders that aren't ignored decide whether a scan works" (
  subfolders: Subfolders,
  max_watches: WatchCount?,
) with Watch = PickyWatch {} {
  var paths = List<Text>(), counted = List<Int>(), reachable = List<Int>(), is_blocked = false
  for index, folder in subfolders {
    parent = paths.get(Int(folder.parent) % (index + 1)) else "."
    kind = if folder.has_ignored_name { "notes" } else { "data" }
    obstacle = if folder.obstacle is :nothing { "" } else { folder.obstacle.name }
    path = "{parent}/{kind}{index}{obstacle}"
    paths.push(path)
    stage("{path[2..]}/file", index)
    if not path.contains("un") { reachable.push(index) }
    if not path.contains("notes") {
      counted.push(index)
      if folder.obstacle is not :nothing { is_blocked = true }
    }
  }

  io.make_folders("stage")
  for index, folder in reverse subfolders {
    file_details.chmod(system.any_path("stage/{paths[index]}"), folder.obstacle.mode)
  }

  Fs.max_watches = max_watches
  found = scan_ignoring(["notes*"]) catch _ {
    expect is_blocked or (max_watches is some(limit) and counted.size + 1 > limit)
    return
  }

  expect not is_blocked and found.is_complete and found.counted_sizes() == counted
  if max_watches is none { expect found.sizes() == reachable }
}
