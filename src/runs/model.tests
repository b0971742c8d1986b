// A plain model of the folder and the wrapper, which is written from README.md and shares no code
// with the program. agreement.tests compares the two.
import file_details
import io
import server/scenarios { main_host, remove_file }
import ../main { Visibility, rename }

pub type Name = Int where 0 <= it < 4
pub type Length = Int where 0 <= it <= 700
pub type Deed = write(Name, Length) | remove(Name) | move(from: Name, to: Name) | rename_folder

// The folder as it really is. This disk has no birth times, so a file is known by its inode alone.
pub data ModelFile { inode: Int, size: Int }

pub data ModelFolder {
  files: Map<Name, ModelFile> = Map(),
  subfolder: Int = 0,
  has_pieces: Bool,           // whether the run is given `model_patterns`
  ignored_names: List<Text>,  // of files and subfolders
}

pub fn ModelFolder.path(self, name: Name) -> Path {
  if name < 2 { "stage/{name}" } else { "stage/sub{@subfolder}/{name}" }
}

pub const model_patterns = "--unfinished 1 --unfinished 3 --unfinished sub*[13579]"

fn ModelFolder.is_ignored(self, name: Name) -> Bool {
  @ignored_names.has("{name}") or (name >= 2 and @ignored_names.has("sub{@subfolder}"))
}

// The total size of the files that aren't ignored.
pub fn ModelFolder.usage(self) -> Int {
  @files.map((name, file) => if @is_ignored(name) { 0 } else { file.size }).sum()
}

// Under those patterns, the subfolder is a piece after every other rename. Its id is -1.
fn ModelFolder.piece(self, name: Name, file: ModelFile) -> Int? {
  if not @has_pieces or @is_ignored(name) { return none }
  if name >= 2 and @subfolder % 2 == 1 { -1 } else if name is 1 | 3 { file.inode } else { none }
}

pub fn ModelFolder.unfinished(self) -> Int {
  @files.map((name, file) => if @piece(name, file) is none { 0 } else { file.size }).sum()
}

// Creates the file if it's missing, and returns its inode.
fn resize(path: Path, size: Size) -> Int {
  main_host()
    .run_function(
      () => {
        file = io.open_to_write(path, durable: false)
        file.resize(size)
        file_details.metadata_of(file).inode
      } catch e {
        panic("{e}")
      }
    )
}

// Does it on the simulated machine too.
pub fn ModelFolder.apply(edit self, deed: Deed) {
  match deed {
    :write(name, size) => @files[name] = ModelFile { inode: resize(@path(name), size), size }
    :remove(name) => if @files.swap_remove(name) is not none { remove_file(@path(name).display()) }
    :move(from, to) => if @files.swap_remove(from) is some(file) {
      rename(@path(from), @path(to))
      @files[to] = file
    }
    :rename_folder => {
      rename("stage/sub{@subfolder}", "stage/sub{@subfolder + 1}")
      @subfolder += 1
    }
  }
}

// The wrapper, with a window of 3 s and a lookahead of 2 s. A sample is its seconds and its bytes.
pub data ModelWrapper {
  piece_size: Int?,
  patience: Int?,                // the seconds of --give-up
  sizes: Map<Int, Int> = Map(),  // by inode
  fills: List<(Int, Int)> = [],
  drains: List<(Int, Int)> = [],
  late: Int = 0,
  was_running: Bool = false,
  unscanned_seconds: Int = 0,
  is_paused: Bool = false,
  is_held: Bool = false,
  produced: Int = 0,
  drained: Int = 0,
  peak: Int = 0,
  peak_unfinished: Int = 0,
  pieces: Map<Int, Int?> = Map(),  // by inode
  leftovers: Set<Int> = Set(),     // the inodes that were there at the start, and haven't grown
  ignored: Set<Int> = Set(),       // by inode
  stuck_scans: Int = 0,            // in a row
  stuck_pauses: Int = 0,
  is_this_pause_stuck: Bool = false,
  pauses: Int = 0,
  half_seconds: Int = 1,  // A test's seconds begin halfway between two scans.
  half_seconds_lost: Int = 0,
}

// Returns the wrapper as it is once its first scan has started the converter.
pub fn ModelWrapper.start(folder: ModelFolder, piece_size: Int?, patience: Int?) -> ModelWrapper {
  var wrapper = ModelWrapper { piece_size, patience }
  for name, file in folder.files {
    wrapper.sizes[file.inode] = file.size
    wrapper.pieces[file.inode] = folder.piece(name, file)
    wrapper.leftovers.add(file.inode)
    if folder.is_ignored(name) { wrapper.ignored.add(file.inode) }
  }

  wrapper.peak = wrapper.backlog()
  wrapper.peak_unfinished = wrapper.unfinished()
  wrapper
}

pub fn ModelWrapper.has_given_up(self) -> Bool { @patience is some(time) and @stuck_scans > time }

pub fn ModelWrapper.is_stopped(self) -> Bool { @is_paused or @is_held }

pub fn ModelWrapper.backlog(self) -> Int {
  @sizes.map((inode, size) => if @ignored.has(inode) { 0 } else { size }).sum()
}

fn in_window(samples: [(Int, Int)]) -> List<(Int, Int)> {
  var recent = List<(Int, Int)>()
  for sample in reverse samples {
    if recent.sum(kept => kept.0) < 3 { recent.push(sample) }
  }

  recent
}

fn rate(samples: [(Int, Int)]) -> Int {
  recent = in_window(samples)
  if recent.is_empty() { 0 } else { recent.sum(kept => kept.1) / recent.sum(kept => kept.0) }
}

pub fn ModelWrapper.projected(self) -> Int {
  largest_step = in_window(@fills).map(kept => kept.1).max() else 0
  lookahead = if @piece_size is not none and @unfinished() >= 500 { 0 } else { 2 }
  @backlog() + @lacking() + largest_step + @late + lookahead * max(rate(@fills) - rate(@drains), 0)
}

pub fn ModelWrapper.unfinished(self) -> Int {
  @sizes.map((inode, size) => if @piece(inode) is none { 0 } else { size }).sum()
}

fn ModelWrapper.piece(self, inode: Int) -> Int? { @pieces.get(inode) else panic("never seen") }

fn ModelWrapper.lacking(self) -> Int {
  full_size = @piece_size else return 0
  Set.of(@sizes.keys().filter_map(inode => @piece(inode))).keys().sum(piece => {
    files = @sizes.entry_list().filter(file => @piece(file.key) == piece)
    is_leftover = files.all(file => @leftovers.has(file.key))
    if is_leftover { 0 } else { max(full_size - files.sum(file => file.value), 0) }
  })
}

pub fn ModelWrapper.scan(edit self, folder: ModelFolder, visibility: Visibility) {
  @unscanned_seconds += 1
  if visibility is :unreadable {
    @is_held = true
    return
  }

  var sizes = if visibility is :whole { Map<Int, Int>() } else { copy @sizes }
  var ignored = if visibility is :whole { Set<Int>() } else { copy @ignored }
  for name, file in folder.files {
    was_counted = @sizes.has(file.inode) and not @ignored.has(file.inode)
    if folder.is_ignored(name) and was_counted and visibility is :incomplete { continue }
    sizes[file.inode] = file.size
    @pieces[file.inode] = folder.piece(name, file)
    if folder.is_ignored(name) {
      ignored.add(file.inode)
    } else {
      _ = ignored.swap_remove(file.inode)
    }
  }

  inodes = Set.of(sizes.keys() + @sizes.keys()).difference(ignored.union(@ignored))
  changes = inodes.map(inode => (sizes.get(inode) else 0) - (@sizes.get(inode) else 0))
  produced = changes.sum(change => max(change, 0))
  drained = changes.sum(change => max(-change, 0))
  @leftovers = Set.of(@leftovers.keys().filter(inode => {
    sizes.get(inode) is some(size) and @sizes.get(inode) is some(earlier) and size <= earlier
  }))

  @sizes = sizes
  @ignored = ignored
  @produced += produced
  @drained += drained
  @peak = max(@peak, @backlog())
  @peak_unfinished = max(@peak_unfinished, @unfinished())

  seconds = replace(edit @unscanned_seconds, 0)
  @drains.push((seconds, drained))
  if @is_stopped() {
    @late = produced + if @was_running { 0 } else { @late }
  } else {
    @fills.push((seconds, produced))
  }

  @was_running = not @is_stopped()
  @is_held = false
  @is_paused = if @is_paused {
    visibility is :incomplete or @backlog() >= 500
  } else {
    @projected() > 1000
  }
}

// Lets a second pass, with a scan in the middle of it. Giving up ends the run at that scan.
pub fn ModelWrapper.pass_second(edit self, folder: ModelFolder, visibility: Visibility) {
  (was_paused, was_stopped) = (@is_paused, @is_stopped())
  @scan(folder, visibility)

  is_stuck = was_paused and visibility is :whole and @unfinished() >= 500
  @stuck_scans = if is_stuck { @stuck_scans + 1 } else { 0 }
  if is_stuck and not @is_this_pause_stuck { @stuck_pauses += 1 }
  @is_this_pause_stuck = @is_paused and (@is_this_pause_stuck or is_stuck)

  halves: List<Bool> = if @has_given_up() { [was_stopped] } else { [was_stopped, @is_stopped()] }
  @half_seconds += halves.size
  @half_seconds_lost += halves.count(is_lost => is_lost)
  if @is_stopped() and not was_stopped { @pauses += 1 }
}

// How each line of the report begins.
pub fn ModelWrapper.report(self, has_pieces: Bool) -> List<Text> {
  var lines: List<Text> = [
    "time lost: {in_seconds(@half_seconds_lost)} of {in_seconds(@half_seconds)}, in {@pauses} pause",
    "largest overshoot: {max(@peak - 1000, 0)} bytes",
    "peak backlog: {@peak} bytes",
    "final backlog: {@backlog()} bytes",
    "produced: {@produced} bytes",
    "drained: {@drained} bytes",
  ]

  if has_pieces { lines.push("peak unfinished: {@peak_unfinished} bytes") }
  lines
}

fn in_seconds(halves: Int) -> Text { "{(F64(halves) / 2).to_fixed(2)} s" }
