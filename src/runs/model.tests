// A plain model of the folder and the wrapper, which is written from README.md and shares no code
// with the program. agreement.tests compares the two.
import file_details
import io
import server/scenarios { main_host, remove_file }
import ../main { Visibility, rename }

pub type Name = Int where 0 <= it < 4
pub type Length = Int where 0 <= it <= 700
pub type Deed = write(Name, Length) | remove(Name) | move(from: Name, to: Name) | rename_folder

// The folder as it really is. This disk has no birth times, so a file is known by its inode alone.
pub data ModelFile { inode: Int, size: Int }

pub data ModelFolder {
  files: Map<Name, ModelFile> = Map(),
  subfolder: Int = 0,
  ignored_names: List<Text> = [],  // of files and subfolders
}

pub fn ModelFolder.path(self, name: Name) -> Path {
  if name < 2 { "stage/{name}" } else { "stage/sub{@subfolder}/{name}" }
}

pub const model_patterns = "--unfinished 1 --unfinished 3 --unfinished sub*[13579]"

pub fn ModelFolder.is_ignored(self, name: Name) -> Bool {
  @ignored_names.has("{name}") or (name >= 2 and @ignored_names.has("sub{@subfolder}"))
}

// The total size of the files that aren't ignored.
pub fn ModelFolder.usage(self) -> Int {
  @files.map((name, file) => if @is_ignored(name) { 0 } else { file.size }).sum()
}

// Under those patterns, the subfolder is a piece after every other rename. Its id is -1.
pub fn ModelFolder.piece(self, name: Name, file: ModelFile) -> Int? {
  if @is_ignored(name) { return none }
  if name >= 2 and @subfolder % 2 == 1 { -1 } else if name is 1 | 3 { file.inode } else { none }
}

// Creates the file if it's missing, and returns its inode.
fn resize(path: Path, size: Size) -> Int {
  main_host()
    .run_function(
      () => {
        file = io.open_to_write(path, durable: false)
        file.resize(size)
        file_details.metadata_of(file).inode
      } catch e {
        panic("{e}")
      }
    )
}

// Does it on the simulated machine too.
pub fn ModelFolder.apply(edit self, deed: Deed) {
  match deed {
    :write(name, size) => @files[name] = ModelFile { inode: resize(@path(name), size), size }
    :remove(name) => if @files.swap_remove(name) is not none { remove_file(@path(name).display()) }
    :move(from, to) => if @files.swap_remove(from) is some(file) {
      rename(@path(from), @path(to))
      @files[to] = file
    }
    :rename_folder => {
      rename("stage/sub{@subfolder}", "stage/sub{@subfolder + 1}")
      @subfolder += 1
    }
  }
}

// The wrapper, with a window of 3 s and a lookahead of 2 s. A sample is its seconds and its bytes.
pub data ModelWrapper {
  sizes: Map<Int, Int> = Map(),  // by inode
  fills: List<(Int, Int)> = [],
  drains: List<(Int, Int)> = [],
  late: Int = 0,
  was_running: Bool = false,
  unscanned_seconds: Int = 0,
  is_paused: Bool = false,
  is_held: Bool = false,
  produced: Int = 0,
  drained: Int = 0,
  peak: Int = 0,
  piece_size: Int? = none,
  pieces: Map<Int, Int?> = Map(),  // by inode
  leftovers: Set<Int> = Set(),     // the inodes that were there at the start, and haven't grown
  ignored: Set<Int> = Set(),       // by inode
}

pub fn ModelWrapper.is_stopped(self) -> Bool { @is_paused or @is_held }

pub fn ModelWrapper.backlog(self) -> Int {
  @sizes.map((inode, size) => if @ignored.has(inode) { 0 } else { size }).sum()
}

fn in_window(samples: [(Int, Int)]) -> List<(Int, Int)> {
  var recent = List<(Int, Int)>()
  for sample in reverse samples {
    if recent.sum(kept => kept.0) < 3 { recent.push(sample) }
  }

  recent
}

fn rate(samples: [(Int, Int)]) -> Int {
  recent = in_window(samples)
  if recent.is_empty() { 0 } else { recent.sum(kept => kept.1) / recent.sum(kept => kept.0) }
}

pub fn ModelWrapper.projected(self) -> Int {
  largest_step = in_window(@fills).map(kept => kept.1).max() else 0
  lookahead = if @piece_size is not none and @unfinished() >= 500 { 0 } else { 2 }
  @backlog() + @lacking() + largest_step + @late + lookahead * max(rate(@fills) - rate(@drains), 0)
}

pub fn ModelWrapper.unfinished(self) -> Int {
  @sizes.map((inode, size) => if @piece(inode) is none { 0 } else { size }).sum()
}

fn ModelWrapper.piece(self, inode: Int) -> Int? { @pieces.get(inode) else panic("never seen") }

fn ModelWrapper.lacking(self) -> Int {
  full_size = @piece_size else return 0
  Set.of(@sizes.keys().filter_map(inode => @piece(inode))).keys().sum(piece => {
    files = @sizes.entry_list().filter(file => @piece(file.key) == piece)
    is_leftover = files.all(file => @leftovers.has(file.key))
    if is_leftover { 0 } else { max(full_size - files.sum(file => file.value), 0) }
  })
}

pub fn ModelWrapper.scan(edit self, folder: ModelFolder, visibility: Visibility) {
  @unscanned_seconds += 1
  if visibility is :unreadable {
    @is_held = true
    return
  }

  var sizes = if visibility is :whole { Map<Int, Int>() } else { copy @sizes }
  var ignored = if visibility is :whole { Set<Int>() } else { copy @ignored }
  for name, file in folder.files {
    was_counted = @sizes.has(file.inode) and not @ignored.has(file.inode)
    if folder.is_ignored(name) and was_counted and visibility is :incomplete { continue }
    sizes[file.inode] = file.size
    @pieces[file.inode] = folder.piece(name, file)
    if folder.is_ignored(name) {
      ignored.add(file.inode)
    } else {
      _ = ignored.swap_remove(file.inode)
    }
  }

  inodes = Set.of(sizes.keys() + @sizes.keys()).difference(ignored.union(@ignored))
  changes = inodes.map(inode => (sizes.get(inode) else 0) - (@sizes.get(inode) else 0))
  produced = changes.sum(change => max(change, 0))
  drained = changes.sum(change => max(-change, 0))
  @leftovers = Set.of(@leftovers.keys().filter(inode => {
    sizes.get(inode) is some(size) and @sizes.get(inode) is some(earlier) and size <= earlier
  }))

  @sizes = sizes
  @ignored = ignored
  @produced += produced
  @drained += drained
  @peak = max(@peak, @backlog())

  seconds = replace(edit @unscanned_seconds, 0)
  @drains.push((seconds, drained))
  if @is_stopped() {
    @late = produced + if @was_running { 0 } else { @late }
  } else {
    @fills.push((seconds, produced))
  }

  @was_running = not @is_stopped()
  @is_held = false
  @is_paused = if @is_paused {
    visibility is :incomplete or @backlog() >= 500
  } else {
    @projected() > 1000
  }
}
