// Compares the whole program with the plain model, over generated changes and bad scans.
import server/scenarios { HostProcess, read_file_bytes, remove_file, write_file }
import ../main { Visibility, is_stopped, last_line, pass_second, start_run, with_tool }
import ../sizes
import ./model { Deed, Length, ModelFolder, ModelWrapper, Name, model_patterns }

with scenarios

type Deeds = List<Deed> where it.size <= 4

// What other programs do in one second, and how the scan that follows goes.
data Second { deeds: Deeds, scan: Visibility }
type Seconds = List<Second> where it.size <= 16

type LeftoverSize = Int where 0 <= it <= 240  // Four of them are under the high mark.
type Leftovers = List<(Name, LeftoverSize)> where it.size <= 4
type Patience = Int where 0 <= it <= 3
type Names = List<Name> where it.size <= 2

// How a run begins. Only one that has pieces can have a piece size or a patience.
data Setup {
  has_pieces: Bool = false,
  leftovers: Leftovers = [],
  piece_size: Length = 0,  // or 0 for none
  patience: Patience? = none,
  ignored_names: List<Text> = [],
}

test "the pauses and the report agree with a plain model" (seconds: Seconds) {
  compare_with_model(Setup {}, seconds)
}

test "pieces, stuck runs and giving up agree with the plain model" (
  leftovers: Leftovers,
  piece_size: Length,
  patience: Patience?,
  seconds: Seconds,
) {
  setup = Setup { has_pieces: true, leftovers, piece_size, patience }
  compare_with_model(setup, with_lulls(seconds, patience))
}

test "ignored files agree with the plain model" (
  file: Name,
  subfolders: Names,
  leftovers: Leftovers,
  piece_size: Length,
  patience: Patience?,
  seconds: Seconds,
) {
  ignored_names = subfolders.map(number => "sub{number}") + ["{file}"]
  setup = Setup { has_pieces: true, leftovers, piece_size, patience, ignored_names }
  compare_with_model(setup, with_lulls(seconds, patience))
}

// Random seconds are seldom quiet for long enough to give up.
fn with_lulls(seconds: [Second], patience: Patience?) -> List<Second> {
  lull = List.filled(patience else 1, Second { deeds: [], scan: :whole })
  seconds.flat_map(busy => lull + [busy]) + lull
}

fn Setup.options(self) -> Text {
  var options = "--window 3s --verbose"
  if @has_pieces { options.add(" {model_patterns}") }
  if @piece_size > 0 { options.add(" --piece-size {@piece_size}") }
  if @patience is some(time) { options.add(" --give-up {time}s") }
  for name in @ignored_names { options.add(" --ignore {name}") }
  options
}

fn compare_with_model(setup: Setup, seconds: [Second]) {
  with_tool(() => {
    write_file("stage/sub0/.keep", "")
    remove_file("stage/sub0/.keep")
    var folder = ModelFolder { has_pieces: setup.has_pieces, ignored_names: setup.ignored_names }
    for (name, size) in setup.leftovers { folder.apply(:write(name, size)) }
    piece_size: Int? = if setup.piece_size > 0 { setup.piece_size } else { none }
    var model = ModelWrapper.start(folder, piece_size, setup.patience)
    process = start_run(1h, setup.options())

    for second in seconds {
      for deed in second.deeds { folder.apply(deed) }
      was_paused = model.is_paused
      pass_second(second.scan)
      model.pass_second(folder, second.scan)

      has_given_up = process.stderr().contains("gave up")
      expect_no_harm(folder, second.scan, was_paused, has_given_up)
      expect_same_log(process, model, second.scan, setup.has_pieces)
      expect has_given_up == model.has_given_up()
      if has_given_up { break }
      expect is_stopped() == model.is_stopped()
    }

    if not model.has_given_up() { process.signal(:term) }
    expect process.wait_for_exit(1s) == if model.has_given_up() { 124 } else { 143 }
    model.scan(folder, :whole)
    expect_same_report(process, model, setup.has_pieces)

    expect process.stderr().contains("final backlog: {folder.usage()} bytes")
    for name, file in folder.files {
      expect read_file_bytes(folder.path(name).display())?.size == file.size
    }
  })
}

// These only depend on what's really in the folder.
fn expect_no_harm(folder: ModelFolder, scan: Visibility, was_paused: Bool, has_given_up: Bool) {
  usage = folder.usage()
  if has_given_up { expect was_paused and folder.unfinished() >= 500 }
  if usage > 1000 or (was_paused and usage >= 500) { expect is_stopped() or has_given_up }
  if was_paused and usage < 500 and scan is :whole { expect not is_stopped() }
}

fn expect_same_log(process: HostProcess, model: ModelWrapper, scan: Visibility, has_pieces: Bool) {
  expect process.stderr().count("stuck: ") == model.stuck_pauses
  if scan is :unreadable { return }

  // Only in a stuck run may other lines follow the scan's own.
  line = if model.stuck_scans == 0 {
    last_line(process)
  } else {
    process.stderr().lines().last_where(logged => logged.contains("filling")) else ""
  }

  expect line.contains("projected {sizes.show(model.projected())},")
  expect line.ends_with(
    if has_pieces { ", unfinished {sizes.show(model.unfinished())}" } else { "/s" }
  )
}

fn expect_same_report(process: HostProcess, model: ModelWrapper, has_pieces: Bool) {
  beginnings = model.report(has_pieces)
  log = process.stderr()
  lines = log.lines()
  for index, line in lines.last_items(beginnings.size) {
    expect line.starts_with("backpause: {beginnings[index]}")
  }
}
