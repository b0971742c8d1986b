// Compares the whole program with the plain model, over generated changes and bad scans.
import server/scenarios { read_file_bytes, remove_file, write_file }
import ../main { Visibility, is_stopped, last_line, pass_second, start_run, with_tool }
import ../sizes
import ./model { Deed, Length, ModelFolder, ModelWrapper, Name, model_patterns }

with scenarios

type Deeds = List<Deed> where it.size <= 4

// What other programs do in one second, and how the scan at its end goes.
data Second { deeds: Deeds, scan: Visibility }
type Seconds = List<Second> where it.size <= 16

test "the pauses and the report agree with a plain model" (seconds: Seconds) {
  with_tool(() => {
    write_file("stage/sub0/.keep", "")
    process = start_run(1h, "--window 3s --verbose")
    var folder = ModelFolder {}, model = ModelWrapper {}, half_seconds_lost = 0, pauses = 0
    for second in seconds {
      for deed in second.deeds { folder.apply(deed) }
      (was_paused, was_stopped) = (model.is_paused, is_stopped())
      pass_second(second.scan)
      model.scan(folder, second.scan)
      expect is_stopped() == model.is_stopped()
      if second.scan is not :unreadable {
        expect last_line(process).contains("projected {sizes.show(model.projected())},")
      }

      // The harms, which only depend on what's really in the folder.
      usage = folder.files.values().sum(file => file.size)
      if usage > 1000 or (was_paused and usage >= 500) { expect is_stopped() }

      half_seconds_lost += [was_stopped, is_stopped()].count(stopped => stopped)
      if is_stopped() and not was_stopped { pauses += 1 }
    }

    process.signal(:term)
    expect process.wait_for_exit(1s) == 143
    model.scan(folder, :whole)
    report = process.stderr().lines().last_items(6).join("\n")
    lost = (F64(half_seconds_lost) / 2).to_fixed(2)
    for line in [
      "time lost: {lost} s of {seconds.size}.50 s, in {pauses} pause",
      "largest overshoot: {max(model.peak - 1000, 0)} bytes",
      "peak backlog: {model.peak} bytes",
      "final backlog: {model.backlog()} bytes",
      "produced: {model.produced} bytes",
      "drained: {model.drained} bytes",
    ] {
      expect report.contains(line)
    }

    for name, file in folder.files {
      expect read_file_bytes(folder.path(name).display())?.size == file.size
    }
  })
}

type LeftoverSize = Int where 0 <= it <= 240  // Four of them are under the high mark.
type Leftovers = List<(Name, LeftoverSize)> where it.size <= 4
type Patience = Int where 0 <= it <= 3

test "pieces, stuck runs and giving up agree with the plain model" (
  leftovers: Leftovers,
  piece_size: Length,
  patience: Patience?,
  seconds: Seconds,
) {
  compare_with_model(leftovers, piece_size, patience, seconds, ignored_names: [])
}

type Names = List<Name> where it.size <= 2

test "ignored files agree with the plain model" (
  file: Name,
  subfolders: Names,
  leftovers: Leftovers,
  piece_size: Length,
  patience: Patience?,
  seconds: Seconds,
) {
  ignored_names = subfolders.map(number => "sub{number}") + ["{file}"]
  compare_with_model(leftovers, piece_size, patience, seconds, ignored_names)
}

fn compare_with_model(
  leftovers: Leftovers,
  piece_size: Length,
  patience: Patience?,
  seconds: Seconds,
  ignored_names: [Text],
) {
  with_tool(() => {
    write_file("stage/sub0/.keep", "")
    remove_file("stage/sub0/.keep")
    var folder = ModelFolder { ignored_names }
    var model = ModelWrapper {}
    var options = "--window 3s -v {model_patterns}"
    if piece_size > 0 {
      options.add(" --piece-size {piece_size}")
      model.piece_size = piece_size
    }

    if patience is some(time) { options.add(" --give-up {time}s") }
    for name in ignored_names { options.add(" --ignore {name}") }
    for (name, size) in leftovers { folder.apply(:write(name, size)) }
    for name, file in folder.files {
      model.sizes[file.inode] = file.size
      model.pieces[file.inode] = folder.piece(name, file)
      model.leftovers.add(file.inode)
      if folder.is_ignored(name) { model.ignored.add(file.inode) }
    }

    model.peak = model.backlog()
    process = start_run(1h, options)
    var peak = model.unfinished()
    var stuck_scans = 0
    var stuck_pauses = 0
    var is_logged = false
    var exit_code = 143

    // Random seconds are seldom quiet for long enough to give up.
    quiet = List.filled(patience else 1, Second { deeds: [], scan: :whole })
    for second in seconds.flat_map(busy => quiet + [busy]) + quiet {
      for deed in second.deeds { folder.apply(deed) }
      was_paused = model.is_paused
      pass_second(second.scan)
      model.scan(folder, second.scan)
      peak = max(peak, model.unfinished())
      is_stuck = was_paused and second.scan is :whole and model.unfinished() >= 500
      stuck_scans = if is_stuck { stuck_scans + 1 } else { 0 }
      if is_stuck and not is_logged { stuck_pauses += 1 }
      is_logged = model.is_paused and (is_logged or is_stuck)
      expect process.stderr().count("stuck: ") == stuck_pauses
      if second.scan is not :unreadable {
        line = process.stderr().lines().last_where(logged => logged.contains("filling")) else ""
        expect line.contains("projected {sizes.show(model.projected())},")
        expect line.ends_with(", unfinished {sizes.show(model.unfinished())}")
      }

      // The harms, which only depend on what's really in the folder.
      has_given_up = process.stderr().contains("gave up")
      usage = folder.usage()
      unfinished = folder.files.map((name, file) => if folder.piece(name, file) is none {
        0
      } else {
        file.size
      })

      if has_given_up { expect was_paused and unfinished.sum() >= 500 }
      if usage > 1000 or (was_paused and usage >= 500) { expect is_stopped() or has_given_up }
      if was_paused and usage < 500 and second.scan is :whole { expect not is_stopped() }

      expect has_given_up == (patience is some(time) and stuck_scans > time)
      if has_given_up {
        exit_code = 124
        break
      }

      expect is_stopped() == model.is_stopped()
    }

    if exit_code == 143 { process.signal(:term) }
    expect process.wait_for_exit(1s) == exit_code
    model.scan(folder, :whole)
    expect process.stderr().contains("produced: {model.produced} bytes")
    expect process.stderr().contains("drained: {model.drained} bytes")
    expect process.stderr().contains("peak backlog: {model.peak} bytes")
    expect process.stderr().contains("final backlog: {folder.usage()} bytes")
    expect last_line(process).contains("peak unfinished: {max(peak, model.unfinished())} bytes")
  })
}
