// The wrapper's log on standard error. A plain write blocks while nobody is reading, as under a
// pager or after Ctrl-S, and the converter would be left unwatched. So lines wait here instead.
import exec
import net
import system

// How much may wait for the reader before further lines are dropped.
const max_unsent_bytes = 1 << 20

pub type Logbook {
  // It's none if standard error can't be written without blocking.
  stream: net.ConnId?,
  unsent: List<u8> = [],
  dropped: Size = 0,
}

pub fn Logbook.open() -> Logbook {
  Logbook { stream: if Exec.standard_stream(:error) is :ok(stream) { stream } else { none } }
}

pub fn Logbook.add(edit self, message: Str) {
  if @dropped > 0 or @unsent.size >= max_unsent_bytes { @dropped += 1 } else { @queue(message) }
  @send()
}

// Writes as much as the reader has room for.
pub fn Logbook.send(edit self) {
  if @unsent.is_empty() { @mention_dropped() }
  if @unsent.is_empty() { return }
  if @stream is some(stream) and Net.write_some(stream, @unsent) is :sent(count) {
    @unsent.remove_range(0, count)
  } else {
    @flush()
  }
}

// Writes all that's left and then `last_lines`, however long the reader takes.
pub fn Logbook.close(edit self, last_lines: [Text]) {
  @mention_dropped()
  for line in last_lines { @queue(line) }
  @flush()
}

fn Logbook.queue(edit self, message: Str) {
  @unsent.extend("backpause: {system.unquoted_line(message)}\n")
}

fn Logbook.mention_dropped(edit self) {
  count = replace(edit @dropped, 0)
  if count > 0 {
    @queue("dropped {count.with_noun("line", "lines")} while the log wasn't read")
  }
}

fn Logbook.flush(edit self) {
  for line in replace(edit @unsent, []).utf8_lossy().lines() {
    Log.line(system.unquoted_line(line))
  }
}
