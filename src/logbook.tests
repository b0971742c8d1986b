import exec { FakeExec, FakeStreams, Scripts }
import system { FakeLog }

with Exec, Scripts = FakeExec.new(), Net = FakeStreams.new(), Log = FakeLog.new()

// Returns a log that goes to a pipe, and the pipe's other end.
fn open_piped() -> (Logbook, net.Conn) {
  :ok(reader, writer) = Exec.pipe() else panic("the fake has pipes")
  Exec.standard_stream.answer_next(:ok(writer.into_id()))
  (Logbook.open(), reader)
}

fn read_pipe(reader: net.Conn, max_bytes: Size = 1 << 20) -> Text {
  var bytes = List<u8>()
  _ = Net.read_some(reader, edit bytes, max_bytes)
  bytes.utf8_lossy()
}

// A pipe holds 64 KiB, which is a little more than three of these.
fn long_message(number: Int) -> Text { "{number} {"x".repeat(20_000)}" }

type Appetite = Int where 0 <= it <= 30_000
type Appetites = List<Appetite> where it.size <= 12

test "a slow reader gets each line whole and in order, and only the end waits for it" (
  appetites: Appetites,
) {
  var (log, reader) = open_piped()
  var expected = "", received = ""
  for number, appetite in appetites {
    expected.add("backpause: {long_message(number)}\n")
    log.add(long_message(number))
    received.add(read_pipe(reader, appetite))
  }

  expect Log.lines.is_empty()
  log.close(["report"])
  expect received + read_pipe(reader) + Log.lines.join("\n") == "{expected}backpause: report"
}

test "lines beyond the limit are dropped and counted, but the report isn't" {
  var (log, _reader) = open_piped()
  for number in 0..60 { log.add(long_message(number)) }
  log.close(["report"])
  expect Log.lines.last_items(3) == [
    "backpause: {long_message(55)}",
    "backpause: dropped 4 lines while the log wasn't read",
    "backpause: report",
  ]
}

test "the log goes on once the reader has caught up" {
  var (log, reader) = open_piped()
  for number in 0..57 { log.add(long_message(number)) }
  var received = ""
  for _ in 0..20 {
    log.send()
    received.add(read_pipe(reader))
  }

  log.add("next")
  expect received.ends_with("x\nbackpause: dropped 1 line while the log wasn't read\n")
  expect read_pipe(reader) == "backpause: next\n" and Log.lines.is_empty()
}

test "a stream that can't be written without blocking still gets its lines" {
  var log = if each(true, false) {
    Exec.standard_stream.answer_next(:failed(:denied))
    Logbook.open()
  } else {
    open_piped().0
  }

  log.add("a\nb")
  expect Log.lines == ["backpause: a\\x0ab"]
}
