import exec { FakeExec, FakeStreams, Script, Scripts }
import system { FakeDisk }
import unix { FakeProcess, FakeTerminal }

with Exec, Scripts = FakeExec.new(),
  Net = FakeStreams.new(),
  Terminal = FakeTerminal.new(),
  Process, ProcessControl = FakeProcess.new(),
  Fs, Disk, FileInfo, FileControl = FakeDisk.new()

fn new_gate() -> Gate {
  Fs.files["/proc/1/stat"] = []
  Exec.register("convert", Script { steps: [:sleep(1h)] })
  Gate.new(exec.any_program("convert"), Marks { low: 50, high: 100 })
}

fn Gate.see(edit self, backlog: Size) {
  @steer(Reading { backlog, projected: backlog + 10, is_complete: true }, _ => {})
}

test "the converter is stopped at the high mark, and kept stopped until the low mark" {
  var gate = new_gate()
  for backlog in [0, 90] { gate.see(backlog) }
  expect Exec.calls.size == 1 and Exec.signals == []
  for backlog in [91, 70, 50, 49, 70] { gate.see(backlog) }
  expect Exec.signals == [:stop, :stop, :stop, :cont]
}

test "the converter isn't started while the folder is too full" {
  var gate = new_gate()
  for backlog in [200, 60] { gate.see(backlog) }
  expect Exec.calls.is_empty()
  gate.see(49)
  expect Exec.calls.size == 1 and Exec.signals == []
}

test "a change is announced after the converter is stopped, and before it's continued" {
  var gate = new_gate()
  gate.see(0)
  gate.steer(none, _ => { expect Exec.signals == [:stop] })
  gate.steer(Reading { backlog: 0, projected: 0, is_complete: true }, _ => {
    expect Exec.signals == [:stop]
  })

  expect Exec.signals == [:stop, :cont]
}
