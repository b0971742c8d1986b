const marks = Marks { low: 50, high: 100 }

fn reading(backlog: ByteCount, projected: ByteCount, is_complete: Bool = true) -> Reading {
  Reading { backlog, projected, is_complete }
}

test "reaching a mark isn't passing it" {
  expect next_state(:running, reading(90, 100), marks) == :running
  expect next_state(:running, reading(90, 101), marks) == :paused
  expect next_state(:paused, reading(50, 50), marks) == :paused
  expect next_state(:paused, reading(49, 49), marks) == :running
}

test "a converter too fast for its marks still gets a turn whenever usage is low" {
  expect next_state(:running, reading(0, 500), marks) == :paused
  expect next_state(:paused, reading(0, 500), marks) == :running
}

test "a failed scan holds the converter, and isn't a way out of a pause" {
  expect next_state(:running, none, marks) == :held
  expect next_state(:held, reading(70, 80), marks) == :running
  expect next_state(:paused, none, marks) == :paused
}

test "an incomplete scan can pause the converter, but can't start it or end a pause" {
  expect next_state(:running, reading(90, 101, is_complete: false), marks) == :paused
  expect next_state(:starting, reading(0, 0, is_complete: false), marks) == :starting
  expect next_state(:paused, reading(0, 0, is_complete: false), marks) == :paused
}
