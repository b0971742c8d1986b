// Decides after each scan whether the converter may run.
import ./ledger { ByteCount }

pub data Marks { low: ByteCount, high: ByteCount } where 0 < low < high

pub data Reading {
  backlog: ByteCount,
  projected: ByteCount,
  is_complete: Bool,
  unfinished: ByteCount? = none,  // part of the backlog, or none if there are no patterns for it
} where (unfinished else 0) <= backlog <= projected

pub type State =
  | starting  // waiting for a complete scan, so that no file from before counts as production
  | running
  | paused  // for backlog
  | held    // because the backlog isn't known

// Only a complete scan can show this, since a file that it has missed may be of any size.
pub spec fn is_below_low(reading: Reading?, marks: Marks) -> Bool {
  reading is some(seen) and seen.is_complete and seen.backlog < marks.low
}

// Whether usage would still not be below the low mark once every finished file had been taken.
pub fn blocks_resume(unfinished: ByteCount?, marks: Marks) -> Bool {
  unfinished is some(bytes) and bytes >= marks.low
}

// `reading` is none if the folder couldn't be scanned.
pub fn next_state(state: State, reading: Reading?, marks: Marks) -> State {
  // A pause for backlog ends when usage is below the low mark, and at no other time.
  claim if state is :paused {
    result == if is_below_low(reading, marks) { State.running } else { State.paused }
  }

  // Otherwise the projection decides.
  claim if state is not :paused
      and reading is some(seen)
      and (seen.is_complete or state is not :starting) {
    result == if seen.projected > marks.high { State.paused } else { State.running }
  }

  // The converter never runs blind, or into a folder that's known to be over the high mark.
  claim if result is :running { reading is some(seen) and seen.backlog <= marks.high }

  seen = reading else return if state is :running { :held } else { state }
  match state {
    :starting if not seen.is_complete => :starting
    :paused => if seen.is_complete and seen.backlog < marks.low { :running } else { :paused }
    :starting | :running | :held => if seen.projected > marks.high { :paused } else { :running }
  }
}

// `state` is the one in which the scan began. Until a pause has begun, the converter may yet finish
// the pieces that the scan sees.
pub fn is_stuck(state: State, reading: Reading, marks: Marks) -> Bool {
  claim result
    == (state is :paused and reading.is_complete and (reading.unfinished else 0) >= marks.low)

  // Whatever the carrier takes, the pause can't end while the unfinished files are left.
  claim every later: Reading {
    if result and later.backlog >= (reading.unfinished else 0) { not is_below_low(later, marks) }
  }

  state is :paused and reading.is_complete and blocks_resume(reading.unfinished, marks)
}
