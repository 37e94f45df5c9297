// A sheet can lie between two sensors unseen. So at the start, and after each jam, the rollers run
// with nothing picked up, for long enough to bring one to the next sensor.

import ../printer { Sensor }

// The widest gap is the one from the flipper's sensor to the loop's.
pub const empty_run_ticks = Sensor.flipper.offset + Sensor.loop.offset

pub type EmptyRun { ticks_done: Size = 0 }

pub fn EmptyRun.new() -> EmptyRun { EmptyRun {} }

// Whether this is the first tick after a start or a resume.
pub fn EmptyRun.is_starting(self) -> Bool { @ticks_done == 0 }

pub fn EmptyRun.is_over(self) -> Bool { @ticks_done >= empty_run_ticks }

pub fn EmptyRun.advance(edit self) { @ticks_done += 1 }
