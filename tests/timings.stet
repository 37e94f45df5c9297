// Times and marks that many tests use. They're worked out by hand from the printer's measurements,
// and aren't taken from the driver, so that a slip there can't change the tests too.

// How long the empty run takes, which is also the tick of a job's first pickup.
pub const empty_run_ticks = 505

// The ticks from one A4 pickup to the next.
pub const a4_beat = 694

// How far an A4 sheet has moved when it clears the exit sensor and lands.
pub const a4_landing = 2782
