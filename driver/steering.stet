// Chooses how the gate, the flipper and the diverter are set, by where the paper that's coming out
// of the engine is heading.

import ../printer { Direction, Diverter, Gate }
import ./route { Checkpoint }

// A sheet heads for the flipper and later for the tray. Paper that's run out heads for the bin.
pub table Heading | gate: Gate {
  flipper         | :to_flipper
  tray            | :to_exit
  bin             | :to_exit
}

// It's none unless this checkpoint is at the fuser sensor, which is the last before the gate.
pub table heading_after(checkpoint: Checkpoint) -> Heading? {
  :front_fuser => :flipper
  :back_fuser  => :tray
  else         => none
}

pub type Steering {
  // It starts shut, so that a sheet left before it can't get out even if sensors miss it.
  pub readonly gate: Gate = :to_flipper,
  pub readonly flipper: Direction = :outward,
  // It's left alone until paper is on its way there, since the empty run may find a sheet in it.
  pub readonly diverter: Diverter? = none,
}

pub fn Steering.new() -> Steering { Steering {} }

// The fuser sensor has shown paper. The sheet ahead is clear of both the gate and the flipper by
// now, or this one would have been booked too close to it.
pub fn Steering.steer(edit self, heading: Heading) {
  @swing_gate(heading)
  match heading {
    :flipper => @flipper = :inward
    :tray => @diverter = :to_tray
    :bin => @diverter = :to_bin
  }
}

// Only the gate is ever set ahead of the fuser sensor's edge. The other two have time to spare.
pub fn Steering.swing_gate(edit self, heading: Heading) { @gate = heading.gate }

// A sheet is wholly in the flipper, and backs out into the loop.
pub fn Steering.reverse_flipper(edit self) { @flipper = :outward }
