// When a sheet may be picked up.
//
// All paper moves at one speed, so a sheet's pickup fixes its whole journey. Pickups are on a fixed
// beat, which is chosen so that each returning back falls in the gap between two later fronts. A
// beat with no sheet ready is skipped. Taking the earliest free moment instead would let one late
// page knock every later sheet out of step, at a cost of a third of the speed.

import ../printer { Paper, Section }
import ./route { Leg }

// How far a sheet may get behind its timetable, or ahead of it, before that counts as a jam.
pub const max_behind = 24
pub const max_ahead = 6

// The gap that's left between two sheets even then. The gate swings in it.
pub const clearance = 20

// The ticks from one beat to the next. Each is the shortest that keeps sheets apart.
pub table period(paper: Paper) -> Int {
  :a4     => 694
  :letter => 682
  :legal  => 1100
}

pub fn is_on_beat(paper: Paper, time: Size) -> Bool { time % period(paper) == 0 }

// Whether a sheet that was picked up `age` ticks ago has this millimeter of path booked. That's
// anywhere that it could be without a jam, and its clearance. It books the flipper as a whole.
pub spec fn has_booked(paper: Paper, age: Int, section: Section, offset: Int) -> Bool {
  nose = age + max_ahead
  rear = age - max_behind - clearance
  1 <= offset <= section.length and any leg: Leg {
    leg.section == section
      and if leg == :flip {
        leg.start(paper) < nose and rear < leg.end(paper)
      } else {
        rear - paper.length < leg.start(paper) + offset <= nose
      }
  }
}

// Whether sheets that are picked up at these two times ever have the same stretch booked at once.
pub spec fn ever_clash(paper: Paper, first: Int, second: Int) -> Bool {
  any now: Int {
    any section: Section {
      any offset: Int {
        has_booked(paper, now - first, section, offset)
          and has_booked(paper, now - second, section, offset)
      }
    }
  }
}

pub proof fn beats_never_clash(paper: Paper, first: Size, second: Size) {
  require is_on_beat(paper, first), is_on_beat(paper, second), first != second
  claim not ever_clash(paper, first, second)
}
