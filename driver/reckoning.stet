// Times the edges of one piece of paper, whether that's a sheet or a run-out.
//
// The sensors are far apart, so between them the paper's position is reckoned from the last edge of
// it that was seen. Each edge has to come within `tolerance` of that reckoning, and also keep the
// paper inside its booking. The caller knows the route, and so gives each edge's mark. It also
// gives the paper's *age*, which is the ticks for which it has moved.

import ./timetable { max_ahead, max_behind }

// How far paper may slip between two edges. It also allows for sheets that are cut unevenly.
pub const tolerance = 8

// How far paper that will meet its next edge may be from where it's reckoned to be: its slip, and a
// little for an uneven cut.
pub const margin = tolerance + 4

// Paper that's still being timed is never reckoned to be outside its booking.
type Drift = Int where -max_ahead <= it <= max_behind

// An age is the difference between two counts of ticks, each of which is a Size.
pub type Age = Int where -(1 << 56) <= it <= 1 << 56

pub type Reckoning {
  // How many sensors the leading edge has reached, and how many the trailing edge has cleared.
  pub readonly reached: Size = 0,
  pub readonly cleared: Size = 0,
  // The mark of the last edge, and how far behind its timetable the paper was there.
  pub readonly last_seen: Size = 0,
  pub readonly drift: Drift = 0,
}
  claim @cleared <= @reached

// For paper that has just been picked up.
pub fn Reckoning.new() -> Reckoning { Reckoning {} }

// For paper whose timetable starts as it reaches its first sensor, which is at this mark.
pub fn Reckoning.from_first_sensor(mark: Size) -> Reckoning {
  Reckoning { reached: 1, last_seen: mark }
}

// Carries on along another route, where the paper has reached this many sensors and cleared none.
pub fn Reckoning.rerouted(self, reached: Size) -> Reckoning {
  Reckoning { reached, last_seen: @last_seen, drift: @drift }
}

pub fn Reckoning.mark_at(self, age: Age) -> Int { age - @drift }

// The age by which the edge at this mark has to come.
pub fn Reckoning.deadline(self, mark: Size) -> Int { mark + min(@drift + tolerance, max_behind) }

// Takes the next leading edge, if it's on time for this mark.
pub fn Reckoning.arrive(edit self, mark: Size, age: Age) -> Bool {
  if not @take_fix(mark, age, overhang: 0) { return false }
  @reached += 1
  true
}

// Takes the next trailing edge, if it's on time for this mark or late by no more than the overhang.
pub fn Reckoning.depart(edit self, mark: Size, age: Age, overhang: Size = 0) -> Bool {
  require @cleared < @reached

  if not @take_fix(mark, age, overhang) { return false }
  @cleared += 1
  true
}

// Corrects the reckoning to this mark, if the paper could be there at this age.
fn Reckoning.take_fix(edit self, mark: Size, age: Age, overhang: Size) -> Bool {
  earliest = mark + max(@drift - tolerance, -max_ahead)
  if not (earliest <= age <= @deadline(mark) + overhang) { return false }
  @last_seen = mark

  // An edge that may overhang doesn't show how far the paper has slipped.
  if overhang == 0 { @drift = age - mark }
  true
}
