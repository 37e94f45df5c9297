// Follows one sheet along the route, from its pickup until it's delivered or held.

import ../printer { Paper, Section, Sections, Sensor, Sensors }
import ./queue { Side }
import ./reckoning { Age, Reckoning, margin }
import ./route { Checkpoint, Leg, covers, lies_in }
import ./timetable { has_booked }

// How long the exit runs after a sheet has cleared its sensor, before the sheet counts as
// delivered. A sensor that drops out a little early can't then confirm a sheet that's still there.
pub const run_on = 20

pub type Symptom =
  | late         // A sheet didn't reach the sensor in time.
  | overlong     // A sheet covered the sensor for too long.
  | short        // A sheet uncovered the sensor too soon.
  | unexpected   // Something covered the sensor when no sheet was due.
  | double_feed  // A pickup brought in more than one sheet.

pub data Alarm { sensor: Sensor, symptom: Symptom }

const checkpoint_count = Checkpoint.all.size

pub type Transit {
  pub readonly paper: Paper,
  pub readonly picked_at: Size,
  // It counts the sensors as `Checkpoint.all` has them.
  internal readonly reckoning: Reckoning = Reckoning.new(),
  // Whether the tray sensor has reported it.
  pub readonly has_landed: Bool = false,
  // The age by which the next edge has to come. It's kept so that a quiet tick costs one test.
  deadline: Int,
  // When it was stopped. A sheet that's held never moves again.
  held_at: Size? = none,
}
  claim @reckoning.reached <= checkpoint_count
  claim if @held_at is some(time) { @picked_at <= time }

pub fn Transit.new(paper: Paper, now: Size) -> Transit {
  claim result.mark_at(now) == 0
    and result.reckoning.last_seen == 0
    and result.reckoning.reached == 0
  claim not result.has_landed

  Transit {
    paper,
    picked_at: now,
    deadline: Reckoning.new().deadline(Checkpoint.feed.arrival(paper)),
  }
}

pub fn Transit.has_reached(self, checkpoint: Checkpoint) -> Bool {
  Int(checkpoint) < @reckoning.reached
}

pub fn Transit.has_cleared(self, checkpoint: Checkpoint) -> Bool {
  Int(checkpoint) < @reckoning.cleared
}

pub fn Transit.next_checkpoint(self) -> Checkpoint? { Checkpoint.all.get(@reckoning.reached) }

pub fn Transit.is_over(self, sensor: Sensor) -> Bool {
  under_it = Checkpoint.all[@reckoning.cleared..@reckoning.reached]
  under_it.any(checkpoint => checkpoint.sensor == sensor)
}

// A sensor has just been covered. Returns the checkpoint, if that's this sheet arriving on time.
pub fn Transit.arrive(edit self, sensor: Sensor, now: Size) -> Checkpoint? {
  checkpoint = try @next_checkpoint()
  if checkpoint.sensor != sensor or @is_held() { return none }
  if not @reckoning.arrive(checkpoint.arrival(@paper), now - @picked_at) { return none }
  @deadline = @next_deadline()
  checkpoint
}

// A sensor has just been uncovered. Returns the checkpoint, if that's this sheet leaving on time.
pub fn Transit.depart(edit self, sensor: Sensor, now: Size) -> Checkpoint? {
  if @reckoning.cleared == @reckoning.reached { return none }
  checkpoint = Checkpoint.all[@reckoning.cleared]
  if checkpoint.sensor != sensor or @is_held() { return none }
  if not @reckoning.depart(checkpoint.departure(@paper), now - @picked_at) { return none }
  @deadline = @next_deadline()
  checkpoint
}

// The tray sensor has just reported a landing. Returns whether that's this sheet's. It doesn't wait
// for the exit sensor, which may have failed, and it doesn't correct the reckoning.
pub fn Transit.land(edit self, now: Size) -> Bool {
  if @has_landed or @is_held() or not @may_have_left(now) { return false }
  @has_landed = true
  true
}

// The next edge that's due: its mark, and the alarm if it doesn't come.
fn Transit.next_edge(self) -> (Size, Alarm)? {
  var next: (Size, Alarm)? = none
  if @next_checkpoint() is some(ahead) {
    next = (ahead.arrival(@paper), Alarm { sensor: ahead.sensor, symptom: :late })
  }

  if @reckoning.cleared < @reckoning.reached {
    over = Checkpoint.all[@reckoning.cleared]
    mark = over.departure(@paper)
    if next is some((arrival, _)) and arrival < mark { return next }
    next = (mark, Alarm { sensor: over.sensor, symptom: :overlong })
  }

  next
}

fn Transit.next_deadline(self) -> Int {
  (mark, _) = @next_edge() else return Checkpoint.exit.departure(@paper) + @reckoning.drift + run_on
  @reckoning.deadline(mark)
}

// Ask once this tick's edges have been taken in.
pub fn Transit.overdue(self, now: Size) -> Alarm? {
  claim if @has_fresh_deadline() {
    if result is some(alarm) { @deserves(alarm, now) } else { @is_held() or @is_on_time(now) }
  }

  if now - @picked_at < @deadline or @is_held() { return none }
  if @next_edge() is some((_, alarm)) { return alarm }
  if @has_landed { none } else { Alarm { sensor: :tray, symptom: :late } }
}

pub fn Transit.is_delivered(self, now: Size) -> Bool {
  @has_cleared(:exit) and @has_landed and not @is_held() and now - @picked_at >= @deadline
}

// The ticks for which it has moved.
pub fn Transit.age(self, now: Size) -> Age { (@held_at else now) - @picked_at }

fn Transit.reckoned_mark(self, now: Size) -> Int { @reckoning.mark_at(@age(now)) }

// Whether it's reckoned to reach this checkpoint in this very tick.
pub fn Transit.is_due_at(self, checkpoint: Checkpoint, now: Size) -> Bool {
  not @is_held() and @reckoned_mark(now) == checkpoint.arrival(@paper)
}

pub fn Transit.is_held(self) -> Bool { @held_at is not none }

// Gives up on the sheet. The caller has to stop all of its `possible_sections`.
pub fn Transit.hold(edit self, now: Size) {
  require @picked_at <= now

  if not @is_held() { @held_at = now }
}

// The sections that have to run for a sheet that's on time to move in the coming tick.
pub fn Transit.needed_sections(self, now: Size) -> Sections {
  claim every section: Section {
    if @is_near(now, section) or @is_near(now + 1, section) { result.has(section) }
  }

  mark = @reckoned_mark(now)
  @sections_between(mark - margin, mark + margin + 1)
}

// Everywhere that the sheet could be. It may have stuck at any time since its last edge, and if no
// sensor has seen it since the gate, it may have gone the wrong way.
pub fn Transit.possible_sections(self, now: Size) -> Sections {
  claim every section: Section {
    if @may_lie_in(now, section) { result.has(section) }
  }

  furthest = @reckoned_mark(now) + margin
  var sections = @sections_between(@reckoning.last_seen - margin, furthest)
  if furthest > Leg.flip.start(@paper) and not @has_reached(:flipper_in) { sections.add(:exit) }
  if furthest > Leg.exit.start(@paper) and not @has_reached(:exit) { sections.add(:flipper) }
  sections
}

// Whether the sheet could have dropped into the output tray, confirmed or not.
pub fn Transit.may_have_left(self, now: Size) -> Bool {
  @reckoned_mark(now) + margin >= Leg.exit.end(@paper)
}

// The sections that have a part of the sheet at any mark from `first` to `last`. It counts as in
// the exit until it's delivered.
fn Transit.sections_between(self, first: Int, last: Int) -> Sections {
  claim every section: Section {
    every mark in first..=last {
      if lies_in(@paper, mark, section) { result.has(section) }
    }
  }

  var sections = printer.no_sections
  for leg in Leg.all {
    if leg.start(@paper) < last and (first < leg.end(@paper) or leg == :exit) {
      sections.add(leg.section)
    }
  }

  sections
}

// The rest is for the claims. It gives its own numbers, so that a slip in one of the code's
// constants can't change the claims too.

// Whether this side has come to the place where it gets its image.
pub spec fn Transit.has_registered(self, side: Side) -> Bool {
  @has_reached(if side == :front { :front_registration } else { :back_registration })
}

// Whether it's the paper that the thickness sensor would be measuring.
pub spec fn Transit.is_at_feed(self) -> Bool { @has_reached(:feed) and not @has_cleared(:feed) }

// Whether it could have come from `before`, as the sensors' reading went from `was` to `covered`.
pub spec fn Transit.follows(
  self,
  before: Transit,
  now: Int,
  was: Sensors,
  covered: Sensors,
) -> Bool {
  is_same_sheet = @paper == before.paper and @picked_at == before.picked_at
  is_newly_held = not before.is_held() and @held_at is some(time) and time == now
  is_same_sheet
    and (@held_at == before.held_at or is_newly_held)
    and @is_reckoned_from_last_edge(before, now)
    and @passes_only_real_edges(before, now, was, covered)
    and @lands_only_when_reported(before, now, covered)
}

// A landing counts only if the tray sensor reports one, and the sheet could be there by its
// timetable. That's 6 mm for being ahead of it, and 12 for the reckoning.
spec fn Transit.lands_only_when_reported(
  self,
  before: Transit,
  now: Int,
  covered: Sensors,
) -> Bool {
  is_due = now - @picked_at >= Checkpoint.exit.departure(@paper) - 18
  @has_landed == before.has_landed or (@has_landed and covered.has(:tray) and is_due)
}

// A new edge puts the reckoning at that edge's mark, and nothing else changes it.
spec fn Transit.is_reckoned_from_last_edge(self, before: Transit, now: Int) -> Bool {
  if @reckoning.reached == before.reckoning.reached
      and @reckoning.cleared == before.reckoning.cleared {
    return @reckoning.drift == before.reckoning.drift
      and @reckoning.last_seen == before.reckoning.last_seen
  }

  @reckoning.reached >= before.reckoning.reached
    and @reckoning.cleared >= before.reckoning.cleared
    and not before.is_held()
    and @mark_at(now) == @reckoning.last_seen
    and any checkpoint: Checkpoint {
      (@has_just_reached(checkpoint, before) and @reckoning.last_seen == checkpoint.arrival(@paper))
        or (@has_just_cleared(checkpoint, before)
          and @reckoning.last_seen == checkpoint.departure(@paper))
    }
}

// An edge counts only if its sensor has just changed that way, and it's due there.
spec fn Transit.passes_only_real_edges(
  self,
  before: Transit,
  now: Int,
  was: Sensors,
  covered: Sensors,
) -> Bool {
  every checkpoint: Checkpoint {
    sensor = checkpoint.sensor
    has_come =
      covered.has(sensor) and not was.has(sensor) and @is_due(checkpoint.arrival(@paper), now)
    has_gone =
      was.has(sensor) and not covered.has(sensor) and @is_due(checkpoint.departure(@paper), now)
    (has_come or not @has_just_reached(checkpoint, before))
      and (has_gone or not @has_just_cleared(checkpoint, before))
  }
}

spec fn Transit.has_just_reached(self, checkpoint: Checkpoint, before: Transit) -> Bool {
  @has_reached(checkpoint) and not before.has_reached(checkpoint)
}

spec fn Transit.has_just_cleared(self, checkpoint: Checkpoint, before: Transit) -> Bool {
  @has_cleared(checkpoint) and not before.has_cleared(checkpoint)
}

spec fn Transit.is_due(self, mark: Int, now: Int) -> Bool { -6 <= now - @picked_at - mark <= 24 }

pub spec fn Transit.has_fresh_deadline(self) -> Bool { @deadline == @next_deadline() }

// Whether an edge that's due at this mark has run out of time. It gets 8 mm more than the last edge
// implies, and at most 24 mm more than the timetable.
spec fn Transit.has_missed(self, mark: Int, now: Int) -> Bool {
  @mark_at(now) >= mark + 8 or @mark_at(now) + @reckoning.drift >= mark + 24
}

// Whether one of its pulses is late or overlong, as this alarm says.
pub spec fn Transit.deserves(self, alarm: Alarm, now: Int) -> Bool {
  if alarm.sensor == :tray {
    return alarm.symptom == :late
      and @has_cleared(:exit)
      and not @has_landed
      and @mark_at(now) >= Checkpoint.exit.departure(@paper) + 20
  }

  any checkpoint: Checkpoint {
    checkpoint.sensor == alarm.sensor
      and if not @has_reached(checkpoint) {
        alarm.symptom == :late and @has_missed(checkpoint.arrival(@paper), now)
      } else {
        alarm.symptom == :overlong
          and not @has_cleared(checkpoint)
          and @has_missed(checkpoint.departure(@paper), now)
      }
  }
}

pub spec fn Transit.is_on_time(self, now: Int) -> Bool {
  every alarm: Alarm { not @deserves(alarm, now) }
}

// Whether it's as it was, except that it may have been stopped just now.
pub spec fn Transit.is_unmoved_from(self, before: Transit, now: Int) -> Bool {
  self == before
    or (@held_at is some(time) and time == now and before == Transit { ..self, held_at: none })
}

// Whether it has a part in this section, if it's within 12 mm of where it's reckoned to be.
pub spec fn Transit.is_near(self, now: Int, section: Section) -> Bool {
  any mark: Int {
    (mark - @mark_at(now)).abs() <= 12 and lies_in(@paper, mark, section)
  }
}

// The same, if it may also have stuck at any time since its last edge, or been sent the wrong way.
pub spec fn Transit.may_lie_in(self, now: Int, section: Section) -> Bool {
  furthest = @mark_at(now) + 12
  (any mark: Int {
    @reckoning.last_seen - 12 <= mark <= furthest and lies_in(@paper, mark, section)
  })
    or (section == :exit and furthest > Leg.flip.start(@paper) and not @has_reached(:flipper_in))
    or (section == :flipper and furthest > Leg.exit.start(@paper) and not @has_reached(:exit))
}

// Whether it's reckoned to be on this millimeter, or would be if it were up to 20 mm further back.
pub spec fn Transit.takes_up(self, now: Int, section: Section, offset: Int) -> Bool {
  any mark: Int {
    0 <= @mark_at(now) - mark <= 20 and covers(@paper, mark, section, offset)
  }
}

// A sheet that's moving is always reckoned to be inside its booking.
pub proof fn stays_in_booking(sheet: Transit, now: Size, section: Section, offset: Int) {
  require not sheet.is_held(), sheet.takes_up(now, section, offset)
  claim has_booked(sheet.paper, now - sheet.picked_at, section, offset)
}

// Where it's reckoned to be.
pub spec fn Transit.mark_at(self, now: Int) -> Int {
  (@held_at else now) - @picked_at - @reckoning.drift
}
