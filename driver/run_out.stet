// Times the paper that's run out after a misfeed or a double feed. It goes once through the engine
// and straight on through the exit, with the path to itself, so any alarm stops everything.
//
// Its edges are timed as a sheet's are, but for three things. Its route is shorter, a pair's
// trailing edge may overhang, and after a misfeed it has to wait and see whether any paper comes.

import ../printer { Paper, Section, Sections, Sensor }
import ./reckoning { Reckoning, margin }
import ./route { gate_mark }
import ./transit { Alarm, Transit }

// How much longer than a sheet's the pulses of a double feed may be.
const max_overhang = 90

// The sensors that the paper passes, in order.
const sensors: [Sensor; 4] = [:feed, :registration, :fuser, :exit]

// The mark at which the paper covers one of those sensors.
fn arrival(sensor: Sensor) -> Size {
  start = match sensor.section {
    :feed => 0
    :engine => Section.feed.length
    else => gate_mark
  }

  start + sensor.offset
}

pub type RunOut {
  paper: Paper,
  // A false report of a double feed can come after the front is printed.
  pub readonly has_front: Bool,
  is_pair: Bool,
  // Its mark by its timetable, which stands still whenever the rollers do.
  age: Size,
  // The ticks that are left for paper to reach the feed sensor, if none has.
  wait_left: Size,
  // It counts the sensors as `sensors` has them.
  reckoning: Reckoning,
  // Its age at its last trailing edge.
  cleared_at: Size = 0,
}
  claim @reckoning.reached <= sensors.size

// Takes over from a sheet that was held before it had cleared the feed sensor.
pub fn RunOut.new(sheet: Transit, now: Size, is_pair: Bool, wait: Size) -> RunOut {
  require sheet.is_held()

  has_front = sheet.has_reached(:front_registration)
  RunOut {
    paper: sheet.paper,
    has_front,
    is_pair,
    age: sheet.age(now),
    wait_left: wait,
    reckoning: sheet.reckoning.rerouted(reached: Int(sheet.has_reached(:feed)) + Int(has_front)),
  }
}

// Whether no paper has reached the feed sensor, so that there may be none.
pub fn RunOut.is_awaited(self) -> Bool { @reckoning.reached == 0 }

pub fn RunOut.has_waited_in_vain(self) -> Bool { @is_awaited() and @wait_left == 0 }

pub fn RunOut.is_over(self, sensor: Sensor) -> Bool {
  sensors[@reckoning.cleared..@reckoning.reached].has(sensor)
}

// Whether it's reckoned to reach this sensor in this very tick.
pub fn RunOut.is_due_at(self, sensor: Sensor) -> Bool {
  not @is_awaited() and @reckoning.mark_at(@age) == arrival(sensor)
}

// The rollers move it 1 mm.
pub fn RunOut.advance(edit self) {
  @age += 1
  if @wait_left > 0 { @wait_left -= 1 }
}

// The awaited paper reached the feed sensor a tick ago, which starts its timetable.
pub fn RunOut.come(edit self) {
  require @is_awaited()

  @reckoning = Reckoning.from_first_sensor(arrival(:feed))
  @age = arrival(:feed) + 1
}

// The thickness sensor has reported it. Paper that came late can be a double feed too.
pub fn RunOut.take_as_pair(edit self) { @is_pair = true }

// A sensor has just been covered. Returns whether that's this paper arriving on time.
pub fn RunOut.arrive(edit self, sensor: Sensor) -> Bool {
  if @is_awaited() or sensors.get(@reckoning.reached) != sensor { return false }
  @reckoning.arrive(arrival(sensor), @age)
}

// A sensor has just been uncovered. Returns whether that's this paper leaving on time.
pub fn RunOut.depart(edit self, sensor: Sensor) -> Bool {
  if @reckoning.cleared == @reckoning.reached or sensors[@reckoning.cleared] != sensor {
    return false
  }

  if not @reckoning.depart(@departure(sensor), @age, @overhang()) { return false }
  @cleared_at = @age
  true
}

// Ask once this tick's edges have been taken in, unless its landing has been reported.
pub fn RunOut.overdue(self) -> Alarm? {
  if @is_awaited() { return none }
  if @reckoning.cleared == sensors.size {
    return if @age >= @cleared_at + transit.run_on {
      Alarm { sensor: :bin, symptom: :late }
    } else {
      none
    }
  }

  if @reckoning.cleared < @reckoning.reached {
    sensor = sensors[@reckoning.cleared]
    if @age >= @reckoning.deadline(@departure(sensor)) + @overhang() {
      return Alarm { sensor, symptom: :overlong }
    }
  }

  sensor = try sensors.get(@reckoning.reached)
  if @age >= @reckoning.deadline(arrival(sensor)) { Alarm { sensor, symptom: :late } } else { none }
}

// Whether it could have dropped out of the exit.
pub fn RunOut.may_have_left(self) -> Bool { @furthest() >= @departure(:exit) }

// Everywhere that it could be. It may have stuck at any time since its last edge, or gone the wrong
// way at the gate. Paper that's awaited may have passed the feed sensor unseen.
pub fn RunOut.possible_sections(self) -> Sections {
  tail = @reckoning.last_seen - margin - @paper.length - @overhang()
  var sections = printer.no_sections
  if tail < Section.feed.length { sections.add(:feed) }
  if tail < gate_mark and @furthest() > Section.feed.length { sections.add(:engine) }
  if @furthest() > gate_mark {
    sections.add(:exit)
    if @reckoning.reached < sensors.size { sections.add(:flipper) }
  }

  sections
}

fn RunOut.furthest(self) -> Int { @reckoning.mark_at(@age) + margin }

fn RunOut.overhang(self) -> Size {
  if @is_pair { max_overhang } else { 0 }
}

// The mark at which a single sheet would uncover the sensor.
fn RunOut.departure(self, sensor: Sensor) -> Size { arrival(sensor) + @paper.length }
