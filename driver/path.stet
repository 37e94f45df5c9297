// The sheets in the paper path, and the controls that move them. It takes in what the sensors see
// and says what to do, but uses no port.

import ../printer { Controls, Direction, Gate, Paper, Sections, Sensor, Sensors }
import ./queue { Side }
import ./timetable { ever_clash, is_on_beat }
import ./transit { Alarm, Transit }

// The sheet at this index is ready for this side's image.
pub data Registered { index: Size, side: Side }

pub type PaperPath {
  pub readonly paper: Paper,
  // In the order that they were picked up, which is also the order that they leave in.
  pub readonly sheets: List<Transit> = [],
  pub readonly alarms: List<Alarm> = [],
  stopped: Sections = printer.no_sections,
  // The ticks since a sheet last entered an empty path, which is when the beat starts.
  now: Size = 0,
  covered: Sensors = printer.no_sensors,
  gate: Gate = :to_exit,
  flipper: Direction = :outward,
}

pub fn PaperPath.new(paper: Paper) -> PaperPath { PaperPath { paper } }

// Whether everything has stopped, and is waiting for the operator.
pub fn PaperPath.is_jammed(self) -> Bool { @stopped == printer.all_sections }

// Takes in this tick's reading of the sensors.
pub fn PaperPath.sense(edit self, covered: Sensors) -> Registered? {
  var registered: Registered? = none
  if covered != @covered {
    for sensor in Sensor.all {
      if covered.has(sensor) == @covered.has(sensor) or @stopped.has(sensor.section) { continue }
      if not covered.has(sensor) {
        @take_trailing_edge(sensor)
      } else if @take_leading_edge(sensor) is some(sheet) {
        registered = sheet
      }
    }

    @covered = covered
  }

  for index in 0..@sheets.size {
    if not @is_jammed() and @sheets[index].overdue(@now) is some(alarm) { @raise(alarm) }
  }

  registered
}

fn PaperPath.take_leading_edge(edit self, sensor: Sensor) -> Registered? {
  for index in 0..@sheets.size {
    checkpoint = @sheets[index].arrive(sensor, @now) else continue
    match checkpoint {
      :front_registration => return Registered { index, side: :front }
      :back_registration => return Registered { index, side: :back }

      // The sheet ahead is clear of both the gate and the flipper by now, or this one would have
      // been booked too close to it.
      :front_fuser => (@gate, @flipper) = (:to_flipper, :inward)
      :back_fuser => @gate = :to_exit
      :feed | :flipper_in | :flipper_out | :loop | :exit => {}
    }

    return none
  }

  @raise(Alarm { sensor, symptom: :unexpected })
  none
}

fn PaperPath.take_trailing_edge(edit self, sensor: Sensor) {
  for index in 0..@sheets.size {
    if not @sheets[index].is_over(sensor) { continue }
    match @sheets[index].depart(sensor, @now) {
      some(:flipper_in) => @flipper = :outward
      some(_) => {}
      none => @raise(Alarm { sensor, symptom: :short })
    }
  }
}

fn PaperPath.raise(edit self, alarm: Alarm) {
  @alarms.push(alarm)
  @stopped = printer.all_sections
}

// Forgets the oldest sheet if it's now in the output tray, and says whether it was.
pub fn PaperPath.take_delivered(edit self) -> Bool {
  oldest = @sheets.first() else return false
  if @is_jammed() or not oldest.is_delivered(@now) { return false }
  @sheets.remove(0)
  true
}

pub fn PaperPath.can_pick_up(self) -> Bool {
  if not @alarms.is_empty() { return false }
  newest = @sheets.last() else return true
  newest.picked_at < @now and is_on_beat(@paper, @now)
}

// Ends the tick, and returns the controls for the next millimeter.
pub fn PaperPath.advance(edit self, pickup: Bool) -> Controls {
  require not pickup or @can_pick_up()

  if @sheets.is_empty() { @now = 0 }
  if pickup { @sheets.push(Transit.new(@paper, @now)) }
  @now += 1
  wanted = if @sheets.is_empty() { printer.no_sections } else { printer.all_sections }
  Controls { running: wanted.without(@stopped), pickup, gate: @gate, flipper: @flipper }
}
