// The route that every sheet takes. A place on it is a *mark*: how far the rollers have moved the
// sheet since its pickup. A sheet with a blank back goes round too, or it would overtake the
// others.

import ../printer { Paper, Section, Sensor }

pub table Leg | section: Section {
  feed        | :feed
  front_pass  | :engine
  flip        | :flipper
  loop        | :loop
  back_pass   | :engine
  exit        | :exit
}

pub const gate_mark = Section.feed.length + Section.engine.length

// The mark at which a sheet's leading edge starts this leg.
pub fn Leg.start(self, paper: Paper) -> Int {
  loop_start = reversal_mark(paper) + Sensor.flipper.offset
  match self {
    :feed => 0
    :front_pass => Section.feed.length
    :flip => gate_mark
    :loop => loop_start
    :back_pass => loop_start + Section.loop.length
    :exit => loop_start + Section.loop.length + Section.engine.length
  }
}

// The mark at which a sheet's trailing edge has left this leg.
pub fn Leg.end(self, paper: Paper) -> Int {
  left_by_nose = if self == :flip { Leg.loop.start(paper) } else { @start(paper) + @section.length }
  left_by_nose + paper.length
}

// Whether a sheet at this mark has a part in this section. It's in the exit until it's delivered.
pub spec fn lies_in(paper: Paper, mark: Int, section: Section) -> Bool {
  any leg: Leg {
    leg.section == section and leg.start(paper) < mark and (mark < leg.end(paper) or leg == :exit)
  }
}

// Whether a sheet at this mark is on this millimeter of the path. It takes up the whole flipper.
pub spec fn covers(paper: Paper, mark: Int, section: Section, offset: Int) -> Bool {
  1 <= offset <= section.length and any leg: Leg {
    leg.section == section
      and if leg == :flip {
        leg.start(paper) < mark < leg.end(paper)
      } else {
        mark - paper.length < leg.start(paper) + offset <= mark
      }
  }
}

// The flipper reverses as soon as a sheet's trailing edge has cleared its sensor.
pub fn reversal_mark(paper: Paper) -> Int { gate_mark + Sensor.flipper.offset + paper.length }

// Each time that a sheet passes a sensor, in order.
pub table Checkpoint | leg: Leg    | sensor: Sensor {
  feed               | :feed       | :feed
  front_registration | :front_pass | :registration
  front_fuser        | :front_pass | :fuser
  flipper_in         | :flip       | :flipper
  flipper_out        | :flip       | :flipper
  loop               | :loop       | :loop
  back_registration  | :back_pass  | :registration
  back_fuser         | :back_pass  | :fuser
  exit               | :exit       | :exit
}

// The mark at which a sheet covers the sensor.
pub fn Checkpoint.arrival(self, paper: Paper) -> Size {
  if self == :flipper_out { reversal_mark(paper) + 1 } else { @leg.start(paper) + @sensor.offset }
}

// The mark at which it uncovers the sensor again.
pub fn Checkpoint.departure(self, paper: Paper) -> Size { @arrival(paper) + paper.length }

// The marks at which sheets are timed agree with where the sensors are.
pub proof fn pulses_match_the_route(paper: Paper, checkpoint: Checkpoint) {
  spec sensor = checkpoint.sensor
  claim every mark in checkpoint.arrival(paper)..checkpoint.departure(paper) {
    covers(paper, mark, sensor.section, sensor.offset)
  }

  claim sensor == :flipper
    or (not covers(paper, checkpoint.arrival(paper) - 1, sensor.section, sensor.offset)
      and not covers(paper, checkpoint.departure(paper), sensor.section, sensor.offset))
}
