// Times one sheet from sensor to sensor.
//
// The sensors are far apart, so between them a sheet's position is reckoned from the last edge of
// it that was seen. Each edge has to come within `tolerance` of that reckoning, and also keep the
// sheet inside its booking.

import ../printer { Paper, Sensor }
import ./route { Checkpoint }
import ./timetable { max_ahead, max_behind }

// How far a sheet may slip between two edges. It also allows for sheets that are cut unevenly.
pub const tolerance = 8

// How long the exit runs after a sheet has cleared its sensor, before the sheet counts as
// delivered. A sensor that drops out a little early can't then confirm a sheet that's still there.
pub const run_out = 20

pub type Symptom =
  | late        // A sheet didn't reach the sensor in time.
  | overlong    // A sheet covered the sensor for too long.
  | short       // A sheet uncovered the sensor too soon.
  | unexpected  // Something covered the sensor when no sheet was due.

pub data Alarm { sensor: Sensor, symptom: Symptom }

const checkpoint_count = Checkpoint.all.size

pub type Transit {
  pub readonly paper: Paper,
  pub readonly picked_at: Size,
  // How many checkpoints the leading edge has reached, and how many the trailing edge has cleared.
  reached: Size = 0,
  cleared: Size = 0,
  // How far behind its timetable the sheet was at the last edge.
  drift: Int = 0,
  // The age by which the next edge has to come. It's kept so that a quiet tick costs one test.
  deadline: Int,
}
  claim @cleared <= @reached <= checkpoint_count

  // A sheet that's still being timed is never reckoned to be outside its booking.
  claim -max_ahead <= @drift <= max_behind

pub fn Transit.new(paper: Paper, now: Size) -> Transit {
  Transit { paper, picked_at: now, deadline: Checkpoint.feed.arrival(paper) + tolerance }
}

pub fn Transit.has_reached(self, checkpoint: Checkpoint) -> Bool { Int(checkpoint) < @reached }
pub fn Transit.has_cleared(self, checkpoint: Checkpoint) -> Bool { Int(checkpoint) < @cleared }

pub fn Transit.is_over(self, sensor: Sensor) -> Bool {
  Checkpoint.all[@cleared..@reached].any(checkpoint => checkpoint.sensor == sensor)
}

// A sensor has just been covered. Returns the checkpoint, if that's this sheet arriving on time.
pub fn Transit.arrive(edit self, sensor: Sensor, now: Size) -> Checkpoint? {
  checkpoint = try Checkpoint.all.get(@reached)
  if checkpoint.sensor != sensor { return none }
  @drift = try @drift_if_on_time(checkpoint.arrival(@paper), now)
  @reached += 1
  @deadline = @next_deadline()
  checkpoint
}

// A sensor has just been uncovered. Returns the checkpoint, if that's this sheet leaving on time.
pub fn Transit.depart(edit self, sensor: Sensor, now: Size) -> Checkpoint? {
  if @cleared == @reached { return none }
  checkpoint = Checkpoint.all[@cleared]
  if checkpoint.sensor != sensor { return none }
  @drift = try @drift_if_on_time(checkpoint.departure(@paper), now)
  @cleared += 1
  @deadline = @next_deadline()
  checkpoint
}

fn Transit.drift_if_on_time(self, mark: Int, now: Size) -> Int? {
  drift = now - @picked_at - mark
  is_on_time = (drift - @drift).abs() <= tolerance and -max_ahead <= drift <= max_behind
  if is_on_time { drift } else { none }
}

// The next edge that's due: its mark, and the alarm if it doesn't come.
fn Transit.next_edge(self) -> (Int, Alarm)? {
  var next: (Int, Alarm)? = none
  if Checkpoint.all.get(@reached) is some(ahead) {
    next = (ahead.arrival(@paper), Alarm { sensor: ahead.sensor, symptom: :late })
  }

  if @cleared < @reached {
    over = Checkpoint.all[@cleared]
    mark = over.departure(@paper)
    if next is some((arrival, _)) and arrival < mark { return next }
    next = (mark, Alarm { sensor: over.sensor, symptom: :overlong })
  }

  next
}

fn Transit.next_deadline(self) -> Int {
  (mark, _) = @next_edge() else return Checkpoint.exit.departure(@paper) + @drift + run_out
  mark + min(@drift + tolerance, max_behind)
}

// Ask once this tick's edges have been taken in.
pub fn Transit.overdue(self, now: Size) -> Alarm? {
  if now - @picked_at < @deadline { return none }
  (_, alarm) = try @next_edge()
  alarm
}

pub fn Transit.is_delivered(self, now: Size) -> Bool {
  @has_cleared(:exit) and now - @picked_at >= @deadline
}
