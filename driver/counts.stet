// The trouble that an unattended driver has dealt with by itself, since it was made.

import ../printer { Sensor }

const sensor_count = Sensor.all.size

pub data Counts {
  // How many run-outs have begun for each cause.
  misfeeds: Size = 0,
  double_feeds: Size = 0,
  // How many flickers each sensor has had ignored, in the order of `Sensor.all`.
  flickers: [Size; sensor_count] = [0; sensor_count],
}

pub fn Counts.flickers_at(self, sensor: Sensor) -> Size { @flickers[Int(sensor)] }
