// A printer has to report each sensor with no delay. These show what README.md says a delay costs.

import paperpath { Renderer, Status }
import ../printer { Controls, Paper, Printer, Sensors }
import ./bench { Bench }

// Passes every call on to the printer, but gives each reading some ticks late.
type Lagging { readings: Deque<Sensors> }

Lagging is Printer {
  forward has_paper, print

  fn covered(self) -> Sensors { @readings[0] }

  fn drive(edit self, controls: Controls) {
    Printer.drive(controls)
    @readings.push_back(Printer.covered())
    _ = @readings.pop_front()
  }
}

// Runs until the driver has finished or needs help.
fn Bench.run_with_delay(edit self, ticks: Int) -> Status {
  var lagging = Lagging { readings: Deque() }
  for _ in 0..=ticks { lagging.readings.push_back(printer.no_sensors) }
  with Printer = edit @machine, Renderer = edit @renderer {
    with Printer = edit lagging {
      loop {
        status = @driver.tick()
        if status is not :busy | :stopping { return status }
      }
    }
  }
}

// How many of 600 five-sheet jobs jam on a worn printer.
fn worn_jams(delay: Int) -> Int {
  var jams = 0
  for paper in Paper.all {
    for seed in 0..200 {
      var bench = Bench.new(paper, [10])
      bench.machine.wear_out(seed)
      if bench.run_with_delay(delay) == :jammed { jams += 1 }
      expect bench.machine.mistakes == []
    }
  }

  jams
}

test "any delay makes a worn printer jam now and then, though it harms no sheet" {
  set_time_limit(120s)
  (delay, jams) = each((0, 0), (1, 7), (4, 257))
  expect worn_jams(delay) == jams
}

test "a delay of five ticks jams even a new printer" {
  var bench = Bench.new(each(Paper.all), [2])
  delay = each(4, 5)
  expect bench.run_with_delay(delay) == if delay < 5 { :idle } else { :jammed }
}
