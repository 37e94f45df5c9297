// A program that restarts in the middle of a job makes a new driver, which knows nothing of the
// paper in the path.

import paperpath { Driver }
import ../printer { Paper }
import ./bench { Bench }

// Replaces the driver once the first sheet of a long job has moved this far.
fn take_over(paper: Paper, mark: Int) -> Bench {
  var bench = Bench.new(paper, [20])
  bench.run_to_mark(mark)
  bench.driver = Driver.new(paper)
  bench
}

test "a new driver names every section in which it sees paper" {
  var bench = take_over(:a4, 2402)
  expect bench.run_to_jam().sections_to_open() == [:feed, :engine, :flipper, :loop]
}

test "a new driver doesn't swing the gate on a sheet that's leaving" {
  var bench = take_over(:a4, 2402)
  _ = bench.run_to_jam()
  expect bench.printer.mistakes == []
}
