// A program that restarts in the middle of a job makes a new driver, which knows nothing of the
// paper in the path.

import paperpath { Driver }
import ../printer { Paper, Printer }
import ../simulator { Printed }
import ./audit { label }
import ./bench { Bench, finish_after }

// By the last of these, the path has been full for a whole beat.
type Mark = Int where 1 <= it <= 4000

// Replaces the driver once the first sheet of a long job has moved this far.
fn take_over(paper: Paper, mark: Int, is_unattended: Bool = false) -> Bench {
  var bench = Bench.new(paper, [20])
  bench.run_to_mark(mark)
  bench.driver = Driver.new(paper, is_unattended: is_unattended)
  bench
}

test "a new driver names every section in which it sees paper" {
  var bench = take_over(:a4, 2402)
  expect bench.run_to_jam().sections_to_open() == [:feed, :engine, :flipper, :loop]
}

test "a new driver doesn't swing the gate on a sheet that's leaving" {
  var bench = take_over(:a4, 2402)
  _ = bench.run_to_jam()
  expect bench.machine.mistakes == []
}

test "a new driver harms nothing, and its lists alone clear the path" (paper: Paper, mark: Mark) {
  set_time_limit(120s)
  var bench = take_over(paper, mark, is_unattended: each(false, true))

  // A sheet that's landing at that very tick is stray paper to the new driver.
  is_landing = bench.reading().has(:tray)
  earlier = copy bench.machine.output[..bench.machine.output.size - Int(is_landing)]
  _ = bench.driver.submit(1)
  expect bench.run_until_idle()
  expect bench.machine.mistakes == []
  expect bench.machine.sheets_in_path() == []
  expect bench.machine.output == earlier + [Printed { front: label(0, 1) }]
}

test "a sheet that a new driver sees land is taken off as stray paper" {
  var bench = Bench.new(:a4, [2])
  bench.run_to_mark(each(2700, 2782))
  bench.machine.inject(:blind_sensor(:exit))
  bench.driver = Driver.new(:a4)
  _ = bench.driver.submit(2)
  finish_after(edit bench, bench.run_to_jam())
}

// This is why README.md has steps for a restart.
test "a sheet that has landed unconfirmed when the program restarts is on no list" {
  var bench = Bench.new(:a4, [2])
  bench.run_to_mark(2790)
  expect bench.driver.delivered_sheets() == 0
  bench.driver = Driver.new(:a4)
  _ = bench.driver.submit(2)
  expect bench.run() == :idle and bench.machine.output == bench.wanted + bench.wanted
}
