// The faults that get past a run-out, which README.md gives among its limits.

import paperpath { Counts }
import ../simulator { Fault, Printed }
import ./bench { Bench, expect_to_finish, finish_after }

test "a job can end idle with a blank sheet stuck short of the feed sensor" {
  var bench = Bench.unattended(:a4, [2])
  bench.machine.inject(:stall(:feed))
  expect_to_finish(edit bench)
  expect bench.machine.sheets_in_path().map(lying => lying.printed) == [Printed {}]
  expect bench.driver.counts() == Counts { misfeeds: 1 }
}

test "later pickups run into a sheet that's stuck short of the feed sensor" {
  var bench = Bench.unattended(:a4, [2])
  bench.run_to_mark(30)
  bench.machine.inject(:stall(:feed))
  jam = bench.run_to_jam()
  expect bench.machine.sheets_in_path().size == 3
  expect jam.remove.size == 1 and jam.sections_to_open() == [:feed]
  finish_after(edit bench, jam)
}

// A long search came upon this.
test "a faked landing in the bin hides a pair that has gone to the output tray unreported" {
  var bench = Bench.unattended(:legal, [2]), healthy = Bench.unattended(:legal, [2])
  healthy.machine.inject(:double_feed(0))
  for fault in [Fault.double_feed(0), Fault.stuck_diverter, Fault.blind_sensor(:tray)] {
    bench.machine.inject(fault)
  }

  // No driver could tell this from a run-out that went well.
  while healthy.machine.pickups < 2 {
    if not bench.machine.output.is_empty() { bench.machine.inject(:flicker(:bin)) }
    expect bench.reading() == healthy.reading()
    expect bench.tick() == healthy.tick()
  }

  bench.machine.repair()
  expect bench.run() == :idle
  expect bench.machine.output == [Printed {}, Printed {}] + bench.wanted
}
