// Which sections an alarm stops, and which sheets are still delivered.

import ../printer { Section }
import ../simulator { Fault }
import ./bench { Bench, expect_to_finish }
import ./timings { a4_beat }

const everything: List<Section> = [:feed, :engine, :flipper, :loop, :exit]

// Prints a long document until its fourth sheet is about to be picked up. The first is then in the
// engine for its back, the second is in the loop, and the third is entering the flipper.
fn busy_bench() -> Bench {
  var bench = Bench.new(:a4, [20])
  bench.run_to_mark(3 * a4_beat - 4)
  bench
}

// The sections that stop first, and how many sheets are delivered in the end.
fn outcome(fault: Fault, delay: Int) -> (List<Section>, Int) {
  var bench = busy_bench()
  bench.run_for(delay)
  bench.machine.inject(fault)
  while bench.tick() == :busy {}
  stopped = printer.all_sections.without(bench.machine.controls.running)

  expect bench.run() == :jammed
  expect bench.machine.controls.running == printer.no_sections
  expect bench.machine.mistakes == []
  delivered = bench.driver.delivered_sheets()
  expect bench.machine.output == bench.wanted[..delivered]
  (stopped.list(), delivered)
}

test outcome {
  // The sheets ahead of a late pulse at the feed all finish.
  :misfeed, 0                 => ([:feed], 3)
  :stall(:feed), 0            => ([:feed], 3)

  // So do those ahead of a double feed that's reported before it nears the engine.
  :double_feed(40), 0         => ([:feed], 3)

  // After a late or an overlong pulse in the loop, the sheet that's leaving the engine finishes.
  :blind_sensor(:loop), 200   => ([:loop], 1)
  :blocked_sensor(:loop), 200 => ([:flipper, :loop], 1)
  :stall(:loop), 200          => ([:flipper, :loop], 1)

  // These hold the oldest sheet, so nothing is left that could be delivered in order.
  :double_feed(90), 0         => (everything, 0)
  :stall(:exit), 0            => (everything, 0)
  :stuck_gate, 0              => (everything, 0)

  // Nor does anything move after a pulse that no sheet accounts for.
  :flicker(:feed), 0          => (everything, 0)
}

test "a small slip stops nothing" {
  var bench = busy_bench()
  bench.machine.inject(:slip(each(Section.all), 8))
  expect_to_finish(edit bench)
}

test "no sheet is picked up once there's an alarm" {
  var bench = busy_bench()
  bench.machine.inject(:misfeed)
  paper_left = bench.machine.paper_left
  expect bench.run() == :jammed
  bench.run_for(3000)
  expect bench.machine.paper_left == paper_left and bench.tick() == :jammed
}

test "a slip that's large enough for the simulator to excuse raises an alarm" (seed: Int) {
  // Each section, and the last mark at which a sheet's leading edge is sure to be in it.
  (section, last_mark) = each(
    (Section.feed, 150),
    (Section.flipper, 915),
    (Section.loop, 1880),
    (Section.engine, 2330),
    (Section.exit, 2775),
  )

  var bench = Bench.new(:a4, [2])
  bench.machine.wear_out(seed)
  bench.run_to_mark(1 + seed.floor_mod(last_mark))
  bench.machine.inject(:slip(section, 11))
  expect bench.run() == :jammed
}

test "a sheet that has slipped unseen isn't torn when the section behind it stops" {
  var bench = Bench.new(:a4, [20])
  bench.run_to_mark(2000)
  bench.machine.inject(:slip(:engine, each(0, 4, 8)))

  // The first sheet is due to leave the loop at mark 2182, and the second is over its sensor.
  bench.run_for(each(175..205))
  bench.machine.inject(:blind_sensor(:loop))
  expect bench.run() == :jammed
  expect bench.machine.mistakes == []
}
