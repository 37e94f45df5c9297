// The output tray isn't the driver's alone: it can hold an earlier driver's job, and people take
// finished documents out of it.

import paperpath { Driver }
import ../driver/route { Checkpoint }
import ../printer { Paper }
import ../simulator { Fault, Printed }
import ./audit { label }
import ./bench { Bench, expect_to_finish }

// Prints a one-page document, which lands unconfirmed and so is printed again.
fn Bench.print_through_jam_at_exit(edit self) {
  _ = @driver.submit(1)
  @run_to_mark(2600)
  @machine.inject(:blocked_sensor(:exit))
  @follow(@run_to_jam())
  expect @run() == :idle
}

test "clearing a jam leaves an earlier driver's documents in the tray" {
  var bench = Bench.new(:a4, [6])
  expect_to_finish(edit bench)
  bench.driver = Driver.new(:a4)
  bench.print_through_jam_at_exit()
  expect bench.machine.output == bench.wanted + [Printed { front: label(0, 1) }]
}

test "clearing a jam takes the listed sheet out of a tray that was emptied earlier" {
  var bench = Bench.new(:a4, [6])
  expect_to_finish(edit bench)
  bench.machine.trim_output(0)
  bench.print_through_jam_at_exit()
  expect bench.machine.output == [Printed { front: label(1, 1) }]
}

test "two sheets that land as one are taken out as one" {
  var bench = Bench.new(:a4, [])
  bench.machine.inject(:blind_sensor(:thickness))
  bench.machine.inject(:double_feed(0))
  bench.print_through_jam_at_exit()
  expect bench.machine.output == [Printed { front: label(0, 1) }]
}

// The jam comes as the second sheet leaves: before it lands, before it's confirmed, or just after.
test "each sheet is handed over once, whatever the tray held and whenever it was emptied" {
  set_time_limit(120s)
  paper = each(Paper.all)
  var bench = Bench.new(paper, each([], [1], [4, 3])), collected = List<Printed>()
  expect_to_finish(edit bench)
  (bench.driver, bench.page_counts) = (Driver.new(paper), [])
  bench.submit(5)
  bench.run_to_mark(Checkpoint.exit.departure(paper) + 100)
  if each(false, true) {
    collected = bench.machine.output
    bench.machine.trim_output(0)
  }

  second_pickup = bench.pickup_times[bench.pickup_times.size - 2]
  lands_at = second_pickup + Checkpoint.exit.departure(paper)
  bench.run_for(lands_at + each(-30, -1, 0, 19, 20) - bench.machine.ticks)
  bench.machine.inject(each(Fault.blocked_sensor(:exit), Fault.flicker(:feed)))
  bench.follow(bench.run_to_jam())
  expect bench.run() == :idle
  expect collected + bench.machine.output == bench.wanted
}
