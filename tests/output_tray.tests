// The output tray isn't the driver's alone: it can hold an earlier driver's job, and people take
// finished documents out of it.

import paperpath { Driver }
import ../simulator { Printed }
import ./audit { label }
import ./bench { Bench }

// Prints a one-page document, which lands unconfirmed and so is printed again.
fn Bench.print_through_jam_at_exit(edit self) {
  _ = @driver.submit(1)
  @run_to_mark(2600)
  @printer.inject(:blocked_sensor(:exit))
  @printer.clear_jam(@run_to_jam())
  @resume()
  expect @run() == :idle
}

test "clearing a jam leaves an earlier driver's documents in the tray" {
  var bench = Bench.new(:a4, [6])
  bench.expect_to_finish()
  bench.driver = Driver.new(:a4)
  bench.print_through_jam_at_exit()
  expect bench.printer.output == bench.wanted + [Printed { front: label(0, 1) }]
}

test "clearing a jam takes the listed sheet out of a tray that was emptied earlier" {
  var bench = Bench.new(:a4, [6])
  bench.expect_to_finish()
  bench.printer.trim_output(0)
  bench.print_through_jam_at_exit()
  expect bench.printer.output == [Printed { front: label(1, 1) }]
}
