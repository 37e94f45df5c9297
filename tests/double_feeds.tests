// Two sheets that are picked up as one.

import paperpath { Sheet }
import ../printer { Paper }
import ../simulator { Overhang }
import ./audit
import ./bench { Bench }

test "a double feed jams with nothing printed on it, however little it overhangs" {
  var bench = Bench.new(:a4, [2])
  bench.printer.inject(:double_feed(each(0, 8, 9, 90)))
  jam = bench.run_to_jam()
  expect jam.delivered_sheets == 0
  expect jam.remove.map(listed => (listed.sheet, listed.printed.size))
    == [(Sheet { document: 0, number: 1, has_back: true }, 0)]
  expect bench.printer.sheets_in_path().map(lying => audit.labels(lying.printed).size) == [0]
  bench.finish_after(jam)
}

test "the sheets ahead of a double feed finish" {
  var bench = Bench.new(:a4, [8])
  bench.run_to_mark(3 * 694 - 4)
  bench.printer.inject(:double_feed(0))

  // The pair reaches the feed sensor 60 mm after its pickup.
  bench.run_for(4 + 60)
  while bench.driver.delivered_sheets() < 3 { expect bench.tick() == :stopping }
  expect bench.tick() == :jammed

  jam = bench.run_to_jam()
  expect jam.sections_to_open() == [:feed]
  expect jam.remove.map(listed => (listed.sheet.number, listed.printed.size)) == [(4, 0)]
  bench.finish_after(jam)
}

type Pickup = Int where 0 <= it < 6

test "no double feed is printed on or delivered" (
  paper: Paper,
  overhang: Overhang,
  pickup: Pickup,
  seed: Int,
) {
  set_time_limit(120s)
  var bench = Bench.new(paper, [3, 4, 4])
  bench.printer.wear_out(seed)
  while bench.printer.pickups < pickup { _ = bench.tick() }
  bench.printer.inject(:double_feed(overhang))

  jam = bench.run_to_jam()
  expect audit.falsehoods(jam, bench.printer, bench.wanted) == []
  pair = bench.printer.sheets_in_path().filter(lying => lying.pickup == pickup)
  expect pair.map(lying => audit.labels(lying.printed).size) == [0]
  bench.finish_after(jam)
}
