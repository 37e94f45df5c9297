// Two sheets that are picked up as one.

import paperpath { Alarm, Sheet }
import ../printer { Paper }
import ../simulator { Overhang, Printed }
import ./audit { label }
import ./bench { Bench, finish_after }
import ./timings { a4_beat }

test "a double feed jams with nothing printed on it, however little it overhangs" {
  var bench = Bench.new(:a4, [2])
  bench.machine.inject(:double_feed(each(0, 8, 9, 90)))
  jam = bench.run_to_jam()
  expect jam.alarms == [Alarm { sensor: :thickness, symptom: :double_feed }]
  expect jam.delivered_sheets == 0
  expect jam.remove.map(listed => (listed.sheet, listed.printed.size))
    == [(Sheet { document: 0, number: 1, has_back: true }, 0)]
  expect bench.machine.sheets_in_path().map(lying => audit.labels(lying.printed).size) == [0]
  finish_after(edit bench, jam)
}

test "the sheets ahead of a double feed finish" {
  var bench = Bench.new(:a4, [8])
  bench.run_to_mark(3 * a4_beat - 4)
  bench.machine.inject(:double_feed(0))

  // The pair reaches the feed sensor 60 mm after its pickup.
  bench.run_for(4 + 60)
  while bench.driver.delivered_sheets() < 3 { expect bench.tick() == :stopping }
  expect bench.tick() == :jammed

  jam = bench.run_to_jam()
  expect jam.sections_to_open() == [:feed]
  expect jam.remove.map(listed => (listed.sheet.number, listed.printed.size)) == [(4, 0)]
  expect jam.text() == """
    Jam: double feed at the thickness sensor.
    Open and empty: feed.
    Remove sheet 4 of document 0 (blank): feed.
    """

  finish_after(edit bench, jam)
}

type Pickup = Int where 0 <= it < 6

test "no double feed is printed on or delivered" (
  paper: Paper,
  overhang: Overhang,
  pickup: Pickup,
  seed: Int,
) {
  set_time_limit(120s)
  var bench = Bench.new(paper, [3, 4, 4])
  bench.machine.wear_out(seed)
  while bench.machine.pickups < pickup { _ = bench.tick() }
  bench.machine.inject(:double_feed(overhang))

  jam = bench.run_to_jam()
  expect audit.falsehoods(jam, bench.machine, bench.wanted) == []
  pair = bench.machine.sheets_in_path().filter(lying => lying.pickup == pickup)
  expect pair.map(lying => audit.labels(lying.printed).size) == [0]
  finish_after(edit bench, jam)
}

test "a resume is refused while the thickness sensor reports" {
  var bench = Bench.new(:a4, [2])
  bench.machine.inject(:double_feed(0))
  jam = bench.run_to_jam()
  bench.machine.inject(:blind_sensor(:feed))
  expect bench.resume() fails :paper_at(:thickness)
  finish_after(edit bench, jam)
}

// The alarms and the pages on the sheet, after a false report in the one tick at this mark.
fn false_report_at(mark: Int) -> (List<Text>, Int) {
  var bench = Bench.new(:a4, [2])
  bench.run_to_mark(mark)
  bench.machine.inject(:flicker(:thickness))
  expect bench.tick() == :jammed
  jam = bench.run_to_jam()
  expect audit.falsehoods(jam, bench.machine, bench.wanted) == []
  finish_after(edit bench, jam)
  (jam.alarms.map(alarm => "{alarm.sensor} {alarm.symptom}"), jam.remove[0].printed.size)
}

// The sheet is over the sensor from mark 60 to mark 356, and is due for its front at 190.
test false_report_at {
  59  => (["thickness unexpected"], 0)
  60  => (["thickness double_feed"], 0)
  190 => (["thickness double_feed"], 0)
  191 => (["thickness double_feed"], 1)
  356 => (["thickness double_feed"], 1)
  357 => (["thickness unexpected"], 1)
}

fn unseen_double_feed(overhang: Overhang) -> Bench {
  var bench = Bench.new(:a4, [2])
  bench.machine.inject(:blind_sensor(:thickness))
  bench.machine.inject(:double_feed(overhang))
  bench
}

test "with the thickness sensor silent, timing catches an overhang of over 8 mm" {
  var bench = unseen_double_feed(each(9, 11, 90))
  jam = bench.run_to_jam()
  expect jam.alarms == [Alarm { sensor: :feed, symptom: :overlong }]
  expect audit.falsehoods(jam, bench.machine, bench.wanted) == []
  finish_after(edit bench, jam)
}

// This is one of the limits in README.md.
test "with the thickness sensor silent, an overhang of up to 8 mm can't be seen" {
  var bench = unseen_double_feed(each(0, 8))
  expect bench.run() == :idle
  expect bench.machine.output == [Printed { front: label(0, 1) }, Printed { back: label(0, 2) }]
}
