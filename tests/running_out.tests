// An unattended driver runs misfeeds and double feeds out to the bin. These are the ticket's cases.

import paperpath { Alarm, Counts, Sheet }
import ../printer { Paper, Section }
import ../simulator { Fault, Printed }
import ./audit { falsehoods }
import ./bench { Bench, expect_jam_at, expect_to_finish, finish_after }

const blank_pair: List<Printed> = [Printed {}, Printed {}]

test "a double feed waits for the sheets ahead, and then goes blank to the bin" {
  var bench = Bench.unattended(:a4, [8])
  bench.inject_at_pickup(4, :double_feed(each(0, 9, 60)))
  while bench.tick() == :busy {}
  while bench.driver.delivered_sheets() < 3 {
    expect not bench.machine.controls.running.has(:feed)
    expect bench.tick() == :stopping
  }

  expect_to_finish(edit bench)
  expect bench.machine.pickups == 5 and bench.machine.bin == blank_pair
  expect bench.driver.counts() == Counts { double_feeds: 1 }
}

test "the same double feed jams a driver that isn't unattended" {
  var bench = Bench.new(:a4, [8])
  bench.inject_at_pickup(4, :double_feed(each(0, 9, 60)))
  jam = bench.run_to_jam()
  expect jam.alarms == [Alarm { sensor: :thickness, symptom: :double_feed }]
  expect jam.delivered_sheets == 3 and jam.remove.size == 1
  finish_after(edit bench, jam)
  expect bench.machine.bin == [] and bench.driver.counts() == Counts {}
}

test "the longest overhang is run out if no sheet is ahead of it" {
  var bench = Bench.unattended(each(Paper.all), [4])
  bench.machine.inject(:double_feed(90))
  expect_to_finish(edit bench)
  expect bench.machine.bin == blank_pair
}

test "a pair that's in the way of the sheets ahead jams as it does for any driver" {
  var bench = Bench.unattended(:a4, [8]), attended = Bench.new(:a4, [8])
  bench.inject_at_pickup(4, :double_feed(90))
  attended.inject_at_pickup(4, :double_feed(90))
  jam = bench.run_to_jam()
  expect jam == attended.run_to_jam() and bench.machine.ticks == attended.machine.ticks
  expect jam.remove.map(listed => listed.sheet.number) == [1, 2, 3, 4]
  finish_after(edit bench, jam)
  expect bench.machine.bin == [] and bench.driver.counts() == Counts {}
}

fn misfeeding(times: Int) -> Bench {
  var bench = Bench.unattended(:a4, [2])
  for _ in 0..times { bench.machine.inject(:misfeed) }
  bench
}

test "a sheet is printed at its third pickup" {
  var bench = misfeeding(2)
  expect_to_finish(edit bench)
  expect bench.machine.bin == [] and bench.driver.counts() == Counts { misfeeds: 2 }

  // The pulse is late after 68 ticks. The feed stops for one, and then runs as an empty run does.
  expect bench.pickup_times == [505, 505 + 574, 505 + 2 * 574]
}

test "a third misfeed jams" {
  var bench = misfeeding(3)
  jam = bench.run_to_jam()
  expect bench.machine.pickups == 3 and bench.driver.counts() == Counts { misfeeds: 2 }
  expect jam.text() == """
    Jam: late pulse at the feed sensor.
    Open and empty: feed.
    Remove sheet 1 of document 0 (blank): feed.
    """

  finish_after(edit bench, jam)
  expect bench.driver.counts() == Counts { misfeeds: 2 }
}

test "a sheet that slips as it's picked up goes blank to the bin" {
  var bench = Bench.unattended(:a4, [2])
  bench.machine.inject(:slip(:feed, each(9, 100, 513)))
  expect_to_finish(edit bench)
  expect bench.machine.bin == [Printed {}] and bench.driver.counts() == Counts { misfeeds: 1 }
}

test "a pair that stalls as it enters the engine jams, and gets one line" {
  var bench = Bench.unattended(:a4, [2])
  bench.machine.inject(:double_feed(0))
  bench.machine.inject(:stall(:engine))
  jam = bench.run_to_jam()
  expect jam.text() == """
    Jam: late pulse at the registration sensor.
    Open and empty: feed, engine.
    Remove sheet 1 of document 0 (blank): feed, engine.
    """

  finish_after(edit bench, jam)
  expect bench.machine.bin == []
}

test "a pair that a stuck diverter sends to the output tray is stray paper" {
  var bench = Bench.unattended(:a4, [4])
  bench.machine.inject(:stuck_diverter)
  bench.inject_at_pickup(2, :double_feed(0))
  while bench.machine.output.size < 3 { expect bench.tick() is :busy | :stopping }
  expect bench.tick() == :jammed

  jam = bench.run_to_jam()
  expect jam.alarms == [Alarm { sensor: :tray, symptom: :unexpected }]
  expect jam.stray?.last_confirmed == Sheet { document: 0, number: 1, has_back: true }
  expect falsehoods(jam, bench.machine, bench.wanted) == []
  finish_after(edit bench, jam)
}

test "a sheet that follows the pair into the bin is printed again" {
  var bench = Bench.unattended(:a4, [2])
  bench.machine.inject(:double_feed(0))
  bench.run_to_mark(900)
  bench.machine.inject(:stuck_diverter)
  while bench.machine.bin.size < 3 { expect bench.tick() == :busy }
  expect bench.tick() == :jammed

  jam = bench.run_to_jam()
  expect jam.alarms == [Alarm { sensor: :bin, symptom: :unexpected }] and jam.delivered_sheets == 0
  expect jam.remove.map(listed => (listed.sheet.number, listed.may_be_in_bin)) == [(1, true)]
  expect jam.remove[0].printed.map(page => page.number) == [1, 2]
  finish_after(edit bench, jam)
  expect bench.machine.bin == blank_pair + bench.wanted
}

test "a sheet that stalls as it's run out is listed with its front" {
  var bench = Bench.unattended(:a4, [2])
  bench.inject_at_tick(700, :flicker(:thickness))
  bench.inject_at_tick(900, :stall(:engine))
  jam = expect_jam_at(edit bench, 1092)
  expect jam.text() == """
    Jam: overlong pulse at the registration sensor.
    Open and empty: feed, engine.
    Remove sheet 1 of document 0 (page 1): feed, engine.
    """

  finish_after(edit bench, jam)
  expect bench.machine.ticks == 4400 and bench.machine.bin == []
  expect bench.driver.counts() == Counts { double_feeds: 1 }
}

test "a pair that a stuck gate sends into the flipper is listed on both sides of the gate" {
  var bench = Bench.unattended(:a4, [2])
  bench.machine.inject(:double_feed(0))
  bench.inject_at_tick(605, :stuck_gate)
  jam = expect_jam_at(edit bench, 1265)
  expect jam.text() == """
    Jam: late pulse at the exit sensor.
    Open and empty: engine, flipper, exit.
    Remove sheet 1 of document 0 (blank): engine, flipper, exit.
    """

  finish_after(edit bench, jam)
  expect bench.machine.ticks == 4573 and bench.machine.bin == []
}

test "running out the longest pair takes a fixed time on each paper" {
  (paper, end) = each((Paper.a4, 4446), (Paper.letter, 4392), (Paper.legal, 4623))
  var bench = Bench.unattended(paper, [2])
  bench.machine.inject(:double_feed(90))
  expect_to_finish(edit bench)
  expect bench.machine.ticks == end and bench.machine.bin == blank_pair
}
