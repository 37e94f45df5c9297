// An unattended driver runs misfeeds and double feeds out to the bin. These test when it does, and
// what comes of it. run_out_jams.tests has the run-outs that go wrong.

import paperpath { Alarm, Counts }
import ../printer { Paper }
import ../simulator { Fault, Overhang, Printed, Simulator }
import ./audit { label }
import ./bench { Bench, expect_to_finish, finish_after }
import ./timings { empty_run_ticks }

const blank_pair: List<Printed> = [Printed {}, Printed {}]

test "a double feed waits for the sheets ahead, and then goes blank to the bin" {
  var bench = Bench.unattended(:a4, [8])
  bench.inject_at_pickup(4, :double_feed(each(0, 9, 60)))
  while bench.tick() == :busy {}
  while bench.driver.delivered_sheets() < 3 {
    expect not bench.machine.controls.running.has(:feed)
    expect bench.tick() == :stopping
  }

  expect_to_finish(edit bench)
  expect bench.machine.pickups == 5 and bench.machine.bin == blank_pair
  expect bench.driver.counts() == Counts { double_feeds: 1 }
}

test "a double feed isn't run out by a driver that isn't unattended" {
  var bench = Bench.new(:a4, [8])
  bench.inject_at_pickup(4, :double_feed(each(0, 9, 60)))
  jam = bench.run_to_jam()
  expect jam.alarms == [Alarm { sensor: :thickness, symptom: :double_feed }]
  expect jam.delivered_sheets == 3 and jam.remove.size == 1
  finish_after(edit bench, jam)
  expect bench.machine.bin == [] and bench.driver.counts() == Counts {}
}

test "the longest overhang is run out if no sheet is ahead of it" {
  var bench = Bench.unattended(each(Paper.all), [4])
  bench.machine.inject(:double_feed(90))
  expect_to_finish(edit bench)
  expect bench.machine.bin == blank_pair
}

test "a pair that's in the way of the sheets ahead jams as it does for any driver" {
  var bench = Bench.unattended(:a4, [8]), attended = Bench.new(:a4, [8])
  bench.inject_at_pickup(4, :double_feed(90))
  attended.inject_at_pickup(4, :double_feed(90))
  jam = bench.run_to_jam()
  expect jam == attended.run_to_jam() and bench.machine.ticks == attended.machine.ticks
  expect jam.remove.map(listed => listed.sheet.number) == [1, 2, 3, 4]
  finish_after(edit bench, jam)
  expect bench.machine.bin == [] and bench.driver.counts() == Counts {}
}

fn misfeeding(times: Int) -> Bench {
  var bench = Bench.unattended(:a4, [2])
  for _ in 0..times { bench.machine.inject(:misfeed) }
  bench
}

test "a sheet is printed at its third pickup" {
  var bench = misfeeding(2)
  expect_to_finish(edit bench)
  expect bench.machine.bin == [] and bench.driver.counts() == Counts { misfeeds: 2 }

  // The pulse is late after 68 ticks. The feed stops for one, and then runs as an empty run does.
  expect bench.pickup_times == [empty_run_ticks, empty_run_ticks + 574, empty_run_ticks + 2 * 574]
}

test "a third misfeed jams" {
  var bench = misfeeding(3)
  jam = bench.run_to_jam()
  expect bench.machine.pickups == 3 and bench.driver.counts() == Counts { misfeeds: 2 }
  expect jam.text() == """
    Jam: late pulse at the feed sensor.
    Open and empty: feed.
    Remove sheet 1 of document 0 (blank): feed.
    """

  finish_after(edit bench, jam)
  expect bench.driver.counts() == Counts { misfeeds: 2 }
}

test "a sheet that slips as it's picked up goes blank to the bin" {
  var bench = Bench.unattended(:a4, [2])
  bench.machine.inject(:slip(:feed, each(9, 100, 513)))
  expect_to_finish(edit bench)
  expect bench.machine.bin == [Printed {}] and bench.driver.counts() == Counts { misfeeds: 1 }
}

test "running out the longest pair takes a fixed time on each paper" {
  (paper, end) = each((Paper.a4, 4446), (Paper.letter, 4392), (Paper.legal, 4623))
  var bench = Bench.unattended(paper, [2])
  bench.machine.inject(:double_feed(90))
  expect_to_finish(edit bench)
  expect bench.machine.ticks == end and bench.machine.bin == blank_pair
}

type Pickup = Int where 1 <= it <= 6

test "paper is run out alone, and nothing else happens meanwhile" (
  paper: Paper,
  overhang: Overhang,
  pickup: Pickup,
  seed: Int,
) {
  set_time_limit(120s)
  var bench = Bench.unattended(paper, [3, 4, 4])
  bench.machine.wear_out(seed)

  // A longer overhang can be in the way of the sheets ahead.
  fault: Fault = each(
    Fault.double_feed(if pickup == 1 { overhang } else { overhang % 71 }),
    Fault.slip(:feed, 9 + overhang),
  )
  while bench.machine.pickups < pickup - 1 { _ = bench.tick() }
  if pickup > 1 { bench.run_for(200) }
  bench.machine.inject(fault)
  while bench.driver.counts() == Counts {} { expect bench.tick() is :busy | :stopping }
  while bench.machine.bin.is_empty() {
    expect bench.machine.sheets_in_path().map(lying => lying.pickup) == [pickup - 1]
    expect bench.machine.pickups == pickup and bench.driver.delivered_sheets() == pickup - 1
    expect bench.tick() == :busy
  }

  expect_to_finish(edit bench)
  expect bench.machine.bin.all(sheet => sheet == Printed {}) and bench.machine.pickups == 7
}

test "each sheet gets three pickups of its own, and three more after a resume" {
  var bench = Bench.unattended(:a4, [4])
  bench.machine.inject(:misfeed)
  bench.machine.inject(:double_feed(5))

  // The third pickup is the first sheet's last, and the second sheet fails with that in the path.
  bench.inject_at_pickup(4, :double_feed(0))
  for _ in 0..2 { bench.machine.inject(:misfeed) }
  expect bench.run_to_jam().delivered_sheets == 1 and bench.machine.pickups == 6

  bench.resume()
  for _ in 0..2 { bench.machine.inject(:misfeed) }
  expect_to_finish(edit bench)
  expect bench.driver.counts() == Counts { misfeeds: 4, double_feeds: 2 }
}

test "a pair that comes late is run out as one misfeed" {
  var bench = Bench.unattended(:a4, [2])
  bench.machine.inject(:double_feed(each(0, 1, 90)))
  bench.machine.inject(:slip(:feed, 100))
  expect_to_finish(edit bench)
  expect bench.machine.bin.size == 2 and bench.driver.counts() == Counts { misfeeds: 1 }
}

test "a sheet that's falsely reported as a double feed is printed again, even if it has its front" {
  mark = each(60, 189, 190, 191, 356)
  var bench = Bench.new(:a4, [3], image_limit: each(2, 4), is_unattended: true)
  bench.run_to_mark(mark)
  bench.machine.inject(:flicker(:thickness))
  expect_to_finish(edit bench)
  expect bench.machine.bin == [Printed { front: if mark > 190 { label(0, 1) } else { none } }]
}

test "a run-out that took the last paper is finished before the driver asks for more" {
  var bench = Bench.unattended(:a4, [2])
  bench.machine = Simulator.new(:a4, 2)
  bench.machine.inject(:double_feed(0))
  expect bench.run() == :out_of_paper and bench.machine.bin.size == 2
  bench.machine.load_paper(1)
  expect_to_finish(edit bench)
}

test "nothing is run out after another alarm" {
  var bench = Bench.unattended(:a4, [8])
  bench.inject_at_pickup(4, :double_feed(0))
  while bench.tick() == :busy {}
  bench.machine.inject(each(Fault.stall(:loop), Fault.blind_sensor(:tray), Fault.flicker(:bin)))
  finish_after(edit bench, bench.run_to_jam())
  expect bench.machine.bin == [] and bench.driver.counts() == Counts {}
}
