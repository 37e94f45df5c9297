// A second fault strikes a run-out, and the printer jams after all.

import paperpath { Alarm, Counts, Jam, Sheet }
import ../simulator { Fault, Printed }
import ./audit { falsehoods }
import ./bench { Bench, expect_jam_at, finish_after }
import ./timings { a4_beat }

// The first pickup fails, and a second fault strikes this many ticks after it.
fn jam_in_run_out(first: Fault, delay: Int, second: Fault) -> Jam {
  var bench = Bench.unattended(:a4, [2])
  bench.machine.inject(first)
  bench.run_to_mark(delay)
  bench.machine.inject(second)
  jam = bench.run_to_jam()
  expect jam.remove.size == 1 and bench.machine.pickups == 1
  expect falsehoods(jam, bench.machine, bench.wanted) == []
  finish_after(edit bench, jam)
  jam
}

fn alarms_in_run_out(first: Fault, delay: Int, second: Fault) -> List<Text> {
  jam_in_run_out(first, delay, second).alarms.map(alarm => "{alarm.sensor} {alarm.symptom}")
}

test alarms_in_run_out {
  :double_feed(0), 100, :blind_sensor(:feed)        => ["feed short"]
  :double_feed(0), 100, :blocked_sensor(:feed)      => ["feed overlong"]
  :double_feed(0), 100, :blocked_sensor(:loop)      => ["loop unexpected"]
  :double_feed(0), 100, :stuck_gate                 => ["exit late"]
  :double_feed(0), 100, :blind_sensor(:bin)         => ["bin late"]
  :double_feed(0), 100, :flicker(:bin)              => ["bin unexpected"]
  :double_feed(0), 500, :flicker(:thickness)        => ["thickness unexpected"]
  :double_feed(90), 800, :slip(:exit, 9)            => ["fuser overlong"]
  :slip(:feed, 50), 900, :slip(:exit, 9)            => ["fuser overlong"]
  :misfeed, 100, :flicker(:bin)                     => ["bin unexpected"]
  :misfeed, 100, :flicker(:thickness)               => ["thickness unexpected"]

  // The paper wasn't late at all.
  :blind_sensor(:feed), 100, :stuck_diverter        => ["registration unexpected"]

  // These sensors still report at the end.
  :double_feed(0), 100, :blocked_sensor(:thickness) => ["thickness overlong"]
  :double_feed(0), 1040, :blocked_sensor(:exit)     => ["exit overlong"]
  :double_feed(90), 1040, :flicker(:bin)            => ["exit overlong"]
}

test "a pair that stalls as it enters the engine jams, and gets one line" {
  var bench = Bench.unattended(:a4, [2])
  bench.machine.inject(:double_feed(0))
  bench.machine.inject(:stall(:engine))
  jam = bench.run_to_jam()
  expect jam.text() == """
    Jam: late pulse at the registration sensor.
    Open and empty: feed, engine.
    Remove sheet 1 of document 0 (blank): feed, engine.
    """

  finish_after(edit bench, jam)
  expect bench.machine.bin == []
}

test "a sheet that stalls as it's run out is listed with its front" {
  var bench = Bench.unattended(:a4, [2])
  bench.inject_at_tick(700, :flicker(:thickness))
  bench.inject_at_tick(900, :stall(:engine))
  jam = expect_jam_at(edit bench, 1092)
  expect jam.text() == """
    Jam: overlong pulse at the registration sensor.
    Open and empty: feed, engine.
    Remove sheet 1 of document 0 (page 1): feed, engine.
    """

  finish_after(edit bench, jam)
  expect bench.machine.ticks == 4400 and bench.machine.bin == []
  expect bench.driver.counts() == Counts { double_feeds: 1 }
}

test "a pair that a stuck gate sends into the flipper is listed on both sides of the gate" {
  var bench = Bench.unattended(:a4, [2])
  bench.machine.inject(:double_feed(0))
  bench.inject_at_tick(605, :stuck_gate)
  jam = expect_jam_at(edit bench, 1265)
  expect jam.text() == """
    Jam: late pulse at the exit sensor.
    Open and empty: engine, flipper, exit.
    Remove sheet 1 of document 0 (blank): engine, flipper, exit.
    """

  finish_after(edit bench, jam)
  expect bench.machine.ticks == 4573 and bench.machine.bin == []
}

test "a pair that a stuck diverter sends to the output tray is stray paper" {
  var bench = Bench.unattended(:a4, [4])
  bench.machine.inject(:stuck_diverter)
  bench.inject_at_pickup(2, :double_feed(0))
  while bench.machine.output.size < 3 { expect bench.tick() is :busy | :stopping }
  expect bench.tick() == :jammed

  jam = bench.run_to_jam()
  expect jam.alarms == [Alarm { sensor: :tray, symptom: :unexpected }]
  expect jam.stray?.last_confirmed == Sheet { document: 0, number: 1, has_back: true }
  expect falsehoods(jam, bench.machine, bench.wanted) == []
  finish_after(edit bench, jam)
}

test "a pair that lands in the output tray unreported is warned of all the same" {
  var bench = Bench.unattended(:a4, [2])
  for fault in [Fault.double_feed(0), Fault.stuck_diverter, Fault.blind_sensor(:tray)] {
    bench.machine.inject(fault)
  }

  jam = bench.run_to_jam()
  expect bench.machine.output.size == 2
  expect jam.text() == """
    Jam: late pulse at the bin sensor.
    Open and empty: exit.
    Remove sheet 1 of document 0 (blank): exit, or on top of the output tray. It may be in the bin, where it can stay.
    Stray paper may be on top of the output tray. Take off any that you find, but leave earlier jobs.
    """

  finish_after(edit bench, jam)
}

// A long search found this. The list was right, but the simulator's operator left the sheet there.
test "a late sheet that's run out to the output tray for a later misfeed is warned of" {
  var bench = Bench.unattended(:a4, [2])
  bench.machine.inject(:slip(:feed, a4_beat))
  bench.inject_at_pickup(2, :misfeed)
  bench.machine.inject(:stuck_diverter)
  bench.machine.inject(:blind_sensor(:tray))
  jam = bench.run_to_jam()
  expect bench.machine.output == [Printed {}] and jam.stray is not none
  finish_after(edit bench, jam)
}

test "a sensor that reports at the end of a wait for paper is a jam" {
  var bench = Bench.unattended(:a4, [4])
  bench.inject_at_pickup(2, :misfeed)
  while bench.tick() == :busy {}

  // It's ignored at first, since the feed has stopped.
  bench.machine.inject(:blocked_sensor(:thickness))
  jam = bench.run_to_jam()
  expect jam.alarms == [Alarm { sensor: :thickness, symptom: :overlong }]
  expect jam.remove.size == 1 and jam.delivered_sheets == 1 and bench.machine.pickups == 2
  finish_after(edit bench, jam)
}

test "a sheet that follows a pair into the bin is printed again" {
  var bench = Bench.unattended(:a4, [2])
  bench.machine.inject(:double_feed(0))
  bench.run_to_mark(900)
  bench.machine.inject(:stuck_diverter)
  while bench.machine.bin.size < 3 { expect bench.tick() == :busy }
  expect bench.tick() == :jammed

  jam = bench.run_to_jam()
  expect jam.alarms == [Alarm { sensor: :bin, symptom: :unexpected }] and jam.delivered_sheets == 0
  expect jam.remove.map(listed => (listed.sheet.number, listed.may_be_in_bin)) == [(1, true)]
  expect jam.remove[0].printed.map(page => page.number) == [1, 2]
  finish_after(edit bench, jam)
  expect bench.machine.bin == [Printed {}, Printed {}] + bench.wanted
}
