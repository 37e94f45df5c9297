// The fuser sensor is only 15 mm before the gate, so a late edge there mustn't hold up the gate.

import paperpath { Alarm }
import ../printer { Paper }
import ../simulator { Printed }
import ./bench { Bench, expect_to_finish, finish_after }

fn Bench.silence_fuser(edit self, from_tick: Int, ticks: Int) {
  @run_for(from_tick - @machine.ticks)
  @machine.inject(:blind_sensor(:fuser))
  @run_for(ticks)
  @machine.repair()
}

test "a back that the fuser sensor shows up to 8 ticks late is delivered on time" {
  (pages, end) = each((2, 3308), (20, 9554))
  var bench = Bench.new(:a4, [pages])
  bench.silence_fuser(2825, each(5..=8))
  expect_to_finish(edit bench)
  expect bench.machine.ticks == end
}

test "a back that the fuser sensor shows 9 ticks late is stopped unharmed" {
  var bench = Bench.new(:a4, [2])
  bench.silence_fuser(2825, 9)
  expect bench.driver.jam()?.alarms == [Alarm { sensor: :fuser, symptom: :late }]
  expect bench.machine.ticks == 2834
  finish_after(edit bench, bench.run_to_jam())
}

test "a front that the fuser sensor shows late is flipped, though the sheet before it left" {
  // This is the first front to follow a back.
  (paper, tick) = each((Paper.a4, 3172), (Paper.letter, 3136), (Paper.legal, 3290))
  var bench = Bench.new(paper, [8])
  bench.silence_fuser(tick, each(5..=8))
  expect_to_finish(edit bench)
}

test "a pair that the fuser sensor shows late is run out" {
  var bench = Bench.unattended(:a4, [2])
  bench.machine.inject(:double_feed(0))
  bench.silence_fuser(1091, each(6..=8))
  expect_to_finish(edit bench)
  expect bench.machine.ticks == 4356 and bench.machine.bin == [Printed {}, Printed {}]
}

test "a sheet that really is 8 mm late at the fuser sensor is delivered 8 ticks later" {
  var bench = Bench.new(:a4, [2])
  bench.run_for(2800)
  bench.machine.inject(:slip(:engine, 8))
  expect_to_finish(edit bench)
  expect bench.machine.ticks == 3316
}
