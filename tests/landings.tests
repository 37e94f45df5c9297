// What lands in the output tray, and what the driver makes of it.

import paperpath { Alarm, Driver, Jam, Sheet, StrayPaper }
import random
import ../driver/route { Checkpoint }
import ../printer { Paper }
import ../simulator { Printed }
import ./bench { Bench, expect_to_finish, finish_after }
import ./timings { a4_landing }

// The first sheet stalls 20 mm before it would land, and the exit sensor then fakes its leaving.
fn stall_behind_blind_exit(pages: Int) -> Bench {
  var bench = Bench.new(:a4, [pages])
  bench.run_to_mark(a4_landing - 20)
  bench.machine.inject(:stall(:exit))
  bench.run_for(20)
  bench.machine.inject(:blind_sensor(:exit))
  bench
}

fn listed_sheets(jam: Jam) -> List<Int> { jam.remove.map(listed => listed.sheet.number) }

test "a sheet that stalls in the exit just as that sensor goes blind isn't confirmed" {
  pages = each(2, 4)
  var bench = stall_behind_blind_exit(pages)
  jam = bench.run_to_jam()
  expect jam.alarms == [Alarm { sensor: :tray, symptom: :late }]
  expect jam.delivered_sheets == 0 and bench.driver.finished_documents() == 0
  expect listed_sheets(jam) == [1, 2][..pages / 2]
  finish_after(edit bench, jam)
}

test "whatever the exit sensor shows, each confirmed sheet is in the tray" (
  paper: Paper,
  seed: Int,
) {
  set_time_limit(120s)
  var rng = random.new(seed), bench = Bench.new(paper, [3, 2])
  if rng.chance(0.5) { bench.machine.wear_out(seed) }

  // One of the sheets is held up shortly before it lands, and the sensor fails about when it's due.
  sheet = rng.below(3)
  while bench.pickup_times.size <= sheet { _ = bench.tick() }
  lands_at = bench.pickup_times[sheet] + Checkpoint.exit.departure(paper)
  bench.run_for(lands_at - rng.between(10, 200) - bench.machine.ticks)
  bench.machine.inject(if rng.chance(0.3) { :stall(:exit) } else { :slip(:exit, rng.below(40)) })
  bench.run_for(lands_at + rng.between(-10, 16) - bench.machine.ticks)
  bench.machine.inject(if rng.chance(0.8) { :blind_sensor(:exit) } else { :flicker(:exit) })

  while bench.attend_and_tick() != :idle {
    expect bench.driver.delivered_sheets() <= bench.machine.output.size
  }

  expect_to_finish(edit bench)
}

test "a sheet is confirmed 20 ticks after it lands" {
  var bench = Bench.new(:a4, [2])
  while bench.machine.output.is_empty() { _ = bench.tick() }
  bench.run_for(20)
  expect bench.driver.delivered_sheets() == 0
  expect bench.tick() == :idle
}

test "a sheet that lands with the tray sensor silent is listed, and printed again" {
  var bench = Bench.new(:a4, [2])
  bench.machine.inject(:blind_sensor(:tray))
  jam = bench.run_to_jam()
  expect bench.machine.output.size == 1 and jam.delivered_sheets == 0
  expect jam.text() == """
    Jam: late pulse at the tray sensor.
    Open and empty: exit.
    Remove sheet 1 of document 0 (pages 1 and 2): exit, or on top of the output tray.
    """

  finish_after(edit bench, jam)
}

test "a sheet that the empty run pushes out past a blind sensor isn't handed over twice" {
  var bench = Bench.new(:a4, [2])
  bench.run_to_mark(2700)
  bench.machine.inject(:blind_sensor(:exit))
  _ = bench.run_to_jam()

  // The operator neither takes the sheet out nor mends the sensor.
  bench.resume()
  while bench.machine.output.is_empty() { expect bench.tick() == :busy }
  expect bench.tick() == :jammed and bench.machine.pickups == 1
  jam = bench.run_to_jam()
  expect jam.stray == StrayPaper { last_confirmed: none }
  expect jam.text() == """
    Jam: unexpected pulse at the tray sensor.
    Open and empty: exit.
    Stray paper may be on top of the output tray. Take off any that you find, but leave earlier jobs.
    """

  finish_after(edit bench, jam)
}

test "a false landing stops everything, and the sheet on top of the tray stays" {
  var bench = Bench.new(:a4, [8])
  while bench.driver.delivered_sheets() < 2 { _ = bench.tick() }
  bench.run_for(99)
  bench.machine.inject(:flicker(:tray))
  expect bench.tick() == :jammed

  jam = bench.run_to_jam()
  expect jam.stray
    == StrayPaper { last_confirmed: Sheet { document: 0, number: 2, has_back: true } }
  expect listed_sheets(jam) == [3, 4]
  expect jam.text().ends_with("above sheet 2 of document 0, which has to stay.")
  bench.machine.clear_jam(jam)
  expect bench.machine.output == bench.wanted[..2]
  bench.resume()
  expect_to_finish(edit bench)
}

test "the sheet to stay is still named after its document has finished, and after a resume" {
  var bench = Bench.new(:a4, [2, 3])
  expect_to_finish(edit bench)
  for _ in 0..2 {
    bench.machine.inject(:flicker(:tray))
    jam = bench.run_to_jam()
    expect jam.stray?.last_confirmed == Sheet { document: 1, number: 2, has_back: false }
    finish_after(edit bench, jam)
  }
}

test "a sheet that's confirmed as it lands isn't taken for stray paper" {
  var bench = Bench.new(:a4, [2])
  bench.run_to_mark(a4_landing - 20)
  bench.machine.inject(:slip(:exit, 20))
  bench.run_for(20)
  bench.machine.inject(:blind_sensor(:exit))
  while bench.machine.output.is_empty() { _ = bench.tick() }
  expect bench.tick() == :idle
  bench.machine.inject(:flicker(:tray))
  finish_after(edit bench, bench.run_to_jam())
}

test "a tray sensor that's stuck on gives one warning, and jams again after a resume" {
  var bench = Bench.new(:a4, [2])
  bench.machine.inject(:blocked_sensor(:tray))
  bench.run_for(10)
  expect bench.run_to_jam().alarms == [Alarm { sensor: :tray, symptom: :unexpected }]
  bench.resume()
  expect bench.tick() == :jammed
  finish_after(edit bench, bench.run_to_jam())
}

test "a landing is warned of even when the exit has stopped already" {
  var bench = Bench.new(:a4, [2])
  bench.machine.inject(:stall(:exit))
  expect bench.run_to_jam().stray is none
  bench.machine.inject(:flicker(:tray))
  expect bench.run_to_jam().stray is not none
}

test "paper that's left in the path never ends up in a document" (paper: Paper, seed: Int) {
  set_time_limit(120s)
  var rng = random.new(seed), bench = Bench.new(paper, []), collected = List<Printed>()
  if rng.chance(0.5) { bench.machine.wear_out(seed) }
  if rng.chance(0.5) {
    // The tray starts with an earlier driver's job.
    bench.submit(1)
    expect_to_finish(edit bench)
    (bench.driver, bench.page_counts) = (Driver.new(paper), [])
  }

  // The exit sensor goes blind under one of the sheets, and isn't mended at that jam.
  bench.submit(5)
  pickup = bench.pickup_times.size + rng.below(3)
  while bench.pickup_times.size <= pickup { _ = bench.tick() }
  lands_at = bench.pickup_times[pickup] + Checkpoint.exit.departure(paper)
  bench.run_for(lands_at - rng.between(10, 400) - bench.machine.ticks)
  bench.machine.inject(:blind_sensor(:exit))

  // An empty list tells the simulator that the sheets are left in, so that it doesn't blame the
  // driver for shutting the gate on one that no sensor shows.
  bench.machine.clear_jam(Jam { ..bench.run_to_jam(), alarms: [], remove: [] })
  bench.machine.inject(:blind_sensor(:exit))
  if rng.chance(0.3) {
    collected = bench.machine.output
    bench.machine.trim_output(0)
  }

  bench.resume_with_least_effort()
  expect bench.run_attended_by((edit attended, jam) => {
    attended.machine.clear_jam(jam)
    attended.resume_with_least_effort()
  })

  expect collected + bench.machine.output == bench.wanted
  expect bench.machine.mistakes == []
}
