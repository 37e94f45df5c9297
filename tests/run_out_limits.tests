// What else can happen before, during and after a run-out.

import paperpath { Alarm, Counts, Jam }
import ../printer { Paper, Printer, Sensors }
import ../simulator { Fault, Overhang, Printed, Simulator }
import ./audit { falsehoods, label }
import ./bench { Bench, expect_to_finish, finish_after }

type Pickup = Int where 1 <= it <= 6

test "paper is run out alone, and nothing else happens meanwhile" (
  paper: Paper,
  overhang: Overhang,
  pickup: Pickup,
  seed: Int,
) {
  set_time_limit(120s)
  var bench = Bench.unattended(paper, [3, 4, 4])
  bench.machine.wear_out(seed)

  // A longer overhang can be in the way of the sheets ahead.
  fault: Fault = each(
    Fault.double_feed(if pickup == 1 { overhang } else { overhang % 71 }),
    Fault.slip(:feed, 9 + overhang),
  )
  while bench.machine.pickups < pickup - 1 { _ = bench.tick() }
  if pickup > 1 { bench.run_for(200) }
  bench.machine.inject(fault)
  while bench.driver.counts() == Counts {} { expect bench.tick() is :busy | :stopping }
  while bench.machine.bin.is_empty() {
    expect bench.machine.sheets_in_path().map(lying => lying.pickup) == [pickup - 1]
    expect bench.machine.pickups == pickup and bench.driver.delivered_sheets() == pickup - 1
    expect bench.tick() == :busy
  }

  expect_to_finish(edit bench)
  expect bench.machine.bin.all(sheet => sheet == Printed {}) and bench.machine.pickups == 7
}

test "each sheet gets three pickups of its own, and three more after a resume" {
  var bench = Bench.unattended(:a4, [4])
  bench.machine.inject(:misfeed)
  bench.machine.inject(:double_feed(5))

  // The third pickup is the first sheet's last, and the second sheet fails with that in the path.
  bench.inject_at_pickup(4, :double_feed(0))
  for _ in 0..2 { bench.machine.inject(:misfeed) }
  expect bench.run_to_jam().delivered_sheets == 1 and bench.machine.pickups == 6

  bench.resume()
  for _ in 0..2 { bench.machine.inject(:misfeed) }
  expect_to_finish(edit bench)
  expect bench.driver.counts() == Counts { misfeeds: 4, double_feeds: 2 }
}

test "a pair that comes late is run out as one misfeed" {
  var bench = Bench.unattended(:a4, [2])
  bench.machine.inject(:double_feed(each(0, 1, 90)))
  bench.machine.inject(:slip(:feed, 100))
  expect_to_finish(edit bench)
  expect bench.machine.bin.size == 2 and bench.driver.counts() == Counts { misfeeds: 1 }
}

test "a sheet that's falsely reported as a double feed is printed again, even if it has its front" {
  mark = each(60, 189, 190, 191, 356)
  var bench = Bench.new(:a4, [3], image_limit: each(2, 4), is_unattended: true)
  bench.run_to_mark(mark)
  bench.machine.inject(:flicker(:thickness))
  expect_to_finish(edit bench)
  expect bench.machine.bin == [Printed { front: if mark > 190 { label(0, 1) } else { none } }]
}

test "a run-out that took the last paper is finished before the driver asks for more" {
  var bench = Bench.unattended(:a4, [2])
  bench.machine = Simulator.new(:a4, 2)
  bench.machine.inject(:double_feed(0))
  expect bench.run() == :out_of_paper and bench.machine.bin.size == 2
  bench.machine.load_paper(1)
  expect_to_finish(edit bench)
}

test "nothing is run out after another alarm" {
  var bench = Bench.unattended(:a4, [8])
  bench.inject_at_pickup(4, :double_feed(0))
  while bench.tick() == :busy {}
  bench.machine.inject(each(Fault.stall(:loop), Fault.blind_sensor(:tray), Fault.flicker(:bin)))
  finish_after(edit bench, bench.run_to_jam())
  expect bench.machine.bin == [] and bench.driver.counts() == Counts {}
}

// The first pickup fails, and a second fault strikes this many ticks after it.
fn jam_in_run_out(first: Fault, delay: Int, second: Fault) -> Jam {
  var bench = Bench.unattended(:a4, [2])
  bench.machine.inject(first)
  bench.run_to_mark(delay)
  bench.machine.inject(second)
  jam = bench.run_to_jam()
  expect jam.remove.size == 1 and bench.machine.pickups == 1
  expect falsehoods(jam, bench.machine, bench.wanted) == []
  finish_after(edit bench, jam)
  jam
}

fn alarms_in_run_out(first: Fault, delay: Int, second: Fault) -> List<Text> {
  jam_in_run_out(first, delay, second).alarms.map(alarm => "{alarm.sensor} {alarm.symptom}")
}

test alarms_in_run_out {
  :double_feed(0), 100, :blind_sensor(:feed)        => ["feed short"]
  :double_feed(0), 100, :blocked_sensor(:feed)      => ["feed overlong"]
  :double_feed(0), 100, :blocked_sensor(:loop)      => ["loop unexpected"]
  :double_feed(0), 100, :stuck_gate                 => ["exit late"]
  :double_feed(0), 100, :blind_sensor(:bin)         => ["bin late"]
  :double_feed(0), 100, :flicker(:bin)              => ["bin unexpected"]
  :double_feed(0), 500, :flicker(:thickness)        => ["thickness unexpected"]
  :double_feed(90), 800, :slip(:exit, 9)            => ["fuser overlong"]
  :slip(:feed, 50), 900, :slip(:exit, 9)            => ["fuser overlong"]
  :misfeed, 100, :flicker(:bin)                     => ["bin unexpected"]
  :misfeed, 100, :flicker(:thickness)               => ["thickness unexpected"]

  // The paper wasn't late at all.
  :blind_sensor(:feed), 100, :stuck_diverter        => ["registration unexpected"]

  // These sensors still report at the end.
  :double_feed(0), 100, :blocked_sensor(:thickness) => ["thickness overlong"]
  :double_feed(0), 1040, :blocked_sensor(:exit)     => ["exit overlong"]
  :double_feed(90), 1040, :flicker(:bin)            => ["exit overlong"]
}

test "a pair that lands in the output tray unreported is warned of all the same" {
  var bench = Bench.unattended(:a4, [2])
  for fault in [Fault.double_feed(0), Fault.stuck_diverter, Fault.blind_sensor(:tray)] {
    bench.machine.inject(fault)
  }

  jam = bench.run_to_jam()
  expect bench.machine.output.size == 2
  expect jam.text() == """
    Jam: late pulse at the bin sensor.
    Open and empty: exit.
    Remove sheet 1 of document 0 (blank): exit, or on top of the output tray. It may be in the bin, where it can stay.
    Stray paper may be on top of the output tray. Take off any that you find, but leave earlier jobs.
    """

  finish_after(edit bench, jam)
}

test "a sensor that reports at the end of a wait for paper is a jam" {
  var bench = Bench.unattended(:a4, [4])
  bench.inject_at_pickup(2, :misfeed)
  while bench.tick() == :busy {}

  // It's ignored at first, since the feed has stopped.
  bench.machine.inject(:blocked_sensor(:thickness))
  jam = bench.run_to_jam()
  expect jam.alarms == [Alarm { sensor: :thickness, symptom: :overlong }]
  expect jam.remove.size == 1 and jam.delivered_sheets == 1 and bench.machine.pickups == 2
  finish_after(edit bench, jam)
}

// These two are among the limits in README.md.
test "a job can end idle with a blank sheet stuck short of the feed sensor" {
  var bench = Bench.unattended(:a4, [2])
  bench.machine.inject(:stall(:feed))
  expect_to_finish(edit bench)
  expect bench.machine.sheets_in_path().map(lying => lying.printed) == [Printed {}]
  expect bench.driver.counts() == Counts { misfeeds: 1 }
}

test "later pickups run into a sheet that's stuck short of the feed sensor" {
  var bench = Bench.unattended(:a4, [2])
  bench.run_to_mark(30)
  bench.machine.inject(:stall(:feed))
  jam = bench.run_to_jam()
  expect bench.machine.sheets_in_path().size == 3
  expect jam.remove.size == 1 and jam.sections_to_open() == [:feed]
  finish_after(edit bench, jam)
}

// A long search found this. The list was right, but the simulator's operator left the sheet there.
test "a sheet that's run out for a later misfeed is warned of too" {
  var bench = Bench.unattended(:a4, [2])
  bench.machine.inject(:slip(:feed, 694))
  bench.inject_at_pickup(2, :misfeed)
  bench.machine.inject(:stuck_diverter)
  bench.machine.inject(:blind_sensor(:tray))
  jam = bench.run_to_jam()
  expect bench.machine.output == [Printed {}] and jam.stray is not none
  finish_after(edit bench, jam)
}

// This is one of the limits in README.md, and a long search came upon it.
test "a faked landing in the bin hides a pair that has gone to the output tray unreported" {
  var bench = Bench.unattended(:legal, [2]), healthy = Bench.unattended(:legal, [2])
  healthy.machine.inject(:double_feed(0))
  for fault in [Fault.double_feed(0), Fault.stuck_diverter, Fault.blind_sensor(:tray)] {
    bench.machine.inject(fault)
  }

  // No driver could tell this from a run-out that went well.
  while healthy.machine.pickups < 2 {
    if not bench.machine.output.is_empty() { bench.machine.inject(:flicker(:bin)) }
    expect bench.reading() == healthy.reading()
    expect bench.tick() == healthy.tick()
  }

  bench.machine.repair()
  expect bench.run() == :idle
  expect bench.machine.output == [Printed {}, Printed {}] + bench.wanted
}
