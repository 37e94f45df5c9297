// The list after a jam, resuming, and the empty run that follows.

import paperpath
import ../printer { Paper }
import ./bench { Bench, expect_to_finish, finish_after }
import ./timings { a4_landing }

test "the list says which sheets to remove, what's on them and where they are" {
  var bench = Bench.new(:a4, [3, 8])
  bench.run_to_mark(2200)
  bench.machine.inject(:stall(:loop))
  jam = bench.run_to_jam()
  expect jam.delivered_sheets == 1
  expect jam.text() == """
    Jam: overlong pulse at the loop sensor.
    Open and empty: engine, flipper, loop.
    Remove sheet 2 of document 0 (page 3): loop.
    Remove sheet 1 of document 1 (page 1): flipper, loop.
    Remove sheet 2 of document 1 (page 3): engine.
    """
}

test "only the sheets that weren't delivered are printed again" {
  var bench = Bench.new(:a4, [3, 4])
  bench.run_to_mark(2200)
  bench.machine.inject(:stall(:loop))
  bench.machine.clear_jam(bench.run_to_jam())
  bench.renderer.rendered.clear()
  bench.resume()
  expect_to_finish(edit bench)
  expect bench.renderer.rendered.map(page => (page.document, page.number))
    == [(0, 3), (1, 1), (1, 2), (1, 3), (1, 4)]
}

test "a misfeed lists one blank sheet, and wastes nothing that was printed" {
  var bench = Bench.new(:a4, [10])
  bench.run_to_mark(2000)
  bench.machine.inject(:misfeed)
  jam = bench.run_to_jam()
  expect jam.remove.map(listed => (listed.sheet.number, listed.printed.size)) == [(4, 0)]
  expect jam.sections_to_open() == [:feed]
  expect jam.text().ends_with("Remove sheet 4 of document 0 (blank): feed.")
  bench.resume()
  expect_to_finish(edit bench)
}

test "a sheet that lands in the tray unconfirmed is listed, and printed again" {
  var bench = Bench.new(:a4, [2])
  bench.run_to_mark(2600)
  bench.machine.inject(:blocked_sensor(:exit))
  jam = bench.run_to_jam()
  expect bench.machine.output.size == 1 and jam.delivered_sheets == 0
  expect jam.text().ends_with("(pages 1 and 2): engine, exit, or on top of the output tray.")
  finish_after(edit bench, jam)
}

test "a flicker just before a sheet leaves doesn't confirm it" {
  var bench = Bench.new(:a4, [2])
  bench.run_to_mark(a4_landing - 5)
  bench.machine.inject(:flicker(:exit))
  jam = bench.run_to_jam()
  expect bench.machine.output == [] and jam.delivered_sheets == 0 and jam.remove.size == 1
}

test "there's no list, and no resuming, until everything has stopped" {
  var bench = Bench.new(:a4, [10])
  bench.run_to_mark(2000)
  expect bench.driver.jam() is none
  expect bench.resume() fails :not_jammed
  bench.machine.inject(:misfeed)
  while bench.tick() == :busy {}
  expect bench.tick() == :stopping and bench.driver.jam() is none
  expect bench.resume() fails :not_jammed
}

test "a resume is refused with paper on a sensor, and keeps the list" {
  var bench = Bench.new(:a4, [2])
  bench.machine.inject(:stall(:exit))
  jam = bench.run_to_jam()
  expect bench.resume() fails :paper_at(:fuser)
  expect bench.driver.jam() == jam
}

test "a document that's submitted during a jam waits its turn" {
  var bench = Bench.new(:letter, [5])
  bench.machine.inject(:stall(:flipper))
  jam = bench.run_to_jam()
  bench.submit(2)
  finish_after(edit bench, jam)
}

// Stops the printer with one sheet at this mark, by a flicker of a sensor that it isn't over.
fn jam_with_sheet_at(paper: Paper, mark: Int) -> Bench {
  var bench = Bench.new(paper, [2])
  bench.run_to_mark(mark)
  bench.machine.inject(:flicker(if mark < 1000 { :loop } else { :feed }))
  _ = bench.run_to_jam()
  bench
}

test "a sheet that's left in the path is found before anything is picked up" {
  var bench = jam_with_sheet_at(each(Paper.all), 3 + 47 * each(0..57))
  paper_left = bench.machine.paper_left
  covered = bench.reading()
  if covered != printer.no_sensors {
    expect bench.resume() fails :paper_at(_)
    return
  }

  bench.resume()
  jam = bench.run_to_jam()
  expect jam.alarms.map(alarm => alarm.symptom) == [:unexpected]
  expect bench.machine.paper_left == paper_left and bench.machine.output == []
  finish_after(edit bench, jam)
}

test "the empty run lets nothing through the gate, even past blind sensors" {
  var bench = jam_with_sheet_at(:a4, 2280)
  bench.resume()
  bench.machine.inject(:blind_sensor(:fuser))
  bench.machine.inject(:blind_sensor(:exit))
  _ = bench.run_to_jam()
  expect bench.machine.output == []
}

test "a refused resume or page count says why in words" {
  expect "{paperpath.CannotResume.not_jammed}" == "the printer isn't stopped by a jam"
  expect "{paperpath.CannotResume.paper_at(:loop)}" == "there's still paper at the loop sensor"
  expect "{paperpath.BadPageCount { pages: 0 }}" == "a document can't have 0 pages"
}
