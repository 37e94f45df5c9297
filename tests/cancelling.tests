// A caller cancels a document, at each stage of a job.

import paperpath { CannotCancel, Counts, Page, Renderer }
import ../printer { Paper, Printer }
import ../simulator { Printed, Simulator }
import ./audit { label }
import ./bench { Bench, expect_jam_at, expect_to_finish, finish_after }

fn sheet_of(document: Int) -> Printed {
  Printed { front: label(document, 1), back: label(document, 2) }
}

fn finished_job(page_counts: [Int]) -> Bench {
  var bench = Bench.new(:a4, page_counts)
  expect_to_finish(edit bench)
  bench
}

fn Bench.expect_to_finish_without_document_1(edit self) {
  expect_to_finish(edit self)
  expect @machine.output == [sheet_of(0), sheet_of(2), Printed { front: label(2, 3) }]
  expect @machine.ticks == finished_job([2, 3]).machine.ticks
  expect @driver.delivered_sheets() == 3 and @driver.finished_documents() == 3
}

test "a document that's cancelled before the first tick is never rendered, and takes no time" {
  var bench = Bench.new(:a4, [2, 4, 3])
  bench.cancel(1)
  expect bench.cancel(1) fails :too_late
  bench.expect_to_finish_without_document_1()
  expect bench.renderer.rendered.all(page => page.document != 1)
  expect bench.driver.submit(1) == 3
}

test "a cancelled document's images are freed at once, and it counts as finished in its turn" {
  var bench = Bench.new(:a4, [2, 4, 3])
  bench.run_to_mark(100)
  expect bench.renderer.rendered.map(page => page.document) == [0, 0, 1, 1]
  expect bench.driver.images_held() == 4
  bench.cancel(1)
  expect bench.driver.images_held() == 2
  while bench.driver.delivered_sheets() == 0 {
    expect bench.driver.finished_documents() == 0
    expect bench.tick() == :busy
  }

  expect bench.driver.finished_documents() == 2
  bench.expect_to_finish_without_document_1()
}

// The tick on which each sheet is confirmed. One that's confirmed already gets this tick.
fn Bench.delivery_times(edit self) -> List<Int> {
  var times = List<Int>.filled(@driver.delivered_sheets(), @machine.ticks)
  while @driver.finished_documents() < @page_counts.size {
    expect @tick() is :busy | :idle
    times.grow_to(@driver.delivered_sheets(), @machine.ticks)
  }

  times
}

test "a refused cancel gives its reason, and changes nothing" {
  var bench = Bench.new(:a4, [2, 4, 3]), plain = Bench.new(:a4, [2, 4, 3])
  bench.run_to_mark(100)
  expect bench.cancel(0) fails :too_late
  expect bench.cancel(each(3, -1, Int.min_value(), Int.max_value())) fails :unknown
  expect bench.delivery_times() == plain.delivery_times()
  expect bench.pickup_times == plain.pickup_times
  expect_to_finish(edit bench)
  expect bench.machine.output.size == 5
  expect bench.cancel(2) fails :too_late
}

test "cancelling the only document leaves a printer with no paper idle" {
  var bench = Bench.new(:a4, [4])
  bench.machine = Simulator.new(:a4, 0)
  expect bench.run() == :out_of_paper
  bench.cancel(0)
  expect bench.driver.images_held() == 0
  expect bench.driver.finished_documents() == 1 and bench.driver.delivered_sheets() == 0
  expect bench.tick() == :idle
}

// Adds a byte on each tick, and puts the page's label in their place on the 500th.
type SlowLabeler { asked: List<(Page, Int)> = [] }

SlowLabeler is Renderer {
  fn render(edit self, page: Page, edit image: List<u8>) -> Bool {
    @asked.push((page, image.size))
    image.push('.')
    if image.size < 500 { return false }
    image = label(page.document, page.number)
    true
  }
}

test "a cancelled page that's half drawn is dropped, and the next begins on an empty image" {
  var bench = Bench.new(:a4, [2, 2]), renderer = SlowLabeler {}
  with Printer = edit bench.machine, Renderer = edit renderer {
    for _ in 0..100 { _ = bench.driver.tick() }
    bench.driver.cancel(0)
    while bench.driver.tick() == :busy {}
  }

  expect renderer.asked[99] == (Page { document: 0, number: 1 }, 99)
  expect renderer.asked[100] == (Page { document: 1, number: 1 }, 0)
  expect bench.machine.output == [sheet_of(1)]
}

test "a listed sheet's document can be cancelled only after the resume" {
  var bench = Bench.new(:a4, [2, 2, 2])
  bench.machine.inject(:stall(:engine))
  jam = bench.run_to_jam()
  expect jam.remove.map(listed => listed.sheet.document) == [0]
  expect bench.cancel(0) fails :too_late
  bench.cancel(2)
  expect bench.driver.jam() == jam
  bench.follow(jam)
  bench.cancel(0)
  expect_to_finish(edit bench)
  expect bench.machine.output == [sheet_of(1)]
}

test "paper that's being run out keeps its own document from being cancelled, and no other" {
  var bench = Bench.unattended(:a4, [2, 2])
  bench.machine.inject(:double_feed(0))
  while bench.driver.counts().double_feeds == 0 { _ = bench.tick() }
  bench.run_for(each(0, 400, 900))
  expect bench.machine.bin == []
  expect bench.cancel(0) fails :too_late
  bench.cancel(1)
  expect_to_finish(edit bench)
  expect bench.machine.output == [sheet_of(0)] and bench.machine.bin == [Printed {}, Printed {}]
}

test "a document can't be cancelled while its paper is waited for after a misfeed" {
  var bench = Bench.unattended(:a4, [2, 2])
  bench.machine.inject(:misfeed)
  bench.run_to_mark(1)
  while bench.machine.pickups == 1 {
    expect bench.cancel(0) fails :too_late
    _ = bench.tick()
  }

  expect_to_finish(edit bench)
}

test "a document that's partly in the output tray is finished, though the paper has run out" {
  var bench = Bench.new(:a4, [4, 2])
  bench.machine = Simulator.new(:a4, 1)
  expect bench.run() == :out_of_paper and bench.machine.output == [sheet_of(0)]
  expect bench.cancel(0) fails :too_late
  bench.machine.load_paper(2)
  expect_to_finish(edit bench)
}

test "a document whose second sheet has jammed can't be cancelled, and is finished" {
  var bench = Bench.new(:a4, [4, 2])
  bench.inject_at_pickup(2, :misfeed)
  bench.follow(bench.run_to_jam())
  expect bench.driver.delivered_sheets() == 1
  expect bench.cancel(0) fails :too_late
  expect_to_finish(edit bench)
}

// The first sheet's double feed uses up the paper, so its second pickup has to wait.
fn between_pickups() -> Bench {
  var bench = Bench.unattended(:a4, [2, 2])
  bench.machine = Simulator.new(:a4, 2)
  bench.machine.inject(:double_feed(0))
  expect bench.run() == :out_of_paper and bench.machine.bin.size == 2
  bench.machine.load_paper(9)
  for _ in 0..2 { bench.machine.inject(:misfeed) }
  bench
}

test "the sheet that takes a cancelled one's place gets three pickups of its own" {
  var bench = between_pickups()
  bench.cancel(0)
  expect_to_finish(edit bench)
  expect bench.machine.pickups == 1 + 3
  expect bench.driver.counts() == Counts { misfeeds: 2, double_feeds: 1 }
}

test "cancelling a later document gives a sheet no more pickups" {
  var bench = between_pickups()
  bench.cancel(1)
  expect bench.run() == :jammed and bench.machine.pickups == 3
}

test "a cancel works until the document's first pickup, and delays no sheet that's in the path" {
  set_time_limit(120s)
  (paper, image_limit) = (each(Paper.all), each(2, 4, 9))
  var plain = Bench.new(paper, [3, 4, 1, 2], image_limit)
  times = plain.delivery_times()
  for document, first_sheet in [0, 2, 4, 5] {
    pickup = plain.pickup_times[first_sheet]
    for ticks in [1, pickup - 400, pickup, pickup + 1, times[first_sheet]] {
      var bench = Bench.new(paper, [3, 4, 1, 2], image_limit)
      bench.run_for(ticks)
      (delivered, picked_up) = (bench.driver.delivered_sheets(), bench.machine.pickups)
      if ticks > pickup {
        expect bench.cancel(document) fails :too_late
      } else {
        bench.cancel(document)
      }

      expect bench.delivery_times()[delivered..picked_up] == times[delivered..picked_up]
      expect_to_finish(edit bench)
      expect bench.driver.images_held() == 0
    }
  }
}

test "while the path is stopping, only a document that has had no pickup can be cancelled" {
  var bench = Bench.new(:a4, [2, 2, 2])
  bench.inject_at_pickup(2, :misfeed)
  while bench.tick() == :busy {}
  expect bench.machine.ticks == 1268
  while bench.machine.ticks < 2000 { expect bench.tick() == :stopping }

  expect bench.cancel(1) fails :too_late
  expect bench.driver.images_held() == 4
  bench.cancel(2)
  expect bench.driver.images_held() == 3

  jam = expect_jam_at(edit bench, 3309)
  expect jam.remove.size == 1
  expect jam.text().ends_with("Remove sheet 1 of document 1 (blank): feed.")
  finish_after(edit bench, jam)
  expect bench.machine.ticks == 6617 and bench.machine.output == [sheet_of(0), sheet_of(1)]
  expect bench.driver.finished_documents() == 3
}

test "a refused cancel says why in words" {
  expect "{CannotCancel.unknown}" == "there's no document with that number"
  expect "{CannotCancel.too_late}" == "it's too late to cancel that document"
}
