// A healthy printer prints a job: its order, its speed and its images.

import paperpath
import ../printer { Paper, Printer }
import ../simulator { Printed, Simulator }
import ./audit { label }
import ./bench { Bench, expect_to_finish }
import ./timings { a4_beat }

test "documents come out in order, and each starts on its own sheet" {
  var bench = Bench.new(each(Paper.all), [3, 1, 2])
  expect_to_finish(edit bench)
  expect bench.machine.output == [
    Printed { front: label(0, 1), back: label(0, 2) },
    Printed { front: label(0, 3) },
    Printed { front: label(1, 1) },
    Printed { front: label(2, 1), back: label(2, 2) },
  ]
}

// Passes every call on to the printer, and keeps the images in the order that they're printed.
type Recorder { images: List<Text> = [] }

Recorder is Printer {
  forward covered, has_paper, drive

  fn print(edit self, image: [u8]) {
    @images.push(image.utf8_lossy())
    Printer.print(image)
  }
}

test "fronts and backs take turns, with three sheets between a front and its back" {
  var bench = Bench.new(:a4, [12]), recorder = Recorder {}
  with Printer = edit bench.machine, paperpath.Renderer = edit bench.renderer {
    with Printer = edit recorder {
      while bench.driver.tick() == :busy {}
    }
  }

  expect recorder.images.join(" ") == "0:1 0:3 0:5 0:2 0:7 0:4 0:9 0:6 0:11 0:8 0:10 0:12"
}

fn ticks_to_print(paper: Paper, sheets: Int, image_limit: Int) -> Int {
  var bench = Bench.new(paper, [2 * sheets], image_limit)
  expect_to_finish(edit bench)
  bench.machine.ticks
}

// These include the empty run.
test ticks_to_print {
  :a4, 1, 4     => 3308
  :letter, 1, 4 => 3272
  :legal, 1, 4  => 3426
}

test "with the default images, each further sheet takes one beat" {
  (paper, beat) = each((Paper.a4, a4_beat), (Paper.letter, 682), (Paper.legal, 1100))
  limit = paperpath.default_image_limit
  expect ticks_to_print(paper, 10, limit) - ticks_to_print(paper, 1, limit) == 9 * beat
}

test "fewer images slow the driver down, and it never holds more than it may" {
  limit = each(2, 3, 4, 9)
  var bench = Bench.new(:a4, [7, 8, 1, 4], limit), most = 0
  while bench.tick() == :busy { most = max(most, bench.driver.images_held()) }
  expect_to_finish(edit bench)
  expect most == limit and bench.driver.images_held() == 0
  expect (ticks_to_print(:a4, 8, limit) > ticks_to_print(:a4, 8, 4)) == (limit < 4)
}

test "a slow renderer delays sheets, and each page is rendered once" {
  var bench = Bench.new(:a4, [5, 4])
  bench.renderer.ticks_per_page = each(100, 400, 3000)
  expect_to_finish(edit bench)
  expect bench.renderer.rendered.size == 9
}

test "a document can be submitted at any moment" {
  var bench = Bench.new(:letter, [3])
  bench.run_for(each(0..45) * 113)
  bench.submit(4)
  expect_to_finish(edit bench)
}

test "the motors are off while there's nothing to print" {
  var bench = Bench.new(:a4, [1])
  expect_to_finish(edit bench)
  expect bench.machine.controls.running == printer.no_sections
}

test "an empty paper tray pauses printing, after the sheets in the path are finished" {
  var bench = Bench.new(:a4, [10])
  bench.machine = Simulator.new(:a4, 2)
  expect bench.run() == :out_of_paper and bench.machine.output.size == 2
  bench.machine.load_paper(3)
  expect_to_finish(edit bench)
}

test "paper of the wrong size jams, and none of it is delivered" {
  var bench = Bench.new(:a4, [4])
  bench.machine = Simulator.new(each(Paper.letter, Paper.legal), 9)
  expect bench.run() == :jammed and bench.machine.output == []
}

test "a worn printer prints without a jam" (paper: Paper, seed: Int) {
  var bench = Bench.new(paper, [5, 6, 3])
  bench.machine.wear_out(seed)
  expect_to_finish(edit bench)
}

test "a worn printer prints a hundred documents without an alarm" {
  set_time_limit(120s)
  var bench = Bench.new(:a4, List.filled(100, 2))
  bench.machine.wear_out(each(1..=3))
  expect_to_finish(edit bench)
}

fn sheets_a_minute(paper: Paper) -> Text {
  time = printer.tick_time * (ticks_to_print(paper, 11, 4) - ticks_to_print(paper, 1, 4))
  (10.0 * 60.0 / time.float_seconds()).to_fixed(1)
}

test sheets_a_minute {
  :a4     => "21.6"
  :letter => "22.0"
  :legal  => "13.6"
}
