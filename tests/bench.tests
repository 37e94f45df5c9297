// A driver, a simulated printer and a renderer, wired together for the other tests.

import paperpath { Driver, Jam, Page, Renderer, Status }
import ../printer { Paper, Printer }
import ../simulator { Fault, Printed, Simulator }
import ./audit { Waits, label }

// Draws each page as its label, at the end of whatever the buffer has.
pub type Labeler {
  pub ticks_per_page: Int = 1,
  pub rendered: List<Page> = [],
  spent: Int = 0,
  cancelled: List<Int> = [],
}

pub Labeler is Renderer {
  fn render(edit self, page: Page, edit image: List<u8>) -> Bool {
    expect not @cancelled.has(page.document)
    @spent += 1
    if @spent < @ticks_per_page { return false }
    @spent = 0
    @rendered.push(page)
    image.extend(label(page.document, page.number))
    true
  }
}

pub data Bench {
  paper: Paper,
  driver: Driver,
  machine: Simulator,
  renderer: Labeler = Labeler {},
  // What the output tray should end up with, worked out from the page counts alone.
  wanted: List<Printed> = [],
  documents: Int = 0,
  // The printer's tick count before each pickup.
  pickup_times: List<Int> = [],
  // Whether printing has restarted with a sheet from before the last jam still in the path.
  has_empty_run_missed: Bool = false,
  waits: Waits = Waits {},
}

pub fn Bench.new(
  paper: Paper,
  page_counts: [Int],
  image_limit: Int = 4,
  is_unattended: Bool = false,
) -> Bench {
  var bench = Bench {
    paper,
    driver: Driver.new(paper, image_limit, is_unattended),
    machine: Simulator.new(paper, 9999),
  }

  for pages in page_counts { bench.submit(pages) }
  bench
}

pub fn Bench.unattended(paper: Paper, page_counts: [Int]) -> Bench {
  Bench.new(paper, page_counts, is_unattended: true)
}

pub fn Bench.submit(edit self, pages: Int) {
  expect @driver.submit(pages) == @documents
  @wanted.append(audit.sheets_of(@documents, pages))
  @documents += 1
}

pub fn Bench.cancel(edit self, document: Int) {
  jam = @driver.jam()
  @driver.cancel(document)
  expect @driver.jam() == jam
  @renderer.cancelled.push(document)
  @wanted.retain(printed => not audit.is_of(printed, document))
}

pub fn Bench.tick(edit self) -> Status {
  status = with Printer = edit @machine, Renderer = edit @renderer { @driver.tick() }
  if @machine.controls.pickup {
    @pickup_times.push(@machine.ticks - 1)
    if @machine.sheets_in_path().any(lying => lying.is_left_behind) { @has_empty_run_missed = true }
    @waits.note_pickup(@machine, @driver.counts())
  }

  status
}

pub fn Bench.run_for(edit self, ticks: Int) {
  for _ in 0..ticks { _ = @tick() }
}

// Runs until the printer's count of ticks is this, and then injects the fault.
pub fn Bench.inject_at_tick(edit self, tick: Int, fault: Fault) {
  @run_for(tick - @machine.ticks)
  @machine.inject(fault)
}

// Runs until the driver has finished or needs help.
pub fn Bench.run(edit self) -> Status {
  loop {
    status = @tick()
    if status is not :busy | :stopping { return status }
    expect @machine.ticks < 1_000_000
  }
}

// Runs until the first sheet has moved this far.
pub fn Bench.run_to_mark(edit self, mark: Int) {
  while not @machine.controls.pickup { _ = @tick() }
  @run_for(mark - 1)
}

// Runs until this pickup, from 1, is the next, and then injects the fault.
pub fn Bench.inject_at_pickup(edit self, pickup: Int, fault: Fault) {
  while @machine.pickups < pickup - 1 { expect @tick() is :busy | :stopping }
  @machine.inject(fault)
}

pub fn Bench.run_to_jam(edit self) -> Jam {
  expect @run() == :jammed
  @driver.jam() else panic("a driver that's jammed has a list")
}

pub fn Bench.expect_jam_at(edit self, tick: Int) -> Jam {
  jam = @run_to_jam()
  expect @machine.ticks == tick
  jam
}

pub fn Bench.resume(edit self) {
  with Printer = edit @machine { @driver.resume() }
  (@has_empty_run_missed, @waits.has_missed) = (false, false)
}

// Empties a section only when the driver refuses to resume with paper in it.
pub fn Bench.resume_with_least_effort(edit self) {
  loop {
    @resume() catch :paper_at(sensor) {
      @machine.empty_section(sensor.section)
      continue
    }

    return
  }
}

pub fn Bench.expect_to_finish(edit self) {
  expect @run() == :idle
  expect @machine.output == @wanted
  expect @machine.mistakes == []
  expect @driver.delivered_sheets() == @wanted.size and @driver.finished_documents() == @documents
}

// Clears this jam by its list, and expects the job to finish without another.
pub fn Bench.finish_after(edit self, jam: Jam) {
  @machine.clear_jam(jam)
  @resume()
  @expect_to_finish()
}
