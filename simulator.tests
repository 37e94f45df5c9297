import ./tests/timings { a4_beat }

const inward = Controls { running: printer.all_sections, gate: :to_flipper, flipper: :inward }
const outward = Controls { running: printer.all_sections, gate: :to_exit, flipper: :outward }

fn Simulator.run(edit self, controls: Controls, ticks: Int) {
  for _ in 0..ticks { @drive(controls) }
}

// Picks up a sheet, and moves it this far.
fn Simulator.feed(edit self, controls: Controls, ticks: Int) {
  @drive(Controls { ..controls, pickup: true })
  @run(controls, ticks - 1)
}

test "a sheet covers a sensor for as many ticks as it is long" {
  paper = each(Paper.all)
  var simulator = Simulator.new(paper, 1)
  simulator.feed(outward, 59)
  expect not simulator.has_paper()
  for _ in 0..paper.length {
    simulator.drive(outward)
    expect simulator.covered().has(:feed)
  }

  simulator.drive(outward)
  expect not simulator.covered().has(:feed)
}

test "a sheet that goes through the flipper is printed on both faces" {
  var simulator = Simulator.new(:a4, 1)
  simulator.feed(inward, 190)
  expect simulator.covered().list() == [:feed, :registration]
  simulator.print("front")

  simulator.run(inward, 410 + 25 + 297)
  expect simulator.covered().list() == []
  simulator.run(outward, 1)
  expect simulator.covered().list() == [:flipper]

  simulator.run(outward, 24 + 938 + 40)
  expect simulator.covered().list() == [:registration]
  simulator.print("back")

  simulator.run(outward, 410 + 150 + 296)
  expect simulator.covered().list() == [:exit] and simulator.output == []
  simulator.run(outward, 1)
  expect simulator.output == [Printed { front: copy "front".bytes, back: copy "back".bytes }]
  expect simulator.mistakes == []
}

test "a sheet waits unharmed while its sections are stopped" {
  var simulator = Simulator.new(:a4, 1)
  simulator.feed(outward, 200)
  simulator.run(Controls { running: Sections.of([:flipper, :loop, :exit]) }, 2000)
  expect simulator.covered().list() == [:feed, :registration] and simulator.mistakes == []
}

test "a sheet tears between a running section and a stopped one" {
  var simulator = Simulator.new(:a4, 1)
  simulator.feed(Controls { running: Sections.of([:feed]) }, 200)
  expect simulator.mistakes == [:tear]
}

test "a sheet tears if the flipper reverses before it has all of it" {
  var simulator = Simulator.new(:a4, 1)
  simulator.feed(inward, 700)
  simulator.drive(Controls { ..inward, flipper: :outward })
  expect simulator.mistakes == [:tear]
}

test "a sheet that's picked up too soon runs into the one before it" {
  var simulator = Simulator.new(:a4, 2)
  simulator.feed(outward, 200)
  simulator.feed(outward, 1)
  expect simulator.mistakes == [:collision]
}

test "the flipper holds only one sheet" {
  var simulator = Simulator.new(:a4, 2)
  simulator.feed(inward, 350)
  simulator.feed(inward, 572)
  simulator.run(Controls { ..inward, flipper: :outward }, 29)
  expect simulator.mistakes == [:collision]
}

test "a sheet crumples at the end of the flipper" {
  var simulator = Simulator.new(:a4, 1)
  simulator.feed(inward, 1100)
  expect simulator.mistakes == [:collision]
}

test "the gate catches a sheet if it swings too late" {
  var simulator = Simulator.new(:a4, 1)
  simulator.feed(outward, 595)
  simulator.run(inward, 20)
  expect simulator.mistakes == [:caught_in_gate]
}

test "the gate stays as it is when the controls don't set it" {
  controls = each(inward, outward)
  var simulator = Simulator.new(:a4, 1)
  simulator.feed(controls, 650)
  simulator.run(Controls { ..controls, gate: none }, 20)
  expect simulator.mistakes == []
}

test "an image needs a blank face under it" {
  var simulator = Simulator.new(:a4, 1)
  simulator.print("too early")
  simulator.feed(outward, 190)
  simulator.print("front")
  simulator.print("again")
  expect simulator.mistakes == [:wasted_image, :wasted_image]
}

// Sends one sheet straight through, and returns the ticks for which this sensor read as covered.
fn Simulator.pulse(edit self, sensor: Sensor) -> List<Int> {
  var ticks = List<Int>()
  for tick in 1..=1200 {
    @drive(Controls { ..outward, pickup: tick == 1 })
    if @covered().has(sensor) { ticks.push(tick) }
  }

  ticks
}

fn fuser_pulse(fault: Fault) -> (Int?, Int) {
  var simulator = Simulator.new(:a4, 2)
  simulator.inject(fault)
  ticks = simulator.pulse(:fuser)
  (ticks.first(), ticks.size)
}

// When the pulse starts, and how long it lasts.
test fuser_pulse {
  :stall(:loop)           => (585, 297)
  :misfeed                => (none, 0)
  :double_feed(40)        => (585, 337)
  :stall(:engine)         => (none, 0)
  :stall(:exit)           => (585, 616)
  :slip(:feed, 30)        => (615, 297)
  :slip(:exit, 30)        => (585, 327)
  :blind_sensor(:fuser)   => (none, 0)
  :blocked_sensor(:fuser) => (1, 1200)
}

fn thickness_pulse(fault: Fault) -> (Int?, Int) {
  var simulator = Simulator.new(:a4, 2)
  simulator.inject(fault)
  ticks = simulator.pulse(:thickness)
  (ticks.first(), ticks.size)
}

// It lasts from the second sheet's leading edge to the first one's trailing edge.
test thickness_pulse {
  :stall(:loop)               => (none, 0)
  :double_feed(0)             => (60, 297)
  :double_feed(8)             => (68, 289)
  :double_feed(90)            => (150, 207)
  :blocked_sensor(:thickness) => (1, 1200)
}

fn tray_pulse(fault: Fault) -> (Int?, Int) {
  var simulator = Simulator.new(:a4, 2)
  simulator.inject(fault)
  ticks = simulator.pulse(:tray)
  (ticks.first(), ticks.size)
}

// It comes as the trailing edge leaves the exit, whatever the exit sensor shows.
test tray_pulse {
  :stall(:loop)          => (1047, 1)
  :stall(:exit)          => (none, 0)
  :slip(:exit, 30)       => (1077, 1)
  :blind_sensor(:exit)   => (1047, 1)
  :blocked_sensor(:exit) => (1047, 1)
  :blind_sensor(:tray)   => (none, 0)
  :blocked_sensor(:tray) => (1, 1200)
}

test "a flicker lasts for one tick" {
  var simulator = Simulator.new(:a4, 0)
  simulator.inject(:flicker(:loop))
  expect simulator.covered().list() == [:loop]
  simulator.drive(outward)
  expect simulator.covered().list() == []
}

test "a stuck gate sends a sheet the wrong way until it's repaired" {
  var simulator = Simulator.new(:a4, 2)
  simulator.inject(:stuck_gate)
  simulator.feed(inward, 1100)
  expect simulator.output == [Printed {}]
  simulator.repair()
  simulator.feed(inward, 700)
  expect simulator.sheets_in_path()[0].sections.list() == [:engine, :flipper]
}

test "a pile-up isn't the driver's mistake, and opening a section takes its sheets out" {
  var simulator = Simulator.new(:a4, 2)
  simulator.inject(:stall(:exit))
  simulator.feed(outward, a4_beat)
  simulator.feed(outward, a4_beat)
  expect simulator.mistakes == []
  expect simulator.sheets_in_path().map(sheet => sheet.sections.list())
    == [[:engine, :exit], [:feed, :engine]]
  simulator.empty_section(:exit)
  expect simulator.sheets_in_path().map(sheet => sheet.sections.list()) == [[:feed, :engine]]
}

test "wear changes a pulse only a little" (seed: Int) {
  var simulator = Simulator.new(:a4, 1)
  simulator.wear_out(seed)
  ticks = simulator.pulse(:fuser)
  expect 585 <= ticks[0] <= 589 and 295 <= ticks.size <= 302
}

// Stops the engine, and drives a sheet into it from the feed.
fn mistakes_after(fault: Fault) -> List<Mistake> {
  var simulator = Simulator.new(:a4, 2)
  simulator.inject(fault)
  simulator.feed(Controls { running: Sections.of([:feed]) }, 200)
  simulator.mistakes
}

// Only a fault that's large enough to raise an alarm excuses the tear.
test mistakes_after {
  :slip(:feed, 1)  => [:tear]
  :slip(:feed, 10) => [:tear]
  :slip(:feed, 11) => []
  :double_feed(10) => [:tear]
  :double_feed(11) => []
}

test "small slips don't add up to an excuse if a sensor sees the sheet between them" {
  (gap, is_excused) = each((20, true), (100, false))
  feed_only = Controls { running: Sections.of([:feed]) }
  var simulator = Simulator.new(:a4, 1)
  simulator.inject(:slip(:feed, 8))
  simulator.feed(feed_only, gap)
  simulator.inject(:slip(:feed, 8))
  simulator.run(feed_only, 200)
  expect simulator.mistakes.is_empty() == is_excused
}

fn wasted_images(fault: Fault) -> Int {
  var simulator = Simulator.new(:a4, 1)
  simulator.inject(fault)
  simulator.print("nothing under it")
  simulator.mistakes.size
}

// Only a registration sensor that makes up a sheet excuses an image that lands on none.
test wasted_images {
  :blocked_sensor(:registration) => 0
  :flicker(:registration)        => 0
  :blind_sensor(:registration)   => 1
  :flicker(:loop)                => 1
  :stall(:exit)                  => 1
}

test "harm to a sheet that was left behind is excused only once a blind sensor has missed it" {
  sensor = each(Sensor.fuser, Sensor.loop)
  var simulator = Simulator.new(:a4, 1)
  simulator.feed(inward, 500)
  simulator.clear_jam(Jam { alarms: [], remove: [], delivered_sheets: 0 })
  simulator.inject(:blind_sensor(sensor))
  simulator.run(Controls { ..inward, flipper: :outward }, 200)
  expect simulator.mistakes.is_empty() == (sensor == :fuser)
}

const to_bin = Controls { ..outward, diverter: :to_bin }

test "the diverter sends paper to the bin, whose sensor reports it for one tick" {
  var simulator = Simulator.new(:a4, 3)
  simulator.inject(:double_feed(40))
  simulator.feed(to_bin, 1086)
  expect simulator.covered().list() == [:exit] and simulator.bin == []
  simulator.run(to_bin, 1)
  expect simulator.covered().list() == [:bin] and simulator.bin == [Printed {}, Printed {}]
  simulator.run(to_bin, 1)
  expect simulator.covered().list() == []

  // It stays as it is when the controls don't set it.
  simulator.feed(outward, 1047)
  expect simulator.pickups_in(:bin) == [0, 0, 1]
    and simulator.output == []
    and simulator.mistakes == []
}

// The sheets in the bin and the mistakes, if the diverter is set once a sheet has moved this far.
fn divert_at(mark: Int) -> (Int, List<Mistake>) {
  var simulator = Simulator.new(:a4, 1)
  simulator.feed(outward, mark)
  simulator.run(to_bin, 400)
  (simulator.bin.size, simulator.mistakes)
}

// The sheet is in the diverter from mark 750 to mark 1046.
test divert_at {
  739  => (1, [])
  740  => (0, [:caught_in_diverter])
  1045 => (0, [:caught_in_diverter])
  1046 => (0, [])
}

test "a stuck diverter sends paper the wrong way until it's repaired" {
  var simulator = Simulator.new(:a4, 2)
  simulator.inject(:stuck_diverter)
  simulator.feed(to_bin, 1047)
  expect simulator.covered().list() == [:tray] and simulator.bin == []
  simulator.repair()
  simulator.feed(to_bin, 1047)
  expect simulator.output.size == 1 and simulator.bin.size == 1
}

test "the bin sensor can fail like any other" {
  (fault, reports) = each((Fault.blind_sensor(:bin), 0), (Fault.blocked_sensor(:bin), 1200))

  var simulator = Simulator.new(:a4, 1)
  simulator.drive(to_bin)
  simulator.inject(fault)
  expect simulator.pulse(:bin).size == reports and simulator.bin.size == 1
}

test "harm to a sheet that entered the engine unseen is excused only if both sensors were blind" {
  blind = each(
    [Sensor.feed, Sensor.fuser],
    [Sensor.registration, Sensor.fuser],
    [Sensor.feed, Sensor.registration],
  )
  var simulator = Simulator.new(:a4, 1)
  for sensor in blind { simulator.inject(:blind_sensor(sensor)) }
  simulator.feed(Controls { ..inward, flipper: :outward }, 700)
  expect simulator.mistakes.is_empty() == not blind.has(:fuser)
}
