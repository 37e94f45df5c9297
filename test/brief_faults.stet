// One sensor misreads for a while and then recovers. That must never harm a sheet or spoil a
// document, whether or not the printer jams.
//
// Such a fault does the most where it passes for an edge, so they're aimed at the edges of a run
// with healthy sensors. Each of those is shown early and late, and then there are random faults.

import random
import ../printer { Controls, Paper, Printer, Sensor }
import ../simulator { Fault }
import ../tests/bench { Bench, Trouble }

// This is a little more than the driver allows.
const max_shift = 10

const random_faults_per_job = 400

data Job { paper: Paper, is_unattended: Bool, feed_fault: Fault? = none, wear: Int? = none }

// With four sheets, a front follows a back through the gate on any paper.
fn Job.start(self) -> Bench {
  var bench =
    Bench.new(@paper, [if @feed_fault is none { 8 } else { 2 }], is_unattended: @is_unattended)
  if @wear is some(seed) { bench.machine.wear_out(seed) }

  // Either way, the diverter has to be turned for the first paper that leaves.
  if @feed_fault is some(fault) {
    bench.machine.inject(fault)
  } else {
    with Printer = edit bench.machine { Printer.drive(Controls { diverter: :to_bin }) }
  }

  bench
}

data Edge { tick: Int, sensor: Sensor, is_leading: Bool }

fn Job.edges(self) -> List<Edge> {
  var bench = @start(), edges = List<Edge>(), was = printer.no_sensors
  while bench.tick() is :busy | :stopping {
    covered = bench.reading()
    for sensor in Sensor.all {
      if covered.has(sensor) == was.has(sensor) { continue }
      edges.push(Edge { tick: bench.machine.ticks, sensor, is_leading: covered.has(sensor) })
    }

    was = covered
  }

  edges
}

// The sensor's reading is stuck for the ticks from..until.
data Spell { from: Int, until: Int, is_covered: Bool }

fn Edge.shifted(self, ticks: Int) -> Spell {
  if ticks < 0 {
    Spell { from: @tick + ticks, until: @tick, is_covered: @is_leading }
  } else {
    Spell { from: @tick, until: @tick + ticks, is_covered: not @is_leading }
  }
}

// The sensor shifts a few edges in a row, or chatters, or sticks once for a long time.
fn random_spells(edges: [Edge], edit rng: random.Rng) -> List<Spell> {
  if rng.chance(0.4) {
    return edges.first_items(4).map(edge => edge.shifted(rng.between(-max_shift, 2 * max_shift)))
  }

  (count, longest) = if rng.chance(0.5) { (5, max_shift) } else { (1, 900) }
  var spells = List<Spell>(), tick = edges[0].tick + rng.between(-30, 30)
  for _ in 0..count {
    until = tick + rng.between(1, longest)
    spells.push(Spell { from: tick, until, is_covered: rng.chance(0.5) })
    tick = until + rng.below(3)
  }

  spells
}

data Trial { job: Job, sensor: Sensor, spells: List<Spell>, trouble: Trouble? = none }

fn Trial.run(edit self) {
  var bench = @job.start()
  for spell in @spells {
    while bench.machine.ticks < spell.from { _ = bench.tick() }
    fault: Fault = if spell.is_covered { :blocked_sensor(@sensor) } else { :blind_sensor(@sensor) }
    bench.machine.inject(fault)
    while bench.machine.ticks < spell.until { _ = bench.tick() }
    bench.machine.repair()
  }

  // An unattended driver can be idle for a tick before it jams.
  _ = bench.tick()
  @trouble = bench.finish()
}

fn jobs() -> List<Job> {
  var found = List<Job>()
  for index, paper in Paper.all {
    found.push(Job { paper, is_unattended: false })
    found.push(Job { paper, is_unattended: true })
    found.push(Job { paper, is_unattended: index % 2 == 0, wear: index })
    for feed_fault in [Fault.double_feed(0), Fault.double_feed(90), Fault.slip(:feed, 100)] {
      found.push(Job { paper, is_unattended: true, feed_fault })
    }
  }

  found
}

fn main() -> u8 {
  var rng = random.new(2027), trials = List<Trial>()
  for job in jobs() {
    edges = job.edges()
    for edge in edges {
      for ticks in -max_shift..=max_shift {
        if ticks == 0 { continue }
        trials.push(Trial { job, sensor: edge.sensor, spells: [edge.shifted(ticks)] })
      }
    }

    for _ in 0..random_faults_per_job {
      first = rng.below(edges.size)
      sensor = edges[first].sensor
      spells = random_spells(edges[first..].filter(edge => edge.sensor == sensor), edit rng)
      trials.push(Trial { job, sensor, spells })
    }
  }

  trials.parallel_each((_, edit trial) => trial.run())
  failed = trials.filter(trial => trial.trouble is not none)
  for trial in failed { Log.line("{trial}") }
  Console.print("{failed.size} of {trials.size} faults did harm")
  if failed.is_empty() and not trials.is_empty() { 0 } else { 1 }
}
