// What the tests expect of a bench. These aren't methods, since only a test can `expect`, and a
// .tests file can't share a method.

pub fn expect_jam_at(edit bench: Bench, tick: Int) -> Jam {
  jam = bench.run_to_jam()
  expect bench.machine.ticks == tick
  jam
}

pub fn expect_to_finish(edit bench: Bench) {
  expect bench.run() == :idle
  expect bench.machine.output == bench.wanted
  expect bench.machine.mistakes == []
  expect bench.driver.delivered_sheets() == bench.wanted.size
  expect bench.driver.finished_documents() == bench.page_counts.size
}

// Clears this jam by its list, and expects the job to finish without another.
pub fn finish_after(edit bench: Bench, jam: Jam) {
  bench.follow(jam)
  expect_to_finish(edit bench)
}
