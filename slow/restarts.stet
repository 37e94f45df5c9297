// Restarts a job at every one of its ticks, by the steps in README.md. It's too slow for the gate,
// so run it by `stet build slow/restarts.stet -o tmp/restarts && tmp/restarts`.

import ../printer { Paper }
import ../simulator { Fault }
import ../tests/bench { Bench, Trouble }

data Job { paper: Paper, is_unattended: Bool, fault: Fault? }

fn Job.start(self) -> Bench {
  var bench = Bench.new(@paper, [2, 4, 3], is_unattended: @is_unattended)
  if @fault is some(fault) { bench.machine.inject(fault) }
  bench
}

data Trial { job: Job, tick: Int, is_next_unattended: Bool, trouble: Trouble? = none }

fn Trial.run(edit self) {
  var bench = @job.start()
  for _ in 0..@tick { _ = bench.attend_and_tick() }
  bench.restart(@is_next_unattended)
  @trouble = bench.finish()
}

fn Job.trials(self) -> List<Trial> {
  var bench = @start(), trials = List<Trial>()
  if bench.finish() is some(trouble) { panic("{trouble} with no restart") }
  for tick in 0..=bench.machine.ticks {
    for is_next_unattended in [false, true] {
      trials.push(Trial { job: self, tick, is_next_unattended })
    }
  }

  trials
}

fn main() -> u8 {
  faults: List<Fault?> = [none, :double_feed(0), :blind_sensor(:tray)]
  var trials = List<Trial>()
  for paper in Paper.all {
    for is_unattended in [false, true] {
      for fault in faults { trials.append(Job { paper, is_unattended, fault }.trials()) }
    }
  }

  trials.parallel_each((_, edit trial) => trial.run())
  failed = trials.filter(trial => trial.trouble is not none)
  for trial in failed { Log.line("{trial}") }
  Console.print("{failed.size} of {trials.size} restarts went wrong")
  if failed.is_empty() and not trials.is_empty() { 0 } else { 1 }
}
