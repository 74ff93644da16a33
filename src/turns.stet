// Does numbered jobs on several cores, which take turns to finish them in order.
//
// Each core writes its own rows while they're still in its cache, and uses the same buffer again. A
// `cores.fold` was a tenth slower, and kept four times as many rows in memory.
import cores
import tasks

// Only one core writes at a time, so more than this would only wait.
const most_cores = 6

// How often the core that's next asks whether its turn has come, before it goes to sleep. Waking it
// would leave the output idle for a while. This many take a little longer than a write does.
const usual_polls = 20_000

locked port Turns = Counts { take_job, current, pass }

type Counts { taken: Size = 0, finished: Size = 0 }

fn Counts.take_job(edit self) -> Size {
  @taken += 1
  @taken - 1
}

fn Counts.current(self) -> Size { @finished }

fn Counts.pass(edit self) { @finished += 1 }

// Calls `prepare` and then `finish` for each job, with a state that `new_state` made for that core.
// The calls of `finish` come one at a time, in order. The first failure stops them.
pub fn run<S: Owned, E: Copy>(
  job_count: Size,
  core_count: Size,
  new_state: concurrent fn() -> S,
  prepare: concurrent fn(edit S, Size) fails E,
  finish: concurrent fn(edit S) fails E,
  polls: Size = usual_polls,
) {
  passed = tasks.Notify.new()
  with Turns = Counts {} {
    cores.each(min(min(core_count, most_cores), job_count), _ => {
      var state = new_state()
      loop {
        job = Turns.take_job()
        if job >= job_count { return }
        prepare(edit state, job)
        if not wait_for_turn(passed, job, polls) { return }
        finish(edit state)
        Turns.pass()

        // One job's turn has come, and the one after it is now next.
        passed.derive(job + 1).wake_all()
        passed.derive(job + 2).wake_all()
      }
    })
  }
}

// Returns false if another core has failed.
fn wait_for_turn(passed: tasks.Notify, job: Size, polls: Size) -> Bool {
  if not passed.derive(job).wait_until(forever, () => Turns.current() >= job - 1) { return false }
  for _ in 0..polls {
    if Turns.current() == job { return true }
  }

  passed.derive(job).wait_until(forever, () => Turns.current() == job)
}
