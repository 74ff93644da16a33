// Does numbered jobs on several cores, which take turns to finish them in order.
//
// Each core writes its own rows while they're still in its cache, and uses the same buffer again. A
// `cores.fold` would keep four times as many rows in memory, though it copes better with busy
// cores.
import cores
import tasks

// Only one core writes at a time, so more than this would only wait.
const most_cores = 6

// How often the core that's next asks whether its turn has come, before it goes to sleep. Waking it
// would leave the output idle for a while. This many take a little longer than a write does.
pub const usual_polls = 20_000

locked port Turns = Counts { take_job, current, pass }

// The steps of a job that are done in turn.
type Step = hand_over | finish

// `done` counts the jobs that have done each step.
type Counts { taken: Size = 0, done: [Size; 2] = [0, 0] }

fn Counts.take_job(edit self) -> Size {
  @taken += 1
  @taken - 1
}

fn Counts.current(self, step: Step) -> Size { @done[Int(step)] }

// Nothing is proved about the cores, so this checks that they kept their turns.
fn Counts.pass(edit self, step: Step, job: Size) {
  require job == @done[Int(step)]

  @done[Int(step)] += 1
}

// Calls `prepare`, `hand_over` and `finish` for each job, with a state that `new_state` made for
// that core. The calls of `hand_over` come one at a time, in order, and so do those of `finish`. A
// job can hand over while the one before it finishes. The first failure stops them all.
pub fn run<S: Owned, E: Copy>(
  job_count: Size,
  core_count: Size,
  new_state: concurrent fn() -> S,
  prepare: concurrent fn(edit S, Size) fails E,
  hand_over: concurrent fn(edit S),
  finish: concurrent fn(edit S) fails E,
  polls: Size = usual_polls,
) {
  handed = tasks.Notify.new()
  finished = tasks.Notify.new()
  with Turns = Counts {} {
    cores.each(min(min(core_count, most_cores), job_count), _ => {
      var state = new_state()
      loop {
        job = Turns.take_job()
        if job >= job_count { return }
        prepare(edit state, job)

        // Only the job that's next stays awake.
        if not wait_for(:finish, job - 1, finished.derive(job), polls: 0) { return }
        if not wait_for(:hand_over, job, handed.derive(job), polls) { return }
        hand_over(edit state)
        Turns.pass(:hand_over, job)
        handed.derive(job + 1).wake_all()

        if not wait_for(:finish, job, finished.derive(job), polls) { return }
        finish(edit state)
        Turns.pass(:finish, job)
        finished.derive(job + 1).wake_all()
        finished.derive(job + 2).wake_all()
      }
    })

    if Turns.current(:finish) != job_count { panic("a job was left unfinished") }
  }
}

// Waits until `count` jobs have done a step. Returns false if another core has failed.
fn wait_for(step: Step, count: Int, passed: tasks.Notify, polls: Size) -> Bool {
  for _ in 0..polls {
    if Turns.current(step) >= count { return true }
  }

  passed.wait_until(forever, () => Turns.current(step) >= count)
}
