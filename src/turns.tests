locked port Finished = Jobs { hand_over, add, all }

type Jobs { handed: Size = 0, list: List<Size> = [] }

fn Jobs.hand_over(edit self) -> Size { replace(edit @handed, @handed + 1) }

fn Jobs.add(edit self, job: Size) { @list.push(job) }

fn Jobs.all(self) -> List<Size> { @list }

data Broken {}

// Returns the jobs that were finished. Each takes a time of its own to prepare and to finish.
fn finished(job_count: Size, broken: Size? = none) -> List<Size> {
  with Finished = Jobs {} {
    run(
      job_count,
      3,
      () => Size(0),
      (edit state, job) => {
        _ = tasks.sleep(1ms * (job * 7 % 5))
        if job == broken { fail Broken {} }
        state = job
      },
      (edit state) => { expect Finished.hand_over() == state },
      (edit state) => {
        _ = tasks.sleep(1ms * (state % 2))
        Finished.add(state)
      },
      polls: 2,
    ) catch Broken(_) {
      expect broken is not none
    }

    Finished.all()
  }
}

test "jobs are finished in order, however the cores are scheduled" {
  count = each(0, 1, 7)
  simulate(only: [], () => {
    expect finished(count) == List.filled_by(count, job => Size(job))
  })
}

test "a failure stops every core, and no later job is finished" {
  broken = each(0, 1, 4)
  simulate(only: [], () => {
    jobs = finished(7, broken)
    expect jobs.size <= broken and jobs == List.filled_by(jobs.size, job => Size(job))
  })
}
