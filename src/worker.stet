// The rules that a worker follows. It holds one job at a time, and reads its tile from the map,
// which every worker can reach without the network.
import ./allowance { Allowance, Excess, Meter, Slowness }
import ./labeling
import ./land { Grid }
import ./protocol { Job, Message, Outbox }

pub type Worker { allowance: Allowance, slowness: Slowness, task: Task? = none }

// The simulation works out the reply at once, and holds it back for as long as the work would take.
type Task { job: Job, reply: Message, is_done: Bool }

pub spec fn Worker.is_true_of(self, grid: Grid) -> Bool {
  if @task is some(task) { task.reply.is_true_of(grid) } else { true }
}

pub fn Worker.new(allowance: Allowance, slowness: Slowness) -> Worker {
  Worker { allowance, slowness }
}

pub fn Worker.on_assign(edit self, job: Job, grid: Grid, edit outbox: Outbox) {
  claim if (old self).is_true_of(grid) and (old outbox).is_true_of(grid) {
    @is_true_of(grid) and outbox.is_true_of(grid)
  }

  if @task is some(task) and job.number <= task.job.number {
    // If the dispatcher is still asking, the reply may have been lost.
    if job == task.job and task.is_done { outbox.send(task.reply) }
    return
  }

  var meter = Meter.new(@allowance, @slowness)
  reply: Message = (:labeled(
    job,
    Frozen.of(labeling.label(grid, job.tile, edit meter)),
  )) catch excess {
    :give_up(job, excess)
  }

  @task = Task { job, reply, is_done: false }
  outbox.set_alarm(meter.time, :work_done(job))
}

pub fn Worker.on_work_done(edit self, job: Job, edit outbox: Outbox) {
  if edit @task is some(task) and task.job == job {
    task.is_done = true
    outbox.send(task.reply)
  }
}
