// The rules that a worker follows. It holds one job at a time, and reads its tile from the map,
// which every worker can reach without the network.
import ./allowance { Allowance, Excess, Meter, Slowness }
import ./labeling { work_in }
import ./land { Grid }
import ./protocol { Alarm, Job, Message, Outbox }

pub type Worker { allowance: Allowance, slowness: Slowness, task: Task? = none }
  claim every method { @allowance == old @allowance and @slowness == old @slowness }

// The simulation works out the reply at once, and holds it back for as long as the work would take.
type Task { job: Job, reply: Message, is_done: Bool }
  claim @reply is :labeled(_, _) | :give_up(_, _)

pub spec fn Worker.is_true_of(self, grid: Grid) -> Bool {
  if @task is some(task) { task.reply.is_true_of(grid) } else { true }
}

// The reply is the tile's summary if the tile fits this worker's allowance, at this worker's speed.
// Otherwise it gives up, and names a part of the allowance that the tile is over.
spec fn Worker.is_reply_to(self, reply: Message, job: Job, grid: Grid) -> Bool {
  work = work_in(grid, job.tile)
  match reply {
    :labeled(done, summary) =>
      done == job and summary.tile == job.tile and work.fits(@allowance, @slowness)
    :give_up(dropped, excess) => dropped == job and work.exceeds(excess, @allowance, @slowness)
    :assign(_) | :counted(_) => false
  }
}

pub fn Worker.new(allowance: Allowance, slowness: Slowness) -> Worker {
  Worker { allowance, slowness }
}

pub fn Worker.on_assign(edit self, job: Job, grid: Grid, edit outbox: Outbox) {
  claim if (old self).is_true_of(grid) and (old outbox).is_true_of(grid) {
    @is_true_of(grid) and outbox.is_true_of(grid)
  }

  // A newer job is taken on. A single cell is never given up, since it couldn't be quartered.
  claim if not ((old @task) is some(task) and job.number <= task.job.number) {
    @task is some(taken)
      and taken.job == job
      and @is_reply_to(taken.reply, job, grid)
      and (work_in(grid, job.tile).cells > 1 or taken.reply is :labeled(_, _))
      and outbox.alarms.last()?.1 == Alarm.work_done(job)
  }

  // A finished job's reply is sent again whenever it's asked for, and nothing else is sent.
  claim if (old @task) is some(task) and task.job == job and task.is_done {
    outbox.messages == old outbox.messages + [task.reply]
  } else {
    outbox.messages == old outbox.messages
  }

  if @task is some(task) and job.number <= task.job.number {
    // If the dispatcher is still asking, the reply may have been lost.
    if job == task.job and task.is_done { outbox.send(task.reply) }
    return
  }

  var meter = Meter.new(@allowance, @slowness)
  reply: Message = (:labeled(
    job,
    Frozen.of(labeling.label(grid, job.tile, edit meter)),
  )) catch excess {
    :give_up(job, excess)
  }

  @task = Task { job, reply, is_done: false }
  outbox.set_alarm(meter.time, :work_done(job))
}

pub fn Worker.on_work_done(edit self, job: Job, edit outbox: Outbox) {
  claim if (old @task) is some(task) and task.job == job {
    outbox.messages == old outbox.messages + [task.reply]
      and @task == Task { ..task, is_done: true }
  } else {
    outbox.messages == old outbox.messages and @task == old @task
  }

  if edit @task is some(task) and task.job == job {
    task.is_done = true
    outbox.send(task.reply)
  }
}
