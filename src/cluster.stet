// All of the nodes, and which of their rules each message and alarm sets off.
import ./allowance { Allowance, max_slowness }
import ./collector { Collector }
import ./dispatcher { Dispatcher }
import ./land { Grid }
import ./protocol { Alarm, Job, Message, Outbox }
import ./tiles { Cell, MinTile }
import ./worker { Worker }

pub type WorkerCount = Int where 1 <= it <= 1 << 56, "must be from 1 to 2^56"

pub type Cluster {
  pub readonly dispatcher: Dispatcher,
  pub readonly collector: Collector,
  allowance: Allowance,
  workers: Map<Size, Worker> = Map(),  // just those that an assignment has reached
}
  claim @dispatcher.is_working()
  claim every method { @dispatcher.min_tile == old @dispatcher.min_tile }

  // Each cell either counts already, or is in a tile that the dispatcher still has in hand.
  claim every cell: Cell {
    if @collector.grid().whole().holds(cell) {
      @collector.covers(cell) or @dispatcher.has_cell(cell)
    }
  }

// The collector's spaces and the workers' replies are about this map, and are right.
pub spec fn Cluster.is_true_of(self, grid: Grid) -> Bool {
  @collector.grid() == grid and every _, worker in @workers { worker.is_true_of(grid) }
}

pub spec fn Cluster.backs(self, outbox: Outbox) -> Bool {
  every message in outbox.messages { @collector.backs(message) }
}

// No cell has stopped counting, and each job that has started has an alarm to follow it up.
pub spec fn Cluster.carries_on_from(self, before: Cluster, outbox: Outbox) -> Bool {
  (every cell: Cell {
    if before.collector.covers(cell) { @collector.covers(cell) }
  })
    and every job: Job {
      if @dispatcher.runs(job) and not before.dispatcher.runs(job) { outbox.follows_up(job) }
    }
}

// `interval` is the time between the dispatcher's follow-ups.
pub fn Cluster.start(
  grid: Grid,
  workers: WorkerCount,
  allowance: Allowance,
  interval: Duration,
  min_tile: MinTile,
  edit outbox: Outbox,
) -> Cluster {
  claim result.is_true_of(grid)
  claim result.dispatcher.min_tile == min_tile and outbox.spares_small_tiles(old outbox, min_tile)
  claim if (old outbox).messages.is_empty() { outbox.is_true_of(grid) and result.backs(outbox) }
  claim every job: Job {
    if result.dispatcher.runs(job) { outbox.follows_up(job) }
  }

  Cluster {
    dispatcher: Dispatcher.start(grid.whole(), workers, interval, min_tile, edit outbox),
    collector: Collector.new(grid),
    allowance,
  }
}

pub fn Cluster.deliver(edit self, message: Message, grid: Grid, edit outbox: Outbox) {
  proved require @is_true_of(grid) and message.is_true_of(grid) and outbox.is_true_of(grid)
  proved require @collector.backs(message) and @backs(outbox)

  claim @is_true_of(grid) and outbox.is_true_of(grid)
  claim @backs(outbox) and @carries_on_from(old self, outbox)
  claim outbox.spares_small_tiles(old outbox, @dispatcher.min_tile)

  // When word arrives that a running job was given up, its tile is quartered.
  claim if message is :give_up(job, _) and (old @dispatcher).runs(job) {
    @dispatcher.has_quartered(old @dispatcher, job.tile)
  }

  match message {
    :assign(job) => {
      edit worker = @workers.get_or_insert(job.worker, new_worker(job.worker, @allowance))
      worker.on_assign(job, grid, edit outbox)
    }
    :give_up(job, excess) => @dispatcher.on_give_up(job, excess, edit outbox)
    :labeled(_, summary) => @collector.on_labeled(summary.value, edit outbox)
    :counted(tile) => @dispatcher.on_counted(tile, edit outbox)
  }
}

pub fn Cluster.ring(edit self, alarm: Alarm, edit outbox: Outbox) {
  spec grid = (old self).collector.grid()
  proved require @is_true_of(grid) and outbox.is_true_of(grid)
  proved require @backs(outbox)

  claim @is_true_of(grid) and outbox.is_true_of(grid)
  claim @backs(outbox) and @carries_on_from(old self, outbox)
  claim outbox.spares_small_tiles(old outbox, @dispatcher.min_tile)
  claim if alarm is :follow_up(job) and @dispatcher.runs(job) { outbox.follows_up(job) }

  match alarm {
    :work_done(job) => @workers[job.worker].on_work_done(job, edit outbox)
    :follow_up(job) => @dispatcher.on_follow_up(job, edit outbox)
  }
}

// The workers differ in speed.
fn new_worker(number: Size, allowance: Allowance) -> Worker {
  Worker.new(allowance, 1 + number % max_slowness)
}
