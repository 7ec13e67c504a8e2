// The rules that the dispatcher follows. It hands out tiles, and quarters those that come to
// nothing. It may act on stale news, which wastes work but can't spoil the collector's answer.
import ./allowance { Excess }
import ./protocol { Cause, Job, Outbox }
import ./tiles { Tile }

// How many intervals a job gets on a healthy network before it's given up for lost.
const least_patience = 3.0

pub type Dispatcher {
  interval: Duration,              // between follow-ups of a job
  patience: F64 = least_patience,  // how many intervals a job that starts now will be given
  waiting: List<Tile>,             // the last is assigned first, which keeps the list short
  running: Map<Tile, Watch> = Map(),
  idle: Deque<Size>,
  next_number: Size = 0,
}

type Watch { job: Job, patience: F64, waited: F64 = 0.0 }

// `interval` should be long enough for a job to be done and counted if no message goes astray.
pub fn Dispatcher.start(
  whole: Tile,
  workers: Size,
  interval: Duration,
  edit outbox: Outbox,
) -> Dispatcher {
  require workers >= 1, interval > 0s

  var idle = Deque<Size>()
  for worker in 0..workers { idle.push_back(worker) }
  var dispatcher = Dispatcher { interval, waiting: [whole], idle }
  dispatcher.assign_waiting(edit outbox)
  dispatcher
}

pub fn Dispatcher.is_finished(self) -> Bool { @waiting.is_empty() and @running.is_empty() }

pub fn Dispatcher.on_give_up(edit self, job: Job, excess: Excess, edit outbox: Outbox) {
  if @running.get(job.tile)?.job != job { return }
  cause: Cause = match excess {
    :memory => :memory
    :time => :time
  }

  @quarter(job, cause, edit outbox)
}

pub fn Dispatcher.on_follow_up(edit self, job: Job, edit outbox: Outbox) {
  edit watch = @running.get(job.tile) else return
  if watch.job != job { return }
  watch.waited += 1.0
  if watch.waited < watch.patience { return @send(job, edit outbox) }

  // Without backing off, a bad network would shred the whole map into single cells.
  @patience = max(@patience, watch.patience * 2.0)
  @quarter(job, :silence, edit outbox)
}

// The tile may be one that was quartered, and then work on its parts is called off.
pub fn Dispatcher.on_counted(edit self, counted: Tile, edit outbox: Outbox) {
  @waiting.retain(tile => not counted.encloses(tile))
  var settled = List<Job>()
  for tile, watch in @running {
    if counted.encloses(tile) { settled.push(watch.job) }
  }

  for job in settled {
    @release(job)

    // Patience falls far more slowly than it rises, so that few jobs run out of it.
    @patience = max(@patience * 15.0 / 16.0, least_patience)
  }

  @assign_waiting(edit outbox)
}

// A single cell has no quarters, so it's just assigned again.
fn Dispatcher.quarter(edit self, job: Job, cause: Cause, edit outbox: Outbox) {
  @release(job)
  quarters = job.tile.quarters()
  if quarters.size > 1 { outbox.record(:quartered(job.tile, cause)) }
  @waiting.append(quarters.reversed())
  @assign_waiting(edit outbox)
}

fn Dispatcher.release(edit self, job: Job) {
  @running.swap_remove(job.tile)
  @idle.push_back(job.worker)
}

fn Dispatcher.assign_waiting(edit self, edit outbox: Outbox) {
  while not @idle.is_empty() and @waiting.pop() is some(tile) {
    worker = @idle.pop_front() else panic("a worker is idle")
    job = Job { number: @next_number, worker, tile }
    @next_number += 1
    @running[tile] = Watch { job, patience: @patience }
    outbox.record(:assigned(job))
    @send(job, edit outbox)
  }
}

fn Dispatcher.send(self, job: Job, edit outbox: Outbox) {
  outbox.send(:assign(job))
  outbox.set_alarm(@interval, :follow_up(job))
}
