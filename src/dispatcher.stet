// The rules that the dispatcher follows. It hands out tiles, and quarters those that come to
// nothing, except a small one that it just hasn't heard about. It may act on stale news, which
// wastes work but can't spoil the collector's answer.
import ./allowance { Excess }
import ./backoff { Patience, least_patience }
import ./protocol { Cause, Job, Outbox }
import ./rota { Rota }
import ./tile_set { TileSet }
import ./tiles { Cell, MinTile, Tile }

// A tile that's called off stays in `waiting`, and is passed over when its turn comes.
pub type Dispatcher {
  interval: Duration,                   // between follow-ups of a job
  pub readonly min_tile: MinTile,       // a tile with no side longer than this is small
  patience: Patience = least_patience,  // what a job that starts now will be given
  in_hand: TileSet,                     // the tiles that are waiting for a worker, or have one
  waiting: List<Tile>,                  // the last is assigned first, which keeps the list short
  running: Map<Tile, Watch> = Map(),
  idle: Rota,
  next_number: Size = 0,
}
  claim every tile, watch in @running { watch.job.tile == tile and @in_hand.has(tile) }
  claim every tile: Tile {
    if @in_hand.has(tile) { @waiting.has(tile) or @running.has(tile) }
  }
  claim not (@idle.is_empty() and @running.is_empty())
  claim every method { @min_tile == old @min_tile }

type Watch { job: Job, patience: Patience, waited: F64 = 0.0 }

pub spec fn Dispatcher.runs(self, job: Job) -> Bool { @running.get(job.tile)?.job == job }

pub spec fn Dispatcher.has(self, tile: Tile) -> Bool { @in_hand.has(tile) }

pub spec fn Dispatcher.has_cell(self, cell: Cell) -> Bool {
  any tile: Tile { @has(tile) and tile.holds(cell) }
}

// Tiles only wait while some job is running.
pub spec fn Dispatcher.is_working(self) -> Bool { @waiting.is_empty() or not @running.is_empty() }

// Each job that has started since `before` has been sent out, with an alarm to follow it up.
pub spec fn Dispatcher.has_sent_new_jobs(self, before: Dispatcher, outbox: Outbox) -> Bool {
  every job: Job {
    if @runs(job) and not before.runs(job) { is_sent(job, outbox) }
  }
}

spec fn is_sent(job: Job, outbox: Outbox) -> Bool {
  outbox.messages.has(:assign(job)) and outbox.follows_up(job)
}

// Nothing is taken out of the outbox, and the only new messages are assignments.
pub spec fn only_assigns(before: Outbox, after: Outbox) -> Bool {
  before.alarms.is_prefix_of(after.alarms)
    and before.messages.is_prefix_of(after.messages)
    and every message in after.messages { before.messages.has(message) or message is :assign(_) }
}

// What holds after any news. Each new job is sent, nothing else is, no tile is left waiting while
// no job runs, and no small tile is quartered for silence.
pub spec fn Dispatcher.keeps_work_going(
  self,
  before: Dispatcher,
  outbox_before: Outbox,
  outbox: Outbox,
) -> Bool {
  @has_sent_new_jobs(before, outbox)
    and only_assigns(outbox_before, outbox)
    and (@is_working() or not before.is_working())
    and outbox.spares_small_tiles(outbox_before, @min_tile)
}

// What also holds, unless the news is that a tile counts.
pub spec fn Dispatcher.keeps_every_cell(self, before: Dispatcher) -> Bool {
  every cell: Cell {
    if before.has_cell(cell) { @has_cell(cell) }
  }
}

// The tile's quarters have taken its place, and no other tile has come or gone.
pub spec fn Dispatcher.has_quartered(self, before: Dispatcher, whole: Tile) -> Bool {
  every tile: Tile {
    @has(tile) == (whole.quarters().has(tile) or (before.has(tile) and tile != whole))
  }
}

pub spec fn Dispatcher.has_same_tiles(self, before: Dispatcher) -> Bool {
  every tile: Tile { @has(tile) == before.has(tile) }
}

pub proof fn Dispatcher.is_idle_when_done(self) {
  require @is_working(), every job: Job { not @runs(job) }

  claim every cell: Cell { not @has_cell(cell) }
}

// `interval` should be long enough for a job to be done and counted if no message goes astray.
pub fn Dispatcher.start(
  whole: Tile,
  workers: Size,
  interval: Duration,
  min_tile: MinTile,
  edit outbox: Outbox,
) -> Dispatcher {
  require workers >= 1, interval > 0s

  claim result.has(whole) and result.is_working()
  claim every job: Job {
    if result.runs(job) { is_sent(job, outbox) }
  }

  claim only_assigns(old outbox, outbox)
  claim result.min_tile == min_tile and outbox.spares_small_tiles(old outbox, min_tile)

  var in_hand = TileSet.new()
  in_hand.add(whole)
  var dispatcher = Dispatcher {
    interval,
    min_tile,
    in_hand,
    waiting: [whole],
    idle: Rota.new(workers),
  }

  dispatcher.assign_waiting(edit outbox)
  dispatcher
}

pub fn Dispatcher.is_finished(self) -> Bool { @in_hand.is_empty() }

pub fn Dispatcher.on_give_up(edit self, job: Job, excess: Excess, edit outbox: Outbox) {
  claim if (old self).runs(job) {
    @has_quartered(old self, job.tile)
  } else {
    identical(self, old self)
  }

  claim @keeps_every_cell(old self) and @keeps_work_going(old self, old outbox, outbox)

  if @running.get(job.tile)?.job != job { return }
  @reassign(job, :gave_up(excess), edit outbox)
}

pub fn Dispatcher.on_follow_up(edit self, job: Job, edit outbox: Outbox) {
  // A small tile stays whole, however long the silence.
  claim if job.tile.is_small(@min_tile) { @has_same_tiles(old self) }

  // A job that goes on is sent again, and followed up again.
  claim if @runs(job) { is_sent(job, outbox) }
  claim @keeps_every_cell(old self) and @keeps_work_going(old self, old outbox, outbox)

  edit watch = @running.get(job.tile) else return
  if watch.job != job { return }
  watch.waited += 1.0
  if watch.waited < watch.patience { return @send(job, edit outbox) }

  @patience = backoff.after_silence(@patience, watch.patience)
  @reassign(job, :silence, edit outbox)
}

// The tile may be one that was quartered, and then work on its parts is called off.
pub fn Dispatcher.on_counted(edit self, counted: Tile, edit outbox: Outbox) {
  claim every tile: Tile {
    @has(tile) == ((old self).has(tile) and not counted.encloses(tile))
  }

  claim @keeps_work_going(old self, old outbox, outbox)

  settled = @in_hand.inside(counted)
  if not settled.is_empty() {
    @patience = backoff.after_tile_counts(@patience, @running.size)
  }

  for at, tile in settled {
    invariant every other: Tile {
      @has(other) == ((old self).has(other) and not settled[..at].has(other))
    }

    @release(tile)
  }

  @assign_waiting(edit outbox)
}

// Hands out a job's tile again, whole or in quarters. Even a small tile is quartered if its worker
// gave up, since it might never fit the allowance, and then the survey couldn't finish.
fn Dispatcher.reassign(edit self, job: Job, cause: Cause, edit outbox: Outbox) {
  proved require @runs(job)

  claim if cause == :silence and job.tile.is_small(@min_tile) {
    @has_same_tiles(old self)
  } else {
    @has_quartered(old self, job.tile)
  }

  claim if @runs(job) { is_sent(job, outbox) }
  claim @keeps_every_cell(old self) and @keeps_work_going(old self, old outbox, outbox)

  @release(job.tile)
  stays_whole = cause == :silence and job.tile.is_small(@min_tile)
  parts: List<Tile> = if stays_whole { [job.tile] } else { job.tile.quarters() }

  // This differs from `not stays_whole` for a single cell that's given up, which is its own only
  // quarter. No worker gives up on one, but the dispatcher doesn't rely on that.
  is_split = parts.size > 1
  if is_split { outbox.record(:quartered(job.tile, cause)) }
  for at, part in parts {
    invariant every tile: Tile {
      @has(tile) == (parts[..at].has(tile) or ((old self).has(tile) and tile != job.tile))
    }

    @in_hand.add(part)
  }

  @waiting.append(parts.reversed())
  @assign_waiting(edit outbox)
}

// Lets go of a tile, and of its worker if it has one.
fn Dispatcher.release(edit self, tile: Tile) {
  @in_hand.remove(tile)
  if @running.swap_remove(tile) is some(watch) { @idle.push(watch.job.worker) }
}

fn Dispatcher.assign_waiting(edit self, edit outbox: Outbox) {
  claim @has_same_tiles(old self)
  claim @keeps_work_going(old self, old outbox, outbox)
  claim @is_working()

  while not @idle.is_empty() and @waiting.pop() is some(tile) {
    if not @in_hand.has(tile) { continue }
    worker = @idle.pop() else panic("a worker is idle")
    job = Job { number: @next_number, worker, tile }
    @next_number += 1
    @running[tile] = Watch { job, patience: @patience }
    outbox.record(:assigned(job))
    @send(job, edit outbox)
  }
}

fn Dispatcher.send(self, job: Job, edit outbox: Outbox) {
  outbox.send(:assign(job))
  outbox.set_alarm(@interval, :follow_up(job))
}
