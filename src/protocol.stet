// What the nodes say to each other. A node has no clock and no network of its own: it's handed a
// message or an alarm, and puts what it wants done in an Outbox.
import ./allowance { Excess }
import ./labeling { Summary }
import ./land { Grid }
import ./tiles { Tile }

pub type Node = dispatcher | collector | worker(Size)

// One worker's turn at one tile. Later jobs have higher numbers.
pub data Job { number: Size, worker: Size, tile: Tile }

// Any of these may be lost, repeated or late. Only `assign` is resent on a timer. Each of the
// others answers the one before, so a repeated `assign` makes up for any loss.
pub type Message =
  | assign(Job)
  | give_up(Job, Excess)
  | labeled(Job, Frozen<Summary>)
  | counted(Tile)

// Who sends the message, and who gets it.
pub fn Message.route(self) -> (Node, Node) {
  match self {
    :assign(job) => (:dispatcher, :worker(job.worker))
    :give_up(job, _) => (:worker(job.worker), :dispatcher)
    :labeled(job, _) => (:worker(job.worker), :collector)
    :counted(_) => (:collector, :dispatcher)
  }
}

pub spec fn Message.is_true_of(self, grid: Grid) -> Bool {
  if self is :labeled(_, summary) { summary.is_true_of(grid) } else { true }
}

// A node's reminder to itself, which doesn't cross the network.
pub type Alarm = work_done(Job) | follow_up(Job)

// What a node has decided, for the trace and the totals.
pub type Decision = assigned(Job) | quartered(Tile, Cause) | accepted(Tile) | dropped(Tile, Overlap)

// Whether a tile with no side longer than `min_tile` was quartered just because no answer came.
pub spec fn Decision.shreds(self, min_tile: Int) -> Bool {
  self is :quartered(tile, :silence)
    and max(tile.right - tile.left, tile.bottom - tile.top) <= min_tile
}

// Why a job came to nothing.
pub type Cause = gave_up(Excess) | silence

pub fn Cause.text(self) -> Str {
  match self {
    :gave_up(excess) => excess.text
    :silence => "no answer came"
  }
}

pub table Overlap | text: Str {
  repeat          | "it counts already"
  parent_counts   | "a larger tile counts already"
  quarter_counts  | "it's late, and a part of it counts already"
}

pub data Outbox {
  messages: List<Message> = [],
  alarms: List<(Duration, Alarm)> = [],
  decisions: List<Decision> = [],
}

pub spec fn Outbox.is_true_of(self, grid: Grid) -> Bool {
  every message in @messages { message.is_true_of(grid) }
}

pub spec fn Outbox.follows_up(self, job: Job) -> Bool {
  any timer in @alarms { timer.1 == Alarm.follow_up(job) }
}

// No decision that has been added since `before` shreds a tile.
pub spec fn Outbox.spares_small_tiles(self, before: Outbox, min_tile: Int) -> Bool {
  every decision in @decisions {
    before.decisions.has(decision) or not decision.shreds(min_tile)
  }
}

pub fn Outbox.send(edit self, take message: Message) { @messages.push(message) }
pub fn Outbox.set_alarm(edit self, after: Duration, alarm: Alarm) { @alarms.push((after, alarm)) }
pub fn Outbox.record(edit self, decision: Decision) { @decisions.push(decision) }
