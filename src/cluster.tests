// Here an adversary takes the place of the network and the clock. It may hold any message for any
// time, and ring any alarm early or late.
import random
import ./protocol { Decision }
import ./samples { SmallSide, Speckled, expect_right, fits }

type Move = deliver(u8) | deliver_a_copy(u8) | lose(u8) | ring(u8)
type UpToFourWorkers = Int where 1 <= it <= 4
type TightMemory = Int where 33 <= it <= 2000

// The outbox is never emptied, so it holds whatever is still under way.
type Game { grid: Grid, allowance: Allowance, cluster: Cluster, pending: Outbox }

fn Game.new(grid: Grid, workers: WorkerCount, memory: TightMemory, min_tile: MinTile = 1) -> Game {
  var pending = Outbox {}
  allowance = Allowance { memory, time: 1ms }
  cluster = Cluster.start(grid, workers, allowance, 1s, min_tile, edit pending)
  Game { grid, allowance, cluster, pending }
}

fn Game.play(edit self, move: Move) {
  match move {
    :deliver(pick) | :deliver_a_copy(pick) | :lose(pick) => if not @pending.messages.is_empty() {
      message = @pending.messages.remove(Int(pick) % @pending.messages.size)
      @expect_allowance_kept(message)
      if move is :deliver_a_copy(_) { @pending.send(message) }
      if move is not :lose(_) { @cluster.deliver(message, @grid, edit @pending) }
    }
    :ring(pick) => if not @pending.alarms.is_empty() {
      (_, alarm) = @pending.alarms.remove(Int(pick) % @pending.alarms.size)
      @cluster.ring(alarm, edit @pending)
    }
  }
}

// A worker labels a tile just when it fits the allowance at that worker's own speed.
fn Game.expect_allowance_kept(self, message: Message) {
  if message is :labeled(job, _) | :give_up(job, _) {
    expect fits(@grid, job.tile, @allowance, job.worker) == (message is :labeled(_, _))
  }
}

// Plays fair until nothing is left to happen, and then checks the outcome.
fn Game.finish(edit self) {
  while not (@pending.messages.is_empty() and @pending.alarms.is_empty()) {
    @play(if @pending.messages.is_empty() { :ring(0) } else { :deliver(0) })
  }

  expect @cluster.dispatcher.is_finished()
  expect_right(@grid, @cluster.collector.findings() else panic("the survey didn't finish"))
}

test "whatever the adversary does first, the survey ends right" (
  map: Speckled,
  workers: UpToFourWorkers,
  memory: TightMemory,
  min_tile: SmallSide,
  moves: List<Move>,
) {
  var game = Game.new(map.grid(), workers, memory, each(1, min_tile))
  for move in moves { game.play(move) }
  game.finish()
}

test "after a long blackout, the survey still ends right" {
  grid = Speckled { width: 7, height: 5, green: 6, seed: 1 }.grid()
  var game = Game.new(grid, each(1, 4), 600, each(1, 4))
  for _ in 0..5000 {
    game.play(:lose(0))
    game.play(:ring(0))
  }

  expect game.pending.decisions.any(decision => decision is :quartered(_, :silence))
  game.finish()
}

test "long random games end right, with races won by parents and by quarters" {
  var decisions = List<Decision>()
  for seed in 0..60 {
    var rng = random.new(seed)
    var game =
      Game.new(Speckled { width: 13, height: 10, green: 6, seed: u16(seed) }.grid(), 4, 600)
    for _ in 0..400 {
      pick = u8(rng.below(256))
      moves: List<Move> = [
        :deliver(pick),
        :deliver_a_copy(pick),
        :lose(pick),
        :ring(pick),
        :ring(pick),
      ]
      game.play(moves[rng.below(moves.size)])
    }

    game.finish()
    decisions.extend(game.pending.decisions)
  }

  for overlap in protocol.Overlap.all {
    expect decisions.any(decision => decision is :dropped(_, reason) and reason == overlap)
  }
}
