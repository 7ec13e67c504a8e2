const map = Tile { top: 0, left: 0, bottom: 8, right: 8 }
const first_job = Job { number: 0, worker: 0, tile: map }

fn quarter_job(number: Size, worker: Size, quarter: Size) -> Job {
  Job { number, worker, tile: map.quarters()[quarter] }
}

fn started(whole: Tile, workers: Size) -> Dispatcher {
  var outbox = Outbox {}
  dispatcher = Dispatcher.start(whole, workers, 1s, edit outbox)
  job = Job { ..first_job, tile: whole }
  expect outbox == Outbox {
    messages: [:assign(job)],
    alarms: [(1s, :follow_up(job))],
    decisions: [:assigned(job)],
  }

  dispatcher
}

fn outbox_of(act: fn(edit Outbox)) -> Outbox {
  var outbox = Outbox {}
  act(edit outbox)
  outbox
}

// Follows up a job until it's given up for lost, and returns how often it was sent again.
fn Dispatcher.wait_out(edit self, job: Job) -> Int {
  var resends = 0
  while outbox_of(outbox => @on_follow_up(job, edit outbox)).messages == [:assign(job)] {
    resends += 1
  }

  resends
}

test "a tile that a worker gives up on is quartered once, and its quarters take turns" {
  (excess, cause) = each((Excess.memory, Cause.memory), (Excess.time, Cause.time))
  var dispatcher = started(map, 2)
  expect outbox_of(outbox => dispatcher.on_give_up(first_job, excess, edit outbox)).decisions
    == [:quartered(map, cause), :assigned(quarter_job(1, 1, 0)), :assigned(quarter_job(2, 0, 1))]
  expect outbox_of(outbox => dispatcher.on_give_up(first_job, excess, edit outbox)) == Outbox {}
  expect outbox_of(outbox => dispatcher.on_follow_up(first_job, edit outbox)) == Outbox {}

  sent = map.quarters().map(tile => {
    expect not dispatcher.is_finished()
    outbox_of(outbox => dispatcher.on_counted(tile, edit outbox)).messages
  })

  expect sent == [[:assign(quarter_job(3, 1, 2))], [:assign(quarter_job(4, 0, 3))], [], []]
  expect dispatcher.is_finished()
}

test "a silent tile is quartered, and its quarters are given twice as long" {
  var dispatcher = started(map, 2)
  expect dispatcher.wait_out(first_job) == 2
  expect dispatcher.wait_out(quarter_job(1, 1, 0)) == 5
}

test "when a late parent counts, its quarters are called off" {
  var dispatcher = started(map, 2)
  _ = dispatcher.wait_out(first_job)
  expect outbox_of(outbox => dispatcher.on_counted(map, edit outbox)) == Outbox {}
  expect dispatcher.is_finished()
}

test "a silent single cell goes to the next worker, and the old job's news is ignored" {
  cell = Tile { ..map, bottom: 1, right: 1 }
  old_job = Job { ..first_job, tile: cell }
  var dispatcher = started(cell, 2)
  _ = dispatcher.wait_out(old_job)
  expect outbox_of(outbox => dispatcher.on_follow_up(old_job, edit outbox)) == Outbox {}
  expect outbox_of(outbox => dispatcher.on_give_up(old_job, :time, edit outbox)) == Outbox {}
  expect dispatcher.wait_out(Job { number: 1, worker: 1, tile: cell }) == 5
}

test "patience falls again as tiles are counted" {
  var dispatcher = started(map, 1)
  _ = dispatcher.wait_out(first_job)
  for tile in map.quarters()[..3] {
    _ = outbox_of(outbox => dispatcher.on_counted(tile, edit outbox))
  }

  expect dispatcher.wait_out(quarter_job(4, 0, 3)) == 4
}

test "a late parent that counts shortens patience once, however many jobs it calls off" {
  var dispatcher = started(map, 20)
  _ = dispatcher.wait_out(first_job)
  _ = dispatcher.wait_out(quarter_job(1, 1, 0))
  expect dispatcher.patience == 12.0
  _ = outbox_of(outbox => dispatcher.on_counted(map.quarters()[0], edit outbox))
  expect dispatcher.patience == 11.25
}
