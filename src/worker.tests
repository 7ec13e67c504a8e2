import ./samples { ample, grid_of, summary_of }

// The map has 8 cells and 4 strips, so it costs 136 bytes and 88us on the fastest worker.
fn map() -> Grid { grid_of("p.p.\n.p.p") }
fn job(number: Size) -> Job { Job { number, worker: 0, tile: map().whole() } }

fn result_of(number: Size) -> Message {
  :labeled(job(number), Frozen.of(summary_of(map(), map().whole())))
}

fn Worker.assigned(edit self, number: Size) -> Outbox {
  var outbox = Outbox {}
  @on_assign(job(number), map(), edit outbox)
  outbox
}

fn Worker.woken(edit self, number: Size) -> List<Message> {
  var outbox = Outbox {}
  @on_work_done(job(number), edit outbox)
  outbox.messages
}

test "a result is sent when the work is done, and again whenever it's asked for" {
  var worker = Worker.new(ample, 2)
  expect worker.assigned(5) == Outbox { alarms: [(176us, :work_done(job(5)))] }
  expect worker.assigned(5) == Outbox {}
  expect worker.woken(5) == [result_of(5)]
  expect worker.assigned(5) == Outbox { messages: [result_of(5)] }
}

test "a newer job replaces the one in hand, and an older one is ignored" {
  var worker = Worker.new(ample, 1)
  _ = worker.assigned(5)
  _ = worker.assigned(7)
  expect worker.woken(5) == []
  expect worker.woken(7) == [result_of(7)]
  expect worker.assigned(each(5, 6)) == Outbox {}
}

test "a worker gives up on a tile that needs too much memory" {
  var worker = Worker.new(Allowance { memory: 135, time: 1s }, 1)
  _ = worker.assigned(0)
  expect worker.woken(0) == [:give_up(job(0), :memory)]
}

test "a worker gives up when its time runs out" {
  var worker = Worker.new(Allowance { memory: 136, time: 100us }, 2)
  expect worker.assigned(0).alarms == [(100us, :work_done(job(0)))]
  expect worker.woken(0) == [:give_up(job(0), :time)]
}
