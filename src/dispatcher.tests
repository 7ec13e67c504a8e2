const map = Tile { top: 0, left: 0, bottom: 8, right: 8 }
const first_job = Job { number: 0, worker: 0, tile: map }

fn quarter_job(number: Size, worker: Size, quarter: Size) -> Job {
  Job { number, worker, tile: map.quarters()[quarter] }
}

fn started(whole: Tile, workers: Size, min_tile: MinTile = 1) -> Dispatcher {
  var outbox = Outbox {}
  dispatcher = Dispatcher.start(whole, workers, 1s, min_tile, edit outbox)
  job = Job { ..first_job, tile: whole }
  expect outbox == Outbox {
    messages: [:assign(job)],
    alarms: [(1s, :follow_up(job))],
    decisions: [:assigned(job)],
  }

  dispatcher
}

fn outbox_of(act: fn(edit Outbox)) -> Outbox {
  var outbox = Outbox {}
  act(edit outbox)
  outbox
}

// How often a job was sent again, and what the first follow-up that didn't resend it did.
data Silence { resends: Int, ending: Outbox }

// Follows up a job until it's given up for lost.
fn Dispatcher.wait_out(edit self, job: Job) -> Silence {
  var resends = 0
  loop {
    latest = outbox_of(outbox => @on_follow_up(job, edit outbox))
    if latest.messages != [:assign(job)] { return Silence { resends, ending: latest } }
    expect latest.decisions.is_empty()
    resends += 1
  }
}

test "even a small tile that's given up is quartered, just once, and its quarters take turns" {
  excess = each(Excess.all)
  var dispatcher = started(map, 2, each(1, 8))
  expect outbox_of(outbox => dispatcher.on_give_up(first_job, excess, edit outbox)).decisions == [
    :quartered(map, :gave_up(excess)),
    :assigned(quarter_job(1, 1, 0)),
    :assigned(quarter_job(2, 0, 1)),
  ]
  expect outbox_of(outbox => dispatcher.on_give_up(first_job, excess, edit outbox)) == Outbox {}
  expect outbox_of(outbox => dispatcher.on_follow_up(first_job, edit outbox)) == Outbox {}

  sent = map.quarters().map(tile => {
    expect not dispatcher.is_finished()
    outbox_of(outbox => dispatcher.on_counted(tile, edit outbox)).messages
  })

  expect sent == [[:assign(quarter_job(3, 1, 2))], [:assign(quarter_job(4, 0, 3))], [], []]
  expect dispatcher.is_finished()
}

test "a silent tile is quartered, and its quarters are given twice as long" {
  var dispatcher = started(map, 2, each(1, 7))
  expect dispatcher.wait_out(first_job).resends == 2
  expect dispatcher.wait_out(quarter_job(1, 1, 0)).resends == 5
}

test "when a late parent counts, its quarters are called off" {
  var dispatcher = started(map, 2)
  _ = dispatcher.wait_out(first_job)
  expect outbox_of(outbox => dispatcher.on_counted(map, edit outbox)) == Outbox {}
  expect dispatcher.is_finished()
}

test "a silent single cell goes to the next worker, and the old job's news is ignored" {
  cell = Tile { ..map, bottom: 1, right: 1 }
  old_job = Job { ..first_job, tile: cell }
  var dispatcher = started(cell, 2)
  _ = dispatcher.wait_out(old_job)
  expect outbox_of(outbox => dispatcher.on_follow_up(old_job, edit outbox)) == Outbox {}
  expect outbox_of(outbox => dispatcher.on_give_up(old_job, :time, edit outbox)) == Outbox {}
  expect dispatcher.wait_out(Job { number: 1, worker: 1, tile: cell }).resends == 5
}

test "a silent small tile goes whole to the next worker, who is given twice as long" {
  var dispatcher = started(map, 2, each(8, 1_000_000))
  silence = dispatcher.wait_out(first_job)
  next = Job { number: 1, worker: 1, tile: map }
  expect silence.resends == 2 and silence.ending.decisions == [:assigned(next)]
  expect outbox_of(outbox => dispatcher.on_give_up(first_job, :time, edit outbox)) == Outbox {}
  expect dispatcher.wait_out(next).resends == 5
}

test "patience falls again as tiles are counted" {
  var dispatcher = started(map, 1)
  _ = dispatcher.wait_out(first_job)
  for tile in map.quarters()[..3] {
    _ = outbox_of(outbox => dispatcher.on_counted(tile, edit outbox))
  }

  expect dispatcher.wait_out(quarter_job(4, 0, 3)).resends == 4
}

test "a late parent that counts shortens patience once, however many jobs it calls off" {
  var dispatcher = started(map, 20)
  _ = dispatcher.wait_out(first_job)
  _ = dispatcher.wait_out(quarter_job(1, 1, 0))
  expect dispatcher.patience == 12.0
  _ = outbox_of(outbox => dispatcher.on_counted(map.quarters()[0], edit outbox))
  expect dispatcher.patience == 11.25
}

test "with 16 jobs running, a tile that counts shortens patience by a thirty-second" {
  var dispatcher = started(map, 16)
  for _ in 0..2 {
    for watch in dispatcher.running.values() { _ = dispatcher.wait_out(watch.job) }
  }

  dispatcher.patience = 32.0
  tile = map.quarters()[0].quarters()[0]
  _ = outbox_of(outbox => dispatcher.on_counted(tile, edit outbox))
  expect dispatcher.patience == 31.0
}

// Each step is news of one of the jobs so far, which may be long over.
type News = given_up | silent | counted
data Step { news: News, pick: u8 }
type UpToSixteenWorkers = Int where 1 <= it <= 16
type FewCells = Int where 1 <= it <= 9

// What README.md and NOTES.md say of the dispatcher. `given` has the patience for each job.
type Model {
  workers: Int,
  min_tile: Int,
  unsettled: List<Tile> = [map],
  patience: F64 = 3.0,
  given: List<F64> = [3.0],
}

fn Model.hear(edit self, news: News, job: Job, jobs: [Job]) {
  if news == :counted {
    if not @unsettled.any(tile => job.tile.encloses(tile)) { return }
    busy = F64(min(@workers, @unsettled.size))
    parts = if busy > 8.0 { 2.0 * busy } else { 16.0 }
    @patience = max(@patience * (parts - 1.0) / parts, 3.0)
    @unsettled.retain(tile => not job.tile.encloses(tile))
  } else if @is_running(job, jobs) {
    if news == :given_up or max(job.tile.width(), job.tile.height()) > @min_tile {
      @unsettled.retain(tile => tile != job.tile)
      @unsettled.append(job.tile.quarters())
    }

    if news == :silent { @patience = max(@patience, 2.0 * @given[job.number]) }
  }
}

fn Model.is_running(self, job: Job, jobs: [Job]) -> Bool {
  @unsettled.has(job.tile) and not jobs[job.number + 1..].any(later => later.tile == job.tile)
}

fn jobs_in(outbox: Outbox) -> List<Job> {
  outbox.decisions.filter_map(decision => if decision is :assigned(job) { job } else { none })
}

// Patience doubles each time a small tile is silent, so a long wait is checked and then skipped.
// Returns how many follow-ups the running job should have left.
fn Dispatcher.skip_long_wait(edit self, job: Job, given: F64) -> F64 {
  if given <= 1000.0 { return given.ceil() }
  edit watch = @running[job.tile]
  expect watch.job == job and watch.patience == given
  watch.waited = given
  1.0
}

test "whatever the news, patience follows its rule and no worker is idle while a tile waits" (
  workers: UpToSixteenWorkers,
  min_tile: FewCells,
  steps: List<Step>,
) {
  var outbox = Outbox {}, model = Model { workers, min_tile }
  var dispatcher = Dispatcher.start(map, workers, 1s, min_tile, edit outbox)
  var jobs = jobs_in(outbox)
  for step in steps {
    job = jobs[Int(step.pick) % jobs.size]
    outbox = Outbox {}
    match step.news {
      :given_up => dispatcher.on_give_up(job, :memory, edit outbox)
      :counted => dispatcher.on_counted(job.tile, edit outbox)
      :silent => {
        follow_ups = if model.is_running(job, jobs) {
          dispatcher.skip_long_wait(job, model.given[job.number])
        } else {
          1.0
        }

        silence = dispatcher.wait_out(job)
        expect F64(silence.resends + 1) == follow_ups
        outbox = silence.ending
      }
    }

    model.hear(step.news, job, jobs)
    expect jobs_in(outbox).all(new => model.unsettled.has(new.tile))
    jobs.append(jobs_in(outbox))
    model.given.grow_to(jobs.size, model.patience)

    busy = jobs.filter(it => model.is_running(it, jobs)).map(it => it.worker)
    expect busy.size == min(workers, model.unsettled.size) and Set.of(busy).size == busy.size
    expect dispatcher.patience == model.patience
    expect dispatcher.is_finished() == model.unsettled.is_empty()
  }
}
