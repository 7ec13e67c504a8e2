// Runs the nodes over the faulty network, in simulated time that starts at 0.
import ./allowance { Allowance }
import ./cluster { Cluster, WorkerCount }
import ./collector { Collector, Findings }
import ./instant { Instant }
import ./land { Grid }
import ./network { Faults, Network, Traffic }
import ./protocol { Alarm, Decision, Job, Message, Outbox }
import ./tiles { Cell, MinTile, times_covered }

pub data Setup {
  workers: WorkerCount,
  allowance: Allowance,
  faults: Faults,
  seed: Int,
  min_tile: MinTile,
}

// `covered_at` is when the collector accepted its last tile.
pub data Outcome { findings: Findings, covered_at: Instant, traffic: Traffic }

type Happening = arrival(Message) | alarm(Alarm)

// `order` breaks ties, so that a run can be repeated exactly.
type Event { at: Instant, order: Int, happening: Happening }
type Agenda { events: Heap<Event> = Heap(), scheduled: Int = 0 }

// The run goes on until nothing is left under way, so every late result gets to the collector
// before its findings are read. It uses no clock and no outside randomness, so a seed repeats it.
pub fn run(grid: Grid, setup: Setup, on_decision: fn(Instant, Decision)) -> Outcome uses nothing {
  // The accepted tiles cover every cell of the map exactly once, and nothing else.
  claim every cell: Cell {
    times_covered(result.findings.tiles, cell)
      == if cell.row < grid.height and cell.column < grid.width { 1 } else { 0 }
  }

  // The green spaces are the map's own, each with its area and its first cell.
  claim result.findings.stitched.is_true_of(grid)

  // It can't run out of things to do while a cell is still uncovered.
  claim Collector.findings never returned none

  var outbox = Outbox {}, agenda = Agenda {}, now = instant.start, covered_at = instant.start
  var net = Network.new(setup.faults, setup.seed)
  interval = follow_up_interval(setup)
  var nodes =
    Cluster.start(grid, setup.workers, setup.allowance, interval, setup.min_tile, edit outbox)
  loop {
    invariant nodes.is_true_of(grid) and outbox.is_true_of(grid) and agenda.is_true_of(grid)
    invariant nodes.backs(outbox) and agenda.is_backed_by(nodes.collector)
    invariant every job: Job {
      if nodes.dispatcher.runs(job) { outbox.follows_up(job) or agenda.follows_up(job) }
    }

    // So `on_decision` never hears that silence quartered a small tile.
    invariant nodes.dispatcher.min_tile == setup.min_tile
    invariant every made in outbox.decisions { not made.shreds(setup.min_tile) }

    for decision in outbox.decisions {
      if decision is :accepted(_) { covered_at = now }
      on_decision(now, decision)
    }

    agenda.post(outbox, now, edit net)
    event = agenda.events.pop(is_earlier) else break
    now = event.at
    outbox = Outbox {}
    match event.happening {
      :arrival(message) => nodes.deliver(message, grid, edit outbox)
      :alarm(alarm) => nodes.ring(alarm, edit outbox)
    }
  }

  proof nodes.dispatcher.is_idle_when_done()
  findings = nodes.collector.findings() else never
  Outcome { findings, covered_at, traffic: net.traffic }
}

// A job takes three messages and at most the time allowance. The margin keeps a small allowance on
// a quick network from flooding a stalled route with follow-ups.
fn follow_up_interval(setup: Setup) -> Duration {
  setup.allowance.time + setup.faults.delay * 3 + 50ms
}

spec fn Agenda.is_true_of(self, grid: Grid) -> Bool {
  every event in @events.items() {
    if event.happening is :arrival(message) { message.is_true_of(grid) }
  }
}

spec fn Agenda.is_backed_by(self, collector: Collector) -> Bool {
  every event in @events.items() {
    if event.happening is :arrival(message) { collector.backs(message) }
  }
}

spec fn Agenda.follows_up(self, job: Job) -> Bool {
  any event in @events.items() { event.happening == Happening.alarm(:follow_up(job)) }
}

// Sets a node's alarms, and hands its messages to the network.
fn Agenda.post(edit self, outbox: Outbox, now: Instant, edit net: Network) {
  // The network never alters a message, or makes one up.
  claim every event in @events.items() {
    if event.happening is :arrival(message) {
      (old @events).items().has(event) or outbox.messages.has(message)
    }
  }

  // An alarm is never lost.
  claim every job: Job {
    if (old self).follows_up(job) or outbox.follows_up(job) { @follows_up(job) }
  }

  for (wait, alarm) in outbox.alarms { @add(now.after(wait), :alarm(alarm)) }
  for message in outbox.messages {
    for arrives in net.carry(message.route(), now) { @add(arrives, :arrival(message)) }
  }
}

fn Agenda.add(edit self, at: Instant, take happening: Happening) {
  @events.push(Event { at, order: @scheduled, happening }, is_earlier)
  @scheduled += 1
}

fn is_earlier(a: Event, b: Event) -> Bool { (a.at, a.order) < (b.at, b.order) }
