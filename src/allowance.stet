// What a worker may spend on one tile, and what its work costs in the simulation.

pub data Cost { bytes: Size, time: Duration }

// A strip is a run of green cells in one row. Ragged green has many, so it's demanding.
pub const cell_cost = Cost { bytes: 1, time: 1us }
pub const strip_cost = Cost { bytes: 32, time: 20us }

// How many times as long as the fastest worker this one takes.
pub const max_slowness = 4
pub type Slowness = Int where 1 <= it <= max_slowness

// A single cell can't be quartered, so the least allowance has to be enough for one.
pub type Memory = Int where it >= 33, "must be at least 33 bytes, which one cell may need"
pub type Time = Duration where it >= 84us, "must be at least 84us, which one cell may need"
pub data Allowance { memory: Memory, time: Time }

pub type Excess = memory | time

// Counts what has been spent on one tile.
pub type Meter {
  pub readonly allowance: Allowance,
  slowness: Slowness,
  pub readonly bytes: Size = 0,
  pub readonly time: Duration = 0s,
}
  claim @bytes <= @allowance.memory and @time <= @allowance.time

pub fn Meter.new(allowance: Allowance, slowness: Slowness) -> Meter {
  Meter { allowance, slowness }
}

// Pays for `count` things, or fails with an Excess. A worker only finds that it's out of time by
// using all of it.
pub fn Meter.charge(edit self, cost: Cost, count: Size) {
  bytes = @bytes + cost.bytes * count
  if bytes > @allowance.memory { fail Excess.memory }
  @bytes = bytes

  time = @time + cost.time * count * @slowness
  @time = min(time, @allowance.time)
  if time > @allowance.time { fail Excess.time }
}
