// What a worker may spend on one tile, and what its work costs in the simulation.

pub data Cost { bytes: Size, time: Duration }

// A strip is a run of green cells in one row. Ragged green has many, so it's demanding.
pub const cell_cost = Cost { bytes: 1, time: 1us }
pub const strip_cost = Cost { bytes: 32, time: 20us }

// How many times as long as the fastest worker this one takes.
pub const max_slowness = 4
pub type Slowness = Int where 1 <= it <= max_slowness

// A single cell can't be quartered, so the least allowance has to be enough for one.
pub type Memory = Int where it >= 33, "must be at least 33 bytes, which one cell may need"
pub type Time = Duration where it >= 84us, "must be at least 84us, which one cell may need"
pub data Allowance { memory: Memory, time: Time }

// The part of its allowance that a tile is over.
pub table Excess | text: Str {
  memory         | "it needs too much memory"
  time           | "it takes too long"
}

// An amount of labeling. Its prices are README.md's, written out again so that claims check the
// constants above.
pub spec data Work { cells: Int, strips: Int }

pub spec fn Work.bytes(self) -> Int { @cells + 32 * @strips }
pub spec fn Work.micros(self, slowness: Slowness) -> Int { (@cells + 20 * @strips) * slowness }

pub spec fn Work.exceeds(self, excess: Excess, allowance: Allowance, slowness: Slowness) -> Bool {
  match excess {
    :memory => @bytes() > allowance.memory
    :time => @micros(slowness) > allowance.time.micros()
  }
}

pub spec fn Work.fits(self, allowance: Allowance, slowness: Slowness) -> Bool {
  not @exceeds(:memory, allowance, slowness) and not @exceeds(:time, allowance, slowness)
}

// Counts what has been spent on one tile.
pub type Meter {
  pub readonly allowance: Allowance,
  pub readonly slowness: Slowness,
  pub readonly bytes: Size = 0,
  pub readonly time: Duration = 0s,
}
  claim @bytes <= @allowance.memory and @time <= @allowance.time

pub spec fn Meter.has_paid_for(self, work: Work) -> Bool {
  opaque

  work.cells >= 0
    and work.strips >= 0
    and @bytes == work.bytes()
    and @time.micros() == work.micros(@slowness)
}

pub fn Meter.new(allowance: Allowance, slowness: Slowness) -> Meter {
  Meter { allowance, slowness }
}

// Pays for `count` things, or fails with an Excess. A worker only finds that it's out of time by
// using all of it.
pub fn Meter.charge(edit self, cost: Cost, count: Size) {
  proved require cost == cell_cost or cost == strip_cost

  claim @allowance == old @allowance and @slowness == old @slowness
  claim every paid: Work {
    total = if cost == cell_cost {
      Work { ..paid, cells: paid.cells + count }
    } else {
      Work { ..paid, strips: paid.strips + count }
    }

    if (old self).has_paid_for(paid) {
      if fails excess { total.exceeds(excess, @allowance, @slowness) } else { @has_paid_for(total) }
    }
  }

  bytes = @bytes + cost.bytes * count
  if bytes > @allowance.memory { fail Excess.memory }
  @bytes = bytes

  time = @time + cost.time * count * @slowness
  @time = min(time, @allowance.time)
  if time > @allowance.time { fail Excess.time }
}
