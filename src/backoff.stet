// How long the dispatcher waits for an answer. Its patience falls far more slowly than it rises, so
// that few jobs run out of it.

// How many follow-up intervals a job gets before it's given up for lost.
pub type Patience = F64

// What a job gets on a healthy network.
pub const least_patience = 3.0

// A silence multiplies patience by this.
const rise_factor = 2.0

// A tile that counts takes off one part of the patience. When a stall ends, every running job may
// count at once, so the more jobs there are, the more parts.
const parts_per_running_job = 2
const fewest_parts = 16

// `exhausted` is what the silent job was given, so many that fall silent together raise patience
// just once. Without this rise, a bad network would shred the whole map into single cells.
pub fn after_silence(patience: Patience, exhausted: Patience) -> Patience {
  max(patience, exhausted * rise_factor)
}

pub fn after_tile_counts(patience: Patience, running_jobs: Size) -> Patience {
  parts = F64(max(parts_per_running_job * running_jobs, fewest_parts))
  max(patience * (parts - 1.0) / parts, least_patience)
}
