// The queue of idle workers. It starts with all of them in order, but only stores those that have
// had a job, since there may be far more workers than tiles.

pub type Rota { workers: Size, first_unused: Size = 0, returned: Deque<Size> = Deque() }

pub fn Rota.new(workers: Size) -> Rota { Rota { workers } }

pub fn Rota.is_empty(self) -> Bool { @first_unused >= @workers and @returned.is_empty() }

pub fn Rota.push(edit self, worker: Size) { @returned.push_back(worker) }

// Takes the worker that has been idle longest.
pub fn Rota.pop(edit self) -> Size? {
  if @first_unused >= @workers { return @returned.pop_front() }
  @first_unused += 1
  @first_unused - 1
}
