type RotaSize = Int where 0 <= it <= 5
type Step = pop | push(u8)

test "a rota agrees with a plain list of all the workers" (workers: RotaSize, steps: List<Step>) {
  var rota = Rota.new(workers), queue = List.filled_by(workers, worker => worker)
  for step in steps {
    match step {
      :pop => expect rota.pop() == if queue.is_empty() { none } else { some(queue.remove(0)) }
      :push(worker) => {
        rota.push(worker)
        queue.push(worker)
      }
    }

    expect rota.is_empty() == queue.is_empty()
  }
}
