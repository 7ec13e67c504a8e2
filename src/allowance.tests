test "memory can be used to the last byte" {
  var meter = Meter.new(Allowance { memory: 100, time: 1s }, 1)
  meter.charge(strip_cost, 3)
  meter.charge(cell_cost, 4)
  expect meter.bytes == 100 and meter.time == 64us
  expect meter.charge(cell_cost, 1) fails :memory
}

test "a slow worker runs out of time sooner, and has then used all of it" {
  var meter = Meter.new(Allowance { memory: 1000, time: 100us }, 3)
  meter.charge(cell_cost, 30)
  expect meter.time == 90us
  expect meter.charge(cell_cost, 4) fails :time
  expect meter.time == 100us
}

fn pay_for_a_green_cell(allowance: Allowance, slowness: Slowness) {
  var meter = Meter.new(allowance, slowness)
  meter.charge(cell_cost, 1)
  meter.charge(strip_cost, 1)
}

expect pay_for_a_green_cell(Allowance { memory: 33, time: 84us }, max_slowness) succeeds

test "any worker can afford a single cell" (allowance: Allowance, slowness: Slowness) {
  expect pay_for_a_green_cell(allowance, slowness) succeeds
}
