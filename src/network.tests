import ./instant { start }
import ./samples { perfect }

const to_collector = (Node.worker(0), Node.collector)

test "a perfect network delivers each message once, at once" {
  var network = Network.new(perfect, 1)
  for count in 0..100 {
    expect network.carry(to_collector, start.after(1s * count)) == [start.after(1s * count)]
  }

  expect network.traffic == Traffic { sent: 100 }
}

test "about the asked share of messages is lost or repeated, and the totals say how many" {
  var network = Network.new(Faults { ..perfect, loss: 20, repeats: 50 }, 1)
  copies = List.filled_by(1000, _ => network.carry(to_collector, start).size)
  lost = copies.count(count => count == 0)
  repeated = copies.count(count => count == 2)
  expect 160 < lost < 240 and 350 < repeated < 450
  expect network.traffic == Traffic { sent: 1000, lost, repeated }
}

test "a route is stalled for about the asked share of the time" {
  stalls = each(5, 30, 70)
  var network = Network.new(Faults { ..perfect, stalls }, 1)
  sent = List.filled_by(10_000, count => start.after(500ms * count))
  var held = 0
  for now in sent {
    if network.carry(to_collector, now) != [now] { held += 1 }
  }

  expect (held - 100 * stalls).abs() < 250 and network.traffic.stalled == held
}

test "delays stay within their limit, and reorder messages" {
  var network = Network.new(Faults { ..perfect, delay: 10ms }, 1)
  arrivals = List.filled_by(100, count => network.carry(to_collector, start.after(1ms * count))[0])
  for count, arrival in arrivals {
    expect start.after(1ms * count) <= arrival <= start.after(1ms * count + 10ms)
  }

  expect not arrivals.is_sorted()
}

test "a stalled route lets its messages go together" {
  var network = Network.new(Faults { ..perfect, stalls: 100 }, 1)
  released = network.carry(to_collector, start)[0]
  expect start < released <= start.after(2s)
  expect network.carry(to_collector, released.after(-1us)) == [released]
  expect network.carry((:worker(1), :collector), start) != [released]
  expect network.traffic == Traffic { sent: 3, stalled: 3 }
}
