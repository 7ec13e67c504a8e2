import ./land { Grid }
import ./samples { descend, grid_of, summary_of }

fn ring() -> Grid { grid_of("pppp\np..p\np..p\npppp") }

fn Collector.given(edit self, tile: Tile) -> Outbox {
  var outbox = Outbox {}
  @on_labeled(summary_of(ring(), tile), edit outbox)
  outbox
}

fn Collector.expect_the_ring_in(self, tiles: [Tile]) {
  findings = @findings() else panic("the map is covered")
  expect findings.tiles == tiles
  expect findings.stitched.spaces.map(space => space.area) == [12]
}

test "a late parent is dropped once a quarter counts, before the map is covered and after" {
  whole = ring().whole()
  var collector = Collector.new(ring())
  for quarter in whole.quarters().reversed() {
    expect collector.findings() is none
    expect collector.given(quarter)
      == Outbox { messages: [:counted(quarter)], decisions: [:accepted(quarter)] }
    expect collector.given(whole) == Outbox { decisions: [:dropped(whole, :quarter_counts)] }
  }

  collector.expect_the_ring_in(whole.quarters())
}

test "a quarter of a tile that counts is dropped, and the dispatcher is told of that tile" {
  whole = ring().whole()
  var collector = Collector.new(ring())
  _ = collector.given(whole)
  quarter = descend(whole, [1, 2])
  expect collector.given(quarter)
    == Outbox { messages: [:counted(whole)], decisions: [:dropped(quarter, :parent_counts)] }
  collector.expect_the_ring_in([whole])
}

test "a repeat is dropped but answered, since the first answer may have been lost" {
  whole = ring().whole()
  var collector = Collector.new(ring())
  _ = collector.given(whole)
  expect collector.given(whole)
    == Outbox { messages: [:counted(whole)], decisions: [:dropped(whole, :repeat)] }
  collector.expect_the_ring_in([whole])
}
