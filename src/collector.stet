// The rules that the collector follows. It never sees the map, only the workers' summaries.
import ./labeling { Summary }
import ./land { Grid }
import ./patchwork { Patchwork }
import ./protocol { Message, Outbox, Overlap }
import ./stitching { Stitched, Stitcher }
import ./tiles { Cell, Tile, times_covered }

pub type Collector { patchwork: Patchwork, stitcher: Stitcher }
  claim @patchwork.whole == @stitcher.grid().whole()

  // The stitcher has the green cells of the accepted tiles, and no others.
  claim every cell: Cell {
    @stitcher.has(cell)
      == (@stitcher.grid().is_green(cell) and times_covered(@patchwork.accepted.keys(), cell) >= 1)
  }

// `tiles` is in the order of their first cells.
pub data Findings { tiles: List<Tile>, stitched: Stitched }

pub spec fn Collector.grid(self) -> Grid { @stitcher.grid() }

// Whether the cell is in an accepted tile.
pub spec fn Collector.covers(self, cell: Cell) -> Bool {
  times_covered(@patchwork.accepted.keys(), cell) >= 1
}

// If the message says that a tile counts, all of that tile really is covered.
pub spec fn Collector.backs(self, message: Message) -> Bool {
  every cell: Cell {
    if message is :counted(tile) and tile.holds(cell) { @covers(cell) }
  }
}

// It keeps only the map's size. The rest of the grid is for proofs.
pub fn Collector.new(grid: Grid) -> Collector {
  claim result.grid() == grid

  Collector { patchwork: Patchwork.new(grid.whole()), stitcher: Stitcher.new(proof_only(grid)) }
}

pub fn Collector.on_labeled(edit self, summary: Summary, edit outbox: Outbox) {
  proved require summary.is_true_of(@grid())

  claim @grid() == (old self).grid()
  claim every cell: Cell {
    if (old self).covers(cell) { @covers(cell) }
  }

  claim outbox.alarms == old outbox.alarms
  claim every message in outbox.messages {
    (old outbox.messages).has(message) or (message is :counted(_) and @backs(message))
  }

  // A result's shapes are stitched in once if its tile is accepted, and otherwise not at all.
  claim before Stitcher.add(_, added) { Patchwork.accept(_, added.tile) returned true }
  claim Stitcher.add.calls.size == @patchwork.accepted.size - old @patchwork.accepted.size

  tile = summary.tile
  is_accepted = @patchwork.accept(tile)
  if is_accepted { @stitcher.add(summary) }

  // A tile with only a part covered needs no answer, since the dispatcher has quartered it.
  covering = @patchwork.covering(tile)
  if covering is some(counted) { outbox.send(:counted(counted)) }
  outbox.record(if is_accepted { :accepted(tile) } else { :dropped(tile, overlap(tile, covering)) })
}

fn overlap(dropped: Tile, covering: Tile?) -> Overlap {
  counted = covering else return :quarter_counts
  if counted == dropped { :repeat } else { :parent_counts }
}

// None until the whole map is covered.
pub fn Collector.findings(self) -> Findings? {
  claim if result is some(findings) {
    every cell: Cell {
      times_covered(findings.tiles, cell) == if @patchwork.whole.holds(cell) { 1 } else { 0 }
    }
  }

  claim result is not none or any cell: Cell { @grid().whole().holds(cell) and not @covers(cell) }
  claim if result is some(findings) { findings.stitched.is_true_of(@grid()) }

  if not @patchwork.is_complete() { return none }
  Findings {
    tiles: @patchwork.accepted.keys().sorted_by(tile => tile.first_cell()),
    stitched: @stitcher.finish(),
  }
}
