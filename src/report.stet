// Words a survey's outcome, and the decisions along the way.
import unicode
import ./instant { Instant }
import ./listing { Listing }
import ./protocol { Cause, Decision, Overlap }
import ./shapes { Shape }
import ./simulation { Outcome }
import ./space_table
import ./tiles { Tile }

pub data Tally { quartered: Map<Cause, Int> = Map(), dropped: Map<Overlap, Int> = Map() }

pub fn Tally.add(edit self, decision: Decision) {
  match decision {
    :quartered(_, cause) => @quartered.increment(cause)
    :dropped(_, overlap) => @dropped.increment(overlap)
    :assigned(_) | :accepted(_) => {}
  }
}

pub fn trace_line(at: Instant, decision: Decision) -> Text {
  match decision {
    :assigned(job) => "{at} dispatcher assigns {job.tile} to worker {job.worker + 1}"
    :quartered(tile, cause) => "{at} dispatcher quarters {tile}: {cause.text()}"
    :accepted(tile) => "{at} collector accepts {tile}"
    :dropped(tile, overlap) => "{at} collector drops {tile}: {overlap.text}"
  }
}

// The summary comes last, so that it's still on the screen after the long lists. Only a raster has
// a listing.
pub fn text(outcome: Outcome, tally: Tally, listing: Listing?) -> Text {
  spaces = outcome.findings.stitched.spaces
  tiles = outcome.findings.tiles
  cells = tiles.sum(tile => tile.area())
  (table, totals) = match listing {
    some(listed) => (space_table.aligned(listed), listing_totals(listed, cells))
    none => (
      spaces_table(spaces),
      share("green spaces", spaces.size, spaces.sum(space => Int(space.area)), cells),
    )
  }

  "Green spaces, largest first\n{table}\n{tiles_table(tiles)}\n{summary(totals, outcome, tally)}"
}

fn spaces_table(spaces: [Shape]) -> Text {
  var rows: List<List<Text>> = [["area", "x", "y"]]
  for space in spaces.sorted_by(space => -space.area) {
    rows.push(["{space.area}", "{space.first.column}", "{space.first.row}"])
  }

  unicode.format_table(rows, [:right, :right, :right])
}

fn tiles_table(tiles: [Tile]) -> Text {
  var rows: List<List<Text>> = [["width", "height", "x", "y"]]
  for tile in tiles {
    rows.push(["{tile.width()}", "{tile.height()}", "{tile.left}", "{tile.top}"])
  }

  "Patchwork\n" + unicode.format_table(rows, [:right, :right, :right, :right])
}

fn listing_totals(listing: Listing, map_cells: Int) -> Text {
  green = listing.spaces.sum(space => Int(space.cells))
  """
    {share("green spaces", listing.spaces.size, green, map_cells)}
    {share("too small to list", listing.too_small, listing.too_small_cells, map_cells)}
    cells with no data: {listing.no_data_cells}
    """
}

fn share(title: Str, spaces: Size, cells: Int, map_cells: Int) -> Text {
  "{title}: {spaces}, with {cells} of the map's {map_cells} cells"
}

fn summary(totals: Str, outcome: Outcome, tally: Tally) -> Text {
  tiles = outcome.findings.tiles
  traffic = outcome.traffic
  """
    Summary
    {totals}
    tiles accepted: {tiles.size}, the last at {outcome.covered_at}
    tiles quartered: {count(tally.quartered, :gave_up(:memory))} for memory, {count(tally.quartered, :gave_up(:time))} for time, {count(tally.quartered, :silence)} for silence
    results dropped: {count(tally.dropped, :quarter_counts)} late, {count(tally.dropped, :parent_counts)} inside a larger tile, {count(tally.dropped, :repeat)} repeated
    messages: {traffic.sent} sent, {traffic.lost} lost, {traffic.repeated} repeated, {traffic.stalled} stalled
    areas and connections match a single machine's
    """
}

fn count<K: Key>(counts: Map<K, Int>, key: K) -> Int { counts.get(key) else 0 }
