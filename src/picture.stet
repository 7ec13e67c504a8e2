// Draws the map as an SVG, with each green space in one shade and the patchwork on top.
import markup
import ./land { Grid, Use }
import ./listing { Listing }
import ./shades
import ./single_machine { Answer }
import ./tiles { Cell, Tile }

const longest_side_in_pixels = 1536

// GNOME's reader, librsvg, holds at most 10 MB of input, and only now and then lets go of it
// between elements. So a path has to be far shorter, though there can only be a million of them.
const rectangles_per_path = 250

const greens: List<Text> = [
  "#2e7d4f", "#8cc152", "#1b9e8a", "#5a8f29", "#c0cf3e", "#4fbf73", "#145a3c",
]

// A green cell is only drawn as ground if its space is too small to list. No data is left blank.
table ground_color(use: Use) -> Str? {
  :no_data                        => none
  :street                         => "#faf8f3"
  :water                          => "#9cc7e8"
  :building or :other_class       => "#ddd5c8"
  :park or :woods or :green_class => "#ddd5c8"
}

// The collector doesn't know single cells, so `answer` says which space each is in. Without a
// listing, every space is shown.
pub fn draw(grid: Grid, answer: Answer, tiles: [Tile], listing: Listing?) -> Html {
  var chosen = List<Size?>()
  for position, shade in shades.choose(grid, answer, greens.size) {
    chosen.push(
      if listing is some(listed) and listed.number_of(position) == 0 { none } else { shade }
    )
  }

  shown = chosen.count(shade => shade is not none)
  var layers = List<Html>()
  for color, paths in paths_by_color(grid, answer, chosen) {
    for path in paths.texts { layers.push("<path fill='{color}' d='{path}'/>\n") }
  }

  // A line's width is given in cells, since not every reader knows `non-scaling-stroke`.
  scale = F64(longest_side_in_pixels) / F64(max(grid.width, grid.height))
  var outlines = Paths {}
  for tile in tiles { outlines.add(tile) }
  for path in outlines.texts {
    layers.push("""
      <path fill="none" stroke="#7a1f3d" stroke-width="{1.0 / scale}" d="{path}"/>

      """)
  }

  """
    <svg xmlns="http://www.w3.org/2000/svg" viewBox="0 0 {grid.width} {grid.height}" shape-rendering="crispEdges"
      width="{(F64(grid.width) * scale).ceil()}" height="{(F64(grid.height) * scale).ceil()}">
    <title>{shown.with_noun("green space", "green spaces")} in {tiles.size.with_noun("tile", "tiles")}</title>
    {layers}</svg>

    """
}

// Each run of one color in a row is a rectangle in that color's paths.
fn paths_by_color(grid: Grid, answer: Answer, chosen: [Size?]) -> Map<Text, Paths> {
  var paths = Map<Text, Paths>()
  for row in 0..grid.height {
    var column = 0
    while column < grid.width {
      left = column
      color = color_at(grid, answer, chosen, Cell { row, column })
      while column < grid.width and color_at(grid, answer, chosen, Cell { row, column }) == color {
        column += 1
      }

      paths.get_or_insert(color else continue, Paths {})
        .add(Tile { top: row, left, bottom: row + 1, right: column })
    }
  }

  paths
}

fn color_at(grid: Grid, answer: Answer, chosen: [Size?], cell: Cell) -> Str? {
  if answer.position_at(grid, cell) is some(position) and chosen[position] is some(shade) {
    return greens[shade]
  }

  ground_color(grid.at(cell))
}

// Rectangles that are drawn alike, in as many paths as they need.
type Paths { texts: List<Text> = [], rectangles: Size = 0 }

fn Paths.add(edit self, tile: Tile) {
  if @rectangles % rectangles_per_path == 0 { @texts.push("") }
  @texts[@rectangles / rectangles_per_path].add(rectangle(tile))
  @rectangles += 1
}

fn rectangle(tile: Tile) -> Text {
  "M{tile.left} {tile.top}h{tile.width()}v{tile.height()}h-{tile.width()}z"
}
