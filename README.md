# Map tiles that split themselves

This program tells a city planner how large each connected green space is. You give it a land-use
raster from a GIS and say which classes are green, and it gives you a table of the spaces. Cells
belong to one space if they share a side, and not if they only touch at a corner.

It also shows how several machines could share that job. Simulated workers each measure a rectangle
of the map, called a tile, and send their results over a faulty network to be stitched together.

## Measuring a raster
Run these commands in the project's folder. They build the program, write a raster of six cells and
measure it, with classes 10 and 41 to 43 as green.

```sh
stet build
cat > tmp/town.asc <<EOF
ncols 3
nrows 2
xllcorner 500
yllcorner 200
cellsize 10
NODATA_value -9
10 10 50
-9 50 41
EOF
tmp/main measure tmp/town.asc --green 10,41-43 --csv tmp/spaces.csv
```

The last command prints this report:

    Green spaces, largest first
    space  cells      m2    west   south    east   north  cut
        1      2  200.00  500.00  210.00  520.00  220.00  yes
        2      1  100.00  520.00  200.00  530.00  210.00  yes

    Patchwork
    width  height  x  y
        3       2  0  0

    Summary
    green spaces: 2, with 3 of the map's 6 cells
    too small to list: 0, with 0 of the map's 6 cells
    cells with no data: 1
    tiles accepted: 1, the last at 0.025215s
    tiles quartered: 0 for memory, 0 for time, 0 for silence
    results dropped: 0 late, 0 inside a larger tile, 0 repeated
    messages: 3 sent, 0 lost, 0 repeated, 0 stalled
    areas and connections match a single machine's

It also saves the table in tmp/spaces.csv:

    space,cells,m2,west,south,east,north,cut
    1,2,200.00,500.00,210.00,520.00,220.00,yes
    2,1,100.00,520.00,200.00,530.00,210.00,yes

Each row gives a space's number, its area in cells and in square meters, and its outermost edges.
Areas and edges are worked out exactly, and then rounded to two decimals, halves away from zero. A
space is `cut` if it reaches the map's edge or shares a side with a no-data cell, so that the real
one may be larger.

These options choose what's listed and saved:
- `--green LIST` is required, and says which classes are green. A no-data cell never is.
- `--min-area M2` leaves out each space whose `m2` is below it.
- `--csv PATH` saves the table.
- `--labels PATH` saves a raster in which each cell has its listed space's number, -1 for no data,
  or else 0.
- `--picture PATH` draws the map as an SVG. Only the listed spaces are green, and no data is blank.

The program exits with 2 for a bad map or option, and 3 if a file can't be saved. An option that's
given a value twice is refused, even if it's the same value. `--trace` and `--raster` take no value,
so they may be repeated. `tmp/main measure --help` lists all of a survey's options.

## How a survey works
The rest of the report says how the simulated survey went, which never changes the table.

A survey starts with the whole map as one tile. Each worker has an **allowance**, which is the most
memory and time that it may spend on a tile. If a tile needs more, the worker gives up, and the tile
is cut into quarters that are handed out in its place. A tile is also quartered after a **silence**,
which is when no answer about it comes in time, because messages were lost or held up. The tiles
whose results are accepted in the end are the **patchwork**. The report lists each one at its top
left cell, counting x and y from 0 at the top left of the map.

Three kinds of node do the work:
- The **dispatcher** (src/dispatcher.stet) hands out the tiles to the workers. It resends each
  assignment until the tile counts, and quarters the tile if its worker gives up or no answer comes.
  If no answer comes for a small tile, with no side longer than `--min-tile`, it assigns that tile
  again whole.
- A **worker** (src/worker.stet) labels its tile, which means finding its shapes of connected green.
  It sends the collector those shapes and where they reach the edge. It gives up when its memory or
  time runs out. A cell costs 1 byte and 1us, and each run of green in a row costs 32 bytes and 20us
  more. Workers take 1, 2, 3 or 4 times that long.
- The **collector** (src/collector.stet) accepts a result only if none of its cells is covered yet,
  and joins its shapes to their neighbors'. It tells the dispatcher which tile counts.

The **network** (src/network.stet) loses, repeats, delays and reorders messages, and stalls single
routes for up to 2 seconds at a time.

`--workers` says how many workers there are, and `--memory` and `--time` set their allowance.
`--loss`, `--repeats`, `--stalls`, `--delay` and `--seed` choose the network's faults. `--trace`
prints each decision as it's made.

The collector doesn't know single cells. So a raster's table, its labels and any picture come from
a flood fill, in which a single machine measures the whole map. The collector's spaces are checked
against it.

## What's proved, and what's only tested
**These rules are proved** for every map and every option, however messages are lost, repeated or
delayed:
- When a survey finishes, its accepted tiles cover every cell exactly once. So a tile and its
  quarters never both count. The collector stitches a result in once if it accepts the tile, and
  otherwise not at all.
- When a survey finishes, the collector has each of the map's green spaces once, with the right area
  and first cell, and no others. A space is all the green that you can walk to by steps up, down,
  left and right, as src/spaces.stet defines it.
- The same holds of each worker's result, within its tile. The result also says exactly where green
  reaches the tile's edge, and which shape it belongs to.
- A worker or the collector only joins two pieces that have cells side by side. A corner is never
  enough, inside a tile or between tiles.
- A worker labels a tile if it fits that worker's allowance, at that worker's speed and the costs
  above. Otherwise it gives up, but never on a single cell.
- When the dispatcher hears that a tile's current worker has given up, it quarters the tile, whatever
  `--min-tile` is. The quarters hold each of its cells once, and no others.
- A tile with no side longer than `--min-tile` is never quartered for silence. But a silence may pass
  it to a slower worker, and it's quartered if that one gives up.
- A survey never runs out of work while a cell is uncovered.
- Each number in a raster's table stands for one of the flood fill's spaces. It has that space's
  count of cells, its outermost rows and columns, and whether it's cut. The labels give that number
  to all of the space's cells, and to no others.
- Nothing is saved once the map or an option has been refused.
- The program tries to save the files before it prints the report. That's only proved for a run
  without `--trace`.

**The proofs stop short in three ways:**
- They don't show that a survey ends, which depends on the network's luck, or that it can't panic on
  a bad index or an overflow.
- They leave out reading the map and the options, turning cells into meters, and writing out the
  report and the files.
- They don't show that the flood fill is right. A raster's table, CSV and labels come from it, and so
  do the spaces in any picture.

**Every run checks** that the collector and the flood fill agree on each space's area and first cell,
and on which space each tile's shapes belong to. If not, the program panics. The check goes by each
shape's first cell, and doesn't compare the other cells. It's proved that no report or file is
written unless the check has passed. The check and the flood fill are themselves only tested.

**These rules are only tested:**
- A survey ends, even after a blackout or with 99% loss. That includes that the collector accepts a
  tile if none of its cells is covered, and that silence leads to quartering, or for a small tile to
  another assignment.
- Each worker is given the allowance and the speed described above. So no tile counts in a whole
  survey if it was too much for the worker that had it.
- No worker is left idle while a tile waits, and the dispatcher waits for an answer as long as
  NOTES.md says.
- Many workers on a stalled network don't shred the map. At `--stalls 100`, they leave the made-up
  cities with at most twice as many tiles as 8 workers do.
- Idle workers take no memory, and many busy ones slow the simulation by a small factor.
- A seed repeats its run. The compiler does check that the simulation uses no clock and no outside
  randomness.
- The map and the options are read as this page says, and the network's faults come at the rates
  that are asked for. The report, the trace, the picture and the made-up cities come out as described.
- No file replaces the map, the report or another output.
- A raster's areas and coordinates agree with exact fractions, and the right spaces are listed, in the
  right order. The labels have -1 for no data, and 0 for any other cell outside a listed space.
- A raster's table, CSV and labels don't depend on the workers, allowances, faults, seed or
  `--min-tile`. Its trace and patchwork are those of a symbol map with the same green.

The tests include an adversary that delivers, repeats and loses messages and rings alarms in any
order.

## Maps
A map is a raster or a symbol map. It's read from standard input if you name no file.

One UTF-8 byte order mark is skipped at the very start of a symbol map or a raster, and isn't copied
to the labels. A mark anywhere else is refused.

### Rasters
A map whose first word is `ncols` is an Esri ASCII raster, in meters. Its header has `ncols`, `nrows`,
`xllcorner` or `xllcenter`, `yllcorner` or `yllcenter`, `cellsize` (0.01 to 10000) and perhaps
`NODATA_value`, in that order. A whole number follows for each cell, northern row first. The last
line needs no ending, so a file that's cut inside its last class goes unnoticed.

### Symbol maps
A symbol map has a line for each row and a symbol for each cell: `p` park, `w` woods, `#` building,
`.` street or `~` water. Parks and woods are green. Areas are in cells, and a space or a tile is
listed at its first cell in reading order, counting from 0 at the top left.

    $ printf 'pp..\npw.#\n..pp\n~.pp\n.ppp\n' | tmp/main measure --memory 70
    Green spaces, largest first
    area  x  y
       7  2  2
       4  0  0

    Patchwork
    width  height  x  y
        2       3  0  0
        2       3  2  0
        2       2  0  3
        2       2  2  3

    Summary
    green spaces: 2, with 11 of the map's 20 cells
    tiles accepted: 4, the last at 0.189746s
    tiles quartered: 1 for memory, 0 for time, 0 for silence
    results dropped: 0 late, 0 inside a larger tile, 0 repeated
    messages: 18 sent, 2 lost, 0 repeated, 0 stalled
    areas and connections match a single machine's

### Made-up cities
The `city` command makes up a symbol map to experiment with, of 768 by 512 cells by default. These
commands draw its spaces and its patchwork, and then show the results that a bad network makes late.

    tmp/main city > tmp/city.txt
    tmp/main measure tmp/city.txt --picture tmp/city.svg
    tmp/main measure tmp/city.txt --trace --loss 30 --stalls 20 | grep "it's late"

A city of 100 million cells takes about 5 seconds and 1 GB. Each green space adds about 270 bytes, so
a checkerboard of 4 million cells takes 570 MB.

`city --raster` prints the made-up city with classes 1 to 5 for `p w # . ~`, so survey it with
`--green 1-2`. At 100 million cells, with the CSV and labels, that takes about 10 seconds and 1.3 GB.
Random specks of that size, with 13 million spaces and all three files, take a minute and 5 GB.

## Small tiles
A tile is quartered when no answer comes, so a bad network shreds the patchwork. `--min-tile N` says
how small is small enough, for a symbol map or a raster. N counts cells, from 1 (the default) to
1000000. A tile is small if neither its width nor its height is more than N, and after a silence a
small tile is assigned again whole. The green spaces, the CSV and the labels don't depend on N.

The patchwork can still have sides shorter than N, in two ways:
- A tile that isn't small is quartered as usual. With `--stalls 30`, the city's tiles go down to 6 by
  4, and `--min-tile 16` stops them at 12 by 8.
- A tile that a worker gives up on, for memory or time, is quartered even if it's small. Otherwise
  the survey might never finish. That's so even if a faster worker could have done it.

## Saved files
`--picture`, `--csv` and `--labels` replace their files. One is refused if it would replace the map,
another of them, or the file that the report goes to, as in `--csv out > out` or `--csv out >> out`.
A stream's own name, such as /dev/stdout or /dev/fd/1, is allowed, so `--csv /dev/stdout > out` puts
the CSV ahead of the report. The program can't see past a pipe, so `--csv out | tee out` isn't refused.

A survey whose report would go into the map, as with `>> town.asc`, is refused too. But with
`> town.asc`, the shell empties the map before the program starts.

The files are saved before the report is printed, so `| head` doesn't lose them. But a pipe that
closes during `--trace` ends the survey there. If a save fails, the other files are still saved and
the report is still printed.

There are two more limits:
- A piped map's file is protected only if the map arrives byte for byte. If `tr` or `sed` changes it
  on the way, an output can replace that file.
- Saving to a named pipe fails with exit 3.

## Pictures
A picture's longer side is about 1536 pixels, and at that size the patchwork's lines are one pixel
wide. They grow with the picture when you zoom in.

Pictures open in GNOME's SVG reader, librsvg 2.54, with its usual limits. Those allow a million
elements, which hold just under 250 million rectangles. Each tile is a rectangle, and so is each run
of one color in a row, so any map of up to 120 million cells fits. The reader needs memory of about
five times the file's size. The city of 10000 by 10000 makes a file of 185 MB, which opens in about
10 seconds and 1 GB. The largest that has been tried had 130 million rectangles, and took 12 GB.
