# Map tiles that split themselves

Measures every connected green space in a land-use grid, with simulated workers on a faulty network.
Tiles that are too demanding are quartered, and a collector stitches together the tiles of all sizes.
It prints each green space's area and the final patchwork.

## Running it
`stet build` writes the program to tmp/main.

    tmp/main city > tmp/city.txt                          # make up a map of 768 by 512 cells
    tmp/main measure tmp/city.txt --picture tmp/city.svg  # survey it, and draw the patchwork
    tmp/main measure tmp/city.txt --trace --loss 30 --stalls 20 | grep "it's late"
    tmp/main measure --help                               # workers, allowances, faults and seed

A map has a line for each row and a symbol for each cell: `p` park, `w` woods, `#` building,
`.` street or `~` water. Parks and woods are green. Areas are in cells, and a space or a tile is
listed at its first cell in reading order, counting from 0 at the top left.

    $ printf 'pp..\npw.#\n..pp\n~.pp\n.ppp\n' | tmp/main measure --memory 70
    Green spaces, largest first
    area  x  y
       7  2  2
       4  0  0

    Patchwork
    width  height  x  y
        2       3  0  0
        2       3  2  0
        2       2  0  3
        2       2  2  3

    Summary
    green spaces: 2, with 11 of the map's 20 cells
    tiles accepted: 4, the last at 0.189746s
    tiles quartered: 1 for memory, 0 for time, 0 for silence
    results dropped: 0 late, 0 inside a larger tile, 0 repeated
    messages: 18 sent, 2 lost, 0 repeated, 0 stalled
    areas and connections match a single machine's

It exits with 2 for a bad map or option, and 3 if the picture can't be saved. A map of 100 million
cells takes about 5 seconds and 1 GB.

## The nodes
- The **dispatcher** (src/dispatcher.stet) starts with the whole map as one tile. It resends each
  assignment until the tile counts, and quarters the tile if its worker gives up or no answer comes.
- A **worker** (src/worker.stet) labels its tile, and sends the collector its shapes and where they
  reach the edge. It gives up when its memory or time runs out. A cell costs 1 byte and 1us, and each
  run of green in a row costs 32 bytes and 20us more. Workers take 1, 2, 3 or 4 times that long.
- The **collector** (src/collector.stet) accepts a result only if none of its cells is covered yet,
  and joins its shapes to their neighbors'. It tells the dispatcher which tile counts.

The **network** (src/network.stet) loses, repeats, delays and reorders messages, and stalls single
routes for up to 2 seconds at a time.

## How sure it is
**Proved,** for every input:
- When a survey finishes, its accepted tiles cover every cell exactly once, whatever the network
  did. So a tile and its quarters never both count.
- The collector stitches a result in once if it accepts the tile, and otherwise not at all.
- A tile's quarters hold each of its cells once, and no others.
- Two cells share a border just when they're side by side, and two runs of green in neighboring rows
  are taken to touch just when they share a column. A corner is enough for neither.
- A join merges two shapes and changes no other, and adding up shapes keeps the total area.

**Checked on every run,** and tested: the areas, and the space that each tile's shapes belong to,
equal those of a flood fill of the whole map. If they didn't, the program would panic and print no
report. This is what covers finding the runs and borders, and making the right joins from them.

**Only tested:** that a survey finishes, that tiles over an allowance are quartered and never count,
that a seed repeats its run, and reading the map, printing the report and drawing the picture. The
tests include an adversary that delivers, repeats and loses messages and rings alarms in any order.
