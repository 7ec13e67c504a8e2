# Notes

## Rules that must always hold
1. The accepted tiles cover every cell of the map exactly once. A tile and its quarters never both
   count, and nor does a result that arrives twice.
2. Every green space has the area and the connections that a single machine would find. Shapes that
   touch only at a corner stay separate, inside a tile and across tile boundaries.
3. A tile that's over a worker's memory or time allowance is quartered and reassigned, whatever
   `--min-tile` is, and its quarters hold all of its cells.
4. The survey finishes, however the network loses, repeats, delays or reorders messages, so long as
   some get through.
5. The same map, options and seed give the same run. A raster has the same trace and patchwork as a
   symbol map with the same green cells, whatever the least area.
6. The table of green spaces, the CSV and the labels never depend on the workers, allowances, faults,
   seed or `--min-tile`.
7. Each listed number labels exactly its own space's cells, whose count and edges are the table's.
8. A no-data cell is never green.
9. No output replaces the map, an exact copy of the map, the report or another output. That holds
   through hard and symbolic links, even one that goes by way of /dev/stdout.
10. A refusal prints no report and saves nothing.
11. No option is silently dropped.

## Other rules that a user would notice

### The survey
- An allowance too small for one cell (33 bytes, 84us) is refused, and so is a loss of 100%, since
  the survey could never finish.
- Workers read their tiles straight from the map. Only assignments and answers cross the network, and
  nodes don't crash.
- A tile that's over both allowances is reported under the one that ran out first. A worker takes
  the memory for a whole row's cells, or for a run of green, before it spends any time on them.
- With an odd side, the top or left quarters get the extra row or column. A tile that's one cell wide
  or high is halved.
- Only assignments are resent, so heavy loss is slow: about a million messages a tile at 99%.
- After a silence, a small tile goes at once to the worker that has been idle longest.
- After a silence, the dispatcher waits at least twice as long for later jobs as it did for that one.
  Each tile that counts shortens the wait by a sixteenth, or by one part in 2N if N jobs are running
  and N is over 8. The wait is never less than three follow-up intervals.
- A late result for a quartered tile counts if no part of that tile has been accepted yet, and its
  quarters are then dropped.
- The run goes on until no message is under way, so the summary includes results that were dropped
  after the last tile was accepted.

### Rasters and their options
- A raster's header may have blank lines. The labels copy its first five other lines as they're
  written.
- `ncols`, `nrows` and classes are plain digits, so `1.0`, `1e3` and `+1` are refused. `--green` takes
  no spaces, and its classes have up to ten digits too.
- A length's 20 decimal places are counted as written, before its exponent. So
  `-5.6843418860808015e-14` is read exactly, and a 21st digit after the point is refused even if it's 0.
- A cell size of 0 or less is refused in the same words as one that looks like degrees.
- `--min-area` may have an exponent or extra zeros, as in `1e4` or `2.500`. A symbol map refuses it
  even if it's 0.

### The report and the saved files
- Spaces of equal area, and the tiles, are listed in reading order.
- A coordinate that rounds to zero is printed as `0.00`, with no sign.
- Lines in the labels and the CSV end with LF.
- In the picture, two spaces that touch at a corner have different shades. A raster's other classes,
  and its spaces that are too small to list, all have one ground color.
- With a raster, an output's path that can't be followed, such as a loop of links, is a failed save.
  With a symbol map it's a refusal.
