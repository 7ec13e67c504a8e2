# Notes

## Open questions about the spec
None.

## Rules that must always hold
1. The accepted tiles cover every cell of the map exactly once. A tile and its quarters never both
   count, and nor does a result that arrives twice.
2. Every green space has the area and the connections that a single machine would find.
3. Shapes that touch only at a corner stay separate, inside a tile and across tile boundaries.
4. A tile that's over a worker's memory or time allowance is quartered and reassigned, whatever
   `--min-tile` is, and its quarters hold all of its cells.
5. The survey finishes, however the network loses, repeats, delays or reorders messages, so long as
   some get through.
6. The same map, options and seed give the same run.
7. Each listed number labels exactly its own space's cells, whose count and edges are the table's.
8. The table of green spaces, the CSV and the labels never depend on the workers, allowances, faults,
   seed or `--min-tile`.
9. A raster has the same trace and patchwork as a symbol map with the same green cells, whatever the
   least area.
10. A no-data cell is never green.
11. No output replaces the map, the report or another output, and a refusal prints no report and
    saves nothing.
12. No option is silently dropped.

## Other rules that a user would notice
- A late result for a quartered tile counts if no part of that tile has been accepted yet, and its
  quarters are then dropped.
- A tile that nobody hears about is quartered too, unless neither of its sides is over `--min-tile`.
  Then it's assigned again whole, at once, to the worker that has been idle longest. Nodes don't crash.
- Only assignments are resent, so heavy loss is slow: about a million messages a tile at 99%.
- With an odd side, the top or left quarters get the extra row or column. A tile that's one cell wide
  or high is halved.
- An allowance too small for one cell (33 bytes, 84us) is refused, and so is a loss of 100%, since
  the survey could never finish.
- After a silence, the dispatcher waits at least twice as long for later jobs as it did for that one.
  Each tile that counts shortens the wait by a sixteenth, or by one part in 2N if N jobs are running
  and N is over 8. The wait is never less than three follow-up intervals.
- Workers read their tiles straight from the map. Only assignments and answers cross the network.
- The run goes on until no message is under way, so the summary includes results that were dropped
  after the last tile was accepted.
- A tile that's over both allowances is reported under the one that ran out first. A worker takes
  the memory for a whole row's cells, or for a run of green, before it spends any time on them.
- `--trace` and `--raster` may be repeated, since they have no value to lose.
- Spaces of equal area, and the tiles, are listed in reading order.
- A file that's an exact copy of the map is protected from the outputs, just as the map is.
- A hard or symbolic link to the report's file is refused, even one that goes by way of /dev/stdout.
  A stream's own name, such as /dev/stdout or /dev/fd/1, is written ahead of the report.
- The files are saved before the report is printed, so `| head` doesn't lose them. But a pipe that
  closes during `--trace` ends the survey there. If a save fails, the other files are still saved and
  the report is still printed.
- In the picture, two spaces that touch at a corner have different shades. A raster's other classes,
  and its spaces that are too small to list, all have one ground color.
- A raster's header may have blank lines. The labels copy its first five other lines as they're
  written. Lines in the labels and the CSV end with LF.
- `ncols`, `nrows` and classes are plain digits, so `1.0`, `1e3` and `+1` are refused. `--green` takes
  no spaces, and its classes have up to ten digits too.
- A length's 20 decimal places are counted as written, before its exponent. So
  `-5.6843418860808015e-14` is read exactly, and a 21st digit after the point is refused even if it's 0.
- A cell size of 0 or less is refused in the same words as one that looks like degrees.
- A coordinate that rounds to zero is printed as `0.00`, with no sign.
- `--min-area` may have an exponent or extra zeros, as in `1e4` or `2.500`. A symbol map refuses it
  even if it's 0.
- With a raster, an output's path that can't be followed, such as a loop of links, is a failed save.
  With a symbol map it's a refusal.
