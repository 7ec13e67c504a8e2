# Notes

## Open questions about the spec
- **May a late result for a quartered tile still count?** The spec only says that a tile and its
  quarters never both count. Here the first to reach the collector wins: a late result counts if no
  part of its tile has been accepted yet, and its quarters are then dropped.
- **Is a tile that nobody hears about over its time allowance?** The dispatcher can't tell a slow
  worker from a stalled network, so it quarters that tile too. That's where late results come from.
- **Can nodes crash?** The spec names only a faulty network, so they don't.
- **How quick must a survey be when nearly every message is lost?** Only assignments are resent, so
  a tile is settled when three messages in a row get through. At 99% loss that's about a million
  messages a tile, and more workers make more tiles: a 48 by 32 map takes 4 seconds with 8 workers,
  and over a minute with 1,000. If each node resent its own messages it would take far fewer, but
  they'd need acknowledgments.

## Rules that must always hold
1. The accepted tiles cover every cell of the map exactly once. A tile and its quarters never both
   count, and nor does a result that arrives twice.
2. Every green space has the area and the connections that a single machine would find.
3. Shapes that touch only at a corner stay separate, inside a tile and across tile boundaries.
4. A tile that's over a worker's memory or time allowance is quartered and reassigned, and its
   quarters hold all of its cells.
5. The survey finishes, however the network loses, repeats, delays or reorders messages, so long as
   some get through.
6. The same map, options and seed give the same run.

## Other rules that a user would notice
- With an odd side, the top or left quarters get the extra row or column. A tile that's one cell wide
  or high is halved, and a single cell is assigned again as it is.
- An allowance too small for one cell (33 bytes, 84us) is refused, and so is a loss of 100%, since
  the survey could never finish.
- After a silence, the dispatcher waits at least twice as long for later jobs as it did for that one.
  Each tile that counts shortens the wait by a sixteenth, to no less than three follow-up intervals.
- Workers read their tiles straight from the map. Only assignments and answers cross the network.
- The run goes on until no message is under way, so the summary includes results that were dropped
  after the last tile was accepted.
- A tile that's over both allowances is reported under the one that ran out first. A worker takes
  the memory for a whole row's cells, or for a run of green, before it spends any time on them.
- Spaces of equal area, and the tiles, are listed in reading order.
- `--picture` replaces its file, but is refused if that file holds the map being measured, even one
  that was piped in.
- The picture is saved before the report is printed, so `| head` doesn't lose it. But a pipe that
  closes during `--trace` ends the survey there. The report is printed even if the save fails.
- In the picture, two spaces that touch at a corner have different shades.
