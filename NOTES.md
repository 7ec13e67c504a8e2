# Notes

## Open questions about the spec
- **May a late result for a quartered tile still count?** The spec only says that a tile and its
  quarters never both count. Here the first to reach the collector wins: a late result counts if no
  part of its tile has been accepted yet, and its quarters are then dropped.
- **Is a tile that nobody hears about over its time allowance?** The dispatcher can't tell a slow
  worker from a stalled network, so it quarters that tile too. That's where late results come from.
- **Can nodes crash?** The spec names only a faulty network, so they don't.

## Rules that must always hold
1. The accepted tiles cover every cell of the map exactly once. A tile and its quarters never both
   count, and nor does a result that arrives twice.
2. Every green space has the area and the connections that a single machine would find.
3. Shapes that touch only at a corner stay separate, inside a tile and across tile boundaries.
4. A tile that's over a worker's memory or time allowance is quartered and reassigned, and its
   quarters hold all of its cells.
5. The survey finishes, however the network loses, repeats, delays or reorders messages, so long as
   some get through.
6. The same map, options and seed give the same run.
