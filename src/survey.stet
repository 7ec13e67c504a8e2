// Surveys a map with the simulated nodes, and checks their findings against a single machine's.
import ./audit
import ./instant { Instant }
import ./land { Grid }
import ./listing { Listing }
import ./options { Measure }
import ./protocol { Decision }
import ./raster { Header }
import ./report { Tally }
import ./simulation { Outcome }
import ./single_machine { Answer }
import ./tiles { Tile }

// A survey that has passed its audit. Only a raster's has a listing.
pub type Survey {
  pub readonly grid: Grid,
  pub readonly answer: Answer,
  pub readonly tiles: List<Tile>,
  pub readonly listing: Listing?,
  pub readonly report: Text,
}
  claim if @listing is some(listed) { listed.is_true_of(@grid, @answer) }

pub fn Survey.run(
  take grid: Grid,
  header: Header?,
  options: Measure,
  on_decision: fn(Instant, Decision),
) -> Survey {
  var tally = Tally {}
  outcome = simulation.run(grid, options.setup(), (at, decision) => {
    tally.add(decision)
    on_decision(at, decision)
  })

  answer = single_machine.measure(grid)
  listing = header.map(it => Listing.new(grid, answer, it, options.min_area?.hundredths else 0))
  text = audited_report(grid, answer, outcome, tally, listing)
  Survey { grid, answer, tiles: outcome.findings.tiles, listing, report: text }
}

fn audited_report(
  grid: Grid,
  answer: Answer,
  outcome: Outcome,
  tally: Tally,
  listing: Listing?,
) -> Text {
  if not audit.agrees(grid, outcome.findings.stitched, answer) {
    panic("the collector's green spaces differ from a single machine's")
  }

  report.text(outcome, tally, listing)
}
