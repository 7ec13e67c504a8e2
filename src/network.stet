// A network that loses, repeats, delays and reorders messages, but never alters one.
import random
import ./instant { Instant }
import ./protocol { Node }

pub type Percent = Int where 0 <= it <= 100, "must be from 0 to 100"
pub type Loss = Int where 0 <= it <= 99, "must be from 0 to 99, so that some messages get through"
pub type Delay = Duration where it >= 0s, "can't be negative"

pub data Faults {
  loss: Loss,        // the share of messages that are lost
  repeats: Percent,  // the share of the others that arrive twice
  stalls: Percent,   // the share of the time that each route holds its messages back
  delay: Delay,      // the longest that a message travels, apart from stalls
}

pub data Traffic { sent: Int = 0, lost: Int = 0, repeated: Int = 0, stalled: Int = 0 }

// Each route's time is cut into spells, and it's either open or stalled for the whole of one.
type Spell { ends: Instant, is_stalled: Bool }

const longest_spell = 2s

pub type Network {
  faults: Faults,
  rng: random.Rng,
  spells: Map<(Node, Node), Spell> = Map(),
  pub readonly traffic: Traffic = Traffic {},
}

pub fn Network.new(faults: Faults, seed: Int) -> Network {
  Network { faults, rng: random.new(seed) }
}

// Returns the time at which each copy of a message arrives, if any does.
pub fn Network.carry(edit self, route: (Node, Node), now: Instant) -> List<Instant> {
  @traffic.sent += 1
  if @happens(@faults.loss) {
    @traffic.lost += 1
    return []
  }

  spell = @spell(route, now)
  if spell.is_stalled { @traffic.stalled += 1 }
  leaves = if spell.is_stalled { spell.ends } else { now }

  var arrivals: List<Instant> = [leaves.after(@up_to(@faults.delay))]
  if @happens(@faults.repeats) {
    @traffic.repeated += 1
    arrivals.push(leaves.after(@up_to(@faults.delay)))
  }

  arrivals
}

fn Network.spell(edit self, route: (Node, Node), now: Instant) -> Spell {
  if @spells.get(route) is some(spell) and now < spell.ends { return spell }
  spell = Spell { ends: now.after(@up_to(longest_spell)), is_stalled: @happens(@faults.stalls) }
  @spells[route] = spell
  spell
}

fn Network.happens(edit self, percent: Percent) -> Bool { @rng.below(100) < percent }
fn Network.up_to(edit self, longest: Delay) -> Duration { 1us * @rng.between(0, longest.micros()) }
