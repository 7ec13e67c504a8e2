// A time in the simulation. A Duration won't do, because its sums stop at 36,000 years. Huge delays
// get there, and with the clock stuck, follow-ups overtake the work forever.
pub type Instant { micros: i128 }

pub Instant is Ordered

pub const start = Instant { micros: 0 }

pub fn Instant.after(self, wait: Duration) -> Instant {
  Instant { micros: @micros + wait.micros() }
}

pub Instant is Shown {
  fn text(self) -> Text {
    "{@micros / 1_000_000}.{Int(@micros % 1_000_000).zero_pad(6)}s"
  }
}

expect "{start.after(1.5s).after(7us)}" == "1.500007s"
