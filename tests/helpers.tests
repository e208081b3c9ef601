// What the tests of pauses and levels share.

import handover { Reading, Route, Settings, Tuner, Tuning }

pub const levels = Settings { usable_quality: 30, weak_quality: 40, good_quality: 70 }

pub fn scan(qualities: [(Str, Int)]) -> List<Reading> {
  qualities.map(((provider, quality)) => Reading { provider, quality })
}

// Returns a tuner that connected to a at 0s. Each tuning is (from, to, margin, wait).
pub fn on_a(settings: Settings, tunings: [(Str, Str, Int, Duration)] = []) -> Tuner {
  var tuner = Tuner.new(settings)
  expect tuner.connected(0s, "a") is none
  tuner.restore(Map.of(tunings, ((from, to, margin, wait)) => {
    (Route { from, to }, Tuning { margin, wait })
  }))

  tuner
}

// Scans every second until a switch is advised, and says where to and when.
pub fn next_switch(edit tuner: Tuner, start: Duration, readings: [Reading]) -> Text {
  for second in 0..200 {
    now = start + second * 1s
    if tuner.observe(now, readings) is :switch_to(rival) { return "{rival} at {now}" }
  }

  "none"
}
