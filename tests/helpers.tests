// What handover.tests and the tests in this folder share.

import handover { Reading, Route, Settings, Tuner, Tuning }

pub const a_to_b = Route { from: "a", to: "b" }
pub const levels = Settings { usable_quality: 30, weak_quality: 40, good_quality: 70 }

pub fn scan(qualities: [(Str, Int)]) -> List<Reading> {
  qualities.map(((provider, quality)) => Reading { provider, quality })
}

// Returns a tuner that connected to a at 0s. Each tuning is (from, to, margin, wait).
pub fn on_a(settings: Settings = Settings {}, tunings: [(Str, Str, Int, Duration)] = []) -> Tuner {
  var tuner = Tuner.new(settings)
  expect tuner.connected(0s, "a") is none
  tuner.restore(Map.of(tunings, ((from, to, margin, wait)) => {
    (Route { from, to }, Tuning { margin, wait })
  }))

  tuner
}

// Scans every second until a switch is advised, and says where to, when, and if it's a rescue.
pub fn next_switch(edit tuner: Tuner, start: Duration, readings: [Reading]) -> Text {
  for second in 0..200 {
    now = start + second * 1s
    :switch_to(rival) = tuner.observe(now, readings) else continue
    return if tuner.is_rescuing() { "rescue to {rival} at {now}" } else { "{rival} at {now}" }
  }

  "none"
}

// Reports a connection, and says which route was blamed and how.
pub fn ruling(edit tuner: Tuner, now: Duration, provider: Str) -> Text {
  blame = tuner.connected(now, provider)?.blame else return "nobody"
  "{blame.route.from}>{blame.route.to} {blame.verdict.name}"
}

// Returns a tuner that began a switch from a to b at 11s, when it could also hear c.
pub fn leaving_a() -> Tuner {
  var tuner = on_a()
  expect tuner.observe(10s, scan([("a", 50), ("b", 55), ("c", 40)])) == :stay
  expect tuner.observe(11s, scan([("a", 50), ("b", 55), ("c", 40)])) == :switch_to("b")
  tuner
}

// Gives the same readings for a while, completes each switch, and returns the providers visited.
pub fn follow(edit tuner: Tuner, start: Duration, readings: [(Str, Int)]) -> Text {
  var visited = ""
  for tick in 0..100 {
    now = start + tick * 2s
    :switch_to(rival) = tuner.observe(now, scan(readings)) else continue
    _ = tuner.connected(now, rival)
    visited += rival
  }

  visited
}
