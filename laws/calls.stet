// A tuner's calls and replies as data, so that a law can be about any run of them.

import /handover { Adjustment, Advice, Reading, Route, Tuner, Tuning }

pub type Call =
  | observe(now: Duration, readings: List<Reading>)
  | connected(now: Duration, provider: Text)
  | lost(now: Duration)
  | cancel(now: Duration)
  | restore(Map<Route, Tuning>)
  | reset(Route)

pub fn Call.time(self) -> Duration? {
  match self {
    :observe(now, _) | :connected(now, _) | :lost(now) | :cancel(now) => now
    :restore(_) | :reset(_) => none
  }
}

// Whether the call, if it's accepted, ends this route's pause and starts its lead again.
pub fn Call.clears(self, route: Route) -> Bool {
  match self {
    :restore(_) => true
    :reset(which) => which == route
    else => false
  }
}

pub type Reply = advice(Advice) | adjusted(Adjustment) | accepted | refused

// Makes the real call. A run carries on after one that's refused.
pub fn make_call(edit tuner: Tuner, call: Call) -> Reply {
  match call {
    :observe(now, readings) => {
      advice = tuner.observe(now, readings) catch _ { return :refused }
      return :advice(advice)
    }
    :connected(now, provider) => {
      adjustment = tuner.connected(now, provider) catch _ { return :refused }
      if adjustment is some(made) { return :adjusted(made) }
    }
    :lost(now) => tuner.lost(now) catch _ { return :refused }
    :cancel(now) => tuner.cancel(now) catch _ { return :refused }
    :restore(learned) => tuner.restore(learned) catch _ { return :refused }
    :reset(route) => _ = tuner.reset(route.from, route.to)
  }

  :accepted
}

pub fn settled_on(tuner: Tuner) -> Text? {
  if tuner.switch_in_progress() is none { tuner.provider() } else { none }
}
