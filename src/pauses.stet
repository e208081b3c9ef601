// When a route is paused, and for how long. A provider may read well and still refuse the device,
// and once its margin can't rise, only a pause stops the retries.

import ./blame { Blame }
import ./tunings { Route, Tunings }

// Each paused route, and when its pause began.
pub type Pauses { pub readonly began: Map<Route, Duration> }

pub fn Pauses.new() -> Pauses { Pauses { began: Map() } }

pub fn Pauses.has(self, route: Route) -> Bool { @began.has(route) }

// Pauses the blamed route if its verdict calls for that, and returns the pause's length. It goes by
// the tunings from before the verdict's adjustment.
pub fn Pauses.begin_for(
  edit self,
  blame: Blame,
  is_spared: Bool,
  tunings: Tunings,
  now: Duration,
) -> Duration? {
  length = tunings.settings.retry_pause
  was_refused = blame.verdict != :late and not is_spared
  is_at_limit = tunings.get(blame.route).margin == tunings.settings.max_margin
  if not was_refused or not is_at_limit or length == 0s { return none }

  @began[blame.route] = now
  length
}

pub fn Pauses.expire(edit self, now: Duration, length: Duration) {
  claim @has_expired(now, length, old self)

  @began.retain((_, since) => now - since < length)
}

pub fn Pauses.end(edit self, route: Route) { @began.swap_remove(route) }

pub fn Pauses.end_all(edit self) { @began.clear() }

// Whether just the pauses that have lasted their whole length are gone.
pub spec fn Pauses.has_expired(self, now: Duration, length: Duration, before: Pauses) -> Bool {
  every route: Route {
    was = before.began.get(route)
    @began.get(route) == if was is some(since) and now - since < length { was } else { none }
  }
}
