// A device that's just passing through a provider isn't taught to hang back. verdicts.stet proves
// exactly when a switch is misdirected.

import /handover { Route, Tuner }

import ./dropouts { live_quality }

// Say that the device is on the route's target, and the readings show that it has left the route's
// start behind. If it goes on to the next provider, the route is as easy to take as it was, whether
// or not it drops out on the way. Returns whether that held.
pub fn passing_through_raises_no_margin(
  edit tuner: Tuner,
  route: Route,
  next: Text,
  left_at: Duration,
  back_at: Duration?,
) -> Bool {
  require tuner.provider() == route.to, next != route.to, is_passing(tuner, route, next, left_at)

  claim if succeeds { result }

  before = tuner.tuning(route.from, route.to)
  if back_at is not none { tuner.lost(left_at) }
  _ = tuner.connected(back_at else left_at, next)
  tuner.tuning(route.from, route.to) == before
}

pub fn is_passing(tuner: Tuner, route: Route, next: Text, now: Duration) -> Bool {
  shows_passing(
    live_quality(tuner, route.from, now),
    live_quality(tuner, route.to, now),
    live_quality(tuner, next, now),
  )
}

// Each of these is a provider's live reading, if it has one.
pub fn shows_passing(behind: Int?, here: Int?, ahead: Int?) -> Bool {
  is_above(here, behind) and is_above(ahead, behind)
}

fn is_above(reading: Int?, other: Int?) -> Bool {
  reading is some(quality) and not (other is some(limit) and quality <= limit)
}
