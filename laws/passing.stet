// A device that's just passing through a provider isn't taught to hang back. verdicts.stet proves
// exactly when a switch is misdirected.

import /handover { Route, Tuner }

import ./readings { is_passing }

// Say that the device is on the route's target, and the readings show that it has left the route's
// start behind. If it goes on to the next provider, the route is as easy to take as it was, whether
// or not it drops out on the way. Returns whether that held.
pub fn passing_through_raises_no_margin(
  edit tuner: Tuner,
  route: Route,
  next: Text,
  left_at: Duration,
  back_at: Duration?,
) -> Bool {
  require tuner.provider() == route.to, next != route.to, is_passing(tuner, route, next, left_at)

  claim if succeeds { result }

  before = tuner.tuning(route.from, route.to)
  if back_at is not none { tuner.lost(left_at) }
  _ = tuner.connected(back_at else left_at, next)
  tuner.tuning(route.from, route.to) == before
}
