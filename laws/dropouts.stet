// What a dropout must and mustn't teach a tuner, whatever came before it. Each law returns whether
// its rule held.

import /handover { Blame, Route, Settings, Tuner }

import ./calls { Call, make_call, settled_on }
import ./levels { rules_out }
import ./readings { live_quality }

// If a switch would be blamed after an outage of one length, it's blamed alike after any other.
pub fn no_outage_changes_the_blame(
  tuner: Tuner,
  ended_on: Text,
  one_time: Duration,
  another_time: Duration,
) -> Bool {
  require tuner.provider() is none

  claim if succeeds { result }

  blame = blame_on_connecting(tuner, one_time, ended_on) else return true
  blame.verdict == :late or blame_on_connecting(tuner, another_time, ended_on) == blame
}

fn blame_on_connecting(take tuner: Tuner, now: Duration, provider: Text) -> Blame? {
  tuner.connected(now, provider)?.blame
}

// Say that a switch or a rescue completes, but the device soon drops out and ends up back where it
// began. Whatever scans and cancels come between, that switch is blamed, unless a later one has
// failed. And the route that's blamed is paused if its margin can't rise.
pub fn no_switch_is_spared_after_a_dropout(
  edit tuner: Tuner,
  arrived_at: Duration,
  calls: [Call],
  lost_at: Duration,
  back_at: Duration,
) -> Bool {
  require lost_at - arrived_at <= tuner.settings().judging_window

  claim if succeeds { result }

  route = tuner.switch_in_progress() else return true
  _ = tuner.connected(arrived_at, route.to)
  for call in calls {
    invariant has_stayed(tuner, route, arrived_at)

    if call is :observe(_, _) | :cancel(_) { _ = make_call(edit tuner, call) }
  }

  culprit = if tuner.switch_in_progress() is some(next) and next.to != route.from {
    next
  } else {
    route
  }

  tuner.lost(lost_at)
  made = tuner.connected(back_at, route.from) else return false
  Settings { max_margin, retry_pause, .. } = tuner.settings()
  made.blame.route == culprit
    and made.blame.verdict != :late
    and (made.before.margin < max_margin or (made.pause else 0s) == retry_pause)
}

// Whether the device is still where this route brought it, and no switch began in the future.
spec fn has_stayed(tuner: Tuner, route: Route, arrived_at: Duration) -> Bool {
  tuner.episode is some(episode)
    and episode.dropout is none
    and episode.stay.arrival?.switch.route == route
    and episode.stay.arrival?.at == arrived_at
    and if episode.attempt is some(next) { tuner.latest is some(now) and next.started_at <= now }
}

// With no switch in progress, a dropout that ends on a rival that was barred or far behind lowers
// no margin. That goes by the last reading of the provider in use, however many scans have missed
// it since, and however slowly the loss is reported. If there's none, an unusable rival is still
// barred.
pub fn a_power_cut_lowers_no_margin(
  edit tuner: Tuner,
  calls: [Call],
  lost_at: Duration,
  back_at: Duration,
  rival: Text,
  route: Route,
) -> Bool {
  claim if succeeds { result }

  current = tuner.provider() else return true
  var ours = tuner.quality(current)
  for call in calls {
    invariant tuner.provider() == current
    invariant ours is none or ours == tuner.episode?.stay.last_quality

    if call is not (:connected(_, _) | :lost(_)) { _ = make_call(edit tuner, call) }
    ours = tuner.quality(current) else ours
  }

  theirs = live_quality(tuner, rival, lost_at) else return true
  if settled_on(tuner) is none or not rules_out(ours, theirs, tuner.settings()) { return true }

  before = tuner.tuning(route.from, route.to).margin
  tuner.lost(lost_at)
  _ = tuner.connected(back_at, rival)
  tuner.tuning(route.from, route.to).margin >= before
}
