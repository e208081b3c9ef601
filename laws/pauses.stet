// Pauses, as a caller sees them. verdicts.stet proves when one begins, and leads.stet that a route
// is paused for just as long as its adjustment said.

import /handover { Route, Settings, Tuner }

import ./calls { Call, Reply, make_call }

pub data Pause { since: Duration, length: Duration }

// Returns the route's pause after a call, going only by what the caller said and was told.
pub fn pause_after(pause: Pause?, call: Call, reply: Reply, route: Route) -> Pause? {
  if reply is :refused { return pause }
  if call.clears(route) { return none }
  now = call.time() else return pause
  if reply is :adjusted(made) and made.blame.route == route and made.pause is some(length) {
    return Pause { since: now, length }
  }

  running = try pause
  if now - running.since < running.length { running } else { none }
}

// The harm that a pause is there to prevent. If a switch at max_margin ends anywhere but on its
// target, it isn't advised again within `retry_pause`, unless a restore or a reset of that route
// comes between.
pub fn a_refused_switch_is_not_soon_retried(
  settings: Settings,
  calls: [Call],
  route: Route,
) -> Bool {
  claim if succeeds { result }

  var tuner = Tuner.new(settings), refused_at: Duration? = none
  for call in calls {
    if retries_too_soon(edit tuner, edit refused_at, call, route) { return false }
  }

  true
}

fn retries_too_soon(
  edit tuner: Tuner,
  edit refused_at: Duration?,
  call: Call,
  route: Route,
) -> Bool {
  proved require is_remembered(refused_at, tuner, route)

  claim not result
  claim is_remembered(refused_at, tuner, route)

  Settings { max_margin, retry_pause, .. } = tuner.settings()

  // An attempt outlasts a dropout, and verdicts.stet proves that it's the switch that was advised.
  was_trying_at_limit = tuner.episode?.attempt?.route == route
    and tuner.tuning(route.from, route.to).margin == max_margin
  reply = make_call(edit tuner, call)
  if reply is :refused { return false }
  if call.clears(route) { refused_at = none }
  if call is :connected(now, provider) and was_trying_at_limit and provider != route.to {
    refused_at = now
  }

  call is :observe(now, _)
    and tuner.switch_in_progress() == route
    and refused_at is some(at)
    and now - at < retry_pause
}

// Whether the refusal is in the past, and the route is paused and unused if it was recent.
spec fn is_remembered(refused_at: Duration?, tuner: Tuner, route: Route) -> Bool {
  at = refused_at else return true
  tuner.latest is some(now)
    and at <= now
    and if now - at < tuner.settings().retry_pause {
      tuner.pauses.began.get(route) is some(since)
        and at <= since
        and tuner.switch_in_progress() != route
    }
}
