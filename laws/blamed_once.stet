// Nothing is blamed twice, in any run of calls. Each law returns whether its rule held.

import /handover { Route, Settings, Tuner }

import ./calls { Call, make_call, settled_on }

// A failure begins when the device leaves a provider that it had settled on, by a switch or a loss.
// However many reports and further mishaps follow, it gets at most one verdict, and none after the
// call in which the device settles again.
pub fn a_failure_gets_one_verdict(edit tuner: Tuner, calls: [Call]) -> Bool {
  claim result

  var may_judge = settled_on(tuner) is none
  for call in calls {
    invariant may_judge or settled_on(tuner) is not none

    home = settled_on(tuner)
    reply = make_call(edit tuner, call)
    if home is not none and settled_on(tuner) != home { may_judge = true }
    if reply is :adjusted(_) and not may_judge { return false }
    if reply is :adjusted(_) or settled_on(tuner) is not none { may_judge = false }
  }

  true
}

// A route is judged early or misdirected only if a switch along it has been advised, and since then
// has been neither judged nor canceled.
pub fn a_switch_is_blamed_once(settings: Settings, calls: [Call], route: Route) -> Bool {
  claim if succeeds { result }

  var tuner = Tuner.new(settings), may_blame = false
  for call in calls {
    invariant may_blame or not (tuner.episode is some(episode) and episode.involves(route))

    was_switching = tuner.switch_in_progress() == route
    match make_call(edit tuner, call) {
      :advice(:switch_to(to)) => if tuner.provider() == route.from and to == route.to {
        may_blame = true
      }
      :adjusted(made) => if made.blame.route == route {
        if made.blame.verdict != :late and not may_blame { return false }
        may_blame = false
      }
      :accepted => if call is :cancel(_) and was_switching { may_blame = false }
      else => {}
    }
  }

  true
}
