// Every tuning keeps to the settings.

import /handover { Route, Tuner }

pub proof fn margins_add_up_to_more_than_zero(tuner: Tuner, a: Text, b: Text) {
  claim tuner.tuning(a, b).margin + tuner.tuning(b, a).margin >= tuner.settings().min_margin_sum
  claim tuner.settings().min_margin_sum > 0
}

pub proof fn tunings_stay_within_the_limits(tuner: Tuner, a: Text, b: Text) {
  claim tuner.settings().min_margin <= tuner.tuning(a, b).margin <= tuner.settings().max_margin
  claim tuner.settings().min_wait <= tuner.tuning(a, b).wait <= tuner.settings().max_wait
}

// A tuner with the same settings always accepts what another has learned, and then agrees with it.
pub fn learning_survives_a_restart(tuner: Tuner, a: Text, b: Text) -> Bool {
  claim succeeds and result

  var restarted = Tuner.new(tuner.settings())
  restarted.restore(tuner.learned())
  restarted.tuning(a, b) == tuner.tuning(a, b)
}

// The pair's sum can hold a margin up, but never keeps a caller from clearing the whole pair.
pub fn three_resets_clear_a_pair(edit tuner: Tuner, route: Route) -> Bool {
  claim result

  _ = tuner.reset(route.from, route.to)
  _ = tuner.reset(route.to, route.from)
  _ = tuner.reset(route.from, route.to)
  not tuner.learned().has(route) and not tuner.learned().has(route.reversed())
}
