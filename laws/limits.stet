// Every tuning keeps to the settings.

import /handover { Tuner }

pub proof fn margins_add_up_to_more_than_zero(tuner: Tuner, a: Text, b: Text) {
  claim tuner.tuning(a, b).margin + tuner.tuning(b, a).margin >= tuner.settings().min_margin_sum
  claim tuner.settings().min_margin_sum > 0
}

pub proof fn tunings_stay_within_the_limits(tuner: Tuner, a: Text, b: Text) {
  claim tuner.settings().min_margin <= tuner.tuning(a, b).margin <= tuner.settings().max_margin
  claim tuner.settings().min_wait <= tuner.tuning(a, b).wait <= tuner.settings().max_wait
}
