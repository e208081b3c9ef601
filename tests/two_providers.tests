// Two providers can't make a ring, so the spec's rule on when to switch holds with no exception.

import handover { Reading, Route, Settings, Tuner, Tuning }
import random

test "between two providers, a rival that leads by the margin is always advised" (seed: Int) {
  var tuner = Tuner.new(Settings { margin: 1, min_margin_sum: 1, wait: 0s, wait_step: 0s })
  tuner.restore(Map.of_pairs([(Route { from: "a", to: "b" }, Tuning { margin: 0, wait: 0s })]))

  var rng = random.new(seed), now = 0s
  for _ in 0..500 {
    now += rng.below(3) * 1s
    name: Text = if rng.chance(0.5) { "a" } else { "b" }
    match rng.below(12) {
      0 => tuner.lost(now)
      1 => tuner.cancel(now)
      2 => _ = tuner.connected(now, name)
      3..=5 => if tuner.switch_in_progress() is some(route) { _ = tuner.connected(now, route.to) }
      else => expect_plain_rule(edit tuner, now, Reading { provider: name, quality: rng.below(3) })
    }
  }
}

fn expect_plain_rule(edit tuner: Tuner, now: Duration, reading: Reading) {
  advice = tuner.observe(now, [reading])
  if advice is :switching(_, _) { return }

  current = tuner.provider() else return
  rival = if current == "a" { "b" } else { "a" }
  (some(ours), some(theirs)) = (tuner.quality(current), tuner.quality(rival)) else return
  expect (advice == :switch_to(rival)) == (theirs - ours >= tuner.tuning(current, rival).margin)
}
