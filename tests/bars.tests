// Which rivals the levels bar, and what that does and doesn't hold back.

import handover { Settings, Tuner }

import ./helpers { levels, next_switch, on_a, scan }

expect Tuner.new(Settings { usable_quality: 41, weak_quality: 40 }) fails :levels

test "no lead counts while the provider in use is good, or the rival is unusable" {
  (barred, allowed) = each(((70, 90), (69, 90)), ((26, 29), (26, 30)))
  var tuner = on_a(levels)
  for now in [1s, 2s, 3s] {
    expect tuner.observe(now, scan([("a", barred.0), ("b", barred.1)])) == :stay
  }

  expect next_switch(edit tuner, 4s, scan([("a", allowed.0), ("b", allowed.1)])) == "b at 5s"
}

test "a weak rival is barred if the device would be rescued straight back" {
  (ours, theirs, expected) = each((44, 39, "none"), (43, 39, "b at 1s"), (45, 40, "b at 1s"))
  var tuner = on_a(levels, [("a", "b", -6, 0s), ("b", "a", 8, 1s)])
  expect next_switch(edit tuner, 1s, scan([("a", ours), ("b", theirs)])) == expected
}

test "a bar interrupts a lead" {
  var tuner = on_a(levels)
  expect tuner.observe(1s, scan([("a", 69), ("b", 90)])) == :stay
  expect tuner.observe(1500ms, scan([("a", 70)])) == :stay
  expect next_switch(edit tuner, 2s, scan([("a", 69), ("b", 90)])) == "b at 3s"
}

test "a bar doesn't end a switch in progress" {
  var tuner = on_a(levels)
  expect next_switch(edit tuner, 1s, scan([("a", 50), ("b", 60)])) == "b at 2s"
  expect tuner.observe(3s, scan([("a", 80), ("b", 10)])) == :switching("b", 2s)
}

test "a device that's lost is still told of an unusable provider" {
  var tuner = on_a(levels)
  tuner.lost(1s)
  expect tuner.observe(1s, scan([("b", 29)])) == :disconnected("b")
}
