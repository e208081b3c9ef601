// Which rivals the levels bar, and what that does and doesn't hold back.

import handover { Route, Settings, Tuner }

import ./helpers { levels, next_switch, on_a, scan }

expect Tuner.new(Settings { usable_quality: 41, weak_quality: 40 }) fails :levels

test "no lead counts while the provider in use is good, or the rival is unusable" {
  (barred, allowed) = each(((70, 90), (69, 90)), ((26, 29), (26, 30)))
  var tuner = on_a(levels)
  for now in [1s, 2s, 3s] {
    expect tuner.observe(now, scan([("a", barred.0), ("b", barred.1)])) == :stay
  }

  expect next_switch(edit tuner, 4s, scan([("a", allowed.0), ("b", allowed.1)])) == "b at 5s"
}

test "a weak rival is barred if the device would be rescued straight back" {
  (ours, theirs, expected) = each((44, 39, "none"), (43, 39, "b at 1s"), (45, 40, "b at 1s"))
  var tuner = on_a(levels, [("a", "b", -6, 0s), ("b", "a", 8, 1s)])
  expect next_switch(edit tuner, 1s, scan([("a", ours), ("b", theirs)])) == expected
}

test "a bar interrupts a lead" {
  var tuner = on_a(levels)
  expect tuner.observe(1s, scan([("a", 69), ("b", 90)])) == :stay
  expect tuner.observe(1500ms, scan([("a", 70)])) == :stay
  expect next_switch(edit tuner, 2s, scan([("a", 69), ("b", 90)])) == "b at 3s"
}

test "a bar doesn't end a switch in progress" {
  var tuner = on_a(levels)
  expect next_switch(edit tuner, 1s, scan([("a", 50), ("b", 60)])) == "b at 2s"
  expect tuner.observe(3s, scan([("a", 80), ("b", 10)])) == :switching("b", 2s)
}

test "a device that's lost is still told of an unusable provider" {
  var tuner = on_a(levels)
  tuner.lost(1s)
  expect tuner.observe(1s, scan([("b", 29)])) == :disconnected("b")
}

// Whether a dropout on a just after this scan, which ends on b, is judged late.
fn is_late_after(qualities: [(Str, Int)]) -> Bool {
  var tuner = on_a(levels)
  expect tuner.observe(1s, scan(qualities)) == :stay
  tuner.lost(1s)
  blame = tuner.connected(2s, "b")?.blame else return false
  expect blame.verdict == :late and blame.route == Route { from: "a", to: "b" }
  true
}

test "a dropout isn't late if the rival was barred" {
  (ours, theirs) = each((70, 80), (31, 29), (44, 39))
  expect not is_late_after([("a", ours), ("b", theirs)])
}

test "a dropout is late if the rival was just clear of each bar" {
  (ours, theirs) = each((69, 80), (31, 30), (43, 39))
  expect is_late_after([("a", ours), ("b", theirs)])
}

test "only usable_quality bars a rival if the lost provider was never read" {
  expect not is_late_after([("b", 29)])
  expect is_late_after([("b", 30)])
}

test "a bar doesn't matter if the dropout came during a switch to that rival" {
  var tuner = on_a(levels)
  expect next_switch(edit tuner, 1s, scan([("a", 50), ("b", 60)])) == "b at 2s"
  expect tuner.observe(3s, scan([("b", 29)])) == :switching("b", 2s)
  tuner.lost(3s)
  expect tuner.connected(4s, "b")?.blame.verdict == :late
}
