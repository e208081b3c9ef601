// Whether a dropout is late when the reading of the provider in use has expired.

import handover { Settings, Tuner }

import ./helpers { next_switch, on_a, ruling, scan }

// Hears only b, drops out, and rejoins on b a second later.
fn ruling_on_a_cut(edit tuner: Tuner, now: Duration, b: Int) -> Text {
  expect tuner.observe(now, scan([("b", b)])) == :stay
  tuner.lost(now)
  ruling(edit tuner, now + 1s, "b")
}

test "power cuts teach nothing, even if each is reported after the reading has expired" {
  var tuner = on_a()
  for day in 1..=12 {
    now = day * 24h
    expect tuner.connected(now, "a") is none
    expect tuner.observe(now + 1m, scan([("a", 90), ("b", 30)])) == :stay
    expect ruling_on_a_cut(edit tuner, now + 1m + 6s, b: 30) == "nobody"
  }

  expect tuner.learned().is_empty()
}

test "the lead goes by the last reading, if there has been one" {
  var tuner = on_a()
  (a, expected) = each((some(37), "nobody"), (some(36), "a>b late"), (none, "a>b late"))
  if a is some(quality) {
    expect tuner.observe(1s, scan([("a", quality), ("b", 30)])) == :stay
  }

  expect ruling_on_a_cut(edit tuner, 7s, b: 30) == expected
}

test "the bars go by the last reading too" {
  (a, b, expected) =
    each((70, 80, "nobody"), (69, 80, "a>b late"), (44, 39, "nobody"), (43, 39, "a>b late"))
  var tuner = on_a(Settings { weak_quality: 40, good_quality: 70 })
  expect tuner.observe(1s, scan([("a", a), ("b", b)])) == :stay
  expect ruling_on_a_cut(edit tuner, 7s, b) == expected
}

test "a reading counts only if it was live at some time since the device moved there" {
  (moved_at, expected) = each((6s, "nobody"), (6s + 1us, "c>b late"))
  var tuner = on_a()
  expect tuner.observe(1s, scan([("a", 90), ("c", 90)])) == :stay
  expect tuner.connected(moved_at, "c") is none
  expect ruling_on_a_cut(edit tuner, 1m, b: 30) == expected
}

test "after a rejoin, a reading from the outage counts, and one from before it doesn't" {
  var tuner = on_a()
  expect tuner.observe(1s, scan([("a", 90)])) == :stay
  tuner.lost(10s)
  was_heard = each(false, true)
  if was_heard {
    expect tuner.observe(11s, scan([("a", 90)])) == :disconnected("a")
  }

  expect tuner.connected(12s, "a") is none
  expect ruling_on_a_cut(edit tuner, 1m, b: 30) == if was_heard { "nobody" } else { "a>b late" }
}

test "a reading from after the dropout doesn't count" {
  (before, after, expected) = each((90, 30, "nobody"), (30, 90, "a>b late"))
  var tuner = on_a()
  expect tuner.observe(1s, scan([("a", before)])) == :stay
  expect tuner.observe(7s, scan([("b", 30)])) == :stay
  tuner.lost(7s)
  _ = tuner.observe(8s, scan([("a", after)]))
  expect ruling(edit tuner, 9s, "b") == expected
}

// Returns a tuner that began a switch from a to b at 2s, and last read a at 3s.
fn trying_b() -> Tuner {
  var tuner = on_a()
  expect next_switch(edit tuner, 1s, scan([("a", 20), ("b", 30)])) == "b at 2s"
  expect tuner.observe(3s, scan([("a", 90)])) == :switching("b", 2s)
  tuner
}

test "a reading from during a switch still counts if that fails or is canceled" {
  var tuner = trying_b()
  if each(false, true) { tuner.cancel(20s) } else { _ = tuner.connected(20s, "a") }
  expect ruling_on_a_cut(edit tuner, 1m, b: 30) == "nobody"
}

test "an expired reading doesn't matter if the dropout came during a switch" {
  var tuner = trying_b()
  tuner.lost(1m)
  expect ruling(edit tuner, 1m, "b") == "a>b late"
}
