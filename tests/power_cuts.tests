// Which readings make a dropout late, and which show that no margin would have helped, as in a
// power cut.

import handover { Settings, Tuner, Tuning }

import ./helpers { a_to_b, follow, next_switch, on_a, ruling, scan }

// Hears only b, drops out, and rejoins on b a second later.
fn ruling_on_a_cut(edit tuner: Tuner, now: Duration, b: Int) -> Text {
  expect tuner.observe(now, scan([("b", b)])) == :stay
  tuner.lost(now)
  ruling(edit tuner, now + 1s, "b")
}

test "power cuts teach nothing if the rival was too far behind for any margin to help" {
  var tuner = on_a()
  for day in 1..=9 {
    now = day * 24h
    expect tuner.observe(now, scan([("a", 50), ("b", 10)])) == :stay
    tuner.lost(now)
    expect ruling(edit tuner, now + 1s, "b") == "nobody"
    expect follow(edit tuner, now + 1h, [("a", 50), ("b", 10)]) == "a"
  }

  expect tuner.learned().is_empty()
}

test "a dropout is late only if the rival led by min_margin, and the outage was short" {
  (theirs, back_at, is_late) = each((44, 6s, true), (43, 6s, false), (44, 6001ms, false))
  var tuner = on_a()
  expect tuner.observe(1s, scan([("a", 50), ("b", theirs)])) == :stay
  tuner.lost(1s)
  expect ruling(edit tuner, back_at, "b") == if is_late { "a>b late" } else { "nobody" }
  expect tuner.tuning("a", "b")
    == if is_late { Tuning { margin: 2, wait: 750ms } } else { Tuning { margin: 3, wait: 1s } }
}

test "only the latest readings before a dropout say how far behind the rival was" {
  (earlier, latest, expected) = each((50, 10, "nobody"), (10, 50, "a>b late"))
  var tuner = on_a()
  expect tuner.observe(1s, scan([("a", 50), ("b", earlier)])) == :stay
  expect tuner.observe(2s, scan([("b", latest)])) == :stay
  tuner.lost(2s)
  expect tuner.observe(3s, scan([("b", earlier)])) == :disconnected("b")
  expect ruling(edit tuner, 3s, "b") == expected
}

test "a rival's lead matters even if the lost provider's reading has expired" {
  lost_at = each(6s, 7s)
  var tuner = on_a()
  expect tuner.observe(1s, scan([("a", 50), ("b", 10)])) == :stay
  expect tuner.observe(6s, scan([("b", 10)])) == :stay
  tuner.lost(lost_at)
  expect ruling(edit tuner, 8s, "b") == "nobody"
}

test "a reading that ended with one dropout isn't live at the next" {
  var tuner = on_a()
  expect tuner.observe(1s, scan([("a", 50), ("b", 10)])) == :stay
  tuner.lost(1s)
  expect ruling(edit tuner, 2s, "a") == "nobody"
  tuner.lost(3s)
  expect ruling(edit tuner, 4s, "b") == "a>b late"
}

test "a rival's lead doesn't matter if the dropout came during a switch to it" {
  var tuner = on_a()
  expect tuner.observe(1s, scan([("a", 50), ("b", 53)])) == :stay
  expect tuner.observe(2s, scan([("a", 50), ("b", 53)])) == :switch_to("b")
  expect tuner.observe(3s, scan([("a", 50), ("b", 10)])) == :switching("b", 2s)
  tuner.lost(3s)
  expect ruling(edit tuner, 4s, "b") == "a>b late"
}

test "a dropout is judged on readings at opposite ends of the range" {
  (low, high) = (Int.min_value(), Int.max_value())
  (ours, theirs, expected) = each((high, low, "nobody"), (low, high, "a>b late"))
  var tuner = on_a()
  expect tuner.observe(1s, scan([("a", ours), ("b", theirs)])) == :stay
  tuner.lost(1s)
  expect ruling(edit tuner, 2s, "b") == expected
}

test "power cuts teach nothing, even if each is reported after the reading has expired" {
  var tuner = on_a()
  for day in 1..=12 {
    now = day * 24h
    expect tuner.connected(now, "a") is none
    expect tuner.observe(now + 1m, scan([("a", 90), ("b", 30)])) == :stay
    expect ruling_on_a_cut(edit tuner, now + 1m + 6s, b: 30) == "nobody"
  }

  expect tuner.learned().is_empty()
}

test "the lead goes by the last reading, if there has been one" {
  var tuner = on_a()
  (a, expected) = each((some(37), "nobody"), (some(36), "a>b late"), (none, "a>b late"))
  if a is some(quality) {
    expect tuner.observe(1s, scan([("a", quality), ("b", 30)])) == :stay
  }

  expect ruling_on_a_cut(edit tuner, 7s, b: 30) == expected
}

test "the last reading is the one that counts, even if no call came before it expired" {
  (first, last, is_late) = each((90, 30, true), (30, 90, false))
  var tuner = on_a()
  expect tuner.observe(1s, scan([("a", first)])) == :stay
  expect tuner.observe(2s, scan([("a", last)])) == :stay
  expect ruling_on_a_cut(edit tuner, 20s, b: 30) == if is_late { "a>b late" } else { "nobody" }
  both_ways = Map.of_pairs([
    (a_to_b, Tuning { margin: 2, wait: 750ms }),
    (a_to_b.reversed(), Tuning { margin: 3, wait: 1s }),
  ])
  expect tuner.learned() == if is_late { both_ways } else { Map() }
}

test "the bars go by the last reading too" {
  (a, b, expected) =
    each((70, 80, "nobody"), (69, 80, "a>b late"), (44, 39, "nobody"), (43, 39, "a>b late"))
  var tuner = on_a(Settings { weak_quality: 40, good_quality: 70 })
  expect tuner.observe(1s, scan([("a", a), ("b", b)])) == :stay
  expect ruling_on_a_cut(edit tuner, 7s, b) == expected
}

test "a reading counts only if it was live at some time since the device moved there" {
  (moved_at, expected) = each((6s, "nobody"), (6s + 1us, "c>b late"))
  var tuner = on_a()
  expect tuner.observe(1s, scan([("a", 90), ("c", 90)])) == :stay
  expect tuner.connected(moved_at, "c") is none
  expect ruling_on_a_cut(edit tuner, 1m, b: 30) == expected
}

test "after a rejoin, a reading from the outage counts, and one from before it doesn't" {
  var tuner = on_a()
  expect tuner.observe(1s, scan([("a", 90)])) == :stay
  tuner.lost(10s)
  was_heard = each(false, true)
  if was_heard {
    expect tuner.observe(11s, scan([("a", 90)])) == :disconnected("a")
  }

  expect tuner.connected(12s, "a") is none
  expect ruling_on_a_cut(edit tuner, 1m, b: 30) == if was_heard { "nobody" } else { "a>b late" }
}

test "a reading from after the dropout doesn't count" {
  (before, after, expected) = each((90, 30, "nobody"), (30, 90, "a>b late"))
  var tuner = on_a()
  expect tuner.observe(1s, scan([("a", before)])) == :stay
  expect tuner.observe(7s, scan([("b", 30)])) == :stay
  tuner.lost(7s)
  _ = tuner.observe(8s, scan([("a", after)]))
  expect ruling(edit tuner, 9s, "b") == expected
}

// Returns a tuner that began a switch from a to b at 2s, and last read a at 3s.
fn read_a_mid_switch() -> Tuner {
  var tuner = on_a()
  expect next_switch(edit tuner, 1s, scan([("a", 20), ("b", 30)])) == "b at 2s"
  expect tuner.observe(3s, scan([("a", 90)])) == :switching("b", 2s)
  tuner
}

test "a reading from during a switch still counts if that fails or is canceled" {
  var tuner = read_a_mid_switch()
  if each(false, true) { tuner.cancel(20s) } else { _ = tuner.connected(20s, "a") }
  expect ruling_on_a_cut(edit tuner, 1m, b: 30) == "nobody"
}

test "an expired reading doesn't matter if the dropout came during a switch" {
  var tuner = read_a_mid_switch()
  tuner.lost(1m)
  expect ruling(edit tuner, 1m, "b") == "a>b late"
}
