// Which decision is blamed for a failure, if any, and what that changes.

import handover { Blame, Evidence, Route, Tuning }

import ./helpers { leaving_a, on_a, ruling, scan }

test "after a quick return, the same lead is no longer enough" {
  var tuner = leaving_a()
  expect ruling(edit tuner, 12s, "b") == "nobody"
  expect tuner.observe(13s, scan([("a", 55), ("b", 50)])) == :stay
  expect tuner.observe(14s, scan([("a", 55), ("b", 50)])) == :switch_to("a")
  expect ruling(edit tuner, 15s, "a") == "a>b early"
  expect tuner.tuning("a", "b") == Tuning { margin: 4, wait: 1250ms }
  expect tuner.tuning("b", "a") == Tuning { margin: 3, wait: 1s }
  for now in [16s, 18s, 20s] {
    expect tuner.observe(now, scan([("a", 50), ("b", 53)])) == :stay
  }
}

test "a quick return is timed from the end of a slow switch, and not from its start" {
  (stayed, is_quick) = each((1s, true), (5s, true), (5001ms, false))
  var tuner = leaving_a()
  expect ruling(edit tuner, 30s, "b") == "nobody"
  expect tuner.observe(29s + stayed, scan([("a", 55), ("b", 50)])) == :stay
  expect tuner.observe(30s + stayed, scan([("a", 55), ("b", 50)])) == :switch_to("a")
  expected: Evidence? = if is_quick { :left_after(stayed) } else { none }
  expect tuner.connected(1m, "a")?.blame.evidence == expected
}

test "a failed switch doesn't hide a quick return that follows it" {
  var tuner = leaving_a()
  expect ruling(edit tuner, 12s, "b") == "nobody"
  expect tuner.observe(12s, scan([("b", 55), ("c", 70)])) == :stay
  expect tuner.observe(13s, scan([("b", 55), ("c", 70)])) == :switch_to("c")
  expect ruling(edit tuner, 14s, "b") == "b>c early"
  route = Route { from: "a", to: "b" }
  expect tuner.connected(15s, "a")?.blame
    == Blame { route, verdict: :early, evidence: :left_after(3s), ended_on: "a" }
}

test "an explanation doesn't take where the device ended up for where it was going" {
  var tuner = leaving_a()
  expect ruling(edit tuner, 12s, "b") == "nobody"
  expect tuner.observe(12s, scan([("b", 55), ("c", 70)])) == :stay
  expect tuner.observe(13s, scan([("b", 55), ("c", 70)])) == :switch_to("c")
  tuner.lost(30s)
  adjustment = tuner.connected(31s, "a") else panic("a switch that fails is always judged")
  expect "{adjustment}".cut('.').0
    == "The switch from b to c was misdirected: it never completed, and the device ended up on a"
}

test "a switch that fails takes the blame, and not the sound switch before it" {
  var tuner = on_a()
  expect tuner.observe(1s, scan([("a", 50), ("b", 70)])) == :stay
  expect tuner.observe(2s, scan([("a", 50), ("b", 70)])) == :switch_to("b")
  expect ruling(edit tuner, 2s, "b") == "nobody"
  expect tuner.observe(3s, scan([("a", 50), ("b", 70), ("c", 90)])) == :stay
  expect tuner.observe(4s, scan([("a", 50), ("b", 70), ("c", 90)])) == :switch_to("c")
  if each(false, true) { tuner.lost(4s) }
  expect ruling(edit tuner, 5s, "a") == "b>c misdirected"
  expect tuner.tuning("b", "c") == Tuning { margin: 4, wait: 1250ms }
  expect tuner.tuning("a", "b") == Tuning { margin: 3, wait: 1s }
}

test "after a late switch, a smaller lead is enough" {
  var tuner = on_a()
  expect tuner.observe(10s, scan([("a", 50), ("b", 52)])) == :stay
  tuner.lost(11s)
  expect ruling(edit tuner, 12s, "b") == "a>b late"
  expect ruling(edit tuner, 1m, "a") == "nobody"
  expect tuner.observe(61s, scan([("a", 50), ("b", 52)])) == :stay
  expect tuner.observe(61750ms, scan([("a", 50), ("b", 52)])) == :switch_to("b")
}

test "a dropout is late only if the rival's reading was still live" {
  (lost_at, expected) = each((15s, "a>b late"), (15001ms, "nobody"))
  var tuner = on_a()
  expect tuner.observe(10s, scan([("a", 50), ("b", 52)])) == :stay
  tuner.lost(lost_at)
  expect tuner.observe(16s, scan([("b", 52)])) == :disconnected("b")
  expect ruling(edit tuner, 16s, "b") == expected
}

test "a misdirected switch changes only its own route" {
  var tuner = leaving_a()
  expect ruling(edit tuner, 12s, "b") == "nobody"
  tuner.lost(13s)
  expect ruling(edit tuner, 14s, "c") == "a>b misdirected"
  expect tuner.tuning("a", "b").margin == 4
  expect tuner.tuning("b", "c").margin == 3 and tuner.tuning("a", "c").margin == 3
}

test "a failure that's reported twice is blamed once" {
  var tuner = leaving_a()
  tuner.lost(12s)
  tuner.lost(13s)
  tuner.cancel(13s)
  expect ruling(edit tuner, 14s, "a") == "a>b early"
  expect ruling(edit tuner, 14s, "a") == "nobody"
  expect tuner.tuning("a", "b").margin == 4
}

test "a second dropout isn't blamed on the same switch" {
  var tuner = leaving_a()
  expect ruling(edit tuner, 11s, "b") == "nobody"
  tuner.lost(12s)
  expect ruling(edit tuner, 12s, "b") == "a>b early"
  tuner.lost(13s)
  expect ruling(edit tuner, 13s, "b") == "nobody"
}

test "a dropout isn't the tuner's fault if its advice was just turned down" {
  var tuner = leaving_a()
  tuner.cancel(11s)
  tuner.lost(12s)
  expect ruling(edit tuner, 13s, "b") == "nobody"
}

test "a cancel still counts after a failed switch" {
  (lost_at, expected) = each((16s, "nobody"), (16001ms, "a>b late"))
  var tuner = leaving_a()
  tuner.cancel(11s)
  expect tuner.observe(12s, scan([("a", 50), ("b", 55)])) == :stay
  expect tuner.observe(13s, scan([("a", 50), ("b", 55)])) == :switch_to("b")
  expect ruling(edit tuner, 14s, "a") == "a>b early"
  tuner.lost(lost_at)
  expect ruling(edit tuner, 17s, "b") == expected
}

test "a cancel still counts after a reconnection" {
  (lost_at, expected) = each((12500ms, "nobody"), (16s, "nobody"), (16001ms, "a>b late"))
  var tuner = leaving_a()
  tuner.cancel(11s)
  tuner.lost(11500ms)
  expect ruling(edit tuner, 12s, "a") == "nobody"
  expect tuner.observe(12s, scan([("b", 55)])) == :stay
  tuner.lost(lost_at)
  expect ruling(edit tuner, lost_at + 500ms, "b") == expected
}

test "a cancel still counts after a switch that was advised and completed" {
  (lost_at, expected) = each((16s, "nobody"), (16001ms, "b>d late"))
  var tuner = leaving_a()
  tuner.cancel(11s)
  expect tuner.observe(12s, scan([("a", 50), ("b", 55)])) == :stay
  expect tuner.observe(13s, scan([("a", 50), ("b", 55)])) == :switch_to("b")
  expect ruling(edit tuner, 14s, "b") == "nobody"
  expect tuner.observe(15s, scan([("d", 50)])) == :stay
  tuner.lost(lost_at)
  expect ruling(edit tuner, 17s, "d") == expected
}

test "a switch that wasn't advised still counts after a reconnection" {
  (lost_at, expected) = each((15s, "nobody"), (15001ms, "b>a late"))
  var tuner = on_a()
  expect ruling(edit tuner, 10s, "b") == "nobody"
  tuner.lost(11s)
  expect ruling(edit tuner, 12s, "b") == "nobody"
  expect tuner.observe(13s, scan([("a", 50)])) == :stay
  tuner.lost(lost_at)
  expect ruling(edit tuner, 16s, "a") == expected
}

test "a cancel with no switch in progress doesn't rule out a late verdict" {
  var tuner = on_a()
  expect tuner.observe(10s, scan([("a", 50), ("b", 52)])) == :stay
  tuner.cancel(10s)
  tuner.lost(11s)
  expect ruling(edit tuner, 12s, "b") == "a>b late"
}

test "a switch that wasn't advised is never blamed" {
  var tuner = on_a()
  expect tuner.observe(10s, scan([("a", 50), ("b", 40)])) == :stay
  expect ruling(edit tuner, 10s, "b") == "nobody"
  tuner.lost(11s)
  expect ruling(edit tuner, 12s, "a") == "nobody"
}

test "a switch that fails and costs a long outage is early" {
  var tuner = on_a()
  expect tuner.observe(1s, scan([("a", 50), ("b", 53)])) == :stay
  expect tuner.observe(2s, scan([("a", 50), ("b", 53)])) == :switch_to("b")
  tuner.lost(3s)
  expect ruling(edit tuner, 11s, "a") == "a>b early"
  expect tuner.tuning("a", "b") == Tuning { margin: 4, wait: 1250ms }
  for now in [12s, 14s] {
    expect tuner.observe(now, scan([("a", 50), ("b", 53)])) == :stay
  }
}

test "a long outage just after a switch is judged by where the device reconnects" {
  (ended_on, expected) =
    each(("a", "a>b early"), ("b", "a>b early"), ("c", "a>b misdirected"), ("z", "nobody"))
  var tuner = on_a()
  expect tuner.observe(1s, scan([("a", 50), ("b", 53), ("c", 40)])) == :stay
  expect tuner.observe(2s, scan([("a", 50), ("b", 53), ("c", 40)])) == :switch_to("b")
  expect ruling(edit tuner, 2s, "b") == "nobody"
  tuner.lost(3s)
  expect ruling(edit tuner, 600s, ended_on) == expected
}
