// The calls themselves: how switches start and end, times that go back, and restores. Each other
// topic has a file in tests/.

import ./tests/helpers { leaving_a, on_a, ruling, scan }

expect Tuner.new(Settings { wait: 1m }) fails :wait

test "a device with no provider is told the best one" {
  var tuner = Tuner.new()
  expect tuner.observe(0s, scan([])) == :disconnected(none)
  expect tuner.observe(1s, scan([("a", -70), ("b", -60)])) == :disconnected("b")
  expect tuner.observe(7s, scan([("a", -70)])) == :disconnected("a")
  expect tuner.provider() is none
}

test "a provider that was lost isn't recommended until it's heard again" {
  var tuner = on_a()
  expect tuner.observe(1s, scan([("a", 50), ("b", 40)])) == :stay
  tuner.lost(2s)
  expect tuner.observe(2s, scan([])) == :disconnected("b")
  expect tuner.observe(3s, scan([("a", 50)])) == :disconnected("a")
}

test "no second switch starts, however long the first takes" {
  var tuner = leaving_a()
  for now in [12s, 14s, 24h] {
    expect tuner.observe(now, scan([("a", 0), ("b", 0), ("c", 99)])) == :switching("b", 11s)
  }

  expect tuner.provider() == "a" and tuner.switch_in_progress() == Route { from: "a", to: "b" }
}

test "a completed switch makes every rival start its lead again" {
  var tuner = leaving_a()
  expect tuner.connected(12s, "b") is none
  expect tuner.provider() == "b" and tuner.switch_in_progress() is none
  expect tuner.observe(12s, scan([("b", 55), ("c", 70)])) == :stay
  expect tuner.observe(13s, scan([("b", 55), ("c", 70)])) == :switch_to("c")
}

test "a loss ends the switch in progress" {
  var tuner = leaving_a()
  tuner.lost(12s)
  expect tuner.provider() is none and tuner.switch_in_progress() is none
}

test "a canceled switch is advised again after another wait" {
  var tuner = leaving_a()
  tuner.cancel(11s)
  expect tuner.observe(12s, scan([("a", 50), ("b", 55)])) == :stay
  expect tuner.observe(13s, scan([("a", 50), ("b", 55)])) == :switch_to("b")
}

test "a provider that's always canceled hides a lower rival, unless it's left out of the scans" {
  readings = scan([("a", 50), ("c", 65), ("b", 70)])
  (heard, expected) = each((3, "b"), (2, "c"))
  var tuner = on_a(), advised = Set<Text>()
  for second in 1..=100 {
    if tuner.observe(second * 1s, readings[..heard]) is :switch_to(rival) { advised.add(rival) }
    tuner.cancel(second * 1s)
  }

  expect advised.keys() == [expected]
}

test "a repeated report or a needless cancel doesn't hold up a switch" {
  var tuner = on_a()
  expect tuner.observe(0s, scan([("a", 50), ("b", 55)])) == :stay
  expect tuner.connected(500ms, "a") is none
  tuner.cancel(500ms)
  expect tuner.observe(1s, scan([("a", 50), ("b", 55)])) == :switch_to("b")
}

test "a lead doesn't last through a time when either provider went unheard" {
  var tuner = on_a()
  expect tuner.observe(0s, scan([("a", 50), ("b", 55)])) == :stay
  expect tuner.observe(4s, scan([each(("a"[..], 50), ("b"[..], 55))])) == :stay
  expect tuner.observe(6s, scan([("a", 50), ("b", 55)])) == :stay
  expect tuner.observe(7s, scan([("a", 50), ("b", 55)])) == :switch_to("b")
}

test "a reading counts for exactly its lifetime" {
  var tuner = Tuner.new()
  expect tuner.observe(1s, scan([("a", 50)])) == :disconnected("a")
  expect tuner.observe(6s, scan([])) == :disconnected("a")
  expect tuner.observe(6s + 1us, scan([])) == :disconnected(none)
}

expect "{TimeWentBack { now: 1s, latest: 2s }}" == "the time went back from 2s to 1s"

expect "{BadTuning { route: Route { from: "a", to: "b" } }}"
  == "the settings don't allow the tuning from a to b"

test "a time that goes back is refused" {
  var tuner = leaving_a()
  expect tuner.observe(10s, scan([])) fails TimeWentBack { now: 10s, latest: 11s }
  expect tuner.connected(10s, "b") fails TimeWentBack { .. }
  expect tuner.lost(10s) fails TimeWentBack { .. }
  expect tuner.cancel(10s) fails TimeWentBack { .. }
  expect tuner.observe(11s, scan([])) == :switching("b", 11s)
}

test "what one tuner has learned can be given to another" {
  var first = leaving_a(), second = on_a()
  expect ruling(edit first, 12s, "a") == "a>b early"
  second.restore(first.learned())
  expect second.tuning("a", "b") == Tuning { margin: 4, wait: 1250ms }
  second.restore(Map())
  expect second.tuning("a", "b") == Tuning { margin: 3, wait: 1s }
}

test "a restored tuning has to keep to the settings" {
  var tuner = on_a()
  route = Route { from: "a", to: "b" }
  (margin, wait) = each((13, 1s), (-2, 1s), (3, 5s), (3, -1s), (Int.min_value(), 1s))
  expect tuner.restore(Map.of_pairs([(route, Tuning { margin, wait })])) fails BadTuning { route }
  expect tuner.learned().is_empty()
}

test "a lead under the old margin doesn't count toward a restored one" {
  var tuner = on_a()
  expect tuner.observe(0s, scan([("a", 50), ("b", 53)])) == :stay
  tuner.restore(Map.of_pairs([(Route { from: "a", to: "b" }, Tuning { margin: 9, wait: 1s })]))
  expect tuner.observe(1s, scan([("a", 50), ("b", 59)])) == :stay
  expect tuner.observe(2s, scan([("a", 50), ("b", 59)])) == :switch_to("b")
}
