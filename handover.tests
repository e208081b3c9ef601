fn Tuner.hear(edit self, now: Duration, readings: [(Str, Int)]) -> Advice {
  @observe(now, readings.map(((provider, quality)) => Reading { provider, quality }))
}

fn on_a(settings: Settings = Settings {}) -> Tuner {
  var tuner = Tuner.new(settings)
  tuner.connected(0s, "a")
  tuner
}

// Returns a tuner that began a switch from a to b at 11s, when it could also hear c.
fn leaving_a() -> Tuner {
  var tuner = on_a()
  expect tuner.hear(10s, [("a", 50), ("b", 55), ("c", 40)]) == :stay
  expect tuner.hear(11s, [("a", 50), ("b", 55), ("c", 40)]) == :switch_to("b")
  tuner
}

expect Tuner.new(Settings { wait: 1m }) fails :wait

test "a device with no provider is told the best one" {
  var tuner = Tuner.new()
  expect tuner.hear(0s, []) == :disconnected(none)
  expect tuner.hear(1s, [("a", -70), ("b", -60)]) == :disconnected("b")
  expect tuner.hear(7s, [("a", -70)]) == :disconnected("a")
  expect tuner.provider() is none
}

test "no second switch starts, however long the first takes" {
  var tuner = leaving_a()
  for now in [12s, 14s, 24h] {
    expect tuner.hear(now, [("a", 0), ("b", 0), ("c", 99)]) == :switching("b", 11s)
  }

  expect tuner.provider() == "a" and tuner.switch_in_progress() == Route { from: "a", to: "b" }
}

test "a completed switch makes every rival start its lead again" {
  var tuner = leaving_a()
  tuner.connected(12s, "b")
  expect tuner.provider() == "b" and tuner.switch_in_progress() is none
  expect tuner.hear(12s, [("b", 55), ("c", 70)]) == :stay
  expect tuner.hear(13s, [("b", 55), ("c", 70)]) == :switch_to("c")
}

test "a loss ends the switch in progress" {
  var tuner = leaving_a()
  tuner.lost(12s)
  expect tuner.provider() is none and tuner.switch_in_progress() is none
}

test "a canceled switch is advised again after another wait" {
  var tuner = leaving_a()
  tuner.cancel(11s)
  expect tuner.hear(12s, [("a", 50), ("b", 55)]) == :stay
  expect tuner.hear(13s, [("a", 50), ("b", 55)]) == :switch_to("b")
}

test "a repeated report or a needless cancel doesn't hold up a switch" {
  var tuner = on_a()
  expect tuner.hear(0s, [("a", 50), ("b", 55)]) == :stay
  tuner.connected(500ms, "a")
  tuner.cancel(500ms)
  expect tuner.hear(1s, [("a", 50), ("b", 55)]) == :switch_to("b")
}

test "a lead doesn't last through a time when either provider went unheard" {
  var tuner = on_a()
  expect tuner.hear(0s, [("a", 50), ("b", 55)]) == :stay
  expect tuner.hear(4s, [each(("a"[..], 50), ("b"[..], 55))]) == :stay
  expect tuner.hear(6s, [("a", 50), ("b", 55)]) == :stay
  expect tuner.hear(7s, [("a", 50), ("b", 55)]) == :switch_to("b")
}

test "a time that goes back is refused" {
  var tuner = leaving_a()
  expect tuner.hear(10s, []) fails TimeWentBack { now: 10s, latest: 11s }
  expect tuner.connected(10s, "b") fails TimeWentBack { .. }
  expect tuner.lost(10s) fails TimeWentBack { .. }
  expect tuner.cancel(10s) fails TimeWentBack { .. }
  expect tuner.hear(11s, []) == :switching("b", 11s)
}
