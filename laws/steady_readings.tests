import /handover { Route, Settings, Tuning }

// The law's bound would also hold if it counted wrongly, so this checks its counts.
test "slow switches are counted separately from the first connection and an unadvised move" {
  var tuner = Tuner.new(Settings { wait: 0s, margin_step: 0, wait_step: 0s })
  tuner.restore(Map.of([("a", "b"), ("b", "c")], ((from, to)) => {
    (Route { from, to }, Tuning { margin: -1, wait: 0s })
  }))

  world = Map<Text, Int>.of_pairs([("a", 50), ("b", 49), ("c", 48)])
  readings = world.map((provider, quality) => Reading { provider, quality })
  var calls: List<Call> = [:connected(0s, "a")]
  for (now, target) in [(10s, "b"), (20s, "c"), (30s, "a"), (40s, "a")] {
    calls += [:observe(now, readings), :observe(now + 1s, readings), :connected(now + 2s, target)]
  }

  expect steady_readings_settle(edit tuner, world, calls) == Moves { completed: 2, unadvised: 2 }
}
