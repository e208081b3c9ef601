test "old readings are forgotten" {
  var signals = Signals.new()
  signals.record(0s, [Reading { provider: "a", quality: 50 }])
  signals.record(1s, [Reading { provider: "b", quality: 40 }])
  signals.forget_before(1s)
  expect signals.quality("a") is none and signals.quality("b") == 40
}
