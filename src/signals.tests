// Takes in some readings while the device is on "a", and returns the rival that's due.
fn Signals.due_after(edit self, now: Duration, readings: [(Str, Int)]) -> Text? {
  tunings = Tunings.new(Settings {})
  @record(now, readings.map(((provider, quality)) => Reading { provider, quality }))
  @track_leads(now, "a", tunings, Pauses.new(), Rings.new())
  @due_rival("a", tunings, Pauses.new(), Rings.new())
}

test "a rival is due once it has led by the margin for the waiting time" {
  var signals = Signals.new()
  expect signals.due_after(0s, [("a", 50), ("b", 52)]) is none
  expect signals.due_after(1s, [("a", 50), ("b", 53)]) is none
  expect signals.due_after(1999ms, [("a", 50), ("b", 53)]) is none
  expect signals.due_after(2s, [("a", 50), ("b", 53)]) == "b"
}

test "a lead that's interrupted starts again" {
  var signals = Signals.new()
  expect signals.due_after(0s, [("a", 50), ("b", 60)]) is none
  expect signals.due_after(500ms, [("b", 52)]) is none
  expect signals.due_after(1s, [("a", 50), ("b", 60)]) is none
  expect signals.due_after(2s, [("a", 50), ("b", 60)]) == "b"
}

test "one freak reading of either provider isn't a lasting lead" {
  var signals = Signals.new()
  expect signals.due_after(0s, [("a", 50), ("b", 60)]) is none
  expect signals.due_after(2s, [(each("a", "b", "c"), 55)]) is none
}

test "the best rival that's due is chosen, and a tie goes by name" {
  var signals = Signals.new()
  expect signals.due_after(0s, [("a", 50), ("d", 60), ("c", 60), ("b", 55)]) is none
  expect signals.due_after(1s, [("a", 50), ("d", 60), ("c", 60), ("b", 55), ("e", 70)]) == "c"
  expect signals.best() == "e"
}

test "readings at opposite ends of the range can be compared" {
  var signals = Signals.new()
  readings = [("a"[..], Int.min_value()), ("b"[..], Int.max_value())]
  expect signals.due_after(0s, readings) is none
  expect signals.due_after(1s, readings) == "b"
}

test "old readings are forgotten" {
  var signals = Signals.new()
  _ = signals.due_after(0s, [("a", 50)])
  _ = signals.due_after(1s, [("b", 40)])
  signals.forget_before(1s)
  expect signals.quality("a") is none and signals.quality("b") == 40
}
