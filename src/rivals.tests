import ./settings { Settings }
import ./signals { Reading }

// Takes in some readings while the device is on "a", and returns the rival that's due.
fn Signals.due_after(edit self, now: Duration, readings: [(Str, Int)]) -> Text? {
  (tunings, pauses, rings) = (Tunings.new(Settings {}), Pauses.new(), Rings.new())
  contest = Contest { current: "a", tunings, pauses, rings }
  @record(now, readings.map(((provider, quality)) => Reading { provider, quality }))
  contest.track_leads(edit self, now)
  contest.due_rival(self)
}

test "a rival is due once it has led by the margin for the waiting time" {
  var signals = Signals.new()
  expect signals.due_after(0s, [("a", 50), ("b", 52)]) is none
  expect signals.due_after(1s, [("a", 50), ("b", 53)]) is none
  expect signals.due_after(1999ms, [("a", 50), ("b", 53)]) is none
  expect signals.due_after(2s, [("a", 50), ("b", 53)]) == "b"
}

test "a lead that's interrupted starts again" {
  var signals = Signals.new()
  expect signals.due_after(0s, [("a", 50), ("b", 60)]) is none
  expect signals.due_after(500ms, [("b", 52)]) is none
  expect signals.due_after(1s, [("a", 50), ("b", 60)]) is none
  expect signals.due_after(2s, [("a", 50), ("b", 60)]) == "b"
}

test "one freak reading of either provider isn't a lasting lead" {
  var signals = Signals.new()
  expect signals.due_after(0s, [("a", 50), ("b", 60)]) is none
  expect signals.due_after(2s, [(each("a", "b", "c"), 55)]) is none
}

test "the best rival that's due is chosen, and a tie goes by name" {
  var signals = Signals.new()
  expect signals.due_after(0s, [("a", 50), ("d", 60), ("c", 60), ("b", 55)]) is none
  expect signals.due_after(1s, [("a", 50), ("d", 60), ("c", 60), ("b", 55), ("e", 70)]) == "c"
  expect signals.best() == "e"
}

test "readings at opposite ends of the range can be compared" {
  var signals = Signals.new()
  readings = [("a"[..], Int.min_value()), ("b"[..], Int.max_value())]
  expect signals.due_after(0s, readings) is none
  expect signals.due_after(1s, readings) == "b"
}
