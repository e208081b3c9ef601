import handover { Settings }
import system { FakeLog, FakeStdout }

with Console = FakeStdout.new(), Log = FakeLog.new()

fn dropouts_in_60_laps(settings: Settings, seed: Int) -> Int {
  var tuner = Tuner.new(settings), noise = random.new(seed), dropouts = 0
  for number in 0..60 {
    dropouts += drive_lap(edit tuner, number * lap_time, edit noise).dropouts
  }

  dropouts
}

// Each of the three trouble spots takes four steps to cure for the worst noise. That noise is rare,
// so the last step may come on any lap.
test "tuning ends the dropouts that would otherwise happen on every lap" {
  seed = each(0..10)
  expect dropouts_in_60_laps(Settings {}, seed) <= 12
  expect dropouts_in_60_laps(Settings { margin_step: 0, wait_step: 0s }, seed) >= 120
}

test "the demo shows each verdict, and ends with a clean lap" {
  expect main() == 0
  printed = Console.out.utf8_lossy()
  expect printed.contains(each("aisle was late", "office was early", "gate was misdirected"))
  expect printed.ends_with("Lap 8\n  Switches: 2. Dropouts: 0.\n")
}
