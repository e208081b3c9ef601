// A warehouse robot drives the same lap again and again, past four access points. It drops out and
// bounces at first, until the tuner has learned the route.

import handover { Reading, Tuner }
import random

const lap_time = 90s
const tick = 250ms

// The connection drops when the signal is weaker than this, in dBm.
const weakest_usable = -85

// Each access point's signal, as (second of the lap, dBm), with straight lines in between.
const coverage: List<(Text, List<(Int, Int)>)> = [
  // The dock's signal ends abruptly, as the robot turns a corner.
  ("dock", [(0, -55), (15, -58), (20, -72), (21, -99), (66, -99), (70, -72), (77, -55), (90, -55)]),
  ("aisle", [(10, -90), (19, -71), (25, -60), (72, -60), (85, -90)]),

  // These two are only strong for a moment, through open doors.
  ("office", [(39, -90), (40, -55), (42, -55), (43, -90)]),
  ("gate", [(71, -90), (72, -56), (74, -56), (75, -90)]),
]

fn scan(into_lap: Duration, edit noise: random.Rng) -> List<Reading> {
  var readings = List<Reading>()
  for (provider, points) in coverage {
    for i in 1..points.size {
      (start, first) = points[i - 1]
      (end, last) = points[i]
      if not (start * 1s <= into_lap < end * 1s) { continue }
      level = first + (last - first) * (into_lap - start * 1s).ms() / ((end - start) * 1000)
      readings.push(Reading { provider, quality: level + noise.below(3) - 1 })
    }
  }

  readings
}

fn is_usable(provider: Str, readings: [Reading]) -> Bool {
  readings.any(reading => reading.provider == provider and reading.quality >= weakest_usable)
}

data Lap { switches: Int = 0, dropouts: Int = 0 }

fn drive_lap(edit tuner: Tuner, start: Duration, edit noise: random.Rng) -> Lap {
  var lap = Lap {}
  for step in 0..lap_time / tick {
    now = start + step * tick
    readings = scan(step * tick, edit noise)
    if tuner.provider() is some(current) and not is_usable(current, readings) {
      tuner.lost(now)
      lap.dropouts += 1
      continue
    }

    // This robot's radio takes one tick to make a switch.
    target = match tuner.observe(now, readings) {
      :stay | :disconnected(none) => continue
      :switch_to(_) => {
        lap.switches += 1
        continue
      }
      :switching(to, _) => to
      :disconnected(some(best)) => best
    }

    if not is_usable(target, readings) {
      tuner.lost(now)
    } else if tuner.connected(now, target) is some(adjustment) {
      Console.print("  {adjustment}")
    }
  }

  lap
}

fn main() {
  var tuner = Tuner.new(), noise = random.new(1)
  for number in 1..=8 {
    Console.print("Lap {number}")
    lap = drive_lap(edit tuner, (number - 1) * lap_time, edit noise)
    Console.print("  Switches: {lap.switches}. Dropouts: {lap.dropouts}.")
  }
}
