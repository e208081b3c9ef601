// Steady readings never keep a device switching forever.

import /handover { Reading, Tuner }
import /src/signals { last_reading }

pub data Scan { now: Duration, readings: List<Reading> }

// The world gives each provider's one unchanging quality. Whatever the margins are, and however
// many scans of it there are, a device that completes each switch makes only so many.
pub fn steady_readings_settle(edit tuner: Tuner, world: Map<Text, Int>, scans: [Scan]) -> Int {
  proved require has_heard_only(tuner, world)
  proved require every scan in scans { are_from(scan.readings, world) }

  claim if succeeds { result <= world.size * (world.size + 1) }

  var switches = 0
  for scan in scans {
    invariant switches <= progress(tuner, world)

    if take_scan(edit tuner, world, scan) { switches += 1 }
  }

  switches
}

// Returns whether the device switched.
fn take_scan(edit tuner: Tuner, world: Map<Text, Int>, scan: Scan) -> Bool {
  proved require has_heard_only(tuner, world), are_from(scan.readings, world)

  claim if succeeds { has_heard_only(tuner, world) }
  claim if succeeds {
    progress(tuner, world) >= progress(old tuner, world) + Int(result)
  }

  spec before = tuner
  :switch_to(rival) = tuner.observe(scan.now, scan.readings) else {
    proof count_grows(world.keys(), p => is_spent(before, world, p), p => is_spent(tuner, world, p))
    return false
  }

  _ = tuner.connected(scan.now, rival)
  proof switch_makes_progress(before, tuner, world)
  true
}

proof fn switch_makes_progress(before: Tuner, after: Tuner, world: Map<Text, Int>) {
  require every p in world.keys() {
    if is_spent(before, world, p) { is_spent(after, world, p) }
  }

  require before.provider() is some(from)
    and after.provider() is some(to)
    and world.has(from)
    and world.has(to)
    and (world[to] > world[from]
      or (is_spent(after, world, from) and not is_spent(before, world, from)))

  claim progress(after, world) > progress(before, world)

  count_grows(world.keys(), p => is_spent(before, world, p), p => is_spent(after, world, p))
  count_grows(world.keys(), p => is_outranked(before, world, p), p => is_outranked(after, world, p))
  count_grows(world.keys(), p => is_outranked(before, world, p), p => true)
}

// A switch either goes to a better provider, or spends the one downhill move of the provider that
// it leaves. The second is worth more than all the ground that it can lose.
spec fn progress(tuner: Tuner, world: Map<Text, Int>) -> Int {
  world.keys().count(p => is_spent(tuner, world, p)) * world.size
    + world.keys().count(p => is_outranked(tuner, world, p))
}

spec fn is_spent(tuner: Tuner, world: Map<Text, Int>, provider: Text) -> Bool {
  tuner.signals.left_downhill.get(provider) == world.get(provider)
}

spec fn is_outranked(tuner: Tuner, world: Map<Text, Int>, provider: Text) -> Bool {
  tuner.provider() is some(current)
    and world.get(current) is some(ours)
    and world.get(provider) is some(theirs)
    and theirs < ours
}

spec fn has_heard_only(tuner: Tuner, world: Map<Text, Int>) -> Bool {
  every provider, signal in tuner.signals.heard { world.get(provider) == signal.quality }
}

spec fn are_from(readings: [Reading], world: Map<Text, Int>) -> Bool {
  every provider: Text {
    if last_reading(readings, provider) is some(quality) { world.get(provider) == quality }
  }
}

proof fn count_grows(names: [Text], was: fn(Text) -> Bool, is_now: fn(Text) -> Bool) {
  claim if (every name in names { not was(name) or is_now(name) }) {
    names.count(was) + Int(any name in names { is_now(name) and not was(name) })
      <= names.count(is_now)
  }

  if names.size > 0 { count_grows(names[..names.size - 1], was, is_now) }
}
