// Steady readings never keep a device switching forever.

import /handover { Reading, Tuner }
import /src/signals { last_reading }

import ./calls { Call, make_call }

pub data Moves {
  // Advised switches that were completed.
  completed: Int = 0,

  // Every other connection to a different provider, whether after a loss or by the caller's choice.
  unadvised: Int = 0,
}

// The world gives each provider's one unchanging quality. Whatever the margins are, only so many
// switches complete. The calls can come in any order, so a switch may last for any number of scans,
// and may fail, be canceled or end in a dropout.
pub fn steady_readings_settle(edit tuner: Tuner, world: Map<Text, Int>, calls: [Call]) -> Moves {
  proved require has_heard_only(tuner, world)
  proved require every call in calls { is_steady(call, world) }

  // The count starts again at each unadvised move, and once if an earlier reading was different.
  spec round = world.size * (world.size + 1)
  spec earlier = Int(has_old_readings(old tuner, world))
  spec already_advised = Int((old tuner).switch_in_progress() is not none)

  claim result.completed <= round * (1 + earlier + result.unadvised) + already_advised

  var moves = Moves {}
  for call in calls {
    invariant moves.completed
      <= progress(tuner, world) + round * earlier + round * moves.unadvised + already_advised

    match follow(edit tuner, world, call) {
      :completed => moves.completed += 1
      :unadvised => moves.unadvised += 1
      :stayed => {}
    }
  }

  moves
}

type Move = completed | unadvised | stayed

fn follow(edit tuner: Tuner, world: Map<Text, Int>, call: Call) -> Move {
  proved require has_heard_only(tuner, world), is_steady(call, world)

  claim has_heard_only(tuner, world)
  claim progress(tuner, world) - progress(old tuner, world) >= match result {
    :completed => 1
    :unadvised => -world.size * (world.size + 1)
    :stayed => 0
  }

  if call is :observe(now, readings) {
    take_scan(edit tuner, world, now, readings)
    return :stayed
  }

  home = last_provider(tuner)
  switch = tuner.switch_in_progress()
  spec marks = tuner.rings.left_downhill
  _ = make_call(edit tuner, call)
  spec new_marks = tuner.rings.left_downhill
  proof count_grows(world.keys(), p => marks.has(p), p => new_marks.has(p))
  if home is some(from) {
    proof better_ranks_higher(world, from, switch?.to else from)
  }

  if last_provider(tuner) == home { return :stayed }
  if last_provider(tuner) == switch?.to { :completed } else { :unadvised }
}

fn take_scan(edit tuner: Tuner, world: Map<Text, Int>, now: Duration, readings: [Reading]) {
  proved require has_heard_only(tuner, world), are_from(readings, world)

  claim has_heard_only(tuner, world)
  claim progress(tuner, world) >= progress(old tuner, world)

  if last_provider(tuner) is some(home) {
    proof better_ranks_higher(world, home, home)
  }

  _ = tuner.observe(now, readings) catch _ { return }
}

// Returns the provider in use, or the one that was lost.
fn last_provider(tuner: Tuner) -> Text? { tuner.episode?.stay.provider }

// A switch either goes to a better provider, or spends the one downhill move of the provider that
// it leaves. The second is worth more than all the ground that it can lose. Replacing an old
// reading gives every such move back, so that setback is counted in advance.
spec fn progress(tuner: Tuner, world: Map<Text, Int>) -> Int {
  setback = if has_old_readings(tuner, world) { world.size * (world.size + 1) } else { 0 }
  spent(tuner.rings.left_downhill, world) * world.size + standing(tuner, world) - setback
}

// During a switch that may not be a gain, this is low enough to make it one.
spec fn standing(tuner: Tuner, world: Map<Text, Int>) -> Int {
  home = last_provider(tuner) else return 0
  route = tuner.switch_in_progress() else return rank(world, home)
  will_spend = tuner.rings.trail.get(route.from) is some(ours)
    and tuner.rings.trail.get(route.to) is some(theirs)
    and theirs <= ours
    and world.has(home)
    and not tuner.rings.left_downhill.has(home)

  if will_spend or is_below(world, home, route.to) { rank(world, home) } else { -1 }
}

// Whether the tuner remembers advising a switch on a reading that differs from the world's.
spec fn has_old_readings(tuner: Tuner, world: Map<Text, Int>) -> Bool {
  any provider, quality in tuner.rings.trail { world.get(provider) != quality }
}

spec fn rank(world: Map<Text, Int>, provider: Text) -> Int {
  claim 0 <= result <= world.size

  world.keys().count(other => is_below(world, other, provider))
}

spec fn is_below(world: Map<Text, Int>, lower: Text, higher: Text) -> Bool {
  world.get(lower) is some(low) and world.get(higher) is some(high) and low < high
}

proof fn better_ranks_higher(world: Map<Text, Int>, from: Text, to: Text) {
  claim if world.has(from) { rank(world, from) < world.size }
  claim if is_below(world, from, to) { rank(world, from) < rank(world, to) }
}

spec fn spent(marks: Set<Text>, world: Map<Text, Int>) -> Int {
  claim 0 <= result <= world.size

  world.keys().count(p => marks.has(p))
}

spec fn is_steady(call: Call, world: Map<Text, Int>) -> Bool {
  if call is :observe(_, readings) { are_from(readings, world) }
}

spec fn has_heard_only(tuner: Tuner, world: Map<Text, Int>) -> Bool {
  every provider, signal in tuner.signals.heard { world.get(provider) == signal.quality }
}

spec fn are_from(readings: [Reading], world: Map<Text, Int>) -> Bool {
  every provider: Text {
    if last_reading(readings, provider) is some(quality) { world.get(provider) == quality }
  }
}

proof fn count_grows(names: [Text], was: fn(Text) -> Bool, is_now: fn(Text) -> Bool) {
  claim if (every name in names { not was(name) or is_now(name) }) {
    names.count(was) + Int(any name in names { is_now(name) and not was(name) })
      <= names.count(is_now)
  }

  if names.size > 0 { count_grows(names[..names.size - 1], was, is_now) }
}
