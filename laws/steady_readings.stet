// Steady readings never keep a device switching forever.

import /handover { Reading, Tuner }
import /src/signals { last_reading }

import ./calls { Call, make_call }

pub data Moves {
  // Advised switches that were completed.
  completed: Int = 0,

  // Every other connection to a different provider, whether after a loss or by the caller's choice.
  unadvised: Int = 0,
}

// The world gives each provider's one unchanging quality. Whatever the margins are, only so many
// switches complete. The calls can come in any order, so a switch may last for any number of scans,
// and may fail, be canceled or end in a dropout.
pub fn steady_readings_settle(edit tuner: Tuner, world: Map<Text, Int>, calls: [Call]) -> Moves {
  proved require has_heard_only(tuner, world)
  proved require every call in calls { is_steady(call, world) }

  spec already_advised = Int((old tuner).switch_in_progress() is not none)

  claim result.completed <= world.size * (world.size + 1 + result.unadvised) + already_advised

  var moves = Moves {}
  for call in calls {
    invariant moves.completed
      <= progress(tuner, world) + world.size * moves.unadvised + already_advised

    match follow(edit tuner, world, call) {
      :completed => moves.completed += 1
      :unadvised => moves.unadvised += 1
      :stayed => {}
    }
  }

  moves
}

type Move = completed | unadvised | stayed

fn follow(edit tuner: Tuner, world: Map<Text, Int>, call: Call) -> Move {
  proved require has_heard_only(tuner, world), is_steady(call, world)

  claim has_heard_only(tuner, world)
  claim progress(tuner, world) - progress(old tuner, world) >= match result {
    :completed => 1
    :unadvised => -world.size
    :stayed => 0
  }

  if call is :observe(now, readings) {
    take_scan(edit tuner, world, now, readings)
    return :stayed
  }

  home = last_provider(tuner)
  target = tuner.switch_in_progress()?.to
  _ = make_call(edit tuner, call)
  if last_provider(tuner) == home { return :stayed }
  if last_provider(tuner) == target { :completed } else { :unadvised }
}

fn take_scan(edit tuner: Tuner, world: Map<Text, Int>, now: Duration, readings: [Reading]) {
  proved require has_heard_only(tuner, world), are_from(readings, world)

  claim has_heard_only(tuner, world)
  claim progress(tuner, world) >= progress(old tuner, world)

  spec marks = tuner.signals.left_downhill
  advice = tuner.observe(now, readings) catch _ { return }
  spec new_marks = tuner.signals.left_downhill
  prove every p in world.keys() {
    if is_spent(marks, world, p) { is_spent(new_marks, world, p) }
  }

  proof count_grows(
    world.keys(),
    p => is_spent(marks, world, p),
    p => is_spent(new_marks, world, p),
  )
  if advice is :switch_to(to) and tuner.provider() is some(from) {
    proof better_ranks_higher(world, from, to)
    prove rank(world, to) > rank(world, from) or spent(new_marks, world) > spent(marks, world)
  }
}

// Returns the provider in use, or the one that was lost.
fn last_provider(tuner: Tuner) -> Text? { tuner.episode?.stay.provider }

// A switch either goes to a better provider, or spends the one downhill move of the provider that
// it leaves. The second is worth more than all the ground that it can lose.
spec fn progress(tuner: Tuner, world: Map<Text, Int>) -> Int {
  spent(tuner.signals.left_downhill, world) * world.size + standing(tuner, world)
}

// During a switch this is low enough that completing it is a gain, and giving it up is no loss.
spec fn standing(tuner: Tuner, world: Map<Text, Int>) -> Int {
  home = last_provider(tuner) else return 0
  target = tuner.switch_in_progress()?.to else return rank(world, home)
  min(rank(world, home), rank(world, target) - 1)
}

spec fn rank(world: Map<Text, Int>, provider: Text) -> Int {
  claim 0 <= result <= world.size

  world.keys().count(other => is_below(world, other, provider))
}

spec fn is_below(world: Map<Text, Int>, lower: Text, higher: Text) -> Bool {
  world.get(lower) is some(low) and world.get(higher) is some(high) and low < high
}

proof fn better_ranks_higher(world: Map<Text, Int>, from: Text, to: Text) {
  claim if world.has(from) { rank(world, from) < world.size }
  claim if is_below(world, from, to) { rank(world, from) < rank(world, to) }
}

spec fn spent(marks: Map<Text, Int>, world: Map<Text, Int>) -> Int {
  world.keys().count(p => is_spent(marks, world, p))
}

spec fn is_spent(marks: Map<Text, Int>, world: Map<Text, Int>, provider: Text) -> Bool {
  marks.get(provider) == world.get(provider)
}

spec fn is_steady(call: Call, world: Map<Text, Int>) -> Bool {
  if call is :observe(_, readings) { are_from(readings, world) }
}

spec fn has_heard_only(tuner: Tuner, world: Map<Text, Int>) -> Bool {
  every provider, signal in tuner.signals.heard { world.get(provider) == signal.quality }
}

spec fn are_from(readings: [Reading], world: Map<Text, Int>) -> Bool {
  every provider: Text {
    if last_reading(readings, provider) is some(quality) { world.get(provider) == quality }
  }
}

proof fn count_grows(names: [Text], was: fn(Text) -> Bool, is_now: fn(Text) -> Bool) {
  claim if (every name in names { not was(name) or is_now(name) }) {
    names.count(was) + Int(any name in names { is_now(name) and not was(name) })
      <= names.count(is_now)
  }

  if names.size > 0 { count_grows(names[..names.size - 1], was, is_now) }
}
