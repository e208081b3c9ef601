// A provider that refuses the device can't keep it from trying the others.

import /handover { Reading, Settings, Tuner }

import ./calls { Call, Reply, make_call }

// What a caller could note down about two providers, since the device last connected.
data Turns {
  // The provider that the device has been told to join, until that fails.
  trying: Text? = none,

  // How many more joins have failed at the one than at the other.
  surplus: Int = 0,

  // Whether every scan of this outage found both at their given readings.
  is_steady: Bool = true,
}

// While two providers read steadily through an outage, neither is ever more than one try ahead of
// the other, whatever the rest read. They can be any two. Returns whether that held.
pub fn providers_take_turns(
  settings: Settings,
  calls: [Call],
  one: Reading,
  other: Reading,
) -> Bool {
  claim if succeeds { result }

  var tuner = Tuner.new(settings), turns = Turns {}
  for call in calls {
    if not is_in_turn(edit tuner, edit turns, call, one, other) { return false }
  }

  true
}

fn is_in_turn(
  edit tuner: Tuner,
  edit turns: Turns,
  call: Call,
  one: Reading,
  other: Reading,
) -> Bool {
  proved require turns.agrees_with(tuner, one, other)

  claim result
  claim turns.agrees_with(tuner, one, other)

  reply = make_call(edit tuner, call)
  if reply is :refused { return true }
  if call is :connected(_, _) { turns = Turns {} }
  if call is :lost(_) and turns.trying.take() is some(tried) {
    turns.surplus += Int(tried == one.provider) - Int(tried == other.provider)
  }

  if reply is :advice(:disconnected(best)) {
    turns.trying = best
    if not reads(tuner, one) or not reads(tuner, other) { turns.is_steady = false }
  }

  not turns.is_steady or -1 <= turns.surplus <= 1
}

fn reads(tuner: Tuner, reading: Reading) -> Bool {
  tuner.quality(reading.provider) == reading.quality
}

// Whether the surplus is all in the current round, which the tuner remembers.
spec fn Turns.agrees_with(self, tuner: Tuner, one: Reading, other: Reading) -> Bool {
  failed = tuner.joins.failed
  @trying == tuner.joins.trying?.provider
    and (if tuner.provider() is not none { @trying is none })
    and if @is_steady {
      @surplus == Int(failed.has(one.provider)) - Int(failed.has(other.provider))
        and is_tried_once(tuner, one)
        and is_tried_once(tuner, other)
    }
}

// Whether the provider's try in this round, if it has had one, was at this reading.
spec fn is_tried_once(tuner: Tuner, reading: Reading) -> Bool {
  failed_at = tuner.joins.failed.get(reading.provider)
  if tuner.joins.trying is some(named) and named.provider == reading.provider {
    named.quality == reading.quality and failed_at is none
  } else {
    failed_at is none or failed_at == reading.quality
  }
}
