// The rule on rings holds back a switch that's due, so it must apply to nothing but a ring.

import /handover { Settings, Tuner }

import ./calls { Call, make_call }

// How far the device has got since it was told to leave home for no better. A trip is over once
// anything shows that it's no ring on steady readings.
type Stage = over | leaving | under_way

data Trip {
  home: Text,
  stage: Stage = :over,

  // Any one provider, and its reading when a switch of this trip was advised to or from it.
  stop: Text,
  quality: Int? = none,
}

// The rule applies to a provider only if the device completed a switch from it to no better, has
// moved only as it was advised since, and no provider on its way has changed its reading.
pub fn only_a_ring_holds_a_switch_back(
  settings: Settings,
  calls: [Call],
  home: Text,
  stop: Text,
) -> Bool {
  claim if succeeds { result }

  var tuner = Tuner.new(settings), trip = Trip { home, stop }
  for call in calls {
    trip.follow(edit tuner, call)
    if tuner.signals.left_downhill.has(home) and trip.stage != :under_way { return false }
  }

  true
}

fn Trip.follow(edit self, edit tuner: Tuner, call: Call) {
  proved require @agrees_with(tuner)

  claim @agrees_with(tuner)

  was_on = tuner.episode?.stay.provider
  target = tuner.episode?.attempt?.route.to
  reply = make_call(edit tuner, call)
  if reply is :refused { return }

  if call is :connected(_, provider) and provider == target {
    if @stage == :leaving { @stage = :under_way }
  } else if tuner.episode?.stay.provider != was_on {
    @stage = :over
  } else if @stage == :leaving and tuner.episode?.attempt is none {
    @stage = :over
  }

  :advice(advice) = reply else return
  if @quality is some(was) and tuner.quality(@stop) is some(latest) and latest != was {
    @stage = :over
  }

  if advice is :switch_to(to) and tuner.provider() is some(from) {
    if from == @home and is_no_better(tuner.quality(to), tuner.quality(from)) {
      @stage = :leaving
      @quality = none
    }

    if @stop == from or @stop == to { @quality = tuner.quality(@stop) }
  }
}

fn is_no_better(theirs: Int?, ours: Int?) -> Bool {
  theirs is some(low) and ours is some(high) and low <= high
}

spec fn Trip.agrees_with(self, tuner: Tuner) -> Bool {
  trail = tuner.signals.trail
  has_left = tuner.signals.left_downhill.has(@home)
  is_leaving = tuner.episode?.attempt?.route is some(route)
    and route.from == @home
    and is_no_better(trail.get(route.to), trail.get(route.from))

  (if has_left { @stage == :under_way })
    and (if is_leaving { @stage == :leaving })
    and (if (has_left or is_leaving) and @quality is not none { trail.get(@stop) == @quality })
    and (if tuner.episode is none { not has_left })
}
