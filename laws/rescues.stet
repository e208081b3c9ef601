// The harm that levels and rescues must never do. leads.stet proves exactly when a rescue is
// advised. Each law returns whether its rule held.

import /handover { Reading, Route, Settings, Tuner, Tuning }
import /src/signals { last_reading }

import ./calls { Call, make_call, settled_on }
import ./levels { calls_for_rescue, is_barred }
import ./readings { live_quality, ranks_above }

// The device is never sent off a good link, or to a provider that it can't join.
pub fn advice_respects_the_levels(edit tuner: Tuner, now: Duration, readings: [Reading]) -> Bool {
  claim if succeeds { result }

  :switch_to(rival) = tuner.observe(now, readings) else return true
  home = tuner.provider() else return false
  (some(ours), some(theirs)) = (tuner.quality(home), tuner.quality(rival)) else return false
  if tuner.settings().good_quality is some(good) and ours >= good { return false }
  not (tuner.settings().usable_quality is some(usable) and theirs < usable)
}

// A device that follows advice never has to be rescued back on the same readings.
pub fn no_advice_needs_a_rescue_back(
  edit tuner: Tuner,
  advised_at: Duration,
  readings: [Reading],
  arrived_at: Duration,
  scanned_at: Duration,
) -> Bool {
  claim if succeeds { result }

  home = tuner.provider() else return true
  :switch_to(rival) = tuner.observe(advised_at, readings) else return true
  spec advised_on = tuner.signals
  _ = tuner.connected(arrived_at, rival)
  advice = tuner.observe(scanned_at, [])

  // The first scan's readings allowed no rescue back, and the second scan has no others.
  prove advised_on.quality(home) is some(ours)
    and advised_on.quality(rival) is some(theirs)
    and not tuner.settings().bars(ours, theirs)
  prove tuner.signals.only_learned([], advised_on)
  not (advice == :switch_to(home) and tuner.is_rescuing())
}

// Nothing that a tuner has learned costs the device a rescue. If a scan would rescue it under one
// set of tunings, it's rescued to the same provider under any other.
pub fn no_tuning_costs_a_rescue(
  tuner: Tuner,
  one: Map<Route, Tuning>,
  another: Map<Route, Tuning>,
  now: Duration,
  readings: [Reading],
) -> Bool {
  claim if succeeds { result }

  var first = copy tuner, second = copy tuner
  first_rescue = rescue_under(edit first, one, now, readings)
  second_rescue = rescue_under(edit second, another, now, readings)
  first_rescue == second_rescue
}

fn rescue_under(
  edit tuner: Tuner,
  learned: Map<Route, Tuning>,
  now: Duration,
  readings: [Reading],
) -> Text? {
  spec before = old tuner

  // None of this depends on the tunings.
  claim if succeeds {
    every name: Text {
      tuner.quality(name) == (last_reading(readings, name) else live_quality(before, name, now))
    }
  }

  claim if succeeds {
    is_waiting = before.rescued_at is some(at) and now - at < before.settings().rescue_interval
    if settled_on(before) is some(home) and not is_waiting {
      is_best_rescue(result, home, tuner, before.settings())
    } else {
      result is none
    }
  }

  tuner.restore(learned)
  :switch_to(rival) = tuner.observe(now, readings) else return none
  if tuner.is_rescuing() { rival } else { none }
}

spec fn is_best_rescue(chosen: Text?, home: Text, tuner: Tuner, settings: Settings) -> Bool {
  best = chosen else return every rival: Text { not is_refuge(rival, home, tuner, settings) }
  is_refuge(best, home, tuner, settings) and every rival: Text {
    if rival != best and is_refuge(rival, home, tuner, settings) { ranks_above(tuner, best, rival) }
  }
}

spec fn is_refuge(rival: Text, home: Text, tuner: Tuner, settings: Settings) -> Bool {
  tuner.quality(home) is some(ours)
    and tuner.quality(rival) is some(theirs)
    and calls_for_rescue(ours, theirs, settings)
    and not is_barred(ours, theirs, settings)
}

// Two rescues are never advised less than `rescue_interval` apart, whatever comes between them.
pub fn rescues_are_never_close_together(settings: Settings, calls: [Call]) -> Bool {
  claim if succeeds { result }

  var tuner = Tuner.new(settings), rescued_at: Duration? = none
  for call in calls {
    invariant rescued_at == tuner.rescued_at and tuner.settings() == settings

    reply = make_call(edit tuner, call)
    if call is :observe(now, _) and reply is :advice(:switch_to(_)) and tuner.is_rescuing() {
      if rescued_at is some(at) and now - at < settings.rescue_interval { return false }
      rescued_at = now
    }
  }

  true
}
