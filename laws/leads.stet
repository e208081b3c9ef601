// Advice follows from the readings and times that were passed in, in any run of calls. Each law
// watches one route, which can be any, and returns whether its rule held.

import /handover { Reading, Route, Settings, Tuner }
import /src/signals { last_reading }

import ./calls { Call, make_call, settled_on }
import ./levels { calls_for_rescue, is_barred }
import ./pauses { Pause, pause_after }
import ./readings { ranks_above }
import ./rings { Trip }

data Heard { quality: Int, at: Duration }

// What a caller could note down about one route.
data Watch {
  // The latest live readings of the route's two ends.
  ours: Heard? = none,
  theirs: Heard? = none,

  // The first of an unbroken series of scans, up to now, at which the rival led.
  led_since: Duration? = none,

  // What may keep a lead from counting.
  pause: Pause? = none,
  trip: Trip = Trip {},

  // When the last rescue was advised, on any route.
  rescued_at: Duration? = none,
}

// A rescue is advised only to a rival that one is allowed to. And whenever one is allowed, a rescue
// is advised, to that rival or to one that ranks above it. If none is, the same goes for an
// ordinary switch, and the rivals that have led by the margin for the waiting time. Whether the
// route is paused, and whether the rule on rings applies, are worked out from the calls and their
// replies.
pub fn a_switch_is_advised_just_when_due(settings: Settings, calls: [Call], route: Route) -> Bool {
  require route.from != route.to

  claim if succeeds { result }

  var tuner = Tuner.new(settings), watch = Watch {}
  for call in calls {
    // This is what ties the tuner's record of a lead to the calls that were made.
    invariant watch.agrees_with(tuner, route)

    if not watch_call(edit tuner, edit watch, call, route) { return false }
    if tuner.quality(route.to) != watch.theirs?.quality { return false }
  }

  true
}

fn watch_call(edit tuner: Tuner, edit watch: Watch, call: Call, route: Route) -> Bool {
  proved require route.from != route.to, watch.agrees_with(tuner, route)

  claim result and watch.agrees_with(tuner, route)

  if call is :observe(now, readings) {
    return watch_scan(edit tuner, edit watch, now, readings, route)
  }

  was_on = tuner.provider()
  reply = watch.trip.follow(edit tuner, call)
  if reply is :refused { return true }

  // The search is much shorter if it's first shown what the call does to any reading.
  prove every name: Text {
    was = (old tuner).signals.heard.get(name)
    has_expired = call.time() is some(now)
      and was is some(signal)
      and signal.heard_at < now - tuner.settings().reading_lifetime
    if has_expired or (call is :lost(_) and was_on == name) {
      tuner.quality(name) is none
    } else {
      tuner.quality(name) == was?.quality
        and tuner.signals.heard.get(name)?.heard_at == was?.heard_at
    }
  } by {
    cases call
  }

  watch.pause = pause_after(watch.pause, call, reply, route)
  if call.time() is some(now) { watch.expire(now - tuner.settings().reading_lifetime) }
  if call is :lost(_) and was_on == route.from { watch.ours = none }
  if call is :lost(_) and was_on == route.to { watch.theirs = none }
  if call.clears(route) or settled_on(tuner) != route.from { watch.led_since = none }

  // Taking one kind of call at a time keeps this from needing the longer search.
  prove watch.agrees_with(tuner, route) by { cases call }
  true
}

fn watch_scan(
  edit tuner: Tuner,
  edit watch: Watch,
  now: Duration,
  readings: [Reading],
  route: Route,
) -> Bool {
  proved require route.from != route.to, watch.agrees_with(tuner, route)

  claim result
  claim watch.agrees_with(tuner, route)

  was_settled_here = settled_on(tuner) == route.from
  :advice(advice) = watch.trip.follow_scan(edit tuner, now, readings) else return true
  watch.pause = pause_after(watch.pause, :observe(now, readings), :advice(advice), route)
  watch.expire(now - tuner.settings().reading_lifetime)
  watch.hear(now, readings, route)
  is_rescue = advice is :switch_to(_) and tuner.is_rescuing()
  may_rescue = watch.allows_rescue(now, tuner.settings())
  if is_rescue { watch.rescued_at = now }
  if not was_settled_here { return true }

  // The watch and the tuner agree on the readings, so on the lead, and so on whether it's due.
  prove is_same(watch.ours, tuner, route.from)
  prove is_same(watch.theirs, tuner, route.to)
  prove watch.pause?.since == tuner.pauses.began.get(route)
  tuning = tuner.tuning(route.from, route.to)
  prove tuning.wait >= 0s
  is_in_ring = watch.trip.left_downhill.has(route.from)
  prove is_in_ring == tuner.rings.left_downhill.has(route.from)
  watch.led_since = if watch.leads(tuning.margin, is_in_ring, tuner.settings()) {
    watch.led_since else now
  } else {
    none
  }

  prove watch.led_since == tuner.signals.heard.get(route.to)?.leading_since
  is_due = watch.has_led_for(tuning.wait)
  prove is_due
    == (watch.led_since is not none and tuner.signals.led_for(route.to, route.from) >= tuning.wait)

  prove may_rescue
    == (tuner.contest(route.from).can_rescue(route.to, tuner.signals)
      and not is_too_soon((old tuner).rescued_at, now, tuner.settings()))

  :switch_to(chosen) = advice else return not is_due and not may_rescue
  watch.led_since = none
  if may_rescue and not is_rescue { return false }
  qualifies = if is_rescue { may_rescue } else { is_due }
  if chosen == route.to { qualifies } else { not qualifies or ranks_above(tuner, chosen, route.to) }
}

fn Watch.expire(edit self, cutoff: Duration) {
  if @ours is some(heard) and heard.at < cutoff { @ours = none }
  if @theirs is some(heard) and heard.at < cutoff { @theirs = none }
  if @ours is none or @theirs is none { @led_since = none }
}

fn Watch.hear(edit self, now: Duration, readings: [Reading], route: Route) {
  if quality_in(readings, route.to) is some(quality) { @theirs = Heard { quality, at: now } }
  if quality_in(readings, route.from) is some(quality) { @ours = Heard { quality, at: now } }
}

fn quality_in(readings: [Reading], provider: Text) -> Int? {
  claim result == last_reading(readings, provider)

  var found: Int? = none
  for at, reading in readings {
    invariant found == last_reading(readings[..at], provider)

    if reading.provider == provider { found = reading.quality }
  }

  found
}

fn Watch.leads(self, margin: Int, is_in_ring: Bool, settings: Settings) -> Bool {
  (some(ours), some(theirs)) = (@ours, @theirs) else return false
  if is_barred(ours.quality, theirs.quality, settings) { return false }
  lead = i128(theirs.quality) - ours.quality
  lead >= margin and @pause is none and (lead > 0 or not is_in_ring)
}

fn Watch.allows_rescue(self, now: Duration, settings: Settings) -> Bool {
  (some(ours), some(theirs)) = (@ours, @theirs) else return false
  calls_for_rescue(ours.quality, theirs.quality, settings)
    and not is_barred(ours.quality, theirs.quality, settings)
    and @pause is none
    and not is_too_soon(@rescued_at, now, settings)
}

fn is_too_soon(rescued_at: Duration?, now: Duration, settings: Settings) -> Bool {
  rescued_at is some(at) and now - at < settings.rescue_interval
}

// Both providers have to have been read again, once the wait was over.
fn Watch.has_led_for(self, wait: Duration) -> Bool {
  (some(ours), some(theirs), some(since)) = (@ours, @theirs, @led_since) else return false
  wait == 0s or (ours.at - since >= wait and theirs.at - since >= wait)
}

spec fn Watch.agrees_with(self, tuner: Tuner, route: Route) -> Bool {
  since = tuner.signals.heard.get(route.to)?.leading_since
  @trip.agrees_with(tuner)
    and is_same(@ours, tuner, route.from)
    and is_same(@theirs, tuner, route.to)
    and @led_since == if settled_on(tuner) == route.from { since } else { none }
    and @rescued_at == tuner.rescued_at
    and @pause?.since == tuner.pauses.began.get(route)
    and if @pause is some(pause) { pause.length == tuner.settings().retry_pause }
}

spec fn is_same(heard: Heard?, tuner: Tuner, provider: Text) -> Bool {
  signal = tuner.signals.heard.get(provider)
  heard?.quality == signal?.quality and heard?.at == signal?.heard_at
}

// The harm that a waiting time is there to prevent. If the device was elsewhere at some moment, or
// the rival wasn't clearly ahead, no ordinary switch along the route is advised for a whole wait
// after it.
pub fn no_switch_is_hasty(settings: Settings, calls: [Call], route: Route) -> Bool {
  claim if succeeds { result }

  var tuner = Tuner.new(settings), doubted_at: Duration? = none
  for call in calls {
    if is_hasty(edit tuner, edit doubted_at, call, route) { return false }
  }

  true
}

fn is_hasty(edit tuner: Tuner, edit doubted_at: Duration?, call: Call, route: Route) -> Bool {
  proved require is_before_lead(doubted_at, tuner, route)

  claim not result
  claim is_before_lead(doubted_at, tuner, route)

  reply = make_call(edit tuner, call)
  if reply is :refused { return false }
  now = call.time() else return false
  prove tuner.latest == now and is_no_later(doubted_at, now)
  prove if settled_on(tuner) == route.from
      and tuner.signals.heard.get(route.to)?.leading_since is some(since) {
    is_no_later(doubted_at, since)
  }

  prove is_before_lead(doubted_at, tuner, route)
  if tuner.provider() != route.from or not is_ahead(tuner, route) { doubted_at = now }

  reply is :advice(:switch_to(_))
    and tuner.switch_in_progress() == route
    and not tuner.is_rescuing()
    and doubted_at is some(at)
    and now - at < tuner.tuning(route.from, route.to).wait
}

fn is_ahead(tuner: Tuner, route: Route) -> Bool {
  tuner.quality(route.from) is some(ours)
    and tuner.quality(route.to) is some(theirs)
    and i128(theirs) - ours >= tuner.tuning(route.from, route.to).margin
}

// Whether the moment is in the past, and no later than the start of any lead that's being timed.
spec fn is_before_lead(moment: Duration?, tuner: Tuner, route: Route) -> Bool {
  rival = tuner.signals.heard.get(route.to)
  is_no_later(moment, tuner.latest)
    and if settled_on(tuner) == route.from and rival?.leading_since is some(since) {
      is_ahead(tuner, route) and is_no_later(moment, since)
    }
}

spec fn is_no_later(time: Duration?, limit: Duration?) -> Bool {
  if time is some(at) { limit is some(latest) and at <= latest }
}
