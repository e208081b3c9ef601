// Exactly when the rule on rings applies, in any run of calls.

import /handover { Reading, Settings, Tuner }
import /src/signals { last_reading }

import ./calls { Call, Reply, make_call }

// What a caller could note down about the device's way, from just its own calls and the replies.
pub data Trip {
  // The last reading that was passed in for each provider, however long ago.
  readings: Map<Text, Int> = Map(),

  // Where the device last connected, and what has happened since.
  provider: Text? = none,
  sent_to: Text? = none,
  is_lost: Bool = false,

  // The rest goes back only to the last sign that the device wasn't in a ring. The stops are both
  // ends of each advised switch, and a switch is downhill if its rival read no higher.
  stops: Set<Text> = Set(),
  is_sent_downhill: Bool = false,
  left_downhill: Set<Text> = Set(),
}

// The rule applies to a provider just if the device completed a switch from it to no better, and
// nothing has reopened the ring since that was advised. Two things do, and no others: a move that
// wasn't advised, and a changed reading at a stop. So a provider outside a ring can't reopen it.
pub fn only_a_ring_holds_a_switch_back(settings: Settings, calls: [Call], home: Text) -> Bool {
  claim if succeeds { result }

  var tuner = Tuner.new(settings), trip = Trip {}
  for call in calls {
    // This is what ties the tuner's trail to the calls that were made.
    invariant trip.agrees_with(tuner)

    _ = trip.follow(edit tuner, call)
    if tuner.rings.left_downhill.has(home) != trip.left_downhill.has(home) { return false }
  }

  true
}

// Makes the real call, and notes it down.
pub fn Trip.follow(edit self, edit tuner: Tuner, call: Call) -> Reply {
  proved require @agrees_with(tuner)

  claim @agrees_with(tuner)

  if call is :observe(now, readings) { return @follow_scan(edit tuner, now, readings) }

  reply = make_call(edit tuner, call)
  if reply is :refused { return reply }
  match call {
    :connected(_, provider) => @note_connection(provider)
    :lost(_) => @is_lost = true
    :cancel(_) => if not @is_lost { @end_switch() }
    else => {}
  }

  reply
}

pub fn Trip.follow_scan(edit self, edit tuner: Tuner, now: Duration, readings: [Reading]) -> Reply {
  proved require @agrees_with(tuner)

  claim @agrees_with(tuner)

  advice = tuner.observe(now, readings) catch _ { return :refused }
  latest = updated(@readings, readings)

  // The trip and the tuner agree on the readings, and so on whether one has changed at a stop.
  prove every name: Text {
    if last_reading(readings, name) is some(quality) { tuner.quality(name) == quality }
  }

  prove every name, signal in tuner.signals.heard { latest.get(name) == signal.quality }
  has_changed = @stops.any(stop => latest.get(stop) != @readings.get(stop))
  prove has_changed == (old tuner).rings.is_contradicted_by(tuner.signals)
  if has_changed { @reopen() }
  @readings = latest
  if advice is :switch_to(to) and @provider is some(from) {
    @sent_to = to
    @stops.add(from)
    @stops.add(to)
    @is_sent_downhill = is_downhill(@readings, from, to)
  }

  :advice(advice)
}

fn Trip.note_connection(edit self, provider: Text) {
  if provider == @sent_to {
    if @is_sent_downhill and @provider is some(from) { @left_downhill.add(from) }
  } else if provider != @provider {
    @reopen()
  }

  @provider = provider
  @is_lost = false
  @end_switch()
}

fn Trip.end_switch(edit self) {
  @sent_to = none
  @is_sent_downhill = false
}

fn Trip.reopen(edit self) {
  @stops.clear()
  @is_sent_downhill = false
  @left_downhill.clear()
}

fn updated(earlier: Map<Text, Int>, readings: [Reading]) -> Map<Text, Int> {
  claim every name: Text {
    result.get(name) == (last_reading(readings, name) else earlier.get(name))
  }

  var latest = copy earlier
  for reading in readings { latest[reading.provider] = reading.quality }

  latest
}

fn is_downhill(readings: Map<Text, Int>, from: Text, to: Text) -> Bool {
  readings.get(from) is some(ours) and readings.get(to) is some(theirs) and theirs <= ours
}

pub spec fn Trip.agrees_with(self, tuner: Tuner) -> Bool {
  signals = tuner.signals
  rings = tuner.rings
  attempt = tuner.episode?.attempt?.route
  @provider == tuner.episode?.stay.provider
    and @sent_to == attempt?.to
    and (if tuner.episode is some(episode) { @is_lost == (episode.dropout is not none) })
    and @is_sent_downhill
      == (attempt is some(route) and is_downhill(rings.trail, route.from, route.to))
    and (every name, signal in signals.heard { @readings.get(name) == signal.quality })
    and (every name: Text { rings.trail.has(name) == @stops.has(name) })
    and (every name, quality in rings.trail { @readings.get(name) == quality })
    and (every name: Text { rings.left_downhill.has(name) == @left_downhill.has(name) })
    and if @provider is none {
      every name: Text { not @stops.has(name) and not @left_downhill.has(name) }
    }
}
