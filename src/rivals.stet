// Which rivals lead the provider in use, and which of them the device should switch to.

import ./episode { Switch }
import ./pauses { Pauses }
import ./rings { Rings }
import ./signals { Signals }
import ./tunings { Route, Tunings }

// The provider in use, and all that can keep a rival from taking its place.
pub data Contest { current: Str, tunings: read Tunings, pauses: read Pauses, rings: read Rings }

// Returns the switch to advise, if any. A rescue comes ahead of an ordinary switch that's due.
pub fn Contest.choose_switch(self, signals: Signals, may_rescue: Bool, now: Duration) -> Switch? {
  rescuer = if may_rescue { @rescuer(signals) } else { none }
  rival = try (rescuer else @due_rival(signals))
  Switch {
    route: @route_to(rival),
    started_at: now,
    alternatives: signals.heard.keys().filter(other => other != @current and other != rival),
    is_rescue: rescuer is not none,
  }
}

fn Contest.rescuer(self, signals: Signals) -> Text? {
  claim signals.is_best(result, rival => @can_rescue(rival, signals))

  // Most scans find the provider in good health, and needn't search.
  if not @tunings.settings.is_weak(try signals.quality(@current)) { return none }
  signals.best_where(rival => @can_rescue(rival, signals))
}

pub fn Contest.can_rescue(self, rival: Str, signals: Signals) -> Bool {
  ours = signals.quality(@current) else return false
  theirs = signals.quality(rival) else return false
  settings = @tunings.settings
  settings.is_weak(ours)
    and i128(theirs) - ours >= settings.rescue_margin
    and not settings.bars(ours, theirs)
    and not @pauses.has(@route_to(rival))
}

fn Contest.due_rival(self, signals: Signals) -> Text? {
  claim signals.is_best(result, rival => @is_due(rival, signals))

  signals.best_where(rival => @is_due(rival, signals))
}

// Whether the rival has led for long enough.
pub fn Contest.is_due(self, rival: Str, signals: Signals) -> Bool {
  theirs = signals.quality(rival) else return false
  @leads(rival, theirs, signals.quality(@current))
    and signals.led_for(rival, @current) >= @tunings.get(@route_to(rival)).wait
}

pub fn Contest.track_leads(self, edit signals: Signals, now: Duration) {
  claim signals.has_same_readings(old signals)
  claim every rival, signal in signals.heard {
    signal.leading_since == @lead_start(rival, old signals, now)
  }

  ours = signals.quality(@current)
  signals.time_leads(now, (rival, theirs) => @leads(rival, theirs, ours))
}

// Whether a rival that reads `theirs` has a lead that counts. `live` is the live reading of the
// provider in use.
fn Contest.leads(self, rival: Str, theirs: Int, live: Int?) -> Bool {
  ours = live else return false
  if @tunings.settings.bars(ours, theirs) { return false }
  if @rings.holds_back(@current, ours, theirs) { return false }
  route = @route_to(rival)
  rival != @current and i128(theirs) - ours >= @tunings.get(route).margin and not @pauses.has(route)
}

fn Contest.route_to(self, rival: Str) -> Route { Route { from: @current, to: rival } }

// When the rival's lead began, if it's leading now.
spec fn Contest.lead_start(self, rival: Str, signals: Signals, now: Duration) -> Duration? {
  signal = try signals.heard.get(rival)
  is_leading = @leads(rival, signal.quality, signals.quality(@current))
  if is_leading { signal.leading_since else now } else { none }
}
