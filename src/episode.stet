// What has happened to the device since it last connected. It's kept until the device connects
// again, and is then judged by blame.stet.

import ./signals { Signals }
import ./tunings { Route }

// A switch that the tuner advised. The alternatives are the other rivals that it could hear then.
pub data Switch {
  route: Route,
  started_at: Duration,
  alternatives: List<Text>,
  is_rescue: Bool = false,
}

pub data Arrival {
  switch: Switch,
  at: Duration,

  // Whether any switch has been advised since, even one that failed or was canceled.
  was_told_to_leave: Bool = false,
}

// The device's time on one provider.
pub data Stay {
  provider: Text,

  // This is none unless the device got here by a switch that the tuner advised.
  arrival: Arrival? = none,

  // When the caller last canceled a switch or made one that wasn't advised, even if that was during
  // an earlier stay.
  overruled_at: Duration? = none,

  // The provider's last reading to have been live during this stay. It's kept for a dropout that's
  // reported after the reading has expired.
  last_quality: Int? = none,
}

// Call this when the stay begins and after each scan, which is whenever the reading can change.
pub fn Stay.note_reading(edit self, signals: Signals) {
  if signals.quality(@provider) is some(quality) { @last_quality = quality }
}

pub spec fn Stay.is_up_to_date(self, signals: Signals) -> Bool {
  if signals.quality(@provider) is some(quality) { @last_quality == quality }
}

// What a provider last read before a dropout, and whether that reading was still live.
pub data LastReading { quality: Int, is_live: Bool }

// A lost connection, with all the readings that it's judged by. Those are the live ones, and the
// lost provider's last from that stay, even if it had expired.
pub data Dropout { at: Duration, readings: Map<Text, LastReading> }

pub fn Dropout.last_quality(self, provider: Str) -> Int? { @readings.get(provider)?.quality }

pub fn Dropout.live_quality(self, provider: Str) -> Int? {
  reading = try @readings.get(provider)
  if reading.is_live { reading.quality } else { none }
}

// A stay, and all that has happened since to end it. A switch that ends in a dropout is one
// failure, so the two are judged together.
pub data Episode {
  stay: Stay,

  // The advised switch away from the stay's provider. It outlasts a dropout, so that it can be
  // judged, and is only in progress while the device is connected.
  attempt: Switch? = none,
  dropout: Dropout? = none,
}

// Returns the episode if the device is connected. It isn't before its first episode, or after a
// dropout.
pub fn if_connected(latest: Episode?) -> edit Episode? {
  edit episode = try latest
  if episode.dropout is none { episode } else { none }
}

pub fn Episode.begin_switch(edit self, take switch: Switch) {
  @attempt = switch
  if edit @stay.arrival is some(arrival) { arrival.was_told_to_leave = true }
}

pub fn Episode.cancel_switch(edit self, now: Duration) {
  @attempt = none
  @stay.overruled_at = now
}

pub fn Episode.drop_out(edit self, now: Duration, signals: Signals) {
  @dropout = Dropout { at: now, readings: last_readings(@stay, signals) }
}

fn last_readings(stay: Stay, signals: Signals) -> Map<Text, LastReading> {
  claim every provider: Text {
    live = signals.quality(provider)
    kept: Int? = if provider == stay.provider { stay.last_quality } else { none }
    result.get(provider)?.quality == (live else kept)
      and (result.get(provider)?.is_live == true) == (live is not none)
  }

  var readings = Map<Text, LastReading>()
  for provider, signal in signals.heard {
    invariant every other: Text {
      live: Int? = if _rest.has(other) { none } else { signals.quality(other) }
      readings.get(other)?.quality == live and readings.get(other)?.is_live != false
    }

    readings[provider] = LastReading { quality: signal.quality, is_live: true }
  }

  if not readings.has(stay.provider) and stay.last_quality is some(quality) {
    readings[stay.provider] = LastReading { quality, is_live: false }
  }

  readings
}

// Returns the stay that follows, when the episode has just ended with the device on `ended_on`.
pub fn Episode.next_stay(self, ended_on: Str, now: Duration) -> Stay {
  overruled_at = @stay.overruled_at
  if @dropout is not none { return Stay { provider: ended_on, overruled_at } }
  if ended_on == @stay.provider { return @stay }
  if @attempt is some(switch) and switch.route.to == ended_on {
    return Stay { provider: ended_on, arrival: Arrival { switch, at: now }, overruled_at }
  }

  Stay { provider: ended_on, overruled_at: now }
}

// Whether the episode's switches lead to and from its provider.
pub spec fn Episode.is_consistent(self) -> Bool {
  here = @stay.provider
  (if @stay.arrival?.switch is some(came) { came.route.to == here and came.is_consistent() })
    and (if @attempt is some(going) { going.route.from == here and going.is_consistent() })
}

spec fn Switch.is_consistent(self) -> Bool {
  @route.to != @route.from and not @alternatives.has(@route.to)
}

// Whether the device came by this route, or has tried to leave by it.
pub spec fn Episode.involves(self, route: Route) -> Bool {
  @stay.arrival?.switch.route == route or @attempt?.route == route
}

// Whether the switch along this route is spared: it completed, the tuner then advised leaving, and
// the stay didn't end in a dropout. Its provider only wavered, and didn't refuse the device. So it
// begins no pause, and if it was a rescue, it gets no verdict.
pub fn Episode.is_spared(self, route: Route) -> Bool {
  if @dropout is not none { return false }
  @stay.arrival is some(arrival) and arrival.switch.route == route and arrival.was_told_to_leave
}
