// A slow model of the tuner, written from README.md and NOTES.md. It shares no code with the tuner
// and asks it nothing. Where the tuner keeps a summary, this looks back through a history.

import handover {
  Adjustment, Advice, Blame, Evidence, Reading, Reset, Route, Settings, Tuning, Verdict,
}

data Heard { quality: Int, at: Duration, was_lost: Bool = false }

// What was known after one call of `observe`.
data Frame { now: Duration, heard: Map<Text, Heard>, leaders: List<Text> }

type Happening =
  | advised(Route)
  | completed
  // A switch failed, and the device stayed put with no dropout.
  | failed
  | canceled
  | moved_unadvised
  | dropped(from: Text, last_reading: Int?)
  // The device connected for the first time, or after a dropout.
  | joined

data Event { what: Happening, at: Duration, audible: Map<Text, Int>, is_rescue: Bool }

// An advised switch, with the readings that it was advised on.
data Leg { from: Reading, to: Reading, was_made: Bool = false }

// A scan that found the device disconnected, and whether a loss was reported before the next.
data Offer { named: Reading?, has_failed: Bool = false }

// A decision that could be blamed. A switch is spared if it completed, the tuner then advised
// leaving, and no dropout followed.
data Suspect { blame: Blame, is_spared: Bool = false }

pub type Model {
  settings: Settings,
  pub readonly provider: Text? = none,
  tunings: Map<Route, Tuning> = Map(),
  heard: Map<Text, Heard> = Map(),
  events: List<Event> = [],

  // These go back to the last thing that showed the device not to be in a ring.
  legs: List<Leg> = [],

  // The route and the end of every pause that no restore or reset has ended.
  pauses: List<(Route, Duration)> = [],

  // These go back to when leads last started again.
  frames: List<Frame> = [],

  // These go back to when failed joins were last forgotten.
  offers: List<Offer> = [],
}

pub fn Model.new(settings: Settings) -> Model { Model { settings } }

pub fn Model.switch_in_progress(self) -> Route? {
  if @events.last()?.what is some(:advised(route)) { route } else { none }
}

pub fn Model.is_rescuing(self) -> Bool { @events.last()?.is_rescue == true }

pub fn Model.tuning(self, from: Str, to: Str) -> Tuning {
  @tunings.get(Route { from, to }) else Tuning { margin: @settings.margin, wait: @settings.wait }
}

pub fn Model.quality(self, now: Duration, provider: Str) -> Int? {
  heard = try @heard.get(provider)
  if heard.was_lost or now - heard.at > @settings.reading_lifetime { return none }
  heard.quality
}

fn Model.audible(self, now: Duration) -> List<Text> {
  @heard.keys().filter(name => @quality(now, name) is not none)
}

fn Model.live_readings(self, now: Duration) -> Map<Text, Int> {
  Map.of(@audible(now), name => (name, @heard[name].quality))
}

fn Model.log(edit self, now: Duration, take what: Happening, is_rescue: Bool = false) {
  @events.push(Event { what, at: now, audible: @live_readings(now), is_rescue })
  @frames.clear()
}

pub fn Model.observe(edit self, now: Duration, readings: [Reading]) -> Advice {
  for reading in readings {
    @heard[reading.provider] = Heard { quality: reading.quality, at: now }
  }

  if @legs.any(leg => @has_changed(leg.from) or @has_changed(leg.to)) { @legs.clear() }

  best_first = @audible(now).sorted_by(name => (-@heard[name].quality, name[..]))
  current = @provider else return :disconnected(@offer(best_first))
  if @events.last() is some(Event { what: :advised(route), at, .. }) {
    return :switching(route.to, at)
  }

  leaders = best_first.filter(rival => {
    ours = @quality(now, current) else return false
    lead = @heard[rival].quality - ours
    rival != current
      and not @is_barred(ours, @heard[rival].quality)
      and lead >= @tuning(current, rival).margin
      and (lead > 0 or not @has_left_for_no_better(current))
      and not @is_paused(now, current, rival)
  })

  @frames.push(Frame { now, heard: @heard, leaders })
  if best_first.first_where(rival => @may_rescue(now, current, rival)) is some(rescuer) {
    return @advise(now, current, rescuer, is_rescue: true)
  }

  for rival in leaders {
    shown_until = min(@heard[rival].at, @heard[current].at)
    wait = @tuning(current, rival).wait
    if wait > 0s and shown_until - @lead_start(rival, current) < wait { continue }
    return @advise(now, current, rival, is_rescue: false)
  }

  :stay
}

fn Model.offer(edit self, best_first: [Text]) -> Text? {
  left = best_first.filter(name => {
    not @offers.any(offer => {
      offer.has_failed
        and offer.named is some(tried)
        and tried.provider == name
        and @heard[name].quality <= tried.quality
    })
  })

  if left.is_empty() { @offers.clear() }
  named = (left + best_first).first().map(name => @latest(name))
  @offers.push(Offer { named })
  named?.provider
}

fn Model.advise(edit self, now: Duration, from: Str, to: Str, is_rescue: Bool) -> Advice {
  @legs.push(Leg { from: @latest(from), to: @latest(to) })
  @log(now, :advised(Route { from, to }), is_rescue)
  :switch_to(to)
}

fn Model.may_rescue(self, now: Duration, from: Str, to: Str) -> Bool {
  (some(ours), some(theirs)) = (@quality(now, from), @quality(now, to)) else return false
  is_below(ours, @settings.weak_quality)
    and theirs >= ours + @settings.rescue_margin
    and not @is_barred(ours, theirs)
    and not @is_paused(now, from, to)
    and not @events.any(event => event.is_rescue and now < event.at + @settings.rescue_interval)
}

fn Model.is_paused(self, now: Duration, from: Str, to: Str) -> Bool {
  @pauses.any(((route, end)) => route == Route { from, to } and now < end)
}

fn Model.is_barred(self, ours: Int?, theirs: Int) -> Bool {
  Settings { usable_quality, weak_quality, good_quality, rescue_margin, .. } = @settings
  is_unusable = is_below(theirs, usable_quality)
  is_needless = ours is some(quality) and good_quality is some(good) and good <= quality
  is_far_behind = ours is some(quality) and theirs + rescue_margin <= quality
  is_unusable or is_needless or (is_below(theirs, weak_quality) and is_far_behind)
}

fn is_below(quality: Int, level: Int?) -> Bool { level is some(limit) and quality < limit }

fn Model.latest(self, provider: Str) -> Reading {
  Reading { provider, quality: @heard[provider].quality }
}

fn Model.has_changed(self, reading: Reading) -> Bool { @latest(reading.provider) != reading }

fn Model.has_left_for_no_better(self, provider: Str) -> Bool {
  @legs.any(leg => {
    leg.was_made and leg.from.provider == provider and leg.to.quality <= leg.from.quality
  })
}

// Looks back through the frames for as long as the rival led, and both readings held good.
fn Model.lead_start(self, rival: Str, current: Str) -> Duration {
  var start = @frames[@frames.size - 1].now
  for frame in reverse @frames {
    if not frame.leaders.any(leader => leader == rival) { break }
    oldest = min(frame.heard[rival].at, frame.heard[current].at)
    if start - oldest > @settings.reading_lifetime { break }
    start = frame.now
  }

  start
}

pub fn Model.lost(edit self, now: Duration) {
  if edit @offers.last() is some(offer) { offer.has_failed = true }
  from = @provider.take() else return
  @log(now, :dropped(from, @last_reading_of_stay(from)))
  if edit @heard.get(from) is some(heard) { heard.was_lost = true }
}

// The provider's latest reading, unless that was no longer live when the device got there.
fn Model.last_reading_of_stay(self, provider: Str) -> Int? {
  arrival = try @events.last_where(event => event.what is :completed | :moved_unadvised | :joined)
  @quality(arrival.at, provider)
}

pub fn Model.cancel(edit self, now: Duration) {
  if @switch_in_progress() is not none { @log(now, :canceled) }
}

// Returns whether the tunings were accepted.
pub fn Model.restore(edit self, tunings: Map<Route, Tuning>) -> Bool {
  restored = Model { ..self, tunings, pauses: [], frames: [] }
  is_allowed = tunings.all((route, tuning) => {
    @allows_margin(tuning.margin)
      and @settings.min_wait <= tuning.wait <= @settings.max_wait
      and tuning.margin + restored.tuning(route.to, route.from).margin >= @settings.min_margin_sum
  })

  if is_allowed { self = restored }
  is_allowed
}

pub fn Model.reset(edit self, from: Text, to: Text) -> Reset {
  route = Route { from, to }
  before = @tuning(from, to)
  @tunings[route] = Tuning { margin: @settings.margin, wait: @settings.wait }
  while @tuning(from, to).margin + @tuning(to, from).margin < @settings.min_margin_sum {
    @tunings[route].margin += 1
  }

  @pauses.retain(((paused, _)) => paused != route)
  for edit frame in @frames {
    frame.leaders.retain(rival => not (@provider == from and rival == to))
  }

  Reset { before, after: @tuning(from, to) }
}

pub fn Model.connected(edit self, now: Duration, provider: Text) -> Adjustment? {
  target = @switch_in_progress()?.to
  if @provider == provider and target is none { return none }

  @offers.clear()
  @end_leg(provider)
  suspects = @suspects(now, provider)
  what: Happening = if @provider is none {
    :joined
  } else if @provider == provider {
    :failed
  } else if target == provider {
    :completed
  } else {
    :moved_unadvised
  }

  @log(now, what)
  @provider = provider
  culprit = try suspects.first()
  if culprit.blame.was_rescue and culprit.is_spared { return none }

  var made = @adjust(culprit.blame)
  was_refused = made.blame.verdict != :late and not culprit.is_spared
  if was_refused and made.before.margin == @settings.max_margin and @settings.retry_pause != 0s {
    made.pause = @settings.retry_pause
    @pauses.push((made.blame.route, now + @settings.retry_pause))
  }

  made
}

fn Model.end_leg(edit self, ended_on: Text) {
  last_step = @events.last_where(event => event.what is not :dropped(_, _))?.what
  is_back = @events.last()?.what is some(:dropped(from, _)) and from == ended_on
  if last_step is some(:advised(route)) and route.to == ended_on {
    if edit @legs.last() is some(leg) { leg.was_made = true }
  } else if @provider != ended_on and not is_back {
    @legs.clear()
  }
}

// Lists every decision that could be blamed, in the order that README.md ranks them.
fn Model.suspects(self, now: Duration, ended_on: Text) -> List<Suspect> {
  settled = @events.find_last_where(event => event.what is not (:advised(_) | :dropped(_, _)))
    else return []
  trouble = @events[settled + 1..]
  dropout = trouble.first_where(event => event.what is :dropped(_, _))
  at_the_end = dropout?.audible else @live_readings(now)

  var returns = List<Blame>(), failures = List<Blame>(), others = List<Blame>()
  if @brief_stay(now, trouble) is some((advice, evidence)) and advice.what is :advised(route) {
    early = Blame { route, verdict: :early, evidence, ended_on, was_rescue: advice.is_rescue }
    if ended_on == route.from {
      returns.push(early)
    } else if ended_on == route.to {
      if dropout is some(loss) and loss.audible.has(route.from) { others.push(early) }
    } else if advice.audible.has(ended_on) and not was_passing(route, ended_on, at_the_end) {
      others.push(Blame { ..early, verdict: :misdirected })
    }
  }

  if trouble.first()?.what is some(:advised(route)) and route.to != ended_on {
    verdict: Verdict = if ended_on == route.from { :early } else { :misdirected }
    was_rescue = trouble[0].is_rescue
    failures.push(Blame { route, verdict, evidence: :not_completed, ended_on, was_rescue })
  }

  if dropout is some(Event { what: :dropped(from, ours), at, audible, .. }) and from != ended_on {
    route = Route { from, to: ended_on }
    was_close = audible.has(ended_on)
      and not @is_barred(ours, audible[ended_on])
      and not (ours is some(quality) and audible[ended_on] < quality + @settings.min_margin)
    was_in_reach = was_close or trouble[0].what == :advised(route)
    was_overruled =
      @events.any(event => event.what is :canceled | :moved_unadvised and @is_soon(event.at, at))
    if was_in_reach and not was_overruled and @is_soon(at, now) {
      others.push(Blame { route, verdict: :late, evidence: :dropped_first, ended_on })
    }
  }

  came = @events.find_last_where(event => event.what == :completed) else 0
  was_told_to_leave = @events[came..].any(event => event.what is :advised(_))
  (failures + returns + others).map(blame => {
    has_completed = blame.evidence is :left_after(_) | :dropped_after(_)
    Suspect { blame, is_spared: has_completed and was_told_to_leave and dropout is none }
  })
}

fn was_passing(route: Route, ended_on: Text, audible: Map<Text, Int>) -> Bool {
  [route.to, ended_on].all(ahead => {
    audible.has(ahead) and (not audible.has(route.from) or audible[route.from] < audible[ahead])
  })
}

// If the device came here by advice and soon ran into trouble, returns the advice and the evidence.
fn Model.brief_stay(self, now: Duration, trouble: [Event]) -> (Event, Evidence)? {
  came = try @events.find_last_where(event => event.what is :completed | :moved_unadvised | :joined)
  arrival = @events[came]
  until = trouble.first()?.at else now
  if arrival.what != :completed or not @is_soon(arrival.at, until) { return none }

  stayed = until - arrival.at
  was_cut_off = trouble.first()?.what is some(:dropped(_, _))
  (@events[came - 1], if was_cut_off { :dropped_after(stayed) } else { :left_after(stayed) })
}

fn Model.is_soon(self, earlier: Duration, later: Duration) -> Bool {
  later <= earlier + @settings.judging_window
}

// Moves the margin a unit at a time, for as long as the pair stays within the limits.
fn Model.adjust(edit self, blame: Blame) -> Adjustment {
  Route { from, to } = blame.route
  before = @tuning(from, to)
  back_before = @tuning(to, from)
  direction = if blame.verdict == :late { -1 } else { 1 }

  var after = before, back = back_before
  for _ in 0..@settings.margin_step {
    margin = after.margin + direction
    back_margin = back.margin + Int(margin + back.margin < @settings.min_margin_sum)
    if not @allows_margin(margin) or not @allows_margin(back_margin) { break }
    after.margin = margin
    back.margin = back_margin
  }

  wait = before.wait + @settings.wait_step * direction
  after.wait = wait.clamp(@settings.min_wait, @settings.max_wait)
  @tunings[Route { from, to }] = after
  @tunings[Route { from: to, to: from }] = back
  Adjustment {
    blame,
    before,
    after,
    back_margin_before: back_before.margin,
    back_margin_after: back.margin,
  }
}

fn Model.allows_margin(self, margin: Int) -> Bool {
  @settings.min_margin <= margin <= @settings.max_margin
}
