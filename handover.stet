// Decides when to leave one provider for a better one, and learns from the switches that go wrong.
//
// The package reads no clock. Each `now` is the time since a start that the caller chooses, such as
// when the device booted.

pub module

must not panic

import ./src/adjustment
import ./src/blame
import ./src/episode { Episode, Stay, if_connected }
import ./src/joins { Joins }
import ./src/pauses { Pauses }
import ./src/rings { Rings }
import ./src/rivals { Contest }
import ./src/settings
import ./src/signals { Signals }
import ./src/tunings { Tunings }

pub type Settings = settings.Settings
pub type BadSettings = settings.BadSettings
pub type Reading = signals.Reading
pub type Route = tunings.Route
pub type Tuning = tunings.Tuning
pub type BadTuning = tunings.BadTuning
pub type Adjustment = adjustment.Adjustment
pub type Blame = blame.Blame
pub type Verdict = blame.Verdict
pub type Evidence = blame.Evidence

pub type Advice =
  | stay
  // Start a switch to this provider. It's said once, and the switch is in progress from then on.
  | switch_to(Text)
  // A switch is in progress, and will be until `connected`, `lost` or `cancel` is called.
  | switching(to: Text, since: Duration)
  // The device has no provider. This holds the one to try, if any can be heard. That's the highest,
  // passing over those that it has failed to join.
  | disconnected(best: Text?)

// A call was refused, and changed nothing, because its time was before that of an earlier call.
pub data TimeWentBack { now: Duration, latest: Duration }

pub TimeWentBack is Shown {
  fn text(self) -> Text { "the time went back from {@latest} to {@now}" }
}

// A route's tuning on either side of a reset.
pub data Reset { before: Tuning, after: Tuning }

// One device's choice of provider. The episode is none until the device first connects.
pub type Tuner {
  tunings: Tunings,
  internal readonly signals: Signals,
  internal readonly pauses: Pauses,
  internal readonly rings: Rings,
  internal readonly episode: Episode?,
  internal readonly joins: Joins,
  internal readonly latest: Duration?,

  // When the last rescue was advised, however it ended.
  internal readonly rescued_at: Duration? = none,
}
  claim if @episode is some(episode) { episode.is_consistent() }
  claim every _, signal in @signals.heard { @latest is some(latest) and signal.heard_at <= latest }

  // The stay's last reading never lags, so the live one can expire at any time.
  claim if if_connected(@episode) is some(episode) { episode.stay.is_up_to_date(@signals) }

pub fn Tuner.new(settings: Settings = Settings {}) -> Tuner fails BadSettings {
  claim fails == (settings.problem() is not none)
  claim if succeeds {
    result.settings() == settings and result.learned().is_empty() and result.latest is none
  }

  claim if succeeds {
    result.joins.trying is none and result.joins.failed.is_empty()
  }

  Tuner {
    tunings: Tunings.new(settings),
    signals: Signals.new(),
    pauses: Pauses.new(),
    rings: Rings.new(),
    episode: none,
    joins: Joins.new(),
    latest: none,
  }
}

// Takes in new readings of any of the providers, and says what to do. Pass readings that were taken
// together in one call, so that a new one isn't compared with an old one.
pub fn Tuner.observe(edit self, now: Duration, readings: [Reading]) -> Advice fails TimeWentBack {
  claim fails == (old self).is_past(now)
  claim if fails { identical(self, old self) } else { @latest == now }
  claim @provider() == (old self).provider() and identical(@tunings, old @tunings)
  claim if succeeds { @has_started_only(result, old self) }
  claim if succeeds { @is_described_by(result, old self) }
  claim if succeeds { @has_grounds_for(result, now, old self) }
  claim if succeeds { @has_taken_note(result, now, readings, old self) }

  @advance_to(now)
  @take_in(now, readings)

  may_rescue = not @was_just_rescued(now)
  edit episode = if_connected(edit @episode) else return :disconnected(@joins.name_next(@signals))
  if episode.attempt is some(switch) { return :switching(switch.route.to, switch.started_at) }

  current = episode.stay.provider
  contest = Contest { current, tunings: @tunings, pauses: @pauses, rings: @rings }
  spec recorded = @signals
  contest.track_leads(edit @signals, now)
  proof rings.same_readings_contradict_alike(@signals, recorded, old @rings)
  switch = contest.choose_switch(@signals, may_rescue, now) else return :stay

  advice = Advice.switch_to(switch.route.to)
  if switch.is_rescue { @rescued_at = now }
  @rings.note_advised(switch.route, @signals)
  episode.begin_switch(switch)
  advice
}

// Reports that the device has settled on this provider: at the start, after a loss, or at the end
// of a switch. If a switch failed and left the device where it was, name that provider.
//
// Only now can a failure be classified, so this is the call that makes adjustments.
pub fn Tuner.connected(edit self, now: Duration, provider: Str) -> Adjustment? fails TimeWentBack {
  claim fails == (old self).is_past(now)
  claim if fails { identical(self, old self) } else { @latest == now }
  claim if succeeds { @provider() == provider and @switch_in_progress() is none }
  claim if succeeds { @joins.trying is none and @joins.failed.is_empty() }

  // Nothing is blamed when nothing has happened, so a repeated report isn't blamed again.
  claim if succeeds
      and (old self).provider() == provider
      and (old self).switch_in_progress() is none {
    result is none
  }

  // The adjustment that's returned is the only change to any tuning.
  claim if succeeds and result is some(made) {
    adjustment.describes(made, old @tunings, @tunings)
  } else {
    identical(@tunings, old @tunings)
  }

  // This is for laws/steady_readings.stet.
  claim @signals.only_learned([], old @signals)

  @advance_to(now)
  @joins = Joins.new()
  if @provider() == provider and @switch_in_progress() is none { return none }

  @signals.restart_leads()
  ended = @episode.take() else {
    @begin_episode(Stay { provider })
    return none
  }

  // A move that wasn't advised is no part of a ring.
  if ended.attempt?.route is some(route) and route.to == provider {
    @rings.note_completed(route)
  } else if provider != ended.stay.provider {
    @rings.reopen()
  }

  @begin_episode(ended.next_stay(provider, now))
  culprit = try blame.judge(ended, provider, now, @signals, @tunings.settings)
  pause = @pauses.begin_for(culprit, ended.is_spared(culprit.route), @tunings, now)
  adjustment.adjust(edit @tunings, culprit, pause)
}

// Reports that the device has no connection, which also ends any switch in progress. Don't report a
// connection that was closed on purpose as part of a switch. If the device was already
// disconnected, this says that it failed to join the provider that the latest scan named.
pub fn Tuner.lost(edit self, now: Duration) fails TimeWentBack {
  claim fails == (old self).is_past(now)
  claim if fails { identical(self, old self) } else { @latest == now }
  claim if succeeds { @provider() is none and @switch_in_progress() is none }
  claim identical(@tunings, old @tunings)

  // A failed join leaves the outage as it was, so it changes no verdict.
  claim if succeeds and (old self).provider() is none {
    @joins.has_noted_failure(old @joins) and identical(@episode, old @episode)
  } else {
    identical(@joins, old @joins)
  }

  @advance_to(now)
  edit episode = if_connected(edit @episode) else {
    @joins.note_failure()
    return
  }

  episode.drop_out(now, @signals)

  // However good its last reading was, it shouldn't be recommended until it's heard again.
  @signals.forget(episode.stay.provider)
}

// Reports that the caller chose not to make the switch that's in progress, if there is one. Nothing
// is blamed for that.
pub fn Tuner.cancel(edit self, now: Duration) fails TimeWentBack {
  claim fails == (old self).is_past(now)
  claim if fails { identical(self, old self) } else { @latest == now }
  claim if succeeds {
    @provider() == (old self).provider() and @switch_in_progress() is none
  }

  claim identical(@tunings, old @tunings) and identical(@joins, old @joins)

  @advance_to(now)
  edit episode = if_connected(edit @episode) else return
  if episode.attempt is none { return }
  episode.cancel_switch(now)
  @signals.restart_leads()
}

// Returns the provider in use. During a switch, that's the one being left.
pub fn Tuner.provider(self) -> Text? { if_connected(@episode)?.stay.provider }

pub fn Tuner.switch_in_progress(self) -> Route? { if_connected(@episode)?.attempt?.route }

// Whether a switch is in progress, and is a rescue from a weak provider.
pub fn Tuner.is_rescuing(self) -> Bool {
  claim if result { @switch_in_progress() is not none }

  if_connected(@episode)?.attempt?.is_rescue == true
}

pub fn Tuner.tuning(self, from: Str, to: Str) -> Tuning { @tunings.get(Route { from, to }) }

// Returns the provider's latest reading, unless that had expired by the time of the latest call.
pub fn Tuner.quality(self, provider: Str) -> Int? { @signals.quality(provider) }

pub fn Tuner.settings(self) -> Settings { @tunings.settings }

// Returns the tuning of every route that has been adjusted or restored, to keep across a restart.
pub fn Tuner.learned(self) -> Map<Route, Tuning> { @tunings.learned }

// Replaces all that has been learned, and ends every pause. Routes that are left out go back to the
// settings' values.
pub fn Tuner.restore(edit self, learned: Map<Route, Tuning>) fails BadTuning {
  claim if succeeds { identical(@learned(), learned) } else { identical(self, old self) }
  claim @switch_in_progress() == (old self).switch_in_progress()
  claim @is_rescuing() == (old self).is_rescuing() and identical(@joins, old @joins)
  claim @settings() == (old self).settings() and @latest == old @latest

  @tunings.restore(learned)
  @pauses.end_all()
  @signals.restart_leads()
}

// Puts one route back to the settings' margin and wait, ends its pause, and starts its lead again.
// The way back keeps its tuning, so the margin falls no further than `min_margin_sum` allows.
pub fn Tuner.reset(edit self, from: Str, to: Str) -> Reset {
  spec back = (old self).tuning(to, from)
  spec limits = (old self).settings()
  spec is_held_up = limits.margin + back.margin < limits.min_margin_sum

  claim result.before == (old self).tuning(from, to) and result.after == @tuning(from, to)
  claim result.after.wait == limits.wait
  claim if is_held_up {
    result.after.margin + back.margin == limits.min_margin_sum
  } else {
    result.after.margin == limits.margin
  }

  claim @learned().has(Route { from, to }) == is_held_up
  claim not @pauses.has(Route { from, to })

  // Every other route keeps its tuning and its pause, even the way back.
  claim every other: Route {
    if other != (Route { from, to }) {
      @learned().get(other) == (old self).learned().get(other)
        and @pauses.began.get(other) == (old @pauses).began.get(other)
    }
  }

  claim identical(@episode, old @episode) and @rescued_at == old @rescued_at
  claim identical(@joins, old @joins)
  claim @settings() == (old self).settings() and @latest == old @latest

  route = Route { from, to }
  before = @tunings.get(route)
  @tunings.reset(route)
  @pauses.end(route)

  // Leads are timed only against the provider in use.
  if @provider() == from { @signals.restart_lead(to) }
  Reset { before, after: @tunings.get(route) }
}

fn Tuner.advance_to(edit self, now: Duration) {
  claim @signals.only_learned([], old @signals)
  claim if succeeds {
    is_unheard = @provider() is some(current) and @quality(current) is none
    @signals.has_expired(now - @tunings.settings.reading_lifetime, is_unheard, old @signals)
  }

  claim if succeeds {
    @pauses.has_expired(now, @settings().retry_pause, old @pauses)
  }

  if @latest is some(latest) and now < latest { fail TimeWentBack { now, latest } }
  @latest = now
  @signals.forget_before(now - @tunings.settings.reading_lifetime)
  @pauses.expire(now, @tunings.settings.retry_pause)

  // Nobody can be said to have led a provider while it went unheard.
  if if_connected(@episode) is some(episode) and @signals.quality(episode.stay.provider) is none {
    @signals.restart_leads()
  }
}

fn Tuner.take_in(edit self, now: Duration, readings: [Reading]) {
  proved require @latest == now

  @signals.record(now, readings)
  @rings.note_readings(@signals)
  if edit if_connected(edit @episode) is some(episode) { episode.stay.note_reading(@signals) }
}

fn Tuner.begin_episode(edit self, take stay: Stay) {
  proved require Episode { stay }.is_consistent()

  stay.note_reading(@signals)
  @episode = Episode { stay }
}

fn Tuner.was_just_rescued(self, now: Duration) -> Bool {
  @rescued_at is some(at) and now - at < @tunings.settings.rescue_interval
}

// The rest of this file is the terms that the claims above use. `before` is the tuner as it was
// before the call.

spec fn Tuner.is_past(self, now: Duration) -> Bool { @latest is some(latest) and now < latest }

// Whether a switch was advised only with none in progress, and nothing else started or ended one.
spec fn Tuner.has_started_only(self, advice: Advice, before: Tuner) -> Bool {
  if advice is :switch_to(rival) {
    before.switch_in_progress() is none
      and @switch_in_progress() is some(route)
      and route.to == rival
      and route.from == @provider()
      and route.from != route.to
  } else {
    @switch_in_progress() == before.switch_in_progress() and @is_rescuing() == before.is_rescuing()
  }
}

// Whether `:disconnected` and `:switching` are said just when they're true, with the right details.
spec fn Tuner.is_described_by(self, advice: Advice, before: Tuner) -> Bool {
  (advice is :disconnected(_)) == (@provider() is none)
    and (advice is :switching(_, _)) == (before.switch_in_progress() is not none)
    and (if advice is :switching(to, since) {
      to == @switch_in_progress()?.to and since == @episode?.attempt?.started_at
    })
    and if advice is :disconnected(best) {
      @joins.has_named(best, @signals, before.joins)
    } else {
      identical(@joins, before.joins)
    }
}

// Whether a rescue was allowed, any other switch met its route's margin and wait, and `:stay` left
// no rival that's due.
spec fn Tuner.has_grounds_for(self, advice: Advice, now: Duration, before: Tuner) -> Bool {
  match advice {
    :switch_to(rival) if @is_rescuing() => {
      @provider() is some(from)
        and @contest(from).can_rescue(rival, @signals)
        and not before.was_just_rescued(now)
    }
    :switch_to(rival) => {
      @provider() is some(from)
        and @quality(from) is some(ours)
        and @quality(rival) is some(theirs)
        and theirs - ours >= @tuning(from, rival).margin
        and @signals.led_for(rival, from) >= @tuning(from, rival).wait
    }
    :stay => {
      @provider() is some(from)
        and every rival, _ in @signals.heard { not @contest(from).is_due(rival, @signals) }
    }
    :switching(_, _) | :disconnected(_) => true
  }
}

// Whether a scan left just the right record for later calls, which the laws rely on.
spec fn Tuner.has_taken_note(
  self,
  advice: Advice,
  now: Duration,
  readings: [Reading],
  before: Tuner,
) -> Bool {
  advised: Route? = if advice is :switch_to(_) { @switch_in_progress() } else { none }
  is_rescue = advice is :switch_to(_) and @is_rescuing()
  @signals.only_learned(readings, before.signals)
    and @pauses.has_expired(now, @settings().retry_pause, before.pauses)
    and @rings.has_traced(advised, @signals, before.rings)
    and @rescued_at == (if is_rescue { now } else { before.rescued_at })
    and if advice is :switch_to(rival) { @has_noted_alternatives_to(rival) }
}

spec fn Tuner.has_noted_alternatives_to(self, rival: Text) -> Bool {
  @episode?.attempt is some(switch) and every other: Text {
    switch.alternatives.has(other)
      == (other != rival and other != @provider() and @quality(other) is not none)
  }
}

internal spec fn Tuner.contest(self, current: Str) -> Contest {
  Contest { current, tunings: @tunings, pauses: @pauses, rings: @rings }
}
