// Decides when to leave one provider for a better one, and learns from the switches that go wrong.
//
// The package reads no clock. Each `now` is the time since a start that the caller chooses, such as
// when the device booted.

pub module

must not panic

import ./src/adjustment
import ./src/settings
import ./src/signals { Signals }
import ./src/tunings { Tunings }
import ./src/blame

pub type Evidence = blame.Evidence

pub type Verdict = blame.Verdict

pub type Blame = blame.Blame

pub type Settings = settings.Settings
pub type BadSettings = settings.BadSettings
pub type Adjustment = adjustment.Adjustment
pub type Reading = signals.Reading
pub type Route = tunings.Route
pub type Tuning = tunings.Tuning

pub type Advice =
  | stay
  // Start a switch to this provider. It's said once, and the switch is in progress from then on.
  | switch_to(Text)
  // A switch is in progress, and will be until `connected`, `lost` or `cancel` is called.
  | switching(to: Text, since: Duration)
  // The device has no provider. This holds the one that reads highest, if any can be heard.
  | disconnected(best: Text?)

// A call was refused, and changed nothing, because its time was before that of an earlier call.
pub data TimeWentBack { now: Duration, latest: Duration }

pub TimeWentBack is Shown {
  fn text(self) -> Text { "the time went back from {@latest} to {@now}" }
}

data Switch { route: Route, started_at: Duration }

type Link = disconnected | on(Text) | switching(Switch)

// One device's choice of provider.
pub type Tuner { tunings: Tunings, signals: Signals, link: Link, latest: Duration? }

pub fn Tuner.new(settings: Settings = Settings {}) -> Tuner fails BadSettings {
  Tuner {
    tunings: Tunings.new(settings),
    signals: Signals.new(),
    link: :disconnected,
    latest: none,
  }
}

// Takes in new readings of any of the providers, and says what to do. Pass readings that were taken
// together in one call, so that a new one isn't compared with an old one.
pub fn Tuner.observe(edit self, now: Duration, readings: [Reading]) -> Advice fails TimeWentBack {
  @advance_to(now)
  for reading in readings { @signals.record(now, reading) }
  match @link {
    :disconnected => :disconnected(@signals.best())
    :switching(switch) => :switching(switch.route.to, switch.started_at)
    :on(current) => {
      @signals.track_leads(now, current, @tunings)
      rival = @signals.due_rival(current, @tunings) else return :stay
      @link = :switching(Switch { route: Route { from: current, to: rival }, started_at: now })
      :switch_to(rival)
    }
  }
}

// Reports that the device has settled on this provider: at the start, after a loss, or at the end
// of a switch. If a switch failed and left the device where it was, name that provider.
pub fn Tuner.connected(edit self, now: Duration, provider: Str) fails TimeWentBack {
  @advance_to(now)
  if @link is :on(current) and current == provider { return }
  @link = :on(provider)
  @signals.restart_leads()
}

// Reports that the device has no connection, and has given up any switch that it was making. Don't
// report a connection that was closed on purpose as part of a switch.
pub fn Tuner.lost(edit self, now: Duration) fails TimeWentBack {
  @advance_to(now)
  @link = :disconnected
}

// Reports that the caller chose not to make the switch that's in progress, if there is one.
pub fn Tuner.cancel(edit self, now: Duration) fails TimeWentBack {
  @advance_to(now)
  :switching(switch) = @link else return
  @link = :on(switch.route.from)
  @signals.restart_leads()
}

// Returns the provider in use. During a switch, that's the one being left.
pub fn Tuner.provider(self) -> Text? {
  match @link {
    :disconnected => none
    :on(current) => current
    :switching(switch) => switch.route.from
  }
}

pub fn Tuner.switch_in_progress(self) -> Route? {
  if @link is :switching(switch) { switch.route } else { none }
}

pub fn Tuner.tuning(self, from: Str, to: Str) -> Tuning { @tunings.get(Route { from, to }) }

fn Tuner.advance_to(edit self, now: Duration) {
  if @latest is some(latest) and now < latest { fail TimeWentBack { now, latest } }
  @latest = now
  @signals.forget_before(now - @tunings.settings.reading_lifetime)

  // Nobody can be said to have led a provider while it went unheard.
  if @provider() is some(current) and @signals.quality(current) is none { @signals.restart_leads() }
}
