// Decides when to leave one provider for a better one, and learns from the switches that go wrong.

pub module

must not panic

import ./src/settings
import ./src/signals
import ./src/tunings

pub type Settings = settings.Settings
pub type BadSettings = settings.BadSettings
pub type Reading = signals.Reading
pub type Route = tunings.Route
pub type Tuning = tunings.Tuning
