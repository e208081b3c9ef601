// Which rivals the settings rule out or call for, for the other laws. This shares no code with the
// tuner, so that one slip can't change both.

import /handover { Settings }

// `ours` is the reading of the provider in use, if that's known.
pub fn is_barred(ours: Int?, theirs: Int, settings: Settings) -> Bool {
  is_unusable = is_below(theirs, settings.usable_quality)
  current = ours else return is_unusable
  is_needless = settings.good_quality is not none and not is_below(current, settings.good_quality)
  is_unusable or is_needless or calls_for_rescue(theirs, current, settings)
}

// Whether the rival is barred, or its lead is less than `min_margin`.
pub fn rules_out(ours: Int?, theirs: Int, settings: Settings) -> Bool {
  is_barred(ours, theirs, settings)
    or (ours is some(current) and i128(theirs) - current < settings.min_margin)
}

// Whether a provider that reads `ours` is weak, and a rival leads it by `rescue_margin`.
pub fn calls_for_rescue(ours: Int, theirs: Int, settings: Settings) -> Bool {
  is_below(ours, settings.weak_quality) and theirs >= i128(ours) + settings.rescue_margin
}

fn is_below(quality: Int, level: Int?) -> Bool { level is some(limit) and quality < limit }
