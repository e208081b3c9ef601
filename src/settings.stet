// What the user chooses, which choices make sense together, and what the levels say of a reading.

// Margins are in the same unit as readings. The defaults suit signal strength in dB, read at least
// every few seconds.
pub data Settings {
  // Every pair starts with this margin in both directions.
  margin: Int = 3,
  min_margin: Int = -6,
  max_margin: Int = 12,
  margin_step: Int = 1,

  // The least that the margins for the two directions of a pair may add up to.
  min_margin_sum: Int = 2,

  // Every pair starts with this waiting time in both directions.
  wait: Duration = 1s,
  min_wait: Duration = 0s,
  max_wait: Duration = 4s,
  wait_step: Duration = 250ms,

  // How long a reading counts for, unless a newer one replaces it.
  reading_lifetime: Duration = 5s,

  // The longest stay that counts against the switch that began it, the longest outage that's judged
  // late, and how long a cancel or an unadvised move rules a late verdict out. A switch is judged
  // early or misdirected however long the outage that follows it.
  judging_window: Duration = 5s,

  // How long a route is left alone when a switch along it fails even at max_margin. Zero means no
  // pause.
  retry_pause: Duration = 60s,

  // A rival below usable_quality can't be joined, a provider below weak_quality is about to fail,
  // and one at good_quality or above isn't worth leaving. A level that's unset has no effect.
  usable_quality: Int? = none,
  weak_quality: Int? = none,
  good_quality: Int? = none,

  // How far a rival has to lead a weak provider for a rescue, and the least time between two.
  rescue_margin: Int = 5,
  rescue_interval: Duration = 5s,
}

pub table BadSettings | rule: Str {
  margin              | "margin must be between min_margin and max_margin"
  min_margin_sum      | "min_margin_sum must be at least 1, and at most twice margin"
  wait                | "wait must be between min_wait and max_wait, and min_wait can't be negative"
  step                | "margin_step and wait_step can't be negative"
  period              | "reading_lifetime and judging_window must be more than zero"
  retry_pause         | "retry_pause can't be negative"
  levels              | "usable_quality, weak_quality and good_quality must be in that order"
  rescue_margin       | "rescue_margin must be at least 1"
  rescue_interval     | "rescue_interval can't be negative"
}

pub BadSettings is Shown {
  fn text(self) -> Text { @rule }
}

pub fn Settings.problem(self) -> BadSettings? {
  if not (@min_margin <= @margin <= @max_margin) { return :margin }
  if not (1 <= @min_margin_sum <= i128(@margin) + @margin) { return :min_margin_sum }
  if not (0s <= @min_wait <= @wait <= @max_wait) { return :wait }
  if @margin_step < 0 or @wait_step < 0s { return :step }
  if @reading_lifetime <= 0s or @judging_window <= 0s { return :period }
  if @retry_pause < 0s { return :retry_pause }
  if not @has_ordered_levels() { return :levels }
  if @rescue_margin < 1 { return :rescue_margin }
  if @rescue_interval < 0s { return :rescue_interval }
  none
}

fn Settings.has_ordered_levels(self) -> Bool {
  is_in_order(@usable_quality, @weak_quality)
    and is_in_order(@weak_quality, @good_quality)
    and is_in_order(@usable_quality, @good_quality)
}

fn is_in_order(lower: Int?, higher: Int?) -> Bool {
  (some(low), some(high)) = (lower, higher) else return true
  low <= high
}

pub fn Settings.is_weak(self, quality: Int) -> Bool {
  @weak_quality is some(weak) and quality < weak
}

// Whether the levels rule out a rival that reads `theirs`. The provider in use reads `ours`, if
// that's known.
pub fn Settings.bars(self, ours: Int?, theirs: Int) -> Bool {
  if @usable_quality is some(usable) and theirs < usable { return true }
  current = ours else return false
  if @good_quality is some(good) and current >= good { return true }

  // The device would be rescued straight back.
  @is_weak(theirs) and i128(current) - theirs >= @rescue_margin
}
