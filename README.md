# handover
This Stet package decides when a moving device should leave one provider for a better one. A provider can be an access point, a relay or a positioning source.

You pass in readings of each provider's quality. The tuner advises a switch when a rival has led by a margin for long enough, and you report what happened next. If the switch turns out to be early, late or misdirected, the tuner adjusts the margin and the waiting time for that route, and explains why. A route is one direction of a pair of providers.

## Running it
Add the package with `stet add PATH_TO_THIS_FOLDER local/handover`. Then make one tuner for each device, and run a loop that scans, acts on the advice and reports back.

```stet
import local/handover { Reading, Tuner }

// These two functions stand in for your radio. The lab is only in range from 1s until 4s.
fn scan(now: Duration) -> List<Reading> {
  all = [Reading { provider: "hall", quality: -70 }, Reading { provider: "lab", quality: -64 }]
  all.filter(reading => is_in_range(reading.provider, now))
}

fn is_in_range(provider: Str, now: Duration) -> Bool { provider == "hall" or 1s <= now < 4s }

fn main() {
  var tuner = Tuner.new()
  for tick in 0..12 {
    now = tick * 500ms
    if tuner.provider() is some(current) and not is_in_range(current, now) {
      Console.print("{now}: lost {current}")
      tuner.lost(now)
    }

    target = match tuner.observe(now, scan(now)) {
      // Either no rival is due, or there's nothing to join.
      :stay | :disconnected(none) => continue
      // Start the switch here, or turn it down with `tuner.cancel(now)`.
      :switch_to(rival) => {
        Console.print("{now}: switching to {rival}")
        continue
      }
      // This radio is done by the next scan. For a timeout, the second value is the start time.
      :switching(to, _) => to
      // The device has no provider, and should try this one.
      :disconnected(some(best)) => best
    }

    if is_in_range(target, now) {
      Console.print("{now}: connected to {target}")
      if tuner.connected(now, target) is some(adjustment) { Console.print("{adjustment}") }
    } else {
      tuner.lost(now)
    }
  }
}
```
```text
0s: connected to hall
2s: switching to lab
2.5s: connected to lab
4s: lost lab
4s: connected to hall
The switch from hall to lab was early: the connection dropped after 1.5s, and came back on hall. Its margin rose from 3 to 4, and its wait rose from 1s to 1.25s.
```
A quality is an Int in any unit, and higher is better, so negate a latency or a position error. `now` is the time since any fixed start, and should come from a monotonic clock.

**End every `:switch_to` with `connected`, `lost` or `cancel`,** because a switch never times out. If it failed and the device stayed put, pass the old provider to `connected`. Don't report a connection that you closed as part of a switch as lost.

To watch a warehouse robot learn its route, run `stet run demo/main.stet` in this folder.

## What's proved
The proofs cover any settings and any run of calls, including calls that are refused. The claims about one call are in handover.stet and src/, and those about a run are in laws/. Here and below, a switch is "advised" only by `:switch_to`.

The tuner is proved to follow all of [the finer rules](#the-finer-rules), apart from the wording of its explanations. These are proved too:
- No call panics. A call fails with `TimeWentBack` just when an accepted call had a later time, and then it changes nothing.
- A switch is never advised while another is in progress.
- Each failure gets at most one verdict, and no switch is judged early or misdirected twice.
- A pair's two margins always add up to more than zero, and every margin and wait is within your limits.
- While n providers are heard and their readings hold steady, at most n × (n + 1) advised switches complete, besides one that was already in progress. The count starts again once if earlier readings differed, and whenever the device changes provider in any other way, as after a dropout.
- If two providers are live at every scan of an outage, and their readings don't change, neither is ever more than one failed join ahead of the other.
- What one tuner has learned is always accepted by another with the same settings, and gives it the same tunings.

## What's only tested
- Tuning helps. On the demo's route, 60 laps have at most 12 dropouts, against 120 or more without it. On a circle of ten providers, from 1s to 12s apart, it adds no dropouts.
- A switch that keeps failing is soon tried only about once a minute. In tests with a scan each second, a provider that refuses the device is tried 64 to 68 times in an hour. One that drops the device 3s after each join costs as many dropouts whether or not it fades first.
- `:disconnected` breaks a tie by name.
- Settings that contradict each other are refused.
- Explanations are worded correctly, and mention any pause or rescue.

A slow model in tests/ works out all advice, verdicts and tunings for itself. The tuner is compared with it in long random sessions under varied settings, and in every run of five or six steps in a small world of three providers.

## Limits
**In your scans**
- Pass a scan's readings in one call, even while connected. Otherwise a new reading is compared with an old one, and the device can be sent to a provider that's no longer usable, or back to one that has just refused it.
- Smooth noisy readings before you pass them in. One freak reading can cause a rescue, or a switch on a route whose wait has fallen to zero. Noise also keeps reopening a ring, which only tuning can then break.
- Readings that never vary can get a circular route held back as a ring, which costs dropouts.
- A provider that you always cancel hides the lower rivals, so leave it out of the scans.
- No switch is advised while the provider in use has no live reading. If it's gone, report a loss.

**In your settings**
- `reading_lifetime` has to be longer than the time between your scans, or no lead will last.
- `judging_window` has to cover `max_wait` and two scans, the time that the radio takes to rejoin, and any drop that should count against a switch. Otherwise nothing is learned from those failures. The defaults leave room for a scan every half second.
- No tuning gets you off a provider that reads as good until it vanishes. If yours do that, leave `good_quality` unset.

**When things fail**
- The tuner can't tell what caused an outage, so a tunnel just after a switch can get that switch blamed.
- It can't tell a failed join from a repeated report of one outage. If you call `lost` after every scan, or scan again before you report a failure, it may pass over a provider that you never tried.
- `:disconnected` keeps naming a provider that reads highest, accepts the device and then drops it. It may also name one that's unusable, or at the end of a paused route.
- A switch that keeps failing or being canceled may be advised without end. Rule 5 in NOTES.md says when, but that list isn't proved.

## The finer rules
NOTES.md has the last few details.

### Switches
A reading is live for `reading_lifetime`, or until its provider is lost. A rival is due once it has led the provider in use by at least the route's margin, for at least the route's wait. If the device is connected, isn't switching and can't be rescued, a scan advises the highest rival that's due. Every scan then returns `:switching`, with the target and the start time, until you end the switch.

A lead is timed from the first scan that shows it to the older of the two latest readings. It starts again when it's interrupted or either reading expires, and after a switch, a reconnection, a cancel, a restore or a reset of its route. No lead counts while the rival is barred, the route is paused, or the rule on rings holds it back.

### Rings
A margin can fall below zero, so that the device leaves a provider that's about to vanish. That could send it around a ring of three or more forever. So once it has completed a switch from a provider to one that read no higher, it isn't sent from there to such a rival again, unless the ring has been reopened since that switch was advised.

Only two things reopen a ring. One is a move to another provider that wasn't advised. The other is a changed reading at either end of a switch that was advised since the last reopening.

### Verdicts
A failure is judged when the device next connects, by the first of these five rules that fits. If none fits, there's no verdict. Only a switch that was advised, and wasn't canceled, is judged early or misdirected, and the length of an outage makes no difference to that.

1. **Failed switch.** A switch from A to B ended anywhere but on B. It's *early* if the device is back on A, and otherwise *misdirected*.
2. **Quick return.** The switch completed, but the device soon left B or dropped out, and ended up back on A. The switch is *early*.
3. **Detour.** The same happened, but the device ended up on C, which could be heard when the switch was advised. The switch is *misdirected*, unless the device was passing through.
4. **False start.** The switch completed, but the device soon dropped out while A could still be heard, and came back on B. The switch is *early*.
5. **Missed switch.** The device dropped out on A, and soon reconnected to B, which was in reach. The route from A to B is *late*, unless the dropout came soon after a canceled switch, or soon after an unadvised move that had no dropout.

**Soon** means within `judging_window`. A stay is timed from the end of the switch that began it to the start of the switch that ends it, or if there's none, to the dropout or the unadvised move.

The device was **passing through** if B and C both had live readings, and A had none or read lower than both. That goes by the readings at the dropout, or if there was none, when it connects to C.

B was **in reach** if the device was switching to it. Otherwise B needs a live reading at the dropout, and mustn't be barred or lead by less than `min_margin`, so that a power cut at a strong provider lowers no margin. That goes by A's last reading from the stay, even if it has expired. If A had none, only `usable_quality` can rule B out.

A switch is **spared** if it completed, the tuner then advised leaving, and the stay didn't end in a dropout. That advice counts even if it failed or was canceled. A spared switch begins no pause. A spared rescue gets no verdict either, and nothing is blamed in its place.

### Adjustments
An early or misdirected verdict raises the route's margin and wait by a step, and a late one lowers them, as far as the limits allow. The margin for the way back rises if it has to, to keep the pair's sum at `min_margin_sum`. The adjustment gives the true route, evidence and numbers. Margins don't drift back, and only a verdict, a restore or a reset changes a tuning.

### Pauses
A provider may read well and still refuse the device. So an early or misdirected verdict on a route whose margin was already at `max_margin` pauses that one route, unless the switch is spared. The pause lasts for `retry_pause` from the verdict, and the adjustment's `pause` holds that length.

A paused route is never advised, even for a rescue. An accepted restore ends every pause, a reset ends its own route's, and nothing else ends one sooner. Pauses aren't part of `learned()`.

### Failed joins
A scan returns `:disconnected` just when the device has no provider, and names the highest that's live. If you can't join it, call `lost` again, even before the first connection. That means nothing if `:disconnected` named none at the latest scan, or you've connected since. A failed join gets no verdict, and doesn't restart the outage.

Later scans pass over that provider while it reads no higher than when it was named for that try. A scan that finds none left forgets all the failed joins, and names the highest again. Connecting also forgets them, however soon the device then drops out, and nothing else does.

### Levels
Three optional levels tell the tuner what the readings mean. A provider is weak if it reads below `weak_quality`. No switch is advised to a barred rival, and by the live readings, a rival is barred if:
- it reads below `usable_quality`, or
- the provider in use reads at least `good_quality`, or
- it's weak, and trails the provider in use by at least `rescue_margin`, so that the device would be rescued straight back.

### Rescues
When the provider in use is weak, a scan at once advises the highest rival that leads by at least `rescue_margin`, whatever that route's margin and wait. Both readings must be live. A rescue comes ahead of any ordinary switch that's due, even to the same rival.

A rescue comes as `:switch_to`, and is ended, judged and paused like any switch. `is_rescuing()` is true just while one is in progress, so ask that before you turn a switch down. A verdict's `was_rescue` is true just when a rescue is early or misdirected.

No rescue is advised until `rescue_interval` has passed since the last was advised, on any route and however it ended. Ordinary switches and their leads go on meanwhile.

### Resets
Reset a route when you've repaired or moved its access point. It goes back to the settings' `margin` and `wait`, and is no longer in `learned()`. Every other route keeps its tuning, pause and lead, even the way back. A switch in progress goes on, and its verdict adjusts the tuning as it then stands. It's no error if the route has learned nothing.

The pair's margins still have to add up to `min_margin_sum`, so a low margin on the way back can hold the route's margin up. By default, if the way back is at -6, a reset leaves a margin of 8, and the route stays in `learned()`. To clear such a pair, reset the way back too, and then this route again.

## Calls
| Call | What it does |
|-|-|
| `Tuner.new(settings)` | It makes a tuner, or fails with `BadSettings`. |
| `observe(now, readings)` | It takes readings of any of the providers, including the one in use, and returns advice. |
| `connected(now, provider)` | It reports where the device has settled, and returns an `Adjustment` if a decision was blamed. |
| `lost(now)` | It reports a dropout, or a failed join if the device is already disconnected. |
| `cancel(now)` | It turns down the switch in progress, with no blame. |
| `provider()`, `switch_in_progress()`, `is_rescuing()`, `tuning(from, to)`, `quality(provider)`, `settings()` | They read the tuner's state. |
| `learned()`, `restore(learned)` | They carry the tunings across a restart. A restore fails with `BadTuning` if the settings don't allow one. |
| `reset(from, to)` | It forgets what one route has learned, and returns its tuning `before` and `after`. |

## Settings
The defaults suit signal strength in dB, and you can change any of them. For Wi-Fi in dBm, start with `Tuner.new(Settings { usable_quality: -82, weak_quality: -75, good_quality: -60 })`, and adjust those levels to your radio.

| Setting | Default | Meaning |
|-|-|-|
| `margin`, `min_margin`, `max_margin`, `margin_step` | 3, -6, 12, 1 | These say how far a rival has to lead at first, at least and at most, and how much an adjustment changes that. |
| `wait`, `min_wait`, `max_wait`, `wait_step` | 1s, 0s, 4s, 250ms | These say the same of how long it has to lead. |
| `min_margin_sum` | 2 | A pair's two margins add up to at least this. |
| `reading_lifetime` | 5s | A reading is live for this long. |
| `judging_window` | 5s | This is what "soon" means in the rules for verdicts. |
| `retry_pause` | 60s | A pause lasts this long. Zero means no pause, and less is refused. |
| `usable_quality`, `weak_quality`, `good_quality` | unset | An unset level has no effect. Those that are set must be in this order, lowest first, and may be equal. |
| `rescue_margin` | 5 | A rival has to lead a weak provider by this much for a rescue. It's at least 1. |
| `rescue_interval` | 5s | This is the least time between two rescues. It can't be negative. |
