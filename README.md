# handover
A Stet package that decides when a moving device should leave one provider (an access point, a relay, a positioning source) for a better one. You pass in readings, completed switches and lost connections. It advises a switch when a rival has led by a margin for long enough, or at once if you've said what a weak link is and the device is on one. When something goes wrong, it blames at most one decision, adjusts that pair's margin and waiting time, and says why.

Add it with `stet add PATH_TO_THIS_FOLDER local/handover`.

```stet
import local/handover { Reading, Tuner }

fn main() {
  var tuner = Tuner.new()
  _ = tuner.connected(0s, "hall")

  scan = [Reading { provider: "hall", quality: -70 }, Reading { provider: "lab", quality: -64 }]
  for now in [1s, 2s] {
    if tuner.observe(now, scan) is :switch_to(provider) {
      Console.print("Switching to {provider}")
      _ = tuner.connected(now + 100ms, provider)  // Report it once your radio has made the switch.
    }
  }

  tuner.lost(4s)
  if tuner.connected(5s, "hall") is some(adjustment) { Console.print("{adjustment}") }
}
```
```text
Switching to lab
The switch from hall to lab was early: the connection dropped after 1.9s, and came back on hall. Its margin rose from 3 to 4, and its wait rose from 1s to 1.25s.
```
demo/main.stet has a whole control loop, for a robot that learns its way around a warehouse.

## Calls
A quality is an Int in any unit, and higher is better, so negate a latency or a position error. `now` is a Duration since any fixed start, and should come from a monotonic clock. A call whose time goes back fails with `TimeWentBack`, and changes nothing.

| Call | What it does |
|-|-|
| `Tuner.new(settings)` | Makes a tuner for one device. It fails with `BadSettings` if they contradict each other. |
| `observe(now, readings)` | Takes readings of any of the providers, including the one in use. It returns `:stay`, `:switch_to(provider)`, `:switching(to, since)` or `:disconnected(best)`. |
| `connected(now, provider)` | Reports where the device has settled: at the start, after a loss, or after a switch. If a switch failed and the device stayed put, name that provider. It returns an `Adjustment` if a decision was blamed. |
| `lost(now)` | Reports that the device has no connection. Don't report one that you closed as part of a switch. If it's already disconnected, this reports a [failed join](#failed-joins). |
| `cancel(now)` | Turns down the advised switch, with no blame. |
| `provider()`, `switch_in_progress()`, `tuning(from, to)`, `quality(provider)`, `settings()` | Read the tuner's state. |
| `is_rescuing()` | Says whether the switch in progress is a rescue. It's false if there's none. |
| `learned()`, `restore(learned)` | Carry the tunings across a restart. A restore fails with `BadTuning` if the settings don't allow one. |
| `reset(from, to)` | Forgets what one route has learned. It returns a `Reset`, with the route's tuning `before` and `after`. |

**End every `:switch_to` with `connected`, `lost` or `cancel`.** The switch is in progress until you do, and no other is advised. For a timeout, use the start time in `:switching`.

## How it judges
| Verdict | What happened | What changes |
|-|-|-|
| early | The switch from A to B failed, or the device soon left B or dropped out, and it ended up back on A. | A to B's margin and wait rise by a step. |
| misdirected | The same, but it ended up on C, and wasn't just passing through B. | A to B's margin and wait rise by a step. |
| late | The device dropped out on A, and soon reconnected to B, which already led by at least `min_margin`, and wasn't barred. | A to B's margin and wait fall by a step. |

A switch that fails comes first for blame, ahead of the one before it. A switch is judged early or misdirected however long the outage that follows it. The tuner can't tell what caused an outage, so **a tunnel just after a switch can get that switch blamed.**

A device that completed the switch was passing through if B and C both have live readings, and A has none or reads lower than both. That goes by the readings at the dropout, or if there was none, when it connects to C. The dropout can then be judged late as usual.

The lead that a late verdict needs keeps a power cut at a strong provider from lowering a margin. **Only the latest readings count,** so it doesn't matter how close B was earlier. B's has to be live at the dropout, but A's counts for the lead and the bars even if it has expired. If A has had no live reading since the device moved to it or rejoined it, it's enough that B could be heard, and wasn't below `usable_quality`. If the device was already switching to B, no reading is needed.

A margin can fall below zero, so that the device leaves a provider that's about to vanish. The margin for the way back then rises if it has to, to keep up the pair's sum. To keep the device out of rings of three or more, it leaves a provider for one that reads no higher only once, until a reading changes on its way or the device moves without advice. NOTES.md has the finer rules.

## Pauses
A provider may read well and still refuse the device. So an early or misdirected verdict on a route whose margin was already at `max_margin` pauses that route for `retry_pause`, from the verdict. The adjustment's `pause` holds that length, and its explanation gives it too. There's no pause if the switch completed and the tuner then advised leaving, since a wavering signal isn't a refusal. But that advice counts for nothing if the stay ends in a dropout.

No lead counts on a paused route, and a new one can start at a scan at or after the pause's end. Other routes aren't paused, even the way back or those to the same provider. A pause changes neither the rules for verdicts nor what `:disconnected` names. An accepted restore ends every pause, a reset ends its own route's, and nothing else ends one sooner. Pauses aren't part of `learned()`.

## Failed joins
While the device is disconnected, each scan names a provider to try. If you can't join it, call `lost` again. That works before the first connection too. It means nothing if the latest scan named none, or you've connected since.

`:disconnected` then passes over that provider while it reads no higher than when it was named for that try, and names the highest of the rest. If a scan finds none left, all failed joins are forgotten, and it names the highest that's live. Connecting also forgets them, and nothing else does. A failed join gets no verdict, and doesn't restart the outage.

**The tuner can't tell a failed join from a repeated report of one outage.** So if you call `lost` after every scan, or scan again before you report a failure, it may pass over a provider that you never tried.

Pass all of a scan's readings in one call. If the rest have expired, a call with just the provider that refused you finds none left, and so names it again.

## Levels
By default the tuner knows only which provider reads higher. Three optional levels tell it what the readings mean. For Wi-Fi in dBm, start with these, and adjust them to your radio:

```stet
Tuner.new(Settings { usable_quality: -82, weak_quality: -75, good_quality: -60 })
```

A provider is weak if it reads below `weak_quality`. By the live readings, a rival is barred if:
- it reads below `usable_quality`, or
- the provider in use reads at least `good_quality`, or
- it's weak, and trails the provider in use by at least `rescue_margin`, so that the device would be rescued straight back.

No lead counts for a barred rival, so a bar interrupts one. Levels don't end a switch in progress, or change what `:disconnected` names.

**No tuning gets you off a provider that reads as good until it vanishes.** If yours do that, leave `good_quality` unset.

## Rescues
When the provider in use is weak, a scan advises a switch at once to a rival that leads by at least `rescue_margin`, whatever that route's margin and wait. Both readings must be live, the rival not barred, and the route not paused. The highest such rival is chosen. A rescue comes ahead of any ordinary switch that's due, even to the same rival.

A rescue comes as `:switch_to`, and you end it like any switch. If you turn down switches when you're busy, ask `is_rescuing()` first.

No rescue is advised until `rescue_interval` has passed since the last was advised, on any route and however it ended. Neither a restore nor a reset shortens that. Ordinary switches and their leads go on meanwhile.

A rescue is judged, adjusted and paused like any switch. If it's early or misdirected, the adjustment's `blame.was_rescue` is true, and its explanation begins "The rescue from". There's one exception. If a rescue completed, the tuner then advised leaving, and the stay didn't end in a dropout, it's spared: a verdict that would fall on it is dropped, and nothing is blamed in its place.

A rescue doesn't wait, so **one freak reading can cause one.** Smooth noisy readings before you pass them in.

## Resetting a route
Margins don't drift back, so reset a route when you've repaired or moved its access point:

```stet
reset = tuner.reset("hall", "lab")
Console.print("The margin went from {reset.before.margin} to {reset.after.margin}")
```

The route goes back to the settings' `margin` and `wait`, and is no longer in `learned()`. Its pause ends, and any lead on it starts again at the next scan. Every other route keeps its tuning, pause and lead, even the way back. It's no error if the route has learned nothing, or its providers were never heard.

A switch in progress goes on, even along that route. No switch is spared its verdict, which adjusts the tuning as it then stands. A reset doesn't reopen a ring.

**A low margin on the way back can hold the route's margin up.** The two still have to add up to `min_margin_sum`, or steady readings could bounce the device between them. So by default, if the way back is at -6, a reset leaves a margin of 8. `after` says so, the route stays in `learned()`, and the rest of the reset happens as usual. To clear such a pair, reset the way back too, and then this route again.

## Settings
The defaults suit signal strength in dB. Change any of them, as in `Tuner.new(Settings { wait: 2s })`.

| Setting | Default | Meaning |
|-|-|-|
| `margin`, `min_margin`, `max_margin`, `margin_step` | 3, -6, 12, 1 | How far a rival has to lead: at first, at least, at most, and the change for each adjustment. |
| `wait`, `min_wait`, `max_wait`, `wait_step` | 1s, 0s, 4s, 250ms | The same, for how long it has to lead. |
| `min_margin_sum` | 2 | The least that a pair's two margins add up to. |
| `reading_lifetime` | 5s | How long a reading counts. **Make it longer than the time between your scans,** or no lead will last. |
| `judging_window` | 5s | What "soon" means, and the longest outage that's judged late. Keep it above `max_wait`, or quick returns may go unseen. |
| `retry_pause` | 60s | How long a route is paused. Zero means no pause, and less is refused. |
| `usable_quality`, `weak_quality`, `good_quality` | unset | The levels. An unset one has no effect. Those that are set must be in this order, lowest first, and may be equal. |
| `rescue_margin` | 5 | How far a rival has to lead a weak provider for a rescue. It's at least 1. |
| `rescue_interval` | 5s | The least time between two rescues. It can't be negative. |

## What's proved
These hold for any settings and any run of calls, including calls that are refused. The claims about one call are in handover.stet and src/, and those about a run are in laws/.

Here, "advised" means by `:switch_to`. The provider that `:disconnected` names may be unusable, or at the end of a paused route.

**Switching**
- A switch is never advised while another is in progress, and only `connected`, `lost` or `cancel` ends one. Until then, every scan returns `:switching`, with its target and the time that it was advised.
- An ordinary switch is advised only to a rival that has led by that route's margin for its whole wait, with no bar or pause, and neither reading expiring. A lead is timed from the first scan that shows it to the older of the two latest readings. So unless the wait is zero, both providers have to be read again once it's over.
- When a scan finds such rivals, and the device is connected, isn't switching and can't be rescued, it advises the highest one that the rule on rings doesn't hold back. A lead starts again after a switch, a reconnection, a cancel, a restore or a reset of its route.
- The rule on rings holds back just one thing: leaving a provider for one that reads no higher, when the device has already completed such a switch from it. That lasts until the ring is reopened, by a move that wasn't advised, or by a changed reading at either end of a switch advised since the last reopening. Nothing else reopens it.
- While n providers are heard and their readings hold steady, at most n × (n + 1) advised switches complete, besides one that was already in progress. The count starts again once if earlier readings differed, and whenever the device changes provider in any other way, as after a dropout. Switches that fail or are canceled aren't counted, so they may be advised without end. Rule 5 in NOTES.md says when, but that list isn't proved.

**Joining**
- A scan returns `:disconnected` just when the device has no provider. If any has a live reading, it names the highest that isn't passed over. Failed joins are noted and forgotten in just the cases under [Failed joins](#failed-joins).
- If two providers are live at every scan of an outage, and their readings don't change, neither is ever more than one failed join ahead of the other. So on steady readings, every provider gets its turn.

**Levels and rescues**
- No switch is advised to a barred rival. So none leaves a good link or goes to an unusable provider, and the same readings never rescue the device straight back.
- If the device is connected and isn't switching, a rescue is advised in just the cases under [Rescues](#rescues), to the highest rival that's allowed. `is_rescuing()` is true for just those switches, until they end.
- No tuning changes whether a scan advises a rescue, or to which provider.
- Two rescues are never advised less than `rescue_interval` apart.

**Blame**
- A failure gets at most one verdict, however many calls come between the device's leaving a provider and settling again.
- Only a switch that was advised is judged early or misdirected, and never twice or after it was canceled.
- When the device connects, the first of these that fits gives the verdict. If none fits, or it falls on a rescue that's spared, there's no verdict. "Soon" is within `judging_window`, and for a completed switch it's timed from that switch's end.
  1. An advised switch wasn't canceled, and the device ended up anywhere but on its target. It's early if the device is back where it began, and otherwise misdirected.
  2. An advised switch completed, but the device soon left or dropped out, and ended up back on the old provider. That switch is early.
  3. The same, but it ended up on a third provider that could be heard when the switch was advised, and it wasn't passing through. That switch is misdirected.
  4. An advised switch completed, but the device soon dropped out while the old provider could still be heard, and came back on the new one. That switch is early.
  5. The device dropped out, and soon reconnected to another provider that was in reach. That route is late. A provider is in reach if the device was switching to it, or if at the dropout it could be heard, wasn't barred, and wasn't shown to lead by less than `min_margin`, going by the lost provider's last reading from that stay. But it isn't late if the dropout came soon after a canceled switch, or soon after the device moved, with no dropout, to a provider that wasn't advised.
- If a switch or a rescue completes, but the device soon drops out and ends up back on the old provider, no advice or cancel in between spares it its verdict or its pause. Only a later switch that failed is blamed in its place.
- The length of an outage never changes whether a switch is judged early or misdirected.
- Each verdict's route and evidence match what you reported. Its `was_rescue` is true just when a rescue is early or misdirected.

**Pauses**
- An adjustment has a pause in just the cases under [Pauses](#pauses), and its length is `retry_pause`.
- A route is paused from such an adjustment until that time has passed, a restore is accepted or that route is reset, and at no other time. Meanwhile no lead counts on it, and it's never advised, even for a rescue.
- If a switch at `max_margin` ends with the device connected anywhere but its target, it isn't advised again within `retry_pause`, unless a restore or a reset of that route comes between.

**Tuning**
- A pair's two margins always add up to more than zero, and every margin and wait is within your limits.
- Apart from a restore or a reset, only `connected` changes a tuning. It changes at most one pair, by one step or as far as the limits allow, and returns an adjustment with the true numbers before and after.
- If the device passes through B on its way from A, the tuning from A to B stays as it was, with or without a dropout.
- With no switch in progress, a dropout lowers no margin if it ends on a rival that the live readings showed to be barred, or to lead by less than `min_margin`. That still holds once the reading of the provider in use has expired, however slowly the loss is reported.
- What one tuner has learned is always accepted by another with the same settings, and gives it the same tunings.

**Resets**
- A reset returns the route's true tuning before and after. The route gets the settings' wait and margin, and is taken out of `learned()`. But if the pair's sum would then be too small, it gets the least margin that keeps the sum, and stays in `learned()`.
- It ends that route's pause, and changes no other route's tuning, listing or pause, even the way back's.
- Resetting a route, the way back and the route again always takes both out of `learned()`.
- The rules above hold in runs with resets too. So a reset starts just its own route's lead again, ends no switch, spares no verdict, reopens no ring and doesn't shorten `rescue_interval`.

No call panics. Settings, restored tunings and the order of times are your input, so they're checked at run time. A time is refused only if an accepted call had a later one.

## What's only tested
- How often a switch that keeps failing is tried in all. With a at 50, b at 70 and a scan each second, a b that refuses the device is tried 64 times in an hour. It's 66 for a provider that's tried by way of another, and 68 for one that refuses every rescue. One that drops the device 3s after each join costs as many dropouts whether or not it fades first.
- Which of several equal providers `:disconnected` names.
- Which settings are refused, and the wording of explanations, including that they mention a pause or a rescue.
- That tuning helps. On the demo's route, 60 laps have at most 12 dropouts, against 120 or more without it. On a circle of ten providers, from 1s to 12s apart, it adds no dropouts.

A slow model in tests/ works out all advice, verdicts and tunings for itself. The tuner is compared with it in long random sessions under varied settings, with and without levels, and in every run of six steps in a small world of three providers, or five steps with resets.
