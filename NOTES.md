# Notes

## Rules that must always hold
1. I'm never told to start a switch while another is in progress.
2. Whenever a rescue is allowed, that's what I'm advised. Otherwise I'm told to switch just when a rival has led by that route's margin for that route's waiting time, and the rule on rings doesn't hold it back. I'm never told to switch to a barred rival, or along a paused route.
3. One failure is blamed on at most one decision, and changes only that decision's pair.
4. The margins for the two directions of a pair always add up to more than zero.
5. Steady readings never keep my device switching forever, except in these cases:
   - A rival leads by `max_margin`, or by enough for a rescue, and the switch to it keeps being judged early or misdirected. It's then tried at most once for each `retry_pause`, unless it's spared, or a restore or a reset ends the pause.
   - A switch keeps being canceled, or being undone with no such verdict against it, as when it's undone after the judging window, the device seems to be passing through, or it's a spared rescue.
   - Its margin can't keep rising, because `margin_step` is zero, or late verdicts, restores or resets keep lowering it.
6. No margin or waiting time goes beyond the limits that I set, and every adjustment and reset gives me the true numbers. An adjustment explains them, and any pause that it begins.
7. The length of an outage never changes whether a switch is judged early or misdirected, and a switch whose stay ended in a dropout is never spared.
8. With no switch in progress, a dropout lowers no margin if the readings showed the rival's lead to be less than `min_margin`, or the rival to be barred. That goes by the rival's live reading, and my provider's last from that stay, even if it has expired.
9. Every pause ends on time.
10. Two rescues are never advised less than `rescue_interval` apart.
11. A reset never changes another pair's tuning, or ends another route's pause.
12. While readings hold steady and my joins keep failing, every provider that's live at every scan gets its turn.

## Other rules
- Of rivals that read the same, the name that sorts first is chosen.
- If one call has two readings of a provider, the last counts, and the earlier one isn't a change in its reading.
- A rescue goes by the live readings, even if the scan that advises it holds neither of them.
- A rescue that keeps failing is tried once for each `rescue_interval` until its route is paused. It's never given up, since the alternative is a dying link.
- An explanation begins "The rescue from" if `was_rescue` is true, and otherwise "The switch from".
- For the rule on rings, a switch has completed if the device gets to its target, even by way of a dropout. For a verdict, a dropout during a switch means that it didn't complete.
- A stay begins when the device moves or rejoins, and not when a switch fails or is canceled and leaves it where it was. A reading from before then counts for the new stay if it's still live when the device connects.
- A cancel or an unadvised move rules out a late verdict whatever reconnections and switches come before the dropout. A cancel with no switch in progress doesn't count.
- A verdict on a route that's already at its limits is still returned, and says so.
- A margin stops falling where the way back would need more than `max_margin`, even if that's above `min_margin`.
- A route is listed in `learned()` after a verdict on it, or a late verdict on the way back, even if it was reset before.
