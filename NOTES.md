# Notes

## Rules that must always hold
1. I'm never told to start a switch while another is in progress.
2. Apart from a rescue, I'm told to switch only when a rival has led by that pair's margin for that pair's waiting time, and then I am told, apart from a barred rival, a paused route and the exception for rings below.
3. One failure is blamed on at most one decision, and changes only that decision's pair.
4. The margins for the two directions of a pair always add up to more than zero.
5. Steady readings never keep my device switching forever, except in these cases:
   - A rival leads by `max_margin`, or by enough for a rescue, and the switch to it keeps being judged early or misdirected. It's then tried at most once for each `retry_pause`, unless it completed and the tuner advised leaving with no dropout to follow, or a restore or a reset ends the pause.
   - A switch keeps being canceled, or being undone with no such verdict against it, as when it's undone after the judging window, the device seems to be passing through, or it's a rescue that's spared.
   - Its margin can't keep rising, because `margin_step` is zero, or late verdicts, restores or resets keep lowering it.
6. No margin or waiting time is adjusted without an explanation that gives the true numbers, or goes beyond the limits that I set.
7. The length of an outage never spares a switch from being judged early or misdirected.
8. With no switch in progress, a dropout lowers no margin if the readings showed the rival's lead to be less than `min_margin`, or the rival to be barred. That goes by the rival's live reading, and my provider's last from that stay, even if it has expired.
9. I'm never told to take a paused route, and every pause is explained and ends on time.
10. I'm never told to switch to a barred rival.
11. Only a rescue skips a route's margin or wait, and whenever one is allowed, that's what I'm advised.
12. Two rescues are never advised less than `rescue_interval` apart.
13. A reset never changes another pair's tuning, or ends another route's pause.
14. The numbers that a reset returns are true.
15. While readings hold steady and my joins keep failing, every provider that's live at every scan gets its turn.
16. Advice to leave never spares a switch whose stay ended in a dropout.

## Other rules
- A lead of exactly the margin counts, and so does one that has lasted exactly the waiting time.
- A lead counts only up to the older of the two latest readings, so one freak reading can't cause an ordinary switch unless the wait is zero. By default, four late verdicts make it zero.
- A lead starts again when it's interrupted, when either reading expires, and after a switch, a reconnection, a cancel, a restore or a reset of its route.
- No switch is advised while the provider in use has no live reading. If it's gone, the caller reports a loss.
- Of the rivals that are due, the highest is chosen, and a tie goes to the name that sorts first.
- If one call has two readings of a provider, the last counts, and the earlier one isn't a change in its reading.
- The exception for rings: the device leaves a provider for one that reads no higher only once, until a reading changes on its way or it moves without advice. Any change counts, so a ring with noisy readings is only broken by tuning. A provider outside the ring can't reopen it.
- On steady readings of n providers, at most n × (n + 1) advised switches complete, besides one that was already in progress. The count starts again at each unadvised move, and once if earlier readings differed.
- The one move to a provider that reads no higher is used up when the device gets there, even by way of a dropout. A switch that fails or is canceled doesn't use it.
- Every provider gets that move back when either end of an advised switch changes its reading, or the device connects to a different provider that wasn't advised. An expired reading doesn't give it back, and nor does a dropout that ends on the same provider.
- A switch never times out. It stays in progress until the caller ends it.
- A provider that was lost has no live reading until it's heard again. So it isn't named as the best, and a second dropout from it can be late however far behind a usable rival reads.
- A reading from before a move or a rejoin counts for the new stay if it's still live when the device connects. A switch that fails or is canceled, and leaves the device where it was, begins no new stay.
- Only `:disconnected` names a provider for a failed join. A loss that's reported twice during a switch doesn't count against that switch's target.
- A scan that finds none left to name forgets the failed joins, even if that's because readings have expired. Connecting forgets them too, however soon the device then drops out.
- A failure is judged when the device next connects. A switch that goes well isn't reported.
- If several decisions could be blamed, a switch that failed comes first, then a quick return, then a misdirected one, and last a late one.
- A quick return is timed from the end of one switch to the start of the next.
- A completed switch is misdirected only if the provider that the device ended up on could be heard when the switch was advised.
- A dropout soon after a switch, which ends back on the new provider, makes that switch early if the old provider could still be heard.
- A dropout during a switch, which ends on that switch's target, makes it late, unless it was a quick return or a quick move on.
- A switch that the tuner didn't advise is never blamed, but can show that the one before it was wrong.
- Nothing is judged late within the judging window after a cancel, or after a switch that the tuner didn't advise, whatever reconnections and switches come between. The window is measured to the dropout, and a cancel with no switch in progress doesn't count.
- A verdict on a route that's already at its limits is still returned, and says so.
- Advice to leave spares a switch its pause, or a rescue its verdict, for the rest of that stay, even if the advice was canceled or failed, unless the stay ends in a dropout.
- If the device drops out during a switch and doesn't end up on its target, that switch has failed. So it's blamed ahead of the one that began the stay, as without a dropout.
- A rescue is held back by a pause, but not by the margin that its verdicts raise. So one that keeps failing is tried once for each `rescue_interval` until its route is paused. It's never given up, since the alternative is a dying link.
- A rescue goes by the live readings, even if the scan that advises it holds neither of them.
- A late verdict never says that it was a rescue, even if the dropout came during one.
- A pause goes on even if a late verdict lowers its route's margin.
- Margins don't drift back when all goes well. Only a verdict, a restore or a reset changes one.
- A margin stops falling where the way back would need more than `max_margin`, even if that's above `min_margin`.
- A route that was reset is listed among the learned tunings again after a verdict on it, or a late verdict on the way back.
- A reset leaves the way back untouched, so the route's margin falls only as far as `min_margin_sum` allows.
