# Reviews

## 2027-01-08, at 9a2a037
**No bug found.** I read the code and the laws, and called the package from a separate project. I tried:
- README's example, the demo, and saving `learned()` as bytes and restoring it.
- Empty and odd names, negative times, time going back, ties, the extreme qualities, and durations from 1us to the longest.
- Resets that were repeated, held up by the way back, made during an outage, or from a provider to itself.
- Hours of refusing providers, noisy rings and slow scans.
- Size. A scan takes time in proportion to the live providers: under 4 ms for 10,000, and under 1 s for a million. So passing 5,000 readings one to a call takes 1.5 s. With a million learned routes, 100,000 rounds of a scan, a verdict and a reset took 0.3 s.

### For the owner to decide
Each of these follows README.md and NOTES.md, but could hurt a user. The worst come first, and settings are the defaults unless given.

1. **Constant readings on a circular route keep causing dropouts.** a, b and c each read 50 for 30s of a 60s lap, and overlap the next by 10s. The margins all fall to -6, yet laps 21 to 100 have 60 dropouts, against 1 if the readings vary by 1. The rule on rings holds the switches back, though each provider has vanished and come back meanwhile. Should an expired reading reopen a ring?
2. **A lost device is sent to a provider that refuses it, without end.** b reads 70 and refuses, and c reads 60. With `lost` after each try, all 3,600 scans in an hour gave `:disconnected("b")`. A loop like the demo's would stay offline. It also names a provider that reads 5 when `usable_quality` is 30. Should it pass over those?
3. **With a scan every 3s, the tuner never learns from its own bouncing.** a reads 50, and b flips between 54 and 46 every 6s. An hour had 598 switches and no verdict, against 2 switches when the scans and flips were three times as fast. A return takes two scans, which is longer than `judging_window`. Likewise, three providers that read 50 or 51, with margins of -1 around the ring, made 600 switches, against 10 with a scan each second. README only says to keep the window above `max_wait`. Should it allow for the time between scans?
4. **A provider that drops the device just after the judging window is never avoided.** a reads 50, and b reads 70 and drops the device after 6s. An hour had 450 switches to b, and no verdict.
5. **With tuning off, a provider that refuses hides one that works.** `margin_step` and `wait_step` are zero, a reads 50, b reads 70 and refuses, and c reads 60. In an hour, b was advised 1,800 times and c never, since only a route at `max_margin` is paused.
6. **Rescues can leave the device on a dying link.** With `weak_quality` 40, a at 30 and b at 60, and a to b at `max_margin`, one failed rescue means no advice for 60s. With `margin` 8, b at 42 and refusing, and c at 37, b was tried five times before c was advised at 16s. And a rescue can go to a rival last heard 5s ago, which every scan since has missed.
7. **A reset doesn't always do what the ticket says.** With a to b at 12 and b to a at -6, resetting a to b leaves 8, not 3, and the route stays listed. That keeps the spec's rule on sums, and is the open question in NOTES.md.
8. **A provider that goes quiet is never left.** With no reading of a, and b at 90, 100 scans all gave `:stay`. The caller has to report a loss.
9. **A tunnel gets a sound switch blamed.** A dropout 1s after a switch to b, which ended on a an hour later, raised a to b's margin.
