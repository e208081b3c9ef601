# Reviews

## 2027-01-08, at 9a2a037
**No bug found.** I read the code and the laws, and called the package from a separate project. I tried:
- README's example, the demo, and saving `learned()` as bytes and restoring it.
- Empty and odd names, negative times, time going back, ties, the extreme qualities, and durations from 1us to the longest.
- Resets that were repeated, held up by the way back, made during an outage, or from a provider to itself.
- Hours of refusing providers, noisy rings and slow scans.
- Size. A scan takes time in proportion to the live providers: under 4 ms for 10,000, and under 1 s for a million. So passing 5,000 readings one to a call takes 1.5 s. With a million learned routes, 100,000 rounds of a scan, a verdict and a reset took 0.3 s.

### For the owner to decide
Each of these follows README.md and NOTES.md, but could hurt a user. The worst come first, and settings are the defaults unless given.

1. **Constant readings on a circular route keep causing dropouts.** a, b and c each read 50 for 30s of a 60s lap, and overlap the next by 10s. The margins all fall to -6, yet laps 21 to 100 have 60 dropouts, against 1 if the readings vary by 1. The rule on rings holds the switches back, though each provider has vanished and come back meanwhile. Should an expired reading reopen a ring?
2. **A lost device is sent to a provider that refuses it, without end.** b reads 70 and refuses, and c reads 60. With `lost` after each try, all 3,600 scans in an hour gave `:disconnected("b")`. A loop like the demo's would stay offline. It also names a provider that reads 5 when `usable_quality` is 30. Should it pass over those?
3. **With a scan every 3s, the tuner never learns from its own bouncing.** a reads 50, and b flips between 54 and 46 every 6s. An hour had 598 switches and no verdict, against 2 switches when the scans and flips were three times as fast. A return takes two scans, which is longer than `judging_window`. Likewise, three providers that read 50 or 51, with margins of -1 around the ring, made 600 switches, against 10 with a scan each second. README only says to keep the window above `max_wait`. Should it allow for the time between scans?
4. **A provider that drops the device just after the judging window is never avoided.** a reads 50, and b reads 70 and drops the device after 6s. An hour had 450 switches to b, and no verdict.
5. **With tuning off, a provider that refuses hides one that works.** `margin_step` and `wait_step` are zero, a reads 50, b reads 70 and refuses, and c reads 60. In an hour, b was advised 1,800 times and c never, since only a route at `max_margin` is paused.
6. **Rescues can leave the device on a dying link.** With `weak_quality` 40, a at 30 and b at 60, and a to b at `max_margin`, one failed rescue means no advice for 60s. With `margin` 8, b at 42 and refusing, and c at 37, b was tried five times before c was advised at 16s. And a rescue can go to a rival last heard 5s ago, which every scan since has missed.
7. **A reset doesn't always do what the ticket says.** With a to b at 12 and b to a at -6, resetting a to b leaves 8, not 3, and the route stays listed. That keeps the spec's rule on sums, and is the open question in NOTES.md.
8. **A provider that goes quiet is never left.** With no reading of a, and b at 90, 100 scans all gave `:stay`. The caller has to report a loss.
9. **A tunnel gets a sound switch blamed.** A dropout 1s after a switch to b, which ended on a an hour later, raised a to b's margin.

## 2027-01-08, at a86228f
**No bug found.** I read the code, the laws and the earlier tickets, and looked where the review above didn't. From a separate project, I tried:
- Routes whose right switches are known, with tuning on and off, and callers that are busy, slow to rejoin or slow to report.
- 5,000 random sessions, each repeated with other units, start times, names and orders of readings. The advice and all 114,423 verdicts were the same each time.
- The demo's route with 1,000 seeds, where the tests use 10. The worst had 11 dropouts, and the best without tuning had 180, so README's figures hold.
- The numbers in explanations, with steps down to 1us and waits up to 100 hours. None is rounded.
- Size. Scans are fast again once a million readings have expired, and after a million switches. Each call takes time in proportion to the running pauses, but piling up 40,000 took only 4 s.

In a clone, `stet release` passes, and so do the tests that run as JavaScript and as Wasm.

### For the owner to decide
These follow README.md and NOTES.md too, and are numbered on from the list above. The worst come first, and settings are the defaults unless given.

10. **A device that passes a provider every few seconds is tuned into dropping out.** Ten providers stand in a circle, 4s apart. Each reads 70 at its peak and 5 less for each second away, can be heard down to 10, and drops the device below 50. With a scan each second, 100 laps had 519 dropouts, against none with `margin_step` and `wait_step` at zero. Each sound switch is judged misdirected, since the next provider could already be heard and is reached within `judging_window`. That's so even if the next one was barred: a to b was misdirected because c had read 5, with `usable_quality` 30. A window of 3s with `max_wait` 2s had no dropouts, but README only warns against a window that's too short. Should the third provider have to have been a real choice when the switch was advised?
11. **A busy caller gets no rescue on a route whose wait has fallen to zero.** `weak_quality` is 40, and four late verdicts have taken a to b's wait to zero. a reads 20 and b 80, and the caller cancels unless `is_rescuing()`, as README suggests. All 600 scans advised an ordinary switch, so the device stayed on a. After only three late verdicts, it was rescued. Should a switch count as a rescue whenever one would be allowed?
12. **A provider that fades and drops the device after each join is never paused.** a reads 50. b reads 70, but 20 once it's joined, and drops the device after 3s, during the advised switch back to a. An hour had 451 dropouts and no pause, against 62 if b keeps reading 70. With a at 35 and `weak_quality` 40, it had 719 dropouts and 5 verdicts, against 66 of each. Should advice to leave spare a stay that ends in a dropout?
13. **Passing a scan one reading at a time can advise an unusable provider.** `usable_quality` is 30 and `weak_quality` 40. A scan at 1s reads a 50, b 45, and one at 2s reads a 35, b 20. In one call that gives `:stay`, but with a's reading first in a call of its own, it advises b. Only the comment on `observe` says to pass them together, and README doesn't.
14. **A radio that takes 6s to rejoin never learns to leave sooner.** On each lap, a reads 50 and b 52 until a vanishes. 100 laps had 100 dropouts and no verdict, against one dropout if rejoining takes 5s. The cure is a longer `judging_window`, but a long window is what brings on 10. Should the longest outage have its own setting?
15. **A power cut that's reported slowly is still judged late.** a reads 90 and b 30, with `good_quality` 70. If `lost` comes 6s after a's last reading, twelve cuts take a to b to -6, 0s. At 5s, they change nothing. Should an expired reading still rule a late verdict out?
16. **An ordinary switch to a worse provider comes ahead of a rescue.** `weak_quality` is 40, and a to c is at -4, 0s. With a at 35, c at 31 and b at 80, the device is sent to c. It's rescued to b a scan later, and a to c is blamed.
17. **A provider that the caller always cancels hides the rest.** a reads 50, b 70 and c 65. In an hour, b was advised 1,800 times and c never. The caller has to leave b out of its scans.

Two smaller things: another package can't interpolate an `Advice` in a string, and a line break in a provider's name goes into the explanation as it is.
