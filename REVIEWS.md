# Reviews

## 2027-01-08, independent review

I read the spec, the code and the claims, and then drove the built server over HTTP. I tried odd names, times, temperatures and cursors, repeats with and without an idempotency key, kills and restarts, and each gap that README.md or NOTES.md names. The largest treatment (100,000 readings of 24 probes, 100 tests and 1,000 decisions) worked, also with twelve callers at once, though a step takes about 1 s. Data saved by the build before saved/0002 reads back the same. I found no way to get a record that the saved readings don't bear out.

In the cases below, the destination has probes a and b, gaps of up to 2 hours, and the schedules `cold` (1.11 °C, 14 days) and `mild` (1.67 °C, 16 days).

### Bugs

All three have since been fixed.

1. **An account that's named by an email address can't be closed.** Add the officer `omar@sag.gob.cl`, and send `DELETE /people/omar@sag.gob.cl` as the first officer. README.md says that this closes the account. The reply was 404, as if there were no such person, and Omar could still log in and set a destination's rules. An inspector named that way kept their access too.
2. **A logger's history is refused when it's sent again with a missing value written the other way.** Send `{"a": 0.2}` for hour 100, and then hours 0 to 336 with `{"a": 0.2, "b": null}` for that hour. README.md says that a probe with no value is null or left out, and NOTES.md that a repeat which says the same is ignored. The reply was 409 `differs`, and none of the batch's 236 new readings was saved. The opposite order fails too.
3. **A faulty probe can take days of credit away without the guide saying why.** Swap probe a for c at hour 201, finish the cold spell, and then fail a in ice water. The guide should say that a failed, as it does when a failed probe leaves too few spares. It went from "The cold spell is complete" to "Keep every probe at or below 1.11 °C for another 8 d 5 h 0 min", with no break and no reason. It's as silent if a spare is ready, if another probe is tested next, or if a late implausible value from before the stretch wipes it out.

### For the owner to decide

Each of these followed NOTES.md or README.md, and I saw each happen. The owner has since had four changed: drift, a second logger's values, switching back and the first officer. The rest are now rules in NOTES.md.

- **A passed retest can show drift that the record ignores.** Probe a read +0.3 °C in ice before, and -0.3 °C after. Its 1.41 °C readings were certified as 1.11 °C, though by the second test they were 1.71 °C. The alternative is to use the test that makes the fruit look warmest.
- **A warm value can be refused while the record is still issued.** After `{"a": 0.2}` for an hour, `{"b": 6}` for the same hour gets `differs`, as it would from a second logger. The same goes for a late warm reading past the 100,000th, and a failed retest past the 100th test. The sender sees the refusal, but whoever issues the record doesn't. The alternative is to merge values, and to hold the record after such a refusal.
- **A probe that fails in one treatment still counts in another,** and a test never expires. The alternative is one register of probes for the agency.
- **The first officer's account can never be closed.** Starting with a new `OFFICER_NAME` adds a second of equal rank, and neither can close the other. The alternative is a setting that closes it.
- **A late reading doesn't undo a switch.** After a gap, the inspector switched to `mild`. The missing readings then showed 14 unbroken days under `cold`, but when the fruit warmed on day 15 it had to start again. The alternative is to allow a record under any schedule that the treatment has had.
- **A failed retest wipes out a cold spell that lay between two passed tests,** and can't be withdrawn if it was a typing slip. The alternative is to take back only the time since the last pass.
- **A swap can't be entered once a later reading is in.** If a logger goes on sending the other probes' values, the new probe's values for that time can never be added, and the stretch breaks. This stops a warm reading from being explained away. The alternative is to allow it where the old probe gave no value.
- **A record says nothing of what came after the cold spell.** One was issued after 23 more days at 25 °C. The alternative is to set a deadline, or to note it on the record.
- **Rules that can't be met are accepted,** such as 70 days with one-minute gaps. The alternative is to refuse them, which would rule out a schedule only where no record is possible.
- **Names that look alike are different accounts,** such as `olga` and one with a Cyrillic о, and a record shows only the name. Only an officer can add one. The alternative is to limit names to one script.
