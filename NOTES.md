# Notes

## Open questions

- **Does a reading exactly at the limit count?** SPEC.md says both "below a set temperature" and "within the limit". It counts here, since published schedules say "or below". For a buyer who means strictly below, enter a limit that's 0.01 °C lower.
- **What makes a probe valid?** Here it has passed an ice test, is in its position, hasn't reported an implausibly cold temperature since it was placed, and hasn't failed a later ice test. A test doesn't expire with age.
- **Is one missing value a break or a gap?** Here it's a gap, so it only breaks the stretch if complete readings end up too far apart. The other probes' values in that reading can still break it.
- **What does precooling require?** Here it's one reading with every probe at or below the destination's precooling temperature, with no holding time. It has to be repeated after each break.
- **Should a destination's new rules reach treatments that are under way?** Here they don't.
- **Can a reading's time be trusted?** Loggers are often read days later, so tests, placements and readings may be dated in the past, and late readings may fill a gap. The service saves who sent each and when, but can't tell if it's true.
- **Do schedules depend on the fruit?** Here they don't. If a buyer's do, enter a destination for each fruit.

## Rules that must always hold

1. No record is issued unless the fruit stayed cold for the schedule's whole time, in one unbroken stretch after precooling.
2. A minute earns credit only while every required probe is valid and, once corrected for its error, within the limit. Part of a minute earns nothing.
3. A gap longer than the destination allows breaks the stretch.
4. Fruit that has had its full cold spell is never made to repeat it.
5. A submitted reading is never changed or removed. Switching schedules only rechecks it.
6. An issued record never changes, and nor does the treatment behind it.
7. Only a compliance officer sets a destination's rules, and a treatment keeps the rules that it began with.
